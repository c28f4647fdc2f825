// Carries out the reads of video and sound. These change nothing, so each can be put off until just
// before something writes its byte.
part proofs/streams

import ../core/fetch { Fetch, reads_in_run }
import ../core/plan { LineSlots, Place }
import ./block { Block, Span }
import ./footprint { Footprint }
import ./moves { History, Stint, byte_in }

// A stream whose memory may be written during the run. Its first `settled` bytes are final.
type Watched {
  index: Size,
  fetch: read Fetch,
  size: Size,
  start: Size,
  span: Span,
  settled: Size = 0,
}

pub type Streams {
  line_slots: LineSlots,
  bytes: List<List<u8>>,

  // The last one in `waiting` is the next to start.
  waiting: List<Watched>,
  active: List<Watched> = [],

  // When each watched stream has had all of its slots, in rising order. It keeps the ends of those
  // that were dropped.
  ends: List<Size>,
  pub readonly source: ProofOnly<Source>,
}

// A run's fetches, and what its memory holds in each slot.
pub spec data Source { fetches: [Fetch], line_slots: LineSlots, lines: Size, history: History }

// What a fetch should get for one of its bytes, which is what's there in that byte's slot.
pub spec fn Source.byte_of(self, fetch: Fetch, byte: Int) -> u8 {
  @history.byte_at(fetch.slot_of(byte, @line_slots), address_of(fetch, byte))
}

pub spec fn address_of(fetch: Fetch, byte: Int) -> Int {
  Block {
    place: Place { address: fetch.address, gap: fetch.gap },
    width: fetch.row_size,
  }.address_of(byte)
}

pub spec fn Source.has_streams(self, streams: [List<u8>]) -> Bool {
  streams.size == @fetches.size and every index, fetch in @fetches {
    streams[index].size == fetch.length(@lines)
      and every byte, value in streams[index] { value == @byte_of(fetch, byte) }
  }
}

// Whether this memory has what the fetches would find in the slot `now`.
pub spec fn Source.is_like(self, memory: [u8], now: Int) -> Bool {
  opaque

  every fetch in @fetches {
    every byte in 0..fetch.length(@lines) {
      byte_in(memory, address_of(fetch, byte)) == @history.byte_at(now, address_of(fetch, byte))
    }
  }
}

pub spec fn is_undisturbed(bytes: [u8], fetch: Fetch, lines: Int, memory: [u8]) -> Bool {
  bytes.size == fetch.length(lines)
    and every byte, value in bytes { value == byte_in(memory, address_of(fetch, byte)) }
}

// Whether each byte is right, or is still to be read. If that's overdue by the slot `now`, it
// hasn't changed since its own slot.
pub spec fn Streams.is_at(self, now: Int) -> Bool {
  opaque

  @line_slots == @source.line_slots
    and 0 <= now <= @source.lines * @line_slots
    and (every fetch in @source.fetches { fetch.fits(@line_slots) })
    and (every stream in @active { stream.is_at(@source, now) and stream.start <= now })
    and (every stream in @waiting { stream.is_at(@source, now) })
    and are_in_order(@waiting)
    and are_owed(@bytes, @source, @active, @waiting)
}

pub spec fn Streams.starts_none_before(self, end: Int) -> Bool {
  every stream in @waiting { stream.start >= end }
}

// Whether none of the reads before the slot `end` that are still to be made is in the span.
pub spec fn Streams.avoids(self, span: Span, end: Int) -> Bool {
  every stream in @active { stream.avoids(span, end, @line_slots) }
}

pub spec fn Streams.has_waiting_of(self, other: Streams) -> Bool {
  identical(@waiting, other.waiting)
}

// Whether these are the same streams, and have settled at least as much.
pub spec fn Streams.follows(self, earlier: Streams) -> Bool {
  identical(@source, earlier.source)
    and @line_slots == earlier.line_slots
    and identical(@waiting, earlier.waiting)
    and @active.size == earlier.active.size
    and every at, stream in @active { stream.follows(earlier.active[at]) }
}

// Returns what a band or a sample would fetch if nothing wrote to the memory.
internal fn undisturbed(fetch: Fetch, lines: Size, memory: [u8]) -> List<u8> {
  proved require fetch.row_size > 0 or fetch.size == 0
  claim is_undisturbed(result, fetch, lines, memory)

  size = Size(min(i128(max(lines - fetch.first_line, 0)) * fetch.width, fetch.size))
  var bytes = List<u8>()
  bytes.reserve_exact(size)
  while bytes.size < size {
    span = unbroken_span(fetch, bytes.size, size)
    bytes.extend(memory[span.start..span.end])
  }

  bytes
}

// `bytes` has each fetch's undisturbed stream. Those that may be written are read again in time.
internal fn Streams.new(
  fetches: [Fetch],
  line_slots: LineSlots,
  take bytes: List<List<u8>>,
  devices: Footprint,
  steps: Footprint,
  source: ProofOnly<Source>,
) -> Streams {
  proved require identical(source.fetches, fetches)
    and source.line_slots == line_slots
    and bytes.size == fetches.size
  proved require every index, fetch in fetches {
    fetch.fits(line_slots)
      and is_undisturbed(bytes[index], fetch, source.lines, source.history.memory)
  }

  proved require every address: Int {
    devices.has(:writing, address) or steps.has(:writing, address) or source.never_writes(address)
  }

  claim identical(result.source, source) and result.is_at(0)

  var waiting = List<Watched>()
  for index, fetch in fetches {
    invariant every stream in waiting { stream.is_at(source, 0) }
    invariant every at in 0..index { is_owed(bytes[at], source, at, [], waiting) }

    size = bytes[index].size
    span = block_of(fetch).span_of_bytes(0, size)
    proof reads_in_run(fetch, line_slots, source.lines)
    if size > 0 and (devices.conflicts(:reading, span) or steps.conflicts(:reading, span)) {
      stream = Watched { index, fetch, size, start: fetch.first_line * line_slots, span }
      waiting.push(stream)
    } else {
      proof stays_undisturbed(bytes[index], source, index, waiting)
    }
  }

  var ends = waiting.map(stream => stream.fetch.end_of_first(stream.size, line_slots))
  ends.sort_by_int(end => end)
  waiting.sort_by_int(stream => -stream.start)
  Streams { line_slots, bytes, waiting, ends, source }
}

// Starts or drops any streams that are due for it by `now`, and returns when the next ones are.
internal inline fn Streams.catch_up(edit self, memory: [u8], now: Size) -> Size? {
  proved require @is_at(now) and @source.is_like(memory, now)
  claim @is_at(now) and identical(@source, old @source)
  claim if result is some(change) { change > now and @starts_none_before(change) }
  claim if result is none {
    every end: Size { @starts_none_before(end) }
  }

  loop {
    change = try @next_change()
    if change > now { return change }
    @replace_active(memory, now)
  }
}

// Returns when a stream next starts, or enough have ended to be worth dropping.
inline fn Streams.next_change(self) -> Size? {
  start = @waiting.last()?.start
  drop = @next_drop() else return start
  min(drop, start else drop)
}

// Every write looks at each active stream, even one that has ended. But dropping those takes a look
// at each too, so it isn't done for every end. This many may linger, plus one for each
// `active_per_lingering` of the active streams.
const always_lingering = 4
const active_per_lingering = 8

// Returns when more active streams will have ended than may linger, or none if that never happens.
inline fn Streams.next_drop(self) -> Size? {
  may_linger = always_lingering + @active.size / active_per_lingering

  // A stream that's neither waiting nor active was dropped. `replace_active` drops all that have
  // ended and no others, so their ends come first, and the rest are in the order they'll be met.
  dropped = @ends.size - @waiting.size - @active.size
  @ends.get(dropped + may_linger)
}

// Gets ready for writes to `span` in the slots from `now` up to `end`, in which no stream starts.
// Returns false if a stream may read one of those bytes in that time, so that the order matters.
internal inline fn Streams.make_way(
  edit self,
  memory: [u8],
  span: Span,
  now: Size,
  end: Size,
) -> Bool {
  proved require @is_at(now) and @source.is_like(memory, now) and now <= end
  claim @is_at(now) and @follows(old self)
  claim if result { @avoids(span, end) }

  for at in 0..@active.size {
    invariant every earlier in 0..at { @active[earlier].avoids(span, end, @line_slots) }

    if not @active[at].span.overlaps(span) { continue }
    due = @active[at].fetch.bytes_before(end, @line_slots)
    if not @active[at].may_read(span, due) { continue }
    @settle(at, memory, now)
    if @active[at].may_read(span, due) { return false }
  }

  true
}

// Gets ready for a write to one byte in the slot `now`.
internal inline fn Streams.make_way_for_byte(edit self, memory: [u8], address: Int, now: Size) {
  proved require @is_at(now) and @source.is_like(memory, now)
  claim @is_at(now) and @follows(old self) and @has_read(address, now)

  for at in 0..@active.size {
    invariant every earlier in 0..at { @active[earlier].has_read(address, now, @line_slots) }

    if @active[at].span.start <= address < @active[at].span.end { @settle(at, memory, now) }
  }
}

// Makes the reads that are left, once every write has been made, and returns each fetch's stream.
internal fn Streams.finish(take self, memory: [u8], end: Size) -> List<List<u8>> {
  proved require @is_at(end)
    and @source.is_like(memory, end)
    and end == @source.lines * @source.line_slots
  claim @source.has_streams(result)

  @replace_active(memory, end)
  proof all_are_read(self, end)
  take @bytes
}

// Starts the streams that are due, and drops those that have had all of their slots.
fn Streams.replace_active(edit self, memory: [u8], now: Size) {
  proved require @is_at(now) and @source.is_like(memory, now)
  claim @is_at(now) and identical(@source, old @source) and @starts_none_before(now + 1)
  claim every stream in @active { stream.is_under_way(now, @line_slots) }

  while @waiting.last() is some(stream) and stream.start <= now {
    spec earlier = self
    @active.push(stream)
    @waiting.pop()
    proof starts_one(earlier, self, now)
  }

  for at in 0..@active.size {
    invariant every earlier in 0..at {
      @active[earlier].settled == @active[earlier].size
        or @active[earlier].is_under_way(now, @line_slots)
    }

    if @active[at].fetch.bytes_before(now, @line_slots) >= @active[at].size {
      @settle(at, memory, now)
    }
  }

  spec settled = self
  @active.retain(stream => stream.settled < stream.size)
  proof drops_settled(settled, self, now)
}

// Makes the reads that an active stream has before the slot `now`.
inline fn Streams.settle(edit self, at: Size, memory: [u8], now: Size) {
  proved require @is_at(now) and @source.is_like(memory, now) and at < @active.size
  claim @is_at(now) and @follows(old self) and @active[at].is_settled(now, @line_slots)

  proof is_active(self, at, now)
  edit stream = @active[at]
  end = stream.fetch.bytes_before(now, @line_slots)
  prove stream.settled <= end <= stream.size
  read_into(edit @bytes[stream.index], stream.fetch, memory, stream.settled, end)
  stream.settled = end
}

// Returns true if a byte before `end` that isn't settled may come from `span`.
inline fn Watched.may_read(self, span: Span, end: Size) -> Bool {
  claim if not result and @fetch.row_size > 0 {
    every byte in @settled..end { not span.has(address_of(@fetch, byte)) }
  }

  block_of(@fetch).span_of_bytes(@settled, end).overlaps(span)
}

// Reads a fetch's bytes from `start` up to `end` into their places in its stream.
inline fn read_into(edit bytes: [u8], fetch: Fetch, memory: [u8], start: Size, end: Size) {
  proved require fetch.row_size > 0
  claim is_read(old bytes, bytes, fetch, memory, start, end)

  var at = start
  while at < end {
    invariant start <= at <= max(start, end) and is_read(old bytes, bytes, fetch, memory, start, at)

    span = unbroken_span(fetch, at, end)
    bytes[at..at + span.end - span.start].copy_from(memory[span.start..span.end])
    at += span.end - span.start
  }
}

// Returns the addresses of a fetch's bytes from `start`, as far as `end` or the next gap.
inline fn unbroken_span(fetch: Fetch, start: Size, end: Size) -> Span {
  proved require start < end and fetch.row_size > 0
  claim 0 < result.end - result.start <= end - start
  claim every byte in start..start + result.end - result.start {
    address_of(fetch, byte) == result.start + byte - start
  }

  if fetch.gap == 0 {
    return Span { start: fetch.address + start, end: fetch.address + end }
  }

  row = start / fetch.row_size
  row_end = min((row + 1) * fetch.row_size, end)
  origin = fetch.address + row * fetch.gap
  Span { start: origin + start, end: origin + row_end }
}

inline fn block_of(fetch: Fetch) -> Block {
  Block { place: Place { address: fetch.address, gap: fetch.gap }, width: fetch.row_size }
}
