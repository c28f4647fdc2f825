// Carries out the reads of video and sound. These change nothing, so each can be put off until just
// before something writes its byte.
import ../core/fetch { Fetch }
import ../core/plan { LineSlots, Place }
import ./block { Block, Span }

// A stream whose memory may be written during the run. Its first `settled` bytes are final.
type Watched {
  index: Size,
  fetch: read Fetch,
  size: Size,
  start: Size,
  span: Span,
  settled: Size = 0,
}

pub type Streams {
  line_slots: LineSlots,
  bytes: List<List<u8>>,

  // The last one in `waiting` is the next to start.
  waiting: List<Watched>,
  active: List<Watched> = [],
}

// Returns what a band or a sample would fetch if nothing wrote to the memory.
pub fn undisturbed(fetch: Fetch, lines: Size, memory: [u8]) -> List<u8> {
  size = min(i128(max(lines - fetch.first_line, 0)) * fetch.width, fetch.size)
  var bytes = List<u8>()
  bytes.reserve_exact(Size(size))
  each_run(fetch, 0, Size(size), (_, span) => bytes.extend(memory[span.start..span.end]))
  bytes
}

// `bytes` has each fetch's undisturbed stream. Those that may be written are read again in time.
pub fn Streams.new(
  fetches: [Fetch],
  line_slots: LineSlots,
  take bytes: List<List<u8>>,
  may_be_written: fn(Span) -> Bool,
) -> Streams {
  var waiting = List<Watched>()
  for index, fetch in fetches {
    size = bytes[index].size
    span = block_of(fetch).span_of_bytes(0, size)
    if size > 0 and may_be_written(span) {
      waiting.push(Watched { index, fetch, size, start: fetch.first_line * line_slots, span })
    }
  }

  waiting.sort_by_int(stream => -stream.start)
  Streams { line_slots, bytes, waiting }
}

// Starts the streams that are due by `now`, and returns when the next one is.
pub inline fn Streams.start_due(edit self, memory: [u8], now: Size) -> Size? {
  if (try @waiting.last()).start <= now { @replace_active(memory, now) }
  @waiting.last()?.start
}

// Gets ready for writes to `span` in the slots from `now` up to `end`, in which no stream starts.
// Returns false if a stream may read one of those bytes in that time, so that the order matters.
pub inline fn Streams.make_way(edit self, memory: [u8], span: Span, now: Size, end: Size) -> Bool {
  for edit stream in @active {
    if not stream.span.overlaps(span) { continue }
    due = stream.fetch.bytes_before(end, @line_slots)
    if not stream.may_read(span, due) { continue }
    stream.settle(edit @bytes[stream.index], memory, stream.fetch.bytes_before(now, @line_slots))
    if stream.may_read(span, due) { return false }
  }

  true
}

// Gets ready for a write to one byte in the slot `now`.
pub inline fn Streams.make_way_for_byte(edit self, memory: [u8], address: Int, now: Size) {
  for edit stream in @active {
    if stream.span.start <= address < stream.span.end {
      stream.settle(edit @bytes[stream.index], memory, stream.fetch.bytes_before(now, @line_slots))
    }
  }
}

// Makes the reads that are left, once every write has been made, and returns each fetch's stream.
pub fn Streams.finish(take self, memory: [u8]) -> List<List<u8>> {
  @active.append(take @waiting)
  for edit stream in @active {
    stream.settle(edit @bytes[stream.index], memory, stream.size)
  }

  take @bytes
}

fn Streams.replace_active(edit self, memory: [u8], now: Size) {
  while @waiting.last() is some(stream) and stream.start <= now {
    @active.push(stream)
    @waiting.pop()
  }

  for edit stream in @active {
    if stream.fetch.bytes_before(now, @line_slots) == stream.size {
      stream.settle(edit @bytes[stream.index], memory, stream.size)
    }
  }

  @active.retain(stream => stream.settled < stream.size)
}

// Returns true if a byte before `end` that isn't settled may come from `span`.
inline fn Watched.may_read(self, span: Span, end: Size) -> Bool {
  block_of(@fetch).span_of_bytes(@settled, end).overlaps(span)
}

inline fn Watched.settle(edit self, edit bytes: [u8], memory: [u8], end: Size) {
  each_run(@fetch, @settled, end, (at, span) => {
    bytes[at..at + span.end - span.start].copy_from(memory[span.start..span.end])
  })

  @settled = end
}

// Calls `visit` for each run of the bytes from `start` up to `end` that has no gap, with its place
// in the stream and its addresses.
inline fn each_run(fetch: Fetch, start: Size, end: Size, visit: fn(Size, Span)) {
  var at = start
  while at < end {
    run_end = if fetch.gap == 0 { end } else { min((at / fetch.width + 1) * fetch.width, end) }
    visit(at, block_of(fetch).span_of_bytes(at, run_end))
    at = run_end
  }
}

inline fn block_of(fetch: Fetch) -> Block {
  Block { place: Place { address: fetch.address, gap: fetch.gap }, width: fetch.width }
}
