part of streams

pub spec fn Source.never_writes(self, address: Int) -> Bool {
  opaque

  @history.keeps(address, 0, @lines * @line_slots)
}

spec fn Watched.is_at(self, source: Source, now: Int) -> Bool {
  source.fetches.get(@index) is some(fetch)
    and identical(fetch, @fetch)
    and @settled <= @size == fetch.length(source.lines)
    and @size > 0
    and @start == fetch.first_line * source.line_slots
    and every byte in 0..@size {
      (slot, address) = (fetch.slot_of(byte, source.line_slots), address_of(fetch, byte))
      @span.has(address)
        and if byte < @settled {
          slot < now
        } else {
          slot >= now or source.byte_of(fetch, byte) == source.history.byte_at(now, address)
        }
    }
}

spec fn Watched.follows(self, earlier: Watched) -> Bool {
  identical(self, Watched { ..earlier, settled: @settled }) and @settled >= earlier.settled
}

spec fn Watched.avoids(self, span: Span, end: Int, line_slots: Int) -> Bool {
  every byte in @settled..@size {
    @fetch.slot_of(byte, line_slots) >= end or not span.has(address_of(@fetch, byte))
  }
}

// Whether it has made each read of an address that it has before the slot `now`.
spec fn Watched.has_read(self, address: Int, now: Int, line_slots: Int) -> Bool {
  every byte in @settled..@size {
    @fetch.slot_of(byte, line_slots) >= now or address_of(@fetch, byte) != address
  }
}

pub spec fn Streams.has_read(self, address: Int, now: Int) -> Bool {
  every stream in @active { stream.has_read(address, now, @line_slots) }
}

spec fn Watched.is_settled(self, now: Int, line_slots: Int) -> Bool {
  every byte in @settled..@size { @fetch.slot_of(byte, line_slots) >= now }
}

spec fn Watched.is_under_way(self, now: Int, line_slots: Int) -> Bool {
  @fetch.slot_of(@size - 1, line_slots) >= now
}

spec fn are_in_order(waiting: [Watched]) -> Bool {
  every later in 0..waiting.size {
    every earlier in 0..later { waiting[earlier].start >= waiting[later].start }
  }
}

// Whether each byte of a fetch's stream is right, or is yet to be settled.
spec fn is_owed(
  bytes: [u8],
  source: Source,
  index: Int,
  active: [Watched],
  waiting: [Watched],
) -> Bool {
  source.fetches.get(index) is some(fetch)
    and bytes.size == fetch.length(source.lines)
    and every byte, value in bytes {
      value == source.byte_of(fetch, byte)
        or owes(active, index, byte)
        or owes(waiting, index, byte)
    }
}

spec fn owes(watched: [Watched], index: Int, byte: Int) -> Bool {
  any stream in watched { stream.index == index and stream.settled <= byte }
}

spec fn are_owed(bytes: [List<u8>], source: Source, active: [Watched], waiting: [Watched]) -> Bool {
  bytes.size == source.fetches.size
    and every index, stream in bytes { is_owed(stream, source, index, active, waiting) }
}

spec fn is_read(
  before: [u8],
  after: [u8],
  fetch: Fetch,
  memory: [u8],
  start: Int,
  end: Int,
) -> Bool {
  after.size == before.size and every byte, value in after {
    value
      == if start <= byte < end { byte_in(memory, address_of(fetch, byte)) } else { before[byte] }
  }
}

proof fn stays_undisturbed(bytes: [u8], source: Source, index: Int, waiting: [Watched]) {
  require 0 <= index < source.fetches.size

  spec fetch = source.fetches[index]

  require fetch.fits(source.line_slots),
    is_undisturbed(bytes, fetch, source.lines, source.history.memory)
  require every byte in 0..bytes.size { source.never_writes(address_of(fetch, byte)) }

  claim is_owed(bytes, source, index, [], waiting)

  prove every byte, value in bytes { value == source.byte_of(fetch, byte) } by {
    prove source.history.keeps(address_of(fetch, byte), 0, source.lines * source.line_slots)
  }
}

proof fn is_active(streams: Streams, at: Int, now: Int) {
  require streams.is_at(now), 0 <= at < streams.active.size

  spec (stream, line_slots) = (streams.active[at], streams.line_slots)
  claim stream.is_at(streams.source, now) and stream.start <= now and stream.fetch.fits(line_slots)
  claim line_slots == streams.source.line_slots and stream.size <= stream.fetch.size
  claim every byte in stream.size..stream.fetch.size {
    stream.fetch.slot_of(byte, line_slots) >= now
  }

  reads_in_run(stream.fetch, line_slots, streams.source.lines)
}

proof fn starts_one(before: Streams, after: Streams, now: Int) {
  require before.is_at(now), before.waiting.size > 0

  spec stream = before.waiting[before.waiting.size - 1]

  require stream.start <= now,
    identical(after.source, before.source),
    after.line_slots == before.line_slots,
    after.bytes == before.bytes
  require identical(after.active, before.active + [stream]),
    identical(after.waiting, before.waiting[..before.waiting.size - 1])

  claim after.is_at(now)
}

proof fn drops_settled(before: Streams, after: Streams, now: Int) {
  require before.is_at(now),
    identical(after.source, before.source),
    after.line_slots == before.line_slots
  require after.bytes == before.bytes, identical(after.waiting, before.waiting)
  require identical(after.active, before.active.filter(stream => stream.settled < stream.size))
  claim after.is_at(now)

  prove every index, bytes in after.bytes {
    is_owed(bytes, after.source, index, after.active, after.waiting)
  }
}

proof fn all_are_read(streams: Streams, end: Int) {
  spec source = streams.source

  require streams.is_at(end),
    end == source.lines * source.line_slots,
    streams.starts_none_before(end + 1)
  require every stream in streams.active { stream.is_under_way(end, streams.line_slots) }

  claim source.has_streams(streams.bytes)

  if streams.active.size > 0 {
    reads_in_run(streams.active[0].fetch, source.line_slots, source.lines)
  }

  if streams.waiting.size > 0 {
    reads_in_run(streams.waiting[0].fetch, source.line_slots, source.lines)
  }
}

// Whether the moves write to no byte that a stream has yet to read for a slot before `end`.
pub spec fn Streams.are_spared_by(self, stint: Stint, end: Int) -> Bool {
  opaque

  every stream in @active {
    every byte in stream.settled..stream.size {
      stream.fetch.slot_of(byte, @line_slots) >= end or stint.spares(address_of(stream.fetch, byte))
    }
  }
}

// The reads that were put off can stay so, for as long as nothing writes their bytes.
pub proof fn move_on(streams: Streams, now: Int, end: Int, copier: Stint, processor: Stint) {
  spec (source, history) = (streams.source, streams.source.history)
  spec run = history.run

  require streams.is_at(now),
    now <= end <= source.lines * source.line_slots,
    streams.starts_none_before(end),
    run.start == 0
  require identical(copier, Stint {
    moves: history.copier,
    start: run.copied_by(now),
    end: run.copied_by(end),
  })

  require identical(processor, Stint {
    moves: history.processor,
    start: run.served_by(now),
    end: run.served_by(end),
  })

  require streams.are_spared_by(copier, end), streams.are_spared_by(processor, end)

  claim streams.is_at(end)

  prove every stream in streams.active { stream.is_at(source, end) } by {
    prove every byte in stream.settled..stream.size {
      if stream.fetch.slot_of(byte, source.line_slots) < end {
        source.byte_of(stream.fetch, byte) == history.byte_at(end, address_of(stream.fetch, byte))
      }
    } by {
      moves.byte_is_kept(history, address_of(stream.fetch, byte), now, end)
    }
  }
}

// Whether the moves write to no byte that any fetch reads.
pub spec fn Source.is_spared_by(self, stint: Stint) -> Bool {
  every fetch in @fetches {
    every byte in 0..fetch.length(@lines) { stint.spares(address_of(fetch, byte)) }
  }
}

// Moves are harmless up to `middle` if no fetch reads what they write, and from there if the
// streams have made way for them.
pub proof fn way_is_made(
  streams: Streams,
  now: Int,
  end: Int,
  stint: Stint,
  middle: Int,
  span: Span,
) {
  require streams.is_at(now), streams.source.is_spared_by(Stint { ..stint, end: middle })
  require every index in middle..stint.end {
    if stint.moves.get(index) is some(move) and move.writes() {
      span.has(move.address()) and streams.avoids(span, end)
    }
  }

  claim streams.are_spared_by(stint, end)
}

// A stream reads nothing in a slot that the copier or the processor has, so a write there only has
// to wait for the earlier reads.
pub proof fn way_is_made_for_byte(streams: Streams, now: Int, stint: Stint) {
  require streams.is_at(now), streams.source.reads_none_in(now)
  require every index in stint.start..stint.end {
    if stint.moves.get(index) is some(move) and move.writes() {
      streams.has_read(move.address(), now)
    }
  }

  claim streams.are_spared_by(stint, now + 1)
}

pub spec fn Source.reads_none_in(self, slot: Int) -> Bool {
  every fetch in @fetches {
    every byte in 0..fetch.length(@lines) { fetch.slot_of(byte, @line_slots) != slot }
  }
}
