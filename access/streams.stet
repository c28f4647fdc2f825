// Carries out the reads of video and sound, a line at a time.
import ../core/chart { Unit }
import ../core/fetch { Fetch }
import ./footprint { Footprint }

type Stream { fetch: read Fetch, bytes: List<u8> = [] }

pub type Streams {
  all: List<Stream>,
  line: Size = 0,

  // Positions in `all`. The last one in `waiting` is the next to start.
  waiting: List<Size>,
  active: List<Size> = [],
}

pub fn Streams.new(fetches: [Fetch]) -> Streams {
  var all = List<Stream>(), waiting = List<Size>()
  for index, fetch in fetches {
    all.push(Stream { fetch })
    if fetch.size > 0 { waiting.push(index) }
  }

  waiting.sort_by_int(index => -fetches[index].first_line)
  Streams { all, waiting }
}

// Moves on to a later line. Everything on the lines before it must have been read.
pub fn Streams.start_line(edit self, line: Size) {
  @line = line
  @active.retain(index => @all[index].left() > 0)
  while @waiting.last() is some(index) and @all[index].fetch.first_line <= line {
    @active.push(index)
    _ = @waiting.pop()
  }
}

// Adds the bytes that `read_line` would read.
pub fn Streams.add_footprint(self, edit footprint: Footprint) {
  for index in @active {
    stream = @all[index]
    start = stream.next_address(@line)
    footprint.add_read(stream.fetch.job.unit, start, start + stream.next_row_size())
  }
}

// Reads all of the line's bytes at once.
pub fn Streams.read_line(edit self, memory: [u8]) {
  for index in @active {
    edit stream = @all[index]
    start = stream.next_address(@line)
    stream.bytes.extend(memory[start..start + stream.next_row_size()])
  }
}

// Reads one byte, for the stream that reserved this slot of the line.
pub fn Streams.read_slot(edit self, memory: [u8], slot: Size) {
  index = @active.first_where(at => @all[at].left() > 0 and @all[at].fetch.slots.has(slot))
    else panic("a reserved slot belongs to a stream")
  edit stream = @all[index]
  stream.bytes.push(memory[stream.next_address(@line)])
}

// Removes and returns the bytes that each of a unit's jobs has read.
pub fn Streams.take_bytes(edit self, unit: Unit) -> List<List<u8>> {
  var bytes = List<List<u8>>()
  for edit stream in @all {
    if stream.fetch.job.unit == unit { bytes.push(replace(edit stream.bytes, [])) }
  }

  bytes
}

inline fn Stream.left(self) -> Int { @fetch.size - @bytes.size }

inline fn Stream.next_row_size(self) -> Int { min(@fetch.width, @left()) }

inline fn Stream.next_address(self, line: Size) -> Int {
  @fetch.address + @bytes.size + (line - @fetch.first_line) * @fetch.gap
}
