// A statement's bytes, and how they're divided into pages of whole rows.
import io
import csv/split
import ./cells { window_bytes }

const line_ends = ascii_set("\r\n")

// How much is read at first, when looking for the end of a row.
const first_look = 1024

pub type Source = file(io.File, size: Size) | memory(List<u8>)

pub fn Source.size(self) -> Size {
  match self {
    :file(_, size) => size
    :memory(bytes) => bytes.size
  }
}

fn Source.read(self, at: Size, edit into: [u8]) {
  match self {
    :file(file, _) => if file.read_at(at, edit into) < into.size { fail file.error(:changed) }
    :memory(bytes) => into.copy_from(bytes[at..at + into.size])
  }
}

pub fn Source.bytes(self, from: Size, to: Size) -> List<u8> {
  var bytes = List.filled(to - from, u8(0))
  @read(from, edit bytes)
  bytes
}

pub fn Source.lines_before(self, end: Size) -> Int {
  var count = 0
  for at in 0..end by 1 << 18 {
    count += @bytes(at, min(at + (1 << 18), end)).count(byte => byte == '\n')
  }

  count
}

// Returns the header with whatever comes before it, and the pages' *marks*. A page starts after the
// first LF from its mark on, and ends where the next one starts.
//
// In a file the marks are evenly spaced, so that nothing has to be read to place them. That's wrong
// if one of those LFs is inside quotes, and the first page that it spoils has an odd number of
// them.
pub fn Source.divide(self, page_bytes: Size) -> (List<u8>, List<Size>) {
  require page_bytes > 0

  (start, end) = @find_header()
  var marks: List<Size> = [max(end - 1, 0)]
  if self is :memory(bytes) {
    for offset in split.split_offsets(bytes[start..], page_bytes) { marks.push(start + offset - 1) }
  } else {
    for mark in start + page_bytes..@size() by page_bytes { marks.push(max(mark, marks[0])) }
  }

  marks.push(@size())
  (@bytes(0, end), marks)
}

fn Source.find_header(self) -> (Size, Size) {
  var look: Size = first_look
  loop {
    bytes = @bytes(0, min(look, @size()))
    start = bytes.skip(if bytes.starts_with("\u{feff}") { 3 } else { 0 }, line_ends)
    if split.split_offsets(bytes[start..], 1).first() is some(end) { return (start, start + end) }
    if bytes.size == @size() { return (start, bytes.size) }
    look *= 2
  }
}

// Reads from the first mark on into the buffer, and returns where in it the page between the two
// marks starts and ends. The buffer goes on for at least a window after that.
pub fn Source.read_page(self, mark: Size, next_mark: Size, edit buffer: List<u8>) -> (Size, Size) {
  (between, left) = (next_mark - mark, @size() - mark)
  var filled: Size = 0, look: Size = first_look
  loop {
    wanted = min(between + look, left)
    buffer.grow_to(wanted + window_bytes, 0)
    @read(mark + filled, edit buffer[filled..wanted])
    first_break = buffer[..between].find('\n') else return (0, 0)
    if buffer[between..wanted].find('\n') is some(at) { return (first_break + 1, between + at + 1) }
    if wanted == left { return (first_break + 1, left) }
    (filled, look) = (wanted, 2 * look)
  }
}
