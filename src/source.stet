// A statement's bytes, and how they're divided into pages of whole rows.
import io
import ./cells { window_bytes }

const line_ends = ascii_set("\r\n")

// How much is read at first, when looking for the end of a row.
const first_look = 1024

pub type Source = file(io.File, size: Size) | memory(List<u8>)

pub fn Source.size(self) -> Size {
  match self {
    :file(_, size) => size
    :memory(bytes) => bytes.size
  }
}

// Whether every read so far has agreed with these bytes. A file may have had more added since it
// was opened.
pub spec fn Source.holds(self, contents: [u8]) -> Bool {
  match self {
    :file(file, size) => size <= contents.size and io.holds(file.name, contents)
    :memory(bytes) => bytes == contents
  }
}

// Where the page with this mark starts, which is after the first LF from there on, or at the end.
pub spec fn page_start(text: [u8], mark: Int) -> Int {
  opaque

  claim 0 <= result <= text.size
  claim if 0 <= mark <= text.size {
    mark <= result
      and (result == text.size or (mark < result and text[result - 1] == '\n'))
      and every at in mark..result - 1 { text[at] != '\n' }
  }

  if mark < 0 or mark > text.size { return text.size }
  if text[mark..].find_where(byte => byte == '\n') is some(at) { mark + at + 1 } else { text.size }
}

// The pages from one mark's up to another's.
pub spec fn Source.pages(self, contents: [u8], mark: Int, next_mark: Int) -> [u8] {
  text = contents[..min(@size(), contents.size)]
  text[page_start(text, mark)..max(page_start(text, mark), page_start(text, next_mark))]
}

// No byte is skipped or read twice where two pages meet.
pub proof fn pages_meet(source: Source, contents: [u8], mark: Int, middle: Int, end: Int) {
  require 0 <= mark <= middle <= end <= source.size() <= contents.size
  claim source.pages(contents, mark, middle) + source.pages(contents, middle, end)
    == source.pages(contents, mark, end)
}

fn Source.read(self, at: Size, edit into: [u8]) {
  claim never uses files except [files.read]
  claim every contents: List<u8> {
    if succeeds and @holds(contents) {
      into.is_empty() or (at + into.size <= contents.size and into == contents[at..at + into.size])
    }
  }

  match self {
    :file(file, _) => if file.read_at(at, edit into) < into.size { fail file.error(:changed) }
    :memory(bytes) => into.copy_from(bytes[at..at + into.size])
  }
}

pub fn Source.bytes(self, from: Size, to: Size) -> List<u8> {
  var bytes = List.filled(to - from, u8(0))
  @read(from, edit bytes)
  bytes
}

pub fn Source.lines_before(self, end: Size) -> Int {
  var count = 0
  for at in 0..end by 1 << 18 {
    count += @bytes(at, min(at + (1 << 18), end)).count(byte => byte == '\n')
  }

  count
}

// Returns the header with whatever comes before it, and the pages' *marks*. A page starts after the
// first LF from its mark on, and ends where the next one starts. Every LF ends a row, so the marks
// are evenly spaced, and nothing has to be read to place them.
pub fn Source.divide(self, page_bytes: Size) -> (List<u8>, List<Size>) {
  require page_bytes > 0
  claim never uses files except [files.read]

  // The pages begin where the header ends, and go on to the end of the statement.
  claim if succeeds { result.1.size >= 2 and result.1.last() == @size() }
  claim every contents: List<u8> {
    if succeeds and @holds(contents) {
      result.0 + @pages(contents, result.1[0], @size()) == contents[..@size()]
    }
  }

  (start, header) = @find_header()
  end = header.size
  var marks: List<Size> = [max(end - 1, 0)]
  for mark in start + page_bytes..@size() by page_bytes { marks.push(max(mark, marks[0])) }
  marks.push(@size())
  (header, marks)
}

// Returns where the header starts, and all the bytes up to its end.
fn Source.find_header(self) -> (Size, List<u8>) {
  claim never uses files except [files.read]
  claim if succeeds {
    result.1.size == @size() or (result.1.size < @size() and result.1.last() == '\n')
  }

  claim every contents: List<u8> {
    if succeeds and @holds(contents) { result.1.is_prefix_of(contents) }
  }

  var look: Size = first_look
  loop {
    var bytes = @bytes(0, min(look, @size()))
    start = bytes.skip(if bytes.starts_with("\u{feff}") { 3 } else { 0 }, line_ends)
    if bytes[start..].find('\n') is some(at) {
      bytes.truncate(start + at + 1)
      return (start, bytes)
    }

    if bytes.size == @size() { return (start, bytes) }
    look *= 2
  }
}

// Reads from the first mark on into the buffer, and returns where in it the page between the two
// marks starts and ends. The buffer goes on for at least a window after that.
pub fn Source.read_page(self, mark: Size, next_mark: Size, edit buffer: List<u8>) -> (Size, Size) {
  require mark <= next_mark <= @size()
  claim never uses files except [files.read]
  claim every contents: List<u8> {
    if succeeds and @holds(contents) {
      result.0 <= result.1 <= buffer.size
        and buffer[result.0..result.1] == @pages(contents, mark, next_mark)
    }
  }

  (between, left) = (next_mark - mark, @size() - mark)
  var filled: Size = 0, look: Size = first_look
  loop {
    invariant filled <= min(between + look, left) and filled <= buffer.size

    wanted = min(between + look, left)
    buffer.grow_to(wanted + window_bytes, 0)
    @read(mark + filled, edit buffer[filled..wanted])
    prove every contents: List<u8> {
      if @holds(contents) {
        every at in mark..mark + wanted { contents[at] == buffer[at - mark] }
      }
    }

    first_break = buffer[..between].find('\n') else return (0, 0)
    if buffer[between..wanted].find('\n') is some(at) { return (first_break + 1, between + at + 1) }
    if wanted == left { return (first_break + 1, left) }
    (filled, look) = (wanted, 2 * look)
  }
}
