// Reads a settlement statement from CSV, a page at a time and on all cores.
import cores
import crc
import io
import ./page { Column, Reader, Rows, sale_id_column }
import ./period { Period }
import ./refund { Refund }
import ./rule_file { Contract }
import ./sheet { BadFile, Header }
import ./source { Source }

// A page is small enough to stay in a core's cache while it's worked on.
pub const default_page_bytes = 256 * 1024

const usual_row_bytes = 64

// A core takes a *stretch* of pages at a time. Longer ones repeat less setting up, and shorter ones
// share the work more evenly.
const most_pages_in_stretch = 16
const fewest_stretches = 32

pub type Statement {
  pub readonly header: Header,
  header_bytes: List<u8>,  // All that comes before the first page, as `header` was read from it.
  source: Source,
  marks: List<Size>,
  page_bytes: Size,

  // Those of a file's pages when it was opened. Its size and time can't tell whether it's been
  // rewritten since, or only added to.
  checksums: List<u64> = [],
}
  claim @marks.size >= 2 and @marks.last() == @source.size()

// The bytes of the pages from `first` up to `end`, if the statement has these contents.
spec fn Statement.pages(self, contents: [u8], first: Int, end: Int) -> [u8] {
  @source.pages(contents, @marks.get(first) else 0, @marks.get(end) else 0)
}

// Only a pipe, which can't be read twice, or a file that's being written is held in memory.
pub fn open(path: Path, page_bytes: Size = default_page_bytes) -> Statement {
  file = io.open(path)
  stat = file.stat()
  if stat.kind is not :file { return of_bytes(file.read_all(), page_bytes) }

  of_file(file, stat, page_bytes)
}

fn of_file(take file: io.File, opened_as: io.Stat, page_bytes: Size) -> Statement {
  source = Source.file(file, opened_as.size)
  (header, header_bytes, marks) = read_start(source, page_bytes) catch failure {
    // A header that was read while it was being written gets a second reading, as a row does.
    if source is :file(same, _) and same.stat() == opened_as { fail failure }
    return read_whole(source, page_bytes)
  }

  var statement = Statement { header, header_bytes, source, marks, page_bytes }
  statement.take_checksums(opened_as) catch io.Error { reason: :changed, .. } {
    return read_whole(statement.source, page_bytes)
  }

  statement
}

pub fn of_bytes(take bytes: List<u8>, page_bytes: Size) -> Statement {
  source = Source.memory(bytes)
  (header, header_bytes, marks) = read_start(source, page_bytes)
  Statement { header, header_bytes, source, marks, page_bytes }
}

// Returns the header, its bytes and the pages' marks.
fn read_start(source: Source, page_bytes: Size) -> (Header, List<u8>, List<Size>) {
  (header_bytes, marks) = source.divide(page_bytes)
  var found: Header? = none
  sheet.each_row(header_bytes, cells => {
    found = Header.new(cells, Column.all.map(column => column.name), sale_id_column)
  })

  header = found else fail BadFile { line: 1, message: "the header is missing" }
  (header, header_bytes, marks)
}

pub fn Statement.page_count(self) -> Size { @marks.size - 1 }

pub fn Statement.rough_payment_count(self) -> Size { @source.size() / usual_row_bytes }

fn checksum(page: [u8]) -> u64 { crc.crc64(0, page) }

// Fails if the file no longer has the details that it was opened with.
fn Statement.take_checksums(edit self, opened_as: io.Stat) {
  by_stretch = cores.map(stretches_of(@page_count()), ((first, end)) => {
    var buffer = List<u8>(), checksums = List<u64>()
    for page in first..end {
      (from, to) = @source.read_page(@marks[page], @marks[page + 1], edit buffer)
      checksums.push(checksum(buffer[from..to]))
    }

    checksums
  })

  if @source is :file(file, _) and file.stat() != opened_as { fail file.error(:changed) }
  @checksums = by_stretch.flatten()
}

fn Statement.fail_if_changed(self, index: Size, page: [u8]) {
  :file(file, size) = @source else return
  if checksum(page) != @checksums[index] or has_gone_on(page, file, size) {
    fail file.error(:changed)
  }

  // The header counts as a row of the first page.
  if index == 0 {
    now = @source.bytes(0, @header_bytes.size)
    if now != @header_bytes or has_gone_on(now, file, size) { fail file.error(:changed) }
  }
}

// The last row needs no line break, but it was only half written if the file has more of it now
// than in its first `size` bytes.
fn has_gone_on(rows: [u8], file: io.File, size: Size) -> Bool {
  ends_inside_a_line(rows) and file.read_exact(size, 1) is some(next) and next[0] is not '\r' | '\n'
}

fn ends_inside_a_line(text: [u8]) -> Bool { text.last() is some(last) and last != '\n' }

fn read_whole(source: Source, page_bytes: Size) -> Statement {
  :file(file, size) = source else panic("a statement in memory is read at the first try")
  bytes = file.read_all()

  // Whoever has been writing the file may be in the middle of a row.
  if bytes.size != size and ends_inside_a_line(bytes) { fail file.error(:changed) }
  of_bytes(bytes, page_bytes)
}

// A failure whose line is counted from `start`, which is where its page does.
pub data BadPage { start: Size, problem: BadFile }

// Passes on a page's bytes and its size, in the form that a Reader takes.
fn Statement.with_page(
  self,
  index: Size,
  edit buffer: List<u8>,
  read: fn([u8], Size) fails BadFile,
) {
  (start, end) = @source.read_page(@marks[index], @marks[index + 1], edit buffer)
  @fail_if_changed(index, buffer[start..end])
  read(buffer[start..], end - start) catch problem {
    fail BadPage { start: @marks[index] + start, problem }
  }
}

// One core's place in a statement, with the memory that it reads pages into.
pub type Cursor { statement: read Statement, reader: Reader, buffer: List<u8> = [] }

pub fn Cursor.new(statement: Statement, contract: Contract, period: Period) -> Cursor {
  Cursor { statement, reader: Reader.new(statement.header, contract, period) }
}

pub fn Cursor.each_batch(edit self, page: Size, visit: fn(Rows)) {
  // The rows that it visits are those of just this page.
  claim every contents: List<u8> {
    if succeeds and @statement.source.holds(contents) {
      @reader.visited == old @reader.visited + @statement.pages(contents, page, page + 1)
    }
  }

  edit reader = @reader
  @statement.with_page(page, edit @buffer, (bytes, size) => reader.each_batch(bytes, size, visit))
}

fn Cursor.each_refund(edit self, page: Size, visit: fn(Refund)) {
  edit reader = @reader
  @statement.with_page(page, edit @buffer, (bytes, size) => reader.each_refund(bytes, size, visit))
}

pub type Stretch { contract: read Contract, statement: read Statement, first: Size, end: Size }

// A batch has only the period's payments, but all its rows' refunds.
pub fn Stretch.each_batch(self, period: Period, visit: fn(Rows)) {
  // It reads each of its pages once, in order.
  claim before Cursor.each_batch(_, page, _) { page == @first + Cursor.each_batch.calls.size }
  claim if succeeds { Cursor.each_batch.calls.size == max(@end - @first, 0) }

  var cursor = Cursor.new(@statement, @contract, period)
  for page in @first..@end { cursor.each_batch(page, visit) }
}

// Returns each stretch's first page, and the one after its last.
fn stretches_of(pages: Size) -> List<(Size, Size)> {
  claim follow_on(result, pages)

  step = (pages / fewest_stretches).clamp(1, most_pages_in_stretch)
  var stretches = List<(Size, Size)>(), first: Size = 0
  while first < pages {
    end = min(first + step, pages)
    stretches.push((first, end))
    first = end
  }

  stretches
}

// Whether each stretch starts where the last one ended, from the first page up to this one.
spec fn follow_on(stretches: [(Size, Size)], end: Int) -> Bool {
  (stretches.last()?.1 else 0) == end and every at, stretch in stretches {
    stretch.0 < stretch.1 and stretch.0 == if at == 0 { 0 } else { stretches[at - 1].1 }
  }
}

// Fails if any row is bad. A command that prints as it reads calls this first, so that nothing is
// printed for part of a statement.
pub fn Statement.check(self, contract: Contract) {
  _ = @check_pages(contract, keeps_refunds: false)
}

// Checks the rows in the same way, and returns each page's refunds.
pub fn Statement.refunds_by_page(self, contract: Contract) -> List<List<Refund>> {
  @check_pages(contract, keeps_refunds: true)
}

// Returns a list for each page, which has its refunds if they're to be kept. There may be millions.
fn Statement.check_pages(self, contract: Contract, keeps_refunds: Bool) -> List<List<Refund>> {
  @fold(
    contract,
    List<List<Refund>>(),
    stretch => {
      var cursor = Cursor.new(stretch.statement, contract, period.whole)
      var pages = List.filled(stretch.end - stretch.first, List<Refund>())
      for at, edit found in pages {
        cursor.each_refund(stretch.first + at, each => if keeps_refunds { found.push(each) })
      }

      pages
    },
    (edit all, take pages) => all.append(pages),
  )
}

// Returns what `read` makes of the statement, which may take several passes. If the file changes
// during any of them, it's read whole and `read` starts again, so they all see the same version.
pub fn Statement.with_one_version<T: Owned>(
  edit self,
  read: fn(Statement) -> T fails BadFile | io.Error,
) -> T {
  read(self) catch io.Error { reason: :changed, .. } {
    self = read_whole(@source, @page_bytes)
    read(self)
  }
}

// Adds up what `work` makes of each stretch, in order. It fails with the first bad row, if any, or
// if the file has changed.
pub fn Statement.fold<T: Owned, Part: Copy + Owned>(
  self,
  contract: Contract,
  take initial: T,
  work: concurrent fn(Stretch) -> Part fails BadPage | io.Error,
  add: concurrent fn(edit T, take Part),
) -> T {
  cores.fold(
    stretches_of(@page_count()),
    :in_order,
    initial,
    ((first, end)) => work(Stretch { contract, statement: self, first, end }),
    (edit total, take part) => add(edit total, part),
  ) catch BadPage(bad) {
    fail BadFile { ..bad.problem, line: bad.problem.line + @source.lines_before(bad.start) }
  }
}
