// Reads a settlement statement from CSV, a page at a time and on all cores.
import parallel
import csv/split
import ./cells { window_bytes }
import ./page { Column, Page }
import ./rule_file { Contract }
import ./sheet { BadFile, Header }

// A page is small enough to stay in a core's cache while it's worked on.
const default_page_bytes = 256 * 1024

const line_ends = ascii_set("\r\n")

// Returns what `work` makes of each page, in order. If any row is bad, this fails, so that nothing
// is printed for part of a statement.
pub fn map_pages<T: Owned>(
  bytes: [u8],
  contract: Contract,
  work: pure fn(Page) -> T fails BadFile,
  page_bytes: Size = default_page_bytes,
) -> List<T> {
  bounds = page_bounds(bytes, page_bytes)
  var found: Header? = none
  sheet.each_row(bytes[..bounds[0]], cells => {
    found = Header.new(cells, Column.all.map(column => column.name))
  })

  header = found else fail BadFile { line: 1, message: "the header is missing" }
  parallel.filled_by(bounds.size - 1, index => {
    (start, end) = (bounds[index], bounds[index + 1])
    var padded = copy bytes[start..end]
    padded.grow_by(window_bytes, 0)
    work(Page { bytes: padded, size: end - start, header, contract }) catch e {
      fail BadFile { ..e, line: e.line + bytes[..start].count(byte => byte == '\n') }
    }
  })
}

// Returns where the header ends, and then where each page does.
fn page_bounds(bytes: [u8], page_bytes: Size) -> List<Int> {
  header_start = bytes.skip(if bytes.starts_with("\u{feff}") { 3 } else { 0 }, line_ends)
  rows = bytes[header_start..]
  page_ends = split.split_offsets(rows, page_bytes) + [rows.size]
  header_end = split.split_offsets(rows[..page_ends[0]], 1).first() else page_ends[0]
  ([header_end] + page_ends).map(end => header_start + end)
}
