// Reads a settlement statement from CSV, a page at a time and on all cores.
import parallel
import csv/split
import ./rule_file { Contract }
import ./rules { Payment }
import ./sheet { BadFile, Cell, Header }

// A page is small enough to stay in a core's cache while it's worked on.
const default_page_bytes = 256 * 1024

const line_ends = ascii_set("\r\n")

type Column = id | date | card | merchant | amount | installments | fee

// The cells of a payment's row that are words, as they were written.
pub data Labels { id: Str, card: Str, merchant: Str }

// A run of the statement's payments. Their labels share one text, which saves three allocations for
// each payment.
pub type Page {
  pub readonly payments: List<Payment> = [],
  label_text: Text = "",
  label_bounds: List<Size> = [0],
}

pub fn Page.labels(self, index: Size) -> Labels {
  Labels { id: @label(3 * index), card: @label(3 * index + 1), merchant: @label(3 * index + 2) }
}

fn Page.label(self, at: Int) -> Str { @label_text[@label_bounds[at]..@label_bounds[at + 1]] }

fn Page.add_row(edit self, cells: [Text], header: Header, contract: Contract) {
  header.check_width(cells)
  id = cell(header, cells, :id).name()
  card = cell(header, cells, :card).name()
  merchant = cell(header, cells, :merchant).name()
  @payments.push(Payment {
    day: cell(header, cells, :date).day(),
    card: contract.cards.number(card),
    merchant: contract.merchants.number(merchant),
    amount: cell(header, cells, :amount).amount(),
    installments: cell(header, cells, :installments).count(),
    charged: cell(header, cells, :fee).amount(),
  })

  for label in [id, card, merchant] {
    @label_text.add(label)
    @label_bounds.push(@label_text.size)
  }
}

fn cell(header: Header, cells: [Text], column: Column) -> Cell {
  header.cell(cells, Int(column), column.name)
}

// Returns what `work` makes of each page, in order. If any row is bad, this fails, so that nothing
// is printed for part of a statement.
pub fn map_pages<T: Owned>(
  bytes: [u8],
  contract: Contract,
  work: pure fn(Page) -> T,
  page_bytes: Size = default_page_bytes,
) -> List<T> {
  bounds = page_bounds(bytes, page_bytes)
  var found: Header? = none
  sheet.each_row(bytes[..bounds[0]], cells => {
    found = Header.new(cells, Column.all.map(column => column.name))
  })

  header = found else fail BadFile { line: 1, message: "the header is missing" }
  parallel.filled_by(bounds.size - 1, index => {
    (start, end) = (bounds[index], bounds[index + 1])
    var page = Page {}
    sheet.each_row(bytes[start..end], cells => page.add_row(cells, header, contract)) catch e {
      fail BadFile { ..e, line: e.line + bytes[..start].count(byte => byte == '\n') }
    }

    work(page)
  })
}

// Returns where the header ends, and then where each page does.
fn page_bounds(bytes: [u8], page_bytes: Size) -> List<Int> {
  header_start = bytes.skip(if bytes.starts_with("\u{feff}") { 3 } else { 0 }, line_ends)
  rows = bytes[header_start..]
  page_ends = split.split_offsets(rows, page_bytes) + [rows.size]
  header_end = split.split_offsets(rows[..page_ends[0]], 1).first() else page_ends[0]
  ([header_end] + page_ends).map(end => header_start + end)
}
