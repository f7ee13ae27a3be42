// Reads the rows of one page of a statement, a batch at a time.
import ./cells { window_bytes }
import ./columns { Columns }
import ./mask { Lane, lanes }
import ./rule_file { Contract }
import ./rules { Payment }
import ./scanner { Scanner }
import ./sheet { BadFile, Cell, Header }

pub type Column = id | date | card | merchant | amount | installments | fee

// Where one cell of each row is in a text.
pub data Places { starts: [Size; lanes] = [0; lanes], ends: [Size; lanes] = [0; lanes] }

// A batch of payments, and where to find the cells of their rows that are words.
pub data Parsed {
  batch: Columns = Columns {},
  ids: Places = Places {},
  cards: Places = Places {},
  merchants: Places = Places {},
}

// A text goes on for at least this many bytes from the start of any label, for a vector to load.
pub const label_slack = 64

pub data Rows { parsed: read Parsed, text: [u8] }

pub inline fn Rows.batch(self) -> read Columns { @parsed.batch }
pub fn Rows.id(self, lane: Lane) -> Text { @label(@parsed.ids, lane) }
pub fn Rows.card(self, lane: Lane) -> Text { @label(@parsed.cards, lane) }
pub fn Rows.merchant(self, lane: Lane) -> Text { @label(@parsed.merchants, lane) }

fn Rows.label(self, places: Places, lane: Lane) -> Text {
  @text[places.starts[lane]..places.ends[lane]].utf8() else panic("a page is UTF-8")
}

// Some whole rows of a statement, not yet read. They're the first `size` bytes, and a window's
// worth of any bytes follows them.
pub data Page { bytes: [u8], size: Size, header: read Header, contract: read Contract }
  where size + window_bytes <= bytes.size

// A failure's line is counted from the start of the page.
pub fn Page.each_batch(self, visit: fn(Rows)) {
  var scanner = Scanner.new(@header), parsed = Parsed {}, at: Size = 0
  while at < @size {
    window = @bytes[at..]
    at += scanner.read(window, @size - at, @contract, edit parsed)
      else return @each_plain_batch(at, edit parsed, visit)
    visit(Rows { parsed, text: window })
  }
}

// Reads the rest of the page with the CSV library, which takes any row, or says what's wrong.
fn Page.each_plain_batch(self, from: Size, edit parsed: Parsed, visit: fn(Rows)) {
  // Starting at the last row's LF keeps the next bytes from being taken for a byte-order mark.
  start = max(from - 1, 0)
  var labels = List<u8>()
  parsed.batch.size = 0
  sheet.each_row(@bytes[start..@size], cells => {
    @add_row(cells, edit parsed, edit labels)
    if parsed.batch.size == lanes { hand_on(edit parsed, edit labels, visit) }
  }) catch e {
    fail BadFile { ..e, line: e.line + @bytes[..start].count(byte => byte == '\n') }
  }

  if parsed.batch.size > 0 { hand_on(edit parsed, edit labels, visit) }
}

fn hand_on(edit parsed: Parsed, edit labels: List<u8>, visit: fn(Rows)) {
  labels.grow_by(label_slack, 0)
  visit(Rows { parsed, text: labels })
  parsed.batch.size = 0
  labels.clear()
}

fn Page.add_row(self, cells: [Text], edit parsed: Parsed, edit labels: List<u8>) {
  @header.check_width(cells)
  id = @cell(cells, :id).name()
  card = @cell(cells, :card).name()
  merchant = @cell(cells, :merchant).name()
  lane = parsed.batch.size
  parsed.ids.add(lane, id, edit labels)
  parsed.cards.add(lane, card, edit labels)
  parsed.merchants.add(lane, merchant, edit labels)
  parsed.batch.push(Payment {
    day: @cell(cells, :date).day(),
    card: @contract.cards.number(card),
    merchant: @contract.merchants.number(merchant),
    amount: @cell(cells, :amount).amount(),
    installments: @cell(cells, :installments).count(),
    charged: @cell(cells, :fee).amount(),
  })
}

fn Page.cell(self, cells: [Text], column: Column) -> Cell {
  @header.cell(cells, Int(column), column.name)
}

fn Places.add(edit self, lane: Lane, label: Str, edit labels: List<u8>) {
  @starts[lane] = labels.size
  labels.extend(label)
  @ends[lane] = labels.size
}
