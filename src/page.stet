// Reads the rows of one page of a statement, a batch at a time.
import ./columns { Columns }
import ./mask { Lane, lanes }
import ./rule_file { Contract }
import ./rules { Payment }
import ./sheet { Cell, Header }

pub type Column = id | date | card | merchant | amount | installments | fee

// Where one cell of each row is in a text.
pub data Places { starts: [Size; lanes] = [0; lanes], ends: [Size; lanes] = [0; lanes] }

// A batch of payments, and where to find the cells of their rows that are words.
pub data Parsed {
  batch: Columns = Columns {},
  ids: Places = Places {},
  cards: Places = Places {},
  merchants: Places = Places {},
}

pub data Rows { parsed: read Parsed, text: [u8] }

pub inline fn Rows.batch(self) -> read Columns { @parsed.batch }
pub fn Rows.id(self, lane: Lane) -> Text { @label(@parsed.ids, lane) }
pub fn Rows.card(self, lane: Lane) -> Text { @label(@parsed.cards, lane) }
pub fn Rows.merchant(self, lane: Lane) -> Text { @label(@parsed.merchants, lane) }

fn Rows.label(self, places: Places, lane: Lane) -> Text {
  @text[places.starts[lane]..places.ends[lane]].utf8() else panic("a page is UTF-8")
}

// Some whole rows of a statement, not yet read.
pub data Page { bytes: [u8], header: read Header, contract: read Contract }

// A failure's line is counted from the start of the page.
pub fn Page.each_batch(self, visit: fn(Rows)) {
  var parsed = Parsed {}, labels = List<u8>()
  sheet.each_row(@bytes, cells => {
    if parsed.batch.size == lanes {
      visit(Rows { parsed, text: labels })
      parsed.batch.size = 0
      labels.clear()
    }

    @add_row(cells, edit parsed, edit labels)
  })

  if parsed.batch.size > 0 { visit(Rows { parsed, text: labels }) }
}

fn Page.add_row(self, cells: [Text], edit parsed: Parsed, edit labels: List<u8>) {
  @header.check_width(cells)
  id = @cell(cells, :id).name()
  card = @cell(cells, :card).name()
  merchant = @cell(cells, :merchant).name()
  lane = parsed.batch.size
  parsed.ids.add(lane, id, edit labels)
  parsed.cards.add(lane, card, edit labels)
  parsed.merchants.add(lane, merchant, edit labels)
  parsed.batch.push(Payment {
    day: @cell(cells, :date).day(),
    card: @contract.cards.number(card),
    merchant: @contract.merchants.number(merchant),
    amount: @cell(cells, :amount).amount(),
    installments: @cell(cells, :installments).count(),
    charged: @cell(cells, :fee).amount(),
  })
}

fn Page.cell(self, cells: [Text], column: Column) -> Cell {
  @header.cell(cells, Int(column), column.name)
}

fn Places.add(edit self, lane: Lane, label: Str, edit labels: List<u8>) {
  @starts[lane] = labels.size
  labels.extend(label)
  @ends[lane] = labels.size
}
