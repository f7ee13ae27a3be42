import random { Rng }
import ./rules { Payment }
import ./table { Table }

const contract = Contract { table: Table.new([]), cards: Names.new(), merchants: Names.new() }

// Each row is a date, an amount and a count. Returns none if any of them is declined.
fn scanned(rows: [[Text; 3]]) -> List<Payment>? {
  column_names = Column.all.map(column => column.name)
  header = Header.new(column_names.map(name => Text(name)), column_names)
  text = rows.map(row => "a,{row[0]},b,c,{row[1]},{row[2]},{row[1]}\n").join("")
  var window = copy text.bytes, scanner = Scanner.new(header), parsed = Parsed {}
  window.grow_to(window_bytes, '1')
  size = try scanner.read(window, text.size, contract, :all_rows, edit parsed)
  expect size == text.size
  parsed.batch.payments()
}

fn plainly(row: [Text; 3]) -> Payment? {
  day = try time.Date.parse(row[0])?.day_number()
  is_refund = row[1].starts_with("-")
  amount = try money.parse_amount(row[1].trim_prefix("-"))
  if is_refund and amount == 0 { return none }

  count = try installments.parse_count(row[2])
  Payment { day, card: 0, merchant: 0, amount, installments: count, charged: amount }
}

fn any_row(edit rng: Rng, day: time.DayNumber) -> [Text; 3] {
  amount = money.amount_text(rng.below(10.pow(1 + rng.below(12))))
  [time.Date.from_day_number(day).text(), amount, "{1 + rng.below([9, 99, 999][rng.below(3)])}"]
}

test "a batch of days is read as the plain code reads it, across leap days and centuries" {
  first = time.Date.parse(
    each("0000-01-01", "1999-11-01", "2027-01-01", "2099-01-01", "9998-01-01")
  ) else panic("not a date")
  var rng = random.new(1)
  rows = List.filled_by(lanes, at => any_row(edit rng, first.day_number() + at))
  expect scanned(rows) == rows.filter_map(plainly)
}

test "so are cells that are nearly of the usual form" {
  odd_cells: [[Str]] = [
    [
      "2026-02-29", "2026-04-31", "2026-00-10", "2026-13-01", "2026-01-00", "2026-01-011",
      "2026-1-01", "",
    ],
    [
      "12", "12.5", ".50", "5.", "1.500", "00000.01", "100000.00", "1234", "1.2.", "12.345678.90",
      "", "-1.00", "-12", "-9999999999.99", "-0.00", "-", "--1.00", "- 1.00",
    ],
    ["0", "00", "01", "007", "1000", "10001", "+1", ""],
  ]

  for column, texts in odd_cells {
    for text in texts {
      var row: [Text; 3] = ["2026-01-31", "1.00", "1"]
      row[column] = text
      expect scanned([row])?.first() == plainly(row)
    }
  }
}

test "so is a row with one byte changed" (seed: u32) {
  var rng = random.new(seed)
  var row = any_row(edit rng, 11_000 + rng.below(36_000))
  edit cell = row[rng.below(3)]
  at = rng.below(cell.size)
  cell = "{cell[..at]}{Char("0123459./:-a!".bytes[rng.below(13)])}{cell[at + 1..]}"
  expect scanned([row])?.first() == plainly(row)
}
