// Reads the rule table from CSV.
import ./money
import ./names { Names }
import ./price { Price }
import ./rules { Condition, Range, Rule, Value }
import ./sheet { BadFile, BadRow, InputCell, Header }
import ./table { Table }

type Column =
  | rule
  | from
  | to
  | card
  | merchant
  | min_amount
  | max_amount
  | min_installments
  | max_installments
  | percent
  | min_fee
  | max_fee

// The rules, with the names that their numbers stand for.
pub data Contract { table: Table, cards: Names, merchants: Names }

pub fn read(bytes: [u8]) -> Contract {
  claim if succeeds {
    every rule in result.table.rules { rule.is_within_limits() }
  }

  var header: Header? = none, rules = List<Rule>(), rule_names = Set<Text>()
  var cards = Names.new(), merchants = Names.new()
  sheet.each_row(bytes, cells => {
    if header is some(known) {
      known.check_width(cells)
      rule = Row { header: known, cells }.rule(edit cards, edit merchants)
      if rule_names.has(rule.name) { fail BadRow { message: "{rule.name} is named twice" } }
      rule_names.add(rule.name)
      rules.push(rule)
    } else {
      header = read_header(cells)
    }
  })

  if header is none { fail BadFile { line: 1, message: "the header is missing" } }
  Contract { table: Table.new(rules), cards, merchants }
}

// An unknown column may be a condition, and ignoring that would apply rules too widely.
fn read_header(cells: [Text]) -> Header {
  header = Header.new(cells, Column.all.map(column => column.name))
  for cell in cells {
    if Column.from_name(cell.trim()) is none and cell.trim() != "note" {
      fail BadRow { message: "the column \"{cell}\" isn't known" }
    }
  }

  header
}

type Row { header: read Header, cells: [Text] }

fn Row.cell(self, column: Column) -> InputCell { @header.cell(@cells, Int(column), column.name) }

// Returns none for a cell that's left open.
fn Row.filled(self, column: Column) -> InputCell? {
  cell = @cell(column)
  if cell.text is "" | "*" { none } else { cell }
}

fn Row.rule(self, edit cards: Names, edit merchants: Names) -> Rule {
  claim if succeeds { result.is_within_limits() }

  name = @cell(:rule).name()
  fees = @range(:min_fee, :max_fee, Range { low: 0, high: money.max_centavos }, InputCell.amount)
  Rule {
    name,
    dates: @range(:from, :to, Condition.date.open_range(), InputCell.day),
    cards: @name_range(:card, edit cards) else Condition.card.open_range(),
    merchants: @name_range(:merchant, edit merchants) else Condition.merchant.open_range(),
    amounts: @range(:min_amount, :max_amount, Condition.amount.open_range(), InputCell.amount),
    installments: @range(
      :min_installments,
      :max_installments,
      Condition.installments.open_range(),
      InputCell.count,
    ),
    price: Price { rate: @cell(:percent).percent(), minimum: fees.low, cap: fees.high },
  }
}

fn Row.range(
  self,
  low_column: Column,
  high_column: Column,
  open: Range,
  parse: fn(InputCell) -> Value fails BadRow,
) -> Range {
  low = if @filled(low_column) is some(cell) { parse(cell) } else { open.low }
  high = if @filled(high_column) is some(cell) { parse(cell) } else { open.high }
  if low > high {
    fail BadRow { message: "{low_column.name} is beyond {high_column.name}" }
  }

  Range { low, high }
}

fn Row.name_range(self, column: Column, edit names: Names) -> Range? {
  number = names.add((try @filled(column)).text)
  Range { low: number, high: number }
}
