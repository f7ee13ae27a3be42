// What the two input files have in common: rows of CSV, named columns, and the kinds of cell.
import csv
import time
import ./cells { first_quoted_line_break }
import ./installments
import ./money { Centavos, Rate }

// What's wrong with one row. `each_row` adds the line.
pub data BadRow { message: Text }

pub data BadFile { line: Int, message: Text }

// Passes on the cells of each line that isn't blank. Lines are counted from the start of `bytes`.
pub fn each_row(bytes: [u8], visit: fn([Text]) fails BadRow) {
  // The library would read on past a line break in quotes. Its text stops there instead, so it
  // refuses that row, and for a reason that no later line can change.
  cut = first_quoted_line_break(bytes)
  text = bytes[..cut else bytes.size].utf8()
    else fail BadFile { line: first_line_not_utf8(bytes), message: "isn't UTF-8" }
  var reader = csv.reader(text, ',')
  while reader.next() catch e { fail bad_csv(e, is_cut: cut is not none) } {
    visit(reader.row) catch e { fail BadFile { line: reader.line, message: e.message } }
  }

  if cut is not none {
    panic("the CSV library refuses a text that ends inside quotes")
  }
}

fn bad_csv(error: csv.ParseError, is_cut: Bool) -> BadFile {
  message = if is_cut and error.kind is :unclosed_quote {
    "a quote isn't closed on its line, and no cell may hold a line break"
  } else {
    "{error.kind.message()}"
  }

  BadFile { line: error.line, message }
}

fn first_line_not_utf8(bytes: [u8]) -> Int {
  for index, line in bytes.split('\n') {
    if line.utf8() is none { return index + 1 }
  }

  panic("text is UTF-8 if each of its lines is")
}

// Where each column that's needed is, in a file's rows, and the optional one if the file has it.
pub type Header {
  pub readonly positions: List<Size>,
  pub readonly optional: Size?,
  pub readonly width: Size,
}

pub fn Header.new(cells: [Text], names: [Str], optional_name: Str? = none) -> Header {
  if optional_name is some(name) { refuse_misspellings(cells, name) }

  positions: List<Size> = names.map(name => {
    find_column(cells, name) else fail BadRow { message: "the column {name} is missing" }
  })

  optional = if optional_name is some(name) { find_column(cells, name) } else { none }
  Header { positions, optional, width: cells.size }
}

// An optional column that's misspelled would pass for absent.
fn refuse_misspellings(cells: [Text], name: Str) {
  for cell in cells {
    written = cell.trim()
    if written != name and simplified(written) == simplified(name) {
      fail BadRow { message: "the column \"{written}\" has to be spelled {name}" }
    }
  }
}

fn simplified(name: Str) -> Text {
  name.lower_ascii().replace(" ", "").replace("-", "").replace("_", "")
}

fn find_column(cells: [Text], name: Str) -> Size? {
  position = try cells.find_where(cell => cell.trim() == name)
  if cells[position + 1..].any(cell => cell.trim() == name) {
    fail BadRow { message: "the column {name} is there twice" }
  }

  position
}

// A row with too many cells may have had an amount such as 1,50 split in two.
pub fn Header.check_width(self, cells: [Text]) {
  if cells.size != @width {
    fail BadRow {
      message: "has {cells.size.with_noun("cell", "cells")}, and the header has {@width}",
    }
  }
}

// `column` is a position among the names that the header was made with.
pub fn Header.cell(self, cells: [Text], column: Size, name: Str) -> InputCell {
  from cells, name

  InputCell { column: name, text: cells[@positions[column]].trim() }
}

pub data InputCell { column: Str, text: Str }

fn InputCell.refusal(self, expected: Str) -> BadRow {
  BadRow { message: "{@column} is \"{@text}\", which isn't {expected}" }
}

pub fn InputCell.name(self) -> Str {
  if @text.is_empty() { fail BadRow { message: "{@column} is empty" } }
  @text
}

pub fn InputCell.day(self) -> time.DayNumber {
  date = time.Date.parse(@text) else fail @refusal("a date such as 2026-01-31")
  date.day_number()
}

pub fn InputCell.amount(self) -> Centavos {
  money.parse_amount(@text)
    else fail @refusal("an amount from 0.00 to 9999999999.99, with up to two decimals")
}

// Returns the amount without its minus sign.
pub fn InputCell.negative_amount(self) -> Centavos {
  if money.parse_signed(@text) is some((amount, true)) and amount > 0 { return amount }
  fail @refusal("an amount from -0.01 to -9999999999.99, with up to two decimals")
}

// Returns the amount, and whether it has a minus sign.
pub fn InputCell.signed_amount(self) -> (Centavos, Bool) {
  money.parse_signed(@text)
    else fail @refusal("an amount from -9999999999.99 to 9999999999.99, with up to two decimals")
}

pub fn InputCell.percent(self) -> Rate {
  money.parse_percent(@text) else fail @refusal("a number from 0 to 100, with up to four decimals")
}

pub fn InputCell.count(self) -> installments.Count {
  installments.parse_count(@text)
    else fail @refusal("a whole number from 1 to {installments.max_count}")
}
