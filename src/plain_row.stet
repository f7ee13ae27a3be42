// Reads a row of a statement from the cells that the CSV library found, or says what's wrong with
// it. Ordinary rows go to the vector code in scanner.stet instead.
//
// These are all inline, since calling them makes such rows a few percent slower to read.
import time { DayNumber }
import ./installments
import ./money { Centavos }
import ./page { Column, sale_id_column }
import ./sheet { BadRow, InputCell, Header }

// `sale_id` is none if the statement doesn't have that column.
pub data PlainRow { id: Str, card: Str, merchant: Str, numbers: Numbers, sale_id: Str? }

// The amount and the fee are without their minus signs.
pub data Numbers {
  day: DayNumber,
  amount: Centavos,
  installments: installments.Count,
  charged: Centavos,
  is_refund: Bool,
  is_fee_negative: Bool,
}

// Of several bad cells, the first that's read here is the one that's reported.
pub inline fn read(header: Header, cells: [Text]) -> PlainRow {
  from cells

  header.check_width(cells)
  id = cell(header, cells, :id).name()
  card = cell(header, cells, :card).name()
  merchant = cell(header, cells, :merchant).name()
  numbers = read_numbers(header, cells)
  PlainRow { id, card, merchant, numbers, sale_id: read_sale_id(header, cells, numbers.is_refund) }
}

// Only a refund's fee may be negative.
inline fn read_numbers(header: Header, cells: [Text]) -> Numbers {
  (amount_cell, fee_cell) = (cell(header, cells, :amount), cell(header, cells, :fee))
  is_refund = amount_cell.text.starts_with("-")

  day = cell(header, cells, :date).day()
  amount = if is_refund { amount_cell.negative_amount() } else { amount_cell.amount() }
  count = cell(header, cells, :installments).count()
  (charged, is_fee_negative) = if is_refund {
    fee_cell.signed_amount()
  } else {
    (fee_cell.amount(), false)
  }

  Numbers { day, amount, installments: count, charged, is_refund, is_fee_negative }
}

// Only a refund may name a sale.
inline fn read_sale_id(header: Header, cells: [Text], is_refund: Bool) -> Str? {
  from cells

  sale_id = cells[try header.optional].trim()
  if not (is_refund or sale_id.is_empty()) {
    fail BadRow { message: "{sale_id_column} is filled in, but the amount isn't negative" }
  }

  sale_id
}

inline fn cell(header: Header, cells: [Text], column: Column) -> InputCell {
  from cells

  header.cell(cells, Int(column), column.name)
}
