// What a batch's numbers have to be, and why the vector loops give those.
part of scanner

// Whether the batch has the rows of a window's first bytes, which end with a line.
pub spec fn Scanner.has_read(
  self,
  window: [u8],
  taken: Int,
  batch: Batch,
  minuses: Minuses,
) -> Bool {
  @cells.are_rows_of(window)
    and taken == @cells.size()
    and window.get(taken - 1) == '\n'
    and batch.size == @cells.row_count
    and every lane in 0..batch.size {
      is_day(@text(window, lane, :date), batch.days[lane])
        and money.spells_signed(
          @text(window, lane, :amount),
          batch.amounts[lane],
          minuses.amounts.has(lane),
        )
        and is_count(@text(window, lane, :installments), batch.counts[lane])
        and money.spells_signed(
          @text(window, lane, :fee),
          batch.charged[lane],
          minuses.fees.has(lane),
        )
    }
}

spec fn Scanner.has_names(
  self,
  window: [u8],
  column: Column,
  names: Names,
  numbers: [Size; lanes],
) -> Bool {
  every lane in 0..@cells.row_count {
    names.is_number_of(@text(window, lane, column), numbers[lane])
  }
}

spec fn Scanner.text(self, window: [u8], lane: Int, column: Column) -> [u8] {
  @cells.text(window, lane, @header.positions.get(Int(column)) else 0)
}

// Whether the standard library reads the text as this day.
spec fn is_day(text: [u8], day: Int) -> Bool {
  opaque
  text.size == 10 and time.Date.parse(text) is some(date) and date.day_number() == day
}

spec fn is_count(text: [u8], count: Int) -> Bool {
  opaque
  text.parse_digits(10) == count
}

spec fn Scanner.is_gathered(self, window: [u8], column: Column, lane: Lane) -> Bool {
  text = @text(window, lane, column)
  @starts[lane] + @sizes[lane] <= window.size
    and text == window[@starts[lane]..@starts[lane] + @sizes[lane]]
    and is_start_of(@words[lane], @sizes[lane], text)
    and (column != :date or is_tail_of(@tails[lane], text))
}

spec fn byte_at(word: u64, at: Int) -> Int {
  if 0 <= at < 8 { (word >> (8 * at)) & 0xff } else { 0 }
}

spec fn is_digit_at(word: u64, at: Int) -> Bool { '0' <= byte_at(word, at) <= '9' }
spec fn digit_at(word: u64, at: Int) -> Int { byte_at(word, at) - '0' }

// Whether the text has this size, and the word has its first bytes.
spec fn is_start_of(word: u64, size: Int, text: [u8]) -> Bool {
  text.size == size and every at in 0..8 { at >= size or text[at] == byte_at(word, at) }
}

spec fn is_tail_of(tail: u32, text: [u8]) -> Bool {
  text.size < 10 or (text[8] == byte_at(tail, 0) and text[9] == byte_at(tail, 1))
}

// The number whose digits are these bytes, with the lowest byte first.
spec fn value_of_bytes(digits: u64) -> Int {
  high = 1000 * byte_at(digits, 0)
    + 100 * byte_at(digits, 1)
    + 10 * byte_at(digits, 2)
    + byte_at(digits, 3)
  low = 1000 * byte_at(digits, 4)
    + 100 * byte_at(digits, 5)
    + 10 * byte_at(digits, 6)
    + byte_at(digits, 7)
  10_000 * high + low
}

// Whether the word starts with digits, a point and two more, and `joined` has 0s and then those
// digits.
spec fn is_amount_in(word: u64, size: Int, joined: u64) -> Bool {
  byte_at(word, size - 3) == '.' and every k in 0..8 {
    at = if k < 6 { size - 9 + k } else { size - 8 + k }
    if at < 0 {
      byte_at(joined, k) == 0
    } else {
      is_digit_at(word, at) and byte_at(joined, k) == digit_at(word, at)
    }
  }
}

proof fn amount_is_spelled(word: u64, size: Int, joined: u64, text: [u8]) {
  require 4 <= size <= 8, is_start_of(word, size, text), is_amount_in(word, size, joined)
  claim every k in 0..8 { byte_at(joined, k) <= 9 }
  claim money.spells(text, value_of_bytes(joined))
}

// Whether the bytes are 20YY-MM-DD, with these numbers.
spec fn is_date_in(word: u64, tail: u32, year: Int, month: Int, day: Int) -> Bool {
  (byte_at(word, 0), byte_at(word, 1), byte_at(word, 4), byte_at(word, 7)) == ('2', '0', '-', '-')
    and is_pair_at(word, 2, year)
    and is_pair_at(word, 5, month)
    and is_pair_at(tail, 0, day)
}

spec fn is_pair_at(word: u64, at: Int, number: Int) -> Bool {
  is_digit_at(word, at)
    and is_digit_at(word, at + 1)
    and number == 10 * digit_at(word, at) + digit_at(word, at + 1)
}

proof fn date_is_spelled(word: u64, tail: u32, year: u32, month: u32, day: u32, text: [u8]) {
  require is_start_of(word, 10, text),
    is_tail_of(tail, text),
    is_date_in(word, tail, year, month, day)
  require 1 <= month <= 12, 1 <= day <= time.days_in_month(2001, month)
  claim is_day(text, day_number(year, month, day))

  date = time.Date { year: 2000 + year, month, day }
  prove time.Date.parse(text) == date
  prove date.day_number() == day_number(year, month, day)
}
