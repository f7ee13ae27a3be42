// Reads a batch of ordinary rows, a column at a time.
//
// Each cell's first bytes are copied into a lane, and vector loops then read all the cells that
// have the usual form. The others, such as 12.5, -1.00 or 29 February, go to the plain code for
// that one cell.
part proofs/scanner

import time
import ./batch { Batch }
import ./cells { Cells, window_bytes }
import ./installments
import ./mask { Lane, Mask, lanes }
import ./money { Centavos }
import ./names { Names }
import ./page { Column, Minuses, Parsed, Places }
import ./rule_file { Contract }
import ./sheet { Header }

pub type Scanner {
  header: read Header,
  cells: Cells,

  // For each cell of the current column: where it starts, its size, its first eight bytes, the two
  // after those if it's a date, and 1 if the vector loop couldn't read it.
  starts: [u16; lanes] = [0; lanes],
  sizes: [u32; lanes] = [0; lanes],
  words: [u64; lanes] = [0; lanes],
  tails: [u32; lanes] = [0; lanes],
  unread: [u32; lanes] = [0; lanes],
}

pub fn Scanner.new(header: Header) -> Scanner { Scanner { header, cells: Cells.new(header.width) } }

// The rows that the caller will use. The others are only checked, which is quicker.
pub type Wanted = all_rows | refunds

// Reads rows from a window's first `size` bytes, and returns how many bytes they take. Returns none
// if any of them is bad or unusual.
pub fn Scanner.read(
  edit self,
  window: [u8],
  size: Size,
  contract: Contract,
  wanted: Wanted,
  edit parsed: Parsed,
) -> Size? {
  require window.size >= window_bytes

  // The batch has a lane for each row of the bytes that it takes, with that row's numbers.
  claim if result is some(taken) {
    0 < taken <= size and @has_read(window, taken, parsed.batch, parsed.minuses)
  }

  // If any of its rows is wanted, it has their card types and merchants too.
  claim if result is not none
      and (wanted is :all_rows or any lane in 0..lanes { parsed.minuses.amounts.has(lane) }) {
    @has_names(window, :card, contract.cards, parsed.batch.cards)
      and @has_names(window, :merchant, contract.merchants, parsed.batch.merchants)
  }

  if not @read_numbers(window, size, edit parsed.batch, edit parsed.minuses) { return none }
  if not @find_sale_ids(window, parsed.minuses.amounts, edit parsed.sale_ids) { return none }

  is_any_wanted = wanted is :all_rows or not parsed.minuses.amounts.is_empty()
  has_labels = if is_any_wanted {
    @read_labels(window, contract, edit parsed)
  } else {
    @check_labels(window)
  }

  if has_labels { @cells.size() } else { none }
}

// This and `check_labels` return false if an id, a card type or a merchant is empty.
inline fn Scanner.read_labels(self, window: [u8], contract: Contract, edit parsed: Parsed) -> Bool {
  @find_ids(window, edit parsed.ids)
    and @read_names(window, :card, contract.cards, edit parsed.cards, edit parsed.batch.cards)
    and @read_names(
      window,
      :merchant,
      contract.merchants,
      edit parsed.merchants,
      edit parsed.batch.merchants,
    )
}

fn Scanner.check_labels(self, window: [u8]) -> Bool {
  require window.size >= window_bytes

  if @cells.is_tidy { return true }

  var is_any_empty = false
  for column in [Column.id, :card, :merchant] {
    position = @header.positions[Int(column)]
    @cells.each_in(window, position, (_, start, end) => is_any_empty |= start == end)
  }

  not is_any_empty
}

fn Scanner.read_numbers(
  edit self,
  window: [u8],
  size: Size,
  edit batch: Batch,
  edit minuses: Minuses,
) -> Bool {
  claim if result {
    0 < @cells.size() <= size and @has_read(window, @cells.size(), batch, minuses)
  }

  if not @cells.find(window, size) { return false }

  batch.size = @cells.row_count
  @read_days(window, edit batch.days)
    and @read_amounts(window, :amount, edit batch.amounts, edit minuses.amounts)
    and @read_counts(window, edit batch.counts)
    and @read_amounts(window, :fee, edit batch.charged, edit minuses.fees)
    and minuses.fees.without(minuses.amounts).is_empty()
    and minuses.amounts.members().all(lane => batch.amounts[lane] > 0)
}

// Returns false if a row that isn't a refund names a sale.
fn Scanner.find_sale_ids(self, window: [u8], refunds: Mask, edit places: Places) -> Bool {
  require window.size >= window_bytes

  position = @header.optional else return true
  var is_any_misplaced = false
  @cells.each_in(window, position, (lane, start, end) => {
    (places.starts[lane], places.ends[lane]) = (start, end)
    is_any_misplaced |= start != end and not refunds.contains(lane)
  })

  not is_any_misplaced
}

// Returns false if an id is empty.
fn Scanner.find_ids(self, window: [u8], edit places: Places) -> Bool {
  require window.size >= window_bytes

  var is_any_empty = false
  @cells.each_in(window, @header.positions[Int(Column.id)], (lane, start, end) => {
    (places.starts[lane], places.ends[lane]) = (start, end)
    is_any_empty |= start == end
  })

  not is_any_empty
}

simd fn Scanner.read_names(
  self,
  window: [u8],
  column: Column,
  names: Names,
  edit places: Places,
  edit numbers: [Size; lanes],
) -> Bool {
  require window.size >= window_bytes
  claim if result { @has_names(window, column, names, numbers) }

  var is_any_empty = false
  @cells.each_in(window, @header.positions[Int(column)], (lane, start, end) => {
    invariant is_any_empty or every done in 0..lane {
      names.is_number_of(@text(window, done, column), numbers[done])
    }

    (places.starts[lane], places.ends[lane]) = (start, end)
    is_any_empty |= start == end
    numbers[lane] = names.number_at(window[start..], end - start)
  })

  not is_any_empty
}

inline fn Scanner.gather(edit self, window: [u8], column: Column) {
  require window.size >= window_bytes
  claim every lane in 0..@cells.row_count { @is_gathered(window, column, lane) }

  @cells.each_in(window, @header.positions[Int(column)], (lane, start, end) => {
    invariant every done in 0..lane { @is_gathered(window, column, done) }

    (@starts[lane], @sizes[lane]) = (start, end - start)
    @words[lane] = window.load_le64(start)
    if column is :date { @tails[lane] = window.load_le16(Int(start) + 8) }
  })
}

// The cells that the vector loop couldn't read.
inline fn Scanner.unread_lanes(self) -> Mask {
  claim every lane in 0..lanes {
    result.has(lane) == (lane < @cells.row_count and @unread[lane] != 0)
  }

  mask.of_lanes(lane => @unread[lane] != 0).intersection(mask.first_lanes(@cells.row_count))
}

inline fn Scanner.gathered_text(self, window: [u8], lane: Lane) -> Str {
  window[@starts[lane]..][..@sizes[lane]].utf8() else panic("cells are UTF-8")
}

// In the loops below, a lane that's marked as unread holds nonsense, which is free to wrap.

simd fn Scanner.read_amounts(
  edit self,
  window: [u8],
  column: Column,
  edit amounts: [Centavos; lanes],
  edit minuses: Mask,
) -> Bool {
  require window.size >= window_bytes
  claim if result {
    every lane in 0..@cells.row_count {
      money.spells_signed(@text(window, lane, column), amounts[lane], minuses.has(lane))
    }
  }

  @gather(window, column)
  for row in 0..(@cells.row_count + 7) / 8 {
    invariant every lane in 0..min(8 * row, @cells.row_count) {
      @unread[lane] != 0 or money.spells(@text(window, lane, column), amounts[lane])
    }

    var values: [Centavos; 8] = [0; 8], unread = [u32(0); 8]
    for k in 0..8 {
      invariant every done in 0..min(k, @cells.row_count - 8 * row) {
        unread[done] != 0 or money.spells(@text(window, 8 * row + done, column), values[done])
      }

      lane = 8 * row + k
      (values[k], unread[k]) =
        usual_amount(@words[lane], @sizes[lane], proof_only(@text(window, lane, column)))
    }

    for k in 0..8 { amounts[8 * row + k] = values[k] }
    for k in 0..8 { @unread[8 * row + k] = unread[k] }
  }

  minuses = mask.empty()
  for lane in @unread_lanes().members() {
    invariant every each in 0..@cells.row_count {
      if _rest.has(each) {
        not minuses.has(each)
      } else {
        money.spells_signed(@text(window, each, column), amounts[each], minuses.has(each))
      }
    }

    (amount, has_minus) = money.parse_signed(@gathered_text(window, lane)) else return false
    amounts[lane] = amount
    if has_minus { minuses.add(lane) }
  }

  true
}

// Reads from 0.00 to 99999.99. This and the two like it also return 1 if the cell is anything else.
inline fn usual_amount(word: u64, cell_size: u32, text: ProofOnly<List<u8>>) -> (Centavos, u32) {
  claim if result.1 == 0 and is_start_of(word, cell_size, text) { money.spells(text, result.0) }

  // Moving it to the word's end drops what follows, and pads it with 0s.
  size = u64(cell_size)
  padded = (word ^ 0x3030_3030_3030_3030) <<% Int((0 -% (size << 3)) & 63)
  digits = padded ^ 0x0000_1e00_0000_0000
  too_high = ((digits +% 0x7676_7f76_7676_7676) | digits) & 0x8080_8080_8080_8080
  joined = (digits & 0x0f0f_0000_0000_0000) | ((digits & 0x0f_0f0f_0f0f) << 8)
  amount = eight_digits(joined)
  prove if too_high == 0 and 4 <= size <= 8 { is_amount_in(word, size, joined) }

  proof if is_start_of(word, cell_size, text)
      and 4 <= size <= 8
      and is_amount_in(word, size, joined) {
    amount_is_spelled(word, size, joined, text)
  }

  (amount, if (too_high != 0) | (size -% 4 > 4) { 1 } else { 0 })
}

// Each byte is a digit, and the lowest byte is the first.
inline fn eight_digits(digits: u64) -> Int {
  claim if every k in 0..8 { byte_at(digits, k) <= 9 } { result == value_of_bytes(digits) }

  pairs = ((digits <<% 3) +% (digits <<% 1) +% (digits >> 8)) & 0x00ff_00ff_00ff_00ff
  (first, last) = (pairs & 0xffff_ffff, pairs >> 32)
  Int((((first * 0x64_0001) >> 16) & 0xffff) * 10_000 + (((last * 0x64_0001) >> 16) & 0xffff))
}

simd fn Scanner.read_counts(
  edit self,
  window: [u8],
  edit counts: [installments.Count; lanes],
) -> Bool {
  require window.size >= window_bytes
  claim if result {
    every lane in 0..@cells.row_count { is_count(@text(window, lane, :installments), counts[lane]) }
  }

  @gather(window, :installments)
  for row in 0..(@cells.row_count + 15) / 16 {
    invariant every lane in 0..min(16 * row, @cells.row_count) {
      @unread[lane] != 0 or is_count(@text(window, lane, :installments), counts[lane])
    }

    var values: [installments.Count; 16] = [1; 16], unread = [u32(0); 16]
    for k in 0..16 {
      lane = 16 * row + k
      (values[k], unread[k]) =
        usual_count(@words[lane], @sizes[lane], proof_only(@text(window, lane, :installments)))
    }

    for k in 0..16 { counts[16 * row + k] = values[k] }
    for k in 0..16 { @unread[16 * row + k] = unread[k] }
  }

  for lane in @unread_lanes().members() {
    invariant every each in 0..@cells.row_count {
      _rest.has(each) or is_count(@text(window, each, :installments), counts[each])
    }

    counts[lane] = installments.parse_count(@gathered_text(window, lane)) else return false
  }

  true
}

// Reads from 1 to 99.
inline fn usual_count(
  word: u64,
  size: u32,
  text: ProofOnly<List<u8>>,
) -> (installments.Count, u32) {
  claim if result.1 == 0 and is_start_of(word, size, text) { is_count(text, result.0) }

  digits = (u32.wrap(word) ^ 0x3030) <<% Int((0 -% (size <<% 3)) & 31)
  count = ((digits >> 16) & 15) * 10 + ((digits >> 24) & 15)
  prove if not_digits(digits) == 0 and size == 1 {
    is_digit_at(word, 0) and count == digit_at(word, 0)
  }

  prove if not_digits(digits) == 0 and size == 2 {
    is_digit_at(word, 0)
      and is_digit_at(word, 1)
      and count == 10 * digit_at(word, 0) + digit_at(word, 1)
  }

  (max(count, 1), if (not_digits(digits) != 0) | (size -% 1 > 1) | (count == 0) { 1 } else { 0 })
}

// This is 0 only if each byte is from 0 to 9.
inline fn not_digits(bytes: u32) -> u32 { ((bytes +% 0x7676_7676) | bytes) & 0x8080_8080 }

simd fn Scanner.read_days(edit self, window: [u8], edit days: [time.DayNumber; lanes]) -> Bool {
  require window.size >= window_bytes
  claim if result {
    every lane in 0..@cells.row_count { is_day(@text(window, lane, :date), days[lane]) }
  }

  @gather(window, :date)
  for row in 0..(@cells.row_count + 15) / 16 {
    invariant every lane in 0..min(16 * row, @cells.row_count) {
      @unread[lane] != 0 or is_day(@text(window, lane, :date), days[lane])
    }

    var values: [time.DayNumber; 16] = [0; 16], unread = [u32(0); 16]
    for k in 0..16 {
      lane = 16 * row + k
      (values[k], unread[k]) =
        usual_day(@words[lane], @tails[lane], @sizes[lane], proof_only(@text(window, lane, :date)))
    }

    for k in 0..16 { days[16 * row + k] = values[k] }
    for k in 0..16 { @unread[16 * row + k] = unread[k] }
  }

  for lane in @unread_lanes().members() {
    invariant every each in 0..@cells.row_count {
      _rest.has(each) or is_day(@text(window, each, :date), days[each])
    }

    days[lane] = time.Date.parse(@gathered_text(window, lane))?.day_number() else return false
  }

  true
}

// Reads 20YY-MM-DD, where every fourth year is a leap year.
inline fn usual_day(
  word: u64,
  tail: u32,
  size: u32,
  text: ProofOnly<List<u8>>,
) -> (time.DayNumber, u32) {
  claim if result.1 == 0 and is_start_of(word, size, text) and is_tail_of(tail, text) {
    is_day(text, result.0)
  }

  yy = u32.wrap(word) ^ 0x3030_3032
  mm = u32(word >> 32) ^ 0x2d30_302d
  dd = tail ^ 0x3030
  wrong_bytes =
    not_digits(yy) | not_digits(mm) | not_digits(dd) | (yy & 0xffff) | (mm & 0xff00_00ff)
  (year, month, day) = (two_digits(yy >> 16), two_digits(mm >> 8), two_digits(dd))
  month_days = if month == 2 { 28 } else { 30 + ((month ^ (month >> 3)) & 1) }
  is_unusual = (size != 10) | (month -% 1 >= 12) | (day -% 1 >= month_days)

  proof if wrong_bytes == 0
      and not is_unusual
      and is_start_of(word, size, text)
      and is_tail_of(tail, text) {
    date_is_spelled(word, tail, year, month, day, text)
  }

  (day_number(year, month, day), if (wrong_bytes != 0) | is_unusual { 1 } else { 0 })
}

inline fn two_digits(bytes: u32) -> u32 { (bytes & 15) * 10 + ((bytes >> 8) & 15) }

// Counts years from March 1996, so that a leap day is the last of every fourth one.
inline fn day_number(year_in_century: u32, month: u32, day: u32) -> u32 {
  years = if month > 2 { year_in_century + 4 } else { year_in_century + 3 }
  months = if month > 2 { month - 3 } else { month + 9 }
  leap_day_of_1996 + ((1461 * years) >> 2) + ((979 * months + 15) >> 5) + day
}

const leap_day_of_1996 = 9555
