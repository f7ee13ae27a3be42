// A buffer for one page of CSV, which is used again for later pages.
//
// Rows come out as `csv.Writer.for_people` writes them, so that an id can't run as a formula when
// the output is opened. That writer is only called for a row whose labels might need escaping.
import arrays
import csv
import masks
import ./installments
import ./money { Centavos, amount_text }

// A row of short labels fits in this, with whatever is stored past the end of its last cell.
const room_bytes = 512

// Only the first `size` bytes have been written.
pub type Output { bytes: List<u8> = [], size: Size = 0 }

pub fn Output.new() -> Output { Output {} }
pub fn Output.clear(edit self) { @size = 0 }
pub fn Output.written(self) -> [u8] { @bytes[..@size] }

pub fn Output.add(edit self, text: [u8]) {
  @make_room(text.size)
  @bytes[@size..@size + text.size].copy_from(text)
  @size += text.size
}

inline fn Output.make_room(edit self, size: Size) {
  if @bytes.size - @size < size { @bytes.grow_by(size + 16 * 1024, 0) }
}

// `put` stores a row at the start of its room, with this module's functions, and returns its size.
pub inline fn Output.put_row(edit self, put: fn(edit [u8]) -> Int) {
  @make_room(room_bytes)
  start = @size
  @size = start + put(edit @bytes[start..start + room_bytes])
}

pub type Cell = label([u8]) | amount(Int) | count(installments.Count) | blank

// Adds any row. It takes a few times as long as `put_row`.
pub fn Output.add_row(edit self, cells: [Cell]) {
  if cells.any(cell => cell is :label(text) and not is_simple(text)) {
    return @add_escaped_row(cells)
  }

  // A minus sign has the whole row quoted.
  is_quoted = cells.any(cell => cell is :amount(centavos) and centavos < 0)
  for cell in cells {
    @put_row((edit room) => {
      room[0] = '"'
      end = put_cell(edit room, Int(is_quoted), cell)
      if is_quoted { (room[end - 1], room[end]) = ('"', ',') }
      end + Int(is_quoted)
    })
  }

  @bytes[@size - 1] = '\n'
}

inline fn put_cell(edit room: [u8], at: Int, cell: Cell) -> Int {
  match cell {
    :label(text) => {
      room[at..at + text.size].copy_from(text)
      put_blank(edit room, at + text.size)
    }
    :amount(centavos) => {
      room[at] = '-'
      put_amount(edit room, at + Int(centavos < 0), centavos.abs())
    }
    :count(count) => put_count(edit room, at, count)
    :blank => put_blank(edit room, at)
  }
}

fn Output.add_escaped_row(edit self, cells: [Cell]) {
  @add(escaped(cells.map(cell => match cell {
    :label(text) => Text(text.utf8() else panic("labels are UTF-8"))
    :amount(centavos) => amount_text(centavos)
    :count(count) => "{count}"
    :blank => ""
  })))
}

fn escaped(row: [Text]) -> Text {
  var writer = csv.Writer.for_people(',', line_ending: :lf)
  writer.write_row(row)
  writer.take_text()
}

// The most that `put_label` takes. A text has to go on for this long from the start of each label.
pub const label_bytes = 64

pub type LabelSize = Int where 0 <= it <= label_bytes

// Whether the label is short, and is written just as it is.
pub fn is_plain(label: Str) -> Bool {
  is_simple(label) or label.size <= label_bytes and escaped(["a", label, "a"]) == "a,{label},a\n"
}

simd fn is_simple(label: [u8]) -> Bool {
  if label.size > label_bytes { return false }

  var padded = [u8(0); label_bytes]
  padded[..label.size].copy_from(label)
  starts_with_simple(padded, label.size)
}

// A *simple* label is one that's plain at a glance, such as tx-0042 or a_1.b. It starts with a
// letter or a digit, and has one before each dash. It doesn't start with ID, as a SYLK spreadsheet
// does.
pub inline fn starts_with_simple(text: [u8], size: Int) -> Bool {
  require text.size >= label_bytes

  if not (0 < size <= label_bytes) { return false }
  letters = masks.bitmask_x64(at => (text[at] | 0x20) -% 'a' < 26)
  alphanumerics = letters | masks.bitmask_x64(at => text[at] -% '0' < 10)
  dashes = masks.bitmask_x64(at => text[at] == '-') & (alphanumerics <<% 1)
  joiners = masks.bitmask_x64(at => (text[at] == '_') | (text[at] == '.')) & ~u64(1)
  ((~(alphanumerics | dashes | joiners)).trailing_zeros() >= size) & (text.load_be16(0) != 0x49_44)
}

// Each of these stores a cell and its comma, and returns where the next cell goes. They store whole
// words and vectors, which run on past the comma, and the next cell overwrites that.

pub inline fn put_blank(edit room: [u8], at: Int) -> Int {
  room[at] = ','
  at + 1
}

// The label has to be plain.
pub inline fn put_label(edit room: [u8], at: Int, text: [u8], start: Size, size: LabelSize) -> Int {
  label = text[start..start + label_bytes]
  room[at..at + 32].copy_from(label[..32])
  if size > 32 { room[at + 32..at + label_bytes].copy_from(label[32..]) }
  put_blank(edit room, at + size)
}

pub inline fn put_count(edit room: [u8], at: Int, count: installments.Count) -> Int {
  end = put_digits(edit room, at, count)
  put_blank(edit room, end)
}

pub inline fn put_amount(edit room: [u8], at: Int, centavos: Centavos) -> Int {
  if centavos >= 10_000_00 {
    return at + put_large_amount(edit room[at..at + 16], centavos)
  }

  end = put_digits(edit room, at, centavos / 100)
  room.store_le32(end, decimals[centavos % 100])
  end + 4
}

type AmountSize = Int where 0 <= it <= 16

fn put_large_amount(edit room: [u8], centavos: Centavos) -> AmountSize {
  var whole: Int = centavos / 100
  size = u64(whole).ilog10() + 1
  for edit digit in reverse room[..size] { (digit, whole) = ('0' + u8(whole % 10), whole / 10) }
  room.store_le32(size, decimals[centavos % 100])
  size + 4
}

// Turns the last cell's comma into the row's end.
pub inline fn end_row(edit room: [u8], at: Int) -> Int {
  room[at - 1] = '\n'
  at
}

inline fn put_digits(edit room: [u8], at: Int, number: Int) -> Int {
  room.store_le32(at, numerals[number])
  at + 4 - numerals[number].leading_zeros() / 8
}

// The text of each number, with its first character in the lowest byte.
const numerals: [u32; 10_000] = arrays.filled_by(number => word_of("{number}"))
const decimals: [u32; 100] = arrays.filled_by(number => word_of(".{number.zero_pad(2)},"))

fn word_of(text: [u8]) -> u32 { u32(text.load_le64_padded()) }
