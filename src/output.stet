// A buffer for one page of CSV, which is used again for later pages.
//
// Rows come out as `csv.Writer.for_people` writes them, so that an id can't run as a formula when
// the output is opened. That writer is only called for a row whose labels might need escaping.
import csv
import masks
import ./installments
import ./money { Gap, amount_text }

// The rows of one item fit in this, with whatever is stored past the end of the last cell.
pub const room_bytes = 4096

// Only the first `size` bytes have been written.
pub type Output { bytes: List<u8> = [], size: Size = 0 }

pub fn Output.new() -> Output { Output {} }
pub fn Output.clear(edit self) { @size = 0 }
pub fn Output.written(self) -> [u8] { @bytes[..@size] }

pub fn Output.add(edit self, text: [u8]) {
  @make_room(text.size)
  @bytes[@size..@size + text.size].copy_from(text)
  @size += text.size
}

inline fn Output.make_room(edit self, size: Size) {
  if @bytes.size - @size < size { @bytes.grow_by(size + 16 * 1024, 0) }
}

// Adds the rows of each item from `first` up to `end`. For a usual item, `put` stores them at the
// start of its room, with this module's functions, and returns their size. That loop makes no
// calls, so it keeps its values in registers. Any other item is passed to `add`.
pub inline fn Output.add_each(
  edit self,
  first: Size,
  end: Size,
  is_usual: fn(Size) -> Bool,
  put: fn(Size, edit [u8]) -> Int,
  add: fn(Size, edit Output),
) {
  var item = first
  while item < end {
    @make_room(room_bytes)
    edit bytes = @bytes[..]
    var size: Int = @size
    while item < end and size + room_bytes <= bytes.size and is_usual(item) {
      size += put(item, edit bytes[size..size + room_bytes])
      item += 1
    }

    @size = size
    if item < end and not is_usual(item) {
      add(item, edit self)
      item += 1
    }
  }
}

pub type OutputCell = label([u8]) | amount(Int) | count(installments.Count) | blank

// Adds any row. It takes a few times as long as a usual item's.
pub fn Output.add_row(edit self, cells: [OutputCell]) {
  if cells.any(cell => cell is :label(text) and not is_simple(text)) {
    return @add_escaped_row(cells)
  }

  // A minus sign has the whole row quoted.
  is_quoted = cells.any(cell => cell is :amount(centavos) and centavos < 0)
  for cell in cells {
    @make_room(room_bytes)
    start = @size
    edit room = @bytes[start..start + room_bytes]
    room[0] = '"'
    end = put_cell(edit room, Int(is_quoted), cell)
    if is_quoted { (room[end - 1], room[end]) = ('"', ',') }
    @size = start + end + Int(is_quoted)
  }

  @bytes[@size - 1] = '\n'
}

inline fn put_cell(edit room: [u8], at: Int, cell: OutputCell) -> Int {
  match cell {
    :label(text) => {
      room[at..at + text.size].copy_from(text)
      put_blank(edit room, at + text.size)
    }
    :amount(centavos) => {
      room[at] = '-'
      put_any_amount(edit room, at + Int(centavos < 0), centavos.abs())
    }
    :count(count) => put_count(edit room, at, count)
    :blank => put_blank(edit room, at)
  }
}

fn Output.add_escaped_row(edit self, cells: [OutputCell]) {
  @add(escaped(cells.map(cell => match cell {
    :label(text) => Text(text.utf8() else panic("labels are UTF-8"))
    :amount(centavos) => amount_text(centavos)
    :count(count) => "{count}"
    :blank => ""
  })))
}

fn escaped(row: [Text]) -> Text {
  var writer = csv.Writer.for_people(',', line_ending: :lf)
  writer.write_row(row)
  writer.take_text()
}

// The most that `put_label` takes. A text has to go on for this long from the start of each label.
pub const label_bytes = 64

pub type LabelSize = u8 where it <= label_bytes

// Whether the label is short, and is written just as it is.
pub fn is_plain(label: Str) -> Bool {
  is_simple(label) or label.size <= label_bytes and escaped(["a", label, "a"]) == "a,{label},a\n"
}

simd fn is_simple(label: [u8]) -> Bool {
  if label.size > label_bytes { return false }

  var padded = [u8(0); label_bytes]
  padded[..label.size].copy_from(label)
  starts_with_simple(padded, label.size)
}

// A *simple* label is one that's plain at a glance, such as tx-0042 or a_1.b. It starts with a
// letter or a digit, and has one before each dash. It doesn't start with ID, as a SYLK spreadsheet
// does.
pub inline fn starts_with_simple(text: [u8], size: Int) -> Bool {
  require text.size >= label_bytes

  if not (0 < size <= label_bytes) { return false }
  letters = masks.bitmask_x64(at => (text[at] | 0x20) -% 'a' < 26)
  alphanumerics = letters | masks.bitmask_x64(at => text[at] -% '0' < 10)
  dashes = masks.bitmask_x64(at => text[at] == '-') & (alphanumerics <<% 1)
  joiners = masks.bitmask_x64(at => (text[at] == '_') | (text[at] == '.')) & ~u64(1)
  ((~(alphanumerics | dashes | joiners)).trailing_zeros() >= size) & (text.load_be16(0) != 0x49_44)
}

// Each of these stores a cell and its comma, and returns where the next cell goes. They store whole
// words and vectors, which run on past the comma, and the next cell overwrites that.

pub inline fn put_blank(edit room: [u8], at: Int) -> Int {
  room[at] = ','
  at + 1
}

// The label has to be plain, and is the first `size` bytes of the text.
pub inline fn put_label(edit room: [u8], at: Int, text: [u8], size: LabelSize) -> Int {
  room[at..at + 32].copy_from(text[..32])
  if size > 32 {
    room[at + 32..at + label_bytes].copy_from(text[32..label_bytes])
  }

  put_blank(edit room, at + size)
}

pub inline fn put_count(edit room: [u8], at: Int, count: installments.Count) -> Int {
  end = put_digits(edit room, at, count)
  put_blank(edit room, end)
}

pub const small_limit = 10_000_00
pub type SmallAmount = Int where 0 <= it < small_limit

pub inline fn put_amount(edit room: [u8], at: Int, centavos: SmallAmount) -> Int {
  end = put_digits(edit room, at, centavos / 100)
  room.store_le32(end, decimals[centavos % 100])
  end + 4
}

fn put_any_amount(edit room: [u8], at: Int, centavos: Gap) -> Int {
  if centavos < small_limit { return put_amount(edit room, at, centavos) }

  var whole: Int = centavos / 100
  end = at + u64(whole).ilog10() + 1
  for edit digit in reverse room[at..end] { (digit, whole) = ('0' + u8(whole % 10), whole / 10) }
  room.store_le32(end, decimals[centavos % 100])
  end + 4
}

// Turns the last cell's comma into the row's end.
pub inline fn end_row(edit room: [u8], at: Int) -> Int {
  room[at - 1] = '\n'
  at
}

inline fn put_digits(edit room: [u8], at: Int, number: Int) -> Int {
  size = numerals.sizes[number]
  room.store_le32(at, numerals.words[number])
  at + size
}

type WordSize = u8 where it <= 4

// A text for each number, with its first character in a word's lowest byte.
type Spellings<n> { words: [u32; n], sizes: [WordSize; n] }

const numerals = spell<10_000>(number => "{number}")
const decimals = spell<100>(number => ".{number.zero_pad(2)},").words

fn spell<n>(text_of: fn(Int) -> Text) -> Spellings<n> {
  var all: Spellings<n> = Spellings { words: [0; n], sizes: [0; n] }
  for number in 0..n {
    text = text_of(number)
    (all.words[number], all.sizes[number]) = (u32(text.bytes.load_le64_padded()), u8(text.size))
  }

  all
}
