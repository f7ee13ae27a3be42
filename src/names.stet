// Numbers for the card types or the merchants that the rules name, since vectors can't compare
// text.
import masks

// The number of every name that no rule has. The rules can't tell those names apart.
const unnamed = 0

// A name of up to this many bytes is compared with one vector.
const short_bytes = 32

// With so many slots for each name, few names share one.
const slots_per_name = 32
const crowded = u32.max_value()

type Spelling { bytes: [u8; short_bytes] = [0; short_bytes], size: Size = 0 }

pub type Names {
  numbers: Map<Text, Size> = Map(),
  names: List<Text> = [],

  // A quicker way to the numbers of short names. A name's hash picks a slot, which has the only
  // number that it could have, or is `crowded` if that takes the Map to tell.
  slots: List<u32> = List.filled(1024, 0),
  spellings: List<Spelling> = [Spelling {}],
}

pub fn Names.new() -> Names { Names {} }

// Returns the name's number, and gives it one if it's new.
pub fn Names.add(edit self, name: Str) -> Size {
  if @numbers.get(name) is some(number) { return number }

  @names.push(name)
  @numbers[name] = @names.size
  var spelling = Spelling { size: name.size }
  for at, byte in name.bytes.first_items(short_bytes) { spelling.bytes[at] = byte }
  @spellings.push(spelling)

  is_full = @slots.size < slots_per_name * @names.size
  if is_full { @slots = List.filled(2 * @slots.size, 0) }
  for number in (if is_full { 1 } else { @names.size })..@spellings.size {
    Spelling { bytes, size } = @spellings[number]
    if size > short_bytes { continue }

    edit slot = @slots[hash(bytes, size) & (@slots.size - 1)]
    slot = if slot == unnamed { u32(number) } else { crowded }
  }

  @names.size
}

// Mixes the first eight bytes of the name that starts the text with its last eight.
inline fn hash(text: [u8], size: Size) -> Int {
  require size <= short_bytes <= text.size

  last_at = max(size - 8, 0)
  ends = text.load_le64(0) *% 0x9e37_79b9_7f4a_7c14 +% text.load_le64(last_at)

  // The shift drops whatever follows a name of under eight bytes.
  own = ends <<% ((8 * (last_at - size)) & 63)
  Int(((own ^ (own >> 32)) *% 0xd6e8_feb8_6659_fd93) >> 36)
}

// The number of the name in the text's first `size` bytes. Whether a name
// is known is hard to predict, so that takes no branch.
pub inline fn Names.number_at(self, text: [u8], size: Size) -> Size {
  require text.size >= short_bytes

  if size <= short_bytes {
    number = @slots[hash(text, size) & (@slots.size - 1)]
    if @spellings.get(number) is some(known) {
      different = masks.bitmask_x32(at => known.bytes[at] != text[at])
      return Int(number) * Int((different.trailing_zeros() >= size) & (known.size == size))
    }
  }

  @number(text[..size].utf8() else panic("names are UTF-8"))
}

pub fn Names.number(self, name: Str) -> Size { @numbers.get(name) else unnamed }

// The name that `add` gave this number to.
pub fn Names.name(self, number: Int) -> Str { @names[number - 1] }

test "each name has its own number, and unknown names share another" {
  var names = Names.new()
  expect ["debit", "credit", "debit"].map(name => names.add(name)) == [1, 2, 1]
  expect ["credit", "Credit", ""].map(name => names.number(name)) == [2, unnamed, unnamed]
  expect names.name(2) == "credit"
}

test "a name in a longer text has the same number as by itself" {
  // Those of one size differ only at their start, their middle or their end.
  var all = List<Text>(), names = Names.new()
  for size in 0..short_bytes + 3 {
    for at in [0, size / 2, size] {
      for letter in ["a", "b", "c"] { all.push("{"x".repeat(at)}{letter}{"x".repeat(size - at)}") }
    }
  }

  for name in all.filter(name => not name.has('c')) { _ = names.add(name) }
  after = each("x", "a", "\0").repeat(short_bytes)
  for name in all {
    expect names.number_at("{name}{after}", name.size) == names.number(name)
  }
}
