// Numbers for the card types or the merchants that the rules name, since vectors can't compare
// text.
part proofs/names

import masks

// The number of every name that no rule has. The rules can't tell those names apart.
const unnamed = 0

// A name of up to this many bytes is compared with one vector.
const short_bytes = 32

// With so many slots for each name, few names share one.
const slots_per_name = 32
const crowded = u32.max_value()

type Spelling { bytes: [u8; short_bytes] = [0; short_bytes], size: Size = 0 }

pub type Names {
  numbers: Map<Text, Size> = Map(),
  names: List<Text> = [],

  // A quicker way to the numbers of short names. A name's hash picks a slot, which has the only
  // number that it could have, or is `crowded` if that takes the Map to tell.
  slots: List<u32> = List.filled(1024, 0),
  spellings: List<Spelling> = [Spelling {}],
}
  claim @spellings.size == @names.size + 1 <= crowded
    and @spellings[0].size == 0
    and @slots.size > 0
  claim every name, number in @numbers { @names.get(number - 1) == name }
  claim every at, name in @names {
    @numbers.get(name) == at + 1 and @spellings[at + 1].is_of(name)
  }
  claim every number in 1..@spellings.size { is_in_its_slot(@slots, @spellings[number], number) }

pub fn Names.new() -> Names { Names {} }

// Returns the name's number, and gives it one if it's new.
pub fn Names.add(edit self, name: Str) -> Size {
  require @names.size + 1 < crowded

  // Two names never share a number, and no name's number changes.
  claim result != unnamed and @numbers.get(name) == result and @names.get(result - 1) == name
  claim (old @names).is_prefix_of(@names)

  if @numbers.get(name) is some(number) { return number }

  @names.push(name)
  @numbers[name] = @names.size
  var spelling = Spelling { size: name.size }
  for at, byte in name.bytes.first_items(short_bytes) { spelling.bytes[at] = byte }
  @spellings.push(spelling)

  is_full = @slots.size < slots_per_name * @names.size
  if is_full { @slots = List.filled(2 * @slots.size, 0) }
  for number in (if is_full { 1 } else { @names.size })..@spellings.size {
    invariant every done in 1..number { is_in_its_slot(@slots, @spellings[done], done) }

    Spelling { bytes, size } = @spellings[number]
    if size > short_bytes { continue }

    edit slot = @slots[hash(bytes, size) & (@slots.size - 1)]
    slot = if slot == unnamed { u32(number) } else { crowded }
  }

  @names.size
}

const mixer: u64 = 0x9e37_79b9_7f4a_7c14

// Mixes the first eight bytes of the name that starts the text with its last eight.
inline fn hash(text: [u8], size: Size) -> Int {
  require size <= short_bytes <= text.size

  last_at = max(size - 8, 0)
  ends = text.load_le64(0) *% mixer +% text.load_le64(last_at)

  // The shift drops whatever follows a name of under eight bytes.
  own = ends <<% ((8 * (last_at - size)) & 63)
  Int(((own ^ (own >> 32)) *% 0xd6e8_feb8_6659_fd93) >> 36)
}

// The number of the name in the text's first `size` bytes. Whether a name
// is known is hard to predict, so that takes no branch.
pub inline fn Names.number_at(self, text: [u8], size: Size) -> Size {
  require text.size >= short_bytes
  claim if 0 < size <= text.size { @is_number_of(text[..size], result) }

  if size <= short_bytes {
    prove every at, name in @names {
      if 0 < size and name == text[..size] {
        hash(@spellings[at + 1].bytes, size) == hash(text, size)
      }
    } by {
      hash_is_of_the_name(@spellings[at + 1].bytes, text, size)
    }

    number = @slots[hash(text, size) & (@slots.size - 1)]
    if @spellings.get(number) is some(known) {
      different = masks.bitmask_x32(at => known.bytes[at] != text[at])
      return Int(number) * Int((different.trailing_zeros() >= size) & (known.size == size))
    }
  }

  @number(text[..size].utf8() else panic("names are UTF-8"))
}

pub fn Names.number(self, name: Str) -> Size {
  claim @is_number_of(name, result)

  @numbers.get(name) else unnamed
}

// The name that `add` gave this number to.
pub fn Names.name(self, number: Int) -> Str { @names[number - 1] }

test "each name has its own number, and unknown names share another" {
  var names = Names.new()
  expect ["debit", "credit", "debit"].map(name => names.add(name)) == [1, 2, 1]
  expect ["credit", "Credit", ""].map(name => names.number(name)) == [2, unnamed, unnamed]
  expect names.name(2) == "credit"
}

test "a name in a longer text has the same number as by itself" {
  // Those of one size differ only at their start, their middle or their end.
  var all = List<Text>(), names = Names.new()
  for size in 0..short_bytes + 3 {
    for at in [0, size / 2, size] {
      for letter in ["a", "b", "c"] { all.push("{"x".repeat(at)}{letter}{"x".repeat(size - at)}") }
    }
  }

  for name in all.filter(name => not name.has('c')) { _ = names.add(name) }
  after = each("x", "a", "\0").repeat(short_bytes)
  for name in all {
    expect names.number_at("{name}{after}", name.size) == names.number(name)
  }
}
