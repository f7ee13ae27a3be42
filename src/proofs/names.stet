// Why the quick way to a name's number gives the Map's answer.
part of names

// Whether this number was given to just these bytes, or is `unnamed` because none was.
pub spec fn Names.is_number_of(self, text: [u8], number: Int) -> Bool {
  0 <= number <= @names.size and every at, name in @names { (name == text) == (number == at + 1) }
}

spec fn Spelling.is_of(self, name: [u8]) -> Bool {
  @size == name.size and every at in 0..min(name.size, short_bytes) { @bytes[at] == name[at] }
}

spec fn is_in_its_slot(slots: [u32], spelling: Spelling, number: Int) -> Bool {
  spelling.size > short_bytes
    or (slots.size > 0
      and slots.get(hash(spelling.bytes, spelling.size) & (slots.size - 1)) is some(slot)
      and (slot == number or slot == crowded))
}

// What follows a name doesn't change its hash.
proof fn hash_is_of_the_name(one: [u8], other: [u8], size: Size) {
  require 0 < size <= short_bytes, one.size >= short_bytes, other.size >= short_bytes
  require every at in 0..size { one[at] == other[at] }
  claim hash(one, size) == hash(other, size)

  if size < 8 {
    high_bytes_are_dropped(one.load_le64(0), other.load_le64(0), size)
  }
}

proof fn high_bytes_are_dropped(one: u64, other: u64, size: Size) {
  spec shift = (8 * (0 - size)) & 63

  require 0 < size < 8, one <<% shift == other <<% shift

  claim (one *% mixer +% one) <<% shift == (other *% mixer +% other) <<% shift
}
