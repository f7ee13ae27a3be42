// A set of payments, with one bit for each. A mask fills one AVX-512 register, or two of AVX2.
import masks

pub const lanes = 512
const word_count = 8

// A payment's position in a batch.
pub type Lane = Int where 0 <= it < lanes

pub type LaneCount = Int where 0 <= it <= lanes

pub type Mask { words: [u64; word_count] }

pub spec fn Mask.has(self, lane: Int) -> Bool {
  0 <= lane < lanes and has_bit(@words[lane / 64], lane % 64)
}

pub inline fn empty() -> Mask {
  claim every lane in 0..lanes { not result.has(lane) }

  Mask { words: [0; word_count] }
}

pub inline fn first_lanes(count: LaneCount) -> Mask {
  claim every lane in 0..lanes { result.has(lane) == (lane < count) }

  var words = [u64(0); word_count]
  for word in 0..word_count {
    left = max(count - 64 * word, 0)
    words[word] = if left >= 64 { u64.max_value() } else { (u64(1) << left) - 1 }
  }

  Mask { words }
}

// The lanes for which `test` is true. A simple test of a column compiles to vector comparisons.
pub inline fn of_lanes(test: fn(Lane) -> Bool) -> Mask {
  claim every lane in 0..lanes { result.has(lane) == test(lane) }

  var words = [u64(0); word_count]
  for word in 0..word_count {
    words[word] = masks.bitmask_x64(bit => test(64 * word + bit))
  }

  Mask { words }
}

pub inline fn Mask.intersection(self, other: Mask) -> Mask {
  claim every lane in 0..lanes { result.has(lane) == (@has(lane) and other.has(lane)) }

  var words = @words
  for word in 0..word_count { words[word] &= other.words[word] }
  Mask { words }
}

pub inline fn Mask.union(self, other: Mask) -> Mask {
  claim every lane in 0..lanes { result.has(lane) == (@has(lane) or other.has(lane)) }

  var words = @words
  for word in 0..word_count { words[word] |= other.words[word] }
  Mask { words }
}

pub inline fn Mask.without(self, other: Mask) -> Mask {
  claim every lane in 0..lanes { result.has(lane) == (@has(lane) and not other.has(lane)) }

  var words = @words
  for word in 0..word_count { words[word] &= ~other.words[word] }
  Mask { words }
}

pub inline fn Mask.is_empty(self) -> Bool {
  claim if result {
    every lane in 0..lanes { not @has(lane) }
  }

  var seen: u64 = 0
  for word in 0..word_count { seen |= @words[word] }
  seen == 0
}

pub inline fn Mask.contains(self, lane: Lane) -> Bool {
  claim result == @has(lane)

  (@words[lane / 64] >> (lane % 64)) & 1 == 1
}

pub inline fn Mask.add(edit self, lane: Lane) {
  claim every other in 0..lanes { @has(other) == ((old self).has(other) or other == lane) }

  @words[lane / 64] |= u64(1) << (lane % 64)
}

// Removes this lane, and the 63 others that share its word.
pub inline fn Mask.clear_around(edit self, lane: Lane) {
  claim every other in 0..lanes {
    @has(other) == ((old self).has(other) and other / 64 != lane / 64)
  }

  @words[lane / 64] = 0
}

pub inline fn Mask.count(self) -> Int { @words.sum(word => Int(word.count_ones())) }

// The lanes that are in the mask, in order.
pub inline fn Mask.members(self) -> Members {
  claim every lane in 0..lanes { result.has(lane) == @has(lane) }

  Members { mask: self, word: if @is_empty() { word_count - 1 } else { 0 }, left: @words[0] }
}

// `left` has the bits that are still to come from the current word.
pub type Members { mask: Mask, word: WordIndex, left: u64 }

type WordIndex = Int where 0 <= it < word_count

pub spec fn Members.has(self, lane: Int) -> Bool {
  if lane / 64 == @word {
    lane >= 0 and has_bit(@left, lane % 64)
  } else {
    lane / 64 > @word and @mask.has(lane)
  }
}

pub Members is Iterator {
  inline fn next(edit self) -> Lane? {
    claim every lane in 0..lanes { (old self).has(lane) == (@has(lane) or result == lane) }
    claim if result is some(lane) {
      not @has(lane)
    } else {
      every lane in 0..lanes { not @has(lane) }
    }

    while @left == 0 {
      if @word == word_count - 1 { return none }
      @word += 1
      @left = @mask.words[@word]
    }

    lane = 64 * @word + masks.first_set_bit(@left)
    @left = masks.clear_first_set_bit(@left)
    lane
  }
}

// Adds `value` to the item of each lane that's in the mask, with no branches.
pub inline fn Mask.add_to(self, edit items: [u32; lanes], value: u32) {
  claim every lane in 0..lanes {
    items[lane] == (old items)[lane] + if @has(lane) { value } else { 0 }
  }

  for word in 0..word_count {
    for quarter in 0..4 {
      invariant every lane in 0..lanes {
        items[lane]
          == (old items)[lane]
            + if lane < 64 * word + 16 * quarter and @has(lane) { value } else { 0 }
      }

      (first, bits) = (64 * word + 16 * quarter, u32.wrap(@words[word] >> (16 * quarter)))

      // `row` stands for a vector, which is loaded, added to and stored in separate loops. A single
      // loop over `items` isn't vectorized for a processor without AVX2.
      var row = [u32(0); 16]
      for k in 0..16 { row[k] = items[first + k] }
      for k in 0..16 {
        row[k] += if (bits >> k) & 1 == 1 { value } else { 0 }
      }

      for k in 0..16 { items[first + k] = row[k] }
    }
  }
}

// The lanes below `end` that are in the mask, or else those that aren't, in order.
pub spec fn Mask.lanes_below(self, end: Int, are_in: Bool) -> List<Int> {
  claim result.size <= max(end, 0) and every lane in result { 0 <= lane < end }

  if end <= 0 { return [] }
  earlier = @lanes_below(end - 1, are_in)
  if @has(end - 1) == are_in { earlier + [end - 1] } else { earlier }
}

pub proof fn all_are_outside(mask: Mask, end: LaneCount) {
  require every lane in 0..lanes { not mask.has(lane) }
  claim mask.lanes_below(end, true).is_empty()
    and mask.lanes_below(end, false) == range_list(0, end)

  if end > 0 { all_are_outside(mask, end - 1) }
}

// Of the first `count` items, moves those that aren't in the mask to the front, and counts them.
pub fn Mask.remove_from<T: Plain>(
  self,
  edit items: [T; lanes],
  count: LaneCount,
) -> ignorable LaneCount {
  claim result == @lanes_below(count, false).size
  claim every at, lane in @lanes_below(count, false) { identical(items[at], (old items)[lane]) }

  var kept = 0
  for lane in 0..count {
    invariant kept == @lanes_below(lane, false).size
    invariant every at, from in @lanes_below(lane, false) {
      identical(items[at], (old items)[from])
    }

    invariant every later in lane..lanes { identical(items[later], (old items)[later]) }

    items[kept] = items[lane]
    kept += Int(not @contains(lane))
  }

  kept
}
