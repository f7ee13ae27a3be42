fn Mask.list(self) -> List<Lane> { @members().list() }

test "a mask has the lanes that pass its test, at either end of a word" {
  chosen: List<Lane> = [0, 63, 64, 300, 511]
  expect of_lanes(lane => chosen.has(lane)).list() == chosen
  expect of_lanes(lane => chosen.has(lane)).count() == 5
  expect of_lanes(lane => chosen.has(lane)).contains(each(chosen))
  expect not of_lanes(lane => chosen.has(lane)).contains(each(1, 62, 65, 510))
  expect empty().is_empty()
  expect not of_lanes(lane => lane == 511).is_empty()
}

test "masks combine as sets do" (a: List<Lane>, b: List<Lane>) {
  (left, right) = (of_lanes(lane => a.has(lane)), of_lanes(lane => b.has(lane)))
  expect left.intersection(right).list() == left.list().filter(lane => b.has(lane))
  expect left.union(right) == of_lanes(lane => a.has(lane) or b.has(lane))
  expect left.without(right).list() == left.list().filter(lane => not b.has(lane))
}

test "the first lanes" {
  count: LaneCount = each(0, 1, 63, 64, 65, 511, 512)
  expect first_lanes(count) == of_lanes(lane => lane < count)
}

test "a mask adds to its own lanes alone" (chosen: List<Lane>) {
  var items = [u32(1); lanes]
  of_lanes(lane => chosen.has(lane)).add_to(edit items, 4)
  for lane, item in items {
    expect item == if chosen.has(lane) { 5 } else { 1 }
  }
}
