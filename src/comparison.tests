test "a span has the lanes whose values are in it, whether those are near each other or not" {
  step = each(1, 16_383, 16_384, 1 << 40)
  size: LaneCount = each(1, 3, 9, 511)
  column = List.filled_by(lanes, lane => if lane < size { lane % 5 * step } else { -7 })
  cuts = [-2, -1, 0, 1, 3, 4, 5, 6].map(cut => cut * step)
  var comparison = Comparison.new()
  comparison.compare(column, size, cuts)
  for end in 1..cuts.size {
    for first in 0..end {
      expected = mask.of_lanes(lane => lane < size and cuts[first] <= column[lane] < cuts[end])
      expect comparison.within(Span { first, end }) == expected
      expect comparison.meets(Span { first, end }) == not expected.is_empty()
    }
  }
}
