test "ranges that meet or repeat share their cuts" {
  axis = Axis.new([Range { low: 2, high: 6 }, Range { low: 1, high: 1 }, Range { low: 2, high: 6 }])
  expect axis.cuts == [1, 2, 7]
  expect axis.spans.map(span => (span.first, span.end)) == [(1, 2), (0, 1), (1, 2)]
}
