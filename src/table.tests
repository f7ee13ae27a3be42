import random
import ./samples

test "ranges that meet or repeat share their cuts" {
  axis = Axis.new([Range { low: 2, high: 6 }, Range { low: 1, high: 1 }, Range { low: 2, high: 6 }])
  expect axis.cuts == [1, 2, 7]
  expect axis.spans.map(span => (span.first, span.end)) == [(1, 2), (0, 1), (1, 2)]
}

test "the rules with a fee are those that a plain loop finds" (seed: u32) {
  var rng = random.new(seed)
  table = Table.new(samples.any_rules(edit rng, rng.below(40)))
  for payment in samples.any_payments(edit rng, 10) {
    var found = List<Size>(), expected = List<Size>()
    table.each_rule_with_fee(payment.amount, payment.charged, rule => found.push(rule))
    for index, rule in table.rules {
      if rule.price.fee(payment.amount) == payment.charged { expected.push(index) }
    }

    expect found.sorted() == expected
  }
}
