import random
import ./rules { Payment, Rule }
import ./samples

fn expect_plain_answers(rules: [Rule], payments: [Payment]) {
  table = Table.new(copy rules)
  var matcher = Matcher.new(table)
  matcher.match_all(Batch.of(payments))
  expect List.filled_by(payments.size, lane => matcher.due(lane))
    == payments.map(payment => plain.search(rules, payment))
}

test "overlapping rules give the plain search's answers" (seed: u32) {
  var rng = random.new(seed)
  rules = samples.any_rules(edit rng, rng.below(20))
  expect_plain_answers(rules, samples.any_payments(edit rng, rng.below(100)))
}

test "so do merchants' own rules, in a batch that skips some after one that didn't" (seed: u32) {
  var rng = random.new(seed)
  table = Table.new(samples.any_deals(edit rng, rng.below(40)))
  payments = samples.any_payments(edit rng, 30)
  var matcher = Matcher.new(table)
  for batch in [payments[..], payments[..2], payments[2..3], payments[3..]] {
    matcher.match_all(Batch.of(batch))
    for lane, payment in batch {
      expect matcher.due(lane) == plain.search(table.rules, payment)
    }
  }
}

test "so does a batch that's empty, full or ends beside a word's edge" {
  var rng = random.new(1)
  rules = samples.any_rules(edit rng, each(0, 1, 40))
  expect_plain_answers(rules, samples.any_payments(edit rng, each(0, 1, 63, 64, 65, 511, 512)))
}

test "so do rules and payments of any size" (rules: List<Rule>, payments: List<Payment>) {
  expect_plain_answers(rules, payments.first_items(lanes))
}

test "the vector percentage is exact at the limits" {
  amount: Centavos = each(0, 1, 499_999, 500_000, 1 << 30, money.max_centavos)
  rate: Rate = each(0, 1, 24_900, 999_999, whole_rate)
  expect vector_share(amount, rate) == price.share(amount, rate)
}
