import random
import ./rules { Payment, Rule }
import ./samples
import ./table { Table }

fn expect_plain_answers(rules: [Rule], payments: [Payment]) {
  table = Table.new(copy rules)
  expect match_all(Batch.new(table, payments))
    == payments.map(payment => plain.search(rules, payment))
}

test "overlapping rules give the plain search's answers" (seed: u32) {
  var rng = random.new(seed)
  rules = samples.any_rules(edit rng, rng.below(20))
  expect_plain_answers(rules, samples.any_payments(edit rng, rng.below(100)))
}

test "so does a batch that's empty, full or ends beside a word's edge" {
  var rng = random.new(1)
  rules = samples.any_rules(edit rng, each(0, 1, 40))
  expect_plain_answers(rules, samples.any_payments(edit rng, each(0, 1, 63, 64, 65, 511, 512)))
}

test "so do rules and payments of any size" (rules: List<Rule>, payments: List<Payment>) {
  expect_plain_answers(rules, payments.first_items(lanes))
}

test "the vector percentage is exact at the limits" {
  amount: Centavos = each(0, 1, 499_999, 500_000, 1 << 30, money.max_centavos)
  rate: Rate = each(0, 1, 24_900, 999_999, whole_rate)
  expect vector_share(amount, rate) == price.share(amount, rate)
}
