import random
import ./findings
import ./mask { lanes }
import ./plain
import ./samples

test "each payment of several batches gets the plain search's rule and fee" {
  var rng = random.new(7)
  table = Table.new(samples.any_rules(edit rng, 12))
  payments = samples.any_payments(edit rng, each(0, lanes, 2 * lanes + 1))
  expect findings.dues(table, payments)
    == payments.map(payment => plain.search(table.rules, payment))
}

test "a payment's near misses don't depend on the payments beside it" {
  var rng = random.new(7)
  table = Table.new(samples.any_rules(edit rng, 12))
  payments = samples.any_payments(edit rng, lanes + 70)
  together = findings.near_misses(table, payments)
  for index, payment in payments {
    expect findings.near_misses(table, [payment]).flatten() == together.map(misses => misses[index])
  }
}
