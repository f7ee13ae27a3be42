import random
import ./plain
import ./samples

test "each payment of several batches gets the plain search's rule and fee" {
  var rng = random.new(7)
  table = Table.new(samples.any_rules(edit rng, 12))
  payments = samples.any_payments(edit rng, each(0, lanes, 2 * lanes + 1))
  expect Audit.new(table, payments).dues
    == payments.map(payment => plain.search(table.rules, payment))
}

test "a payment's near misses don't depend on the payments beside it" {
  var rng = random.new(7)
  table = Table.new(samples.any_rules(edit rng, 12))
  payments = samples.any_payments(edit rng, lanes + 70)
  obstacle = each(Obstacle.all)
  expect Audit.new(table, payments).near_misses(obstacle)
    == payments.flat_map(payment => Audit.new(table, [payment]).near_misses(obstacle))
}
