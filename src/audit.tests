import random
import ./plain
import ./samples

test "each payment of several batches gets the plain search's rule and fee" {
  var rng = random.new(7)
  table = Table.new(samples.any_rules(edit rng, 12))
  payments = samples.any_payments(edit rng, each(0, lanes, 2 * lanes + 1))
  expect findings(table, payments).map(finding => (finding.payment, finding.due))
    == payments.map(payment => (payment, plain.search(table.rules, payment)))
}
