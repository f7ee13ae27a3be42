import random
import ./findings
import ./price { Price }
import ./rules { Payment, Range, Rule }
import ./samples

fn expect_same_as_search(table: Table, payments: [Payment]) {
  expect findings.near_misses(table, payments, Shortlists.new(table))
    == findings.near_misses(table, payments)
}

test "over several batches, shortlists give what searching the table does" {
  var rng = random.new(each(1, 2, 3))
  table = Table.new(samples.any_deals(edit rng, each(6, 70)))
  expect_same_as_search(table, samples.any_payments(edit rng, 600))
}

test "a cell may have more leads than are copied at once" {
  // The lower a rule's percentage, the higher its minimum, so each is cheapest for some amount.
  table = Table.new(List.filled_by(40, at => Rule {
    name: "",
    installments: Range { low: at + 1, high: at + 1 },
    price: Price { rate: 50_000 - 1000 * at, minimum: 10 * at },
  }))

  expect Shortlists.new(table).starts[2] > 2 * lead_width
  sale = Payment { day: 0, card: 0, merchant: 0, amount: 0, installments: 1, charged: 0 }
  expect_same_as_search(table, List.filled_by(100, at => Payment { ..sale, amount: 3_50 * at }))
}
