import random
import ./findings
import ./plain
import ./price { Price }
import ./rules { Payment, Range, Rule }
import ./samples
import ./table { Table }

test "each way for a rule never to apply" {
  all = Rule { name: "", price: Price { rate: 0 } }
  (one, two) = (Range { low: 1, high: 1 }, Range { low: 2, high: 2 })
  sale = Payment { day: 1, card: 1, merchant: 1, amount: 1, installments: 1, charged: 0 }
  table = Table.new([
    Rule { ..all, amounts: two },
    Rule { ..all, cards: one, merchants: two },
    all,
    Rule { ..all, dates: one },
  ])

  usages = findings.tally(table, [sale, Payment { ..sale, card: 2, merchant: 2 }]).usages(table)
  expect usages.map(usage => usage.idleness())
    == [:never_passed(:amount), :never_together, none, :outranked(2)]
}

test "the counts are those of plain loops, however the payments are divided" {
  var rng = random.new(each(1, 2, 3))
  table = Table.new(samples.any_rules(edit rng, 10))
  payments = samples.any_payments(edit rng, each(2, 6, 1100))
  var tally = findings.tally(table, payments[..payments.size / 2])
  tally.merge(findings.tally(table, payments[payments.size / 2..]))
  for index, usage in tally.usages(table) {
    rule = table.rules[index]
    expect usage.won == payments.count(sale => plain.search(table.rules, sale)?.rule == index)
    expect usage.fitted == payments.count(sale => plain.fits(rule, sale))
    for condition in Condition.all {
      expect usage.passed[Int(condition)] == payments.any(sale => rule.passes(condition, sale))
    }
  }
}
