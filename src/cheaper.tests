import random
import ./findings
import ./plain
import ./price { Price }
import ./rules { Payment, Range, Rule }
import ./samples
import ./shortlist { Shortlists }
import ./table { Table }

const sale = Payment { day: 10, card: 1, merchant: 1, amount: 100_00, installments: 7, charged: 0 }

fn misses(rules: [Rule], payments: [Payment], obstacle: Obstacle) -> List<Match?> {
  table = Table.new(copy rules)
  findings.near_misses(table, payments)[Int(obstacle)]
}

fn for_installments(low: rules.Value, high: rules.Value, percent: u8) -> Rule {
  Rule { name: "", installments: Range { low, high }, price: Price { rate: 10_000 * Int(percent) } }
}

test "the cheapest rule within reach is the one that's shown" {
  rules = [for_installments(2, 6, 3), for_installments(1, 1, 2), for_installments(7, 12, 4)]
  expect misses(rules, [sale], :installments) == [Match { rule: 1, fee: 2_00 }]
  expect misses(rules, [sale], each(Obstacle.amount, :date, :card, :merchant, :order)) == [none]
}

test "a rule isn't within reach if earlier ones cover all of its range between them" {
  (dear, cheap) = (for_installments(7, 12, 4), for_installments(1, 6, 1))
  covered = [dear, for_installments(1, 3, 5), for_installments(4, 6, 5), cheap]
  with_gap = [dear, for_installments(1, 2, 5), for_installments(4, 6, 5), cheap]
  expect misses(covered, [sale], :installments) == [none]
  expect misses(with_gap, [sale], :installments) == [Match { rule: 3, fee: 1_00 }]
}

test "a lower percentage isn't cheaper if its minimum makes the fee as high" {
  low_rate = Rule { ..for_installments(1, 1, 1), price: Price { rate: 10_000, minimum: 4_00 } }
  expect misses([low_rate, for_installments(7, 12, 4)], [sale], :installments) == [none]
}

test "a cheaper rule that fits, further down, is missed by order alone" {
  rules = [for_installments(7, 12, 4), for_installments(1, 7, 1)]
  expect misses(rules, [sale], :order) == [Match { rule: 1, fee: 1_00 }]
  expect misses(rules, [sale], :installments) == [none]
}

// The payment with each other value that the sample rules could tell apart.
fn variations(payment: Payment, condition: Condition) -> List<Payment> {
  samples.values_to_try(condition).map(value => plain.moved(payment, condition, value))
}

// Really changes the payment, and asks the plain search what it gets.
fn model(rules: [Rule], payment: Payment, obstacle: Obstacle) -> Match? {
  due = try plain.search(rules, payment)
  var offers = List<Match>()
  for index, rule in rules {
    is_missed = match obstacle.condition {
      some(condition) => not plain.fits(rule, payment)
        and variations(payment, condition).any(moved => plain.search(rules, moved)?.rule == index)
      none => plain.fits(rule, payment)
    }

    fee = rule.price.fee(payment.amount)
    if is_missed and fee < due.fee { offers.push(Match { rule: index, fee }) }
  }

  offers.min_by(offer => {
    terms = rules[offer.rule].price
    (offer.fee, terms.minimum, terms.cap, terms.rate, offer.rule)
  })
}

test "near misses are those that changing the payment really gives" (seed: u32) {
  var rng = random.new(seed)
  rules = samples.any_rules(edit rng, rng.below(16))
  payments = samples.any_payments(edit rng, 8)
  for obstacle in Obstacle.all {
    expect misses(rules, payments, obstacle) == payments.map(each => model(rules, each, obstacle))
  }
}

test "a full batch has near misses of each kind, and they're the model's" {
  var rng = random.new(3)
  rules = samples.any_rules(edit rng, 20)
  payments = samples.any_payments(edit rng, mask.lanes)
  obstacle = each(Obstacle.all)
  expected = payments.map(payment => model(rules, payment, obstacle))
  expect expected.any(miss => miss is not none)
  expect misses(rules, payments, obstacle) == expected
}

test "shortlists give the model's near misses too" (seed: u32) {
  var rng = random.new(seed)
  table = Table.new(samples.any_deals(edit rng, 1 + rng.below(16)))
  payments = samples.any_payments(edit rng, 8)
  expect findings.near_misses(table, payments, Shortlists.new(table))
    == Obstacle.all.map(obstacle => payments.map(each => model(table.rules, each, obstacle)))
}
