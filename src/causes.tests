import random
import ./money { Centavos }
import ./rules { Range }
import ./samples

const sale = Payment { day: 10, card: 1, merchant: 1, amount: 100_00, installments: 1, charged: 0 }
const right = Rule { name: "right", price: Price { rate: 20_000, minimum: 10, cap: 5_00 } }
const other = Rule { name: "other", price: Price { rate: 30_000 } }
const two = Range { low: 2, high: 2 }

fn cause_of(amount: Centavos, charged: Centavos, count: installments.Count = 1) -> Cause? {
  payment = Payment { ..sale, amount, charged, installments: count }
  explain(Table.new([right]), right.price, payment)?.cause
}

// Explains a fee of 3% where 2% was due.
fn with_rules(others: [Rule]) -> Explanation? {
  explain(Table.new([right] + copy others), right.price, Payment { ..sale, charged: 3_00 })
}

test "mistakes in applying the right rule" {
  expect cause_of(100_00, 2_00) is none
  expect cause_of(1000_00, 20_00) == :cap_ignored
  expect cause_of(1_00, 2) == :minimum_ignored
  expect cause_of(10_10, 21) == :rounding
  expect cause_of(10_40, 20) == :rounding
  expect cause_of(6_00, 30, count: 3) == :per_installment
  expect cause_of(123_00, 2_52, count: 12) == :per_installment
  expect cause_of(100_00, 4_00) == :charged_twice
  expect cause_of(100_00, 0) == :not_charged
}

test "one centavo too much isn't rounding if there was nothing to round" {
  expect cause_of(100_00, 2_01) == :unexplained
  expect cause_of(1000_01, 5_01) == :unexplained
}

test "another rule is blamed by the one condition that it fails" {
  expected: [(Rule, Cause)] = [
    (other, :later_rule),
    (Rule { ..other, dates: Range { low: 0, high: 9 } }, :expired_rule),
    (Rule { ..other, dates: Range { low: 11, high: 20 } }, :future_rule),
    (Rule { ..other, installments: two }, :wrong_installments),
    (Rule { ..other, amounts: two }, :wrong_amount),
    (Rule { ..other, cards: two }, :wrong_card),
    (Rule { ..other, merchants: two }, :wrong_merchant),
  ]

  for (rule, cause) in expected {
    expect with_rules([rule]) == Explanation { cause, rule_used: 1 }
  }
}

test "a rule that fails two conditions isn't blamed" {
  expect with_rules([Rule { ..other, cards: two, merchants: two }])
    == Explanation { cause: :unexplained }
}

test "the likeliest cause wins, and then the first rule" {
  (by_merchant, by_card) = (Rule { ..other, merchants: two }, Rule { ..other, cards: two })
  expect with_rules([by_merchant, by_card, by_card, by_merchant])
    == Explanation { cause: :wrong_card, rule_used: 2 }
}

// Tries each mistake in turn, on every rule.
fn model(rules: [Rule], terms: Price, payment: Payment) -> Explanation? {
  (charged, share) = (payment.charged, price.share(payment.amount, terms.rate))
  if charged == terms.fee(payment.amount) { return none }
  if charged == share {
    return Explanation { cause: if share > terms.cap { :cap_ignored } else { :minimum_ignored } }
  }

  exact = payment.amount * terms.rate
  if [terms.limit(exact / whole_rate), terms.limit(exact.ceil_div(whole_rate))].has(charged) {
    return Explanation { cause: :rounding }
  }

  parts = installments.split(payment.amount, payment.installments)
  if charged == parts.sum(part => Int(terms.fee(part))) {
    return Explanation { cause: :per_installment }
  }

  var found = List<Explanation>()
  for index, rule in rules {
    if rule.price.fee(payment.amount) == charged and model_mistake(rule, payment) is some(cause) {
      found.push(Explanation { cause, rule_used: index })
    }
  }

  if found.min_by(each => (Int(each.cause), each.rule_used else 0)) is some(best) { return best }
  if charged == 2 * terms.fee(payment.amount) { return Explanation { cause: :charged_twice } }
  Explanation { cause: if charged == 0 { :not_charged } else { :unexplained } }
}

fn model_mistake(rule: Rule, payment: Payment) -> Cause? {
  match Condition.all.filter(condition => not rule.passes(condition, payment)) {
    [] => :later_rule
    [:date] => if payment.day > rule.dates.high { :expired_rule } else { :future_rule }
    [:card] => :wrong_card
    [:merchant] => :wrong_merchant
    [:amount] => :wrong_amount
    [:installments] => :wrong_installments
    else => none
  }
}

test "a cause is the one that trying every rule finds" (seed: u32, has_deals: Bool) {
  var rng = random.new(seed)
  count = 1 + rng.below(40)
  rules = if has_deals {
    samples.any_deals(edit rng, count)
  } else {
    samples.any_rules(edit rng, count)
  }

  table = Table.new(rules)
  for drawn in samples.any_payments(edit rng, 10) {
    (terms, used) = (rules[rng.below(count)].price, rules[rng.below(count)].price)
    for payment in [drawn, Payment { ..drawn, charged: used.fee(drawn.amount) }] {
      expect explain(table, terms, payment) == model(rules, terms, payment)
    }
  }
}
