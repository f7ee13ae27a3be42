import ./money { Centavos }
import ./rules { Range }

const sale = Payment { day: 10, card: 1, merchant: 1, amount: 100_00, installments: 1, charged: 0 }
const right = Rule { name: "right", price: Price { rate: 20_000, minimum: 10, cap: 5_00 } }
const other = Rule { name: "other", price: Price { rate: 30_000 } }
const two = Range { low: 2, high: 2 }

fn cause_of(amount: Centavos, charged: Centavos, count: installments.Count = 1) -> Cause? {
  payment = Payment { ..sale, amount, charged, installments: count }
  explain(Table.new([right]), right.price, payment)?.cause
}

// Explains a fee of 3% where 2% was due.
fn with_rules(others: [Rule]) -> Explanation? {
  explain(Table.new([right] + copy others), right.price, Payment { ..sale, charged: 3_00 })
}

test "mistakes in applying the right rule" {
  expect cause_of(100_00, 2_00) is none
  expect cause_of(1000_00, 20_00) == :cap_ignored
  expect cause_of(1_00, 2) == :minimum_ignored
  expect cause_of(10_10, 21) == :rounding
  expect cause_of(10_40, 20) == :rounding
  expect cause_of(6_00, 30, count: 3) == :per_installment
  expect cause_of(123_00, 2_52, count: 12) == :per_installment
  expect cause_of(100_00, 4_00) == :charged_twice
  expect cause_of(100_00, 0) == :not_charged
}

test "one centavo too much isn't rounding if there was nothing to round" {
  expect cause_of(100_00, 2_01) == :unexplained
  expect cause_of(1000_01, 5_01) == :unexplained
}

test "another rule is blamed by the one condition that it fails" {
  expected: [(Rule, Cause)] = [
    (other, :later_rule),
    (Rule { ..other, dates: Range { low: 0, high: 9 } }, :expired_rule),
    (Rule { ..other, dates: Range { low: 11, high: 20 } }, :future_rule),
    (Rule { ..other, installments: two }, :wrong_installments),
    (Rule { ..other, amounts: two }, :wrong_amount),
    (Rule { ..other, cards: two }, :wrong_card),
    (Rule { ..other, merchants: two }, :wrong_merchant),
  ]

  for (rule, cause) in expected {
    expect with_rules([rule]) == Explanation { cause, rule_used: 1 }
  }
}

test "a rule that fails two conditions isn't blamed" {
  expect with_rules([Rule { ..other, cards: two, merchants: two }])
    == Explanation { cause: :unexplained }
}

test "the likeliest cause wins, and then the first rule" {
  (by_merchant, by_card) = (Rule { ..other, merchants: two }, Rule { ..other, cards: two })
  expect with_rules([by_merchant, by_card, by_card, by_merchant])
    == Explanation { cause: :wrong_card, rule_used: 2 }
}
