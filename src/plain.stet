// The plain top-to-bottom search. The program doesn't run it: it says what the vector code in
// matcher.stet has to give, so keep it apart from that code and from `Rule.passes`.
import ./rules { Condition, Match, Payment, Rule }

pub fn fits(rule: Rule, payment: Payment) -> Bool {
  rule.dates.low <= payment.day <= rule.dates.high
    and rule.cards.low <= payment.card <= rule.cards.high
    and rule.merchants.low <= payment.merchant <= rule.merchants.high
    and rule.amounts.low <= payment.amount <= rule.amounts.high
    and rule.installments.low <= payment.installments <= rule.installments.high
}

// Whether none of the first `count` rules fits.
pub spec fn none_fits(rules: [Rule], count: Int, payment: Payment) -> Bool {
  every index, rule in rules {
    if index < count { not fits(rule, payment) }
  }
}

// Whether `winner` is the first rule that fits, or is none because no rule does.
pub spec fn is_first_fit(rules: [Rule], payment: Payment, winner: Size?) -> Bool {
  match winner {
    some(index) =>
      index < rules.size and fits(rules[index], payment) and none_fits(rules, index, payment)
    none => none_fits(rules, rules.size, payment)
  }
}

// The position of the first rule that fits, or the number of rules if none does.
pub spec fn first_fit(rules: [Rule], payment: Payment) -> Int {
  opaque

  claim 0 <= result <= rules.size and none_fits(rules, result, payment)
  claim if result < rules.size { fits(rules[result], payment) }

  rules.find_where(rule => fits(rule, payment)) else rules.size
}

pub fn search(rules: [Rule], payment: Payment) -> Match? {
  claim is_first_fit(rules, payment, result?.rule)
  claim if result is some(due) { due.fee == rules[due.rule].price.fee(payment.amount) }

  for index, rule in rules {
    if fits(rule, payment) {
      return Match { rule: index, fee: rule.price.fee(payment.amount) }
    }
  }

  none
}

// The payment with another value for one condition.
pub fn moved(payment: Payment, condition: Condition, value: Int) -> Payment {
  require condition.lowest <= value <= condition.highest

  match condition {
    :date => Payment { ..payment, day: value }
    :card => Payment { ..payment, card: value }
    :merchant => Payment { ..payment, merchant: value }
    :amount => Payment { ..payment, amount: value }
    :installments => Payment { ..payment, installments: value }
  }
}

// Whether a rule would fit the payment, if it had this value for one condition.
pub spec fn would_fit(rule: Rule, payment: Payment, condition: Condition, value: Int) -> Bool {
  every each: Condition {
    range = rule.range(each)
    range.low <= (if each == condition { value } else { payment.value(each) }) <= range.high
  }
}

// Whether it would be the first that fits.
pub spec fn would_get(
  rules: [Rule],
  payment: Payment,
  condition: Condition,
  value: Int,
  rule: Int,
) -> Bool {
  0 <= rule < rules.size
    and would_fit(rules[rule], payment, condition, value)
    and every earlier in 0..rule { not would_fit(rules[earlier], payment, condition, value) }
}

// So that's the rule that the search gives the changed payment.
pub proof fn change_gets_rule(
  rules: [Rule],
  payment: Payment,
  condition: Condition,
  value: Int,
  rule: Size,
) {
  require condition.lowest <= value <= condition.highest
  claim would_get(rules, payment, condition, value, rule)
    == (search(rules, moved(payment, condition, value))?.rule == rule)
}
