// The plain top-to-bottom search. The program doesn't run it: it says what the vector code in
// matcher.stet has to give, so keep it apart from that code and from `Rule.passes`.
import ./rules { Match, Payment, Rule }

pub fn fits(rule: Rule, payment: Payment) -> Bool {
  rule.dates.low <= payment.day <= rule.dates.high
    and rule.cards.low <= payment.card <= rule.cards.high
    and rule.merchants.low <= payment.merchant <= rule.merchants.high
    and rule.amounts.low <= payment.amount <= rule.amounts.high
    and rule.installments.low <= payment.installments <= rule.installments.high
}

pub fn search(rules: [Rule], payment: Payment) -> Match? {
  for index, rule in rules {
    if fits(rule, payment) {
      return Match { rule: index, fee: rule.price.fee(payment.amount) }
    }
  }

  none
}
