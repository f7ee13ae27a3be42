// Finds the likely cause of a wrong fee: a single mistake that gives exactly the fee that was
// charged.
import ./installments
import ./money { whole_rate }
import ./price { Price }
import ./rules { Condition, Payment, Rule }
import ./shelf { Shelf, Wanted }
import ./table { Table, shared }

// The likeliest come first. Where several mistakes give the same fee, the first is reported.
// `fee_kept`, `share_of_charged` and `priced_as_sale` are only for refunds, which have their own
// search in refund.stet.
pub table Cause      | heading: Str {
  cap_ignored        | "The cap wasn't applied"
  minimum_ignored    | "The minimum wasn't applied"
  fee_kept           | "The fee was kept"
  share_of_charged   | "Followed the fee that was charged"
  rounding           | "Rounded the wrong way"
  priced_as_sale     | "Priced as a sale"
  per_installment    | "Priced each installment by itself"
  later_rule         | "Used a rule further down the table"
  expired_rule       | "Used a rule that had expired"
  future_rule        | "Used a rule that hadn't started"
  wrong_installments | "Used the rule for another number of installments"
  wrong_amount       | "Used the rule for another amount"
  wrong_card         | "Used the rule for another card type"
  wrong_merchant     | "Used the rule for another merchant"
  charged_twice      | "Charged twice"
  not_charged        | "Not charged"
  unexplained        | "Unexplained"
}

// `rule_used` is the rule that seems to have been used in place of the right one, if any.
pub data Explanation { cause: Cause, rule_used: Size? = none }

// `price` is that of the rule that the payment gets. Returns none if the fee is right.
pub fn explain(table: Table, price: Price, payment: Payment) -> Explanation? {
  claim (result is none) == (payment.charged == price.fee(payment.amount))

  due = price.fee(payment.amount)
  if payment.charged == due { return none }
  if misapplied(price, payment) is some(cause) { return Explanation { cause } }
  if mistaken_rule(table, payment) is some(explanation) { return explanation }
  if payment.charged == 2 * due { return Explanation { cause: :charged_twice } }
  Explanation { cause: if payment.charged == 0 { :not_charged } else { :unexplained } }
}

// Tries the ways to get a wrong fee from the right rule.
fn misapplied(terms: Price, payment: Payment) -> Cause? {
  share = price.share(payment.amount, terms.rate)
  if payment.charged == share {
    return if share > terms.cap { :cap_ignored } else { :minimum_ignored }
  }

  exact = payment.amount * terms.rate
  (down, up) = (terms.limit(exact / whole_rate), terms.limit(exact.ceil_div(whole_rate)))
  if payment.charged == down or payment.charged == up { return :rounding }

  parts = installments.divide(payment.amount, payment.installments)
  var total = (payment.installments - parts.larger) * terms.fee(parts.part)
  if parts.larger > 0 { total += parts.larger * terms.fee(parts.part + 1) }
  if payment.charged == total { :per_installment } else { none }
}

// A cause's position and a rule's, so that the least is the one to report.
type Suspect = (Int, Size)

// Looks for a rule that gives the charged fee, and fails no more than one condition.
fn mistaken_rule(table: Table, payment: Payment) -> Explanation? {
  wanted = Wanted.new(payment.amount, payment.charged)
  var best: Suspect? = none
  for owner in [shared, table.owner_of_merchant(payment.merchant)] {
    search(table, table.owner_shelves[owner], payment, wanted, edit best)
  }

  // Only other merchants' rules are left, and any other mistake is likelier than one of those.
  if best is not some((cause, _)) or cause == Int(Cause.wrong_merchant) {
    for shelf in [Size(shared), table.card_shelf(payment.card)] {
      search(table, table.card_shelves[shelf], payment, wanted, edit best)
    }
  }

  best.map(((cause, rule)) => Explanation { cause: Cause.all[cause], rule_used: rule })
}

simd fn search(table: Table, shelf: Shelf, payment: Payment, wanted: Wanted, edit best: Suspect?) {
  shelf.each_rule_with(wanted, table.plan.prices, rule => {
    if mistake(table.rules[rule], payment) is some(cause) {
      if best is not some(earlier) or (Int(cause), rule) < earlier { best = (Int(cause), rule) }
    }
  })
}

// The one mistake that would lead to this rule, or none if it would take several.
inline fn mistake(rule: Rule, payment: Payment) -> Cause? {
  var failures = 0
  for condition in Condition.all {
    (range, value) = (rule.range(condition), payment.value(condition))
    failures += Int(value < range.low) + Int(value > range.high)
  }

  if failures > 1 { return none }
  if payment.day > rule.dates.high { return :expired_rule }
  if payment.day < rule.dates.low { return :future_rule }
  if not rule.passes(:card, payment) { return :wrong_card }
  if not rule.passes(:merchant, payment) { return :wrong_merchant }
  if not rule.passes(:amount, payment) { return :wrong_amount }
  if rule.passes(:installments, payment) { :later_rule } else { :wrong_installments }
}
