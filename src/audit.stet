// Puts together what there is to say about each payment.
import ./batch { Batch }
import ./causes { Explanation }
import ./mask { lanes }
import ./matcher
import ./rules { Match, Payment }
import ./table { Table }

pub data Finding {
  payment: Payment,
  due: Match?,                // This is none if no rule fits.
  explanation: Explanation?,  // This is there if the fee that was charged isn't the one that's due.
}

// Returns a finding for each payment, in order.
pub fn findings(table: Table, payments: [Payment]) -> List<Finding> {
  var found = List<Finding>()
  for chunk in payments.chunks(lanes) {
    for lane, due in matcher.match_all(Batch.new(table, chunk)) {
      payment = chunk[lane]
      explanation = match due {
        some(Match { rule, .. }) => causes.explain(table.rules, table.rules[rule].price, payment)
        none => none
      }

      found.push(Finding { payment, due, explanation })
    }
  }

  found
}
