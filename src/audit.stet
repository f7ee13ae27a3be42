// Puts together what there is to say about each payment.
import ./batch { Batch }
import ./mask { lanes }
import ./matcher
import ./rules { Match, Payment }
import ./table { Table }

// `due` is none if no rule fits.
pub data Finding { payment: Payment, due: Match? }

// Returns a finding for each payment, in order.
pub fn findings(table: Table, payments: [Payment]) -> List<Finding> {
  var found = List<Finding>()
  for chunk in payments.chunks(lanes) {
    for lane, due in matcher.match_all(Batch.new(table, chunk)) {
      found.push(Finding { payment: chunk[lane], due })
    }
  }

  found
}
