// How the fee on one row compares with what's due. Sales and refunds are both put in this form, so
// that the same code counts and prints them.
import ./causes { Explanation }
import ./ledger { Reason }

// A refund's amount and due fee are negative.
pub data FeeCheck { amount: Int, charged: Int, status: Status }

pub type Status =
  | correct(Due)
  | wrong(Due, Explanation)
  | unmatched          // No rule fits the sale.
  | unchecked(Reason)  // The refund can't be checked against a sale.

pub data Due { rule: Size, fee: Int }

// Only a wrong fee has an explanation.
pub fn Status.of(due: Due, explanation: Explanation?) -> Status {
  if explanation is some(found) { :wrong(due, found) } else { :correct(due) }
}

pub fn FeeCheck.due(self) -> Due? {
  match @status {
    :correct(due) | :wrong(due, _) => due
    :unmatched | :unchecked(_) => none
  }
}

// This is positive for an overcharge.
pub fn FeeCheck.difference(self) -> Int? { @charged - (try @due()).fee }
