// A refund, and the likely cause of a wrong fee on one.
import ./causes { Explanation }
import ./ledger { Share }
import ./rules { Match, Payment }

// `as_sale` is its own row without the minus signs.
pub data Refund { id: Text, merchant: Text, sale_id: Text, as_sale: Payment, is_fee_negative: Bool }

pub fn Refund.amount(self) -> Int { -@as_sale.amount }

// The fee on the statement, which is negative if it was given back.
pub fn Refund.charged(self) -> Int {
  if @is_fee_negative { -@as_sale.charged } else { @as_sale.charged }
}

// `as_sale` is what the refund's own row would be due as a sale. Returns none if the fee is right.
pub fn explain(charged: Int, share: Share, as_sale: Match?) -> Explanation? {
  claim (result is none) == (charged + share.of_due == 0)

  difference = share.difference(charged)
  if difference == 0 { return none }
  if charged == 0 { return Explanation { cause: :fee_kept } }
  if charged == -share.of_charged { return Explanation { cause: :share_of_charged } }
  if difference.abs() == 1 { return Explanation { cause: :rounding } }
  if as_sale is some(due) and charged.abs() == due.fee {
    return Explanation { cause: :priced_as_sale, rule_used: due.rule }
  }

  Explanation { cause: :unexplained }
}
