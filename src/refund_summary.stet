// Everything that the report says about refunds.
import ./fee_summary { FeeSummary }
import ./ledger { Reason }
import ./pairing { Verdict }
import ./period { Period }
import ./refund { Refund }

// `at` is a position in `all`.
pub data UncheckedRefund { at: Size, reason: Reason }

pub data RefundSummary {
  all: List<Refund> = [],  // In file order, with those outside the period.
  fees: FeeSummary<Size>,  // A row is a position in `all`.
  unchecked: List<UncheckedRefund> = [],
}

// Each group keeps its `top` largest refunds.
pub fn RefundSummary.empty(top: Size) -> RefundSummary {
  RefundSummary { fees: FeeSummary.empty<Size>(top) }
}

// Counts each of the period's refunds under its verdict. There's one for each refund in `all`.
pub fn RefundSummary.add_verdicts(edit self, verdicts: [Verdict], period: Period) {
  require verdicts.size == @all.size

  // The totals count each refund that's dated in the period once, and no other.
  claim @fees.count() == old @fees.count() + @all.count(each => period.has(each.as_sale.day))

  for at, verdict in verdicts {
    if not period.has(@all[at].as_sale.day) { continue }

    @fees.add(verdict.fee_check(@all[at]), () => at)
    if verdict.outcome is :unchecked(reason) { @unchecked.push(UncheckedRefund { at, reason }) }
  }
}
