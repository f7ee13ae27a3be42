// Everything that the report says about refunds.
import ./causes { Cause }
import ./ledger { Reason, Share }
import ./pairing { Verdict }
import ./period { Period }
import ./ranking { Ranking }
import ./refund { Refund }
import ./summary { Totals }

// These two have a refund's position in `all`.
pub data WrongRefund { at: Size, share: Share, rule_used: Size? }
pub data UncheckedRefund { at: Size, reason: Reason }

pub data RefundSummary {
  all: List<Refund> = [],  // In file order, with those outside the period.
  correct: Totals = Totals {},
  overcharged: Totals = Totals {},
  undercharged: Totals = Totals {},
  unchecked: Totals = Totals {},
  overcharges: List<Ranking<WrongRefund>>,   // One for each Cause.
  undercharges: List<Ranking<WrongRefund>>,  // One for each Cause.
  unchecked_refunds: List<UncheckedRefund> = [],
}

// Each group keeps its `top` largest refunds.
pub fn RefundSummary.empty(top: Size) -> RefundSummary {
  groups = List.filled(Cause.all.size, Ranking.new<WrongRefund>(top))
  RefundSummary { overcharges: groups, undercharges: groups }
}

// Counts each of the period's refunds under its verdict. There's one for each refund in `all`.
pub fn RefundSummary.add_verdicts(edit self, verdicts: [Verdict], period: Period) {
  require verdicts.size == @all.size

  // The totals count each refund that's dated in the period once, and no other.
  claim @count() == old @count() + @all.count(each => period.has(each.as_sale.day))

  for at, verdict in verdicts {
    if period.has(@all[at].as_sale.day) { @add_verdict(at, verdict) }
  }
}

fn RefundSummary.add_verdict(edit self, at: Size, verdict: Verdict) {
  charged = @all[at].charged()
  var own = Totals { count: 1, amount: @all[at].amount(), charged }
  match verdict.outcome {
    :unchecked(reason) => {
      @unchecked.merge(own)
      @unchecked_refunds.push(UncheckedRefund { at, reason })
    }
    :checked(share) => {
      own.due = share.due()
      explanation = verdict.explanation else return @correct.merge(own)
      difference = share.difference(charged)
      edit totals = if difference > 0 { @overcharged } else { @undercharged }
      totals.merge(own)

      edit groups = if difference > 0 { @overcharges } else { @undercharges }
      groups[Int(explanation.cause)].add(difference.abs(), () => WrongRefund {
        at,
        share,
        rule_used: explanation.rule_used,
      })
    }
  }
}

// How many refunds have been counted.
pub fn RefundSummary.count(self) -> Int {
  @correct.count + @overcharged.count + @undercharged.count + @unchecked.count
}

// Whether each of them was checked, and got back just what it's due.
pub fn RefundSummary.is_clean(self) -> Bool { @correct.count == @count() }
