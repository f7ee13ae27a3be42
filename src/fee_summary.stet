// Adds up the fees on one kind of row, either sales or refunds, and groups the wrong ones by cause.
import ./causes { Cause }
import ./fee_check { Due, FeeCheck }
import ./ranking { Ranking }

pub data Totals { count: Int = 0, amount: i128 = 0, charged: i128 = 0, due: i128 = 0 }

pub fn Totals.merge(edit self, other: Totals) {
  @count += other.count
  @amount += other.amount
  @charged += other.charged
  @due += other.due
}

// `row` is whatever the report needs to show the row's own cells.
pub data WrongFee<Row> { row: Row, charged: Int, due: Due, rule_used: Size? }

// Overcharges and undercharges are kept apart, so that neither can hide the other.
pub data FeeSummary<Row> {
  correct: Totals = Totals {},
  overcharged: Totals = Totals {},
  undercharged: Totals = Totals {},
  without_due: Totals = Totals {},             // Unmatched sales, or unchecked refunds.
  overcharges: List<Ranking<WrongFee<Row>>>,   // One for each Cause.
  undercharges: List<Ranking<WrongFee<Row>>>,  // One for each Cause.
}

// Each group keeps its `top` largest differences.
pub fn FeeSummary.empty<Row: Copy>(top: Size) -> FeeSummary<Row> {
  groups = List.filled(Cause.all.size, Ranking.new<WrongFee<Row>>(top))
  FeeSummary { overcharges: groups, undercharges: groups }
}

// `make_row` is only called if the fee is wrong, and may be among its group's largest.
pub fn FeeSummary.add(edit self, check: FeeCheck, make_row: fn() -> Row) {
  claim @count() == old @count() + 1

  charged = check.charged
  own = Totals { count: 1, amount: check.amount, charged, due: check.due()?.fee else 0 }
  match check.status {
    :correct(_) => @correct.merge(own)
    :unmatched | :unchecked(_) => @without_due.merge(own)
    :wrong(due, explanation) => {
      is_over = charged > due.fee
      edit totals = if is_over { @overcharged } else { @undercharged }
      totals.merge(own)

      edit groups = if is_over { @overcharges } else { @undercharges }
      groups[Int(explanation.cause)].add((charged - due.fee).abs(), () => WrongFee {
        row: make_row(),
        charged,
        due,
        rule_used: explanation.rule_used,
      })
    }
  }
}

// Adds the summary of the rows that come after these.
pub fn FeeSummary.merge(edit self, take later: FeeSummary<Row>) {
  @correct.merge(later.correct)
  @overcharged.merge(later.overcharged)
  @undercharged.merge(later.undercharged)
  @without_due.merge(later.without_due)
  for index, group in take later.overcharges { @overcharges[index].merge(group) }
  for index, group in take later.undercharges { @undercharges[index].merge(group) }
}

// How many rows have been counted.
pub fn FeeSummary.count(self) -> Int {
  @correct.count + @overcharged.count + @undercharged.count + @without_due.count
}

// Whether each of them has a fee that's due, and was charged just that.
pub fn FeeSummary.is_clean(self) -> Bool { @correct.count == @count() }
