// Everything that the report says, gathered a page at a time.
import ./audit { Audit }
import ./causes { Cause }
import ./cheaper { Obstacle }
import ./ranking { Ranking }
import ./rules { Match, Payment }
import ./statement { Page }
import ./table { Table }
import ./usage { Tally }

// A payment that the report shows, with its labels copied out of the page.
pub data Listed { id: Text, card: Text, merchant: Text, payment: Payment }

pub data Discrepancy { listed: Listed, due: Match, rule_used: Size? }
pub data NearMiss { listed: Listed, due: Match, cheaper: Match }

pub data Totals { count: Int = 0, amount: i128 = 0, charged: i128 = 0, due: i128 = 0 }

// Overcharges and undercharges are kept apart, so that neither can hide the other.
pub data Summary {
  correct: Totals = Totals {},
  overcharged: Totals = Totals {},
  undercharged: Totals = Totals {},
  unmatched: Totals = Totals {},
  overcharges: List<Ranking<Discrepancy>>,   // One for each Cause.
  undercharges: List<Ranking<Discrepancy>>,  // One for each Cause.
  near_misses: List<Ranking<NearMiss>>,      // One for each Obstacle.
  tally: Tally,
  unmatched_payments: List<Listed> = [],
}

// Each group keeps its `top` largest payments.
pub fn Summary.empty(table: Table, top: Size) -> Summary {
  Summary {
    overcharges: List.filled(Cause.all.size, Ranking.new<Discrepancy>(top)),
    undercharges: List.filled(Cause.all.size, Ranking.new<Discrepancy>(top)),
    near_misses: List.filled(Obstacle.all.size, Ranking.new<NearMiss>(top)),
    tally: Tally.new(table),
  }
}

pub fn Summary.of_page(table: Table, page: Page, top: Size) -> Summary {
  audit = Audit.new(table, page.payments)
  var summary = Summary { ..Summary.empty(table, top), tally: audit.tally }
  for index in 0..page.payments.size { summary.add_payment(audit, page, index) }
  for obstacle in Obstacle.all { summary.add_near_misses(audit, page, obstacle) }
  summary
}

fn Summary.add_payment(edit self, audit: Audit, page: Page, index: Size) {
  payment = page.payments[index]
  due = audit.dues[index] else {
    @unmatched.add(payment, 0)
    @unmatched_payments.push(listed(page, index))
    return
  }

  explanation = audit.explanation(index) else return @correct.add(payment, due.fee)
  is_over = payment.charged > due.fee
  edit totals = if is_over { @overcharged } else { @undercharged }
  totals.add(payment, due.fee)

  edit groups = if is_over { @overcharges } else { @undercharges }
  groups[Int(explanation.cause)].add((payment.charged - due.fee).abs(), () => Discrepancy {
    listed: listed(page, index),
    due,
    rule_used: explanation.rule_used,
  })
}

fn Summary.add_near_misses(edit self, audit: Audit, page: Page, obstacle: Obstacle) {
  edit group = @near_misses[Int(obstacle)]
  for index, miss in audit.near_misses(obstacle) {
    if miss is some(cheaper) and audit.dues[index] is some(due) {
      group.add(due.fee - cheaper.fee, () => NearMiss { listed: listed(page, index), due, cheaper })
    }
  }
}

fn listed(page: Page, index: Size) -> Listed {
  labels = page.labels(index)
  Listed {
    id: labels.id,
    card: labels.card,
    merchant: labels.merchant,
    payment: page.payments[index],
  }
}

// Adds the summary of the next page.
pub fn Summary.merge(edit self, take later: Summary) {
  @correct.merge(later.correct)
  @overcharged.merge(later.overcharged)
  @undercharged.merge(later.undercharged)
  @unmatched.merge(later.unmatched)
  for index, group in take later.overcharges { @overcharges[index].merge(group) }
  for index, group in take later.undercharges { @undercharges[index].merge(group) }
  for index, group in take later.near_misses { @near_misses[index].merge(group) }
  @tally.merge(later.tally)
  @unmatched_payments.append(take later.unmatched_payments)
}

// Whether every payment has a rule, and was charged that rule's fee.
pub fn Summary.is_clean(self) -> Bool {
  @overcharged.count == 0 and @undercharged.count == 0 and @unmatched.count == 0
}

fn Totals.add(edit self, payment: Payment, due: Int) {
  @merge(Totals { count: 1, amount: payment.amount, charged: payment.charged, due })
}

fn Totals.merge(edit self, other: Totals) {
  @count += other.count
  @amount += other.amount
  @charged += other.charged
  @due += other.due
}
