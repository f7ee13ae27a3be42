// Counts how each rule was used, to say why some never applied.
import ./rules { Condition }
import ./table { Table }

pub data Usage {
  won: Int = 0,  // The payments that got this rule.
  fitted: Int = 0,  // The payments that pass all its conditions, whichever rule they got.
  passed: [Bool; Condition.all.size] = [false; Condition.all.size],  // Whether any passes each one.
}

pub type Idleness =
  | outranked(payments: Int)  // These payments fit the rule, but earlier rules took them all.
  | never_passed(Condition)
  | never_together  // Each condition was met, but no payment met them all.

// Returns none if the rule applied to some payment.
pub fn Usage.idleness(self) -> Idleness? {
  if @won > 0 { return none }
  if @fitted > 0 { return :outranked(@fitted) }
  condition = Condition.all.first_where(each => not @passed[Int(each)]) else return :never_together
  :never_passed(condition)
}

// What the matcher counts as it goes.
pub data Tally {
  won: List<Int>,        // The payments that got each rule, and then those that got none.
  outranked: List<Int>,  // The payments that fit each rule, and got an earlier one.

  // For each condition and each of its cuts, whether a payment was in the band that the cut ends.
  seen: List<List<Bool>>,
}

pub fn Tally.new(table: Table) -> Tally {
  Tally {
    won: List.filled(table.rules.size + 1, 0),
    outranked: List.filled(table.rules.size, 0),
    seen: Condition.all.map(condition => List.filled(table.axis(condition).cuts.size + 1, false)),
  }
}

pub fn Tally.merge(edit self, other: Tally) {
  for rule, count in other.won { @won[rule] += count }
  for rule, count in other.outranked { @outranked[rule] += count }
  for condition, bands in other.seen {
    for band, was_seen in bands { @seen[condition][band] |= was_seen }
  }
}

pub fn Tally.usages(self, table: Table) -> List<Usage> {
  List.filled_by(table.rules.size, rule => {
    var usage = Usage { won: @won[rule], fitted: @won[rule] + @outranked[rule] }
    for at, condition in Condition.all {
      span = table.axis(condition).spans[rule]
      usage.passed[at] = @seen[at][span.first + 1..span.end + 1].has(true)
    }

    usage
  })
}
