// Counts how each rule was used, to say why some never applied.
import ./batch { Batch }
import ./rules { Condition, Match }

pub data Usage {
  won: Int = 0,  // The payments that got this rule.
  fitted: Int = 0,  // The payments that pass all its conditions, whichever rule they got.
  passed: [Bool; Condition.all.size] = [false; Condition.all.size],  // Whether any passes each one.
}

pub type Idleness =
  | outranked(payments: Int)  // These payments fit the rule, but earlier rules took them all.
  | never_passed(Condition)
  | never_together  // Each condition was met, but no payment met them all.

// Returns none if the rule applied to some payment.
pub fn Usage.idleness(self) -> Idleness? {
  if @won > 0 { return none }
  if @fitted > 0 { return :outranked(@fitted) }
  condition = Condition.all.first_where(each => not @passed[Int(each)]) else return :never_together
  :never_passed(condition)
}

pub fn Usage.merge(edit self, other: Usage) {
  @won += other.won
  @fitted += other.fitted
  for index, was_passed in other.passed { @passed[index] |= was_passed }
}

// Returns a Usage for each rule. `dues` are the matches of all the batches' payments.
pub simd fn count(rule_count: Size, batches: [Batch], dues: [Match?]) -> List<Usage> {
  var usages = List.filled(rule_count, Usage {})
  for due in dues {
    if due is some(Match { rule, .. }) { usages[rule].won += 1 }
  }

  for batch in batches {
    for rule, edit usage in usages {
      usage.fitted += batch.fitting(rule).count()
      for condition in Condition.all {
        if not usage.passed[Int(condition)] {
          usage.passed[Int(condition)] = not batch.passing(rule, condition).is_empty()
        }
      }
    }
  }

  usages
}
