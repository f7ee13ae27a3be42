// Finds the values that would get a payment a rule that it missed by one condition.
//
// The rule's own range isn't the answer, since the rules above it may take any parts of that.
import ./compared_batch { ComparedBatch }
import ./mask { Lane, Mask, lanes }
import ./plain
import ./rules { Condition, Payment, Range, Rule }
import ./table { Table }

// For each payment, the unbroken run of values that get it the rule that it wants, or none if no
// value does. Of several runs it's the nearest. There's never a tie, since the payment has to fail
// this condition of the rule, and so all the runs are on one side of it.
pub fn nearest_runs(
  table: Table,
  payments: [Payment],
  wanted: [Size],
  condition: Condition,
) -> List<Range?> {
  require wanted.size == payments.size
  require every index, payment in payments {
    table.rules[wanted[index]].passes_all_but(condition, payment)
  }

  claim result.size == payments.size
  claim every index, run in result {
    is_nearest_run(table.rules, payments[index], condition, wanted[index], run)
  }

  var runs = List<Range?>()
  while runs.size < payments.size {
    invariant runs.size <= payments.size and every index, run in runs {
      is_nearest_run(table.rules, payments[index], condition, wanted[index], run)
    }

    spec start = runs.size
    compared = ComparedBatch.new(table, payments[runs.size..].first_items(lanes))
    offers = offers_to(compared, condition)
    for lane, payment in compared.payments {
      invariant runs.size == start + lane
      invariant every index, run in runs {
        is_nearest_run(table.rules, payments[index], condition, wanted[index], run)
      }

      rule = wanted[runs.size]
      range = table.rules[rule].range(condition)
      runs.push(nearest_gap(range, taken_above(offers, rule, lane), payment.value(condition)))
    }
  }

  runs
}

// Moves the payment to each value that it could have, and asks the plain search what it gets.
spec fn is_nearest_run(
  rules: [Rule],
  payment: Payment,
  condition: Condition,
  rule: Size,
  found: Range?,
) -> Bool {
  every value in condition.lowest..=condition.highest {
    gets_rule = plain.is_first_fit(rules, plain.moved(payment, condition, value), rule)
    is_right_about(found, payment.value(condition), value, gets_rule)
  }
}

// Every value of the run gets the rule. None does that's just outside it, or is as near to the
// payment's own. If there's no run, none does at all.
spec fn is_right_about(found: Range?, own: Int, value: Int, gets_rule: Bool) -> Bool {
  run = found else return not gets_rule
  if run.low <= value <= run.high { return gets_rule }

  is_just_outside = value == run.low - 1 or value == run.high + 1
  is_as_near = (value - own).abs() <= min((run.low - own).abs(), (run.high - own).abs())
  if is_just_outside or is_as_near { not gets_rule } else { true }
}

// A rule that would fit these payments, if they had a value in this range.
data Offer { rule: Size, range: Range, payments: Mask }

// This leaves out the rules that no payment of the batch could fit, which is most of a large table.
simd fn offers_to(compared: ComparedBatch, condition: Condition) -> List<Offer> {
  claim are_offers(result, compared, condition, compared.table.rules.size)

  var offers = List<Offer>()
  for rule in 0..compared.table.rules.size {
    payments = compared.passing_all_but(rule, condition)
    if payments.is_empty() { continue }

    offers.push(Offer { rule, range: compared.table.rules[rule].range(condition), payments })
  }

  offers
}

// Whether each offer is true, and none is missing for the first `count` rules.
spec fn are_offers(
  offers: [Offer],
  compared: ComparedBatch,
  condition: Condition,
  count: Int,
) -> Bool {
  rules = compared.table.rules
  are_true = every offer in offers {
    offer.rule < rules.size
      and offer.range == rules[offer.rule].range(condition)
      and every lane, payment in compared.payments {
        offer.payments.has(lane) == rules[offer.rule].passes_all_but(condition, payment)
      }
  }

  are_true and every index, rule in rules {
    every payment in compared.payments {
      if index < count and rule.passes_all_but(condition, payment) {
        any offer in offers { offer.rule == index }
      }
    }
  }
}

// The ranges in which a rule above this one would take the payment.
fn taken_above(offers: [Offer], rule: Size, lane: Lane) -> List<Range> {
  claim every offer in offers {
    if offer.rule < rule and offer.payments.has(lane) { result.has(offer.range) }
  }

  claim every range in result {
    any offer in offers {
      offer.rule < rule and offer.payments.has(lane) and offer.range == range
    }
  }

  var taken = List<Range>()
  for offer in offers {
    if offer.rule < rule and offer.payments.contains(lane) { taken.push(offer.range) }
  }

  taken
}

spec fn is_free(range: Range, taken: [Range], value: Int) -> Bool {
  range.low <= value <= range.high
    and every other in taken { not (other.low <= value <= other.high) }
}

// A *gap* is a whole run of the range's values that aren't taken.
fn nearest_gap(range: Range, taken: [Range], own: Int) -> Range? {
  require not range.has(own)
  claim every value: Int {
    is_right_about(result, own, value, is_free(range, taken, value))
  }

  if own < range.low { return lowest_gap(range, taken) }
  prove every value: Int {
    is_free(range, taken, value) == is_free(mirrored(range), taken.map(mirrored), -value)
  }

  mirrored(try lowest_gap(mirrored(range), taken.map(mirrored)))
}

fn mirrored(range: Range) -> Range { Range { low: -range.high, high: -range.low } }

fn lowest_gap(range: Range, taken: [Range]) -> Range? {
  claim every value: Int {
    match result {
      some(gap) => if value <= gap.high + 1 {
        is_free(range, taken, value) == (gap.low <= value <= gap.high)
      }
      none => not is_free(range, taken, value)
    }
  }

  var low = range.low
  sorted = taken.sorted_by(each => each.low)
  for at, other in sorted {
    invariant range.low <= low <= range.high
    invariant every earlier in sorted[..at] { earlier.high < low }
    invariant every value: Int {
      if value < low { not is_free(range, taken, value) }
    }

    if other.low > low { return Range { low, high: min(other.low - 1, range.high) } }
    if other.high >= range.high { return none }
    low = max(low, other.high + 1)
  }

  Range { low, high: range.high }
}
