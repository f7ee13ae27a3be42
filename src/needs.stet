// Finds the values that would get a payment a rule that it missed by one condition.
//
// The rule's own range isn't the answer, since the rules above it may take any parts of that.
import ./batch { Batch }
import ./mask { Lane, Mask, lanes }
import ./rules { Condition, Payment, Range }
import ./table { Table }

// For each payment, the unbroken run of values that get it the rule that it wants, or none if no
// value does. Of several runs it's the nearest. There's never a tie, since the payment has to fail
// this condition of the rule, and so all the runs are on one side of it.
pub fn nearest_runs(
  table: Table,
  payments: [Payment],
  wanted: [Size],
  condition: Condition,
) -> List<Range?> {
  require wanted.size == payments.size

  var runs = List<Range?>()
  while runs.size < payments.size {
    batch = Batch.new(table, payments[runs.size..].first_items(lanes))
    offers = offers_to(batch, condition)
    for lane, payment in batch.payments {
      rule = wanted[runs.size]
      range = table.rules[rule].range(condition)
      runs.push(nearest_gap(range, taken_above(offers, rule, lane), payment.value(condition)))
    }
  }

  runs
}

// A rule that would fit these payments, if they had a value in this range.
data Offer { rule: Size, range: Range, payments: Mask }

// This leaves out the rules that no payment of the batch could fit, which is most of a large table.
simd fn offers_to(batch: Batch, condition: Condition) -> List<Offer> {
  var offers = List<Offer>()
  for rule in 0..batch.table.rules.size {
    payments = batch.passing_all_but(rule, condition)
    if payments.is_empty() { continue }

    offers.push(Offer { rule, range: batch.table.rules[rule].range(condition), payments })
  }

  offers
}

// The ranges in which a rule above this one would take the payment.
fn taken_above(offers: [Offer], rule: Size, lane: Lane) -> List<Range> {
  var taken = List<Range>()
  for offer in offers {
    if offer.rule < rule and offer.payments.contains(lane) { taken.push(offer.range) }
  }

  taken
}

// A *gap* is a whole run of the range's values that aren't taken.
fn nearest_gap(range: Range, taken: [Range], own: Int) -> Range? {
  require not range.has(own)

  if own < range.low { return lowest_gap(range, taken) }
  mirrored(try lowest_gap(mirrored(range), taken.map(mirrored)))
}

fn mirrored(range: Range) -> Range { Range { low: -range.high, high: -range.low } }

fn lowest_gap(range: Range, taken: [Range]) -> Range? {
  var low = range.low
  for other in taken.sorted_by(each => each.low) {
    if other.low > low { return Range { low, high: min(other.low - 1, range.high) } }
    if other.high >= range.high { return none }
    low = max(low, other.high + 1)
  }

  Range { low, high: range.high }
}
