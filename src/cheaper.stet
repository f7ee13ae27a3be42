// Finds the cheaper rules that a payment missed by just one thing.
//
// It isn't enough that a rule fails only one condition, since an earlier rule might still take the
// payment once that condition was met. So this repeats the search with every value that the
// condition could have had.
import ./batch { Batch }
import ./mask { Mask }
import ./rules { Condition, Match }

// What keeps a payment from a cheaper rule: one of its conditions, or a dearer rule above it.
pub table Obstacle | condition: Condition? | heading: Str {
  installments     | :installments         | "With another number of installments"
  amount           | :amount               | "With another amount"
  date             | :date                 | "On another date"
  card             | :card                 | "With another card type"
  merchant         | :merchant             | "At another merchant"
  order            | none                  | "With the rules in another order"
}

// For each payment of the batch, returns the cheapest rule that only this obstacle keeps it from,
// with the fee that the payment would have at that rule's price. `dues` are the payments' matches.
pub fn near_misses(batch: Batch, dues: [Match?], obstacle: Obstacle) -> List<Match?> {
  require dues.size == batch.payments.size
  claim are_cheaper(batch, dues, result)

  candidates = match obstacle.condition {
    some(condition) => within_reach(batch, condition)
    none => batch.fitting_each()
  }

  cheapest(batch, dues, candidates)
}

// Whether each miss has its rule's real fee, and that's less than the fee that's due.
pub spec fn are_cheaper(batch: Batch, dues: [Match?], misses: [Match?]) -> Bool {
  misses.size == dues.size == batch.payments.size and every lane, payment in batch.payments {
    if misses[lane] is some(miss) {
      miss.rule < batch.table.rules.size
        and miss.fee == batch.table.rules[miss.rule].price.fee(payment.amount)
        and dues[lane] is some(due)
        and miss.fee < due.fee
    }
  }
}

// For each rule, the payments that fail this condition, and would get the rule if they had some
// other value for it. No rule can tell apart the values between two neighboring cuts, which make a
// *band*, so trying each band is as good as trying each value.
simd fn within_reach(batch: Batch, condition: Condition) -> List<Mask> {
  axis = batch.table.axis(condition)

  // For each band, the payments that an earlier rule would take if they were moved into it.
  var taken = List.filled(axis.cuts.size, mask.empty())
  var reached = List.filled(axis.spans.size, mask.empty())
  for rule, span in axis.spans {
    others_pass = batch.passing_all_but(rule, condition)
    if others_pass.is_empty() { continue }

    var always_taken = others_pass
    for edit band in taken[span.first..span.end] {
      always_taken = always_taken.intersection(band)
      band = band.union(others_pass)
    }

    reached[rule] = others_pass.without(always_taken).without(batch.passing(rule, condition))
  }

  reached
}

// Gives each payment the cheapest rule whose mask has it, if that's cheaper than what's due.
simd fn cheapest(batch: Batch, dues: [Match?], candidates: [Mask]) -> List<Match?> {
  require dues.size == batch.payments.size
  claim are_cheaper(batch, dues, result)

  var best: List<Match?> = List.filled(dues.size, none)

  // An unmatched payment has no fee to beat, and no fee is below 0.
  var to_beat = dues.map(due => due?.fee else 0)

  // Among rules with the same minimum and cap, a higher percentage is never cheaper. So a payment's
  // fee is only worked out for the first of those that has it, however many merchants have rules.
  for family in batch.table.price_families {
    invariant every at, due in dues { to_beat[at] <= (due?.fee else 0) }

    var offered = mask.empty()
    for rule in family {
      price = batch.table.rules[rule].price
      candidates[rule].without(offered).each(lane => {
        fee = price.fee(batch.payments[lane].amount)
        if fee < to_beat[lane] { (best[lane], to_beat[lane]) = (Match { rule, fee }, fee) }
      })

      offered = offered.union(candidates[rule])
    }
  }

  best
}
