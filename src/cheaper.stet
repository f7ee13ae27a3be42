// Says what a cheaper rate is, and has the slow search that finder.stet falls back on when there
// are no shortlists. The code calls a cheaper rate a *near miss*, since the payment missed that
// rule by just one thing.
//
// It isn't enough that a rule fails only one condition, since an earlier rule might still take the
// payment once that condition was met. So this search goes through the whole table with every value
// that the condition could have had.
part proofs/cheaper

import ./compared_batch { ComparedBatch }
import ./mask { Mask }
import ./money { Centavos }
import ./plain
import ./price
import ./rules { Condition, Match, Payment, Rule }
import ./table { Table }

// What keeps a payment from a cheaper rule: one of its conditions, or a dearer rule above it.
pub table Obstacle | condition: Condition? | heading: Str {
  installments     | :installments         | "With another number of installments"
  amount           | :amount               | "With another amount"
  date             | :date                 | "On another date"
  card             | :card                 | "With another card type"
  merchant         | :merchant             | "At another merchant"
  order            | none                  | "With the rules in another order"
}

// Whether only this obstacle keeps the payment from a rule. For a condition, the rule doesn't fit,
// and some other value would make it the first that does. For the order, it fits as it is.
pub spec fn is_one_step(rules: [Rule], payment: Payment, obstacle: Obstacle, rule: Int) -> Bool {
  opaque

  claim if result { 0 <= rule < rules.size }

  if rule < 0 or rule >= rules.size { return false }
  condition = obstacle.condition else return plain.fits(rules[rule], payment)
  not plain.fits(rules[rule], payment)
    and any value: Int { plain.would_get(rules, payment, condition, value, rule) }
}

// Whoever follows the advice gets the rule: the plain search gives it to a payment that differs in
// just that one thing. A rule from a file is always within limits.
pub proof fn step_can_be_taken(rules: [Rule], payment: Payment, obstacle: Obstacle, rule: Size) {
  require is_one_step(rules, payment, obstacle, rule), rules[rule].is_within_limits()
  claim if obstacle.condition is some(condition) {
    any value in condition.lowest..=condition.highest {
      plain.search(rules, plain.moved(payment, condition, value))?.rule == rule
    }
  }
}

// Whether this is the cheapest rule that's one step from the payment, with its real fee, or is none
// because no such rule costs less than `due`.
pub spec fn is_cheapest_step(
  rules: [Rule],
  payment: Payment,
  obstacle: Obstacle,
  due: Int,
  miss: Match?,
) -> Bool {
  is_real = if miss is some(found) {
    is_one_step(rules, payment, obstacle, found.rule)
      and found.fee == rules[found.rule].price.fee(payment.amount)
      and found.fee < due
  } else {
    true
  }

  is_real and every at, rule in rules {
    if is_one_step(rules, payment, obstacle, at) {
      rule.price.fee(payment.amount) >= (miss?.fee else due)
    }
  }
}

// For each payment of the batch, returns the cheapest rule that only this obstacle keeps it from,
// with the fee that the payment would have at that rule's price. `dues` are the payments' matches.
pub fn near_misses(compared: ComparedBatch, dues: [Match?], obstacle: Obstacle) -> List<Match?> {
  require dues.size == compared.payments.size
  claim are_cheaper(compared, dues, result)
  claim every lane, payment in compared.payments {
    is_cheapest_step(compared.table.rules, payment, obstacle, dues[lane]?.fee else 0, result[lane])
  }

  candidates = match obstacle.condition {
    some(condition) => within_reach(compared, condition)
    none => compared.fitting_each()
  }

  prove every rule, lanes in candidates {
    every lane, payment in compared.payments {
      lanes.has(lane) == is_one_step(compared.table.rules, payment, obstacle, rule)
    }
  } by {
    step_is_to_a_band(compared.table, payment, obstacle, rule)
  }

  cheapest(compared, dues, candidates)
}

// Whether each miss has its rule's real fee, and that's less than the fee that's due.
pub spec fn are_cheaper(compared: ComparedBatch, dues: [Match?], misses: [Match?]) -> Bool {
  misses.size == dues.size == compared.payments.size and every lane, payment in compared.payments {
    if misses[lane] is some(miss) {
      miss.rule < compared.table.rules.size
        and miss.fee == compared.table.rules[miss.rule].price.fee(payment.amount)
        and dues[lane] is some(due)
        and miss.fee < due.fee
    }
  }
}

// For each rule, the payments that fail this condition, and would get the rule if they had some
// other value for it. No rule can tell apart the values between two neighboring cuts, which make a
// *band*, so trying each band is as good as trying each value.
simd fn within_reach(compared: ComparedBatch, condition: Condition) -> List<Mask> {
  claim result.size == compared.table.rules.size
  claim every rule, payments in result {
    every lane, payment in compared.payments {
      payments.has(lane) == wins_a_band(compared.table, payment, condition, rule)
    }
  }

  axis = compared.table.axis(condition)

  // For each band, the payments that an earlier rule would take if they were moved into it.
  var taken = List.filled(axis.cuts.size, mask.empty())
  var reached = List.filled(axis.spans.size, mask.empty())
  for rule, span in axis.spans {
    invariant every band, payments in taken {
      every lane, payment in compared.payments {
        payments.has(lane) == is_taken(compared.table, payment, condition, band, rule)
      }
    }

    invariant every each, payments in reached {
      every lane, payment in compared.payments {
        payments.has(lane)
          == (each < rule and wins_a_band(compared.table, payment, condition, each))
      }
    }

    others_pass = compared.passing_all_but(rule, condition)
    if others_pass.is_empty() { continue }

    var always_taken = others_pass
    spec before = taken
    for at, edit payments in taken[span.first..span.end] {
      invariant every lane in 0..compared.payments.size {
        always_taken.has(lane)
          == (others_pass.has(lane)
            and every band in span.first..span.first + at { before[band].has(lane) })
      }

      invariant every band in 0..before.size {
        every lane in 0..compared.payments.size {
          taken[band].has(lane)
            == (before[band].has(lane)
              or (span.first <= band < span.first + at and others_pass.has(lane)))
        }
      }

      always_taken = always_taken.intersection(payments)
      payments = payments.union(others_pass)
    }

    reached[rule] = others_pass.without(always_taken).without(compared.passing(rule, condition))
  }

  reached
}

// Gives each payment the cheapest rule whose mask has it, if that's cheaper than what's due.
simd fn cheapest(compared: ComparedBatch, dues: [Match?], candidates: [Mask]) -> List<Match?> {
  require dues.size == compared.payments.size
  proved require candidates.size == compared.table.rules.size
  claim are_cheaper(compared, dues, result)
  claim every lane, payment in compared.payments {
    (result[lane] is not some(miss) or candidates[miss.rule].has(lane))
      and every at, rule in compared.table.rules {
        if candidates[at].has(lane) {
          rule.price.fee(payment.amount) >= (result[lane]?.fee else (dues[lane]?.fee else 0))
        }
      }
  }

  var best: List<Match?> = List.filled(dues.size, none)

  // An unmatched payment has no fee to beat, and no fee is below 0.
  var to_beat = dues.map(due => due?.fee else 0)

  // Among rules with the same minimum and cap, a higher percentage is never cheaper. So a payment's
  // fee is only worked out for the first of those that has it, however many merchants have rules.
  proof unfold table.are_families(compared.table.price_families, compared.table.rules)
  for done, family in compared.table.price_families {
    invariant are_best_so_far(compared, dues, candidates, best, to_beat)
    invariant every earlier in compared.table.price_families[..done] {
      every rule in earlier { is_beaten(compared, candidates, to_beat, rule) }
    }

    spec before = to_beat
    var offered = mask.empty()
    for at, rule in family {
      invariant are_best_so_far(compared, dues, candidates, best, to_beat)
      invariant every lane, fee in to_beat { fee <= before[lane] }
      invariant every earlier in family[..at] { is_beaten(compared, candidates, to_beat, earlier) }
      invariant every lane, payment in compared.payments {
        if offered.has(lane) {
          at > 0 and to_beat[lane] <= compared.table.rules[family[at - 1]].price.fee(payment.amount)
        }
      }

      terms = compared.table.rules[rule].price
      prove every lane, payment in compared.payments {
        if offered.has(lane) { to_beat[lane] <= terms.fee(payment.amount) }
      } by {
        if at > 0 {
          price.less_is_never_dearer(
            payment.amount,
            compared.table.rules[family[at - 1]].price.rate,
            payment.amount,
            terms.rate,
          )
        }
      }

      spec earlier_fees = to_beat
      for lane in candidates[rule].without(offered).members() {
        invariant are_best_so_far(compared, dues, candidates, best, to_beat)
        invariant every each, payment in compared.payments {
          to_beat[each] <= earlier_fees[each]
            and if _rest.has(each) {
              candidates[rule].has(each)
            } else {
              not candidates[rule].has(each) or to_beat[each] <= terms.fee(payment.amount)
            }
        }

        fee = terms.fee(compared.payments[lane].amount)
        if fee < to_beat[lane] { (best[lane], to_beat[lane]) = (Match { rule, fee }, fee) }
      }

      offered = offered.union(candidates[rule])
    }
  }

  best
}
