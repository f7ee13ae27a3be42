// Why trying each band finds the rules that are one step away.
part of cheaper

// Whether one of the first `count` rules would take the payment, if it were moved into this band.
pub spec fn is_taken(
  table: Table,
  payment: Payment,
  condition: Condition,
  band: Int,
  count: Int,
) -> Bool {
  any rule, span in table.axis(condition).spans {
    rule < count
      and span.first <= band < span.end
      and table.rules[rule].passes_all_but(condition, payment)
  }
}

// Whether the payment fails just this condition of a rule, and would get that rule in some band.
pub spec fn wins_a_band(table: Table, payment: Payment, condition: Condition, rule: Int) -> Bool {
  span = table.axis(condition).spans.get(rule) else return false
  table.rules[rule].passes_all_but(condition, payment)
    and not table.rules[rule].passes(condition, payment)
    and any band in span.first..span.end { not is_taken(table, payment, condition, band, rule) }
}

pub proof fn step_is_to_a_band(table: Table, payment: Payment, obstacle: Obstacle, rule: Int) {
  require 0 <= rule < table.rules.size
  claim is_one_step(table.rules, payment, obstacle, rule) == match obstacle.condition {
    some(condition) => wins_a_band(table, payment, condition, rule)
    none => plain.fits(table.rules[rule], payment)
  }

  if obstacle.condition is some(condition) {
    axis = table.axis(condition)
    span = axis.spans[rule]
    prove axis.describes(rule, table.rules[rule].range(condition))
    prove every band in span.first..span.end {
      plain.would_get(table.rules, payment, condition, axis.cuts[band], rule)
        == (table.rules[rule].passes_all_but(condition, payment)
          and not is_taken(table, payment, condition, band, rule))
    }

    prove every value: Int {
      if plain.would_get(table.rules, payment, condition, value, rule)
          and not plain.fits(table.rules[rule], payment) {
        wins_a_band(table, payment, condition, rule)
      }
    } by {
      band = axis.band_of(value)
      band_is_like_its_values(table, payment, condition, band, value)
    }
  }
}

proof fn band_is_like_its_values(
  table: Table,
  payment: Payment,
  condition: Condition,
  band: Int,
  value: Int,
) {
  require table.axis(condition).is_in_band(value, band)
  claim every at, rule in table.rules {
    span = table.axis(condition).spans[at]
    plain.would_fit(rule, payment, condition, value)
      == (span.first <= band < span.end and rule.passes_all_but(condition, payment))
  }
}

// Whether each payment's best is a candidate that's cheaper than what's due, and is the fee to
// beat.
spec fn are_best_so_far(
  compared: ComparedBatch,
  dues: [Match?],
  candidates: [Mask],
  best: [Match?],
  to_beat: [Centavos],
) -> Bool {
  are_cheaper(compared, dues, best) and to_beat.size == best.size and every lane, found in best {
    match found {
      some(miss) => to_beat[lane] == miss.fee
        and miss.rule < candidates.size
        and candidates[miss.rule].has(lane)
      none => to_beat[lane] == (dues[lane]?.fee else 0)
    }
  }
}

// Whether a rule is no cheaper than the fee to beat, for any payment that it's a candidate for.
spec fn is_beaten(
  compared: ComparedBatch,
  candidates: [Mask],
  to_beat: [Centavos],
  rule: Int,
) -> Bool {
  0 <= rule < candidates.size == compared.table.rules.size
    and to_beat.size == compared.payments.size
    and every lane, payment in compared.payments {
      if candidates[rule].has(lane) {
        to_beat[lane] <= compared.table.rules[rule].price.fee(payment.amount)
      }
    }
}
