// Finds each payment's rule and fee, a batch at a time.
import ./batch { Batch }
import ./mask { lanes }
import ./money { Centavos, Rate, whole_rate }
import ./plain
import ./price
import ./rules { Match }

// Returns a match for each payment of the batch, or none where no rule fits.
pub fn match_all(batch: Batch) -> List<Match?> {
  claim result.size == batch.payments.size
  claim every lane, payment in batch.payments {
    result[lane] == plain.search(batch.table.rules, payment)
  }

  winners = first_fits(batch)
  var columns = FeeColumns {}
  for lane, winner in winners {
    if winner is some(rule) {
      terms = batch.table.rules[rule].price
      columns.amounts[lane] = batch.payments[lane].amount
      columns.rates[lane] = terms.rate
      columns.minimums[lane] = terms.minimum
      columns.caps[lane] = terms.cap
    }
  }

  fees = columns.fees()
  List.filled_by(winners.size, lane => winners[lane].map(rule => Match { rule, fee: fees[lane] }))
}

// Tests the rules in order, and gives each one the payments that fit it and are still waiting.
simd fn first_fits(batch: Batch) -> List<Size?> {
  claim result.size == batch.payments.size
  claim every lane, payment in batch.payments {
    plain.is_first_fit(batch.table.rules, payment, result[lane])
  }

  var winners: List<Size?> = List.filled(batch.payments.size, none)
  var waiting = batch.present
  for rule in 0..batch.table.rules.size {
    invariant every lane, payment in batch.payments {
      if waiting.has(lane) {
        winners[lane] is none and plain.none_fits(batch.table.rules, rule, payment)
      } else {
        plain.is_first_fit(batch.table.rules, payment, winners[lane])
      }
    }

    won = batch.fitting(rule).intersection(waiting)
    won.fill(edit winners, rule)
    waiting = waiting.without(won)
    if waiting.is_empty() { break }
  }

  winners
}

// Each payment's amount, beside the price of the rule that it got.
type FeeColumns {
  amounts: [Centavos; lanes] = [0; lanes],
  rates: [Rate; lanes] = [0; lanes],
  minimums: [Centavos; lanes] = [0; lanes],
  caps: [Centavos; lanes] = [0; lanes],
}

simd fn FeeColumns.fees(self) -> [Centavos; lanes] {
  claim every lane in 0..lanes {
    result[lane]
      == min(max(price.share(@amounts[lane], @rates[lane]), @minimums[lane]), @caps[lane])
  }

  var fees: [Centavos; lanes] = [0; lanes]
  for lane in 0..lanes {
    share = vector_share(@amounts[lane], @rates[lane])
    fees[lane] = min(max(share, @minimums[lane]), @caps[lane])
  }

  fees
}

// Vectors can't divide 64-bit numbers. So this multiplies by a reciprocal to get a quotient that's
// a little too small, and then divides what's left over, which fits in 32 bits.
inline fn vector_share(amount: Centavos, rate: Rate) -> Int {
  claim result == price.share(amount, rate)

  scaled = amount * rate + whole_rate / 2
  estimate = ((scaled >> 30) * ((1 << 50) / whole_rate)) >> 20
  left_over = u32(scaled - estimate * whole_rate)
  estimate + Int(left_over / whole_rate)
}
