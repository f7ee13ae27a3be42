// Some of the table's rules, arranged for finding those that give a certain fee.
//
// A vector compares 32 prices at once, by 16 bits of each of their parts. That lets a few wrong
// ones through, so each that passes is then priced in full.
import masks
import ./money { Centavos, whole_rate }
import ./price { Price }

const width = 32

// With this many of its low bits dropped, a rate fits in 16.
const rate_shift = 4

type Row {
  rates: [u16; width] = [0; width],
  minimums: [u16; width] = [0; width],
  caps: [u16; width] = [0; width],
  rules: [u32; width] = [0; width],
  present: u32 = 0,
}

pub type Shelf { rows: List<Row> }

// `prices` has the price of every rule in the table.
pub fn Shelf.new(rules: [Size], prices: [Price]) -> Shelf {
  var rows = List.filled(rules.size.ceil_div(width), Row {})
  for index, rule in rules {
    edit row = rows[index / width]
    at = index % width
    row.rates[at] = u16(prices[rule].rate >> rate_shift)
    row.minimums[at] = u16.wrap(prices[rule].minimum)
    row.caps[at] = u16.wrap(prices[rule].cap)
    row.rules[at] = u32(rule)
    row.present |= u32(1) << at
  }

  Shelf { rows }
}

// A fee on an amount, with bounds on the rates that give it when no minimum or cap applies.
pub type Wanted { amount: Centavos, fee: Centavos, lowest_rate: u16, highest_rate: u16 }

pub fn Wanted.new(amount: Centavos, fee: Centavos) -> Wanted {
  if amount == 0 {
    return Wanted { amount, fee, lowest_rate: 0, highest_rate: u16.max_value() }
  }

  lowest = (fee * whole_rate - whole_rate / 2) / amount
  highest = (fee * whole_rate + whole_rate / 2) / amount
  Wanted {
    amount,
    fee,
    lowest_rate: u16(lowest.clamp(0, whole_rate) >> rate_shift),
    highest_rate: u16(highest.clamp(0, whole_rate) >> rate_shift),
  }
}

// Visits each rule whose price gives the wanted fee, in order.
pub inline fn Shelf.each_rule_with(self, wanted: Wanted, prices: [Price], visit: fn(Size)) {
  (fee, lowest, highest) = (u16.wrap(wanted.fee), wanted.lowest_rate, wanted.highest_rate)
  for row in @rows {
    high_enough = masks.bitmask_x32(at => (row.rates[at] >= lowest) | (row.minimums[at] == fee))
    low_enough = masks.bitmask_x32(at => (row.rates[at] <= highest) | (row.caps[at] == fee))
    var left = u64(high_enough & low_enough & row.present)
    while left != 0 {
      rule = row.rules[masks.first_set_bit(left)]
      if prices[rule].fee(wanted.amount) == wanted.fee { visit(rule) }
      left = masks.clear_first_set_bit(left)
    }
  }
}
