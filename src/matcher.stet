// Finds each payment's rule and fee, a batch at a time. Each rule is tested as a mask over all the
// batch's payments, and takes those that it fits and that are still waiting.
import ./columns { Columns }
import ./comparison { Comparison }
import ./mask { Lane, Mask, lanes }
import ./money { Centavos, Rate, whole_rate }
import ./plain
import ./plan { Group }
import ./price { Price }
import ./rules { Condition, Match }
import ./table { Owner, Table, shared }
import ./usage { Tally }

// One core's working memory, with its answers for the latest batch.
pub type Matcher {
  pub readonly table: read Table,

  // An unmatched payment has the number of rules as its rule, and no fee.
  pub readonly rules: [u32; lanes] = [0; lanes],
  pub readonly fees: [Centavos; lanes] = [0; lanes],
  pub readonly owners: [Owner; lanes] = [0; lanes],

  // How the rules were used, in all the batches so far.
  pub readonly tally: Tally,

  pub readonly dates: Comparison = Comparison.new(),
  pub readonly cards: Comparison = Comparison.new(),
  pub readonly amounts: Comparison = Comparison.new(),
  pub readonly counts: Comparison = Comparison.new(),

  // The payments of each shape and each owner, and those that got the rule in each slot.
  of_shape: List<Mask>,
  of_owner: List<Mask>,
  of_slot: List<Mask>,

  has_owner: List<Bool>,
  chosen_groups: List<u32>,
  prices: PriceColumns = PriceColumns {},
}

pub fn Matcher.new(table: Table) -> Matcher {
  plan = table.plan
  Matcher {
    table,
    tally: Tally.new(table),
    of_shape: List.filled(plan.shapes.size, mask.empty()),
    of_owner: List.filled(table.rules_by_owner.size, mask.empty()),
    of_slot: List.filled(1 << plan.slot_bits, mask.empty()),
    has_owner: List.filled(table.rules_by_owner.size, false),
    chosen_groups: List.filled(plan.groups.size, 0),
  }
}

// The payment's rule and fee, or none if no rule fits.
pub inline fn Matcher.due(self, lane: Lane) -> Match? {
  if @rules[lane] < @table.rules.size {
    Match { rule: @rules[lane], fee: @fees[lane] }
  } else {
    none
  }
}

pub fn Matcher.match_all(edit self, batch: Columns) {
  // Every payment gets the rule and the fee that the plain search gives, or none if that does.
  tested claim every lane in 0..batch.size {
    @due(lane) == plain.search(@table.rules, batch.payment(lane))
  }

  // A rule never applies outside its dates.
  tested claim every lane in 0..batch.size {
    if @due(lane) is some(due) {
      @table.rules[due.rule].dates.low <= batch.days[lane] <= @table.rules[due.rule].dates.high
    }
  }

  // A payment is only unmatched if no rule fits it.
  tested claim every lane in 0..batch.size {
    if @due(lane) is none {
      every rule in @table.rules { not plain.fits(rule, batch.payment(lane)) }
    }
  }

  @compare(batch)
  @sort_by_owner(batch)
  @first_fits(batch)
  @read_slots()
  @price(batch)
}

simd fn Matcher.compare(edit self, batch: Columns) {
  @dates.compare(batch.days, batch.size, @table.axis(:date).cuts)
  @cards.compare(batch.cards, batch.size, @table.axis(:card).cuts)
  @amounts.compare(batch.amounts, batch.size, @table.axis(:amount).cuts)
  @counts.compare(batch.counts, batch.size, @table.axis(:installments).cuts)
  @dates.mark_bands(edit @tally.seen[Int(Condition.date)])
  @cards.mark_bands(edit @tally.seen[Int(Condition.card)])
  @amounts.mark_bands(edit @tally.seen[Int(Condition.amount)])
  @counts.mark_bands(edit @tally.seen[Int(Condition.installments)])
  for at, shape in @table.plan.shapes {
    @of_shape[at] = @cards.within(shape.cards)
      .intersection(@amounts.within(shape.amounts))
      .intersection(@counts.within(shape.installments))
  }
}

simd fn Matcher.sort_by_owner(edit self, batch: Columns) {
  count = @of_owner.size
  edit of_owner = @of_owner[..count]
  edit has_owner = @has_owner[..count]
  edit seen = @tally.seen[Int(Condition.merchant)][..count]

  // Clearing only what the last batch set is quicker if there are many merchants.
  for lane, owner in @owners {
    of_owner[owner].clear_around(lane)
    has_owner[owner] = false
  }

  table = @table
  for lane in 0..batch.size {
    @owners[lane] = table.owner_of_merchant(batch.merchants[lane])
  }

  for lane in 0..batch.size {
    owner = @owners[lane]
    of_owner[owner].add(lane)
    (has_owner[owner], seen[owner]) = (true, true)
  }

  @has_owner[shared] = true
}

// Tests the rules in order, and gives each one the payments that fit it and are still waiting.
simd fn Matcher.first_fits(edit self, batch: Columns) {
  var count: Size = 0
  for at, group in @table.plan.groups {
    @chosen_groups[count] = u32(at)
    count += Int(@has_owner[group.owner] & @dates.meets(group.dates))
  }

  of_shape = @of_shape[..]
  edit of_slot = @of_slot[..]
  var waiting = mask.first_lanes(batch.size)
  for at in @chosen_groups[..count] {
    group = @table.plan.groups[at]
    merchants = if group.owner == shared {
      from_any_of(group, batch)
    } else {
      @of_owner[group.owner]
    }

    in_group = merchants.intersection(@dates.within(group.dates))
    for member in group.members {
      fitting = in_group.intersection(of_shape[member.shape])
      of_slot[member.slot] = of_slot[member.slot].union(fitting.intersection(waiting))
      taken = fitting.without(waiting)
      if not taken.is_empty() { @tally.outranked[member.rule] += taken.count() }
      waiting = waiting.without(fitting)
    }
  }
}

inline fn from_any_of(group: Group, batch: Columns) -> Mask {
  (low, high) = (group.merchants.low, group.merchants.high)
  if group.merchants == Condition.merchant.open_range() { return mask.first_lanes(lanes) }
  mask.of_lanes(lane => (low <= batch.merchants[lane]) & (batch.merchants[lane] <= high))
}

// Leaves each payment's slot in `rules`, and empties the slots' masks. It finds a bit of all the
// payments' slots at a time, by folding the upper half of the masks onto the lower.
simd fn Matcher.read_slots(edit self) {
  @rules = [0; lanes]
  for bit in reverse 0..@table.plan.slot_bits {
    half = 1 << bit
    var upper = mask.empty()
    for slot in 0..half {
      upper = upper.union(@of_slot[half + slot])
      @of_slot[slot] = @of_slot[slot].union(@of_slot[half + slot])
      @of_slot[half + slot] = mask.empty()
    }

    upper.add_to(edit @rules, u32(half))
  }
}

fn Matcher.price(edit self, batch: Columns) {
  plan = @table.plan
  edit won = @tally.won[..plan.prices.size]
  for lane in 0..batch.size {
    rule = plan.rule_in(@rules[lane], @owners[lane])
    @rules[lane] = rule
    won[rule] += 1
    @prices.set(lane, plan.prices[rule])
  }

  @prices.apply(batch.amounts, edit @fees)
}

// The price of the rule that each payment got.
type PriceColumns {
  rates: [Rate; lanes] = [0; lanes],
  minimums: [Centavos; lanes] = [0; lanes],
  caps: [Centavos; lanes] = [0; lanes],
}

inline fn PriceColumns.set(edit self, lane: Lane, terms: Price) {
  (@rates[lane], @minimums[lane], @caps[lane]) = (terms.rate, terms.minimum, terms.cap)
}

simd fn PriceColumns.apply(self, amounts: [Centavos; lanes], edit fees: [Centavos; lanes]) {
  claim every lane in 0..lanes {
    fees[lane] == min(max(price.share(amounts[lane], @rates[lane]), @minimums[lane]), @caps[lane])
  }

  for lane in 0..lanes {
    share = vector_share(amounts[lane], @rates[lane])
    fees[lane] = min(max(share, @minimums[lane]), @caps[lane])
  }
}

// Vectors can't divide 64-bit numbers. So this multiplies by a reciprocal to get a quotient that's
// a little too small, and then divides what's left over, which fits in 32 bits.
inline fn vector_share(amount: Centavos, rate: Rate) -> Int {
  claim result == price.share(amount, rate)

  scaled = amount * rate + whole_rate / 2
  estimate = ((scaled >> 30) * ((1 << 50) / whole_rate)) >> 20
  left_over = u32(scaled - estimate * whole_rate)
  estimate + Int(left_over / whole_rate)
}
