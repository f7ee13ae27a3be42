// Finds each payment's rule and fee, a batch at a time. Each rule is tested as a mask over all the
// batch's payments, and takes those that it fits and that are still waiting.
part proofs/matcher

import ./batch { Batch }
import ./comparison { Comparison }
import ./mask { Lane, Mask, lanes }
import ./money { Centavos, Rate, whole_rate }
import ./plain
import ./plan { Group }
import ./price { Price }
import ./rules { Condition, Match }
import ./table { Owner, Table, shared }
import ./usage { Tally }

// One core's working memory, with its answers for the latest batch.
pub type Matcher {
  pub readonly table: read Table,

  // An unmatched payment has the number of rules as its rule, and no fee.
  pub readonly rules: [u32; lanes] = [0; lanes],
  pub readonly fees: [Centavos; lanes] = [0; lanes],
  pub readonly owners: [Owner; lanes] = [0; lanes],

  // How the rules were used, in all the batches so far.
  pub readonly tally: Tally,

  pub readonly dates: Comparison = Comparison.new(),
  pub readonly cards: Comparison = Comparison.new(),
  pub readonly amounts: Comparison = Comparison.new(),
  pub readonly counts: Comparison = Comparison.new(),

  // The payments of each shape and each owner, and those that got the rule in each slot.
  of_shape: List<Mask>,
  of_owner: List<Mask>,
  of_slot: List<Mask>,

  has_owner: List<Bool>,
  chosen_groups: List<u32>,
  prices: PriceColumns = PriceColumns {},
}
  claim @of_shape.size == @table.plan.shapes.size
  claim every owner, payments in @of_owner {
    every lane in 0..lanes {
      if payments.has(lane) { @owners[lane] == owner }
    }
  }
  claim @of_slot.size == 1 << @table.plan.slot_bits and are_empty(@of_slot)

pub fn Matcher.new(table: Table) -> Matcher {
  claim identical(result.table, table)

  plan = table.plan
  Matcher {
    table,
    tally: Tally.new(table),
    of_shape: List.filled(plan.shapes.size, mask.empty()),
    of_owner: List.filled(table.rules_by_owner.size, mask.empty()),
    of_slot: List.filled(1 << plan.slot_bits, mask.empty()),
    has_owner: List.filled(table.rules_by_owner.size, false),
    chosen_groups: List.filled(plan.groups.size, 0),
  }
}

// The payment's rule and fee, or none if no rule fits.
pub inline fn Matcher.due(self, lane: Lane) -> Match? {
  if @rules[lane] < @table.rules.size {
    Match { rule: @rules[lane], fee: @fees[lane] }
  } else {
    none
  }
}

pub fn Matcher.match_all(edit self, batch: Batch) {
  // Every payment gets the rule and the fee that the plain search gives, or none if that does.
  claim every lane in 0..batch.size {
    @due(lane) == plain.search(@table.rules, batch.payment(lane))
  }

  // A rule never applies outside its dates.
  claim every lane in 0..batch.size {
    if @due(lane) is some(due) {
      @table.rules[due.rule].dates.low <= batch.days[lane] <= @table.rules[due.rule].dates.high
    }
  }

  // A payment is only unmatched if no rule fits it.
  claim every lane in 0..batch.size {
    if @due(lane) is none {
      every rule in @table.rules { not plain.fits(rule, batch.payment(lane)) }
    }
  }

  claim @has_matched(batch) and identical(@table, old @table)

  @compare(batch)
  @sort_by_owner(batch)
  @first_fits(batch)
  @price(batch)
}

simd fn Matcher.compare(edit self, batch: Batch) {
  claim @has_compared(batch) and are_shapes(@of_shape, @table, batch, @of_shape.size)

  @dates.compare(batch.days, batch.size, @table.axis(:date).cuts)
  @cards.compare(batch.cards, batch.size, @table.axis(:card).cuts)
  @amounts.compare(batch.amounts, batch.size, @table.axis(:amount).cuts)
  @counts.compare(batch.counts, batch.size, @table.axis(:installments).cuts)
  @dates.mark_bands(edit @tally.seen[Int(Condition.date)])
  @cards.mark_bands(edit @tally.seen[Int(Condition.card)])
  @amounts.mark_bands(edit @tally.seen[Int(Condition.amount)])
  @counts.mark_bands(edit @tally.seen[Int(Condition.installments)])
  for at, shape in @table.plan.shapes {
    invariant are_shapes(@of_shape, @table, batch, at)

    proof {
      comparison.span_is_tested(@cards, batch.cards, batch.size, @table.axis(:card), shape.cards)
      comparison.span_is_tested(
        @amounts,
        batch.amounts,
        batch.size,
        @table.axis(:amount),
        shape.amounts,
      )
      comparison.span_is_tested(
        @counts,
        batch.counts,
        batch.size,
        @table.axis(:installments),
        shape.installments,
      )
    }

    @of_shape[at] = @cards.within(shape.cards)
      .intersection(@amounts.within(shape.amounts))
      .intersection(@counts.within(shape.installments))
  }
}

simd fn Matcher.sort_by_owner(edit self, batch: Batch) {
  claim are_owners(@owners, @table, batch)
    and are_marked(@of_owner, @has_owner, @owners, batch.size)
  claim @has_owner.get(shared) == true

  count = @of_owner.size
  edit of_owner = @of_owner[..count]
  edit has_owner = @has_owner[..count]
  edit seen = @tally.seen[Int(Condition.merchant)][..count]

  // Clearing only what the last batch set is quicker if there are many merchants.
  for lane, owner in @owners {
    invariant every at, payments in of_owner {
      every other in 0..lanes {
        if payments.has(other) { other >= lane and @owners[other] == at }
      }
    }

    of_owner[owner].clear_around(lane)
    has_owner[owner] = false
  }

  table = @table
  for lane in 0..batch.size {
    invariant every done in 0..lane {
      table.axis(:merchant).is_owner_at(batch.merchants[done], @owners[done])
    }

    @owners[lane] = table.owner_of_merchant(batch.merchants[lane])
  }

  for lane in 0..batch.size {
    owner = @owners[lane]
    of_owner[owner].add(lane)
    (has_owner[owner], seen[owner]) = (true, true)
  }

  @has_owner[shared] = true
}

// Tests the rules in order, and gives each one the payments that fit it and are still waiting.
// Leaves each payment's slot in `rules`.
simd fn Matcher.first_fits(edit self, batch: Batch) {
  proved require @has_compared(batch) and are_shapes(@of_shape, @table, batch, @of_shape.size)
  proved require are_owners(@owners, @table, batch)
    and are_marked(@of_owner, @has_owner, @owners, batch.size)
  proved require @has_owner.get(shared) == true
  claim every lane in 0..lanes {
    @rules[lane] == @table.plan.slot_of(winner(@table, batch, lane))
  }

  count = @choose_groups(batch)
  spec var next = 0
  of_shape = @of_shape[..]
  edit of_slot = @of_slot[..]
  var waiting = mask.first_lanes(batch.size)
  for done, at in @chosen_groups[..count] {
    invariant next == if done == 0 { 0 } else { @chosen_groups[done - 1] + 1 }
    invariant has_reached(@table, batch, waiting, of_slot, next, 0)

    group = @table.plan.groups[at]
    merchants = if group.owner == shared {
      from_any_of(group, batch)
    } else {
      @of_owner[group.owner]
    }

    in_group = merchants.intersection(@dates.within(group.dates))
    prove is_group(in_group, @table, batch, @owners, group)
    for index, member in group.members {
      invariant has_reached(@table, batch, waiting, of_slot, at, index)

      fitting = in_group.intersection(of_shape[member.shape])
      proof member_is_tested(@table, batch, @owners, of_shape, in_group, at, index)
      proof plan.member_is_a_rule(@table.plan, @table.rules, @table.axes, at, index)
      of_slot[member.slot] = of_slot[member.slot].union(fitting.intersection(waiting))
      taken = fitting.without(waiting)
      if not taken.is_empty() { @tally.outranked[member.rule] += taken.count() }
      waiting = waiting.without(fitting)
    }

    spec next = at + 1
  }

  spec slots = range_list(0, lanes).map(lane => @table.plan.slot_of(winner(@table, batch, lane)))
  prove every lane in 0..lanes {
    rule = winner(@table, batch, lane)
    @table.plan.is_before(rule, next, 0) == (rule < @table.rules.size)
  }

  read_slots(edit of_slot, @table.plan.slot_bits, edit @rules, proof_only(slots))
}

// Lists the groups that have a merchant and a date of the batch, and returns how many there are.
inline fn Matcher.choose_groups(edit self, batch: Batch) -> Size {
  proved require @has_compared(batch) and @has_owner.get(shared) == true
  proved require are_owners(@owners, @table, batch)
    and are_marked(@of_owner, @has_owner, @owners, batch.size)
  claim are_chosen(@chosen_groups, result, @table, batch, @table.plan.groups.size)

  var count: Size = 0
  for at, group in @table.plan.groups {
    proof comparison.span_is_tested(@dates, batch.days, batch.size, @table.axis(:date), group.dates)
    prove every lane in 0..batch.size {
      if @table.plan.homes.get(winner(@table, batch, lane))?.group == at {
        @has_owner.get(group.owner) == true and @dates.meets(group.dates)
      }
    } by {
      plan.first_fit_is_found(
        @table.plan,
        @table.rules,
        @table.axes,
        batch.payment(lane),
        @owners[lane],
      )
    }

    @chosen_groups[count] = u32(at)
    count += Int(@has_owner[group.owner] & @dates.meets(group.dates))
  }

  count
}

inline fn from_any_of(group: Group, batch: Batch) -> Mask {
  claim every lane in 0..lanes {
    result.has(lane) == group.merchants.has(batch.merchants[lane])
  }

  (low, high) = (group.merchants.low, group.merchants.high)
  if group.merchants == Condition.merchant.open_range() { return mask.first_lanes(lanes) }
  mask.of_lanes(lane => (low <= batch.merchants[lane]) & (batch.merchants[lane] <= high))
}

// Writes down each payment's slot, and empties the slots' masks. It finds a bit of all the
// payments' slots at a time, by folding the upper half of the masks onto the lower.
simd fn read_slots(
  edit of_slot: [Mask],
  bits: Size,
  edit found: [u32; lanes],
  slots: ProofOnly<List<Int>>,
) {
  proved require bits <= 32 and of_slot.size == 1 << bits and slots.size == lanes
  proved require every lane in 0..lanes {
    0 <= slots[lane] < of_slot.size
      and every slot in 1..of_slot.size { of_slot[slot].has(lane) == (slot == slots[lane]) }
  }

  claim are_empty(of_slot) and every lane in 0..lanes { found[lane] == slots[lane] }

  found = [0; lanes]
  for bit in reverse 0..bits {
    invariant every lane in 0..lanes {
      left = slots[lane] - found[lane]
      0 <= left < 1 << bit
        and every slot in 1..of_slot.size { of_slot[slot].has(lane) == (slot == left) }
    }

    half = 1 << bit
    var upper = mask.empty()
    for slot in 0..half {
      invariant every lane in 0..lanes {
        left = slots[lane] - found[lane]
        is_folded = half <= left < half + slot
        upper.has(lane) == is_folded and every other in 1..of_slot.size {
          of_slot[other].has(lane) == (other == if is_folded { left - half } else { left })
        }
      }

      upper = upper.union(of_slot[half + slot])
      of_slot[slot] = of_slot[slot].union(of_slot[half + slot])
      of_slot[half + slot] = mask.empty()
    }

    upper.add_to(edit found, u32(half))
  }
}

fn Matcher.price(edit self, batch: Batch) {
  proved require are_owners(@owners, @table, batch)
  proved require every lane in 0..lanes {
    @rules[lane] == @table.plan.slot_of(winner(@table, batch, lane))
  }

  claim are_dues(@rules, @fees, @table, batch)

  prices = @table.plan.prices[..]
  edit won = @tally.won[..prices.size]
  for lane in 0..batch.size {
    proof plan.first_fit_is_found(
      @table.plan,
      @table.rules,
      @table.axes,
      batch.payment(lane),
      @owners[lane],
    )
    rule = @table.plan.rule_in(@rules[lane], @owners[lane])
    @rules[lane] = rule
    won[rule] += 1
    @prices.set(lane, prices[rule])
  }

  @prices.apply(batch.amounts, edit @fees)
}

// The price of the rule that each payment got.
type PriceColumns {
  rates: [Rate; lanes] = [0; lanes],
  minimums: [Centavos; lanes] = [0; lanes],
  caps: [Centavos; lanes] = [0; lanes],
}

inline fn PriceColumns.set(edit self, lane: Lane, terms: Price) {
  (@rates[lane], @minimums[lane], @caps[lane]) = (terms.rate, terms.minimum, terms.cap)
}

simd fn PriceColumns.apply(self, amounts: [Centavos; lanes], edit fees: [Centavos; lanes]) {
  claim every lane in 0..lanes {
    fees[lane] == min(max(price.share(amounts[lane], @rates[lane]), @minimums[lane]), @caps[lane])
  }

  for lane in 0..lanes {
    share = vector_share(amounts[lane], @rates[lane])
    fees[lane] = min(max(share, @minimums[lane]), @caps[lane])
  }
}

// Vectors can't divide 64-bit numbers. So this multiplies by a reciprocal to get a quotient that's
// a little too small, and then divides what's left over, which fits in 32 bits.
inline fn vector_share(amount: Centavos, rate: Rate) -> Int {
  claim result == price.share(amount, rate)

  scaled = amount * rate + whole_rate / 2
  estimate = ((scaled >> 30) * ((1 << 50) / whole_rate)) >> 20
  left_over = u32(scaled - estimate * whole_rate)
  estimate + Int(left_over / whole_rate)
}
