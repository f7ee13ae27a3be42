// What each stage of the matcher has done.
part of matcher

// The rule that the plain search gives a lane's payment. It's the number of rules if there's none.
pub spec fn winner(table: Table, batch: Batch, lane: Int) -> Int {
  claim 0 <= result <= table.rules.size

  if 0 <= lane < batch.size {
    plain.first_fit(table.rules, batch.payment(lane))
  } else {
    table.rules.size
  }
}

// Whether this batch is the one that the matcher has the answers for.
pub spec fn Matcher.has_matched(self, batch: Batch) -> Bool {
  @has_compared(batch)
    and are_owners(@owners, @table, batch)
    and are_dues(@rules, @fees, @table, batch)
}

spec fn Matcher.has_compared(self, batch: Batch) -> Bool {
  @dates.is_of(batch.days, batch.size, @table.axis(:date).cuts)
    and @cards.is_of(batch.cards, batch.size, @table.axis(:card).cuts)
    and @amounts.is_of(batch.amounts, batch.size, @table.axis(:amount).cuts)
    and @counts.is_of(batch.counts, batch.size, @table.axis(:installments).cuts)
}

// Whether the first `count` shapes' masks have the payments that pass their three conditions.
spec fn are_shapes(of_shape: [Mask], table: Table, batch: Batch, count: Int) -> Bool {
  (cards, amounts, counts) = (table.axis(:card), table.axis(:amount), table.axis(:installments))
  of_shape.size == table.plan.shapes.size and every at, shape in table.plan.shapes {
    if at < count
        and cards.covers(shape.cards)
        and amounts.covers(shape.amounts)
        and counts.covers(shape.installments) {
      every lane in 0..batch.size {
        of_shape[at].has(lane)
          == (cards.has(shape.cards, batch.cards[lane])
            and amounts.has(shape.amounts, batch.amounts[lane])
            and counts.has(shape.installments, batch.counts[lane]))
      }
    }
  }
}

spec fn are_owners(owners: [Owner; lanes], table: Table, batch: Batch) -> Bool {
  every lane in 0..batch.size {
    table.axis(:merchant).is_owner_at(batch.merchants[lane], owners[lane])
  }
}

// Whether the first `count` lanes, and no others, are marked as their owners'.
spec fn are_marked(
  of_owner: [Mask],
  has_owner: [Bool],
  owners: [Owner; lanes],
  count: Int,
) -> Bool {
  every lane in 0..lanes {
    (lane >= count or has_owner.get(owners[lane]) == true) and every owner, payments in of_owner {
      payments.has(lane) == (lane < count and owners[lane] == owner)
    }
  }
}

// Whether the first `count` of these groups are in order, and leave out no payment's rule that's in
// a group before `end`.
spec fn are_chosen(groups: [u32], count: Int, table: Table, batch: Batch, end: Int) -> Bool {
  0 <= count <= groups.size
    and (every later in 0..count {
      groups[later] < end and every earlier in 0..later { groups[earlier] < groups[later] }
    })
    and every lane in 0..batch.size {
      if table.plan.homes.get(winner(table, batch, lane)) is some(home) and home.group < end {
        any at in 0..count { groups[at] == home.group }
      }
    }
}

// Whether the mask has the payments with a group's merchants and dates.
spec fn is_group(
  payments: Mask,
  table: Table,
  batch: Batch,
  owners: [Owner; lanes],
  group: Group,
) -> Bool {
  dates = table.axis(:date)
  if not dates.covers(group.dates) { return true }
  every lane in 0..batch.size {
    has_merchant = if group.owner == shared {
      group.merchants.has(batch.merchants[lane])
    } else {
      owners[lane] == group.owner
    }

    payments.has(lane) == (has_merchant and dates.has(group.dates, batch.days[lane]))
  }
}

// Whether each payment whose rule is before this place in the plan is in that rule's slot, and the
// others are waiting. Slot 0's mask is never read.
spec fn has_reached(
  table: Table,
  batch: Batch,
  waiting: Mask,
  of_slot: [Mask],
  group: Int,
  member: Int,
) -> Bool {
  every lane in 0..lanes {
    rule = winner(table, batch, lane)
    is_taken = table.plan.is_before(rule, group, member)
    waiting.has(lane) == (lane < batch.size and not is_taken) and every slot in 1..of_slot.size {
      of_slot[slot].has(lane) == (is_taken and slot == table.plan.slot_of(rule))
    }
  }
}

spec fn are_empty(of_slot: [Mask]) -> Bool {
  every slot in 1..of_slot.size {
    every lane in 0..lanes { not of_slot[slot].has(lane) }
  }
}

spec fn are_dues(rules: [u32; lanes], fees: [Centavos; lanes], table: Table, batch: Batch) -> Bool {
  every lane in 0..batch.size {
    rules[lane] == winner(table, batch, lane)
      and fees[lane]
        == if table.rules.get(rules[lane]) is some(rule) {
          rule.price.fee(batch.amounts[lane])
        } else {
          0
        }
  }
}

// A member's masks have each payment that gets its rule, and none that gets a later one or none.
proof fn member_is_tested(
  table: Table,
  batch: Batch,
  owners: [Owner; lanes],
  of_shape: [Mask],
  in_group: Mask,
  at: Int,
  index: Int,
) {
  require 0 <= at < table.plan.groups.size, 0 <= index < table.plan.groups[at].members.size
  require are_owners(owners, table, batch), are_shapes(of_shape, table, batch, of_shape.size)
  require is_group(in_group, table, batch, owners, table.plan.groups[at])

  spec member = table.plan.groups[at].members[index]
  claim member.shape < of_shape.size and member.rule < table.rules.size
  claim every lane in 0..batch.size {
    is_fitting = in_group.has(lane) and of_shape[member.shape].has(lane)
    rule = winner(table, batch, lane)
    if is_fitting { table.plan.is_before(rule, at, index + 1) } else { rule != member.rule }
  } by {
    plan.first_fit_comes_first(table.plan, table.rules, table.axes, batch.payment(lane), at, index)
  }

  plan.member_is_a_rule(table.plan, table.rules, table.axes, at, index)

  // Between them, the group and the shape test all five of the rule's conditions.
  prove every lane in 0..batch.size {
    (in_group.has(lane) and of_shape[member.shape].has(lane))
      == plain.fits(table.rules[member.rule], batch.payment(lane))
  }
}
