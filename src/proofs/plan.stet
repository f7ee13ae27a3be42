// What a plan has to be, for testing its rules in order to give the table's first fit.
part of plan

// Whether the plan has each of these rules once, with its own conditions, price and slot, and only
// moves a rule past those that share no payment with it.
pub spec fn Plan.is_for(self, rules: [Rule], axes: [Axis]) -> Bool {
  opaque
  table.are_axes_of(axes, rules)
    and @homes.size == rules.size
    and are_homes(@homes, @groups)
    and keeps_order(@homes, @groups)
    and @prices == rules.map(rule => rule.price) + [Price { rate: 0 }]
    and @numbering.has_no_rule_at_0(rules.size)
    and @slot_bits <= 32
    and every rule, home in @homes {
      group = @groups[home.group]
      member = group.members[home.member]
      stands_for(group, member, @shapes, rules, axes, rule)
        and member.slot < 1 << @slot_bits
        and @numbering.leads_to(member.slot, group.owner, rule)
    }
}

// Whether each rule is at its home, and nowhere else.
pub spec fn are_homes(homes: [Home], groups: [Group]) -> Bool {
  are_there = every rule, home in homes {
    home.group < groups.size
      and home.member < groups[home.group].members.size
      and groups[home.group].members[home.member].rule == rule
  }

  are_there and every at, group in groups {
    every index, member in group.members {
      member.rule < homes.size
        and homes[member.rule].group == at
        and homes[member.rule].member == index
    }
  }
}

pub spec fn Home.is_before(self, group: Int, member: Int) -> Bool {
  @group < group or (@group == group and @member < member)
}

// Whether any two rules are in the table's order, or else in groups that share no payment.
spec fn keeps_order(homes: [Home], groups: [Group]) -> Bool {
  every later, home in homes {
    every earlier in 0..later {
      other = homes[earlier]
      other.is_before(home.group, home.member)
        or (home.group < other.group < groups.size
          and are_apart(groups[other.group], groups[home.group]))
    }
  }
}

spec fn are_apart(one: Group, other: Group) -> Bool {
  (one.owner != other.owner and one.owner != shared and other.owner != shared)
    or one.dates.end <= other.dates.first
    or other.dates.end <= one.dates.first
}

// Whether a group's two conditions and its member's three are this rule's.
spec fn stands_for(
  group: Group,
  member: Member,
  shapes: [Shape],
  rules: [Rule],
  axes: [Axis],
  rule: Int,
) -> Bool {
  table.are_axes_of(axes, rules)
    and 0 <= rule < rules.size
    and group.owner == axes[Int(Condition.merchant)].owner(rule)
    and group.merchants == rules[rule].merchants
    and group.dates == axes[Int(Condition.date)].spans[rule]
    and member.shape < shapes.size
    and shapes[member.shape].cards == axes[Int(Condition.card)].spans[rule]
    and shapes[member.shape].amounts == axes[Int(Condition.amount)].spans[rule]
    and shapes[member.shape].installments == axes[Int(Condition.installments)].spans[rule]
}

spec fn Numbering.has_no_rule_at_0(self, rule_count: Int) -> Bool {
  @first_own_slot > 0 and @rules.size > 0 and @rules[0] == rule_count
}

// Whether this slot stands for this owner's rule.
spec fn Numbering.leads_to(self, slot: Int, owner: Int, rule: Int) -> Bool {
  if owner == shared {
    return 0 < slot < min(@first_own_slot, @rules.size) and @rules[slot] == rule
  }

  slot >= @first_own_slot
    and 0 <= owner < @own_offsets.size
    and slot + @own_offsets[owner] < @rules.size
    and @rules[slot + @own_offsets[owner]] == rule
}
