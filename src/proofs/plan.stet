// What a plan has to be, for testing its rules in order to give the table's first fit.
part of plan

// Whether the plan has each of these rules once, with its own conditions, price and slot, and only
// moves a rule past those that share no payment with it.
pub spec fn Plan.is_for(self, rules: [Rule], axes: [Axis]) -> Bool {
  opaque
  table.are_axes_of(axes, rules)
    and @homes.size == rules.size
    and are_homes(@homes, @groups)
    and keeps_order(@homes, @groups)
    and @prices == rules.map(rule => rule.price) + [Price { rate: 0 }]
    and @numbering.has_no_rule_at_0(rules.size)
    and @slot_bits <= 32
    and every rule, home in @homes {
      group = @groups[home.group]
      member = group.members[home.member]
      stands_for(group, member, @shapes, rules, axes, rule)
        and member.slot < 1 << @slot_bits
        and @numbering.leads_to(member.slot, group.owner, rule)
    }
}

// Whether each rule is at its home, and nowhere else.
pub spec fn are_homes(homes: [Home], groups: [Group]) -> Bool {
  are_there = every rule, home in homes {
    home.group < groups.size
      and home.member < groups[home.group].members.size
      and groups[home.group].members[home.member].rule == rule
  }

  are_there and every at, group in groups {
    every index, member in group.members {
      member.rule < homes.size
        and homes[member.rule].group == at
        and homes[member.rule].member == index
    }
  }
}

pub spec fn Home.is_before(self, group: Int, member: Int) -> Bool {
  @group < group or (@group == group and @member < member)
}

// Whether any two rules are in the table's order, or else in groups that share no payment.
spec fn keeps_order(homes: [Home], groups: [Group]) -> Bool {
  every later, home in homes {
    every earlier in 0..later {
      other = homes[earlier]
      other.is_before(home.group, home.member)
        or (home.group < other.group < groups.size
          and are_apart(groups[other.group], groups[home.group]))
    }
  }
}

spec fn are_apart(one: Group, other: Group) -> Bool {
  (one.owner != other.owner and one.owner != shared and other.owner != shared)
    or one.dates.end <= other.dates.first
    or other.dates.end <= one.dates.first
}

// Whether a group's two conditions and its member's three are this rule's.
pub spec fn stands_for(
  group: Group,
  member: Member,
  shapes: [Shape],
  rules: [Rule],
  axes: [Axis],
  rule: Int,
) -> Bool {
  table.are_axes_of(axes, rules)
    and 0 <= rule < rules.size
    and group.owner == axes[Int(Condition.merchant)].owner(rule)
    and group.merchants == rules[rule].merchants
    and group.dates == axes[Int(Condition.date)].spans[rule]
    and member.shape < shapes.size
    and shapes[member.shape].cards == axes[Int(Condition.card)].spans[rule]
    and shapes[member.shape].amounts == axes[Int(Condition.amount)].spans[rule]
    and shapes[member.shape].installments == axes[Int(Condition.installments)].spans[rule]
}

spec fn Numbering.has_no_rule_at_0(self, rule_count: Int) -> Bool {
  @first_own_slot > 0 and @rules.size > 0 and @rules[0] == rule_count
}

// Whether this slot stands for this owner's rule.
spec fn Numbering.leads_to(self, slot: Int, owner: Int, rule: Int) -> Bool {
  if owner == shared {
    return 0 < slot < min(@first_own_slot, @rules.size) and @rules[slot] == rule
  }

  slot >= @first_own_slot
    and 0 <= owner < @own_offsets.size
    and slot + @own_offsets[owner] < @rules.size
    and @rules[slot + @own_offsets[owner]] == rule
}

// The number of rules stands for no rule here.
pub spec fn Plan.slot_of(self, rule: Int) -> Int {
  home = @homes.get(rule) else return 0
  group = @groups.get(home.group) else return 0
  member = group.members.get(home.member) else return 0
  member.slot
}

// Whether the plan has this rule before that place.
pub spec fn Plan.is_before(self, rule: Int, group: Int, member: Int) -> Bool {
  @homes.get(rule) is some(home) and home.is_before(group, member)
}

pub proof fn member_is_a_rule(plan: Plan, rules: [Rule], axes: [Axis], at: Int, index: Int) {
  require plan.is_for(rules, axes)
  require 0 <= at < plan.groups.size, 0 <= index < plan.groups[at].members.size

  spec group = plan.groups[at]
  spec member = group.members[index]
  claim stands_for(group, member, plan.shapes, rules, axes, member.rule)
  claim plan.slot_of(member.rule) == member.slot and member.slot > 0
  claim every rule in 0..=rules.size {
    plan.is_before(rule, at, index + 1) == (plan.is_before(rule, at, index) or rule == member.rule)
  }

  claim not plan.is_before(member.rule, at, index)
}

pub proof fn rules_have_places(plan: Plan, rules: [Rule], axes: [Axis]) {
  require plan.is_for(rules, axes)
  claim plan.homes.size == rules.size and are_homes(plan.homes, plan.groups)
  claim plan.slot_bits <= 32
  claim every rule in 0..=rules.size { 0 <= plan.slot_of(rule) < 1 << plan.slot_bits }
  claim plan.prices.size == rules.size + 1 and plan.prices[rules.size] == Price { rate: 0 }
  claim every at, rule in rules { plan.prices[at] == rule.price }
}

// A payment's first fit in the table is also the first in the plan.
pub proof fn first_fit_comes_first(
  plan: Plan,
  rules: [Rule],
  axes: [Axis],
  payment: Payment,
  at: Int,
  index: Int,
) {
  require plan.is_for(rules, axes)
  require 0 <= at < plan.groups.size, 0 <= index < plan.groups[at].members.size

  spec rule = plan.groups[at].members[index].rule
  claim rule < rules.size
  claim if plain.fits(rules[rule], payment) {
    plan.is_before(plain.first_fit(rules, payment), at, index + 1)
  }

  unfold plan.is_for(rules, axes)
}

// Whether `rule_in` gives this rule for its slot, at a merchant of this owner.
pub spec fn Plan.can_find(self, rule: Int, owner: Int) -> Bool {
  slot = @slot_of(rule)
  if slot == 0 { return @numbering.has_no_rule_at_0(rule) }
  @numbering.leads_to(slot, owner, rule) or @numbering.leads_to(slot, shared, rule)
}

// A payment's first fit is in a group for its owner and its date.
pub proof fn first_fit_is_found(
  plan: Plan,
  rules: [Rule],
  axes: [Axis],
  payment: Payment,
  owner: Int,
) {
  require plan.is_for(rules, axes), table.are_axes_of(axes, rules)
  require axes[Int(Condition.merchant)].is_owner_at(payment.merchant, owner)

  spec first = plain.first_fit(rules, payment)
  claim plan.can_find(first, owner)
  claim if plan.homes.get(first) is some(home) {
    plan.groups.get(home.group) is some(group)
      and (group.owner == shared or group.owner == owner)
      and axes[Int(Condition.date)].has(group.dates, payment.day)
  }
}
