// The table, arranged so that the matcher can skip the rules that no payment of a batch could fit.
//
// Rules for the same merchants and dates make a *group*, which is skipped as a whole. A rule only
// joins an earlier group by moving past rules that share no payment with it, so the first rule that
// fits is the same as in the table.
part proofs/plan

import ./plain
import ./price { Price }
import ./rules { Condition, Payment, Range, Rule }
import ./table { Axis, Owner, Span, shared }

// How many of an owner's groups a rule may move past. This keeps planning a large table quick.
const most_groups_passed = 32

// A rule's other three conditions, which many rules have in common.
pub data Shape { cards: Span, amounts: Span, installments: Span }

pub data Member { rule: u32, shape: u32, slot: u32 }
pub data Group { owner: Owner, dates: Span, merchants: Range, members: List<Member> = [] }

// The matcher records a payment's rule as a *slot*, which takes far fewer bits than its position.
// Slot 0 is for no rule, and each shared rule has one of the next. The rest stand for a merchant's
// first own rule, its second and so on, so all merchants use the same ones.
pub type Plan {
  pub readonly shapes: List<Shape>,
  pub readonly groups: List<Group>,
  pub readonly prices: List<Price>,  // Each rule's, and then a free one for no rule.
  pub readonly slot_bits: Size,
  numbering: Numbering,
  pub readonly homes: ProofOnly<List<Home>>,  // Each rule's.
}

type Numbering {
  first_own_slot: Size,
  rules: List<u32>,
  own_offsets: List<u32> = [],  // For each owner, what turns its slots into positions in that list.
}

// Where a rule is in the plan, as a group and a position among its members.
pub data Home { group: Size, member: Size }

pub fn Plan.new(rules: [Rule], axes: [Axis], rules_by_owner: [List<Size>]) -> Plan {
  proved require table.are_axes_of(axes, rules)
  proved require axes[Int(Condition.merchant)].is_sorted_into(rules_by_owner)
  claim result.is_for(rules, axes)

  merchants = axes[Int(Condition.merchant)]
  (numbering, slots) = number_slots(merchants, rules_by_owner)
  dates = axes[Int(Condition.date)]
  var shapes = Map<Shape, u32>()
  var grouping = Grouping { by_owner: List.filled(rules_by_owner.size, []) }
  for rule, slot in slots {
    invariant grouping.homes.size == rule
    invariant every at, entry in shapes.entry_list() { entry.value == at }
    invariant every earlier in 0..rule {
      home = grouping.homes[earlier]
      group = grouping.groups[home.group]
      member = group.members[home.member]
      stands_for(group, member, shapes.keys(), rules, axes, earlier)
        and member.slot == slots[earlier]
    }

    spec known = shapes.keys()
    next_number = u32(shapes.size)
    shape = shapes.get_or_insert(shape_of(axes, rule), next_number)
    prove known.is_prefix_of(shapes.keys())
    prove shape < shapes.size and shapes.keys()[shape] == shape_of(axes, rule)
    owner = merchants.owner_of(merchants.spans[rule])
    grouping.add(
      Member { rule: u32(rule), shape, slot },
      owner,
      rules[rule].merchants,
      dates.spans[rule],
    )
  }

  Plan {
    shapes: shapes.keys(),
    groups: take grouping.groups,
    prices: rules.map(rule => rule.price) + [Price { rate: 0 }],
    slot_bits: (slots.max() else 0).bit_width(),
    numbering,
    homes: grouping.homes,
  }
}

// Also returns each rule's slot.
fn number_slots(merchants: Axis, rules_by_owner: [List<Size>]) -> (Numbering, List<u32>) {
  proved require merchants.is_sorted_into(rules_by_owner)
  claim result.0.has_no_rule_at_0(merchants.spans.size) and result.1.size == merchants.spans.size
  claim every rule, slot in result.1 { result.0.leads_to(slot, merchants.owner(rule), rule) }

  var numbering = Numbering {
    first_own_slot: 1 + rules_by_owner[shared].size,
    rules: [u32(merchants.spans.size)],
  }

  var slots = List.filled(merchants.spans.size, u32(0))
  for owner, own in rules_by_owner {
    invariant numbering.has_no_rule_at_0(merchants.spans.size)
      and numbering.own_offsets.size == owner
    invariant if owner == shared {
      numbering.rules.size == 1
    } else {
      numbering.rules.size >= numbering.first_own_slot
    }

    offset = if owner == shared { 0 } else { numbering.rules.size - numbering.first_own_slot }
    numbering.own_offsets.push(u32(offset))
    spec start = numbering.rules.size
    for at, rule in own {
      invariant numbering.has_no_rule_at_0(merchants.spans.size)
        and numbering.rules.size == start + at
      invariant every each, slot in slots {
        if merchants.owner(each) < owner or own[..at].has(each) {
          numbering.leads_to(slot, merchants.owner(each), each)
        }
      }

      slots[rule] = u32(numbering.rules.size - offset)
      numbering.rules.push(u32(rule))
    }
  }

  (numbering, slots)
}

fn shape_of(axes: [Axis], rule: Size) -> Shape {
  Shape {
    cards: axes[Int(Condition.card)].spans[rule],
    amounts: axes[Int(Condition.amount)].spans[rule],
    installments: axes[Int(Condition.installments)].spans[rule],
  }
}

// The rule that a slot stands for at this merchant. Slot 0 gives the number of rules.
pub inline fn Plan.rule_in(self, slot: u32, owner: Owner) -> u32 {
  claim every rule: Size {
    if slot == @slot_of(rule) and @can_find(rule, owner) { result == rule }
  }

  is_own = slot >= @numbering.first_own_slot
  @numbering.rules[Int(slot) + Int(is_own) * @numbering.own_offsets[owner]]
}

type Grouping {
  groups: List<Group> = [],
  by_owner: List<List<Size>>,
  last_shared: Int = -1,
  last_owned: Int = -1,
  homes: ProofOnly<List<Home>> = proof_only([]),
}
  claim are_homes(@homes, @groups) and keeps_order(@homes, @groups)
  claim every at, group in @groups {
    at <= (if group.owner == shared { @last_shared } else { @last_owned })
      and group.owner < @by_owner.size
      and @by_owner[group.owner].has(at)
  }
  claim every owner, own in @by_owner {
    table.is_rising(own) and every at in own { at < @groups.size and @groups[at].owner == owner }
  }

// Adds the table's next rule.
fn Grouping.add(edit self, member: Member, owner: Owner, merchants: Range, dates: Span) {
  proved require member.rule == @homes.size
  claim @homes.size == member.rule + 1
  claim every rule, home in @homes {
    group = @groups[home.group]
    if rule == member.rule {
      (group.owner, group.merchants, group.dates, group.members[home.member])
        == (owner, merchants, dates, member)
    } else {
      before = (old @groups)[home.group]
      home == (old @homes)[rule]
        and (group.owner, group.merchants, group.dates)
          == (before.owner, before.merchants, before.dates)
        and group.members[home.member] == before.members[home.member]
    }
  }

  group = @group_for(owner, merchants, dates)
  @homes = proof_only(@homes + [Home { group, member: @groups[group].members.size }])
  @groups[group].members.push(member)
}

// Returns the group that the table's next rule can join, and adds one if there's none.
fn Grouping.group_for(edit self, owner: Owner, merchants: Range, dates: Span) -> Size {
  claim @homes == old @homes and (old @groups).is_prefix_of(@groups)
  claim result < @groups.size
  claim (@groups[result].owner, @groups[result].merchants, @groups[result].dates)
    == (owner, merchants, dates)
  claim every later in result + 1..@groups.size { are_apart(@groups[later], @groups[result]) }

  // A merchant's rule and a shared one never pass each other.
  barrier = if owner == shared { @last_owned } else { @last_shared }
  recent = @by_owner[owner].last_items(most_groups_passed)
  for index, at in reverse recent {
    // The owner's groups that the rule has moved past are all for other dates.
    invariant every passed in recent[index..] { not @groups[passed].dates.overlaps(dates) }

    group = @groups[at]
    if at > barrier and group.dates == dates and group.merchants == merchants { return at }
    if group.dates.overlaps(dates) { break }
  }

  at = @groups.size
  @groups.push(Group { owner, dates, merchants })
  @by_owner[owner].push(at)
  if owner == shared { @last_shared = at } else { @last_owned = at }
  at
}
