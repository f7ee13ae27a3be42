// The table, arranged so that the matcher can skip the rules that no payment of a batch could fit.
//
// Rules for the same merchants and dates make a *group*, which is skipped as a whole. A rule only
// joins an earlier group by moving past rules that share no payment with it, so the first rule that
// fits is the same as in the table.
import ./price { Price }
import ./rules { Condition, Range, Rule }
import ./table { Axis, Owner, Span, shared }

// How many of an owner's groups a rule may move past. This keeps planning a large table quick.
const most_groups_passed = 32

// A rule's other three conditions, which many rules have in common.
pub data Shape { cards: Span, amounts: Span, installments: Span }

pub data Member { rule: u32, shape: u32, slot: u32 }
pub data Group { owner: Owner, dates: Span, merchants: Range, members: List<Member> = [] }

// The matcher records a payment's rule as a *slot*, which takes far fewer bits than its position.
// Slot 0 is for no rule, and each shared rule has one of the next. The rest stand for a merchant's
// first own rule, its second and so on, so all merchants use the same ones.
pub type Plan {
  pub readonly shapes: List<Shape>,
  pub readonly groups: List<Group>,
  pub readonly prices: List<Price>,  // Each rule's, and then a free one for no rule.
  pub readonly slot_bits: Size,
  first_own_slot: Size,
  rules_in_slots: List<u32>,
  own_offsets: List<u32>,  // For each owner, what turns its slots into positions in that list.
}

pub fn Plan.new(rules: [Rule], axes: [Axis], rules_by_owner: [List<Size>]) -> Plan {
  first_own_slot = 1 + rules_by_owner[shared].size
  var rules_in_slots: List<u32> = [u32(rules.size)], own_offsets = List<u32>()
  var slots = List.filled(rules.size, u32(0))
  for owner, own in rules_by_owner {
    offset = if owner == shared { 0 } else { rules_in_slots.size - first_own_slot }
    own_offsets.push(u32(offset))
    for rule in own {
      slots[rule] = u32(rules_in_slots.size - offset)
      rules_in_slots.push(u32(rule))
    }
  }

  merchants = axes[Int(Condition.merchant)]
  dates = axes[Int(Condition.date)]
  var shapes = Map<Shape, u32>()
  var grouping = Grouping { by_owner: List.filled(rules_by_owner.size, []) }
  for rule, slot in slots {
    next_number = u32(shapes.size)
    shape = shapes.get_or_insert(shape_of(axes, rule), next_number)
    owner = merchants.owner_of(merchants.spans[rule])
    group = grouping.group_for(owner, rules[rule].merchants, dates.spans[rule])
    grouping.groups[group].members.push(Member { rule: u32(rule), shape, slot })
  }

  Plan {
    shapes: shapes.keys(),
    groups: take grouping.groups,
    prices: rules.map(rule => rule.price) + [Price { rate: 0 }],
    slot_bits: (slots.max() else 0).bit_width(),
    first_own_slot,
    rules_in_slots,
    own_offsets,
  }
}

fn shape_of(axes: [Axis], rule: Size) -> Shape {
  Shape {
    cards: axes[Int(Condition.card)].spans[rule],
    amounts: axes[Int(Condition.amount)].spans[rule],
    installments: axes[Int(Condition.installments)].spans[rule],
  }
}

// The rule that a slot stands for at this merchant. Slot 0 gives the number of rules.
pub inline fn Plan.rule_in(self, slot: u32, owner: Owner) -> u32 {
  @rules_in_slots[Int(slot) + Int(slot >= @first_own_slot) * @own_offsets[owner]]
}

type Grouping {
  groups: List<Group> = [],
  by_owner: List<List<Size>>,
  last_shared: Int = -1,
  last_owned: Int = -1,
}

// Returns the group that the table's next rule can join, and adds one if there's none.
fn Grouping.group_for(edit self, owner: Owner, merchants: Range, dates: Span) -> Size {
  // A merchant's rule and a shared one never pass each other.
  barrier = if owner == shared { @last_owned } else { @last_shared }
  for at in reverse @by_owner[owner].last_items(most_groups_passed) {
    group = @groups[at]
    if at > barrier and group.dates == dates and group.merchants == merchants { return at }
    if group.dates.overlaps(dates) { break }
  }

  at = @groups.size
  @groups.push(Group { owner, dates, merchants })
  @by_owner[owner].push(at)
  if owner == shared { @last_shared = at } else { @last_owned = at }
  at
}
