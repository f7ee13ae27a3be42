import ./table { Table }

const standard = Rule { name: "", price: Price { rate: 0 } }

fn deal(merchant: u8, first_day: u8, last_day: u8) -> Rule {
  merchants = Range { low: merchant, high: merchant }
  Rule { ..standard, merchants, dates: Range { low: first_day, high: last_day } }
}

fn groups_of(rules: [Rule]) -> List<List<Int>> {
  Table.new(copy rules).plan.groups.map(group => group.members.map(each => Int(each.rule)))
}

test "a rule joins its group past other merchants' rules and other dates" {
  expect groups_of([deal(1, 0, 5), deal(2, 0, 5), deal(1, 6, 9), deal(1, 0, 5), standard, standard])
    == [[0, 3], [1], [2], [4, 5]]
}

test "a rule never passes one that could take the same payment" {
  expect groups_of([deal(1, 0, 5), deal(1, 5, 9), deal(1, 0, 5), standard]) == [[0], [1], [2], [3]]
  expect groups_of([deal(1, 0, 5), standard, deal(1, 0, 5), standard]) == [[0], [1], [2], [3]]
}

test "merchants use the same slots, and each slot leads back to its rule" {
  table = Table.new([deal(1, 0, 5), standard, deal(2, 0, 5), deal(2, 6, 9), deal(1, 6, 9)])
  plan = table.plan
  expect plan.slot_bits == 2
  for group in plan.groups {
    expect plan.rule_in(0, group.owner) == table.rules.size
    for member in group.members { expect plan.rule_in(member.slot, group.owner) == member.rule }
  }
}
