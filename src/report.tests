import random
import ./findings
import ./names { Names }
import ./plain
import ./rule_file
import ./rules { Payment }
import ./samples
import ./table { Table }

const example_rules: Str = embed "../example/rules.csv"

test "a run's open end is left out of what it needs" {
  contract = rule_file.read(example_rules)
  expected = [(1, 1, "1"), (1, 6, "up to 6"), (2, 6, "2 to 6"), (7, 999, "from 7")]
  for (low, high, words) in expected {
    expect requirement(contract, Range { low, high }, :installments) == words
  }
}

test "large numbers have commas" {
  expect reais(-1234567_89) == "-1,234,567.89"
  expect payments(1200) == "1,200 payments"
}

// Reads a cell of the column "it needs", as its reader would.
fn read_needs(cell: Str, condition: Condition) -> Range {
  (low, high) = match cell.words().list() {
    ["up", "to", last] => (condition.lowest, read_value(last, condition))
    ["from", first] => (read_value(first, condition), condition.highest)
    [first, "to", last] => (read_value(first, condition), read_value(last, condition))
    else => (read_value(cell, condition), read_value(cell, condition))
  }

  Range { low, high }
}

fn read_value(word: Str, condition: Condition) -> rules.Value {
  if condition is :date {
    return time.Date.parse(word)?.day_number() else panic("not a date")
  }

  word.replace(",", "").replace(".", "").to_int() else panic("not a number")
}

// Prints the group of cheaper rates, and follows each row's advice with the plain search. Returns
// the number of rows that need less than their rule's whole range.
fn follow_advice(rules: [Rule], payments: [Payment], obstacle: Obstacle) -> Int {
  condition = obstacle.condition else panic("the obstacle has no advice")
  contract = Contract { table: Table.new(copy rules), cards: Names.new(), merchants: Names.new() }
  dues = findings.dues(contract.table, payments)
  var group = Ranking.new<NearMiss>(payments.size)
  for index, miss in findings.near_misses(contract.table, payments)[Int(obstacle)] {
    if miss is some(cheaper) and dues[index] is some(due) {
      listed = Listed { id: "{index}", card: "x", merchant: "x", payment: payments[index] }
      group.add(due.fee - cheaper.fee, () => NearMiss { listed, due, cheaper })
    }
  }

  printed = near_miss_group(contract, obstacle, group) else return 0
  rows = printed.lines()
  var narrowed = 0
  for index, ranked in group.largest() {
    (payment, rule) = (ranked.item.listed.payment, ranked.item.cheaper.rule)
    cell = rows[2 + index].split_text("  ").last() else panic("the row is empty")
    run = read_needs(cell.trim(), condition)
    own = payment.value(condition)
    distance = min((run.low - own).abs(), (run.high - own).abs())
    for value in samples.values_to_try(condition) + [run.low - 1, run.low, run.high, run.high + 1] {
      if not condition.open_range().has(value) { continue }

      gets_rule = plain.search(rules, plain.moved(payment, condition, value))?.rule == rule
      is_just_outside = value == run.low - 1 or value == run.high + 1
      if run.has(value) { expect gets_rule }
      if is_just_outside or (value - own).abs() < distance { expect not gets_rule }
    }

    if run != rules[rule].range(condition) { narrowed += 1 }
  }

  narrowed
}

test "it needs is the nearest whole run of values that get the cheaper rule" (seed: u32) {
  var rng = random.new(seed)
  rules = samples.any_rules(edit rng, rng.below(40))
  payments = samples.any_payments(edit rng, 16)
  for obstacle in [Obstacle.installments, :amount, :date] {
    _ = follow_advice(rules, payments, obstacle)
  }
}

test "in a long group, some rows need less than their rule's range, and all are right" {
  var rng = random.new(3)
  rules = samples.any_rules(edit rng, 40)
  payments = samples.any_payments(edit rng, 2000)
  expect follow_advice(rules, payments, each(Obstacle.installments, :amount, :date)) > 0
}
