import random { Rng }
import ./findings
import ./names { Names }
import ./plain
import ./rule_file
import ./rules { Payment }
import ./samples { example_rules }
import ./table { Table }

test "a run's open end is left out of what it needs" {
  contract = rule_file.read(example_rules)
  expected = [(1, 1, "1"), (1, 6, "up to 6"), (2, 6, "2 to 6"), (7, 999, "from 7")]
  for (low, high, words) in expected {
    expect requirement(contract, Range { low, high }, :installments) == words
  }
}

test "large numbers have commas" {
  expect reais(-1234567_89) == "-1,234,567.89"
  expect payments(1200) == "1,200 payments"
}

// Reads a cell of the column "it needs", as its reader would.
fn read_needs(cell: Str, condition: Condition) -> Range {
  (low, high) = match cell.words().list() {
    ["up", "to", last] => (condition.lowest, read_value(last, condition))
    ["from", first] => (read_value(first, condition), condition.highest)
    [first, "to", last] => (read_value(first, condition), read_value(last, condition))
    else => (read_value(cell, condition), read_value(cell, condition))
  }

  Range { low, high }
}

fn read_value(word: Str, condition: Condition) -> rules.Value {
  if condition is :date {
    return time.Date.parse(word)?.day_number() else panic("not a date")
  }

  word.replace(",", "").replace(".", "").to_int() else panic("not a number")
}

// Prints the group of cheaper rates, and follows each row's advice with the plain search. Returns
// the number of rows that need less than their rule's whole range.
fn follow_advice(rules: [Rule], payments: [Payment], obstacle: Obstacle) -> Int {
  condition = obstacle.condition else panic("the obstacle has no advice")
  contract = Contract { table: Table.new(copy rules), cards: Names.new(), merchants: Names.new() }
  dues = findings.dues(contract.table, payments)
  var group = Ranking.new<NearMiss>(payments.size)
  for index, miss in findings.near_misses(contract.table, payments)[Int(obstacle)] {
    if miss is some(cheaper) and dues[index] is some(due) {
      listed = Listed { id: "{index}", card: "x", merchant: "x", payment: payments[index] }
      group.add(due.fee - cheaper.fee, () => NearMiss { listed, due, cheaper })
    }
  }

  printed = near_miss_group(contract, obstacle, group) else return 0
  rows = printed.lines()
  var narrowed = 0
  for index, ranked in group.largest() {
    (payment, rule) = (ranked.item.listed.payment, ranked.item.cheaper.rule)
    cell = rows[2 + index].split_text("  ").last() else panic("the row is empty")
    run = read_needs(cell.trim(), condition)
    own = payment.value(condition)
    distance = min((run.low - own).abs(), (run.high - own).abs())
    for value in samples.values_to_try(condition) + [run.low - 1, run.low, run.high, run.high + 1] {
      if not condition.open_range().has(value) { continue }

      gets_rule = plain.search(rules, plain.moved(payment, condition, value))?.rule == rule
      is_just_outside = value == run.low - 1 or value == run.high + 1
      if run.has(value) { expect gets_rule }
      if is_just_outside or (value - own).abs() < distance { expect not gets_rule }
    }

    if run != rules[rule].range(condition) { narrowed += 1 }
  }

  narrowed
}

test "it needs is the nearest whole run of values that get the cheaper rule" (seed: u32) {
  var rng = random.new(seed)
  rules = samples.any_rules(edit rng, rng.below(40))
  payments = samples.any_payments(edit rng, 16)
  for obstacle in [Obstacle.installments, :amount, :date] {
    _ = follow_advice(rules, payments, obstacle)
  }
}

test "in a long group, some rows need less than their rule's range, and all are right" {
  var rng = random.new(3)
  rules = samples.any_rules(edit rng, 40)
  payments = samples.any_payments(edit rng, 2000)
  expect follow_advice(rules, payments, each(Obstacle.installments, :amount, :date)) > 0
}

// A cell of 64 columns or fewer. Some characters take two columns or none, some are replaced, and
// some are left out.
fn any_narrow_cell(edit rng: Rng) -> Text {
  pieces = [
    "a",
    " ",
    "é",
    "e\u{301}",
    "店",
    "👍🏽",
    "\t",
    "\u{7f}",
    "\u{200e}",
    "\u{202e}",
    "\u{200b}",
  ]
  match rng.below(12) {
    0 => ["a".repeat(64), "店".repeat(32), "e\u{301}".repeat(64), "\u{200e}".repeat(70)][rng.below(
      4
    )]
    else => List.filled_by(rng.below(5), _ => pieces[rng.below(pieces.size)]).join("")
  }
}

test "a table is the library's, but for each wide cell in its own place" (seed: u32) {
  var rng = random.new(seed)
  headings: List<Text> = ["id", "amount", "rule", "due", "why"]
  var rows = [headings] + List.filled_by(rng.below(6), _ => {
    List.filled_by(1 + rng.below(headings.size), _ => any_narrow_cell(edit rng))
  })

  // The library gets a stand-in for each wide cell, which just fills its column.
  var stand_ins = copy rows, replacements = List<(Text, Text)>()
  for column in 0..headings.size {
    wide_rows = List
      .filled_by(rows.size, at => at)
      .filter(at => at > 0 and column < rows[at].size and rng.below(4) == 0)
    for at in wide_rows { stand_ins[at][column] = "" }
    alone = unicode.format_table(stand_ins.map(row => [Text(row.get(column) else "")]), [])
    width = alone.lines().map(unicode.display_width).max() else panic("there's a heading")
    stand_in = "{Char(u8('A' + column))}".repeat(width)
    wide = ["x".repeat(65), "店".repeat(33), "\t".repeat(65), "é".repeat(1000)][rng.below(4)]
    for at in wide_rows { (rows[at][column], stand_ins[at][column]) = (wide, stand_in) }
    replacements.push((stand_in, wide.replace("\t", "\u{fffd}")))
  }

  var expected = unicode.format_table(stand_ins, [:left, :right, :left, :right, :left])
  for (stand_in, shown) in replacements { expected = expected.replace(stand_in, shown) }
  expect grid(rows, indent: "") == expected
}
