// Writes a summary as text for a person to read.
import io
import time
import unicode
import ./aligner { Aligner }
import ./causes { Cause }
import ./cheaper { Obstacle }
import ./fee_summary { FeeSummary, Totals, WrongFee }
import ./ledger { Reason }
import ./listing { Listed }
import ./money
import ./needs
import ./period { Period }
import ./ranking { Ranked, Ranking }
import ./refund { Refund }
import ./refund_summary { RefundSummary }
import ./rule_file { Contract }
import ./rules { Condition, Range, Rule }
import ./summary { NearMiss, Summary }
import ./table { Table }
import ./usage { Idleness }

// What the sections on fees call one kind of row, and the headings of that row's own cells.
data Wording { title_prefix: Str, noun: Str, plural: Str, without_due: Str, headings: List<Text> }

const for_payments = Wording {
  title_prefix: "",
  noun: "payment",
  plural: "payments",
  without_due: "unmatched",
  headings: ["id", "date", "card", "merchant", "amount", "inst."],
}

const for_refunds = Wording {
  title_prefix: "REFUND ",
  noun: "refund",
  plural: "refunds",
  without_due: "unchecked",
  headings: ["id", "date", "merchant", "sale", "amount"],
}

fn Wording.counted(self, count: Int) -> Text { count.with_noun(@noun, @plural).with_commas() }

// The columns with these headings hold numbers, and are aligned right.
const number_headings: List<Text> = [
  "payments", "refunds", "amount", "inst.", "charged", "due", "difference", "its fee", "saving",
]

pub fn write(contract: Contract, period: Period, summary: Summary, add: fn([u8]) fails io.Error) {
  rules = contract.table.rules
  near_misses = Obstacle.all.filter_map(
    obstacle => near_miss_group(contract, obstacle, summary.near_misses[Int(obstacle)])
  )
  sections = fee_sections(for_payments, rules, summary.fees, payment_cells) + [
    section("RULES THAT NEVER APPLIED", idle_rules(contract.table, summary)),
    section("ONE STEP FROM A CHEAPER RATE", near_misses),
  ]
  if period_text(period) is some(days) { add("PERIOD\n  {days}\n\n") }
  for text in sections { add("{text}\n") }
  write_whole_table(
    "UNMATCHED PAYMENTS",
    for_payments.headings + ["charged"],
    visit => summary.unmatched_payments.each(listed => visit(unmatched_row(listed))),
    add,
  )
  if summary.refunds.fees.count() > 0 { write_refunds(rules, summary.refunds, add) }
}

fn write_refunds(rules: [Rule], found: RefundSummary, add: fn([u8]) fails io.Error) {
  sections = fee_sections(for_refunds, rules, found.fees, at => refund_cells(found.all[at]))
  add("\n")
  for text in sections { add("{text}\n") }
  write_whole_table(
    "UNCHECKED REFUNDS",
    for_refunds.headings + ["charged", "why"],
    visit => for each in found.unchecked { visit(unchecked_row(found.all[each.at], each.reason)) },
    add,
  )
}

fn section(title: Str, blocks: [Text]) -> Text {
  if blocks.is_empty() { "{title}\n  None.\n" } else { "{title}\n{blocks.join("\n")}" }
}

// Returns none if neither end was given.
fn period_text(period: Period) -> Text? {
  match (period.from, period.to) {
    (none, none) => none
    (some(first), none) => "from {first}"
    (none, some(last)) => "up to {last}"
    (some(first), some(last)) => if first == last { "{first}" } else { "{first} to {last}" }
  }
}

// The totals, overcharges and undercharges of one kind of row. `cells_of` gives a row's own cells.
fn fee_sections<Row: Copy>(
  wording: Wording,
  rules: [Rule],
  fees: FeeSummary<Row>,
  cells_of: fn(Row) -> List<Text>,
) -> List<Text> {
  overcharges = cause_groups(wording, rules, fees.overcharges, "too much", cells_of)
  undercharges = cause_groups(wording, rules, fees.undercharges, "too little", cells_of)
  [
    section("{wording.title_prefix}TOTALS", [totals_table(wording, fees)]),
    section("{wording.title_prefix}OVERCHARGES, BY LIKELY CAUSE", overcharges),
    section("{wording.title_prefix}UNDERCHARGES, BY LIKELY CAUSE", undercharges),
  ]
}

fn totals_table<Row>(wording: Wording, fees: FeeSummary<Row>) -> Text {
  grid([
    ["", wording.plural, "amount", "charged", "due", "difference"],
    totals_row("correct", fees.correct),
    totals_row("overcharged", fees.overcharged),
    totals_row("undercharged", fees.undercharged),
    row_with_no_due(wording.without_due, fees.without_due),
  ])
}

fn totals_row(name: Str, totals: Totals) -> List<Text> {
  amounts = [totals.amount, totals.charged, totals.due, totals.charged - totals.due]
  [Text(name), totals.count.with_commas()] + amounts.map(reais)
}

fn row_with_no_due(name: Str, totals: Totals) -> List<Text> {
  [name, totals.count.with_commas(), reais(totals.amount), reais(totals.charged)]
}

// The causes that cost the most come first.
fn cause_groups<Row: Copy>(
  wording: Wording,
  rules: [Rule],
  groups: [Ranking<WrongFee<Row>>],
  direction: Str,
  cells_of: fn(Row) -> List<Text>,
) -> List<Text> {
  causes = Cause.all.filter(cause => groups[Int(cause)].count > 0)
  causes.sorted_by(cause => -groups[Int(cause)].total).map(cause => {
    group = groups[Int(cause)]
    largest = group.largest()
    var headings = wording.headings + ["rule", "due", "charged", "difference"]
    if largest.any(ranked => ranked.item.rule_used is not none) { headings.push("rule used") }
    rows = largest.map(ranked => wrong_fee_row(rules, ranked.item, cells_of))
    title = "{cause.heading}: {wording.counted(group.count)}, {reais(group.total)} {direction}"
    group_text(title, headings, rows, group.count)
  })
}

fn wrong_fee_row<Row>(
  rules: [Rule],
  found: WrongFee<Row>,
  cells_of: fn(Row) -> List<Text>,
) -> List<Text> {
  (due, charged) = (found.due.fee, found.charged)
  var row = cells_of(found.row)
  row.append([rules[found.due.rule].name, reais(due), reais(charged), reais(charged - due)])
  if found.rule_used is some(rule) { row.push(rules[rule].name) }
  row
}

fn idle_rules(table: Table, summary: Summary) -> List<Text> {
  rules = table.rules
  var rows = List<List<Text>>()
  for index, usage in summary.tally.usages(table) {
    if usage.idleness() is some(reason) { rows.push([rules[index].name, idleness_text(reason)]) }
  }

  if rows.is_empty() { [] } else { [grid([["rule", "why"]] + rows)] }
}

fn idleness_text(reason: Idleness) -> Text {
  match reason {
    :outranked(count) => "it fits {payments(count)}, but an earlier rule always came first"
    :never_passed(:date) => "no payment is within its dates"
    :never_passed(:card) => "no payment has its card type"
    :never_passed(:merchant) => "no payment is from its merchant"
    :never_passed(:amount) => "no payment is within its amounts"
    :never_passed(:installments) => "no payment has its number of installments"
    :never_together => "no payment meets all of its conditions at once"
  }
}

fn near_miss_group(contract: Contract, obstacle: Obstacle, group: Ranking<NearMiss>) -> Text? {
  if group.count == 0 { return none }

  rules = contract.table.rules
  var headings = for_payments.headings + ["rule", "due", "cheaper rule", "its fee", "saving"]
  largest = group.largest()
  var rows = largest.map(ranked => {
    NearMiss { listed, due, cheaper } = ranked.item
    var row = payment_cells(listed)
    row.append([rules[due.rule].name, reais(due.fee)])
    row.append([rules[cheaper.rule].name, reais(cheaper.fee), reais(ranked.size)])
    row
  })

  if obstacle.condition is some(condition) {
    headings.push("it needs")
    for index, run in needed_runs(contract.table, largest, condition) {
      rows[index].push(requirement(contract, run, condition))
    }
  }

  title = "{obstacle.heading}: {payments(group.count)}, {reais(group.total)} to save"
  group_text(title, headings, rows, group.count)
}

// For each payment, the values that would get it its cheaper rule.
fn needed_runs(table: Table, misses: [Ranked<NearMiss>], condition: Condition) -> List<Range> {
  wanted = misses.map(miss => miss.item.cheaper.rule)

  // A rule has just one card type or merchant, so a rule above it can't take only some of them.
  if condition is :card | :merchant {
    return wanted.map(rule => table.rules[rule].range(condition))
  }

  runs = needs.nearest_runs(table, misses.map(miss => miss.item.listed.payment), wanted, condition)
  runs.map(run => run else panic("some value gets a payment its cheaper rule"))
}

// The run mustn't have every value of this condition.
fn requirement(contract: Contract, run: Range, condition: Condition) -> Text {
  (low, high) = (run.low, run.high)
  if low == high { return value_text(contract, condition, low) }
  if low == condition.lowest { return "up to {value_text(contract, condition, high)}" }
  if high == condition.highest { return "from {value_text(contract, condition, low)}" }
  "{value_text(contract, condition, low)} to {value_text(contract, condition, high)}"
}

fn value_text(contract: Contract, condition: Condition, value: Int) -> Text {
  match condition {
    :date => time.Date.from_day_number(value).text()
    :card => contract.cards.name(value)
    :merchant => contract.merchants.name(value)
    :amount => reais(value)
    :installments => "{value}"
  }
}

// Such a table may have every row of the statement. So `each_row` makes the rows once to be
// measured and again to be written, and none is kept.
fn write_whole_table(
  title: Str,
  headings: [Text],
  each_row: fn(fn([Text]) fails io.Error) fails io.Error,
  add: fn([u8]) fails io.Error,
) {
  var aligner = aligner_for(headings), is_empty = true
  aligner.measure(headings)
  each_row(row => {
    aligner.measure(row)
    is_empty = false
  })

  if is_empty { return add(section(title, [])) }

  add(section(title, [aligner.line(headings)]))
  each_row(row => add(aligner.line(row)))
}

fn unmatched_row(listed: Listed) -> List<Text> {
  var row = payment_cells(listed)
  row.push(reais(listed.payment.charged))
  row
}

fn payment_cells(listed: Listed) -> List<Text> {
  payment = listed.payment
  date = time.Date.from_day_number(payment.day).text()
  [listed.id, date, listed.card, listed.merchant, reais(payment.amount), "{payment.installments}"]
}

fn unchecked_row(listed: Refund, reason: Reason) -> List<Text> {
  refund_cells(listed) + [reais(listed.charged()), reason.name.replace("_", " ")]
}

fn refund_cells(listed: Refund) -> List<Text> {
  date = time.Date.from_day_number(listed.as_sale.day).text()
  [listed.id, date, listed.merchant, listed.sale_id, reais(listed.amount())]
}

// `count` is the size of the whole group, of which `rows` are the largest.
fn group_text(
  title: Str,
  take headings: List<Text>,
  take rows: List<List<Text>>,
  count: Int,
) -> Text {
  if rows.is_empty() { return "  {title}\n" }

  left_out = count - rows.size
  more = if left_out > 0 { "    and {left_out.with_commas()} more\n" } else { "" }
  "  {title}\n{grid([headings] + rows, indent: "    ")}{more}"
}

// Lines up rows, of which the first has the headings.
fn grid(rows: [List<Text>], indent: Str = "  ") -> Text {
  var aligner = aligner_for(rows[0], indent)
  for row in rows { aligner.measure(row) }
  var out = ""
  for row in rows { out.add(aligner.line(row)) }
  out
}

fn aligner_for(headings: [Text], indent: Str = "  ") -> Aligner {
  alignments =
    headings.map(heading => if number_headings.has(heading) { unicode.Align.right } else { :left })
  Aligner.new(alignments, indent)
}

fn reais(centavos: i128) -> Text { money.amount_text(centavos).with_commas() }

fn payments(count: Int) -> Text { for_payments.counted(count) }
