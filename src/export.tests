// Compares the CSV commands with a model that gives every row to the CSV library.
import csv
import random { Rng }
import server/scenarios { CommandResult }
import ./causes
import ./commands/helpers { run_on }
import ./findings
import ./money { amount_text }
import ./plain
import ./rules { Payment }
import ./samples { rules_header }
import ./table { Table }

const rule_text = """
  {rules_header}
  =formula,,,debit,acme,,,,,0.5,,
  São João à vista,,,credit,acme,,,1,1,1.5,,
  a-name-that-is-longer-than-32-bytes,,,debit,,,,,,1,0.10,15.00
  a-name-that-is-far-too-long-to-be-copied-with-just-one-or-two-vectors,,,credit,,1000.00,,,3,2,,
  credit,,,credit,,,,,6,3,0.50,
  credit-7,,,credit,,,,7,,4,,
  """

fn any_sale(edit rng: Rng, table: Table, ids: [Str]) -> (Text, Payment) {
  var payment = Payment {
    day: 0,
    card: [0, 1, 2, 2, 2][rng.below(5)],
    merchant: rng.below(2),
    amount: rng.below(10.pow([2, 4, 4, 5, 6, 7, 12][rng.below(7)])),
    installments: [1, 1, 2, 7, 12][rng.below(5)],
    charged: rng.below(300),
  }

  if rng.below(4) > 0 and plain.search(table.rules, payment) is some(due) {
    payment.charged = due.fee
  }

  (Text(ids[rng.below(ids.size)]), payment)
}

fn statement_text(sales: [(Text, Payment)]) -> Text {
  var out = csv.Writer.for_programs(',', line_ending: :lf)
  out.write_row(["id", "date", "card", "merchant", "amount", "installments", "fee"])
  for (id, sale) in sales {
    (card, merchant) = (["gift", "debit", "credit"][sale.card], ["other", "acme"][sale.merchant])
    out.write_row([
      id,
      "1970-01-01",
      card,
      merchant,
      amount_text(sale.amount),
      "{sale.installments}",
      amount_text(sale.charged),
    ])
  }

  out.take_text()
}

fn model_line(table: Table, id: Text, sale: Payment) -> List<List<Text>> {
  (amount, charged) = (amount_text(sale.amount), amount_text(sale.charged))
  due = plain.search(table.rules, sale)
    else return [[id, "unmatched", "", amount, charged, "", "", "", ""]]
  (rule, difference) = (table.rules[due.rule], sale.charged - due.fee)
  explanation = causes.explain(table, rule.price, sale)
  used = if explanation?.rule_used is some(other) { table.rules[other].name } else { "" }
  verdict = ["undercharged", "correct", "overcharged"][difference.sign() + 1]
  [
    [
      id,
      verdict,
      rule.name,
      amount,
      charged,
      amount_text(due.fee),
      amount_text(difference),
      explanation?.cause.name else "",
      used,
    ],
  ]
}

fn model_installments(table: Table, id: Text, sale: Payment) -> List<List<Text>> {
  count = sale.installments
  amounts = installments.split(sale.amount, count)
  fees = plain.search(table.rules, sale).map(due => installments.split(due.fee, count))
  List.filled_by(count, at => {
    (fee, net) = match fees {
      some(parts) => (amount_text(parts[at]), amount_text(amounts[at] - parts[at]))
      none => ("", "")
    }

    [id, "{at + 1}", "{count}", amount_text(amounts[at]), fee, net]
  })
}

fn model_near_misses(table: Table, id: Text, sale: Payment) -> List<List<Text>> {
  due = plain.search(table.rules, sale) else return []
  var rows = List<List<Text>>()
  for at, found in findings.near_misses(table, [sale]).flatten() {
    miss = found else continue
    (rule, cheaper) = (table.rules[due.rule].name, table.rules[miss.rule].name)
    rows.push([
      id,
      Obstacle.all[at].name,
      rule,
      amount_text(due.fee),
      cheaper,
      amount_text(miss.fee),
      amount_text(due.fee - miss.fee),
    ])
  }

  rows
}

fn printed(format: Format, rows: [List<Text>]) -> CommandResult {
  var out = csv.Writer.for_people(',', line_ending: :lf)
  for row in rows { out.write_row(row) }
  CommandResult { stdout: "{format.header}\n{out.take_text()}" }
}

test "each command prints what the model does" with scenarios {
  // A quote inside an id has the statement read by the CSV library.
  ids = [
    "p1",
    "tx-0042",
    "123e4567-e89b-12d3-a456-426614174000",
    "ID7",
    "-1",
    "é",
    "a,b",
    each("x", "x\"y"),
  ]
  table = rule_file.read(rule_text).table
  var rng = random.new(1)
  sales = List.filled_by(600, _ => any_sale(edit rng, table, ids))
  text = statement_text(sales)
  expect run_on("lines", rule_text, text)
    == printed(:lines, sales.flat_map(((id, sale)) => model_line(table, id, sale)))
  expect run_on("installments", rule_text, text)
    == printed(:installments, sales.flat_map(((id, sale)) => model_installments(table, id, sale)))
  expect run_on("cheaper", rule_text, text)
    == printed(:cheaper, sales.flat_map(((id, sale)) => model_near_misses(table, id, sale)))
}
