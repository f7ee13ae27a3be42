// The commands that write CSV. Each function writes the rows for one page of the statement.
import csv
import ./audit { Audit }
import ./cheaper { Obstacle }
import ./installments
import ./money { amount_text }
import ./page { Page, Rows }
import ./shortlist { Shortlists }

pub const lines_header = "id,status,rule,amount,charged,due,difference,cause,rule_used\n"
pub const schedule_header = "id,installment,of,amount,fee,net\n"
pub const near_misses_header = "id,obstacle,rule,due,cheaper_rule,cheaper_fee,saving\n"

// An id is someone else's text, so it mustn't run as a formula when the output is opened.
fn new_writer() -> csv.Writer { csv.Writer.for_people(',', line_ending: :lf) }

fn write_page(page: Page, add_batch: fn(edit Audit, Rows, edit csv.Writer)) -> Text {
  var audit = Audit.new(page.contract.table), out = new_writer()
  page.each_batch(rows => add_batch(edit audit, rows, edit out))
  out.take_text()
}

// A row for each payment.
pub fn lines(page: Page) -> Text { write_page(page, add_lines) }

fn add_lines(edit audit: Audit, rows: Rows, edit out: csv.Writer) {
  audit.match_all(rows.batch())
  table = audit.table
  for index, payment in rows.batch().payments() {
    id = rows.id(index)
    (amount, charged) = (amount_text(payment.amount), amount_text(payment.charged))
    if audit.matcher.due(index) is some(due) {
      difference = payment.charged - due.fee
      explanation = audit.explanation(rows.batch(), index)
      out.write_row([
        id,
        status(difference),
        table.rules[due.rule].name,
        amount,
        charged,
        amount_text(due.fee),
        amount_text(difference),
        explanation?.cause.name else "",
        if explanation?.rule_used is some(rule) { table.rules[rule].name } else { "" },
      ])
    } else {
      out.write_row([id, "unmatched", "", amount, charged, "", "", "", ""])
    }
  }
}

fn status(difference: Int) -> Str {
  if difference > 0 { "overcharged" } else if difference < 0 { "undercharged" } else { "correct" }
}

// A row for each installment, with its part of the payment and of the fee that's due.
pub fn schedule(page: Page) -> Text { write_page(page, add_schedule) }

fn add_schedule(edit audit: Audit, rows: Rows, edit out: csv.Writer) {
  audit.match_all(rows.batch())
  for index, payment in rows.batch().payments() {
    (id, count) = (rows.id(index), payment.installments)
    fees = audit.matcher.due(index).map(due => installments.split(due.fee, count))
    for at, amount in installments.split(payment.amount, count) {
      (fee, net) = match fees {
        some(parts) => (amount_text(parts[at]), amount_text(amount - parts[at]))
        none => ("", "")
      }

      out.write_row([id, "{at + 1}", "{count}", amount_text(amount), fee, net])
    }
  }
}

// A row for each obstacle that keeps a payment from a cheaper rule.
pub fn near_misses(page: Page, shortlists: Shortlists?) -> Text {
  write_page(page, (edit audit, rows, edit out) => {
    audit.find_all(rows.batch(), shortlists)
    add_near_misses(audit, rows, edit out)
  })
}

fn add_near_misses(audit: Audit, rows: Rows, edit out: csv.Writer) {
  table = audit.table
  for index in 0..rows.batch().size {
    due = audit.matcher.due(index) else continue
    for obstacle in Obstacle.all {
      miss = audit.near_miss(index, obstacle) else continue
      out.write_row([
        rows.id(index),
        obstacle.name,
        table.rules[due.rule].name,
        amount_text(due.fee),
        table.rules[miss.rule].name,
        amount_text(miss.fee),
        amount_text(due.fee - miss.fee),
      ])
    }
  }
}
