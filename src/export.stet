// The commands that write CSV.
import csv
import io
import ./audit { Audit }
import ./cheaper { Obstacle }
import ./installments
import ./money { amount_text }
import ./output { Output }
import ./page { Rows }
import ./relay
import ./rule_file { Contract }
import ./shortlist { Shortlists }
import ./statement { Cursor, Statement }

pub table Format | header: Str {
  lines          | "id,status,rule,amount,charged,due,difference,cause,rule_used"
  schedule       | "id,installment,of,amount,fee,net"
  near_misses    | "id,obstacle,rule,due,cheaper_rule,cheaper_fee,saving"
}

// An id is someone else's text, so it mustn't run as a formula when the output is opened.
fn new_writer() -> csv.Writer { csv.Writer.for_people(',', line_ending: :lf) }

// The statement has to have been checked.
pub fn print(format: Format, statement: Statement, contract: Contract) {
  shortlists = if format is :near_misses {
    shortlist.for_statement(contract.table, statement.rough_payment_count())
  } else {
    none
  }

  io.write_stdout("{format.header}\n")
  relay.print(
    statement.page_count(),
    () => Worker { cursor: Cursor.new(statement, contract), audit: Audit.new(contract.table) },
    (edit worker, page, edit out) => worker.write_page(page, format, shortlists, edit out),
  )
  statement.fail_if_changed()
}

type Worker { cursor: Cursor, audit: Audit }

fn Worker.write_page(
  edit self,
  page: Size,
  format: Format,
  shortlists: Shortlists?,
  edit out: Output,
) {
  edit audit = @audit
  @cursor.each_batch(page, rows => {
    var writer = new_writer()
    match format {
      :lines => add_lines(edit audit, rows, edit writer)
      :schedule => add_schedule(edit audit, rows, edit writer)
      :near_misses => {
        audit.find_all(rows.batch(), shortlists)
        add_near_misses(audit, rows, edit writer)
      }
    }

    out.add(writer.take_text())
  })
}

// A row for each payment.
fn add_lines(edit audit: Audit, rows: Rows, edit out: csv.Writer) {
  audit.match_all(rows.batch())
  table = audit.table
  for index, payment in rows.batch().payments() {
    id = rows.id(index)
    (amount, charged) = (amount_text(payment.amount), amount_text(payment.charged))
    if audit.matcher.due(index) is some(due) {
      difference = payment.charged - due.fee
      explanation = audit.explanation(rows.batch(), index)
      out.write_row([
        id,
        status(difference),
        table.rules[due.rule].name,
        amount,
        charged,
        amount_text(due.fee),
        amount_text(difference),
        explanation?.cause.name else "",
        if explanation?.rule_used is some(rule) { table.rules[rule].name } else { "" },
      ])
    } else {
      out.write_row([id, "unmatched", "", amount, charged, "", "", "", ""])
    }
  }
}

fn status(difference: Int) -> Str {
  if difference > 0 { "overcharged" } else if difference < 0 { "undercharged" } else { "correct" }
}

// A row for each installment, with its part of the payment and of the fee that's due.
fn add_schedule(edit audit: Audit, rows: Rows, edit out: csv.Writer) {
  audit.match_all(rows.batch())
  for index, payment in rows.batch().payments() {
    (id, count) = (rows.id(index), payment.installments)
    fees = audit.matcher.due(index).map(due => installments.split(due.fee, count))
    for at, amount in installments.split(payment.amount, count) {
      (fee, net) = match fees {
        some(parts) => (amount_text(parts[at]), amount_text(amount - parts[at]))
        none => ("", "")
      }

      out.write_row([id, "{at + 1}", "{count}", amount_text(amount), fee, net])
    }
  }
}

// A row for each obstacle that keeps a payment from a cheaper rule.
fn add_near_misses(audit: Audit, rows: Rows, edit out: csv.Writer) {
  table = audit.table
  for index in 0..rows.batch().size {
    due = audit.matcher.due(index) else continue
    for obstacle in Obstacle.all {
      miss = audit.near_miss(index, obstacle) else continue
      out.write_row([
        rows.id(index),
        obstacle.name,
        table.rules[due.rule].name,
        amount_text(due.fee),
        table.rules[miss.rule].name,
        amount_text(miss.fee),
        amount_text(due.fee - miss.fee),
      ])
    }
  }
}
