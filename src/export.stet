// The commands that write CSV. Each function writes the rows for one page of the statement.
import csv
import ./audit { Audit }
import ./cheaper { Obstacle }
import ./installments
import ./money { amount_text }
import ./statement { Page }
import ./table { Table }

pub const lines_header = "id,status,rule,amount,charged,due,difference,cause,rule_used\n"
pub const schedule_header = "id,installment,of,amount,fee,net\n"
pub const near_misses_header = "id,obstacle,rule,due,cheaper_rule,cheaper_fee,saving\n"

// An id is someone else's text, so it mustn't run as a formula when the output is opened.
fn new_writer() -> csv.Writer { csv.Writer.for_people(',', line_ending: :lf) }

// A row for each payment.
pub fn lines(table: Table, page: Page) -> Text {
  audit = Audit.new(table, page.payments)
  var out = new_writer()
  for index, payment in page.payments {
    id = Text(page.labels(index).id)
    (amount, charged) = (amount_text(payment.amount), amount_text(payment.charged))
    if audit.dues[index] is some(due) {
      difference = payment.charged - due.fee
      explanation = audit.explanation(index)
      out.write_row([
        id,
        status(difference),
        table.rules[due.rule].name,
        amount,
        charged,
        amount_text(due.fee),
        amount_text(difference),
        explanation?.cause.name else "",
        if explanation?.rule_used is some(rule) { table.rules[rule].name } else { "" },
      ])
    } else {
      out.write_row([id, "unmatched", "", amount, charged, "", "", "", ""])
    }
  }

  out.take_text()
}

fn status(difference: Int) -> Str {
  if difference > 0 { "overcharged" } else if difference < 0 { "undercharged" } else { "correct" }
}

// A row for each installment, with its part of the payment and of the fee that's due.
pub fn schedule(table: Table, page: Page) -> Text {
  audit = Audit.new(table, page.payments)
  var out = new_writer()
  for index, payment in page.payments {
    (id, count) = (page.labels(index).id, payment.installments)
    fees = audit.dues[index].map(due => installments.split(due.fee, count))
    for at, amount in installments.split(payment.amount, count) {
      (fee, net) = match fees {
        some(parts) => (amount_text(parts[at]), amount_text(amount - parts[at]))
        none => ("", "")
      }

      out.write_row([id, "{at + 1}", "{count}", amount_text(amount), fee, net])
    }
  }

  out.take_text()
}

// A row for each obstacle that keeps a payment from a cheaper rule.
pub fn near_misses(table: Table, page: Page) -> Text {
  audit = Audit.new(table, page.payments)
  misses = Obstacle.all.map(obstacle => audit.near_misses(obstacle))
  var out = new_writer()
  for index, matched in audit.dues {
    due = matched else continue
    for obstacle in Obstacle.all {
      miss = misses[Int(obstacle)][index] else continue
      out.write_row([
        page.labels(index).id,
        obstacle.name,
        table.rules[due.rule].name,
        amount_text(due.fee),
        table.rules[miss.rule].name,
        amount_text(miss.fee),
        amount_text(due.fee - miss.fee),
      ])
    }
  }

  out.take_text()
}
