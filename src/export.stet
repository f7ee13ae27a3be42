// The commands that write CSV. Each function writes the rows for one page of the statement.
import csv
import ./audit
import ./installments
import ./money { amount_text }
import ./statement { Page }
import ./table { Table }

pub const lines_header = "id,status,rule,amount,charged,due,difference,cause,rule_used\n"
pub const schedule_header = "id,installment,of,amount,fee,net\n"

// An id is someone else's text, so it mustn't run as a formula when the output is opened.
fn new_writer() -> csv.Writer { csv.Writer.for_people(',', line_ending: :lf) }

// A row for each payment.
pub fn lines(table: Table, page: Page) -> Text {
  var out = new_writer()
  for index, finding in audit.findings(table, page.payments) {
    payment = finding.payment
    id = Text(page.labels(index).id)
    (amount, charged) = (amount_text(payment.amount), amount_text(payment.charged))
    if finding.due is some(due) {
      difference = payment.charged - due.fee
      out.write_row([
        id,
        status(difference),
        table.rules[due.rule].name,
        amount,
        charged,
        amount_text(due.fee),
        amount_text(difference),
        finding.explanation?.cause.name else "",
        if finding.explanation?.rule_used is some(rule) { table.rules[rule].name } else { "" },
      ])
    } else {
      out.write_row([id, "unmatched", "", amount, charged, "", "", "", ""])
    }
  }

  out.take_text()
}

fn status(difference: Int) -> Str {
  if difference > 0 { "overcharged" } else if difference < 0 { "undercharged" } else { "correct" }
}

// A row for each installment, with its part of the payment and of the fee that's due.
pub fn schedule(table: Table, page: Page) -> Text {
  var out = new_writer()
  for index, finding in audit.findings(table, page.payments) {
    (id, count) = (page.labels(index).id, finding.payment.installments)
    fees = finding.due.map(due => installments.split(due.fee, count))
    for at, amount in installments.split(finding.payment.amount, count) {
      (fee, net) = match fees {
        some(parts) => (amount_text(parts[at]), amount_text(amount - parts[at]))
        none => ("", "")
      }

      out.write_row([id, "{at + 1}", "{count}", amount_text(amount), fee, net])
    }
  }

  out.take_text()
}
