// The commands that write CSV. Each function writes the rows for one page of the statement.
import csv
import ./audit
import ./money { amount_text }
import ./statement { Page }
import ./table { Table }

pub const lines_header = "id,status,rule,amount,charged,due,difference\n"

// An id is someone else's text, so it mustn't run as a formula when the output is opened.
fn new_writer() -> csv.Writer { csv.Writer.for_people(',', line_ending: :lf) }

// A row for each payment.
pub fn lines(table: Table, page: Page) -> Text {
  var out = new_writer()
  for index, finding in audit.findings(table, page.payments) {
    payment = finding.payment
    id = Text(page.labels(index).id)
    (amount, charged) = (amount_text(payment.amount), amount_text(payment.charged))
    if finding.due is some(due) {
      difference = payment.charged - due.fee
      out.write_row([
        id,
        status(difference),
        table.rules[due.rule].name,
        amount,
        charged,
        amount_text(due.fee),
        amount_text(difference),
      ])
    } else {
      out.write_row([id, "unmatched", "", amount, charged, "", ""])
    }
  }

  out.take_text()
}

fn status(difference: Int) -> Str {
  if difference > 0 { "overcharged" } else if difference < 0 { "undercharged" } else { "correct" }
}
