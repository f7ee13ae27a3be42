// The payments that the report shows, and a compact list for when it has to show them all.
import ./rules { Payment }

// A payment, with its labels copied out of the page.
pub data Listed { id: Text, card: Text, merchant: Text, payment: Payment }

// Joining two of these keeps their runs apart, so a long one is never copied to a larger buffer.
pub type Listing { runs: List<Run> = [] }

// Each payment's id, card type and merchant are three lines of `labels`.
type Run { payments: List<Payment> = [], labels: Text = "" }

pub fn Listing.new() -> Listing { Listing {} }

pub fn Listing.push(edit self, listed: Listed) {
  require not (listed.id.has('\n') or listed.card.has('\n') or listed.merchant.has('\n'))

  if @runs.is_empty() { @runs.push(Run {}) }
  edit run = @runs[@runs.size - 1]
  run.payments.push(listed.payment)
  run.labels.add("{listed.id}\n{listed.card}\n{listed.merchant}\n")
}

pub fn Listing.append(edit self, take later: Listing) { @runs.append(take later.runs) }

pub fn Listing.each<E>(self, visit: fn(Listed) fails E) {
  for run in @runs {
    var labels = run.labels.split('\n')
    for payment in run.payments {
      (some(id), some(card), some(merchant)) =
        (labels.next(), labels.next(), labels.next()) else panic("each payment has three labels")
      visit(Listed { id, card, merchant, payment })
    }
  }
}

test "payments come out as they went in, in order" (parts: List<List<Listed>>) {
  var whole = Listing.new(), all = List<Listed>()
  for payments in parts {
    var part = Listing.new()
    for each in payments {
      (id, card) = (each.id.replace("\n", ""), each.card.replace("\n", ""))
      listed = Listed { ..each, id, card, merchant: each.merchant.replace("\n", "") }
      part.push(listed)
      all.push(listed)
    }

    whole.append(part)
  }

  var found = List<Listed>()
  whole.each(listed => found.push(listed))
  expect found == all
}
