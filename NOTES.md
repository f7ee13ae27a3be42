# Notes

## Open questions about the spec

None.

## Rules that must always hold

A *payment* is a sale. A *refund* is a row with a negative amount. The *period* is the days from
`--from` to `--to`, and has every day if neither is given.

1. Every payment in the period gets exactly the rule and fee that a plain top-to-bottom search gives,
   or is listed as unmatched. That fee is never below its rule's minimum or above its cap.
2. The installments of a payment or a refund add up to its amount, to the centavo.
3. A rule never applies to a payment outside its dates. A refund shows its sale's rule, even one that
   has since expired.
4. Each line after a header that isn't blank is exactly one payment, one refund or one rule. Otherwise
   the file is refused whole, with the bad row's line, whatever its date. Every row that's dated in the
   period is counted exactly once, and no other row is.
5. An answer is for one version of the statement, and never mixes two. So a refund is never checked
   against another version's sale.
6. A cheaper rate is only shown if it really costs less, and changing that one thing would get it.
   No rule that the same kind of change would get is cheaper, and none is missed.
7. Every value that "it needs" names gets the payment that row's cheaper rule. No value nearer to the
   payment's own does, and neither does the value just past the run's far end.
8. Every refund in the period is checked against its one sale, or listed as unchecked. That's never
   another merchant's sale, and another merchant's rows never change the refund's answer, whether or
   not the rule table names either merchant.
9. A sale's checked refunds never total more than its amount, nor are they due more than its due fee
   back. When they reach its amount, they're due exactly that fee back.
10. Refunds never change a sale's rule, due fee, cause or cheaper rates, and a period never changes any
    row's. So a refund's sale, and that sale's other refunds, may have any date in the file.
11. A cell wider than 64 columns is never cut, and never changes how another row is printed.

## Other rules that a user would notice

- A percentage is rounded once, for the whole payment. A contract that rounds another way shows up
  under the cause "rounding".
- A minimum fee may be more than the payment. A payment of 0.05 under a minimum of 0.10 has a fee of
  0.10, and its net is negative.
- The first installments take the odd centavos, one each.
- Spaces around any cell are dropped, but not no-break spaces. A byte-order mark is only dropped at
  the start of a file.
- A quote that's still open at the end of its line is refused as a line break in a cell, whether or
  not a later line closes it.
- A rule's name can't be repeated. An unknown column in the rule table is refused, since it may be a
  condition.
- There's no tolerance: a fee that's one centavo off is a discrepancy.
- Overcharges and undercharges are never netted against each other.
- Where several mistakes give the charged fee, the cause is the first in README.md's list. Between
  rules with the same cause, the first in the table is named.
- Another rule is only blamed for a fee if the payment fails at most one of its conditions.
- For each obstacle, a payment shows its cheapest rule, which may not be the nearest. Between equal
  fees it's the rule with the lowest minimum, then cap, then percentage, and then the first.
- A saving is measured from the fee that's due, not the one charged, and on the payment's own amount.
  An unmatched payment has no cheaper rate.
- A rule that never applied is explained by the first of its conditions that no payment meets, in
  the order date, card, merchant, amount, installments.
- `installments` splits the fee that's due in the same way as the amount. An unmatched payment's
  installments have no fee or net.
- A minus sign goes right before its digits, and a plus sign is refused, in a refund's fee too.
- An amount of -0.00, or a sale's fee of -0.00, is a bad row. A refund's fee of -0.00 is zero.
- `refund_of` can't be in the header twice. A refund is never another refund's sale.
- A misspelled `refund_of` is reported before a missing or repeated column. Spaces around the right
  spelling are no mistake.
- A refund that's too large for what's left of its sale doesn't stop a later, smaller one from being
  checked.
- A refund that's due nothing back, and gets nothing back, is correct.
- A refund that was priced as a sale names the rule that its own row would get, even if that's its
  sale's rule. A row that no rule would fit never has that cause.
- A rule that only refunds would fit counts as never applied.
- `--from` and `--to` may also come before the command, but `--top` may not. Spaces around their
  dates aren't dropped.
- With a deal of twelve rules for each of up to 50,000 merchants, time and memory grow about in step
  with the table, for any size of statement. With 20,000, `report` and `cheaper` take under 1 GB, and at
  most three times as long as for a year of ten million payments, on any part of it or with a last rule
  for everything.
- In CSV output, a cell that a spreadsheet could run as a formula gets a `'` before it, and a row with
  a negative number is quoted.
- Rows that are added to a statement after it's opened are left out. One that's rewritten while it's
  being checked is read again, with any rows that it has by then. Once CSV is being printed, a change
  to a row that's still to come makes the command say that its output is incomplete, and exit with 3.
- The header counts as the statement's first row, for a change to it. So once CSV has been printed
  for a row, a change to just the header leaves the output whole.
- The last row needs no line break, but one that's seen to go on counts as a change. A statement that
  has changed its size, and has no last line break when it's read again, is refused.
