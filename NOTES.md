# Notes

## Open questions about the spec

None.

## Rules that must always hold

1. Every payment gets exactly the rule and fee that a plain top-to-bottom search gives, or is listed
   as unmatched.
2. A rule never applies outside its dates.
3. A payment's installments add up to the payment, to the centavo.
4. A fee is never below its rule's minimum or above its cap.
5. A cheaper rate is only shown if it really costs less, and changing that one thing would get it.
   No rule that the same kind of change would get is cheaper, and none is missed.
6. No payment is skipped or read twice. A file with a bad row is refused whole, with that row's
   line.
7. Every value that "it needs" names really gets the payment that row's cheaper rule.
8. No value nearer to the payment's own gets it that rule, and neither does the value just past the
   run's far end.
9. An answer is for one version of the statement, and never mixes two.
10. In a file that's accepted, each line after the header that isn't blank is exactly one payment or
    one rule.
11. A cell wider than 64 columns is never cut, and never changes how another row is printed.

## Other rules that a user would notice

- A percentage is rounded once, for the whole payment. A contract that rounds another way shows up
  under the cause "rounding".
- A minimum fee may be more than the payment. A payment of 0.05 under a minimum of 0.10 has a fee of
  0.10, and its net is negative.
- The first installments take the odd centavos, one each.
- Spaces around any cell are dropped, but not no-break spaces. A byte-order mark is only dropped at
  the start of a file.
- A quote that's still open at the end of its line is refused as a line break in a cell, whether or
  not a later line closes it.
- A rule's name can't be repeated. An unknown column in the rule table is refused, since it may be a
  condition.
- There's no tolerance: a fee that's one centavo off is a discrepancy.
- Overcharges and undercharges are never netted against each other.
- Where several mistakes give the charged fee, the cause is the first in README.md's list. Between
  rules with the same cause, the first in the table is named.
- Another rule is only blamed for a fee if the payment fails at most one of its conditions.
- For each obstacle, a payment shows its cheapest rule, which may not be the nearest. Between equal
  fees it's the rule with the lowest minimum, then cap, then percentage, and then the first.
- A saving is measured from the fee that's due, not the one charged, and on the payment's own amount.
  An unmatched payment has no cheaper rate.
- A rule that never applied is explained by the first of its conditions that no payment meets, in
  the order date, card, merchant, amount, installments.
- `installments` splits the fee that's due in the same way as the amount. An unmatched payment's
  installments have no fee or net.
- In CSV output, a cell that a spreadsheet could run as a formula gets a `'` before it, and a row with
  a negative number is quoted.
- Rows that are added to a statement after it's opened are left out. One that's rewritten while it's
  being checked is read again, with any rows that it has by then. Once CSV is being printed, a change
  to a row that's still to come makes the command say that its output is incomplete, and exit with 3.
- The header counts as the statement's first row, for a change to it. So once CSV has been printed
  for a payment, a change to just the header leaves the output whole.
- The last row needs no line break, but one that's seen to go on counts as a change. A statement that
  has changed its size, and has no last line break when it's read again, is refused.
