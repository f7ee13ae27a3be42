# Notes

## Open questions about the spec

None.

## Rules that must always hold

A *payment* is a sale. A *refund* is a row with a negative amount. The *period* is the days from
`--from` to `--to`, and has every day if neither is given.

1. Every payment in the period gets exactly the rule and fee that a plain top-to-bottom search gives,
   or is listed as unmatched. That fee is never below its rule's minimum or above its cap.
2. The installments of a payment or a refund add up to its amount, to the centavo.
3. A rule never applies to a payment outside its dates. A refund shows its sale's rule, even one that
   has since expired.
4. Each line after a header that isn't blank is exactly one payment, one refund or one rule. Otherwise
   the file is refused whole, with the bad row's line, whatever its date. Every row that's dated in the
   period is counted exactly once, and no other row is.
5. An answer is for one version of the statement, and never mixes two. So a refund is never checked
   against another version's sale.
6. A cheaper rate is only shown if it really costs less, and changing that one thing would get it.
   No rule that the same kind of change would get is cheaper, and none is missed.
7. Every value that "it needs" names gets the payment that row's cheaper rule. No value nearer to the
   payment's own does, and neither does the value just past the run's far end.
8. Every refund in the period is checked against its one sale, or listed as unchecked. That's never
   another merchant's sale, and another merchant's rows never change the refund's answer, whether or
   not the rule table names either merchant.
9. A sale's checked refunds never total more than its amount, nor are they due more than its due fee
   back. When they reach its amount, they're due exactly that fee back.
10. Refunds never change a sale's rule, due fee, cause or cheaper rates, and a period never changes any
    row's. So a refund's sale, and that sale's other refunds, may have any date in the file.
11. A cell wider than 64 columns is never cut, and never changes how another row is printed.

## Other rules that a user would notice

### Reading the files

- Blank lines are skipped. Spaces around any cell are dropped, but not no-break spaces. A byte-order
  mark is only dropped at the start of a file.
- A quote that's still open at the end of its line is refused as a line break in a cell, with that
  line, whether or not a later line closes it.
- A rule's name can't be repeated, and its `note` is ignored.
- A minus sign goes right before its digits, and a plus sign is refused, in a refund's fee too.
- An amount of -0.00 is a bad row. So is a sale whose fee has a minus sign, or whose `refund_of` is
  filled in. A refund's fee is positive if it was charged, and one of -0.00 is zero.
- `refund_of` can't be in the header twice. A misspelling of it is refused even with no refund or
  beside the real column, and is reported before a missing or repeated column. Spaces around the right
  spelling are no mistake.
- Rows that are added to a statement after it's opened are left out. One that's rewritten while it's
  being checked is read again, with any rows that it has by then. Once CSV is being printed, a change
  to a row that's still to come makes the command say that its output is incomplete, and exit with 3.
  The header counts as the first row for that.
- A last row with no line break that's seen to go on counts as a change. A statement that has changed
  its size, and has no last line break when it's read again, is refused.

### Fees and their causes

- A percentage is rounded once, for the whole payment. A contract that rounds another way shows up
  under the cause "rounding".
- A minimum fee may be more than the payment, whose net is then negative.
- The difference is what was charged minus what's due, and a positive one is an overcharge. There's no
  tolerance, and overcharges and undercharges are never netted against each other.
- A payment's likely cause is the first of these that gives the charged fee:
  1. The right rule's cap or minimum was ignored, it was rounded the wrong way, or each installment was
     priced by itself.
  2. Another rule was used: one further down, one that had expired or hadn't started, or one for other
     installments, another amount, another card type or another merchant. The payment may fail at most
     one of its conditions, and between rules with the same cause, the first in the table is named.
  3. The fee was charged twice, or not at all. Anything else is unexplained.
- A rule that never applied is explained by the first of its conditions that no payment meets, in the
  order date, card, merchant, amount, installments. One that only refunds would fit never applied.
- `installments` splits the due fee as it does the amount, and the first installments take the odd
  centavos, one each. A refund is split by its own number of installments, with the signs reversed. An
  unmatched payment or an unchecked refund has no fee or net.

### Cheaper rates

- For each obstacle, a payment shows its cheapest rule, which may not be the nearest. Between equal
  fees it's the rule with the lowest minimum, then cap, then percentage, and then the first.
- A saving is measured from the fee that's due, not the one charged, and on the payment's own amount,
  even if the rule needs another. An unmatched payment or a refund has no cheaper rate.
- For installments, an amount or a date, "it needs" is one unbroken run of values, such as `5 to 12` or
  `up to 29.99`. If higher rules take parts of the cheaper rule's range, it's the whole of the nearest
  run that's left.

### Refunds

- A refund's sale may be anywhere in the file, but is never another refund. Ids are compared exactly,
  and the two rows' card types and installments needn't agree.
- A sale's refunds are taken by date, and then in file order. After each, the total to give back is the
  sale's due fee, times the amount refunded so far, divided by the sale's amount, with half a centavo
  rounded up. Each refund is due the increase, and has no minimum or cap of its own. So three thirds
  of a sale that's due 1.00 are due -0.33, -0.34 and -0.33. One that's due nothing back, and gets
  nothing back, is correct.
- An unchecked refund has no due fee. It doesn't count toward the amount refunded, so a later, smaller
  one may still be checked. Its reason is the first of these that fits:
  1. `no_sale`: no sale of its merchant has that id.
  2. `several_sales`: more than one has.
  3. `sale_unmatched`: no rule fits the sale.
  4. `before_sale`: its date is earlier than the sale's.
  5. `exceeds_sale`: the amount refunded would pass the sale's.
- A wrong refund's likely cause is the first of these that fits, or else `unexplained`:
  1. `fee_kept`: its fee is zero.
  2. `share_of_charged`: the same working gives its fee from the fee that the sale was charged.
  3. `rounding`: it's one centavo off.
  4. `priced_as_sale`: ignoring signs, its fee is what its own row would be due as a sale. That rule is
     named as the one used, even if it's the sale's. A row that no rule fits never has this cause.
- The report's usual sections are about sales alone. If the period has a refund, four more follow: the
  refunds' totals, overcharges and undercharges, and the unchecked ones. `lines` has each refund in its
  place, and gives an unchecked one's reason as its cause.

### Options and output

- `--from` and `--to` may also come before the command, but `--top` may not. It's bad input to give one
  twice, even with equal values, or a `--from` that's later than `--to`. So is a date that doesn't exist,
  is written another way than in the files, or has spaces around it.
- A row is in the period by its own `date`, whatever its installments, and the statement needn't be in
  order. A period with no rows is no error.
- With a period, the report begins with a `PERIOD` section. Its lists, its exit code and the rules that
  never applied go by the period's rows alone, but a cheaper rate may need a date outside it.
- A column of the report is as wide as its widest cell that takes at most 64 terminal columns.
- In CSV output, a cell that a spreadsheet could run as a formula gets a `'` before it, and a row with
  a negative number is quoted.
- With a deal of twelve rules for each of up to 50,000 merchants, time and memory grow about in step
  with the table, for any size of statement. With 20,000, `report` and `cheaper` take under 1 GB, and at
  most three times as long as for a year of ten million payments, on any part of it or with a last rule
  for everything.
