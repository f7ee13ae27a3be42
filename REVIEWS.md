# Reviews

## 2027-01-09, at 0971706

**No bug was found.**

### What was tried

- 4,000 random rule tables and statements, of up to 12,000 rows, against a new model in Python. It
  compared every cell of all four commands, and the exit codes. They had periods, refunds, repeated ids,
  ties, the largest amounts, far dates, quotes, CRLF, blank lines, very long rows and pipes.
- Odd text by hand: bare CRs, byte-order marks, stray quotes, control characters, ids like formulas,
  malformed amounts and dates, empty files, and bad or extreme values of `--from`, `--to` and `--top`.
- A statement that's cut short, replaced, removed or added to while it's being printed, one behind a
  link, one given twice over, the program's own output as its input, and a full disk. In 800 runs that
  raced with a rewrite, each answer was for one whole version, or the exit code was 2 or 3.
- Speed. A million payments took at most 2.3 s against each of 13 tables of 3,000 to 180,000 rules, and
  4 s and 1.4 GB with `--top 1000000`. On ten million, a period took at most 1.12 times as long as the
  whole file.

### Known gaps, for the owner to decide

README.md or NOTES.md names each of these, so none is a bug. Each was tried, and gives no warning.

1. **A refund that's missing from the file hides refunding too much.** A sale of 100.00 is refunded
   60.00 in January and 60.00 in February. If the file lacks January's refund, February's is correct.
   With it, February's is `exceeds_sale`, with or without a period.
2. **A refund may be checked against a stranger's sale.** With no `refund_of`, a refund `a` at merchant
   `bar` is correct against an unrelated sale `a` at `loja`. That matters if each merchant numbers its
   own sales, and the real sale isn't in the file.
3. **Only the last `--from` or `--to` is read.** A slip such as `--from 2026-02-01 --from 2026-03-01`
   leaves out February's overcharge, and `report` exits with 0. Its `PERIOD` section says `from
   2026-03-01`, but the CSV commands give no sign.
4. **A saving under "With another amount" is priced on the amount that was paid.** A payment of 10.00 at
   3% is shown as saving 0.10 under a 2% rule that starts at 1,000.00. No payment could really have that
   fee of 0.20, yet it's in the group's total to save.

The owner has already chosen to keep these three, and they're as they were:

5. **A file that's cut off is accepted.** A last fee of 27.90 that's cut to 2 is an undercharge of 25.90.
   A last rule's cap that's cut to 1 makes a fee of 1.00 on 1,000.00 at 2% correct.
6. **A row that's there twice is correct twice,** and `report` exits with 0. `lines` also calls both
   copies of a refund of half a sale correct.
7. **A name that only looks the same gets the general rule.** `Loja`, or `loja` with a no-break space,
   passes as correct at 2% where `loja` is due 1%. So does `São` with a combining accent.
