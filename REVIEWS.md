# Reviews

## 2027-01-09, at b7bfc85

**One bug was found, in speed.** No wrong answer was found. This looked where the review below didn't.

### Bug: with a deal for each of 20,000 merchants, `report` and `cheaper` can take minutes

The input is the year from slow/year.py, with a deal for all of its 20,000 merchants in place of 400.
That's 240,216 rules and ten million payments, of which 97% are correct. It takes a minute to make:

    sed 's/= 20_000, 400/= 20_000, 20_000/' slow/year.py > tmp/deals.py
    python3 tmp/deals.py tmp/deals && cd tmp/deals
    head -5000001 payments.csv > half.csv
    head -1000001 payments.csv > tenth.csv
    (cat rules.csv; echo 'fallback,,,,,,,,,3.00,,') > with-fallback.csv

| Command, on four cores | Payments | Time |
|-|-|-|
| `report rules.csv payments.csv` | 10,000,000 | 3.4 s |
| `report rules.csv half.csv` | 5,000,000 | **160 s** |
| `report rules.csv tenth.csv` | 1,000,000 | **33 s** |
| `report with-fallback.csv payments.csv` | 10,000,000 | **305 s** |
| `cheaper rules.csv payments.csv` | 10,000,000 | 2.2 s |
| `cheaper rules.csv tenth.csv` | 1,000,000 | **32 s** |

**Each should take a few seconds,** as the whole year does. Half of the same statement takes 47 times as
long as all of it, and one catch-all rule at the end of the table makes the year take 90 times as long.
Nothing is printed to say why. `lines` took under 2 s on both of the slowest inputs. The slow answers
seem right: `cheaper` prints the same 3.9 million rows for the tenth as for those payments in the year.

README.md's warnings don't cover this. Few fees are wrong, and the rules don't "all have limits of their
own": they share three ranges of amounts, three of installments and under 200 start dates.

It starts suddenly. With another table of 12 rules for each merchant, whose deals start on days spread
over two years, `cheaper` on a million payments took 0.8 s for 10,000 merchants and 44 s for 20,000.

### What else was tried

- 60,000 statements with a few bytes changed, against a strict reader in Python. Each was refused with
  a bad row's line, or accepted, just as that reader said. Where `lines` ran, its rows agreed too.
- A statement of 4.8 GB and 80 million rows, from a file and from a pipe, and with a bad last row.
- 1, 3, 64 and 256 workers, and a build without AVX-512. All four commands printed the same for the year.
- 280 runs that were interrupted, killed, paused or sent another signal. None passed off part of its
  output as the whole.
- Pipes that stall for 130 s, for the rules, the statement and the output. Named pipes, and output to a
  socket, a non-blocking pipe, a closed descriptor, or the end of the statement itself.
- The wrong kind of file: a folder, UTF-16, gzip, semicolons, 600 MB with CRs alone, and the two swapped.
- Speed on 17 other tables, with daily rates, monthly rates or merchants' own amounts. Daily rates
  for each card and number of installments, with 20,000 deals, took 18 s for 1.5 million payments.

### Known gaps, for the owner to decide

README.md names both, so neither is a bug. The seven in the review below weren't tried again.

1. **A misspelled `refund_of` is ignored, like any other column.** Under `Refund_of`, a refund `s2` that
   names the sale `s1` is checked against the sale `s2`, and `report` can exit with 0. If no sale has the
   refund's own id, it's listed as `no_sale`, with no hint about the header.
2. **A large table that doesn't match the statement is slow.** Against the 240,216 rules above, `lines`
   took 42 s on ten million payments of which 90% had wrong fees.

## 2027-01-09, at 0971706

**No bug was found.**

### What was tried

- 4,000 random rule tables and statements, of up to 12,000 rows, against a new model in Python. It
  compared every cell of all four commands, and the exit codes. They had periods, refunds, repeated ids,
  ties, the largest amounts, far dates, quotes, CRLF, blank lines, very long rows and pipes.
- Odd text by hand: bare CRs, byte-order marks, stray quotes, control characters, ids like formulas,
  malformed amounts and dates, empty files, and bad or extreme values of `--from`, `--to` and `--top`.
- A statement that's cut short, replaced, removed or added to while it's being printed, one behind a
  link, one given twice over, the program's own output as its input, and a full disk. In 800 runs that
  raced with a rewrite, each answer was for one whole version, or the exit code was 2 or 3.
- Speed. A million payments took at most 2.3 s against each of 13 tables of 3,000 to 180,000 rules, and
  4 s and 1.4 GB with `--top 1000000`. On ten million, a period took at most 1.12 times as long as the
  whole file.

### Known gaps, for the owner to decide

README.md or NOTES.md names each of these, so none is a bug. Each was tried, and gives no warning.

1. **A refund that's missing from the file hides refunding too much.** A sale of 100.00 is refunded
   60.00 in January and 60.00 in February. If the file lacks January's refund, February's is correct.
   With it, February's is `exceeds_sale`, with or without a period.
2. **A refund may be checked against a stranger's sale.** With no `refund_of`, a refund `a` at merchant
   `bar` is correct against an unrelated sale `a` at `loja`. That matters if each merchant numbers its
   own sales, and the real sale isn't in the file.
3. **Only the last `--from` or `--to` is read.** A slip such as `--from 2026-02-01 --from 2026-03-01`
   leaves out February's overcharge, and `report` exits with 0. Its `PERIOD` section says `from
   2026-03-01`, but the CSV commands give no sign.
4. **A saving under "With another amount" is priced on the amount that was paid.** A payment of 10.00 at
   3% is shown as saving 0.10 under a 2% rule that starts at 1,000.00. No payment could really have that
   fee of 0.20, yet it's in the group's total to save.

The owner has already chosen to keep these three, and they're as they were:

5. **A file that's cut off is accepted.** A last fee of 27.90 that's cut to 2 is an undercharge of 25.90.
   A last rule's cap that's cut to 1 makes a fee of 1.00 on 1,000.00 at 2% correct.
6. **A row that's there twice is correct twice,** and `report` exits with 0. `lines` also calls both
   copies of a refund of half a sale correct.
7. **A name that only looks the same gets the general rule.** `Loja`, or `loja` with a no-break space,
   passes as correct at 2% where `loja` is due 1%. So does `São` with a combining accent.
