#!/usr/bin/env python3
"""Runs the built program, $PROGRAM, on statements with refunds, and checks it against the plain rules.

The model here keeps every row, and works in exact fractions. What's printed for the sales has to be
just what's printed when the refunds are deleted from the file. With a period, each of its refunds
has to keep the verdict that the model gives it in the whole file.
"""
import collections
import csv
import io
import math
import os
import random
import re
import subprocess
from fractions import Fraction

MOST = 999_999_999_999
COLUMNS = ["id", "date", "card", "merchant", "amount", "installments", "fee", "refund_of"]
Row = collections.namedtuple("Row", COLUMNS)
Rule = collections.namedtuple("Rule", "name first last card percent minimum cap")
Verdict = collections.namedtuple("Verdict", "status cause rule due rule_used", defaults=["", None, ""])
RULES = [Rule("promo", "2026-01-01", "2026-01-15", "credit", 2, 0, MOST),
         Rule("credit", "2026-01-16", "9999-12-31", "credit", 3, 50, MOST),
         Rule("debit", "2026-01-01", "2026-01-25", "debit", 1, 10, 15_00),
         Rule("all of it", "2026-01-01", "2026-01-31", "whole", 100, 0, MOST)]
CAUSES = {"fee_kept": "The fee was kept", "share_of_charged": "Followed the fee that was charged",
          "rounding": "Rounded the wrong way", "priced_as_sale": "Priced as a sale",
          "unexplained": "Unexplained"}
REASONS = ["no_sale", "several_sales", "sale_unmatched", "before_sale", "exceeds_sale"]
rng = random.Random(1)


def reais(centavos, commas=""):
    return f"{'-' * (centavos < 0)}{abs(centavos) // 100:{commas}}.{abs(centavos) % 100:02}"


def nearest(fraction):
    return math.floor(fraction + Fraction(1, 2))


def as_sale(row):
    """Returns the first fitting rule's name and fee."""
    for rule in RULES:
        if rule.card == row.card and rule.first <= row.date <= rule.last:
            fee = nearest(Fraction(abs(row.amount) * rule.percent, 100))
            return rule.name, min(max(fee, rule.minimum), rule.cap)
    return "", None


def judge(rows):
    """Returns the verdict on each refund, by its position."""
    sales, refunded, verdicts = collections.defaultdict(list), collections.Counter(), {}
    for row in rows:
        if row.amount >= 0:
            sales[row.merchant, row.id].append(row)

    for _, at in sorted((row.date, at) for at, row in enumerate(rows) if row.amount < 0):
        row = rows[at]
        named = sales[row.merchant, row.refund_of or row.id]
        if len(named) != 1:
            verdicts[at] = Verdict("unchecked", "several_sales" if named else "no_sale")
            continue

        sale = named[0]
        (rule, fee), before = as_sale(sale), refunded[sale]
        after = before - row.amount
        if reason := ("sale_unmatched" if fee is None else "before_sale" if row.date < sale.date
                      else "exceeds_sale" if after > sale.amount else ""):
            verdicts[at] = Verdict("unchecked", reason)
            continue

        refunded[sale] = after
        due, followed = (nearest(Fraction(whole * before, sale.amount))
                         - nearest(Fraction(whole * after, sale.amount)) for whole in (fee, sale.fee))
        own_rule, own_fee = as_sale(row)
        fits = [row.fee == 0, row.fee == followed, abs(row.fee - due) == 1, abs(row.fee) == own_fee, True]
        cause = "" if row.fee == due else list(CAUSES)[fits.index(True)]
        status = "correct" if row.fee == due else "overcharged" if row.fee > due else "undercharged"
        verdicts[at] = Verdict(status, cause, rule, due, own_rule if cause == "priced_as_sale" else "")
    return verdicts


def any_merchant():
    return f"shop-{rng.randrange(9)}"


def any_row(label, merchant, amount):
    card = rng.choices(["credit", "debit", "whole", "gift"], [9, 9, 1, 1])[0]
    date = rng.choice([f"2026-01-{rng.randrange(1, 12 if amount >= 0 else 32):02}"] * 50 + ["9999-12-31"])
    return Row(label, date, card, merchant, amount, rng.choice([1, 1, 1, 2, 7]), 0, "")


def make_rows(count, refunded_share):
    """Sales and their refunds in no order. Each merchant numbers its own, some ids repeat even
    there, and some need quotes. A few refunds are booked at another merchant."""
    rows, sold = [], collections.Counter()
    for _ in range(count):
        merchant = any_merchant()
        n = sold[merchant] = sold[merchant] + 1
        label = rng.choices([f"s{n}", f"s{n // 2}", f"é,{n}", f"s{n}{'x' * 70}"], [90, 3, 3, 1])[0]
        sale = any_row(label, merchant, rng.choice([0, 1, MOST] + [int(10 ** rng.uniform(0, 6))] * 40))
        sale = sale._replace(fee=rng.choice([as_sale(sale)[1] or 0] * 3 + [rng.randrange(900)]))
        rows += [sale] * (rng.randrange(30) > 0)
        left = sale.amount
        for part in range(rng.randrange(1, 5) if rng.random() < refunded_share else 0):
            amount = min(max(rng.choice([left, left + 1, left // 2, left // 3]), 1), MOST)
            left = max(left - amount, 0)
            refund = any_row(label, merchant if rng.randrange(10) else any_merchant(), -amount)
            share, own = min(sale.fee * amount // max(sale.amount, 1), MOST), as_sale(refund)[1] or 0
            refund = refund._replace(fee=rng.choice([0, -share, -share, -min(share + 1, MOST), own, -own, 7]))
            rows.append(rng.choice([refund, refund._replace(id=f"b{n}.{part}", refund_of=label)]))
    rng.shuffle(rows)
    return rows


def statement(rows, **style):
    out = io.StringIO()
    csv.writer(out, **{"lineterminator": "\n"} | style).writerows(
        [COLUMNS] + [row._replace(amount=reais(row.amount), fee=reais(row.fee)) for row in rows])
    return out.getvalue()


def run(command, text, *options, is_piped=False):
    with open("payments.csv", "w", encoding="utf-8", newline="") as file:
        file.write(text)
    path = "/dev/stdin" if is_piped else "payments.csv"
    done = subprocess.run([os.environ["PROGRAM"], command, "rules.csv", path, *options],
                          input=text if is_piped else "", capture_output=True, encoding="utf-8")
    assert (done.returncode, done.stderr) == (int(command == "report"), ""), done.stderr
    return done.stdout


def line_rows(row, verdict):
    due = ["", ""] if verdict.due is None else [reais(verdict.due), reais(row.fee - verdict.due)]
    return [[row.id, verdict.status, verdict.rule, reais(row.amount), reais(row.fee), *due,
             verdict.cause, verdict.rule_used]]


def installment_rows(row, verdict):
    count = row.installments
    for at in range(count):
        amount, fee = (-(-total // count + (at < -total % count)) for total in (row.amount, verdict.due or 0))
        rest = ["", ""] if verdict.due is None else [reais(fee), reais(amount - fee)]
        yield [row.id, str(at + 1), str(count), reais(amount), *rest]


def check_csv(command, rows, verdicts, printed, for_sales):
    printed, for_sales = iter(printed.splitlines()), iter(for_sales.splitlines())
    assert next(printed) == next(for_sales)
    for at, row in enumerate(rows):
        if at in verdicts:
            for cells in (line_rows if command == "lines" else installment_rows)(row, verdicts[at]):
                assert next(csv.reader([next(printed)])) == cells, cells
        else:
            for _ in range(1 if command == "lines" else row.installments):
                assert next(printed) == next(for_sales), row
    assert next(printed, None) is None


def report_rows(rows, verdicts, top):
    """The cells of each line of the four sections, apart from blank lines and the columns' headings."""
    def amounts(*numbers):
        return [reais(number, ",") for number in numbers]

    def start(row):
        return [row.id, row.date, row.merchant, row.refund_of or row.id, *amounts(row.amount)]

    def having(status):
        return [(rows[at], verdict) for at, verdict in sorted(verdicts.items()) if verdict.status == status]

    yield ["REFUND TOTALS"]
    for status in ["correct", "overcharged", "undercharged", "unchecked"]:
        found = having(status)
        amount, fee = sum(row.amount for row, _ in found), sum(row.fee for row, _ in found)
        due = sum(verdict.due or 0 for _, verdict in found)
        yield [status, f"{len(found):,}", *amounts(amount, fee, due, fee - due)][:4 if status == "unchecked" else 6]

    for status, direction in [("overcharged", "much"), ("undercharged", "little")]:
        yield [f"REFUND {status[:-1].upper()}S, BY LIKELY CAUSE"]
        found = sorted(having(status), key=lambda pair: -abs(pair[0].fee - pair[1].due))
        groups = [[pair for pair in found if pair[1].cause == cause] for cause in CAUSES]
        totals = [(sum(abs(row.fee - verdict.due) for row, verdict in group), group) for group in groups if group]
        for total, group in sorted(totals, key=lambda pair: -pair[0]):
            count = f"{len(group):,} refund{'s' * (len(group) != 1)}"
            yield [f"{CAUSES[group[0][1].cause]}: {count}, {reais(total, ',')} too {direction}"]
            for row, verdict in group[:top]:
                used = [verdict.rule_used] if verdict.rule_used else []
                yield [*start(row), verdict.rule, *amounts(verdict.due, row.fee, row.fee - verdict.due), *used]
            if len(group) > top > 0:
                yield [f"and {len(group) - top:,} more"]

    yield ["UNCHECKED REFUNDS"]
    for row, verdict in having("unchecked"):
        yield [*start(row), *amounts(row.fee), verdict.cause.replace("_", " ")]


def check_report(rows, verdicts, top, report, for_sales):
    assert report.startswith(for_sales + "\n")
    lines = [re.split("  +", line.strip()) for line in report[len(for_sales):].splitlines() if line]
    found = [cells for cells in lines if cells[0] not in ("id", "refunds")]
    for cells, expected in zip(found, report_rows(rows, verdicts, top), strict=True):
        assert cells == expected, (cells, expected)


def check_period(rows, verdicts, text, first, last):
    kept = [at for at, row in enumerate(rows) if first <= row.date <= last]
    rows, verdicts = [rows[at] for at in kept], {n: verdicts[at] for n, at in enumerate(kept) if at in verdicts}
    sales, period = statement([row for row in rows if row.amount >= 0]), ["--from", first, "--to", last]
    assert run("cheaper", text, *period) == run("cheaper", sales)
    for command in ["lines", "installments"]:
        check_csv(command, rows, verdicts, run(command, text, *period), run(command, sales))
    check_report(rows, verdicts, 10, run("report", text, *period, is_piped=True),
                 f"PERIOD\n  {first} to {last}\n\n{run('report', sales)}")


def check_no_harm(rows, printed):
    """Adds up what `lines` says of each sale's checked refunds, with no help from the model."""
    sales, back = {}, collections.defaultdict(lambda: [0, 0])
    for row, line in zip(rows, csv.DictReader(printed.splitlines()), strict=True):
        label = row.merchant, row.refund_of or row.id
        if line["due"] and row.amount >= 0:
            sales[label] = row.amount, int(line["due"].replace(".", ""))
        elif line["due"]:
            back[label][0] -= row.amount
            back[label][1] -= int(line["due"].replace(".", ""))

    for label, (amount, fee) in back.items():
        assert amount <= sales[label][0] and fee <= sales[label][1], label
        assert amount < sales[label][0] or fee == sales[label][1], label
    assert any(amount == sales[label][0] for label, (amount, _) in back.items())


def check(rows):
    verdicts, text = judge(rows), statement(rows)
    assert {verdict.cause for verdict in verdicts.values()} == {"", *CAUSES, *REASONS}
    sales = statement([row for row in rows if row.amount >= 0])
    printed = {command: run(command, text) for command in ["report", "lines", "installments", "cheaper"]}
    assert printed["cheaper"] == run("cheaper", sales)
    for command in ["lines", "installments"]:
        check_csv(command, rows, verdicts, printed[command], run(command, sales))
    check_no_harm(rows, printed["lines"])

    for top in [0, 3, 1000]:
        check_report(rows, verdicts, top, *(run("report", each, "--top", str(top)) for each in (text, sales)))

    # A blank line sends the rest of its page to the CSV library.
    spaced = "".join(line + "\n" * (n % 5000 == 0) for n, line in enumerate(text.splitlines(True)))
    others = [statement(rows, quoting=csv.QUOTE_ALL, lineterminator="\r\n"), spaced]
    for command, expected in printed.items():
        assert run(command, text, is_piped=True) == expected, command
        assert all(run(command, other) == expected for other in others), command

    # Most refunds in the second period have a sale from before it.
    check_period(rows, verdicts, text, "2026-01-04", "2026-01-09")
    check_period(rows, verdicts, spaced, "2026-01-11", "2026-01-24")


with open("rules.csv", "w") as rule_file:
    rule_file.write("rule,from,to,card,merchant,min_amount,max_amount,min_installments,max_installments,"
                    "percent,min_fee,max_fee\n")
    rule_file.writelines(f"{r.name},{r.first},{r.last},{r.card},,,,,,{r.percent},{reais(r.minimum)},{reais(r.cap)}\n"
                         for r in RULES)

# A few refunds in each batch, and then whole pages with nothing else.
check(make_rows(100_000, 0.02))
check(sorted(make_rows(30_000, 0.9), key=lambda row: row.amount >= 0))
