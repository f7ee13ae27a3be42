#!/usr/bin/env python3
"""Runs the built program, $PROGRAM, on a large statement, and checks it against a plain search.

The search here works on the files' own text, with exact decimals, so it also checks how the program
reads names, dates and amounts. Usage: large.py [PAYMENTS [MERCHANTS]]
"""
import csv
import datetime
import os
import random
import subprocess
import sys
import time
from decimal import ROUND_HALF_UP, Decimal

PAYMENTS = int(sys.argv[1]) if len(sys.argv) > 1 else 300_000
MERCHANTS = int(sys.argv[2]) if len(sys.argv) > 2 else 200

# The plain search is slow, so the statement repeats this many payments under different ids.
DISTINCT = 5003

RULE_COLUMNS = ("rule from to card merchant min_amount max_amount min_installments "
                "max_installments percent min_fee max_fee").split()
PLANS = [("debit", 1, 1, 120), ("credit", 1, 1, 250), ("credit", 2, 6, 300), ("credit", 7, 12, 360)]
HALF_YEARS = [("2026-01-01", "2026-06-30"), ("2026-07-01", "2026-12-31")]
DEAL_DATES = HALF_YEARS + [("2026-02-10", "2026-08-08"), ("2026-03-01", "2026-04-15")]
rng = random.Random(1)


def hundredths(n):
    return f"{n // 100}.{n % 100:02}"


# The payment's column that each group of cheaper rates would change.
GROUPS = {"With another number of installments": "installments", "With another amount": "amount",
          "On another date": "date", "With another card type": "card", "At another merchant": "merchant"}

# For a column that has ranges: the rule's two columns, the least and the most that it can be, and
# how to turn its text into a whole number and back.
SCALES = {
    "installments": ("min_installments", "max_installments", "1", "999", int, str),
    "amount": ("min_amount", "max_amount", "0.00", "9999999999.99",
               lambda text: int(Decimal(text) * 100), hundredths),
    "date": ("from", "to", "0001-01-01", "9999-12-31",
             lambda text: datetime.date.fromisoformat(text).toordinal(),
             lambda day: str(datetime.date.fromordinal(day))),
}


def make_rules():
    """Each merchant's own rates for some months, and then the standard ones in two amount bands."""
    rows = []

    def add(dates, merchant, amounts, plan, markup):
        card, low, high, percent = plan
        rows.append([f"r{len(rows)}", *dates, card, merchant, *amounts, low, high,
                     hundredths(percent + markup), rng.choice(["", "0.10", "0.50"]),
                     "15.00" if card == "debit" else ""])

    for merchant in range(MERCHANTS):
        for plan in PLANS:
            add(rng.choice(DEAL_DATES), f"shop-{merchant}", ("", ""), plan, rng.randrange(-60, 10))
    for dates in HALF_YEARS:
        for plan in PLANS:
            add(dates, "", ("1000.00", ""), plan, rng.randrange(-20, 0))
            add(dates, "", ("", "999.99"), plan, rng.randrange(0, 20))
    return [dict(zip(RULE_COLUMNS, map(str, row))) for row in rows]


def make_payment():
    card = rng.choices(["debit", "credit", "prepaid"], [400, 599, 1])[0]
    centavos = rng.choice([99_999, 100_000, 999_999_999_999] + [int(10 ** rng.uniform(1, 6))] * 97)
    return {
        "date": str(datetime.date(2026, 1, 1) + datetime.timedelta(rng.randrange(366))),
        "card": card,
        "merchant": f"shop-{rng.randrange(2 * MERCHANTS)}",
        "amount": hundredths(centavos),
        "installments": rng.choice([1, 1, 1, 1, 2, 3, 6, 7, 12]) if card == "credit" else 1,
    }


def within(value, low, high, parse):
    return (low == "" or parse(low) <= parse(value)) and (high == "" or parse(value) <= parse(high))


def search(rules, payment):
    """Returns the first fitting rule's name and fee."""
    for rule in rules:
        if (rule["merchant"] in ("", payment["merchant"]) and rule["card"] in ("", payment["card"])
                and within(payment["date"], rule["from"], rule["to"], str)
                and within(payment["amount"], rule["min_amount"], rule["max_amount"], Decimal)
                and within(payment["installments"], rule["min_installments"],
                           rule["max_installments"], int)):
            fee = Decimal(payment["amount"]) * Decimal(rule["percent"]) / 100
            fee = max(fee.quantize(Decimal("0.01"), ROUND_HALF_UP), Decimal(rule["min_fee"] or 0))
            return rule["rule"], min(fee, Decimal(rule["max_fee"] or fee))
    return "", None


def write_inputs(rules):
    """Returns each distinct payment, with its rule and the fee that's due. 2% are overcharged."""
    with open("rules.csv", "w", newline="") as file:
        writer = csv.DictWriter(file, RULE_COLUMNS)
        writer.writeheader()
        writer.writerows(rules)

    payments = [make_payment() for _ in range(DISTINCT)]
    for payment in payments:
        payment["rule"], payment["due"] = search(rules, payment)
        payment["fee"] = (payment["due"] or 0) + Decimal("0.01" if rng.random() < 0.02 else "0.00")
    rows = ["{date},{card},{merchant},{amount},{installments},{fee}\n".format(**p) for p in payments]
    with open("payments.csv", "w") as file:
        file.write("id,date,card,merchant,amount,installments,fee\n")
        file.writelines(f"p{n},{rows[n % DISTINCT]}" for n in range(PAYMENTS))
    return [payments[n % DISTINCT] for n in range(PAYMENTS)]


def run(command, exit_code, *options):
    """Returns the lines that a command prints."""
    start = time.monotonic()
    with open("output", "w") as file:
        done = subprocess.run([os.environ["PROGRAM"], command, "rules.csv", "payments.csv", *options],
                              stdout=file)
    print(f"{' '.join([command, *options])}: {time.monotonic() - start:.2f} s")
    assert done.returncode == exit_code, done
    return open("output")


def check_lines(payments):
    for n, (payment, row) in enumerate(zip(payments, csv.DictReader(run("lines", 0)), strict=True)):
        due = "" if payment["due"] is None else str(payment["due"])
        assert (row["id"], row["rule"], row["due"]) == (f"p{n}", payment["rule"], due), (payment, row)


def check_installments(payments):
    rows = csv.DictReader(run("installments", 0))
    for n, payment in enumerate(payments):
        parts = [next(rows) for _ in range(payment["installments"])]
        assert all(part["id"] == f"p{n}" for part in parts), parts
        assert sum(Decimal(part["amount"]) for part in parts) == Decimal(payment["amount"]), parts
        assert sum(Decimal(part["fee"] or 0) for part in parts) == (payment["due"] or 0), parts
    assert next(rows, None) is None


def check_cheaper(payments):
    """Returns the number of near misses and what they'd save."""
    count = total = 0
    for row in csv.DictReader(run("cheaper", 0)):
        saving = payments[int(row["id"][1:])]["due"] - Decimal(row["cheaper_fee"])
        assert 0 < saving == Decimal(row["saving"]), row
        count, total = count + 1, total + saving
    return count, total


def check_report(payments, near_misses):
    lines = [line.replace(",", "").split() for line in run("report", 1)]
    over = [p["fee"] - p["due"] for p in payments if p["rule"] and p["fee"] > p["due"]]
    totals = next(line for line in lines if line[:1] == ["overcharged"])
    assert (int(totals[1]), Decimal(totals[-1])) == (len(over), sum(over)), totals

    groups = [line for line in lines if line[-2:] == ["to", "save"]]
    assert (sum(int(g[-5]) for g in groups), sum(Decimal(g[-3]) for g in groups)) == near_misses

    listed = [line[0] for line in lines[lines.index(["UNMATCHED", "PAYMENTS"]) + 2:]]
    assert listed == [f"p{n}" for n, payment in enumerate(payments) if not payment["rule"]]


def check_run(rules, payment, column, cheaper, needs):
    """Moves the payment to each end of the run and of every rule, and to the values beside those."""
    low_column, high_column, least, most, number, text = SCALES[column]
    match needs.replace(",", "").split():
        case ["up", "to", last]: first = least
        case ["from", first]: last = most
        case [first, "to", last]: pass
        case [first]: last = first
    low, high, own = number(first), number(last), number(payment[column])
    distance = min(abs(low - own), abs(high - own))
    ends = {number(rule[end]) for rule in rules for end in (low_column, high_column) if rule[end]}
    for value in {end + step for end in ends | {low, high} for step in (-1, 0, 1)}:
        matters = low - 1 <= value <= high + 1 or abs(value - own) < distance
        if matters and number(least) <= value <= number(most):
            gets_rule = search(rules, payment | {column: text(value)})[0] == cheaper
            assert gets_rule == (low <= value <= high), (payment, cheaper, needs, text(value))


def check_needs(rules, payments):
    """Follows every row's advice under "it needs"."""
    advice, column = set(), None
    for line in run("report", 1, "--top", str(PAYMENTS)):
        if not line.startswith("    "):
            column = GROUPS.get(line.split(":")[0].strip())
        elif column and line.startswith("    p"):
            cells = line.strip().split(maxsplit=11)
            advice.add((int(cells[0][1:]) % DISTINCT, column, cells[8], cells[11]))

    assert {column for _, column, _, _ in advice} == set(GROUPS.values())
    for n, column, cheaper, needs in advice:
        payment = payments[n]
        if column in SCALES:
            own_rules = [rule for rule in rules if rule["merchant"] in ("", payment["merchant"])]
            check_run(own_rules, payment, column, cheaper, needs)
        else:
            assert search(rules, payment | {column: needs})[0] == cheaper, (payment, cheaper, needs)


def check_reading():
    """A pipe gives what a file does, and a bad or changed file never passes for a whole one."""
    command = [os.environ["PROGRAM"], "lines", "rules.csv"]
    with open("payments.csv", "rb") as file:
        whole = file.read()
    piped = subprocess.run(command + ["/dev/stdin"], input=whole, capture_output=True, check=True)
    assert piped.stdout.decode() == run("lines", 0).read()

    def write(mode, contents):
        with open("other.csv", mode) as file:
            file.write(contents)

    write("wb", whole + b"last\n")
    bad = subprocess.run(command + ["other.csv"], capture_output=True, text=True)
    reason = f"cardfees: other.csv, line {PAYMENTS + 2}: has 1 cell, and the header has 7\n"
    assert (bad.returncode, bad.stdout, bad.stderr) == (2, "", reason), bad.stderr

    def print_while(mode, contents):
        """The full pipe holds the program near the statement's start while the file is written."""
        write("wb", whole)
        with subprocess.Popen(command + ["other.csv"], stdout=subprocess.PIPE,
                              stderr=subprocess.PIPE) as child:
            header = child.stdout.readline()
            write(mode, contents)
            return header + child.stdout.read(), child.stderr.read(), child.wait()

    assert print_while("ab", b"last\n") == (piped.stdout, b"", 0)
    for rewritten in [whole[:1000], whole.replace(b"\np", b"\npp")]:
        _, message, code = print_while("wb", rewritten)
        assert code == 3 and message.startswith(b"cardfees: the output is incomplete: "), message


table = make_rules()
statement = write_inputs(table)
check_lines(statement)
check_installments(statement)
check_report(statement, check_cheaper(statement))
check_needs(table, statement)
check_reading()
