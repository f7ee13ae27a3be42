#!/usr/bin/env python3
"""Runs the built program, $PROGRAM, on large statements, and checks it against a plain search.

The search here works on the files' own text, with exact decimals, so it also checks how the program
reads names, dates and amounts. Usage: large.py [PAYMENTS [MERCHANTS]]
"""
import csv
import datetime
import functools
import itertools
import os
import random
import subprocess
import sys
import time
from decimal import ROUND_HALF_UP, Decimal

PAYMENTS = int(sys.argv[1]) if len(sys.argv) > 1 else 300_000
MERCHANTS = int(sys.argv[2]) if len(sys.argv) > 2 else 200

# A statement of this many is too small for shortlists, so the whole table is searched.
FEW_PAYMENTS = 300

# The plain search is slow, so the statement repeats this many payments under different ids.
DISTINCT = 5003

RULE_COLUMNS = ("rule from to card merchant min_amount max_amount min_installments "
                "max_installments percent min_fee max_fee").split()
PLANS = [("debit", 1, 1, 120), ("credit", 1, 1, 250), ("credit", 2, 6, 300), ("credit", 7, 12, 360)]
HALF_YEARS = [("2026-01-01", "2026-06-30"), ("2026-07-01", "2026-12-31")]
DEAL_DATES = HALF_YEARS + [("2026-02-10", "2026-08-08"), ("2026-03-01", "2026-04-15")]
LAST_DEAL_START = 300
rng = random.Random(1)


def hundredths(n):
    return f"{n // 100}.{n % 100:02}"


def day_of_2026(n):
    return str(datetime.date(2026, 1, 1) + datetime.timedelta(n))


# The payment's column that each group of cheaper rates would change.
GROUPS = {"With another number of installments": "installments", "With another amount": "amount",
          "On another date": "date", "With another card type": "card", "At another merchant": "merchant"}
OBSTACLES = GROUPS | {"With the rules in another order": "order"}

# For a column that has ranges: the rule's two columns, the least and the most that it can be, and
# how to turn its text into a whole number and back.
SCALES = {
    "installments": ("min_installments", "max_installments", "1", "999", int, str),
    "amount": ("min_amount", "max_amount", "0.00", "9999999999.99",
               lambda text: int(Decimal(text) * 100), hundredths),
    "date": ("from", "to", "0001-01-01", "9999-12-31",
             lambda text: datetime.date.fromisoformat(text).toordinal(),
             lambda day: str(datetime.date.fromordinal(day))),
}


def make_rules():
    """Each merchant's own rates for some months or days, then the standard ones in two amount bands."""
    rows = []

    def add(dates, merchant, amounts, plan, markup):
        card, low, high, percent = plan
        rows.append([f"r{len(rows)}", *dates, card, merchant, *amounts, low, high,
                     hundredths(percent + markup), rng.choice(["", "0.10", "0.50"]),
                     "15.00" if card == "debit" else ""])

    for merchant in range(MERCHANTS):
        for plan in PLANS:
            add(rng.choice(DEAL_DATES), f"shop-{merchant}", ("", ""), plan, rng.randrange(-60, 10))
    for merchant in range(0, MERCHANTS, 2):
        start = rng.randrange(LAST_DEAL_START)
        dates = day_of_2026(start), day_of_2026(start + rng.choice([0, 1, 30, 60]))
        add(dates, f"shop-{merchant}", ("", ""), rng.choice(PLANS), rng.randrange(-70, 10))
    for dates in HALF_YEARS:
        for plan in PLANS:
            add(dates, "", ("1000.00", ""), plan, rng.randrange(-20, 0))
            add(dates, "", ("", "999.99"), plan, rng.randrange(0, 20))
    return [dict(zip(RULE_COLUMNS, map(str, row))) for row in rows]


def make_payment():
    card = rng.choices(["debit", "credit", "prepaid"], [400, 599, 1])[0]
    centavos = rng.choice([99_999, 100_000, 999_999_999_999] + [int(10 ** rng.uniform(1, 6))] * 97)
    return {
        "date": day_of_2026(rng.randrange(366)),
        "card": card,
        "merchant": f"shop-{rng.randrange(2 * MERCHANTS)}",
        "amount": hundredths(centavos),
        "installments": rng.choice([1, 1, 1, 1, 2, 3, 6, 7, 12]) if card == "credit" else 1,
    }


def moved_to_edge(rule):
    """A payment at a rule's merchant, on its first or last day or the one beside that."""
    *_, number, text = SCALES["date"]
    day = rng.choice([number(rule["from"]) - rng.randrange(2), number(rule["to"]) + rng.randrange(2)])
    return make_payment() | {"date": text(day), "card": rule["card"], "merchant": rule["merchant"],
                             "installments": int(rule["min_installments"])}


@functools.cache
def within(value, low, high, parse):
    return (low == "" or parse(low) <= parse(value)) and (high == "" or parse(value) <= parse(high))


def passes(rule, payment, column):
    if column not in SCALES:
        return rule[column] in ("", payment[column])
    low, high, _, _, number, _ = SCALES[column]
    return within(payment[column], rule[low], rule[high], number)


def fee_of(rule, payment):
    fee = Decimal(payment["amount"]) * Decimal(rule["percent"]) / 100
    fee = max(fee.quantize(Decimal("0.01"), ROUND_HALF_UP), Decimal(rule["min_fee"] or 0))
    return min(fee, Decimal(rule["max_fee"] or fee))


def search(rules, payment):
    """Returns the first fitting rule's name and fee."""
    for rule in rules:
        if rule["merchant"] in ("", payment["merchant"]) and all(
                passes(rule, payment, column) for column in GROUPS.values()):
            return rule["rule"], fee_of(rule, payment)
    return "", None


def values_to_try(rules, rule, column):
    """If any value gets this rule, then its lowest does, or one just past another rule's highest."""
    if column not in SCALES:
        return [rule[column]]
    low, high, least, _, number, text = SCALES[column]
    return {rule[low] or least} | {text(number(other[high]) + 1) for other in rules if other[high]}


def cheaper_rates(rules, rules_at, payment):
    """Changes one thing at a time and searches again. Returns each obstacle's cheapest rule and fee."""
    offers = []
    for position, rule in enumerate(rules):
        is_elsewhere = rule["merchant"] not in ("", payment["merchant"])
        if payment["due"] is None or (is_elsewhere and rule["card"] != payment["card"]):
            continue
        failed = [column for column in GROUPS.values() if not passes(rule, payment, column)]
        if len(failed) <= 1 and (fee := fee_of(rule, payment)) < payment["due"]:
            terms = [rule["min_fee"] or 0, rule["max_fee"] or "inf", rule["percent"]]
            offers.append((fee, *map(Decimal, terms), position, failed[0] if failed else "order"))

    found = {}
    for fee, *_, position, column in sorted(offers):
        rule = rules[position]
        nearby = rules_at(rule["merchant"] or payment["merchant"])
        if column not in found and (column == "order" or any(
                search(nearby, payment | {column: value})[0] == rule["rule"]
                for value in values_to_try(nearby, rule, column))):
            found[column] = rule["rule"], fee
    return found


def make_payments(rules):
    """Returns each distinct payment, with what it's due and its cheaper rates. 2% are overcharged."""
    @functools.cache
    def rules_at(merchant):
        return [rule for rule in rules if rule["merchant"] in ("", merchant)]

    payments = [moved_to_edge(rule) for rule in rules if rule["merchant"]][-DISTINCT // 5:]
    payments += [make_payment() for _ in range(DISTINCT - len(payments))]
    rng.shuffle(payments)
    for payment in payments:
        payment["rule"], payment["due"] = search(rules, payment)
        payment["fee"] = (payment["due"] or 0) + Decimal("0.01" if rng.random() < 0.02 else "0.00")
        payment["cheaper"] = cheaper_rates(rules, rules_at, payment)
        payment["row"] = "{date},{card},{merchant},{amount},{installments},{fee}".format(**payment)
    return payments


def write_inputs(rules, payments):
    with open("rules.csv", "w", newline="") as file:
        writer = csv.DictWriter(file, RULE_COLUMNS)
        writer.writeheader()
        writer.writerows(rules)

    with open("payments.csv", "w") as file:
        file.write("id,date,card,merchant,amount,installments,fee\n")
        file.writelines(f"p{n},{payment['row']}\n" for n, payment in enumerate(payments))


def run(command, exit_code, *options):
    """Returns the lines that a command prints."""
    start = time.monotonic()
    with open("output", "w") as file:
        done = subprocess.run([os.environ["PROGRAM"], command, "rules.csv", "payments.csv", *options],
                              stdout=file)
    print(f"{' '.join([command, *options])}: {time.monotonic() - start:.2f} s")
    assert done.returncode == exit_code, done
    return open("output")


def check_lines(payments):
    for n, (payment, row) in enumerate(zip(payments, csv.DictReader(run("lines", 0)), strict=True)):
        due = "" if payment["due"] is None else str(payment["due"])
        assert (row["id"], row["rule"], row["due"]) == (f"p{n}", payment["rule"], due), (payment, row)


def check_installments(payments):
    rows = csv.DictReader(run("installments", 0))
    for n, payment in enumerate(payments):
        parts = [next(rows) for _ in range(payment["installments"])]
        assert all(part["id"] == f"p{n}" for part in parts), parts
        assert sum(Decimal(part["amount"]) for part in parts) == Decimal(payment["amount"]), parts
        assert sum(Decimal(part["fee"] or 0) for part in parts) == (payment["due"] or 0), parts
    assert next(rows, None) is None


def check_cheaper(payments):
    rows = csv.reader(run("cheaper", 0))
    next(rows)
    expected = ([f"p{n}", obstacle, payment["rule"], str(payment["due"]), rule, str(fee),
                 str(payment["due"] - fee)]
                for n, payment in enumerate(payments)
                for obstacle in OBSTACLES.values() if obstacle in payment["cheaper"]
                for rule, fee in [payment["cheaper"][obstacle]])
    for row, wanted in zip(rows, expected, strict=True):
        assert row == wanted, (row, wanted)


def check_report(payments):
    unmatched = [f"p{n}" for n, payment in enumerate(payments) if not payment["rule"]]
    lines = [line.replace(",", "").split() for line in run("report", 1)]
    over = [p["fee"] - p["due"] for p in payments if p["rule"] and p["fee"] > p["due"]]
    totals = next(line for line in lines if line[:1] == ["overcharged"])
    assert (int(totals[1]), Decimal(totals[-1])) == (len(over), sum(over)), totals

    groups = {OBSTACLES[" ".join(line[:-5]).rstrip(":")]: (int(line[-5]), Decimal(line[-3]))
              for line in lines if line[-2:] == ["to", "save"]}
    for obstacle in OBSTACLES.values():
        savings = [p["due"] - p["cheaper"][obstacle][1] for p in payments if obstacle in p["cheaper"]]
        assert groups[obstacle] == (len(savings), sum(savings)), (obstacle, groups)

    assert [line[0] for line in lines[lines.index(["UNMATCHED", "PAYMENTS"]) + 2:]] == unmatched


def check_run(rules, payment, column, cheaper, needs):
    """Moves the payment to each end of the run and of every rule, and to the values beside those."""
    low_column, high_column, least, most, number, text = SCALES[column]
    match needs.replace(",", "").split():
        case ["up", "to", last]: first = least
        case ["from", first]: last = most
        case [first, "to", last]: pass
        case [first]: last = first
    low, high, own = number(first), number(last), number(payment[column])
    distance = min(abs(low - own), abs(high - own))
    ends = {number(rule[end]) for rule in rules for end in (low_column, high_column) if rule[end]}
    for value in {end + step for end in ends | {low, high} for step in (-1, 0, 1)}:
        matters = low - 1 <= value <= high + 1 or abs(value - own) < distance
        if matters and number(least) <= value <= number(most):
            gets_rule = search(rules, payment | {column: text(value)})[0] == cheaper
            assert gets_rule == (low <= value <= high), (payment, cheaper, needs, text(value))


def check_needs(rules, payments):
    """Follows every row's advice under "it needs"."""
    advice, column = set(), None
    for line in run("report", 1, "--top", str(PAYMENTS)):
        if not line.startswith("    "):
            column = GROUPS.get(line.split(":")[0].strip())
        elif column and line.startswith("    p"):
            cells = line.strip().split(maxsplit=11)
            advice.add((int(cells[0][1:]) % DISTINCT, column, cells[8], cells[11]))

    assert {column for _, column, _, _ in advice} == set(GROUPS.values())
    for n, column, cheaper, needs in advice:
        payment = payments[n]
        if column in SCALES:
            own_rules = [rule for rule in rules if rule["merchant"] in ("", payment["merchant"])]
            check_run(own_rules, payment, column, cheaper, needs)
        else:
            assert search(rules, payment | {column: needs})[0] == cheaper, (payment, cheaper, needs)


def check_untidy_rows(payments):
    """Rows of every form are each read once, wherever a page or a batch happens to end."""
    expected = run("lines", 0).read()
    forms = ['"{}",{},"a,b"\r\n', " {} ,{}," + "x" * 1500 + "\n", "\n{},{},\n", '{},{},""""\n',
             '{0},{1},"{0},{1},"\n']
    for variety, rarity in [(2, 50), (4, 2000), (5, 2)]:
        with open("untidy.csv", "w", newline="") as file:
            file.write("id,date,card,merchant,amount,installments,fee,note\n")
            for n, payment in enumerate(payments):
                form = rng.choice(forms[:variety]) if rng.randrange(rarity) == 0 else "{},{},\n"
                file.write(form.format(f"p{n}", payment["row"]))
        done = subprocess.run([os.environ["PROGRAM"], "lines", "rules.csv", "untidy.csv"],
                              capture_output=True, text=True, check=True)
        assert done.stdout == expected, (variety, rarity)


def check_line_breaks(payments):
    """A line break in a cell is refused in the same words wherever it is, from a file or a pipe."""
    header = b"id,date,card,merchant,amount,installments,fee,note\n"
    rows = [f"p{n},{payment['row']},\n".encode() for n, payment in enumerate(payments)]
    last_of_page = (header + b"".join(rows))[:256 * 1024].count(b"\n") - 1
    reason = "a quote isn't closed on its line, and no cell may hold a line break"
    for n in [0, 511, 512, last_of_page, last_of_page + 1, len(rows) // 2, len(rows) - 1]:
        for note in [b'"\n' + rows[0][:-1] + b'"\n', b'"a\rb"\n']:
            contents = b"".join([header, *rows[:n], rows[n][:-1], note, *rows[n + 1:]])
            with open("other.csv", "wb") as file:
                file.write(contents)
            for command, path in itertools.product(["report", "lines"], ["other.csv", "/dev/stdin"]):
                done = subprocess.run([os.environ["PROGRAM"], command, "rules.csv", path],
                                      input=contents, capture_output=True)
                message = f"cardfees: {path}, line {n + 2}: {reason}\n".encode()
                assert (done.returncode, done.stdout, done.stderr) == (2, b"", message), done.stderr


def check_reading():
    """A pipe gives what a file does, and a bad or changed file never passes for a whole one."""
    command = [os.environ["PROGRAM"], "lines", "rules.csv"]
    with open("payments.csv", "rb") as file:
        whole = file.read()
    piped = subprocess.run(command + ["/dev/stdin"], input=whole, capture_output=True, check=True)
    assert piped.stdout.decode() == run("lines", 0).read()

    def write(mode, contents):
        with open("other.csv", mode) as file:
            file.write(contents)

    write("wb", whole + b"last\n")
    bad = subprocess.run(command + ["other.csv"], capture_output=True, text=True)
    reason = f"cardfees: other.csv, line {PAYMENTS + 2}: has 1 cell, and the header has 7\n"
    assert (bad.returncode, bad.stdout, bad.stderr) == (2, "", reason), bad.stderr

    def print_while(mode, contents):
        """The full pipe holds the program near the statement's start while the file is written."""
        write("wb", whole)
        with subprocess.Popen(command + ["other.csv"], stdout=subprocess.PIPE,
                              stderr=subprocess.PIPE) as child:
            header = child.stdout.readline()
            write(mode, contents)
            return header + child.stdout.read(), child.stderr.read(), child.wait()

    assert print_while("ab", b"last\n") == (piped.stdout, b"", 0)
    corrected = whole[:-10_000].replace(b"\np", b"\nq") + whole[-10_000:] + b"last\n"
    for change in [("wb", whole[:1000]), ("wb", whole.replace(b"\np", b"\npp")), ("r+b", corrected)]:
        _, message, code = print_while(*change)
        assert code == 3 and message.startswith(b"cardfees: the output is incomplete: "), message


def check_all_unmatched():
    """With no rules, a million payments are all listed in order, and a long id widens no other row."""
    ids = [f"p{n}" for n in range(1_000_000)]
    ids[len(ids) // 2] = "x" * 10_000
    write_inputs([], [])
    with open("payments.csv", "a") as file:
        file.writelines(f"{label},2026-01-05,debit,shop-{n % 20},{n % 1000}.50,1,2.00\n"
                        for n, label in enumerate(ids))

    lines = run("report", 1, "--top", "0")
    assert "UNMATCHED PAYMENTS\n" in lines
    assert next(lines) == "  id       date        card   merchant  amount  inst.  charged\n"
    for (n, label), line in zip(enumerate(ids), lines, strict=True):
        assert line == f"  {label:7}  2026-01-05  debit  shop-{n % 20:<3}  {n % 1000:3}.50      1     2.00\n", line


def check_periods():
    """A period gives what the statement does once the other rows are cut out of it by hand."""
    def result(command, path, *options):
        done = subprocess.run([os.environ["PROGRAM"], command, "rules.csv", path, *options],
                              capture_output=True, text=True)
        assert done.stderr == "", done.stderr
        return done.returncode, done.stdout

    with open("payments.csv") as file:
        header, *rows = file
    for options, words, is_kept in [
            ("--from 2026-02-01 --to 2026-02-28", "2026-02-01 to 2026-02-28", lambda day: day[:7] == "2026-02"),
            ("--from 2026-06-30 --to 2026-06-30", "2026-06-30", lambda day: day == "2026-06-30"),
            ("--from 2026-01-02", "from 2026-01-02", lambda day: day > "2026-01-01"),
            ("--to 2026-07-01", "up to 2026-07-01", lambda day: day < "2026-07-02"),
            ("--to 2025-01-01", "up to 2025-01-01", lambda day: False)]:
        with open("other.csv", "w") as file:
            file.writelines([header] + [row for row in rows if is_kept(row.split(",")[1])])
        for command in ["report", "lines", "installments", "cheaper"]:
            code, printed = result(command, "other.csv")
            start = f"PERIOD\n  {words}\n\n" if command == "report" else ""
            assert result(command, "payments.csv", *options.split()) == (code, start + printed), (command, options)


def check_commands(rules, payments):
    write_inputs(rules, payments)
    check_lines(payments)
    check_installments(payments)
    check_cheaper(payments)
    check_report(payments)
    check_periods()


table = make_rules()
distinct = make_payments(table)
statement = [distinct[n % DISTINCT] for n in range(PAYMENTS)]
check_commands(table, statement[:FEW_PAYMENTS])

# In date order, as real statements are, a batch spans a day or two and most rules are skipped.
check_commands(table, sorted(statement, key=lambda payment: payment["date"]))

# In no order, each batch spans the year.
check_commands(table, statement)
check_needs(table, statement)
check_untidy_rows(statement)
check_line_breaks(statement)
check_reading()
check_all_unmatched()
