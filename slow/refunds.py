#!/usr/bin/env python3
"""Times each command with 100,000 refunds among a year's payments, and without them.

Usage: refunds.py FOLDER PROGRAM

FOLDER has to have the files that year.py writes. With the refunds, a command has to take at most five
times as long, and under 200 MB. Both depend on the machine, so this is run by hand.
"""
import os
import sys

from timing import measure

EVERY = 100  # One payment in this many is refunded.
MOST_TIMES, MOST_BYTES = 5, 200_000_000
COMMANDS = ["report", "lines", "installments", "cheaper"]

# For each statement: the id of its nth payment, the id that this one's refund names, and whether
# there's a refund_of column. With none, the refunds come together at the end.
STATEMENTS = {
    "ordinary": (lambda n: f"tx{n:010}", lambda n: f"tx{n:010}", True),
    "at the end": (lambda n: f"tx{n:010}", lambda n: f"tx{n:010}", False),
    "UUIDs": (lambda n: f"123e4567-e89b-12d3-a456-{n:012}", lambda n: f"123e4567-e89b-12d3-a456-{n:012}", True),
    "no sales": (lambda n: f"tx{n:010}", lambda n: f"old{n:010}", True),
    "one id": (lambda n: "tx0000000000", lambda n: "tx0000000000", True),
    "ids recur": (lambda n: f"tx{n % 100_000:010}", lambda n: f"tx{n // EVERY:010}", True),
}


def write_statements(own_id, named_id, has_column):
    """Every refund is of a whole payment, and a third of them keep the fee."""
    end, late = ",\n" if has_column else "\n", []
    with open("payments.csv") as source, open("without.csv", "w") as plain, open("with.csv", "w") as mixed:
        header = next(source)
        plain.write(header)
        mixed.write(header.replace("\n", ",refund_of\n") if has_column else header)
        for n, line in enumerate(source):
            rest = line[line.index(","):-1]
            plain.write(f"{own_id(n)}{rest}\n")
            mixed.write(f"{own_id(n)}{rest}{end}")
            if n % EVERY == 0:
                _, date, card, merchant, amount, count, fee = rest.split(",")
                cells = f"{date},{card},{merchant},-{amount},{count},-{fee if n % 3 else 0}"
                if has_column:
                    mixed.write(f"r{own_id(n)},{cells},{named_id(n)}\n")
                else:
                    late.append(f"{named_id(n)},{cells}\n")
        mixed.writelines(late)


program = os.path.abspath(sys.argv[2])
os.chdir(sys.argv[1])
failures = []
for name, form in STATEMENTS.items():
    write_statements(*form)
    for command in COMMANDS:
        before, _ = measure([program, command, "rules.csv", "without.csv"])
        after, peak = measure([program, command, "rules.csv", "with.csv"])
        print(f"{name:10} {command:12} {before:5.2f} s to {after:5.2f} s  {after / before:3.1f} times"
              f"  {peak / 1e6:4.0f} MB", flush=True)
        if after > MOST_TIMES * before or peak >= MOST_BYTES:
            failures.append((name, command))
assert not failures, failures
