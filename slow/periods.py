#!/usr/bin/env python3
"""Times each command on periods of a year's statement, and on the whole of it.

Usage: periods.py FOLDER PROGRAM

FOLDER has to have the files that year.py writes. With a period, a command has to take at most twice as
long. That depends on the machine, so this is run by hand.
"""
import itertools
import os
import random
import sys

from timing import measure

MOST_TIMES = 2
COMMANDS = ["report", "lines", "installments", "cheaper"]

# The last is the worst for a statement in no order: most batches lose a row, and no work is saved.
PERIODS = [["--from", "2026-02-01", "--to", "2026-02-28"], ["--to", "2026-06-30"], ["--from", "2026-01-02"]]


def write_inputs():
    """With one rule and right fees, leaving rows out is as large a share of the work as it can be."""
    with open("rules.csv") as source, open("free.csv", "w") as free:
        free.write(next(source) + "free,,,,,,,,,0,,\n")
    with open("payments.csv") as source:
        header, *rows = source

    random.Random(1).shuffle(rows)
    with open("shuffled.csv", "w") as shuffled, open("no-fees.csv", "w") as plain, open("refunded.csv", "w") as mixed:
        shuffled.writelines([header] + rows)
        plain.writelines([header] + [row[:row.rindex(",")] + ",0.00\n" for row in rows])
        mixed.write(header)
        for n, row in enumerate(rows):
            mixed.write(row)
            if n % 100 == 0:
                label, _, card, merchant, amount, count, fee = row.split(",")
                mixed.write(f"{label},2026-{n // 100 % 12 + 1:02}-28,{card},{merchant},-{amount},{count},-{fee}")


program = os.path.abspath(sys.argv[2])
os.chdir(sys.argv[1])
write_inputs()
failures = []
for files, command in itertools.product([("rules.csv", "payments.csv"), ("rules.csv", "shuffled.csv"),
                                         ("rules.csv", "refunded.csv"), ("free.csv", "no-fees.csv")], COMMANDS):
    whole, _ = measure([program, command, *files])
    ratios = [measure([program, command, *files, *period])[0] / whole for period in PERIODS]
    print(f"{files[1]:12} {command:12} {whole:5.2f} s, times", *(f"{ratio:4.2f}" for ratio in ratios), flush=True)
    if max(ratios) > MOST_TIMES:
        failures.append((files, command))
assert not failures, failures
