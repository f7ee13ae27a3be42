#!/usr/bin/env python3
"""Times report and cheaper on parts of a year, and with a last rule for everything.

Usage: deals.py FOLDER PROGRAM

FOLDER has to have the files that year.py writes with DEALS=20000. A command has to take at most three
times as long as for the whole year, and under 1 GB. With more deals, that limit grows in step.
"""
import itertools
import os
import sys

from timing import measure

MOST_TIMES, MOST_BYTES, RULES = 3, 1_000_000_000, 240_216
PARTS = [1_000, 25_000, 75_000, 1_000_000, 5_000_000]

program = os.path.abspath(sys.argv[2])
os.chdir(sys.argv[1])
with open("rules.csv") as source, open("with-last.csv", "w") as file:
    rules = source.read()
    file.write(rules + "everything,,,,,,,,,3.00,,\n")
for count in PARTS:
    with open("payments.csv") as source, open(f"{count}.csv", "w") as file:
        file.writelines(itertools.islice(source, 1 + count))

most_bytes, failures = MOST_BYTES * max(rules.count("\n") / RULES, 1), []
for command in ["report", "cheaper"]:
    year, _ = measure([program, command, "rules.csv", "payments.csv"], runs=3)
    for files in itertools.product(["rules.csv", "with-last.csv"], [f"{n}.csv" for n in PARTS + ["payments"]]):
        seconds, peak = measure([program, command, *files], runs=3)
        print(f"{command:8} {files[0]:14} {files[1]:13} {seconds:5.2f} s {peak / 1e6:5.0f} MB", flush=True)
        if seconds > MOST_TIMES * year or peak >= most_bytes:
            failures.append((command, *files))
assert not failures, failures
