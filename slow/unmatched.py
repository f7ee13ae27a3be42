#!/usr/bin/env python3
"""Measures the report's memory when last year's table leaves every payment unmatched.

Usage: unmatched.py FOLDER PROGRAM

Each statement is read as a file and from a pipe, and has to be listed whole in under 200 MB. Memory
depends on the machine, so this is run by hand.
"""
import os
import subprocess
import sys

MOST_BYTES = 200_000_000

# Each statement's number of payments, and the id, card type and merchant of its nth.
STATEMENTS = {
    "ordinary": (1_000_000, lambda n: f"p{n},debit,loja-{n % 500}"),
    "accents": (1_000_000, lambda n: f"tx{n:010},visa-credit,São João {n % 20_000}"),
    "UUIDs": (1_000_000, lambda n: f"123e4567-e89b-12d3-a456-{n:012},debit,loja-{n % 500}"),
    "a long id": (100_000, lambda n: f"{'x' * 10_000 if n == 50_000 else n},debit,loja"),
}


def measure(path, stdin=None):
    """Returns the number of payments that are listed, the report's size and the peak memory."""
    child = subprocess.Popen([program, "report", "rules.csv", path], stdin=stdin, stdout=subprocess.PIPE)
    listed = size = 0
    for line in child.stdout:
        listed += b"  2026-" in line
        size += len(line)
    _, status, usage = os.wait4(child.pid, 0)
    assert os.waitstatus_to_exitcode(status) == 1, status
    return listed, size, usage.ru_maxrss * 1024


program = os.path.abspath(sys.argv[2])
os.makedirs(sys.argv[1], exist_ok=True)
os.chdir(sys.argv[1])
with open("rules.csv", "w") as file:
    file.write("rule,from,to,card,merchant,min_amount,max_amount,min_installments,max_installments,"
               "percent,min_fee,max_fee\nall,2025-01-01,2025-12-31,,,,,,,2,,\n")

peaks = []
for name, (count, labels) in STATEMENTS.items():
    with open("payments.csv", "w", encoding="utf-8") as file:
        file.write("id,card,merchant,date,amount,installments,fee\n")
        file.writelines(f"{labels(n)},2026-01-{1 + n % 28:02},{n % 2000}.50,{1 + n % 12},2.00\n"
                        for n in range(count))
    with subprocess.Popen(["cat", "payments.csv"], stdout=subprocess.PIPE) as cat:
        results = {"file": measure("payments.csv"), "pipe": measure("/dev/stdin", cat.stdout)}
    for source, (listed, size, peak) in results.items():
        print(f"{name:10} {source}  prints {size / 1e6:4.0f} MB  takes {peak / 1e6:4.0f} MB")
        assert listed == count, listed
        peaks.append(peak)
assert max(peaks) < MOST_BYTES, "the report takes too much memory"
