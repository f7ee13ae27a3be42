#!/usr/bin/env python3
"""Runs the built program, $PROGRAM, with a deal for each of up to 50,000 merchants.

Time and memory have to grow about in step with the table, whatever the statement's size. Time is the
cores' own, and is only compared with this run's smallest table, so a slow or busy machine passes too.
"""
import csv
import datetime
import itertools
import os
import random
import subprocess

MERCHANTS = [3_000, 8_000, 20_000, 50_000]

# How many times the smallest table's time and memory, for each merchant, a larger one may take.
# Searching the whole table for each payment of the longest statement takes over ten times as long.
MOST_TIME, MOST_MEMORY = 4, 1.5

# Each statement repeats the first, which is so short that the whole table is searched.
PAYMENTS = [500, 20_000, 600_000]

CARDS = [f"card-{n}" for n in range(6)]
PLANS = ["1,1", "2,6", "7,12"]
AMOUNTS = [",99.99", "100.00,999.99", "1000.00,"]
DATES = [str(datetime.date(2026, 1, 1) + datetime.timedelta(day)) for day in range(730)]
rng = random.Random(1)


def any_price():
    return f"{rng.randrange(100, 400) / 100},{rng.choice(['', '0.10', '0.50'])},{rng.choice(['', '80.00'])}"


def write_rules(merchants, last_rules):
    rules = []
    for merchant in range(merchants):
        start = rng.randrange(550)
        rules += [f"{DATES[start]},{DATES[start + 180]},{card},shop-{merchant},,,{plan},{any_price()}"
                  for card in rng.sample(CARDS, 4) for plan in PLANS]
    rules += [f"{DATES[start]},{DATES[start + 90]},{card},,{amounts},{plan},{any_price()}"
              for start, card, amounts, plan in itertools.product(range(0, 364, 91), CARDS, AMOUNTS, PLANS)]
    with open("rules.csv", "w") as file:
        file.write("rule,from,to,card,merchant,min_amount,max_amount,min_installments,max_installments,"
                   "percent,min_fee,max_fee\n")
        file.writelines(f"r{n},{rule}\n" for n, rule in enumerate(rules + last_rules))


def write_statement(rows):
    with open("payments.csv", "w") as file:
        file.write("id,date,card,merchant,amount,installments,fee\n")
        file.writelines(rows)


def run(command):
    """Returns the seconds and the bytes that it took, and leaves what it printed in a file."""
    with open("output", "w") as file:
        child = subprocess.Popen([os.environ["PROGRAM"], command, "rules.csv", "payments.csv"], stdout=file)
    _, status, usage = os.wait4(child.pid, 0)
    assert os.waitstatus_to_exitcode(status) == 0, (command, status)
    return usage.ru_utime, usage.ru_maxrss * 1024


def make_rows(merchants):
    """Payments that were charged what's due."""
    starts = [f"tx{n:016},{DATES[rng.randrange(364)]},{rng.choice(CARDS)},shop-{rng.randrange(merchants)},"
              f"{rng.randrange(2000)}.50,{rng.randrange(1, 13)}," for n in range(PAYMENTS[0])]
    write_statement(f"{start}0\n" for start in starts)
    run("lines")
    return [f"{start}{line['due']}\n" for start, line in zip(starts, csv.DictReader(open("output")), strict=True)]


def measure(merchants, last_rules):
    """Returns the most time and memory that a command took on any statement, for each merchant."""
    write_rules(merchants, last_rules)
    rows, costs, searched = make_rows(merchants), [], None
    for count in PAYMENTS:
        write_statement(rows * (count // len(rows)))
        costs += [run("report"), run("cheaper")]
        with open("output") as printed:
            next(printed)
            searched = searched or list(printed)
            if count > len(rows):
                for line, expected in zip(printed, searched * (count // len(rows)), strict=True):
                    assert line == expected, (line, expected)

    seconds, size = map(max, zip(*costs))
    print(f"{merchants:6} merchants, {len(last_rules)} last rule: {seconds:5.1f} s {size / 1e6:5.0f} MB", flush=True)
    return seconds / merchants, size / merchants


for last_rules in [[], [",,,,,,,,3,,"]]:
    first_time, first_memory = measure(MERCHANTS[0], last_rules)
    for merchants in MERCHANTS[1:]:
        time, memory = measure(merchants, last_rules)
        assert time <= MOST_TIME * first_time, f"{time / first_time:.0f} times as long for each merchant"
        assert memory <= MOST_MEMORY * first_memory, f"{memory / first_memory:.1f} times the memory for each"
