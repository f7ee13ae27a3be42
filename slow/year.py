#!/usr/bin/env python3
"""Times each command on a year's statement, and checks that the given builds print the same.

Usage: year.py FOLDER PROGRAM...

If FOLDER has no payments.csv, this first writes ten million payments there (600 MB, in about a
minute) and 5,016 rules. Set PAYMENTS for another number, or DEALS for more than 400 merchants with
twelve rules of their own.
"""
import datetime
import hashlib
import itertools
import os
import random
import subprocess
import sys

from timing import measure

PAYMENTS = int(os.environ.get("PAYMENTS", 10_000_000))
DEALS = int(os.environ.get("DEALS", 400))
MERCHANTS = max(20_000, DEALS)

# Each card type's share of the payments, and its rate in hundredths of a percent.
CARDS = {"visa-debit": (20, 120), "master-debit": (16, 125), "visa-credit": (28, 240),
         "master-credit": (22, 245), "elo-credit": (9, 270), "amex": (5, 310)}
PLANS = [(1, 1, 0), (2, 6, 60), (7, 12, 120)]
AMOUNTS = [(0, 99_99, 20), (100_00, 999_99, 0), (1000_00, None, -20)]
QUARTERS = [(0, 89), (90, 180), (181, 272), (273, 364)]
rng = random.Random(1)


def hundredths(n):
    return "" if n is None else f"{n // 100}.{n % 100:02}"


def date(day):
    return str(datetime.date(2026, 1, 1) + datetime.timedelta(day))


def make_rules(merchants):
    """Half of the deals go to the largest merchants, and each starts on a day of its own."""
    rules = []

    def add(name, days, card, merchant, amounts, plan, markup):
        cap = rng.choice([15_00, 20_00, None] if "debit" in card else [80_00, 150_00, None, None])
        rules.append((name, *days, card, merchant, *amounts, *plan[:2],
                      CARDS[card][1] + plan[2] + markup, rng.choice([None, 10, 25, 50]), cap))

    for merchant in merchants[:DEALS // 2] + rng.sample(merchants[DEALS // 2:], DEALS // 2):
        start = rng.randrange(185)
        for card, plan in itertools.product(rng.sample(list(CARDS), 4), PLANS):
            add(f"deal-{len(rules)}", (start, start + 180), card, merchant, (None, None), plan,
                rng.randrange(-60, -5))
    for days, card, plan, amounts in itertools.product(QUARTERS, CARDS, PLANS, AMOUNTS):
        add(f"standard-{len(rules)}", days, card, "", amounts[:2], plan, amounts[2] + rng.randrange(15))
    return rules


def fee(rule, amount):
    rate, minimum, cap = rule[9:]
    raised = max((amount * rate + 5000) // 10000, minimum or 0)
    return min(raised, cap or raised)


def wrong_fee(rules, rule, amount, count):
    due = fee(rule, amount)
    while True:
        charged = rng.choice([(amount * rule[9] + 5000) // 10000, amount * rule[9] // 10000,
                              fee(rule, amount // count) * count, fee(rng.choice(rules), amount),
                              fee(rng.choice(rules[-216:]), amount), 2 * due, 0,
                              due + rng.randrange(1, 200)])
        if charged != due:
            return charged


def write_inputs():
    merchants = [f"loja-{n:05}" for n in rng.sample(range(MERCHANTS), MERCHANTS)]
    rules, rules_for = make_rules(merchants), {}
    with open("rules.csv", "w") as file:
        file.write("rule,from,to,card,merchant,min_amount,max_amount,min_installments,"
                   "max_installments,percent,min_fee,max_fee\n")
        for rule in rules:
            cells = [rule[0], *map(date, rule[1:3]), *rule[3:5], *map(hundredths, rule[5:7]),
                     *map(str, rule[7:9]), *map(hundredths, rule[9:])]
            file.write(",".join(cells) + "\n")
            for count in range(rule[7], rule[8] + 1):
                rules_for.setdefault((rule[4], rule[3], count), []).append(rule)

    dates = [date(day) for day in range(365)]
    drawn = zip(rng.choices(merchants, [1 / (n + 1) for n in range(MERCHANTS)], k=PAYMENTS),
                rng.choices(list(CARDS), [share for share, _ in CARDS.values()], k=PAYMENTS),
                rng.choices(range(1, 13), [40, 12, 12, 6, 5, 8, 1, 2, 1, 7, 1, 5], k=PAYMENTS))
    with open("payments.csv", "w") as file:
        file.write("id,date,card,merchant,amount,installments,fee\n")
        for n, (merchant, card, count) in enumerate(drawn):
            day = min(max(n * 365 // PAYMENTS + rng.randrange(-3, 4), 0), 364)
            count = 1 if "debit" in card else count
            card = "voucher" if rng.random() < 0.001 else card
            amount = int(rng.lognormvariate(9, 1.3)) + 1
            charged = amount // 50
            for rule in rules_for.get((merchant, card, count), []) + rules_for.get(("", card, count), []):
                if rule[1] <= day <= rule[2] and (rule[5] or 0) <= amount <= (rule[6] or amount):
                    is_wrong = rng.random() < 0.03
                    charged = wrong_fee(rules, rule, amount, count) if is_wrong else fee(rule, amount)
                    break
            file.write(f"tx{n:010},{dates[day]},{card},{merchant},{hundredths(amount)},{count},"
                       f"{hundredths(charged)}\n")


def inspect(arguments):
    """Returns a digest of the output with the exit code, and the peak memory in MB while it's read."""
    digest, peak = hashlib.sha1(), 0
    with subprocess.Popen(arguments, stdout=subprocess.PIPE) as child:
        while piece := child.stdout.read(1 << 18):
            digest.update(piece)
            with open(f"/proc/{child.pid}/status") as status:
                peak = max([peak] + [int(line.split()[1]) for line in status if "VmHWM" in line])
    return (digest.hexdigest(), child.returncode), peak / 1024


programs = [os.path.abspath(program) for program in sys.argv[2:]]
os.makedirs(sys.argv[1], exist_ok=True)
os.chdir(sys.argv[1])
if not os.path.exists("payments.csv"):
    write_inputs()
for command in ["report", "lines", "installments", "cheaper"]:
    outputs = set()
    for program in programs:
        arguments = [program, command, "rules.csv", "payments.csv"]
        output, peak = inspect(arguments)
        outputs.add(output)
        seconds, _ = measure(arguments, enough_seconds=5)
        print(f"{command:12} {os.path.basename(program):10} {seconds:7.3f} s {peak:6.0f} MB"
              f"  {output[0][:12]}", flush=True)
    assert len(outputs) <= 1, f"the builds differ on {command}"
