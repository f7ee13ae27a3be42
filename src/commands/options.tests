// The command line.
import server/scenarios { CommandResult }
import ../samples { example_payments, example_rules, rules_header }
import ./helpers { all_commands, refusal, run_on, run_with_files }

test "--top never hides a total or an unmatched payment" with scenarios {
  text = run_on("report", example_rules, example_payments, "--top 0").stdout
  expect text.contains("The cap wasn't applied: 1 payment, 15.00 too much\n\n")
  expect text.contains("p10") and not text.contains("p03")
  expect run_on("report", example_rules, example_payments, "--top -1").exit_code == 2
}

test "--top 0 still lists each unmatched payment and unchecked refund" with scenarios {
  rules = """
    {rules_header}
    bar-debit,,,debit,bar,,,,,2,,
    all,,2026-12-31,,,,,,,2,,

    """
  payments = """
    id,date,card,merchant,amount,installments,fee,refund_of
    s1,2026-02-10,debit,loja,100.00,1,2.00,
    s2,2026-02-10,credit,bar,40.00,1,0.80,
    s2,2026-02-11,credit,bar,40.00,1,0.80,
    s3,2027-01-02,credit,loja,20.00,1,0.40,
    b1,2026-02-09,debit,loja,-10.00,1,-0.20,s1
    b2,2026-02-12,debit,loja,-30.01,1,-0.60,s1
    b3,2026-02-11,debit,loja,-70.00,1,-1.40,s1
    b4,2026-02-12,credit,bar,-40.00,1,-0.80,s2
    b5,2027-01-03,credit,loja,-20.00,1,-0.40,s3

    """
  stdout = """
    TOTALS
                    payments  amount  charged   due  difference
      correct              3  180.00     3.60  3.60        0.00
      overcharged          0    0.00     0.00  0.00        0.00
      undercharged         0    0.00     0.00  0.00        0.00
      unmatched            1   20.00     0.40

    OVERCHARGES, BY LIKELY CAUSE
      None.

    UNDERCHARGES, BY LIKELY CAUSE
      None.

    RULES THAT NEVER APPLIED
      rule       why
      bar-debit  no payment meets all of its conditions at once

    ONE STEP FROM A CHEAPER RATE
      None.

    UNMATCHED PAYMENTS
      id  date        card    merchant  amount  inst.  charged
      s3  2027-01-02  credit  loja       20.00      1     0.40

    REFUND TOTALS
                    refunds   amount  charged    due  difference
      correct             1   -70.00    -1.40  -1.40        0.00
      overcharged         0     0.00     0.00   0.00        0.00
      undercharged        0     0.00     0.00   0.00        0.00
      unchecked           4  -100.01    -2.00

    REFUND OVERCHARGES, BY LIKELY CAUSE
      None.

    REFUND UNDERCHARGES, BY LIKELY CAUSE
      None.

    UNCHECKED REFUNDS
      id  date        merchant  sale  amount  charged  why
      b1  2026-02-09  loja      s1    -10.00    -0.20  before sale
      b2  2026-02-12  loja      s1    -30.01    -0.60  exceeds sale
      b4  2026-02-12  bar       s2    -40.00    -0.80  several sales
      b5  2027-01-03  loja      s3    -20.00    -0.40  sale unmatched

    """
  expect run_on("report --top 0", rules, payments) == CommandResult { exit_code: 1, stdout }
}

test "an option can't be given twice, with any values or on either side of the command"
    with scenarios {
  (option, first, other) = each(
    ("--from", "2026-02-01", "2026-03-01"),
    ("--to", "2026-02-28", "2026-03-31"),
    ("--top", "1", "5"),
  )
  refused = refusal("{option} was given twice (see --help)")

  for again in ["{option} {first}", "{option} {other}", "{option}={other}"] {
    expect run_on("report", example_rules, example_payments, "{option} {first} {again}") == refused
    expect run_on("report {option} {first}", example_rules, example_payments, again) == refused

    // Only the report has --top, so before the command it's refused as unknown.
    if option == "--top" {
      reason = "unknown option --top. Did you mean --to? (see --help)"
      expect run_on("--top {first} report", example_rules, example_payments, again)
        == refusal(reason)
      continue
    }

    for command in all_commands {
      expect run_on(command, example_rules, example_payments, "{option} {first} {again}") == refused
      expect run_on("{option} {first} {command}", example_rules, example_payments, again) == refused
      expect run_on("{option} {first} {again} {command}", example_rules, example_payments)
        == refused
    }
  }
}

test "--from can't be later than --to" with scenarios {
  reason = "--from is later than --to (see --help)"
  for command in all_commands {
    expect run_on(command, example_rules, example_payments, "--from 2026-03-01 --to 2026-02-28")
      == refusal(reason)
  }
}

test "a date has to exist, and be written as in the files" with scenarios {
  option = each("--from", "--to")
  reason = "{option} must be a date, such as 2026-01-02 (see --help)"
  for date in [
    "2026-02-29", "2026-2-1", "01/02/2026", "20260201", "2026-02", "2026-02-01T00:00Z", "",
  ] {
    expect run_on("lines", example_rules, example_payments, "{option}={date}") == refusal(reason)
  }
}

test "the help gives both options, for the program and for each command" with scenarios {
  for line in ["--help"] + all_commands.map(command => "{command} --help") {
    help = run_with_files(line, example_rules, example_payments).stdout
    expect help.contains("--from DATE") and help.contains("--to DATE")
  }
}
