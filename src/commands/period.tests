// What each command shows with --from and --to.
import server/scenarios { CommandResult }
import ../samples { rules_header }
import ./helpers { all_commands, refusal, run_on }

const rule_text = """
  {rules_header}
  january,2026-01-01,2026-01-31,credit,,,,,,1.5,,
  debit,,,debit,,,,,,1,0.10,15.00
  credit,,,credit,,,,,,3,,

  """

const sales = """
  id,date,card,merchant,amount,installments,fee
  p1,2026-03-01,debit,padaria,2000.00,1,20.00
  p2,2026-02-28,credit,loja,100.00,3,3.00
  p3,2026-01-31,credit,loja,200.00,2,6.00
  p4,2026-02-01,credit,loja,50.00,1,1.50
  p5,2026-01-15,voucher,padaria,30.00,1,1.20
  p6,2026-02-10,credit,padaria,80.00,1,2.40

  """

const with_refunds = """
  id,date,card,merchant,amount,installments,fee,refund_of
  s1,2026-01-10,debit,padaria,40.00,1,0.40,
  b1,2026-01-12,debit,padaria,-40.00,1,0.00,s1
  s2,2026-02-03,credit,loja,100.00,1,3.00,
  b2,2026-02-05,credit,loja,-50.00,1,0.00,s2
  s3,2026-02-27,debit,padaria,60.00,1,0.60,
  b3,2026-03-02,debit,padaria,-60.00,1,-0.60,s3

  """

test "the report is about the period's payments alone, with both its ends" with scenarios {
  stdout = """
    PERIOD
      2026-02-01 to 2026-02-28

    TOTALS
                    payments  amount  charged   due  difference
      correct              3  230.00     6.90  6.90        0.00
      overcharged          0    0.00     0.00  0.00        0.00
      undercharged         0    0.00     0.00  0.00        0.00
      unmatched            0    0.00     0.00

    OVERCHARGES, BY LIKELY CAUSE
      None.

    UNDERCHARGES, BY LIKELY CAUSE
      None.

    RULES THAT NEVER APPLIED
      rule     why
      january  no payment is within its dates
      debit    no payment has its card type

    ONE STEP FROM A CHEAPER RATE
      On another date: 3 payments, 3.45 to save
        id  date        card    merchant  amount  inst.  rule     due  cheaper rule  its fee  saving  it needs
        p2  2026-02-28  credit  loja      100.00      3  credit  3.00  january          1.50    1.50  2026-01-01 to 2026-01-31
        and 2 more

      With another card type: 3 payments, 4.60 to save
        id  date        card    merchant  amount  inst.  rule     due  cheaper rule  its fee  saving  it needs
        p2  2026-02-28  credit  loja      100.00      3  credit  3.00  debit            1.00    2.00  debit
        and 2 more

    UNMATCHED PAYMENTS
      None.

    """
  expect run_on("report", rule_text, sales, "--from 2026-02-01 --to 2026-02-28 --top 1")
    == CommandResult { stdout }
}

test "lines has each row by its own date" with scenarios {
  stdout = """
    id,status,rule,amount,charged,due,difference,cause,rule_used
    s2,correct,credit,100.00,3.00,3.00,0.00,,
    "b2","overcharged","credit","-50.00","0.00","-1.50","1.50","fee_kept",""
    s3,correct,debit,60.00,0.60,0.60,0.00,,

    """
  expect run_on("lines", rule_text, with_refunds, "--from 2026-02-01 --to 2026-02-28")
    == CommandResult { stdout }
}

test "installments go by their payment's date, and --from may be alone" with scenarios {
  stdout = """
    id,installment,of,amount,fee,net
    p1,1,1,2000.00,15.00,1985.00
    p2,1,3,33.34,1.00,32.34
    p2,2,3,33.33,1.00,32.33
    p2,3,3,33.33,1.00,32.33

    """
  expect run_on("installments", rule_text, sales, "--from 2026-02-28") == CommandResult { stdout }
}

test "cheaper has the period's payments, and --to may be alone" with scenarios {
  stdout = """
    id,obstacle,rule,due,cheaper_rule,cheaper_fee,saving
    p3,card,january,3.00,debit,2.00,1.00

    """
  expect run_on("cheaper", rule_text, sales, "--to 2026-01-31") == CommandResult { stdout }
}

test "a period may be one day, and has no refund sections if it has no refund" with scenarios {
  stdout = """
    PERIOD
      2026-02-27

    TOTALS
                    payments  amount  charged   due  difference
      correct              1   60.00     0.60  0.60        0.00
      overcharged          0    0.00     0.00  0.00        0.00
      undercharged         0    0.00     0.00  0.00        0.00
      unmatched            0    0.00     0.00

    OVERCHARGES, BY LIKELY CAUSE
      None.

    UNDERCHARGES, BY LIKELY CAUSE
      None.

    RULES THAT NEVER APPLIED
      rule     why
      january  no payment is within its dates
      credit   no payment has its card type

    ONE STEP FROM A CHEAPER RATE
      None.

    UNMATCHED PAYMENTS
      None.

    """
  expect run_on("report", rule_text, with_refunds, "--from 2026-02-27 --to 2026-02-27")
    == CommandResult { stdout }
}

test "a period with no rows is no error" with scenarios {
  stdout = """
    PERIOD
      up to 2025-12-31

    TOTALS
                    payments  amount  charged   due  difference
      correct              0    0.00     0.00  0.00        0.00
      overcharged          0    0.00     0.00  0.00        0.00
      undercharged         0    0.00     0.00  0.00        0.00
      unmatched            0    0.00     0.00

    OVERCHARGES, BY LIKELY CAUSE
      None.

    UNDERCHARGES, BY LIKELY CAUSE
      None.

    RULES THAT NEVER APPLIED
      rule     why
      january  no payment is within its dates
      debit    no payment is within its dates
      credit   no payment is within its dates

    ONE STEP FROM A CHEAPER RATE
      None.

    UNMATCHED PAYMENTS
      None.

    """
  expect run_on("report", rule_text, sales, "--to 2025-12-31") == CommandResult { stdout }
}

test "an end that's given is shown, even if no row could be past it" with scenarios {
  all = run_on("report", rule_text, with_refunds)
  for (options, days) in [
    ("--from 0000-01-01", "from 0000-01-01"),
    ("--to 9999-12-31", "up to 9999-12-31"),
    ("--to 9999-12-31 --from 0000-01-01", "0000-01-01 to 9999-12-31"),
  ] {
    expect run_on("report", rule_text, with_refunds, options)
      == CommandResult { exit_code: 1, stdout: "PERIOD\n  {days}\n\n{all.stdout}" }
  }
}

test "a refund gets its share of a sale from before the period" with scenarios {
  stdout = """
    id,installment,of,amount,fee,net
    "b3","1","1","-60.00","-0.60","-59.40"

    """
  expect run_on("installments", rule_text, with_refunds, "--from 2026-03-01")
    == CommandResult { stdout }
}

test "a bad row outside the period still has the file refused" with scenarios {
  payments = sales.replace("30.00,1,", "30.00,0,")
  reason = `payments.csv, line 6: installments is "0", which isn't a whole number from 1 to 999`
  for command in all_commands {
    expect run_on(command, rule_text, payments, "--from 2026-02-01") == refusal(reason)
  }
}
