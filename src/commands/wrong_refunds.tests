// The causes of wrong fees on refunds, and the report's sections on refunds.
import server/scenarios { CommandResult }
import ../samples { payments_header, rules_header }
import ./helpers { payments_file, refund_rules, refunds_file, run_on }

const wrong_refunds = """
  s1,2026-01-20,credit,loja,1000.00,1,20.00,
  s2,2026-01-21,credit,bar,200.00,1,9.00,
  b1,2026-02-02,credit,loja,-100.00,1,0.00,s1
  b2,2026-02-03,credit,loja,-200.00,1,0.00,s1
  b3,2026-02-04,credit,loja,-100.00,1,-3.00,s1
  b4,2026-02-05,credit,loja,-100.00,1,3.00,s1
  b5,2026-02-06,credit,loja,-100.00,1,-1.99,s1
  b6,2026-02-07,credit,loja,-100.00,1,-1.25,s1
  b7,2026-02-08,credit,loja,-100.00,1,-2.00,s1
  s2,2026-02-09,credit,bar,-100.00,1,-4.50,
  b8,2026-02-10,credit,bar,-1500.00,1,-30.00,dec7
  """

test "lines gives a wrong refund's cause" with scenarios {
  stdout = """
    id,status,rule,amount,charged,due,difference,cause,rule_used
    s1,correct,promo,1000.00,20.00,20.00,0.00,,
    s2,overcharged,promo,200.00,9.00,4.00,5.00,unexplained,
    "b1","overcharged","promo","-100.00","0.00","-2.00","2.00","fee_kept",""
    "b2","overcharged","promo","-200.00","0.00","-4.00","4.00","fee_kept",""
    "b3","undercharged","promo","-100.00","-3.00","-2.00","-1.00","priced_as_sale","credit"
    "b4","overcharged","promo","-100.00","3.00","-2.00","5.00","priced_as_sale","credit"
    "b5","overcharged","promo","-100.00","-1.99","-2.00","0.01","rounding",""
    "b6","overcharged","promo","-100.00","-1.25","-2.00","0.75","unexplained",""
    "b7","correct","promo","-100.00","-2.00","-2.00","0.00","",""
    "s2","undercharged","promo","-100.00","-4.50","-2.00","-2.50","share_of_charged",""
    "b8","unchecked","","-1500.00","-30.00","","","no_sale",""

    """
  expect run_on("lines", refund_rules, refunds_file(wrong_refunds)) == CommandResult { stdout }
}

test "the report has the sales alone, and then four sections on refunds" with scenarios {
  stdout = """
    TOTALS
                    payments    amount  charged    due  difference
      correct              1  1,000.00    20.00  20.00        0.00
      overcharged          1    200.00     9.00   4.00        5.00
      undercharged         0      0.00     0.00   0.00        0.00
      unmatched            0      0.00     0.00

    OVERCHARGES, BY LIKELY CAUSE
      Unexplained: 1 payment, 5.00 too much
        id  date        card    merchant  amount  inst.  rule    due  charged  difference
        s2  2026-01-21  credit  bar       200.00      1  promo  4.00     9.00        5.00

    UNDERCHARGES, BY LIKELY CAUSE
      None.

    RULES THAT NEVER APPLIED
      rule    why
      credit  no payment is within its dates
      debit   no payment has its card type

    ONE STEP FROM A CHEAPER RATE
      With another card type: 2 payments, 12.00 to save
        id  date        card    merchant    amount  inst.  rule     due  cheaper rule  its fee  saving  it needs
        s1  2026-01-20  credit  loja      1,000.00      1  promo  20.00  debit           10.00   10.00  debit
        and 1 more

    UNMATCHED PAYMENTS
      None.

    REFUND TOTALS
                    refunds     amount  charged     due  difference
      correct             1    -100.00    -2.00   -2.00        0.00
      overcharged         5    -600.00    -0.24  -12.00       11.76
      undercharged        2    -200.00    -7.50   -4.00       -3.50
      unchecked           1  -1,500.00   -30.00

    REFUND OVERCHARGES, BY LIKELY CAUSE
      The fee was kept: 2 refunds, 6.00 too much
        id  date        merchant  sale   amount  rule     due  charged  difference
        b2  2026-02-03  loja      s1    -200.00  promo  -4.00     0.00        4.00
        and 1 more

      Priced as a sale: 1 refund, 5.00 too much
        id  date        merchant  sale   amount  rule     due  charged  difference  rule used
        b4  2026-02-05  loja      s1    -100.00  promo  -2.00     3.00        5.00  credit

      Unexplained: 1 refund, 0.75 too much
        id  date        merchant  sale   amount  rule     due  charged  difference
        b6  2026-02-07  loja      s1    -100.00  promo  -2.00    -1.25        0.75

      Rounded the wrong way: 1 refund, 0.01 too much
        id  date        merchant  sale   amount  rule     due  charged  difference
        b5  2026-02-06  loja      s1    -100.00  promo  -2.00    -1.99        0.01

    REFUND UNDERCHARGES, BY LIKELY CAUSE
      Followed the fee that was charged: 1 refund, 2.50 too little
        id  date        merchant  sale   amount  rule     due  charged  difference
        s2  2026-02-09  bar       s2    -100.00  promo  -2.00    -4.50       -2.50

      Priced as a sale: 1 refund, 1.00 too little
        id  date        merchant  sale   amount  rule     due  charged  difference  rule used
        b3  2026-02-04  loja      s1    -100.00  promo  -2.00    -3.00       -1.00  credit

    UNCHECKED REFUNDS
      id  date        merchant  sale     amount  charged  why
      b8  2026-02-10  bar       dec7  -1,500.00   -30.00  no sale

    """
  expect run_on("report --top 1", refund_rules, refunds_file(wrong_refunds))
    == CommandResult { exit_code: 1, stdout }
}

test "a correct refund leaves the report clean, and no rule applies to it" with scenarios {
  rules = "{rules_header}\nmarch,2026-03-01,,debit,,,,,,2,,\ndebit,,,debit,,,,,,1,0.10,15.00\n"
  rows = "s1,2026-02-03,debit,loja,80.00,1,0.80\ns1,2026-03-02,debit,loja,-80.00,1,-0.80\n"
  stdout = """
    TOTALS
                    payments  amount  charged   due  difference
      correct              1   80.00     0.80  0.80        0.00
      overcharged          0    0.00     0.00  0.00        0.00
      undercharged         0    0.00     0.00  0.00        0.00
      unmatched            0    0.00     0.00

    OVERCHARGES, BY LIKELY CAUSE
      None.

    UNDERCHARGES, BY LIKELY CAUSE
      None.

    RULES THAT NEVER APPLIED
      rule   why
      march  no payment is within its dates

    ONE STEP FROM A CHEAPER RATE
      None.

    UNMATCHED PAYMENTS
      None.

    REFUND TOTALS
                    refunds  amount  charged    due  difference
      correct             1  -80.00    -0.80  -0.80        0.00
      overcharged         0    0.00     0.00   0.00        0.00
      undercharged        0    0.00     0.00   0.00        0.00
      unchecked           0    0.00     0.00

    REFUND OVERCHARGES, BY LIKELY CAUSE
      None.

    REFUND UNDERCHARGES, BY LIKELY CAUSE
      None.

    UNCHECKED REFUNDS
      None.

    """
  expect run_on("report", rules, "{payments_header}\n{rows}") == CommandResult { stdout }
}

// The one rule takes the whole of a sale as its fee.
const whole_fee_rule = "{rules_header}\nall,,,,,,,,,100,,\n"

test "a wrong or unchecked refund alone makes the exit code 1" with scenarios {
  for (id, fee, code) in [
    ("s", "-1.00", 0),
    ("s", "-0.99", 1),
    ("s", "-1.01", 1),
    ("t", "-1.00", 1),
  ] {
    payments = payments_file(["s,2026-01-05,a,b,5.00,1,5.00", "{id},2026-01-05,a,b,-1.00,1,{fee}"])
    expect run_on("report", whole_fee_rule, payments).exit_code == code
  }
}

test "a refund can be twice the largest amount off" with scenarios {
  most = "9999999999.99"
  payments =
    payments_file(["s,2026-01-05,a,b,{most},1,{most}", "s,2026-01-05,a,b,-{most},1,{most}"])
  report = run_on("report", whole_fee_rule, payments)
  expect report.stdout.contains("Priced as a sale: 1 refund, 19,999,999,999.98 too much\n")
  expect run_on("lines", whole_fee_rule, payments).stdout.contains(`"19999999999.98"`)
}

test "equal groups go in the causes' order, equal rows in file order, and a wide cell is alone"
    with scenarios {
  wide = "x".repeat(65)
  rows = [
    "s,2026-01-05,a,first,50.00,1,50.00",
    "s,2026-01-05,a,second,50.00,1,50.00",
    "s,2026-01-05,a,{wide},50.00,1,50.00",
    "s,2026-01-05,a,b\u{1b},50.00,1,50.00",
    "s,2026-01-09,a,first,-3.00,1,-1.00",
    "s,2026-01-08,a,second,-1.00,1,-0.00",
    "s,2026-01-07,a,{wide},-1.00,1,0",
    "{wide},2026-01-07,a,b,-1.00,1,-0.00",
    "s,2026-01-04,a,b\u{1b},-1.00,1,-1.00",
  ]
  expected = """
    REFUND OVERCHARGES, BY LIKELY CAUSE
      The fee was kept: 2 refunds, 2.00 too much
        id  date        merchant  sale  amount  rule    due  charged  difference
        s   2026-01-08  second    s      -1.00  all   -1.00     0.00        1.00
        s   2026-01-07  {wide}  s      -1.00  all   -1.00     0.00        1.00

      Unexplained: 1 refund, 2.00 too much
        id  date        merchant  sale  amount  rule    due  charged  difference
        s   2026-01-09  first     s      -3.00  all   -3.00    -1.00        2.00

    REFUND UNDERCHARGES, BY LIKELY CAUSE
      None.

    UNCHECKED REFUNDS
      id  date        merchant  sale  amount  charged  why
      {wide}  2026-01-07  b         {wide}   -1.00     0.00  no sale
      s   2026-01-04  b\u{fffd}        s      -1.00    -1.00  before sale

    """
  report = run_on("report", whole_fee_rule, payments_file(rows.map(row => row[..])))
  expect report.stdout.last_bytes(expected.size) == expected
}
