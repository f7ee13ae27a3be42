// The likely causes of wrong fees on payments.
import server/scenarios { CommandResult }
import ../samples { rules_header }
import ./helpers { run_on }

// Between them, these rules and payments have each mistake that explains a payment's fee.
const mistaken_rules = """
  {rules_header}
  old,,2025-12-31,credit,,,,1,3,1.10,,
  next,2027-01-01,,credit,,,,1,3,1.20,,
  bar,,,credit,bar,,,1,3,1.30,,
  large,,,credit,,5000.00,,1,3,1.40,,
  credit,,,credit,,,,1,3,2,0.50,30.00
  long,,,credit,,,,4,12,3.50,,
  debit,,,debit,,,,,,0.90,,
  fallback,,,credit,,,,,,5,,

  """

const mistaken_payments = """
  id,date,card,merchant,amount,installments,fee
  p1,2026-03-10,credit,loja,2000.00,1,40.00
  p2,2026-03-10,credit,loja,10.00,1,0.20
  p3,2026-03-10,credit,loja,100.25,1,2.00
  p4,2026-03-10,credit,loja,30.00,3,1.50
  p5,2026-03-10,credit,loja,100.00,1,5.00
  p6,2026-03-10,credit,loja,100.00,1,1.10
  p7,2026-03-10,credit,loja,100.00,1,1.20
  p8,2026-03-10,credit,loja,100.00,1,3.50
  p9,2026-03-10,credit,loja,100.00,1,1.40
  p10,2026-03-10,credit,loja,100.00,1,0.90
  p11,2026-03-10,credit,loja,100.00,1,1.30
  p12,2026-03-10,credit,loja,100.00,1,4.00
  p13,2026-03-10,credit,loja,100.00,1,0.00
  p14,2026-03-10,credit,loja,100.00,1,2.01

  """

test "lines names each likely cause" with scenarios {
  stdout = """
    id,status,rule,amount,charged,due,difference,cause,rule_used
    p1,overcharged,credit,2000.00,40.00,30.00,10.00,cap_ignored,
    "p2","undercharged","credit","10.00","0.20","0.50","-0.30","minimum_ignored",""
    "p3","undercharged","credit","100.25","2.00","2.01","-0.01","rounding",""
    p4,overcharged,credit,30.00,1.50,0.60,0.90,per_installment,
    p5,overcharged,credit,100.00,5.00,2.00,3.00,later_rule,fallback
    "p6","undercharged","credit","100.00","1.10","2.00","-0.90","expired_rule","old"
    "p7","undercharged","credit","100.00","1.20","2.00","-0.80","future_rule","next"
    p8,overcharged,credit,100.00,3.50,2.00,1.50,wrong_installments,long
    "p9","undercharged","credit","100.00","1.40","2.00","-0.60","wrong_amount","large"
    "p10","undercharged","credit","100.00","0.90","2.00","-1.10","wrong_card","debit"
    "p11","undercharged","credit","100.00","1.30","2.00","-0.70","wrong_merchant","bar"
    p12,overcharged,credit,100.00,4.00,2.00,2.00,charged_twice,
    "p13","undercharged","credit","100.00","0.00","2.00","-2.00","not_charged",""
    p14,overcharged,credit,100.00,2.01,2.00,0.01,unexplained,

    """
  expect run_on("lines", mistaken_rules, mistaken_payments) == CommandResult { stdout }
}

test "the report has a group for each likely cause, with the costliest first" with scenarios {
  payments = "{mistaken_payments}p15,2026-03-10,credit,loja,3000.00,2,60.00\n"
  stdout = """
    TOTALS
                    payments    amount  charged    due  difference
      correct              0      0.00     0.00   0.00        0.00
      overcharged          7  5,430.00   116.01  68.60       47.41
      undercharged         8    710.25     8.10  14.51       -6.41
      unmatched            0      0.00     0.00

    OVERCHARGES, BY LIKELY CAUSE
      The cap wasn't applied: 2 payments, 40.00 too much
        id   date        card    merchant    amount  inst.  rule      due  charged  difference
        p15  2026-03-10  credit  loja      3,000.00      2  credit  30.00    60.00       30.00
        and 1 more

      Used a rule further down the table: 1 payment, 3.00 too much
        id  date        card    merchant  amount  inst.  rule     due  charged  difference  rule used
        p5  2026-03-10  credit  loja      100.00      1  credit  2.00     5.00        3.00  fallback

      Charged twice: 1 payment, 2.00 too much
        id   date        card    merchant  amount  inst.  rule     due  charged  difference
        p12  2026-03-10  credit  loja      100.00      1  credit  2.00     4.00        2.00

      Used the rule for another number of installments: 1 payment, 1.50 too much
        id  date        card    merchant  amount  inst.  rule     due  charged  difference  rule used
        p8  2026-03-10  credit  loja      100.00      1  credit  2.00     3.50        1.50  long

      Priced each installment by itself: 1 payment, 0.90 too much
        id  date        card    merchant  amount  inst.  rule     due  charged  difference
        p4  2026-03-10  credit  loja       30.00      3  credit  0.60     1.50        0.90

      Unexplained: 1 payment, 0.01 too much
        id   date        card    merchant  amount  inst.  rule     due  charged  difference
        p14  2026-03-10  credit  loja      100.00      1  credit  2.00     2.01        0.01

    UNDERCHARGES, BY LIKELY CAUSE
      Not charged: 1 payment, 2.00 too little
        id   date        card    merchant  amount  inst.  rule     due  charged  difference
        p13  2026-03-10  credit  loja      100.00      1  credit  2.00     0.00       -2.00

      Used the rule for another card type: 1 payment, 1.10 too little
        id   date        card    merchant  amount  inst.  rule     due  charged  difference  rule used
        p10  2026-03-10  credit  loja      100.00      1  credit  2.00     0.90       -1.10  debit

      Used a rule that had expired: 1 payment, 0.90 too little
        id  date        card    merchant  amount  inst.  rule     due  charged  difference  rule used
        p6  2026-03-10  credit  loja      100.00      1  credit  2.00     1.10       -0.90  old

      Used a rule that hadn't started: 1 payment, 0.80 too little
        id  date        card    merchant  amount  inst.  rule     due  charged  difference  rule used
        p7  2026-03-10  credit  loja      100.00      1  credit  2.00     1.20       -0.80  next

      Used the rule for another merchant: 1 payment, 0.70 too little
        id   date        card    merchant  amount  inst.  rule     due  charged  difference  rule used
        p11  2026-03-10  credit  loja      100.00      1  credit  2.00     1.30       -0.70  bar

      Used the rule for another amount: 1 payment, 0.60 too little
        id  date        card    merchant  amount  inst.  rule     due  charged  difference  rule used
        p9  2026-03-10  credit  loja      100.00      1  credit  2.00     1.40       -0.60  large

      The minimum wasn't applied: 1 payment, 0.30 too little
        id  date        card    merchant  amount  inst.  rule     due  charged  difference
        p2  2026-03-10  credit  loja       10.00      1  credit  0.50     0.20       -0.30

      Rounded the wrong way: 1 payment, 0.01 too little
        id  date        card    merchant  amount  inst.  rule     due  charged  difference
        p3  2026-03-10  credit  loja      100.25      1  credit  2.01     2.00       -0.01

    RULES THAT NEVER APPLIED
      rule      why
      old       no payment is within its dates
      next      no payment is within its dates
      bar       no payment is from its merchant
      large     no payment is within its amounts
      long      no payment has its number of installments
      debit     no payment has its card type
      fallback  it fits 15 payments, but an earlier rule always came first

    ONE STEP FROM A CHEAPER RATE
      With another number of installments: 1 payment, 0.15 to save
        id  date        card    merchant  amount  inst.  rule     due  cheaper rule  its fee  saving  it needs
        p2  2026-03-10  credit  loja       10.00      1  credit  0.50  long             0.35    0.15  4 to 12

      With another amount: 14 payments, 9.15 to save
        id  date        card    merchant    amount  inst.  rule      due  cheaper rule  its fee  saving  it needs
        p1  2026-03-10  credit  loja      2,000.00      1  credit  30.00  large           28.00    2.00  from 5,000.00
        and 13 more

      On another date: 14 payments, 18.57 to save
        id  date        card    merchant    amount  inst.  rule      due  cheaper rule  its fee  saving  it needs
        p1  2026-03-10  credit  loja      2,000.00      1  credit  30.00  old             22.00    8.00  up to 2025-12-31
        and 13 more

      With another card type: 15 payments, 27.85 to save
        id  date        card    merchant    amount  inst.  rule      due  cheaper rule  its fee  saving  it needs
        p1  2026-03-10  credit  loja      2,000.00      1  credit  30.00  debit           18.00   12.00  debit
        and 14 more

      At another merchant: 14 payments, 12.29 to save
        id  date        card    merchant    amount  inst.  rule      due  cheaper rule  its fee  saving  it needs
        p1  2026-03-10  credit  loja      2,000.00      1  credit  30.00  bar             26.00    4.00  bar
        and 13 more

    UNMATCHED PAYMENTS
      None.

    """
  expect run_on("report --top 1", mistaken_rules, payments)
    == CommandResult { exit_code: 1, stdout }
}
