// A refund's sale has to have the refund's own merchant.
import server/scenarios { CommandResult }
import ../samples { rules_header }
import ./helpers { one_rule, run_on }

const deal_rules = """
  {rules_header}
  bar,,,,bar,,,,,3,,
  loja,,,,loja,,,,,1,,
  all,,,,,,,,,2,,

  """

test "a refund has no sale if only another merchant has that id" with scenarios {
  payments = """
    id,date,card,merchant,amount,installments,fee
    1001,2026-01-05,credit,loja,100.00,1,1.00
    1001,2026-02-06,credit,bar,-100.00,1,-1.00

    """
  stdout = """
    TOTALS
                    payments  amount  charged   due  difference
      correct              1  100.00     1.00  1.00        0.00
      overcharged          0    0.00     0.00  0.00        0.00
      undercharged         0    0.00     0.00  0.00        0.00
      unmatched            0    0.00     0.00

    OVERCHARGES, BY LIKELY CAUSE
      None.

    UNDERCHARGES, BY LIKELY CAUSE
      None.

    RULES THAT NEVER APPLIED
      rule  why
      bar   no payment is from its merchant
      all   it fits 1 payment, but an earlier rule always came first

    ONE STEP FROM A CHEAPER RATE
      None.

    UNMATCHED PAYMENTS
      None.

    REFUND TOTALS
                    refunds   amount  charged   due  difference
      correct             0     0.00     0.00  0.00        0.00
      overcharged         0     0.00     0.00  0.00        0.00
      undercharged        0     0.00     0.00  0.00        0.00
      unchecked           1  -100.00    -1.00

    REFUND OVERCHARGES, BY LIKELY CAUSE
      None.

    REFUND UNDERCHARGES, BY LIKELY CAUSE
      None.

    UNCHECKED REFUNDS
      id    date        merchant  sale   amount  charged  why
      1001  2026-02-06  bar       1001  -100.00    -1.00  no sale

    """
  expect run_on("report", deal_rules, payments) == CommandResult { exit_code: 1, stdout }
}

test "merchants may each number their own sales" with scenarios {
  payments = """
    id,date,card,merchant,amount,installments,fee,refund_of
    1001,2026-01-05,credit,loja,100.00,1,1.00,
    1001,2026-01-05,credit,bar,100.00,1,3.00,
    1002,2026-01-06,credit,loja,50.00,1,0.50,
    1002,2026-01-07,credit,loja,50.00,1,0.50,
    1002,2026-01-07,credit,bar,50.00,1,1.50,
    1001,2026-02-06,credit,bar,-100.00,1,-1.00,
    b1,2026-02-07,debit,"loja",-60.00,2,-0.60,1001
    b2,2026-02-08,credit,loja,-40.01,1,-0.40,1001
    b3,2026-02-08,credit,loja,-50.00,1,-0.50,1002
    b4,2026-02-08,credit, bar ,-50.00,1,-1.50,1002
    b5,2026-02-09,credit,Loja,-40.00,1,-0.40,1001

    """
  stdout = """
    id,status,rule,amount,charged,due,difference,cause,rule_used
    1001,correct,loja,100.00,1.00,1.00,0.00,,
    1001,correct,bar,100.00,3.00,3.00,0.00,,
    1002,correct,loja,50.00,0.50,0.50,0.00,,
    1002,correct,loja,50.00,0.50,0.50,0.00,,
    1002,correct,bar,50.00,1.50,1.50,0.00,,
    "1001","overcharged","bar","-100.00","-1.00","-3.00","2.00","unexplained",""
    "b1","correct","loja","-60.00","-0.60","-0.60","0.00","",""
    "b2","unchecked","","-40.01","-0.40","","","exceeds_sale",""
    "b3","unchecked","","-50.00","-0.50","","","several_sales",""
    "b4","correct","bar","-50.00","-1.50","-1.50","0.00","",""
    "b5","unchecked","","-40.00","-0.40","","","no_sale",""

    """
  expect run_on("lines", deal_rules, payments) == CommandResult { stdout }
}

test "a refund's merchant counts even if no rule names it" with scenarios {
  payments = """
    id,date,card,merchant,amount,installments,fee,refund_of,refund_office
    7,2026-01-05,credit,feira,50.00,1,1.00,,
    7,2026-01-05,credit,banca,200.00,1,4.00,,
    23,2026-01-05,credit,posto1,10.00,1,0.20,,
    b1,2026-01-20,credit,feira,-16.67,1,-0.33,7,centro
    b2,2026-02-02,credit,banca,-16.67,1,-0.33,7,centro
    b3,2026-02-03,credit,feira,-16.67,2,-0.34,7,centro
    b4,2026-02-04,credit,quiosque,-16.66,1,-0.33,7,centro
    b5,2026-02-04,credit,posto12,-10.00,1,-0.20,3,centro

    """
  stdout = """
    id,installment,of,amount,fee,net
    "b2","1","1","-16.67","-0.33","-16.34"
    "b3","1","2","-8.34","-0.17","-8.17"
    "b3","2","2","-8.33","-0.17","-8.16"
    "b4","1","1","-16.66","",""
    "b5","1","1","-10.00","",""

    """
  expect run_on("installments --from 2026-02-01", one_rule, payments) == CommandResult { stdout }
}
