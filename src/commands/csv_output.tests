// What lines and installments print for payments.
import server/scenarios { CommandResult }
import ../samples { example_payments, example_rules, payments_header, rules_header }
import ./helpers { payments_file, run_on }

// The CSV writer quotes a whole row if a cell has a minus sign, in case it's opened as a formula.
test "lines gives each payment's rule and fee" with scenarios {
  expect run_on("lines", example_rules, example_payments) == CommandResult {
    stdout: """
      id,status,rule,amount,charged,due,difference,cause,rule_used
      "p01","undercharged","credit","200.00","3.98","5.58","-1.60","expired_rule","launch-promo"
      p02,correct,debit,80.00,1.00,1.00,0.00,,
      p03,overcharged,debit,2400.00,30.00,15.00,15.00,cap_ignored,
      p04,overcharged,bakery-credit,45.00,1.26,0.99,0.27,later_rule,credit
      p05,correct,credit,999.90,27.90,27.90,0.00,,
      p06,correct,credit-7-12,1400.00,53.06,53.06,0.00,,
      p07,overcharged,credit-2-6,10.00,1.50,0.50,1.00,per_installment,
      p08,overcharged,debit,18.50,0.24,0.23,0.01,rounding,
      p09,overcharged,credit-2-6,600.00,22.74,19.14,3.60,wrong_installments,credit-7-12
      p10,unmatched,,35.00,0.70,,,,
      p11,overcharged,credit-large,1500.00,41.00,35.85,5.15,unexplained,

      """,
  }
}

test "installments add up to the payment, and their fees to the fee that's due" with scenarios {
  rows = "a,2026-01-09,credit,x,100.00,3,9.99\nb,2026-01-09,prepaid,x,0.03,2,0\n"
  payments = "{payments_header}\n{rows}c,2026-01-09,debit,x,0.04,1,0.10\n"
  expect run_on("installments", example_rules, payments) == CommandResult {
    stdout: """
      id,installment,of,amount,fee,net
      a,1,3,33.34,1.07,32.27
      a,2,3,33.33,1.06,32.27
      a,3,3,33.33,1.06,32.27
      b,1,2,0.02,,
      b,2,2,0.01,,
      "c","1","1","0.04","0.10","-0.06"

      """,
  }
}

test "the least and the largest amounts are split, whatever the columns' order" with scenarios {
  rules = """
    {rules_header}
    credit,,,credit,,,,,,2.4999,0.10,

    """
  payments = """
    fee,amount,terminal,installments,merchant,card,date,id
    0.10,0.05,t1,2,loja,credit,2026-01-05,p1
    0,100,t1,3,loja,voucher,2026-01-05,p2
    0,0,t2,1,loja,credit,2028-02-29,p3
    0,9999999999.99,t2,2,loja,credit,2026-01-05,p4

    """
  stdout = """
    id,installment,of,amount,fee,net
    "p1","1","2","0.03","0.05","-0.02"
    "p1","2","2","0.02","0.05","-0.03"
    p2,1,3,33.34,,
    p2,2,3,33.33,,
    p2,3,3,33.33,,
    "p3","1","1","0.00","0.10","-0.10"
    p4,1,2,5000000000.00,124995000.00,4875005000.00
    p4,2,2,4999999999.99,124995000.00,4875004999.99

    """
  expect run_on("installments", rules, payments) == CommandResult { stdout }
}

test "an id can't run as a formula" with scenarios {
  payments = payments_file(["=1+1,2026-01-05,debit,a,80.00,1,1.00"])
  expect run_on("lines", example_rules, payments).stdout.contains("'=1+1")
}
