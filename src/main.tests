// These tests run the real main on a simulated machine.
import server/scenarios { CommandResult }
import ./commands/helpers {
  all_commands, payments_file, refusal, rules_file, run_on, run_with_files,
}
import ./samples { example_payments, example_rules, payments_header, rules_header }

const example_report: Str = embed "../example/report.txt"

test "the example's report" with scenarios {
  expect run_on("report", example_rules, example_payments, "--top 2")
    == CommandResult { exit_code: 1, stdout: example_report }
}

test "the report exits with 0 only if every fee is right and every payment is matched"
    with scenarios {
  for (card, fee, code) in [
    ("debit", "1.00", 0),
    ("debit", "1.01", 1),
    ("debit", "0.99", 1),
    ("gift", "0", 1),
  ] {
    payments = payments_file(["a,2026-01-05,{card},x,80.00,1,{fee}"])
    expect run_on("report", example_rules, payments).exit_code == code
  }

  empty = run_on("report", example_rules, "{payments_header}\n")
  expect empty.exit_code == 0 and empty.stdout.ends_with("UNMATCHED PAYMENTS\n  None.\n")
}

test "--top never hides a total or an unmatched payment" with scenarios {
  text = run_on("report", example_rules, example_payments, "--top 0").stdout
  expect text.contains("The cap wasn't applied: 1 payment, 15.00 too much\n\n")
  expect text.contains("p10") and not text.contains("p03")
  expect run_on("report", example_rules, example_payments, "--top -1").exit_code == 2
}

test "a name can't send control codes to the terminal" with scenarios {
  payments = payments_file(["\"a\tb\u{1b}[2J\",2026-01-05,gift,x,1,1,0"])
  expect run_on("report", example_rules, payments).stdout.contains("a\u{fffd}b\u{fffd}[2J")
}

// Each payment under "ONE STEP FROM A CHEAPER RATE", as its id and the columns from its cheaper
// rule on.
fn advice(rule_rows: [Str], payment_rows: [Str]) -> List<Text> {
  report = run_on("report", rules_file(rule_rows), payments_file(payment_rows))
  expect report.exit_code == 0
  rows =
    report.stdout.lines().filter(line => line.starts_with("    ")).map(row => row.words().list())
  rows.filter(words => words[0] is "a" | "b").map(words => "{words[0]}: {words[8..].join(" ")}")
}

test "it needs leaves out the installments that an earlier rule takes" with scenarios {
  sale = "a,2026-02-03,credit,loja,100.00,1,3.00"
  expect advice(["mid,,,,,,,2,4,5,,", "wide,,,,,,,2,12,1,,", "one,,,,,,,1,1,3,,"], [sale])
    == ["a: wide 1.00 2.00 5 to 12"]

  (low, standard) = ("low,,,,,,,2,12,1,,", "standard,,,,,,,,,3,,")
  expect advice(["first,,,,,,,2,3,5,,", "second,,,,,,,5,8,5,,", low, standard], [sale])
    == ["a: low 1.00 2.00 4"]

  // A rule for another card type takes nothing, and nor does one that's further down.
  expect advice(["debit,,,debit,,,,4,5,5,,", low, "later,,,,,,,7,8,5,,", standard], [sale])
    == ["a: low 1.00 2.00 2 to 12"]
}

test "it needs gives each payment the run that's nearest to it" with scenarios {
  expect advice(
    ["special,,,,,,,5,6,5,,", "low,,,,,,,3,9,1,,", "standard,,,,,,,,,3,,"],
    ["a,2026-02-03,credit,loja,200.00,1,6.00", "b,2026-02-03,credit,loja,100.00,12,3.00"],
  ) == ["a: low 2.00 4.00 3 to 4", "b: low 1.00 2.00 7 to 9"]
}

test "it needs leaves out the days of a merchant's own deal, for that merchant alone"
    with scenarios {
  expect advice(
    [
      "deal,2026-02-10,2026-08-08,debit,moveis,,,,,0.90,,",
      "q1,2026-01-01,2026-03-31,debit,,,,,,1.20,,15.00",
      "q2,2026-04-01,2026-06-30,debit,,,,,,1.25,,20.00",
    ],
    ["a,2026-05-17,debit,moveis,3000.00,1,27.00", "b,2026-05-17,debit,padaria,3000.00,1,20.00"],
  )
    == [
      "a: q1 15.00 12.00 2026-01-01 to 2026-02-09",
      "b: q1 15.00 5.00 2026-01-01 to 2026-03-31",
      "a: q2 20.00 7.00",
    ]
}

test "it needs leaves out the amounts that an earlier rule takes" with scenarios {
  standard = "standard,,,,,,,,,3,,"
  expect advice(
    ["review,,,,,1000.00,1999.99,,,4,,", "large,,,,,1000.00,,,,2,,", standard],
    ["a,2026-02-03,credit,loja,999.00,1,29.97"],
  ) == ["a: large 19.98 9.99 from 2,000.00"]
  expect advice(
    ["review,,,,,30.00,60.00,,,4,,", "small,,,,,,50.00,,,1,,", standard],
    ["a,2026-02-03,credit,loja,80.00,1,2.40"],
  ) == ["a: small 0.80 1.60 up to 29.99"]
}

// The CSV writer quotes a whole row if a cell has a minus sign, in case it's opened as a formula.
test "lines gives each payment's rule and fee" with scenarios {
  expect run_on("lines", example_rules, example_payments) == CommandResult {
    stdout: """
      id,status,rule,amount,charged,due,difference,cause,rule_used
      "p01","undercharged","credit","200.00","3.98","5.58","-1.60","expired_rule","launch-promo"
      p02,correct,debit,80.00,1.00,1.00,0.00,,
      p03,overcharged,debit,2400.00,30.00,15.00,15.00,cap_ignored,
      p04,overcharged,bakery-credit,45.00,1.26,0.99,0.27,later_rule,credit
      p05,correct,credit,999.90,27.90,27.90,0.00,,
      p06,correct,credit-7-12,1400.00,53.06,53.06,0.00,,
      p07,overcharged,credit-2-6,10.00,1.50,0.50,1.00,per_installment,
      p08,overcharged,debit,18.50,0.24,0.23,0.01,rounding,
      p09,overcharged,credit-2-6,600.00,22.74,19.14,3.60,wrong_installments,credit-7-12
      p10,unmatched,,35.00,0.70,,,,
      p11,overcharged,credit-large,1500.00,41.00,35.85,5.15,unexplained,

      """,
  }
}

test "installments add up to the payment, and their fees to the fee that's due" with scenarios {
  rows = "a,2026-01-09,credit,x,100.00,3,9.99\nb,2026-01-09,prepaid,x,0.03,2,0\n"
  payments = "{payments_header}\n{rows}c,2026-01-09,debit,x,0.04,1,0.10\n"
  expect run_on("installments", example_rules, payments) == CommandResult {
    stdout: """
      id,installment,of,amount,fee,net
      a,1,3,33.34,1.07,32.27
      a,2,3,33.33,1.06,32.27
      a,3,3,33.33,1.06,32.27
      b,1,2,0.02,,
      b,2,2,0.01,,
      "c","1","1","0.04","0.10","-0.06"

      """,
  }
}

test "cheaper gives a row for each obstacle" with scenarios {
  rows = "a,2026-01-07,credit,x,999.90,1,0\nb,2026-01-07,debit,padaria-sol,100.00,1,0\n"
  payments = "{payments_header}\n{rows}c,2026-01-07,prepaid,x,100.00,1,0\n"
  expect run_on("cheaper", example_rules, payments) == CommandResult {
    stdout: """
      id,obstacle,rule,due,cheaper_rule,cheaper_fee,saving
      a,amount,credit,27.90,credit-large,23.90,4.00
      a,date,credit,27.90,launch-promo,19.90,8.00
      a,card,credit,27.90,debit,12.50,15.40
      a,merchant,credit,27.90,bakery-credit,21.90,6.00
      b,order,debit,1.25,bakery-debit,0.99,0.26

      """,
  }
}

test "an id can't run as a formula" with scenarios {
  payments = payments_file(["=1+1,2026-01-05,debit,a,80.00,1,1.00"])
  expect run_on("lines", example_rules, payments).stdout.contains("'=1+1")
}

test "bad input prints nothing but the reason, and exits with 2" with scenarios {
  payments = "{example_payments}p12,2026-01-15,credit,,1.00,1,0.10\n"
  expect run_on("lines", example_rules, payments)
    == refusal("payments.csv, line 13: merchant is empty")
  expect run_with_files("lines payments.csv rules.csv", example_rules, example_payments)
    == refusal("payments.csv, line 1: the column rule is missing")
  expect run_with_files("lines rules.csv gone", example_rules, example_payments)
    == refusal("gone: no such file or folder")
  expect run_with_files("lines rules.csv", example_rules, example_payments).exit_code == 2
}

const noted_payments_header = "{payments_header},note"
const one_rule = "{rules_header}\nall,,,,,,,,,2,,\n"

fn expect_line_break_refused(rules: Str, payments: Str, place: Str) {
  reason = "a quote isn't closed on its line, and no cell may hold a line break"
  for command in all_commands {
    expect run_on(command, rules, payments) == refusal("{place}: {reason}")
  }
}

test "two ditto marks can't hide the payments between them" with scenarios {
  payments = """
    {noted_payments_header}
    p1,2026-01-05,debit,loja,100.00,1,2.00,counter
    p2,2026-01-05,debit,loja,100.00,1,2.00,"
    p3,2026-01-06,debit,loja,100.00,1,9.00,online
    p4,2026-01-06,debit,loja,100.00,1,9.00,"

    """
  expect_line_break_refused(one_rule, payments, "payments.csv, line 3")
}

test "two ditto marks can't hide a rule" with scenarios {
  rules = """
    {rules_header},note
    promo,2025-11-01,2025-12-31,,,,,,,0.5,,,contract 12
    debit,,,debit,,,,,,1,,,"
    credit,,,credit,,,,,,2,,,"
    other,,,,,,,,,3,,,

    """
  payments = "{payments_header}\np1,2026-01-05,credit,loja,100.00,1,3.00\n"
  expect_line_break_refused(rules, payments, "rules.csv, line 3")
}

test "a CRLF or a CR in a cell is refused, with the line on which its row begins" with scenarios {
  rows = "p1,2026-01-05,credit,loja,100.00,2,2.00\r\n\r\n"
    + "p2,2026-01-05,credit,\"loja\r\nazul\",100.00,2,2.00\r\n"
  expect_line_break_refused(one_rule, "{payments_header}\r\n{rows}", "payments.csv, line 4")
  expect_line_break_refused(
    one_rule,
    "{noted_payments_header}\np1,2026-01-05,debit,loja,100.00,1,2.00,\"a\rb\"\n",
    "payments.csv, line 2",
  )
}

test "quoted commas, doubled quotes, blank lines and CRLF between rows are read" with scenarios {
  rules = [
    "{rules_header},note",
    `bakery,,,,padaria,,,,,1,,,"contract 12, clause 3"`,
    `all,,,,,,,,,2,,,""""`,
    "",
  ]
  payments = [
    noted_payments_header,
    `p1,2026-01-05,debit,padaria,100.00,1,1.00,""""`,
    "",
    `p2,2026-01-05,debit,PADARIA,100.00,1,2.00,"a, b"`,
    `p3,2026-01-06,debit,"loja, azul",100.00,1,9.00,""""`,
  ]
  expect run_on("lines", rules.join("\r\n"), payments.join("\r\n")) == CommandResult {
    stdout: """
      id,status,rule,amount,charged,due,difference,cause,rule_used
      p1,correct,bakery,100.00,1.00,1.00,0.00,,
      p2,correct,all,100.00,2.00,2.00,0.00,,
      p3,overcharged,all,100.00,9.00,2.00,7.00,unexplained,

      """,
  }
}

test "a wide id pushes only its own row to the right" with scenarios {
  wide = "x".repeat(65)
  rules = "{rules_header}\ndebit,,,debit,,,,,,1,,\n"
  payments = """
    {payments_header}
    p1,2026-01-05,prepaid,loja,35.00,1,0.70
    {wide},2026-01-06,prepaid,loja,5.00,1,0.10
    p333,2026-01-07,credit,padaria-sol,1200.00,12,36.00

    """
  stdout = """
    TOTALS
                    payments    amount  charged   due  difference
      correct              0      0.00     0.00  0.00        0.00
      overcharged          0      0.00     0.00  0.00        0.00
      undercharged         0      0.00     0.00  0.00        0.00
      unmatched            3  1,240.00    36.80

    OVERCHARGES, BY LIKELY CAUSE
      None.

    UNDERCHARGES, BY LIKELY CAUSE
      None.

    RULES THAT NEVER APPLIED
      rule   why
      debit  no payment has its card type

    ONE STEP FROM A CHEAPER RATE
      None.

    UNMATCHED PAYMENTS
      id    date        card     merchant       amount  inst.  charged
      p1    2026-01-05  prepaid  loja            35.00      1     0.70
      {wide}  2026-01-06  prepaid  loja             5.00      1     0.10
      p333  2026-01-07  credit   padaria-sol  1,200.00     12    36.00

    """
  expect run_on("report --top 1", rules, payments) == CommandResult { exit_code: 1, stdout }
}

test "a cell's width is in terminal columns, and 64 still sets its column's" with scenarios {
  (widest, wide) = ("é".repeat(64), "x".repeat(65))
  rules = "{rules_header}\ndebit,,,debit,,,,,,1,,\n"
  payments = """
    {payments_header}
    {widest},2026-01-05,prepaid,loja,35.00,1,0.70
    {wide},2026-01-06,prepaid,loja,5.00,1,0.10
    p3,2026-01-07,credit,loja,20.00,2,0.60

    """
  stdout = """
    TOTALS
                    payments  amount  charged   due  difference
      correct              0    0.00     0.00  0.00        0.00
      overcharged          0    0.00     0.00  0.00        0.00
      undercharged         0    0.00     0.00  0.00        0.00
      unmatched            3   60.00     1.40

    OVERCHARGES, BY LIKELY CAUSE
      None.

    UNDERCHARGES, BY LIKELY CAUSE
      None.

    RULES THAT NEVER APPLIED
      rule   why
      debit  no payment has its card type

    ONE STEP FROM A CHEAPER RATE
      None.

    UNMATCHED PAYMENTS
      id{" ".repeat(62)}  date        card     merchant  amount  inst.  charged
      {widest}  2026-01-05  prepaid  loja       35.00      1     0.70
      {wide}  2026-01-06  prepaid  loja        5.00      1     0.10
      p3{" ".repeat(62)}  2026-01-07  credit   loja       20.00      2     0.60

    """
  expect run_on("report", rules, payments) == CommandResult { exit_code: 1, stdout }
}

test "a wide name is left out of the widths in every table" with scenarios {
  coop = "Cooperativa dos Produtores de Café e Cacau do Sul da Bahia e Região Ltda"
  deal = "deal-signed-with-the-cooperative-in-january-for-prepaid-cards-only-v2"
  rules = """
    {rules_header}
    {deal},,,prepaid,,,,,,3,,
    old,,2025-12-31,,,,,,,3,,
    coop,,,,{coop},,,,,1,,
    all,,,,,,,,,2,,

    """
  payments = """
    {payments_header}
    p1,2026-01-05,debit,{coop},100.00,1,1.70
    p2,2026-01-06,debit,loja,1000.00,1,20.30

    """
  stdout = """
    TOTALS
                    payments    amount  charged    due  difference
      correct              0      0.00     0.00   0.00        0.00
      overcharged          2  1,100.00    22.00  21.00        1.00
      undercharged         0      0.00     0.00   0.00        0.00
      unmatched            0      0.00     0.00

    OVERCHARGES, BY LIKELY CAUSE
      Unexplained: 2 payments, 1.00 too much
        id  date        card   merchant    amount  inst.  rule    due  charged  difference
        p1  2026-01-05  debit  {coop}    100.00      1  coop   1.00     1.70        0.70
        p2  2026-01-06  debit  loja      1,000.00      1  all   20.00    20.30        0.30

    UNDERCHARGES, BY LIKELY CAUSE
      None.

    RULES THAT NEVER APPLIED
      rule  why
      {deal}  no payment has its card type
      old   no payment is within its dates

    ONE STEP FROM A CHEAPER RATE
      At another merchant: 1 payment, 10.00 to save
        id  date        card   merchant    amount  inst.  rule    due  cheaper rule  its fee  saving  it needs
        p2  2026-01-06  debit  loja      1,000.00      1  all   20.00  coop            10.00   10.00  {coop}

    UNMATCHED PAYMENTS
      None.

    """
  expect run_on("report", rules, payments) == CommandResult { exit_code: 1, stdout }
}

const refund_rules = """
  {rules_header}
  promo,2026-01-01,2026-01-31,credit,,,,,,2,,
  credit,2026-02-01,,credit,,,,,,3,0.50,
  debit,,,debit,,,,,,1,0.10,15.00

  """

fn refunds_file(rows: Str) -> Text { "{payments_header},refund_of\n{rows}\n" }

test "cheaper leaves refunds out" with scenarios {
  rows = """
    s1,2026-02-03,credit,loja,100.00,1,3.00,
    b1,2026-02-10,credit,loja,-100.00,1,-3.00,s1
    """
  stdout = """
    id,obstacle,rule,due,cheaper_rule,cheaper_fee,saving
    s1,date,credit,3.00,promo,2.00,1.00
    s1,card,credit,3.00,debit,1.00,2.00

    """
  expect run_on("cheaper", refund_rules, refunds_file(rows)) == CommandResult { stdout }
}

test "a sale that names another is a bad row" with scenarios {
  rows = """
    s1,2026-02-03,credit,loja,100.00,1,3.00,
    b1,2026-02-10,credit,loja,-40.00,1,-1.20,s1
    b2,2026-02-11,credit,loja,60.00,1,1.80,s1
    """
  reason = "payments.csv, line 4: refund_of is filled in, but the amount isn't negative"
  command = each(all_commands)
  expect run_on(command, refund_rules, refunds_file(rows)) == refusal(reason)
}

test "a misspelled refund_of has the statement refused, even with no refund" with scenarios {
  sale = "s1,2026-01-05,credit,loja,10.00,1,0.20,\n"
  others = "s2,2026-01-05,credit,loja,100.00,1,2.00,\ns2,2026-01-06,credit,loja,-50.00,1,-1.00,s1\n"
  (column, rows) = each(("Refund_of", sale + others), ("refund of", sale))
  reason = "payments.csv, line 1: the column \"{column}\" has to be spelled refund_of"
  for command in all_commands {
    expect run_on(command, one_rule, "{payments_header},{column}\n{rows}") == refusal(reason)
  }
}

test "lines gives each refund its share of its sale's fee" with scenarios {
  rows = """
    b3,2026-02-20,credit,loja,-16.66,1,-0.33,s1
    s1,2026-01-30,credit,loja,50.00,1,1.00,
    b1,2026-02-02,credit,loja,-16.67,1,-0.33,s1
    b2,2026-02-02,credit,loja,-16.67,1,-0.34,s1
    s2,2026-02-03,debit,loja,3000.00,1,15.00,
    s2,2026-02-03,debit,loja,-1000.00,1,-5.00,
    s3,2026-02-04,debit,loja,4.00,1,0.10,
    b4,2026-02-05,debit,loja,-1.00,1,-0.03,s3
    b5,2026-02-06,debit,loja,-0.01,1,-0.00,s3
    s4,2026-02-07,credit,loja,9999999999.99,1,300000000.00,
    b6,2026-02-08,credit,loja,-3333333333.33,1,-100000000.00,s4
    """
  stdout = """
    id,status,rule,amount,charged,due,difference,cause,rule_used
    "b3","correct","promo","-16.66","-0.33","-0.33","0.00","",""
    s1,correct,promo,50.00,1.00,1.00,0.00,,
    "b1","correct","promo","-16.67","-0.33","-0.33","0.00","",""
    "b2","correct","promo","-16.67","-0.34","-0.34","0.00","",""
    s2,correct,debit,3000.00,15.00,15.00,0.00,,
    "s2","correct","debit","-1000.00","-5.00","-5.00","0.00","",""
    s3,correct,debit,4.00,0.10,0.10,0.00,,
    "b4","correct","debit","-1.00","-0.03","-0.03","0.00","",""
    "b5","correct","debit","-0.01","0.00","0.00","0.00","",""
    s4,correct,credit,9999999999.99,300000000.00,300000000.00,0.00,,
    "b6","correct","credit","-3333333333.33","-100000000.00","-100000000.00","0.00","",""

    """
  expect run_on("lines", refund_rules, refunds_file(rows)) == CommandResult { stdout }
}

test "lines says why a refund is unchecked" with scenarios {
  rows = """
    s1,2026-02-10,credit,loja,100.00,1,3.00,
    s2,2026-02-10,credit,loja,40.00,1,1.20,
    s2,2026-02-10,credit,loja,40.00,1,1.20,
    s3,2026-02-10,prepaid,loja,20.00,1,0.40,
    b1,2026-02-09,credit,loja,-10.00,1,-0.30,s1
    b2,2026-02-11,credit,loja,-70.00,1,-2.10,s1
    b3,2026-02-12,credit,loja,-30.01,1,-0.90,s1
    b4,2026-02-13,credit,loja,-30.00,1,-0.90,s1
    b5,2026-02-09,credit,loja,-40.00,1,-1.20,s2
    b6,2026-02-09,prepaid,loja,-20.00,1,-0.40,s3
    b7,2026-02-14,credit,loja,-5.00,1,-0.15,b2
    b8,2026-02-14,credit,loja,-5.00,1,-0.15,S1
    """
  stdout = """
    id,status,rule,amount,charged,due,difference,cause,rule_used
    s1,correct,credit,100.00,3.00,3.00,0.00,,
    s2,correct,credit,40.00,1.20,1.20,0.00,,
    s2,correct,credit,40.00,1.20,1.20,0.00,,
    s3,unmatched,,20.00,0.40,,,,
    "b1","unchecked","","-10.00","-0.30","","","before_sale",""
    "b2","correct","credit","-70.00","-2.10","-2.10","0.00","",""
    "b3","unchecked","","-30.01","-0.90","","","exceeds_sale",""
    "b4","correct","credit","-30.00","-0.90","-0.90","0.00","",""
    "b5","unchecked","","-40.00","-1.20","","","several_sales",""
    "b6","unchecked","","-20.00","-0.40","","","sale_unmatched",""
    "b7","unchecked","","-5.00","-0.15","","","no_sale",""
    "b8","unchecked","","-5.00","-0.15","","","no_sale",""

    """
  expect run_on("lines", refund_rules, refunds_file(rows)) == CommandResult { stdout }
}

const deal_rules = """
  {rules_header}
  bar,,,,bar,,,,,3,,
  loja,,,,loja,,,,,1,,
  all,,,,,,,,,2,,

  """

test "a refund has no sale if only another merchant has that id" with scenarios {
  payments = """
    id,date,card,merchant,amount,installments,fee
    1001,2026-01-05,credit,loja,100.00,1,1.00
    1001,2026-02-06,credit,bar,-100.00,1,-1.00

    """
  stdout = """
    TOTALS
                    payments  amount  charged   due  difference
      correct              1  100.00     1.00  1.00        0.00
      overcharged          0    0.00     0.00  0.00        0.00
      undercharged         0    0.00     0.00  0.00        0.00
      unmatched            0    0.00     0.00

    OVERCHARGES, BY LIKELY CAUSE
      None.

    UNDERCHARGES, BY LIKELY CAUSE
      None.

    RULES THAT NEVER APPLIED
      rule  why
      bar   no payment is from its merchant
      all   it fits 1 payment, but an earlier rule always came first

    ONE STEP FROM A CHEAPER RATE
      None.

    UNMATCHED PAYMENTS
      None.

    REFUND TOTALS
                    refunds   amount  charged   due  difference
      correct             0     0.00     0.00  0.00        0.00
      overcharged         0     0.00     0.00  0.00        0.00
      undercharged        0     0.00     0.00  0.00        0.00
      unchecked           1  -100.00    -1.00

    REFUND OVERCHARGES, BY LIKELY CAUSE
      None.

    REFUND UNDERCHARGES, BY LIKELY CAUSE
      None.

    UNCHECKED REFUNDS
      id    date        merchant  sale   amount  charged  why
      1001  2026-02-06  bar       1001  -100.00    -1.00  no sale

    """
  expect run_on("report", deal_rules, payments) == CommandResult { exit_code: 1, stdout }
}

test "merchants may each number their own sales" with scenarios {
  payments = """
    id,date,card,merchant,amount,installments,fee,refund_of
    1001,2026-01-05,credit,loja,100.00,1,1.00,
    1001,2026-01-05,credit,bar,100.00,1,3.00,
    1002,2026-01-06,credit,loja,50.00,1,0.50,
    1002,2026-01-07,credit,loja,50.00,1,0.50,
    1002,2026-01-07,credit,bar,50.00,1,1.50,
    1001,2026-02-06,credit,bar,-100.00,1,-1.00,
    b1,2026-02-07,debit,"loja",-60.00,2,-0.60,1001
    b2,2026-02-08,credit,loja,-40.01,1,-0.40,1001
    b3,2026-02-08,credit,loja,-50.00,1,-0.50,1002
    b4,2026-02-08,credit, bar ,-50.00,1,-1.50,1002
    b5,2026-02-09,credit,Loja,-40.00,1,-0.40,1001

    """
  stdout = """
    id,status,rule,amount,charged,due,difference,cause,rule_used
    1001,correct,loja,100.00,1.00,1.00,0.00,,
    1001,correct,bar,100.00,3.00,3.00,0.00,,
    1002,correct,loja,50.00,0.50,0.50,0.00,,
    1002,correct,loja,50.00,0.50,0.50,0.00,,
    1002,correct,bar,50.00,1.50,1.50,0.00,,
    "1001","overcharged","bar","-100.00","-1.00","-3.00","2.00","unexplained",""
    "b1","correct","loja","-60.00","-0.60","-0.60","0.00","",""
    "b2","unchecked","","-40.01","-0.40","","","exceeds_sale",""
    "b3","unchecked","","-50.00","-0.50","","","several_sales",""
    "b4","correct","bar","-50.00","-1.50","-1.50","0.00","",""
    "b5","unchecked","","-40.00","-0.40","","","no_sale",""

    """
  expect run_on("lines", deal_rules, payments) == CommandResult { stdout }
}

test "a refund's merchant counts even if no rule names it" with scenarios {
  payments = """
    id,date,card,merchant,amount,installments,fee,refund_of,refund_office
    7,2026-01-05,credit,feira,50.00,1,1.00,,
    7,2026-01-05,credit,banca,200.00,1,4.00,,
    23,2026-01-05,credit,posto1,10.00,1,0.20,,
    b1,2026-01-20,credit,feira,-16.67,1,-0.33,7,centro
    b2,2026-02-02,credit,banca,-16.67,1,-0.33,7,centro
    b3,2026-02-03,credit,feira,-16.67,2,-0.34,7,centro
    b4,2026-02-04,credit,quiosque,-16.66,1,-0.33,7,centro
    b5,2026-02-04,credit,posto12,-10.00,1,-0.20,3,centro

    """
  stdout = """
    id,installment,of,amount,fee,net
    "b2","1","1","-16.67","-0.33","-16.34"
    "b3","1","2","-8.34","-0.17","-8.17"
    "b3","2","2","-8.33","-0.17","-8.16"
    "b4","1","1","-16.66","",""
    "b5","1","1","-10.00","",""

    """
  expect run_on("installments --from 2026-02-01", one_rule, payments) == CommandResult { stdout }
}

const wrong_refunds = """
  s1,2026-01-20,credit,loja,1000.00,1,20.00,
  s2,2026-01-21,credit,bar,200.00,1,9.00,
  b1,2026-02-02,credit,loja,-100.00,1,0.00,s1
  b2,2026-02-03,credit,loja,-200.00,1,0.00,s1
  b3,2026-02-04,credit,loja,-100.00,1,-3.00,s1
  b4,2026-02-05,credit,loja,-100.00,1,3.00,s1
  b5,2026-02-06,credit,loja,-100.00,1,-1.99,s1
  b6,2026-02-07,credit,loja,-100.00,1,-1.25,s1
  b7,2026-02-08,credit,loja,-100.00,1,-2.00,s1
  s2,2026-02-09,credit,bar,-100.00,1,-4.50,
  b8,2026-02-10,credit,bar,-1500.00,1,-30.00,dec7
  """

test "lines gives a wrong refund's cause" with scenarios {
  stdout = """
    id,status,rule,amount,charged,due,difference,cause,rule_used
    s1,correct,promo,1000.00,20.00,20.00,0.00,,
    s2,overcharged,promo,200.00,9.00,4.00,5.00,unexplained,
    "b1","overcharged","promo","-100.00","0.00","-2.00","2.00","fee_kept",""
    "b2","overcharged","promo","-200.00","0.00","-4.00","4.00","fee_kept",""
    "b3","undercharged","promo","-100.00","-3.00","-2.00","-1.00","priced_as_sale","credit"
    "b4","overcharged","promo","-100.00","3.00","-2.00","5.00","priced_as_sale","credit"
    "b5","overcharged","promo","-100.00","-1.99","-2.00","0.01","rounding",""
    "b6","overcharged","promo","-100.00","-1.25","-2.00","0.75","unexplained",""
    "b7","correct","promo","-100.00","-2.00","-2.00","0.00","",""
    "s2","undercharged","promo","-100.00","-4.50","-2.00","-2.50","share_of_charged",""
    "b8","unchecked","","-1500.00","-30.00","","","no_sale",""

    """
  expect run_on("lines", refund_rules, refunds_file(wrong_refunds)) == CommandResult { stdout }
}

test "a refund's installments are a sale's with the signs reversed" with scenarios {
  rows = """
    s1,2026-02-03,credit,loja,100.00,3,3.00,
    b1,2026-02-10,credit,loja,-50.02,4,0.00,s1
    b2,2026-02-10,credit,loja,-0.01,2,0.00,s9
    """
  stdout = """
    id,installment,of,amount,fee,net
    s1,1,3,33.34,1.00,32.34
    s1,2,3,33.33,1.00,32.33
    s1,3,3,33.33,1.00,32.33
    "b1","1","4","-12.51","-0.38","-12.13"
    "b1","2","4","-12.51","-0.38","-12.13"
    "b1","3","4","-12.50","-0.37","-12.13"
    "b1","4","4","-12.50","-0.37","-12.13"
    "b2","1","2","-0.01","",""
    b2,2,2,0.00,,

    """
  expect run_on("installments", refund_rules, refunds_file(rows)) == CommandResult { stdout }
}

test "a refund's net is positive where a minimum fee was more than the sale" with scenarios {
  rows = """
    s1,2026-02-03,debit,loja,0.03,1,0.10,
    s1,2026-02-03,debit,loja,-0.03,4,-0.10,
    """
  stdout = """
    id,installment,of,amount,fee,net
    "s1","1","1","0.03","0.10","-0.07"
    "s1","1","4","-0.01","-0.03","0.02"
    "s1","2","4","-0.01","-0.03","0.02"
    "s1","3","4","-0.01","-0.02","0.01"
    "s1","4","4","0.00","-0.02","0.02"

    """
  expect run_on("installments", refund_rules, refunds_file(rows)) == CommandResult { stdout }
}

test "the report has the sales alone, and then four sections on refunds" with scenarios {
  stdout = """
    TOTALS
                    payments    amount  charged    due  difference
      correct              1  1,000.00    20.00  20.00        0.00
      overcharged          1    200.00     9.00   4.00        5.00
      undercharged         0      0.00     0.00   0.00        0.00
      unmatched            0      0.00     0.00

    OVERCHARGES, BY LIKELY CAUSE
      Unexplained: 1 payment, 5.00 too much
        id  date        card    merchant  amount  inst.  rule    due  charged  difference
        s2  2026-01-21  credit  bar       200.00      1  promo  4.00     9.00        5.00

    UNDERCHARGES, BY LIKELY CAUSE
      None.

    RULES THAT NEVER APPLIED
      rule    why
      credit  no payment is within its dates
      debit   no payment has its card type

    ONE STEP FROM A CHEAPER RATE
      With another card type: 2 payments, 12.00 to save
        id  date        card    merchant    amount  inst.  rule     due  cheaper rule  its fee  saving  it needs
        s1  2026-01-20  credit  loja      1,000.00      1  promo  20.00  debit           10.00   10.00  debit
        and 1 more

    UNMATCHED PAYMENTS
      None.

    REFUND TOTALS
                    refunds     amount  charged     due  difference
      correct             1    -100.00    -2.00   -2.00        0.00
      overcharged         5    -600.00    -0.24  -12.00       11.76
      undercharged        2    -200.00    -7.50   -4.00       -3.50
      unchecked           1  -1,500.00   -30.00

    REFUND OVERCHARGES, BY LIKELY CAUSE
      The fee was kept: 2 refunds, 6.00 too much
        id  date        merchant  sale   amount  rule     due  charged  difference
        b2  2026-02-03  loja      s1    -200.00  promo  -4.00     0.00        4.00
        and 1 more

      Priced as a sale: 1 refund, 5.00 too much
        id  date        merchant  sale   amount  rule     due  charged  difference  rule used
        b4  2026-02-05  loja      s1    -100.00  promo  -2.00     3.00        5.00  credit

      Unexplained: 1 refund, 0.75 too much
        id  date        merchant  sale   amount  rule     due  charged  difference
        b6  2026-02-07  loja      s1    -100.00  promo  -2.00    -1.25        0.75

      Rounded the wrong way: 1 refund, 0.01 too much
        id  date        merchant  sale   amount  rule     due  charged  difference
        b5  2026-02-06  loja      s1    -100.00  promo  -2.00    -1.99        0.01

    REFUND UNDERCHARGES, BY LIKELY CAUSE
      Followed the fee that was charged: 1 refund, 2.50 too little
        id  date        merchant  sale   amount  rule     due  charged  difference
        s2  2026-02-09  bar       s2    -100.00  promo  -2.00    -4.50       -2.50

      Priced as a sale: 1 refund, 1.00 too little
        id  date        merchant  sale   amount  rule     due  charged  difference  rule used
        b3  2026-02-04  loja      s1    -100.00  promo  -2.00    -3.00       -1.00  credit

    UNCHECKED REFUNDS
      id  date        merchant  sale     amount  charged  why
      b8  2026-02-10  bar       dec7  -1,500.00   -30.00  no sale

    """
  expect run_on("report --top 1", refund_rules, refunds_file(wrong_refunds))
    == CommandResult { exit_code: 1, stdout }
}

test "a correct refund leaves the report clean, and no rule applies to it" with scenarios {
  rules = "{rules_header}\nmarch,2026-03-01,,debit,,,,,,2,,\ndebit,,,debit,,,,,,1,0.10,15.00\n"
  rows = "s1,2026-02-03,debit,loja,80.00,1,0.80\ns1,2026-03-02,debit,loja,-80.00,1,-0.80\n"
  stdout = """
    TOTALS
                    payments  amount  charged   due  difference
      correct              1   80.00     0.80  0.80        0.00
      overcharged          0    0.00     0.00  0.00        0.00
      undercharged         0    0.00     0.00  0.00        0.00
      unmatched            0    0.00     0.00

    OVERCHARGES, BY LIKELY CAUSE
      None.

    UNDERCHARGES, BY LIKELY CAUSE
      None.

    RULES THAT NEVER APPLIED
      rule   why
      march  no payment is within its dates

    ONE STEP FROM A CHEAPER RATE
      None.

    UNMATCHED PAYMENTS
      None.

    REFUND TOTALS
                    refunds  amount  charged    due  difference
      correct             1  -80.00    -0.80  -0.80        0.00
      overcharged         0    0.00     0.00   0.00        0.00
      undercharged        0    0.00     0.00   0.00        0.00
      unchecked           0    0.00     0.00

    REFUND OVERCHARGES, BY LIKELY CAUSE
      None.

    REFUND UNDERCHARGES, BY LIKELY CAUSE
      None.

    UNCHECKED REFUNDS
      None.

    """
  expect run_on("report", rules, "{payments_header}\n{rows}") == CommandResult { stdout }
}

// The one rule takes the whole of a sale as its fee.
const whole_fee_rule = "{rules_header}\nall,,,,,,,,,100,,\n"

test "a wrong or unchecked refund alone makes the exit code 1" with scenarios {
  for (id, fee, code) in [
    ("s", "-1.00", 0),
    ("s", "-0.99", 1),
    ("s", "-1.01", 1),
    ("t", "-1.00", 1),
  ] {
    payments = payments_file(["s,2026-01-05,a,b,5.00,1,5.00", "{id},2026-01-05,a,b,-1.00,1,{fee}"])
    expect run_on("report", whole_fee_rule, payments).exit_code == code
  }
}

test "a refund can be twice the largest amount off" with scenarios {
  most = "9999999999.99"
  payments =
    payments_file(["s,2026-01-05,a,b,{most},1,{most}", "s,2026-01-05,a,b,-{most},1,{most}"])
  report = run_on("report", whole_fee_rule, payments)
  expect report.stdout.contains("Priced as a sale: 1 refund, 19,999,999,999.98 too much\n")
  expect run_on("lines", whole_fee_rule, payments).stdout.contains(`"19999999999.98"`)
}

test "equal groups go in the causes' order, equal rows in file order, and a wide cell is alone"
    with scenarios {
  wide = "x".repeat(65)
  rows = [
    "s,2026-01-05,a,first,50.00,1,50.00",
    "s,2026-01-05,a,second,50.00,1,50.00",
    "s,2026-01-05,a,{wide},50.00,1,50.00",
    "s,2026-01-05,a,b\u{1b},50.00,1,50.00",
    "s,2026-01-09,a,first,-3.00,1,-1.00",
    "s,2026-01-08,a,second,-1.00,1,-0.00",
    "s,2026-01-07,a,{wide},-1.00,1,0",
    "{wide},2026-01-07,a,b,-1.00,1,-0.00",
    "s,2026-01-04,a,b\u{1b},-1.00,1,-1.00",
  ]
  expected = """
    REFUND OVERCHARGES, BY LIKELY CAUSE
      The fee was kept: 2 refunds, 2.00 too much
        id  date        merchant  sale  amount  rule    due  charged  difference
        s   2026-01-08  second    s      -1.00  all   -1.00     0.00        1.00
        s   2026-01-07  {wide}  s      -1.00  all   -1.00     0.00        1.00

      Unexplained: 1 refund, 2.00 too much
        id  date        merchant  sale  amount  rule    due  charged  difference
        s   2026-01-09  first     s      -3.00  all   -3.00    -1.00        2.00

    REFUND UNDERCHARGES, BY LIKELY CAUSE
      None.

    UNCHECKED REFUNDS
      id  date        merchant  sale  amount  charged  why
      {wide}  2026-01-07  b         {wide}   -1.00     0.00  no sale
      s   2026-01-04  b\u{fffd}        s      -1.00    -1.00  before sale

    """
  report = run_on("report", whole_fee_rule, payments_file(rows.map(row => row[..])))
  expect report.stdout.last_bytes(expected.size) == expected
}

// Between them, these rules and payments have each mistake that explains a payment's fee.
const mistaken_rules = """
  {rules_header}
  old,,2025-12-31,credit,,,,1,3,1.10,,
  next,2027-01-01,,credit,,,,1,3,1.20,,
  bar,,,credit,bar,,,1,3,1.30,,
  large,,,credit,,5000.00,,1,3,1.40,,
  credit,,,credit,,,,1,3,2,0.50,30.00
  long,,,credit,,,,4,12,3.50,,
  debit,,,debit,,,,,,0.90,,
  fallback,,,credit,,,,,,5,,

  """

const mistaken_payments = """
  id,date,card,merchant,amount,installments,fee
  p1,2026-03-10,credit,loja,2000.00,1,40.00
  p2,2026-03-10,credit,loja,10.00,1,0.20
  p3,2026-03-10,credit,loja,100.25,1,2.00
  p4,2026-03-10,credit,loja,30.00,3,1.50
  p5,2026-03-10,credit,loja,100.00,1,5.00
  p6,2026-03-10,credit,loja,100.00,1,1.10
  p7,2026-03-10,credit,loja,100.00,1,1.20
  p8,2026-03-10,credit,loja,100.00,1,3.50
  p9,2026-03-10,credit,loja,100.00,1,1.40
  p10,2026-03-10,credit,loja,100.00,1,0.90
  p11,2026-03-10,credit,loja,100.00,1,1.30
  p12,2026-03-10,credit,loja,100.00,1,4.00
  p13,2026-03-10,credit,loja,100.00,1,0.00
  p14,2026-03-10,credit,loja,100.00,1,2.01

  """

test "lines names each likely cause" with scenarios {
  stdout = """
    id,status,rule,amount,charged,due,difference,cause,rule_used
    p1,overcharged,credit,2000.00,40.00,30.00,10.00,cap_ignored,
    "p2","undercharged","credit","10.00","0.20","0.50","-0.30","minimum_ignored",""
    "p3","undercharged","credit","100.25","2.00","2.01","-0.01","rounding",""
    p4,overcharged,credit,30.00,1.50,0.60,0.90,per_installment,
    p5,overcharged,credit,100.00,5.00,2.00,3.00,later_rule,fallback
    "p6","undercharged","credit","100.00","1.10","2.00","-0.90","expired_rule","old"
    "p7","undercharged","credit","100.00","1.20","2.00","-0.80","future_rule","next"
    p8,overcharged,credit,100.00,3.50,2.00,1.50,wrong_installments,long
    "p9","undercharged","credit","100.00","1.40","2.00","-0.60","wrong_amount","large"
    "p10","undercharged","credit","100.00","0.90","2.00","-1.10","wrong_card","debit"
    "p11","undercharged","credit","100.00","1.30","2.00","-0.70","wrong_merchant","bar"
    p12,overcharged,credit,100.00,4.00,2.00,2.00,charged_twice,
    "p13","undercharged","credit","100.00","0.00","2.00","-2.00","not_charged",""
    p14,overcharged,credit,100.00,2.01,2.00,0.01,unexplained,

    """
  expect run_on("lines", mistaken_rules, mistaken_payments) == CommandResult { stdout }
}

test "the report has a group for each likely cause, with the costliest first" with scenarios {
  payments = "{mistaken_payments}p15,2026-03-10,credit,loja,3000.00,2,60.00\n"
  stdout = """
    TOTALS
                    payments    amount  charged    due  difference
      correct              0      0.00     0.00   0.00        0.00
      overcharged          7  5,430.00   116.01  68.60       47.41
      undercharged         8    710.25     8.10  14.51       -6.41
      unmatched            0      0.00     0.00

    OVERCHARGES, BY LIKELY CAUSE
      The cap wasn't applied: 2 payments, 40.00 too much
        id   date        card    merchant    amount  inst.  rule      due  charged  difference
        p15  2026-03-10  credit  loja      3,000.00      2  credit  30.00    60.00       30.00
        and 1 more

      Used a rule further down the table: 1 payment, 3.00 too much
        id  date        card    merchant  amount  inst.  rule     due  charged  difference  rule used
        p5  2026-03-10  credit  loja      100.00      1  credit  2.00     5.00        3.00  fallback

      Charged twice: 1 payment, 2.00 too much
        id   date        card    merchant  amount  inst.  rule     due  charged  difference
        p12  2026-03-10  credit  loja      100.00      1  credit  2.00     4.00        2.00

      Used the rule for another number of installments: 1 payment, 1.50 too much
        id  date        card    merchant  amount  inst.  rule     due  charged  difference  rule used
        p8  2026-03-10  credit  loja      100.00      1  credit  2.00     3.50        1.50  long

      Priced each installment by itself: 1 payment, 0.90 too much
        id  date        card    merchant  amount  inst.  rule     due  charged  difference
        p4  2026-03-10  credit  loja       30.00      3  credit  0.60     1.50        0.90

      Unexplained: 1 payment, 0.01 too much
        id   date        card    merchant  amount  inst.  rule     due  charged  difference
        p14  2026-03-10  credit  loja      100.00      1  credit  2.00     2.01        0.01

    UNDERCHARGES, BY LIKELY CAUSE
      Not charged: 1 payment, 2.00 too little
        id   date        card    merchant  amount  inst.  rule     due  charged  difference
        p13  2026-03-10  credit  loja      100.00      1  credit  2.00     0.00       -2.00

      Used the rule for another card type: 1 payment, 1.10 too little
        id   date        card    merchant  amount  inst.  rule     due  charged  difference  rule used
        p10  2026-03-10  credit  loja      100.00      1  credit  2.00     0.90       -1.10  debit

      Used a rule that had expired: 1 payment, 0.90 too little
        id  date        card    merchant  amount  inst.  rule     due  charged  difference  rule used
        p6  2026-03-10  credit  loja      100.00      1  credit  2.00     1.10       -0.90  old

      Used a rule that hadn't started: 1 payment, 0.80 too little
        id  date        card    merchant  amount  inst.  rule     due  charged  difference  rule used
        p7  2026-03-10  credit  loja      100.00      1  credit  2.00     1.20       -0.80  next

      Used the rule for another merchant: 1 payment, 0.70 too little
        id   date        card    merchant  amount  inst.  rule     due  charged  difference  rule used
        p11  2026-03-10  credit  loja      100.00      1  credit  2.00     1.30       -0.70  bar

      Used the rule for another amount: 1 payment, 0.60 too little
        id  date        card    merchant  amount  inst.  rule     due  charged  difference  rule used
        p9  2026-03-10  credit  loja      100.00      1  credit  2.00     1.40       -0.60  large

      The minimum wasn't applied: 1 payment, 0.30 too little
        id  date        card    merchant  amount  inst.  rule     due  charged  difference
        p2  2026-03-10  credit  loja       10.00      1  credit  0.50     0.20       -0.30

      Rounded the wrong way: 1 payment, 0.01 too little
        id  date        card    merchant  amount  inst.  rule     due  charged  difference
        p3  2026-03-10  credit  loja      100.25      1  credit  2.01     2.00       -0.01

    RULES THAT NEVER APPLIED
      rule      why
      old       no payment is within its dates
      next      no payment is within its dates
      bar       no payment is from its merchant
      large     no payment is within its amounts
      long      no payment has its number of installments
      debit     no payment has its card type
      fallback  it fits 15 payments, but an earlier rule always came first

    ONE STEP FROM A CHEAPER RATE
      With another number of installments: 1 payment, 0.15 to save
        id  date        card    merchant  amount  inst.  rule     due  cheaper rule  its fee  saving  it needs
        p2  2026-03-10  credit  loja       10.00      1  credit  0.50  long             0.35    0.15  4 to 12

      With another amount: 14 payments, 9.15 to save
        id  date        card    merchant    amount  inst.  rule      due  cheaper rule  its fee  saving  it needs
        p1  2026-03-10  credit  loja      2,000.00      1  credit  30.00  large           28.00    2.00  from 5,000.00
        and 13 more

      On another date: 14 payments, 18.57 to save
        id  date        card    merchant    amount  inst.  rule      due  cheaper rule  its fee  saving  it needs
        p1  2026-03-10  credit  loja      2,000.00      1  credit  30.00  old             22.00    8.00  up to 2025-12-31
        and 13 more

      With another card type: 15 payments, 27.85 to save
        id  date        card    merchant    amount  inst.  rule      due  cheaper rule  its fee  saving  it needs
        p1  2026-03-10  credit  loja      2,000.00      1  credit  30.00  debit           18.00   12.00  debit
        and 14 more

      At another merchant: 14 payments, 12.29 to save
        id  date        card    merchant    amount  inst.  rule      due  cheaper rule  its fee  saving  it needs
        p1  2026-03-10  credit  loja      2,000.00      1  credit  30.00  bar             26.00    4.00  bar
        and 13 more

    UNMATCHED PAYMENTS
      None.

    """
  expect run_on("report --top 1", mistaken_rules, payments)
    == CommandResult { exit_code: 1, stdout }
}

test "one payment may miss a cheaper rate by each obstacle" with scenarios {
  rules = """
    {rules_header}
    promo,2026-01-01,2026-01-31,credit,,,,2,,2.50,,
    bar,,,credit,bar,,,2,,2.40,,
    feira,,,credit,feira,,,2,,2.40,,
    large,,,credit,,1000.00,,2,,2.60,,
    plan,,,credit,,,,2,,3,,
    single,,,credit,,,,1,1,2,,
    debit,,,debit,,,,,,1,,
    buried,,,credit,loja,,,,,2.90,,

    """
  payments = """
    id,date,card,merchant,amount,installments,fee
    p1,2026-02-10,credit,loja,200.00,3,9.00
    p2,2026-02-10,voucher,loja,200.00,1,9.00
    p3,2026-02-10,debit,loja,200.00,1,2.00

    """
  stdout = """
    id,obstacle,rule,due,cheaper_rule,cheaper_fee,saving
    p1,installments,plan,6.00,single,4.00,2.00
    p1,amount,plan,6.00,large,5.20,0.80
    p1,date,plan,6.00,promo,5.00,1.00
    p1,card,plan,6.00,debit,2.00,4.00
    p1,merchant,plan,6.00,bar,4.80,1.20
    p1,order,plan,6.00,buried,5.80,0.20

    """
  expect run_on("cheaper", rules, payments) == CommandResult { stdout }
}

test "--top 0 still lists each unmatched payment and unchecked refund" with scenarios {
  rules = """
    {rules_header}
    bar-debit,,,debit,bar,,,,,2,,
    all,,2026-12-31,,,,,,,2,,

    """
  payments = """
    id,date,card,merchant,amount,installments,fee,refund_of
    s1,2026-02-10,debit,loja,100.00,1,2.00,
    s2,2026-02-10,credit,bar,40.00,1,0.80,
    s2,2026-02-11,credit,bar,40.00,1,0.80,
    s3,2027-01-02,credit,loja,20.00,1,0.40,
    b1,2026-02-09,debit,loja,-10.00,1,-0.20,s1
    b2,2026-02-12,debit,loja,-30.01,1,-0.60,s1
    b3,2026-02-11,debit,loja,-70.00,1,-1.40,s1
    b4,2026-02-12,credit,bar,-40.00,1,-0.80,s2
    b5,2027-01-03,credit,loja,-20.00,1,-0.40,s3

    """
  stdout = """
    TOTALS
                    payments  amount  charged   due  difference
      correct              3  180.00     3.60  3.60        0.00
      overcharged          0    0.00     0.00  0.00        0.00
      undercharged         0    0.00     0.00  0.00        0.00
      unmatched            1   20.00     0.40

    OVERCHARGES, BY LIKELY CAUSE
      None.

    UNDERCHARGES, BY LIKELY CAUSE
      None.

    RULES THAT NEVER APPLIED
      rule       why
      bar-debit  no payment meets all of its conditions at once

    ONE STEP FROM A CHEAPER RATE
      None.

    UNMATCHED PAYMENTS
      id  date        card    merchant  amount  inst.  charged
      s3  2027-01-02  credit  loja       20.00      1     0.40

    REFUND TOTALS
                    refunds   amount  charged    due  difference
      correct             1   -70.00    -1.40  -1.40        0.00
      overcharged         0     0.00     0.00   0.00        0.00
      undercharged        0     0.00     0.00   0.00        0.00
      unchecked           4  -100.01    -2.00

    REFUND OVERCHARGES, BY LIKELY CAUSE
      None.

    REFUND UNDERCHARGES, BY LIKELY CAUSE
      None.

    UNCHECKED REFUNDS
      id  date        merchant  sale  amount  charged  why
      b1  2026-02-09  loja      s1    -10.00    -0.20  before sale
      b2  2026-02-12  loja      s1    -30.01    -0.60  exceeds sale
      b4  2026-02-12  bar       s2    -40.00    -0.80  several sales
      b5  2027-01-03  loja      s3    -20.00    -0.40  sale unmatched

    """
  expect run_on("report --top 0", rules, payments) == CommandResult { exit_code: 1, stdout }
}

test "the least and the largest amounts are split, whatever the columns' order" with scenarios {
  rules = """
    {rules_header}
    credit,,,credit,,,,,,2.4999,0.10,

    """
  payments = """
    fee,amount,terminal,installments,merchant,card,date,id
    0.10,0.05,t1,2,loja,credit,2026-01-05,p1
    0,100,t1,3,loja,voucher,2026-01-05,p2
    0,0,t2,1,loja,credit,2028-02-29,p3
    0,9999999999.99,t2,2,loja,credit,2026-01-05,p4

    """
  stdout = """
    id,installment,of,amount,fee,net
    "p1","1","2","0.03","0.05","-0.02"
    "p1","2","2","0.02","0.05","-0.03"
    p2,1,3,33.34,,
    p2,2,3,33.33,,
    p2,3,3,33.33,,
    "p3","1","1","0.00","0.10","-0.10"
    p4,1,2,5000000000.00,124995000.00,4875005000.00
    p4,2,2,4999999999.99,124995000.00,4875004999.99

    """
  expect run_on("installments", rules, payments) == CommandResult { stdout }
}

test "a rule table is refused for an unknown column or a repeated name" with scenarios {
  payments = "{payments_header}\np1,2026-01-05,credit,loja,100.00,1,2.00\n"
  expect run_on("report", "{rules_header},weekday\nall,,,,,,,,,2,,,monday\n", payments)
    == refusal("rules.csv, line 1: the column \"weekday\" isn't known")

  expect run_on("lines", "{rules_header}\nall,,,debit,,,,,,1,,\n\nall,,,,,,,,,2,,\n", payments)
    == refusal("rules.csv, line 4: all is named twice")
}
