// Cheaper rates, and what the report says under "it needs".
import server/scenarios { CommandResult }
import ../samples { example_rules, payments_header, rules_header }
import ./helpers { payments_file, rules_file, run_on }

test "cheaper gives a row for each obstacle" with scenarios {
  rows = "a,2026-01-07,credit,x,999.90,1,0\nb,2026-01-07,debit,padaria-sol,100.00,1,0\n"
  payments = "{payments_header}\n{rows}c,2026-01-07,prepaid,x,100.00,1,0\n"
  expect run_on("cheaper", example_rules, payments) == CommandResult {
    stdout: """
      id,obstacle,rule,due,cheaper_rule,cheaper_fee,saving
      a,amount,credit,27.90,credit-large,23.90,4.00
      a,date,credit,27.90,launch-promo,19.90,8.00
      a,card,credit,27.90,debit,12.50,15.40
      a,merchant,credit,27.90,bakery-credit,21.90,6.00
      b,order,debit,1.25,bakery-debit,0.99,0.26

      """,
  }
}

test "one payment may miss a cheaper rate by each obstacle" with scenarios {
  rules = """
    {rules_header}
    promo,2026-01-01,2026-01-31,credit,,,,2,,2.50,,
    bar,,,credit,bar,,,2,,2.40,,
    feira,,,credit,feira,,,2,,2.40,,
    large,,,credit,,1000.00,,2,,2.60,,
    plan,,,credit,,,,2,,3,,
    single,,,credit,,,,1,1,2,,
    debit,,,debit,,,,,,1,,
    buried,,,credit,loja,,,,,2.90,,

    """
  payments = """
    id,date,card,merchant,amount,installments,fee
    p1,2026-02-10,credit,loja,200.00,3,9.00
    p2,2026-02-10,voucher,loja,200.00,1,9.00
    p3,2026-02-10,debit,loja,200.00,1,2.00

    """
  stdout = """
    id,obstacle,rule,due,cheaper_rule,cheaper_fee,saving
    p1,installments,plan,6.00,single,4.00,2.00
    p1,amount,plan,6.00,large,5.20,0.80
    p1,date,plan,6.00,promo,5.00,1.00
    p1,card,plan,6.00,debit,2.00,4.00
    p1,merchant,plan,6.00,bar,4.80,1.20
    p1,order,plan,6.00,buried,5.80,0.20

    """
  expect run_on("cheaper", rules, payments) == CommandResult { stdout }
}

// Each payment under "ONE STEP FROM A CHEAPER RATE", as its id and the columns from its cheaper
// rule on.
fn advice(rule_rows: [Str], payment_rows: [Str]) -> List<Text> {
  report = run_on("report", rules_file(rule_rows), payments_file(payment_rows))
  expect report.exit_code == 0
  rows =
    report.stdout.lines().filter(line => line.starts_with("    ")).map(row => row.words().list())
  rows.filter(words => words[0] is "a" | "b").map(words => "{words[0]}: {words[8..].join(" ")}")
}

test "it needs leaves out the installments that an earlier rule takes" with scenarios {
  sale = "a,2026-02-03,credit,loja,100.00,1,3.00"
  expect advice(["mid,,,,,,,2,4,5,,", "wide,,,,,,,2,12,1,,", "one,,,,,,,1,1,3,,"], [sale])
    == ["a: wide 1.00 2.00 5 to 12"]

  (low, standard) = ("low,,,,,,,2,12,1,,", "standard,,,,,,,,,3,,")
  expect advice(["first,,,,,,,2,3,5,,", "second,,,,,,,5,8,5,,", low, standard], [sale])
    == ["a: low 1.00 2.00 4"]

  // A rule for another card type takes nothing, and nor does one that's further down.
  expect advice(["debit,,,debit,,,,4,5,5,,", low, "later,,,,,,,7,8,5,,", standard], [sale])
    == ["a: low 1.00 2.00 2 to 12"]
}

test "it needs gives each payment the run that's nearest to it" with scenarios {
  expect advice(
    ["special,,,,,,,5,6,5,,", "low,,,,,,,3,9,1,,", "standard,,,,,,,,,3,,"],
    ["a,2026-02-03,credit,loja,200.00,1,6.00", "b,2026-02-03,credit,loja,100.00,12,3.00"],
  ) == ["a: low 2.00 4.00 3 to 4", "b: low 1.00 2.00 7 to 9"]
}

test "it needs leaves out the days of a merchant's own deal, for that merchant alone"
    with scenarios {
  expect advice(
    [
      "deal,2026-02-10,2026-08-08,debit,moveis,,,,,0.90,,",
      "q1,2026-01-01,2026-03-31,debit,,,,,,1.20,,15.00",
      "q2,2026-04-01,2026-06-30,debit,,,,,,1.25,,20.00",
    ],
    ["a,2026-05-17,debit,moveis,3000.00,1,27.00", "b,2026-05-17,debit,padaria,3000.00,1,20.00"],
  )
    == [
      "a: q1 15.00 12.00 2026-01-01 to 2026-02-09",
      "b: q1 15.00 5.00 2026-01-01 to 2026-03-31",
      "a: q2 20.00 7.00",
    ]
}

test "it needs leaves out the amounts that an earlier rule takes" with scenarios {
  standard = "standard,,,,,,,,,3,,"
  expect advice(
    ["review,,,,,1000.00,1999.99,,,4,,", "large,,,,,1000.00,,,,2,,", standard],
    ["a,2026-02-03,credit,loja,999.00,1,29.97"],
  ) == ["a: large 19.98 9.99 from 2,000.00"]
  expect advice(
    ["review,,,,,30.00,60.00,,,4,,", "small,,,,,,50.00,,,1,,", standard],
    ["a,2026-02-03,credit,loja,80.00,1,2.40"],
  ) == ["a: small 0.80 1.60 up to 29.99"]
}
