// How the report's tables are lined up.
import server/scenarios { CommandResult }
import ../samples { example_rules, payments_header, rules_header }
import ./helpers { payments_file, run_on }

test "a name can't send control codes to the terminal" with scenarios {
  payments = payments_file(["\"a\tb\u{1b}[2J\",2026-01-05,gift,x,1,1,0"])
  expect run_on("report", example_rules, payments).stdout.contains("a\u{fffd}b\u{fffd}[2J")
}

test "a wide id pushes only its own row to the right" with scenarios {
  wide = "x".repeat(65)
  rules = "{rules_header}\ndebit,,,debit,,,,,,1,,\n"
  payments = """
    {payments_header}
    p1,2026-01-05,prepaid,loja,35.00,1,0.70
    {wide},2026-01-06,prepaid,loja,5.00,1,0.10
    p333,2026-01-07,credit,padaria-sol,1200.00,12,36.00

    """
  stdout = """
    TOTALS
                    payments    amount  charged   due  difference
      correct              0      0.00     0.00  0.00        0.00
      overcharged          0      0.00     0.00  0.00        0.00
      undercharged         0      0.00     0.00  0.00        0.00
      unmatched            3  1,240.00    36.80

    OVERCHARGES, BY LIKELY CAUSE
      None.

    UNDERCHARGES, BY LIKELY CAUSE
      None.

    RULES THAT NEVER APPLIED
      rule   why
      debit  no payment has its card type

    ONE STEP FROM A CHEAPER RATE
      None.

    UNMATCHED PAYMENTS
      id    date        card     merchant       amount  inst.  charged
      p1    2026-01-05  prepaid  loja            35.00      1     0.70
      {wide}  2026-01-06  prepaid  loja             5.00      1     0.10
      p333  2026-01-07  credit   padaria-sol  1,200.00     12    36.00

    """
  expect run_on("report --top 1", rules, payments) == CommandResult { exit_code: 1, stdout }
}

test "a cell's width is in terminal columns, and 64 still sets its column's" with scenarios {
  (widest, wide) = ("é".repeat(64), "x".repeat(65))
  rules = "{rules_header}\ndebit,,,debit,,,,,,1,,\n"
  payments = """
    {payments_header}
    {widest},2026-01-05,prepaid,loja,35.00,1,0.70
    {wide},2026-01-06,prepaid,loja,5.00,1,0.10
    p3,2026-01-07,credit,loja,20.00,2,0.60

    """
  stdout = """
    TOTALS
                    payments  amount  charged   due  difference
      correct              0    0.00     0.00  0.00        0.00
      overcharged          0    0.00     0.00  0.00        0.00
      undercharged         0    0.00     0.00  0.00        0.00
      unmatched            3   60.00     1.40

    OVERCHARGES, BY LIKELY CAUSE
      None.

    UNDERCHARGES, BY LIKELY CAUSE
      None.

    RULES THAT NEVER APPLIED
      rule   why
      debit  no payment has its card type

    ONE STEP FROM A CHEAPER RATE
      None.

    UNMATCHED PAYMENTS
      id{" ".repeat(62)}  date        card     merchant  amount  inst.  charged
      {widest}  2026-01-05  prepaid  loja       35.00      1     0.70
      {wide}  2026-01-06  prepaid  loja        5.00      1     0.10
      p3{" ".repeat(62)}  2026-01-07  credit   loja       20.00      2     0.60

    """
  expect run_on("report", rules, payments) == CommandResult { exit_code: 1, stdout }
}

test "a wide name is left out of the widths in every table" with scenarios {
  coop = "Cooperativa dos Produtores de Café e Cacau do Sul da Bahia e Região Ltda"
  deal = "deal-signed-with-the-cooperative-in-january-for-prepaid-cards-only-v2"
  rules = """
    {rules_header}
    {deal},,,prepaid,,,,,,3,,
    old,,2025-12-31,,,,,,,3,,
    coop,,,,{coop},,,,,1,,
    all,,,,,,,,,2,,

    """
  payments = """
    {payments_header}
    p1,2026-01-05,debit,{coop},100.00,1,1.70
    p2,2026-01-06,debit,loja,1000.00,1,20.30

    """
  stdout = """
    TOTALS
                    payments    amount  charged    due  difference
      correct              0      0.00     0.00   0.00        0.00
      overcharged          2  1,100.00    22.00  21.00        1.00
      undercharged         0      0.00     0.00   0.00        0.00
      unmatched            0      0.00     0.00

    OVERCHARGES, BY LIKELY CAUSE
      Unexplained: 2 payments, 1.00 too much
        id  date        card   merchant    amount  inst.  rule    due  charged  difference
        p1  2026-01-05  debit  {coop}    100.00      1  coop   1.00     1.70        0.70
        p2  2026-01-06  debit  loja      1,000.00      1  all   20.00    20.30        0.30

    UNDERCHARGES, BY LIKELY CAUSE
      None.

    RULES THAT NEVER APPLIED
      rule  why
      {deal}  no payment has its card type
      old   no payment is within its dates

    ONE STEP FROM A CHEAPER RATE
      At another merchant: 1 payment, 10.00 to save
        id  date        card   merchant    amount  inst.  rule    due  cheaper rule  its fee  saving  it needs
        p2  2026-01-06  debit  loja      1,000.00      1  all   20.00  coop            10.00   10.00  {coop}

    UNMATCHED PAYMENTS
      None.

    """
  expect run_on("report", rules, payments) == CommandResult { exit_code: 1, stdout }
}
