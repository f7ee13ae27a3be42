// Which files are read, and how the others are refused.
import server/scenarios { CommandResult }
import ../samples { example_payments, example_rules, payments_header, rules_header }
import ./helpers {
  all_commands, one_rule, refund_rules, refunds_file, refusal, run_on, run_with_files,
}

const noted_payments_header = "{payments_header},note"

test "bad input prints nothing but the reason, and exits with 2" with scenarios {
  payments = "{example_payments}p12,2026-01-15,credit,,1.00,1,0.10\n"
  expect run_on("lines", example_rules, payments)
    == refusal("payments.csv, line 13: merchant is empty")
  expect run_with_files("lines payments.csv rules.csv", example_rules, example_payments)
    == refusal("payments.csv, line 1: the column rule is missing")
  expect run_with_files("lines rules.csv gone", example_rules, example_payments)
    == refusal("gone: no such file or folder")
  expect run_with_files("lines rules.csv", example_rules, example_payments).exit_code == 2
}

test "a rule table is refused for an unknown column or a repeated name" with scenarios {
  payments = "{payments_header}\np1,2026-01-05,credit,loja,100.00,1,2.00\n"
  expect run_on("report", "{rules_header},weekday\nall,,,,,,,,,2,,,monday\n", payments)
    == refusal("rules.csv, line 1: the column \"weekday\" isn't known")

  expect run_on("lines", "{rules_header}\nall,,,debit,,,,,,1,,\n\nall,,,,,,,,,2,,\n", payments)
    == refusal("rules.csv, line 4: all is named twice")
}

fn expect_line_break_refused(rules: Str, payments: Str, place: Str) {
  reason = "a quote isn't closed on its line, and no cell may hold a line break"
  for command in all_commands {
    expect run_on(command, rules, payments) == refusal("{place}: {reason}")
  }
}

test "two ditto marks can't hide the payments between them" with scenarios {
  payments = """
    {noted_payments_header}
    p1,2026-01-05,debit,loja,100.00,1,2.00,counter
    p2,2026-01-05,debit,loja,100.00,1,2.00,"
    p3,2026-01-06,debit,loja,100.00,1,9.00,online
    p4,2026-01-06,debit,loja,100.00,1,9.00,"

    """
  expect_line_break_refused(one_rule, payments, "payments.csv, line 3")
}

test "two ditto marks can't hide a rule" with scenarios {
  rules = """
    {rules_header},note
    promo,2025-11-01,2025-12-31,,,,,,,0.5,,,contract 12
    debit,,,debit,,,,,,1,,,"
    credit,,,credit,,,,,,2,,,"
    other,,,,,,,,,3,,,

    """
  payments = "{payments_header}\np1,2026-01-05,credit,loja,100.00,1,3.00\n"
  expect_line_break_refused(rules, payments, "rules.csv, line 3")
}

test "a CRLF or a CR in a cell is refused, with the line on which its row begins" with scenarios {
  rows = "p1,2026-01-05,credit,loja,100.00,2,2.00\r\n\r\n"
    + "p2,2026-01-05,credit,\"loja\r\nazul\",100.00,2,2.00\r\n"
  expect_line_break_refused(one_rule, "{payments_header}\r\n{rows}", "payments.csv, line 4")
  expect_line_break_refused(
    one_rule,
    "{noted_payments_header}\np1,2026-01-05,debit,loja,100.00,1,2.00,\"a\rb\"\n",
    "payments.csv, line 2",
  )
}

test "quoted commas, doubled quotes, blank lines and CRLF between rows are read" with scenarios {
  rules = [
    "{rules_header},note",
    `bakery,,,,padaria,,,,,1,,,"contract 12, clause 3"`,
    `all,,,,,,,,,2,,,""""`,
    "",
  ]
  payments = [
    noted_payments_header,
    `p1,2026-01-05,debit,padaria,100.00,1,1.00,""""`,
    "",
    `p2,2026-01-05,debit,PADARIA,100.00,1,2.00,"a, b"`,
    `p3,2026-01-06,debit,"loja, azul",100.00,1,9.00,""""`,
  ]
  expect run_on("lines", rules.join("\r\n"), payments.join("\r\n")) == CommandResult {
    stdout: """
      id,status,rule,amount,charged,due,difference,cause,rule_used
      p1,correct,bakery,100.00,1.00,1.00,0.00,,
      p2,correct,all,100.00,2.00,2.00,0.00,,
      p3,overcharged,all,100.00,9.00,2.00,7.00,unexplained,

      """,
  }
}

test "a sale that names another is a bad row" with scenarios {
  rows = """
    s1,2026-02-03,credit,loja,100.00,1,3.00,
    b1,2026-02-10,credit,loja,-40.00,1,-1.20,s1
    b2,2026-02-11,credit,loja,60.00,1,1.80,s1
    """
  reason = "payments.csv, line 4: refund_of is filled in, but the amount isn't negative"
  command = each(all_commands)
  expect run_on(command, refund_rules, refunds_file(rows)) == refusal(reason)
}

test "a misspelled refund_of has the statement refused, even with no refund" with scenarios {
  sale = "s1,2026-01-05,credit,loja,10.00,1,0.20,\n"
  others = "s2,2026-01-05,credit,loja,100.00,1,2.00,\ns2,2026-01-06,credit,loja,-50.00,1,-1.00,s1\n"
  (column, rows) = each(("Refund_of", sale + others), ("refund of", sale))
  reason = "payments.csv, line 1: the column \"{column}\" has to be spelled refund_of"
  for command in all_commands {
    expect run_on(command, one_rule, "{payments_header},{column}\n{rows}") == refusal(reason)
  }
}
