// The example and the exit codes. The other tests that run the real main are in commands/.
import server/scenarios { CommandResult }
import ./commands/helpers { payments_file, run_on }
import ./samples { example_payments, example_rules, payments_header }

const example_report: Str = embed "../example/report.txt"

test "the example's report" with scenarios {
  expect run_on("report", example_rules, example_payments, "--top 2")
    == CommandResult { exit_code: 1, stdout: example_report }
}

test "the report exits with 0 only if every fee is right and every payment is matched"
    with scenarios {
  for (card, fee, code) in [
    ("debit", "1.00", 0),
    ("debit", "1.01", 1),
    ("debit", "0.99", 1),
    ("gift", "0", 1),
  ] {
    payments = payments_file(["a,2026-01-05,{card},x,80.00,1,{fee}"])
    expect run_on("report", example_rules, payments).exit_code == code
  }

  empty = run_on("report", example_rules, "{payments_header}\n")
  expect empty.exit_code == 0 and empty.stdout.ends_with("UNMATCHED PAYMENTS\n  None.\n")
}
