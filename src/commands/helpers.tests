// The tests in this folder run the real main on a simulated machine, with these helpers.
import server/scenarios { CommandResult, run_command }
import ../main as program
import ../samples { payments_header, rules_header }

pub const all_commands = ["report", "lines", "installments", "cheaper"]

// Runs these arguments on a new machine, which has just rules.csv and payments.csv.
pub fn run_with_files(arguments: Str, rules: Str, payments: Str) -> CommandResult {
  files = [("rules.csv", rules.bytes), ("payments.csv", payments.bytes)]
  var outcome = CommandResult {}
  scenarios.run(
    program.main,
    autostart: false,
    files: files,
    () => outcome = run_command(arguments),
  )
  outcome
}

// Runs a command on the two files, with `options` after their names.
pub fn run_on(command: Str, rules: Str, payments: Str, options: Str = "") -> CommandResult {
  run_with_files("{command} rules.csv payments.csv {options}".trim(), rules, payments)
}

// What a command does with bad input.
pub fn refusal(message: Str) -> CommandResult {
  CommandResult { exit_code: 2, stderr: "cardfees: {message}\n" }
}

pub fn rules_file(rows: [Str]) -> Text { "{rules_header}\n{rows.join("\n")}\n" }

pub fn payments_file(rows: [Str]) -> Text { "{payments_header}\n{rows.join("\n")}\n" }

// Its header ends with refund_of.
pub fn refunds_file(rows: Str) -> Text { "{payments_header},refund_of\n{rows}\n" }

// Every payment is due 2%.
pub const one_rule = "{rules_header}\nall,,,,,,,,,2,,\n"

// The rate for credit changes in February, so a refund may have a rule that has expired.
pub const refund_rules = """
  {rules_header}
  promo,2026-01-01,2026-01-31,credit,,,,,,2,,
  credit,2026-02-01,,credit,,,,,,3,0.50,
  debit,,,debit,,,,,,1,0.10,15.00

  """
