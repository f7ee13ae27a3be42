// The tests in this folder run the real main on a simulated machine, with these helpers.
import server/scenarios { CommandResult, run_command }
import ../main as program
import ../samples { payments_header, rules_header }

pub const all_commands = ["report", "lines", "installments", "cheaper"]

// Runs these arguments on a new machine, which has just rules.csv and payments.csv.
pub fn run_with_files(arguments: Str, rules: Str, payments: Str) -> CommandResult {
  files = [("rules.csv", rules.bytes), ("payments.csv", payments.bytes)]
  var outcome = CommandResult {}
  scenarios.run(
    program.main,
    autostart: false,
    files: files,
    () => outcome = run_command(arguments),
  )
  outcome
}

// Runs a command on the two files, with `options` after their names.
pub fn run_on(command: Str, rules: Str, payments: Str, options: Str = "") -> CommandResult {
  run_with_files("{command} rules.csv payments.csv {options}".trim(), rules, payments)
}

// What a command does with bad input.
pub fn refusal(message: Str) -> CommandResult {
  CommandResult { exit_code: 2, stderr: "cardfees: {message}\n" }
}

pub fn rules_file(rows: [Str]) -> Text { "{rules_header}\n{rows.join("\n")}\n" }

pub fn payments_file(rows: [Str]) -> Text { "{payments_header}\n{rows.join("\n")}\n" }
