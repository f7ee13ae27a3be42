import cli
import io
import system
import time { Date }
import ./export
import ./period { Period }
import ./report
import ./rule_file { Contract }
import ./sheet { BadFile }
import ./statement
import ./summary { Summary }

// Recalculates the fee on every card payment from an ordered table of rules.
data Options {
  from: Date?,  // show only the rows dated on or after this day, written as 2026-02-01
  to: Date?,    // show only the rows dated on or before this day
  command: Command,
} where are_in_order(from, to), "--from is later than --to"

fn are_in_order(from: Date?, to: Date?) -> Bool {
  (some(first), some(last)) = (from, to) else return true
  first <= last
}

type Command =
  // explain wrong fees, and list unused rules, cheaper rates, unmatched payments and unchecked
  // refunds
  | report(rules: cli.File, payments: cli.File, ReportOptions)
  // write each payment's or refund's rule, fee and likely cause as CSV
  | lines(rules: cli.File, payments: cli.File)
  // write each installment's amount, fee and net as CSV
  | installments(rules: cli.File, payments: cli.File)
  // write each missed cheaper rate as CSV
  | cheaper(rules: cli.File, payments: cli.File)

data ReportOptions {
  top: Size = 10,  // show the N largest payments of each group
}

Options is cli.Cli {
  from as "--from DATE", to as "--to DATE", command as "COMMAND"
}

ReportOptions is cli.Cli

// A C program ends with this code when its reader, such as head, stops reading.
const closed_pipe_code = 141

type Failure = bad_input(Text) | lost_output(Text)

// Turns whatever goes wrong in reading this file into a message.
fn reading<T: Owned>(file: cli.File, read: fn() -> T fails BadFile | io.Error) -> T {
  read() catch failure {
    fail Failure.bad_input(match failure {
      BadFile(bad) => "{file.text()}, line {bad.line}: {bad.message}"
      io.Error(e) => e.unquoted()
    })
  }
}

fn read_contract(file: cli.File) -> Contract {
  reading(file, () => rule_file.read(io.read(file.path())))
}

fn print_csv(rules: cli.File, payments: cli.File, period: Period, format: export.Format) -> u8 {
  contract = read_contract(rules)
  var opened = reading(payments, () => statement.open(payments.path()))
  verdicts = reading(
    payments,
    () => opened.with_one_version(version => export.prepare(format, version, contract)),
  )
  export.print(format, opened, contract, period, verdicts) catch failure {
    reason = match failure {
      io.Error { reason: :closed, .. } => return closed_pipe_code
      io.Error(e) => "{e.text()}"
      statement.BadPage(_) => "{io.error(payments.path(), :changed).text()}"
    }

    fail Failure.lost_output("the output is incomplete: {reason}")
  }

  0
}

// Returns 1 if there's a wrong fee, an unmatched payment or an unchecked refund, as diff does for a
// difference.
fn print_report(rules: cli.File, payments: cli.File, period: Period, top: Size) -> u8 {
  contract = read_contract(rules)
  var opened = reading(payments, () => statement.open(payments.path()))
  summary = reading(
    payments,
    () => opened.with_one_version(version => Summary.of(version, contract, period, top)),
  )
  io.with_stdout(add => report.write(contract, period, summary, add)) catch e {
    fail Failure.lost_output("the output is incomplete: {e.text()}")
  }

  if summary.is_clean() { 0 } else { 1 }
}

fn run(command: Command, period: Period) -> u8 {
  match command {
    :report(rules, payments, options) => print_report(rules, payments, period, options.top)
    :lines(rules, payments) => print_csv(rules, payments, period, :lines)
    :installments(rules, payments) => print_csv(rules, payments, period, :installments)
    :cheaper(rules, payments) => print_csv(rules, payments, period, :cheaper)
  }
}

fn main() -> u8 {
  options = cli.read<Options>("cardfees", reject_repeats: true) catch e { return cli.report(e) }
  run(options.command, Period { from: options.from, to: options.to }) catch failure {
    match failure {
      :bad_input(message) => io.report(2, "cardfees: {system.unquoted_line(message)}")
      :lost_output(message) => io.report(3, "cardfees: {system.unquoted_line(message)}")
    }
  }
}
