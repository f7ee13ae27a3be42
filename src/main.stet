import cli
import io
import system
import ./export
import ./rule_file { Contract }
import ./sheet { BadFile }
import ./statement { Page }
import ./table { Table }

// Recalculates the fee on every card payment from an ordered table of rules.
type Command =
  | lines(rules: cli.File, payments: cli.File)  // write each payment's rule and fee as CSV
  // write each installment's amount, fee and net as CSV
  | installments(rules: cli.File, payments: cli.File)
  | cheaper(rules: cli.File, payments: cli.File)  // write each missed cheaper rate as CSV

Command is cli.Cli

type Failure = bad_input(Text) | lost_output(Text)

fn read_file(file: cli.File) -> List<u8> {
  io.read(file.path()) catch e { fail Failure.bad_input(e.unquoted()) }
}

fn refusal(file: cli.File, bad: BadFile) -> Failure {
  :bad_input("{file.text()}, line {bad.line}: {bad.message}")
}

fn read_contract(file: cli.File) -> Contract {
  bytes = read_file(file)
  rule_file.read(bytes) catch e { fail refusal(file, e) }
}

fn map_statement<T: Owned>(
  file: cli.File,
  contract: Contract,
  work: pure fn(Page) -> T,
) -> List<T> {
  bytes = read_file(file)
  statement.map_pages(bytes, contract, work) catch e { fail refusal(file, e) }
}

fn print(first: Str, rest: [Text]) {
  io.with_stdout(add => {
    add(first)
    for text in rest { add(text) }
  }) catch e {
    fail Failure.lost_output("the output is incomplete: {e.text()}")
  }
}

fn print_csv(
  rules: cli.File,
  payments: cli.File,
  header: Str,
  rows: pure fn(Table, Page) -> Text,
) -> u8 {
  contract = read_contract(rules)
  print(header, map_statement(payments, contract, page => rows(contract.table, page)))
  0
}

fn run(command: Command) -> u8 {
  match command {
    :lines(rules, payments) => print_csv(rules, payments, export.lines_header, export.lines)
    :installments(rules, payments) =>
      print_csv(rules, payments, export.schedule_header, export.schedule)
    :cheaper(rules, payments) =>
      print_csv(rules, payments, export.near_misses_header, export.near_misses)
  }
}

fn main() -> u8 {
  command = cli.read<Command>("cardfees") catch e { return cli.report(e) }
  run(command) catch failure {
    match failure {
      :bad_input(message) => io.report(2, "cardfees: {system.unquoted_line(message)}")
      :lost_output(message) => io.report(3, "cardfees: {system.unquoted_line(message)}")
    }
  }
}
