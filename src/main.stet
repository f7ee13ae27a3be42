import cli
import io
import system
import ./export
import ./page { Page }
import ./report
import ./rule_file { Contract }
import ./sheet { BadFile }
import ./shortlist
import ./statement
import ./summary { Summary }

// Recalculates the fee on every card payment from an ordered table of rules.
type Command =
  // explain wrong fees, and list unused rules, cheaper rates and unmatched payments
  | report(rules: cli.File, payments: cli.File, ReportOptions)
  // write each payment's rule, fee and likely cause as CSV
  | lines(rules: cli.File, payments: cli.File)
  // write each installment's amount, fee and net as CSV
  | installments(rules: cli.File, payments: cli.File)
  // write each missed cheaper rate as CSV
  | cheaper(rules: cli.File, payments: cli.File)

data ReportOptions {
  top: Size = 10,  // show the N largest payments of each group
}

Command is cli.Cli
ReportOptions is cli.Cli

const usual_row_bytes = 64

type Failure = bad_input(Text) | lost_output(Text)

fn read_file(file: cli.File) -> List<u8> {
  io.read(file.path()) catch e { fail Failure.bad_input(e.unquoted()) }
}

fn refusal(file: cli.File, bad: BadFile) -> Failure {
  :bad_input("{file.text()}, line {bad.line}: {bad.message}")
}

fn read_contract(file: cli.File) -> Contract {
  bytes = read_file(file)
  rule_file.read(bytes) catch e { fail refusal(file, e) }
}

fn map_statement<T: Owned>(
  file: cli.File,
  bytes: [u8],
  contract: Contract,
  work: pure fn(Page) -> T fails BadFile,
) -> List<T> {
  statement.map_pages(bytes, contract, work) catch e { fail refusal(file, e) }
}

fn print(first: Str, rest: [Text]) {
  io.with_stdout(add => {
    add(first)
    for text in rest { add(text) }
  }) catch e {
    fail Failure.lost_output("the output is incomplete: {e.text()}")
  }
}

fn print_csv(
  rules: cli.File,
  payments: cli.File,
  header: Str,
  rows: pure fn(Page) -> Text fails BadFile,
) -> u8 {
  contract = read_contract(rules)
  print(header, map_statement(payments, read_file(payments), contract, rows))
  0
}

fn print_near_misses(rules: cli.File, payments: cli.File) -> u8 {
  (contract, bytes) = (read_contract(rules), read_file(payments))
  shortlists = shortlist.for_statement(contract.table, bytes.size / usual_row_bytes)
  pages = map_statement(payments, bytes, contract, page => export.near_misses(page, shortlists))
  print(export.near_misses_header, pages)
  0
}

// Returns 1 if there's a wrong fee or an unmatched payment, as diff does for a difference.
fn print_report(rules: cli.File, payments: cli.File, top: Size) -> u8 {
  (contract, bytes) = (read_contract(rules), read_file(payments))
  shortlists = shortlist.for_statement(contract.table, bytes.size / usual_row_bytes)
  pages = map_statement(payments, bytes, contract, page => Summary.of_page(page, shortlists, top))
  var summary = Summary.empty(contract.table, top)
  for page in take pages { summary.merge(page) }
  print(report.text(contract, summary), [])
  if summary.is_clean() { 0 } else { 1 }
}

fn run(command: Command) -> u8 {
  match command {
    :report(rules, payments, options) => print_report(rules, payments, options.top)
    :lines(rules, payments) => print_csv(rules, payments, export.lines_header, export.lines)
    :installments(rules, payments) =>
      print_csv(rules, payments, export.schedule_header, export.schedule)
    :cheaper(rules, payments) => print_near_misses(rules, payments)
  }
}

fn main() -> u8 {
  command = cli.read<Command>("cardfees") catch e { return cli.report(e) }
  run(command) catch failure {
    match failure {
      :bad_input(message) => io.report(2, "cardfees: {system.unquoted_line(message)}")
      :lost_output(message) => io.report(3, "cardfees: {system.unquoted_line(message)}")
    }
  }
}
