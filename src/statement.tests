import csv
import random { Rng }
import system { FakeDisk, FakeStdout }
import tasks
import time { Date }
import ./export
import ./money
import ./page { RefundRow }
import ./refund { Refund }
import ./rules { Payment }
import ./samples
import ./summary { Summary }

const header = samples.payments_header

fn contract() -> Contract {
  rule_file.read("""
    {samples.rules_header}
    a,,,debit,,,,,,1,,
    b,,,credit,acme,,,,,2,,
    """)
}

with Fs, Disk, FileInfo, FileControl = FakeDisk.new()

fn opened(text: [u8], page_bytes: Size) -> Statement {
  Fs.files["payments.csv"] = copy text
  open("payments.csv", page_bytes)
}

// Each payment, with its id, card type and merchant.
fn read_from(edit statement: Statement) -> List<(Payment, List<Text>)> {
  statement.with_one_version(read_once)
}

fn read_once(statement: Statement) -> List<(Payment, List<Text>)> {
  statement.fold(
    contract(),
    List<(Payment, List<Text>)>(),
    stretch => {
      var found = List<(Payment, List<Text>)>()
      stretch.each_batch(
        period.whole,
        rows => for lane, payment in rows.batch().payments() {
          found.push((payment, [rows.id(lane), rows.card(lane), rows.merchant(lane)]))
        },
      )

      found
    },
    (edit all, take found) => all.append(found),
  )
}

fn read_all(text: [u8], page_bytes: Size) -> List<(Payment, List<Text>)> {
  var statement = opened(text, page_bytes)
  read_from(edit statement)
}

fn ids(text: [u8], page_bytes: Size) -> List<Text> {
  read_all(text, page_bytes).map(((_, labels)) => labels[0])
}

// Checking a statement has to say just what reading it does, from a file or from a pipe.
fn refusal(text: [u8], page_bytes: Size = 1000) -> Text {
  ways = [(true, true), (true, false), (false, true), (false, false)]
  answers = ways.map(((is_file, only_checks)) => {
    {
      var statement = if is_file {
        opened(text, page_bytes)
      } else {
        of_bytes(copy text, page_bytes)
      }

      if only_checks { statement.check(contract()) } else { _ = read_from(edit statement) }
    } catch BadFile(e) {
      return "{e.line}: {e.message}"
    }

    "accepted"
  })

  expect answers.all(answer => answer == answers[0])
  answers[0]
}

test "each column goes to its own part of the payment, and others are ignored" {
  text = "fee,installments,amount,extra,merchant,card,date,id\n0.3,4,12.50,x,São João,credit,1970-01-06,p1"
  payment = Payment { day: 5, card: 2, merchant: 0, amount: 12_50, installments: 4, charged: 30 }
  expect read_all(text, 1000) == [(payment, ["p1", "credit", "São João"])]
}

test "every payment is read once, wherever the pages end" {
  rest = "2026-01-01,debit,acme,1,1,0"
  start = each("", "\u{feff}\r\n\n")
  text = "{start}{header}\r\na,{rest}\r\n\n\"b,\"\"b\",{rest}\na,{rest}{each("", "\n")}"
  expect ids(text, each(1, 2, 7, 31, 46, 47, 48, 80, 1000)) == ["a", "b,\"b", "a"]
}

test "a statement may have no payments, but needs its header" {
  expect ids(header, each(1, 1000)) == []
  expect refusal(each("", "\n\n")) == "1: the header is missing"
  expect refusal("\nid,date\n") == "2: the column card is missing"
}

test "the first bad row is reported with its line in the whole file" {
  good = "\"a,b\",2026-01-01,debit,acme,1,1,0\n"
  text = "{header}\n{good}\n{good}c,2026-01-01,debit,,1,1,0\n{good}d\n"
  expect refusal(text, each(1, 40, 1000)) == "5: merchant is empty"
}

test "a decimal comma or a stray quote is refused" {
  expect refusal("{header}\na,2026-01-01,debit,acme,1,50,1,0")
    == "2: has 8 cells, and the header has 7"
  expect refusal("{header}\na\",2026-01-01,debit,acme,1,1,0\n", each(1, 1000)).starts_with("2: ")
}

test "so is a line break in a cell, whatever the lines after it have" {
  row = "a,2026-01-01,debit,acme,1,1,0,"
  later: List<u8> = each(concat(["\"\n"]), concat(["b\"c\n"]), concat([[0xe3], "\"\n"]), [])
  text = concat(["{header},note\n{row}\n{row}\"{each("\n", "\r", "\r\n")}", later])
  expect refusal(text, each(1, 1000))
    == "3: a quote isn't closed on its line, and no cell may hold a line break"
}

test "so is a statement that's cut off between a CR and its LF" {
  expect refusal("{header}\r\na,2026-01-01,debit,acme,1,1,0\r", each(1, 1000))
    == "2: a CR isn't followed by an LF"
}

test "an unusual row after a batch of ordinary ones is read, or reported with its line" {
  rest = ",2026-01-01,debit,acme,1.00,1,0.00\n"
  start = "{header}\n{"a{rest}".repeat(512)}"
  expect ids("{start}\u{feff}b{rest}\n\"c\"\"\"{rest}", 100_000)[511..] == ["a", "\u{feff}b", "c\""]
  expect refusal("{start}b{rest}{rest}", 100_000) == "515: id is empty"
}

test "a byte-order mark after the header is part of its cell, however the statement ends" {
  row = "\u{feff}a,2026-01-01,debit,acme,1.00,1,0.00"
  expect ids("{header}\n{row}{each("\n", "")}", 1000) == ["\u{feff}a"]
}

test "a header or a row may be longer than many pages" {
  (long, rest) = ("x".repeat(5000), ",2026-01-01,debit,acme,1.00,1,0.00,\n")
  expect ids("{header},{long}\na{rest}{long}{rest}b{rest}", each(300, 6000)) == ["a", long, "b"]
}

test "a file that's rewritten is read again, and rows that are added are left" {
  rest = ",2026-01-01,debit,acme,1.00,1,0.00\n"
  (now, expected) = each(("c", "c"), ("cde", "cde"), ("abc", "ab"))
  var statement = opened("{header}\na{rest}b{rest}", 20)
  file = io.open_to_write("payments.csv")
  file.resize(0)
  file.add("{header}\n{now.char_list().map(id => "{id}{rest}").join("")}")
  expect read_from(edit statement).map(((_, labels)) => labels[0]).join("") == expected
}

// Rows of one width, each with its position as its id.
fn with_fees(fees: [Int]) -> Text {
  var text = "{header}\n"
  for at, fee in fees {
    text.add("{at.zero_pad(3)},2026-01-01,debit,acme,1.00,1,0.0{fee}\n")
  }

  text
}

fn rewrite(text: [u8]) {
  file = io.open_to_write("payments.csv")
  file.resize(0)
  file.add(text)
}

// Reads the fees, and rewrites the file just before this page is read.
fn fees_read_around(edit statement: Statement, page: Int, text: [u8]) -> List<Int> {
  statement.with_one_version(version => fees_read_once(version, page, text))
}

fn fees_read_once(statement: Statement, page: Int, text: [u8]) -> List<Int> {
  statement.fold(
    contract(),
    List<Int>(),
    stretch => {
      if stretch.first <= page < stretch.end { rewrite(text) }
      var fees = List<Int>()
      stretch.each_batch(
        period.whole,
        rows => for sale in rows.batch().payments() { fees.push(sale.charged) },
      )
      fees
    },
    (edit all, take fees) => all.append(fees),
  )
}

test "a file whose fees are corrected is read again, even if it also gains a row" {
  corrected = List.filled(401, 1)
  var statement = opened(with_fees(List.filled(200, 9) + List.filled(200, 1)), 2000)
  expect fees_read_around(edit statement, 2, with_fees(corrected)) == corrected
}

test "a change between two passes has both of them made again" {
  var statement = opened(with_fees([1, 2, 3]), 50)
  passes = statement.with_one_version(version => {
    first = read_once(version)
    rewrite(with_fees([1, 2, 4]))
    first + read_once(version)
  })

  expect passes.map(((sale, _)) => Int(sale.charged)) == [1, 2, 4, 1, 2, 4]
}

test "checksums aren't kept if the file changed before they were all taken" {
  var statement = opened(with_fees([1, 2, 3]), 20)
  opened_as = io.open("payments.csv").stat()
  rewrite(with_fees([4, 5, 6, 7]))
  expect statement.take_checksums(opened_as) fails io.Error { reason: :changed, .. }
}

test "new rows aren't read under the old header, though the size and the time are the same" {
  var statement = opened("{header}\na,2026-01-01,debit,acme,100.00,1,2.00\n", 1000)

  // The pages' checksums are taken again, as if the file had been rewritten just before them.
  rewrite("id,date,card,merchant,fee,installments,amount\na,2026-01-01,debit,acme,2.00,1,100.00\n")
  statement.take_checksums(io.open("payments.csv").stat())
  expect read_from(edit statement).map(((sale, _)) => (sale.amount, sale.charged))
    == [(100_00, 2_00)]
}

// A statement's fees before and after a few edits, each of which may be anywhere.
fn any_versions(edit rng: Rng) -> (List<Int>, List<Int>) {
  before: List<Int> = List.filled_by(20 + rng.below(300), _ => rng.below(10))
  var after = before
  for _ in 0..1 + rng.below(4) {
    at = rng.below(after.size)
    match rng.below(4) {
      0 => after[at] = rng.below(10)
      1 => after.insert(at, rng.below(10))
      2 => _ = after.remove(at)
      else => after.push(rng.below(10))
    }
  }

  (before, after)
}

test "however a file changes while it's read, the payments are those of one version" (seed: u32) {
  var rng = random.new(seed)
  (before, after) = any_versions(edit rng)
  var statement = opened(with_fees(before), 500)
  page = rng.below(statement.page_count())
  expect [before, after].has(fees_read_around(edit statement, page, with_fees(after)))
}

// What `lines` prints if the file gets this text once it's been checked, and whether it says that
// that's complete.
fn printed_around(text: [u8], later: [u8]) -> (List<u8>, Bool) {
  statement = opened(text, 500)
  verdicts = export.prepare(:lines, statement, contract())
  if later != text { rewrite(later) }
  with Stdout, Console = FakeStdout.new() {
    export.print(:lines, statement, contract(), period.whole, verdicts) catch _ {
      return (Stdout.out, false)
    }

    (Stdout.out, true)
  }
}

test "however a file changes once it's checked, only what was checked is printed" (seed: u32) {
  var rng = random.new(seed)
  (before, after) = any_versions(edit rng)
  (whole, _) = printed_around(with_fees(before), with_fees(before))
  (printed, is_complete) = printed_around(with_fees(before), with_fees(after))
  expect whole.starts_with(printed) and is_complete == (printed == whole)
  if after.first_items(before.size) == before { expect is_complete }
}

test "a fee that was half written when the file was opened isn't taken for the whole" {
  text = with_fees([1, 2, 3])
  var statement = opened(text.bytes[..text.size - 2], 50)
  expect fees_read_around(edit statement, 0, text) == [1, 2, 3]
}

test "wherever a writer has got to, only whole rows become payments" {
  (fees, row_bytes) = ([1, 2, 3, 4], 38)
  text = with_fees(fees).bytes
  first = text.size - row_bytes - each(0..row_bytes)
  later = first + each(1..=row_bytes)
  var statement = opened(text[..first], 50)
  rewrite(text[..later])
  read = read_from(edit statement) catch io.Error { reason: :changed, .. } {
    expect text[later - 1] != '\n'
    return
  }

  expect read.size >= text[..first].count(byte => byte == '\n') - 1
  expect read.map(((payment, _)) => Int(payment.charged)) == fees.first_items(read.size)
}

test "a half-written fee isn't printed, but a row that only lacked its line break is" {
  text = with_fees([1, 2, 3]).bytes
  (whole, _) = printed_around(text, text)
  missing = each(1, 2, 4)
  (printed, is_complete) = printed_around(text[..text.size - missing], text)
  expect whole.starts_with(printed) and is_complete == (missing == 1)
}

// A statement's payments, or why it's refused.
fn outcome(open_it: fn() -> Statement fails BadFile | io.Error) -> Text {
  {
    var statement = open_it()
    "{read_from(edit statement)}"
  } catch failure {
    match failure {
      BadFile(e) => "{e.line}: {e.message}"
      io.Error(e) => "{e.reason}"
    }
  }
}

test "a change to any one byte is noticed, in the header as in a row" {
  before = concat(["\n", with_fees([1, 2])])
  var after = copy before
  after[each(0..before.size)] = '7'
  after.push('\n')
  expect outcome(() => {
    statement = opened(before, 30)
    rewrite(after)
    statement
  }) == outcome(() => opened(after, 30))

  (_, is_complete) = printed_around(before, after)
  expect is_complete == after.starts_with(before)
}

test "a file that's written as it's opened is read again, wherever the writer had got to" {
  text = with_fees([1, 2]).bytes
  part = text[..each(0..text.size)]
  (before, after) = each((part, text), (text, part))
  rewrite(before)
  file = io.open("payments.csv")
  opened_as = file.stat()
  rewrite(after)
  found = outcome(() => of_file(io.open("payments.csv"), opened_as, 30))
  if ends_inside_a_line(after) {
    expect found == "it has changed since it was read"
  } else {
    expect found == outcome(() => opened(after, 30))
  }
}

test "a header that lacked its line break has changed if it goes on" {
  (more, expected) = each(("s\n", "1: the column fee is missing"), ("\n", "[]"))
  expect expected == outcome(() => {
    statement = opened(header, 30)
    rewrite("{header}{more}")
    statement
  })
}

// A row in one of the forms that the vector code takes, or leaves to the CSV library.
fn any_row(edit rng: Rng, number: Int, variety: Int) -> Text {
  rest = ",2026-01-01,debit,acme,{money.amount_text(number)},1,0.00"
  match if rng.below(40) == 0 { rng.below(variety) } else { 0 } {
    0 => "{number}{rest},\n"
    1 => "\"{number}\"{rest},\"a,b\"\r\n"
    2 => " {number} {rest},{"x".repeat(rng.below(3000))}\n"
    3 => "\n{number}{rest},\n"
    4 => "{number}{rest},\"\"\"\"\n"
    else => "{number}{rest},\"0{rest},\"\n"  // A cell that has what looks like a row.
  }
}

test "rows of every form are each read once, wherever pages and batches meet" (seed: u32) {
  var rng = random.new(seed)
  (count, variety) = ([30, 512, 513, 1100][rng.below(4)], 1 + rng.below(6))
  rows = List.filled_by(count, number => any_row(edit rng, number, variety)).join("")
  text = "{header},note\n{if rng.below(2) == 0 { rows[..] } else { rows.trim_end() }}"
  page_bytes = text.size / (1 + rng.below(40)) + rng.below(3)
  var statement = if rng.below(2) == 0 {
    opened(text, page_bytes)
  } else {
    of_bytes(copy text.bytes, page_bytes)
  }

  expect read_from(edit statement).map(((payment, labels)) => (labels[0], Int(payment.amount)))
    == List.filled_by(count, number => ("{number}", Int(number)))
}

// A cell of the kind that one reader might trim, unquote or skip, and another keep.
fn any_label(edit rng: Rng) -> Text {
  pieces = ["", "", "", " ", "\t", "\u{b}", "\u{c}", "\0", "#", "\u{a0}", "\u{feff}", "é"]
  label = "{pieces[rng.below(pieces.size)]}x{pieces[rng.below(pieces.size)]}"
  if rng.below(4) == 0 { "\"{label}{["", ",", " ", "\"\""][rng.below(4)]}\"" } else { label }
}

test "wherever pages start, the names are those of one reading of the whole file" (seed: u32) {
  var rng = random.new(seed), text = "card,id,date,amount,installments,fee,merchant"
  for _ in 0..rng.below(20) {
    text.add(["\n", "\r\n", "\n\n"][rng.below(3)])
    text.add("{any_label(edit rng)},{any_label(edit rng)},2026-01-01,1,1,0,{any_label(edit rng)}")
  }

  expect read_all(text, 1 + rng.below(200)).map(((_, labels)) => labels)
    == csv.rows(text, ',')[1..].map(row => [1, 0, 6].map(column => Text(row[column].trim())))
}

test "each line is one payment, or the first that isn't is refused" (seed: u32) {
  var rng = random.new(seed)
  count = [3, 30, 600][rng.below(3)]
  (rarity, endings) = (1 + rng.below(count), ["\n", "\r\n", "\n\n"][..1 + rng.below(3)])
  var text = "{header},{samples.any_note(edit rng, 20)}"
  for number in 0..count {
    text.add(endings[rng.below(endings.size)])
    text.add("{number},2026-01-01,debit,acme,1.00,1,0.00,{samples.any_note(edit rng, rarity)}")
  }

  text.add(["", "\n"][rng.below(2)])
  page_bytes = 1 + text.size / (1 + rng.below(20))
  line = samples.first_broken_line(text) else {
    expect ids(text, page_bytes) == List.filled_by(count, number => "{number}")
    return
  }

  expect refusal(text, page_bytes).starts_with("{line}: ")
  expect refusal(text, page_bytes) == refusal(text, text.size)
}

// Each row in order. A payment is its labels, amount and fee, and a refund has its sale for a card.
fn rows_read(text: Str, page_bytes: Size, period: Period = Period {}) -> List<Text> {
  opened(text, page_bytes).fold(
    contract(),
    List<Text>(),
    stretch => {
      var found = List<Text>()
      stretch.each_batch(period, rows => {
        var batch = List.filled_by(rows.batch().size, lane => {
          sale = rows.batch().payment(lane)
          "{rows.id(lane)} {rows.card(lane)} {rows.merchant(lane)} {sale.amount} {sale.charged}"
        })

        for earlier, RefundRow { refund, payments_before } in rows.refunds() {
          batch.insert(payments_before + earlier, described(refund))
        }

        found.append(batch)
      })

      found
    },
    (edit all, take found) => all.append(found),
  )
}

fn described(refund: Refund) -> Text {
  "{refund.id} of {refund.sale_id} {refund.merchant} {refund.amount()} {refund.charged()}"
}

test "a refund names its sale in refund_of, or else by its own id" {
  rows = [
    "a,2026-01-01,debit,x,-1.00,1,-0.02", "b,2026-01-01,debit,y,2,1,0",
    "c,2026-01-01,debit,z,-3,1,-0.00",
  ]
  end = each("\n", "")  // With no last line break, the CSV library reads the rows.
  expect rows_read("{header}\n{rows[0]}\n{rows[1]}\n{rows[2]}{end}", 1000)
    == ["a of a x -100 -2", "b debit y 200 0", "c of c z -300 0"]
  expect rows_read(
    "refund_of,{header}\n \t,{rows[0]}\n\" \",{rows[1]}\n\" b,1\",{rows[2]}{end}",
    1000,
  ) == ["a of a x -100 -2", "b debit y 200 0", "c of b,1 z -300 0"]
}

test "only a refund may have a negative fee or name a sale, and no amount is -0.00" {
  (cells, reason) = each(
    ("1.00,1,-0.01,", `fee is "-0.01", which isn't an amount from 0.00 to`),
    ("1.00,1,-0.00,", `fee is "-0.00", which isn't an amount from 0.00 to`),
    ("0.00,1,0.01,a", "refund_of is filled in, but the amount isn't negative"),
    ("-0.00,1,0.00,", `amount is "-0.00", which isn't an amount from -0.01 to`),
    ("-10000000000.00,1,0.00,a", `amount is "-10000000000.00", which isn't`),
    ("-1.00,1,+0.01,a", `fee is "+0.01", which isn't an amount from -9999999999.99 to`),
    ("-1.00,0,0.01,a", `installments is "0"`),
  )
  before = each("1.00,1,0.01,", "-1.00,1,-0.01,a")
  text = "{header},refund_of\na,2026-01-01,debit,acme,{before}\nb,2026-01-01,debit,acme,{cells}\n"
  expect refusal(text, each(1, 1000)).starts_with("3: {reason}")
}

test "of several bad cells, the labels are reported first, and refund_of last" {
  names = ["id", "card", "merchant", "date", "amount", "installments", "fee", "refund_of"]
  good = ["a", "debit", "acme", "2026-01-01", "1.00", "1", "0.01", ""]
  bad = ["", "", "", "x", "x", "x", "x", "x"]
  at = each(0..names.size)
  row = (good[..at] + bad[at..]).reversed().join(",")
  expect refusal("{names.reversed().join(",")}\n{row}\n").starts_with("2: {names[at]} is ")
}

test "refund_of can't be there twice" {
  expect refusal("{header},refund_of, refund_of\n") == "1: the column refund_of is there twice"
}

// Any of its letters may be a capital, and spaces, hyphens and underscores may be anywhere.
fn any_spelling(edit rng: Rng, letters: Str) -> Text {
  gaps = ["", "", "", "", "_", "-", " ", "_ -"]
  var spelling = Text(gaps[rng.below(gaps.size)])
  for letter in letters.chars {
    spelling.add(if rng.below(4) == 0 { "{letter}".upper_ascii() } else { "{letter}" })
    spelling.add(gaps[rng.below(gaps.size)])
  }

  spelling
}

test "a column that looks like refund_of is never ignored, and any other is" (seed: u32) {
  var rng = random.new(seed)
  var columns = (header + ["", ",refund_of"][rng.below(2)]).split(',').map(name => Text(name))
  (at, blank_lines) = (rng.below(columns.size + 1), rng.below(3))
  for letters in ["refundof", "refundoffice", "refund", "norefundof", "refund.of", "refúndof"] {
    spelling = any_spelling(edit rng, letters)
    if spelling.trim() == "refund_of" { continue }

    columns.insert(at, ["{spelling}", "\"{spelling}\"", "\t{spelling}"][rng.below(3)])
    expect refusal("{"\n".repeat(blank_lines)}{columns.join(",")}\n")
      == if letters == "refundof" {
        "{blank_lines + 1}: the column \"{spelling.trim()}\" has to be spelled refund_of"
      } else {
        "accepted"
      }

    _ = columns.remove(at)
  }
}

test "payments and refunds are each read once and in order, however they're mixed" (seed: u32) {
  var rng = random.new(seed), text = "{header},refund_of\n", expected = List<Text>()
  (count, rarity) = ([30, 512, 513, 1100][rng.below(4)], [1, 2, 100, 700][rng.below(4)])
  for n in 1..=count {
    if rng.below(1000) == 0 { text.add("\n") }
    (amount, fee) = (money.amount_text(n), money.amount_text(n % 7))
    if rng.below(rarity) > 0 {
      text.add("p{n},2026-01-01,c{n},m{n},{amount},1,{fee},\n")
      expected.push("p{n} c{n} m{n} {n} {n % 7}")
    } else {
      (sign, named) = (["", "-"][rng.below(2)], rng.below(2) == 0)
      text.add("p{n},2026-01-01,c{n},m{n},-{amount},1,{sign}{fee},{if named { "s" } else { "" }}\n")
      charged = if sign == "-" { -(n % 7) } else { n % 7 }
      expected.push("p{n} of {if named { "s" } else { "p{n}" }} m{n} -{n} {charged}")
    }
  }

  expect rows_read(text, text.size / (1 + rng.below(5))) == expected
  by_page = opened(text, text.size / (1 + rng.below(5))).refunds_by_page(contract())
  expect by_page.flatten().map(described) == expected.filter(row => row.contains(" of "))
}

test "a period keeps just its own payments, and every refund stays in its place" (seed: u32) {
  var rng = random.new(seed), text = "{header}\n", expected = List<Text>()
  dates = ["0000-01-01", "1969-12-31", "2024-02-28", "2024-02-29", "2024-03-01", "9999-12-31"]

  // An end that's past the list is missing.
  (from, to) = (dates.get(rng.below(8)), dates.get(rng.below(8)))
  (count, rarity) = ([30, 512, 513, 1100][rng.below(4)], [2, 100, 5000][rng.below(3)])
  is_sorted = rng.below(2) == 0
  for n in 1..=count {
    if rng.below(1000) == 0 { text.add("\n") }
    date = dates[if is_sorted { (n - 1) * dates.size / count } else { rng.below(dates.size) }]
    (amount, fee) = (money.amount_text(n), money.amount_text(n % 7))
    if rng.below(rarity) == 0 {
      text.add("p{n},{date},c{n},m{n},-{amount},1,{fee}\n")
      expected.push("p{n} of p{n} m{n} -{n} {n % 7}")
    } else {
      text.add("p{n},{date},c{n},m{n},{amount},1,{fee}\n")
      if (from else date) <= date <= (to else date) { expected.push("p{n} c{n} m{n} {n} {n % 7}") }
    }
  }

  period = Period { from: Date.parse(from else ""), to: Date.parse(to else "") }
  expect rows_read(text, text.size / (1 + rng.below(5)), period) == expected
}

// A sale that's refunded in full, so that neither row fits a version with another amount.
fn refunded_sale(reais: Int) -> Text {
  rest = "2026-01-01,debit,acme"
  "{header}\na,{rest},{reais}00.00,1,{reais}.00\na,{rest},-{reais}00.00,1,-{reais}.00\n"
}

test "whenever a file is rewritten, a refund is checked against its own version's sale" {
  var amounts = Set<i128>()
  for delay in 0..20 {
    var statement = opened(refunded_sale(2), 30)
    (summary, _) = tasks.all(
      () => statement.with_one_version(version => Summary.of(version, contract(), period.whole, 1)),
      () => {
        _ = tasks.sleep(Duration.from_ms(delay))
        io.open_to_write("payments.csv").write_at(0, refunded_sale(1))
      },
    )

    expect summary.is_clean()
      and summary.refunds.fees.correct.amount == -summary.fees.correct.amount
    amounts.add(summary.fees.correct.amount)
  }

  expect amounts.size == 2
}

test "a refund isn't printed once it or its sale has changed" {
  (whole, _) = printed_around(refunded_sale(2), refunded_sale(2))
  changed = refunded_sale(2).replace(each(",200.00", ",-200.00"), ",100.00")
  (printed, is_complete) = printed_around(refunded_sale(2), changed)
  expect whole.starts_with(printed) and not is_complete
}
