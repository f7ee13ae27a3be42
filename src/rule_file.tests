import random
import ./samples

const header = samples.rules_header

fn refusal(text: [u8]) -> Text {
  _ = read(text) catch e { return "{e.line}: {e.message}" }
  "accepted"
}

fn refusal_of_row(row: Str) -> Text { refusal("{header}\n{row}\n") }

test "each column goes to its own part of the rule" {
  contract = read("{header}\nbig,1970-01-02,1970-01-31,credit,acme,10,20.50,2,6,2.49,0.10,9\n")
  expect contract.table.rules == [
    Rule {
      name: "big",
      dates: Range { low: 1, high: 30 },
      cards: Range { low: 1, high: 1 },
      merchants: Range { low: 1, high: 1 },
      amounts: Range { low: 10_00, high: 20_50 },
      installments: Range { low: 2, high: 6 },
      price: Price { rate: 24_900, minimum: 10, cap: 9_00 },
    },
  ]

  expect (contract.cards.name(1), contract.merchants.name(1)) == ("credit", "acme")
}

test "an empty cell or a star leaves a limit open" {
  row = each("all,,,,,,,,,1,,", "all,*,*,*,*,*,*,*,*,1,*,*", " all , ,,, * ,,,,, 1 ,,")
  expect read("{header}\n{row}").table.rules
    == [Rule { name: "all", price: Price { rate: 10_000 } }]
}

test "columns are found by name, after a byte-order mark and beside a note" {
  reversed = header.split(',').list().reversed().join(",")
  contract = read("\u{feff}note,{reversed}\r\n\"one, two\",,,1,,,,,,,,,all\r\n")
  expect contract.table.rules == [Rule { name: "all", price: Price { rate: 10_000 } }]
}

test "a bad header is refused" {
  expect refusal("") == "1: the header is missing"
  expect refusal("rule,percent") == "1: the column from is missing"
  expect refusal("{header},card") == "1: the column card is there twice"
  expect refusal("{header},brand") == "1: the column \"brand\" isn't known"
  expect refusal("\n{header},\"note{each("\n", "\r")}\"\n")
    == "2: a quote isn't closed on its line, and no cell may hold a line break"
}

test "a bad rule is refused, with its line" {
  expect refusal_of_row(",,,,,,,,,1,,") == "2: rule is empty"
  expect refusal_of_row("a,,,,,,,,,1,,\n\na,,,,,,,,,2,,") == "4: a is named twice"
  expect refusal_of_row("a,,,,,,,,,1,5,,") == "2: has 13 cells, and the header has 12"
  expect refusal_of_row("a,2026-02-02,2026-02-01,,,,,,,1,,") == "2: from is beyond to"
  expect refusal_of_row("a,,,,,,,,,1,2,1") == "2: min_fee is beyond max_fee"
  expect refusal_of_row("a,2026-02-30,,,,,,,,1,,")
    == "2: from is \"2026-02-30\", which isn't a date such as 2026-01-31"
  expect refusal_of_row("a,,,,,,,0,,1,,")
    == "2: min_installments is \"0\", which isn't a whole number from 1 to 999"
  expect refusal_of_row("a,,,,,,,,,,,")
    == "2: percent is \"\", which isn't a number from 0 to 100, with up to four decimals"
  expect refusal("{header}\n\"a,,,,,,,,,1,,") == "2: a quote isn't closed"
  expect refusal_of_row("\"a,,,,,,,,,1,,")
    == "2: a quote isn't closed on its line, and no cell may hold a line break"
  expect refusal(concat([header, "\ncart", [0xe3], "o,,,,,,,,,1,,"])) == "2: isn't UTF-8"
}

test "each line is one rule, or the first that isn't is refused" (seed: u32) {
  var rng = random.new(seed), text = "{header},note"
  names = List.filled_by(rng.below(8), number => "r{number}")
  for name in names {
    text.add(["\n", "\r\n", "\n\n"][rng.below(3)])
    text.add("{name},,,,,,,,,1,,,{samples.any_note(edit rng, 4)}")
  }

  match samples.first_broken_line(text) {
    some(line) => { expect refusal(text).starts_with("{line}: ") }
    none => {
      expect read(text).table.rules.map(rule => rule.name) == names
    }
  }
}
