// Rules and payments from a small world, where limits meet and rules overlap all the time, and
// the headers and notes for writing them as files.
import csv
import random { Rng }
import ./money
import ./price { Price }
import ./rules { Condition, Payment, Range, Rule }

pub const rules_header = "rule,from,to,card,merchant,min_amount,max_amount,"
  + "min_installments,max_installments,percent,min_fee,max_fee"

pub const payments_header = "id,date,card,merchant,amount,installments,fee"

pub const example_rules: Str = embed "../example/rules.csv"
pub const example_payments: Str = embed "../example/payments.csv"

// Every value of a sample payment, and every limit of a sample rule, is one of these. Amounts start
// at 10.00, so that different percentages give different fees.
pub fn values(condition: Condition) -> List<rules.Value> {
  match condition {
    :date => [-1, 0, 1, 2, 3]
    :card | :merchant => [0, 1, 2]
    :amount => [0, 10_00, 10_01, 10_02, 50_00, money.max_centavos]
    :installments => [1, 2, 3, 4, 999]
  }
}

// Each of those values and its neighbors, which is all that the sample rules could tell apart.
pub fn values_to_try(condition: Condition) -> List<Int> {
  near = values(condition).flat_map(value => [value - 1, value + 0, value + 1])
  near.filter(value => condition.open_range().has(value))
}

fn any_value(edit rng: Rng, condition: Condition) -> rules.Value {
  choices = values(condition)
  choices[rng.below(choices.size)]
}

fn any_range(edit rng: Rng, condition: Condition) -> Range {
  (a, b) = (any_value(edit rng, condition), any_value(edit rng, condition))
  match rng.below(6) {
    0 => Range { low: a, high: condition.highest }
    1 => Range { low: condition.lowest, high: a }
    2 | 3 => Range { low: min(a, b), high: max(a, b) }
    else => condition.open_range()
  }
}

fn any_price(edit rng: Rng) -> Price {
  Price {
    rate: 5_000 * rng.below(6),
    minimum: [0, 0, 12][rng.below(3)],
    cap: [20, 1_00, money.max_centavos][rng.below(3)],
  }
}

pub fn any_rules(edit rng: Rng, count: Size) -> List<Rule> {
  List.filled_by(count, index => Rule {
    name: "rule {index}",
    dates: any_range(edit rng, :date),
    cards: any_range(edit rng, :card),
    merchants: any_range(edit rng, :merchant),
    amounts: any_range(edit rng, :amount),
    installments: any_range(edit rng, :installments),
    price: any_price(edit rng),
  })
}

// Rules as a file has them, each for just one card type or all, and one merchant or all.
pub fn any_deals(edit rng: Rng, count: Size) -> List<Rule> {
  any_rules(edit rng, count).map(rule => Rule {
    ..rule,
    cards: any_name(edit rng, :card),
    merchants: any_name(edit rng, :merchant),
  })
}

fn any_name(edit rng: Rng, condition: Condition) -> Range {
  number = rng.below(4)
  if number == 0 { condition.open_range() } else { Range { low: number, high: number } }
}

pub fn any_payments(edit rng: Rng, count: Size) -> List<Payment> {
  List.filled_by(count, _ => Payment {
    day: any_value(edit rng, :date),
    card: any_value(edit rng, :card),
    merchant: any_value(edit rng, :merchant),
    amount: any_value(edit rng, :amount),
    installments: any_value(edit rng, :installments),
    charged: rng.below(30),
  })
}

// A row's last cell, as it's written in a file. Most are whole, and the rest have stray quotes or
// line breaks, which two rows may pair up.
pub fn any_note(edit rng: Rng, rarity: Int) -> Str {
  whole = ["", "x", `"a,b"`, `""`, `""""`]
  stray = [`"`, `"`, `"a`, `a"`, `"""`, `"a"b`, "\"a\nb\"", "\"\r\n\"", "\"a\rb\"", "\"\r\""]
  if rng.below(rarity) == 0 { stray[rng.below(stray.size)] } else { whole[rng.below(whole.size)] }
}

// The first line that isn't blank or one whole row, when it's read by itself.
pub fn first_broken_line(text: Str) -> Int? {
  at = try text.lines().find_where(line => {
    _ = csv.rows(line, ',') catch _ { return true }
    line.has('\r')
  })

  at + 1
}
