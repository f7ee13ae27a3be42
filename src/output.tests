import random
import ./money { Centavos }

fn expect_as_library(cells: [OutputCell]) {
  var quick = Output.new(), plain = Output.new()
  quick.add_row(cells)
  plain.add_escaped_row(cells)
  expect quick.written().utf8() == plain.written().utf8()
}

test "numbers of every length are written as the library writes them" {
  for digits in 0..12 {
    for centavos in [
      10.pow(digits),
      10.pow(digits + 1) - 1,
      10.pow(digits) - 1,
      -(10.pow(digits)),
    ] {
      expect_as_library([
        :label("a"),
        :amount(centavos),
        :blank,
        :count(1 + centavos.abs() % 999),
        :blank,
      ])
    }
  }
}

test "so is any amount" (amount: Centavos, less: Centavos, count: installments.Count) {
  expect_as_library([:amount(amount), :amount(amount - less), :count(count)])
}

test "so is the widest difference that a refund can have" {
  expect_as_library([:amount(2 * money.max_centavos), :amount(each(0, -money.max_centavos))])
}

test "so is a label with any ASCII character at its start, its end or before a dash" {
  for byte in 0..128 {
    odd = Char(u8(byte))
    for label in [
      "{odd}a",
      "a{odd}",
      "a{odd}-1",
      "I{odd}",
      "{"a".repeat(63)}{odd}",
      "{"a".repeat(64)}{odd}",
    ] {
      expect_as_library([:label(label), :amount(byte % 2 - 1), :label(label)])
    }
  }
}

test "so is a label of the characters that matter to a spreadsheet" (seed: u32) {
  var rng = random.new(seed)
  choices = ["a", "Z", "1", "ID", "-", "_", ".", "+", "=", " ", "é"]
  for _ in 0..20 {
    label = List.filled_by(rng.below(6), _ => choices[rng.below(choices.size)]).join("")
    expect_as_library([:label(label), :amount(rng.below(2) - 1), :label(label)])
  }
}
