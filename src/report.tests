import ./price { Price }
import ./rule_file
import ./rules { Range }

const example_rules: Str = embed "../example/rules.csv"

test "a rule's open end is left out of what it needs" {
  contract = rule_file.read(example_rules)
  expected = [(1, 1, "1"), (1, 6, "up to 6"), (2, 6, "2 to 6"), (7, 999, "from 7")]
  for (low, high, words) in expected {
    rule = Rule { name: "", installments: Range { low, high }, price: Price { rate: 0 } }
    expect requirement(contract, rule, :installments) == words
  }
}

test "large numbers have commas" {
  expect reais(-1234567_89) == "-1,234,567.89"
  expect payments(1200) == "1,200 payments"
}
