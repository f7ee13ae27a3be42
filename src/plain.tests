import ./price { Price }
import ./rules { Range }

const sale = Payment { day: 10, card: 1, merchant: 1, amount: 100_00, installments: 1, charged: 0 }

test "the first rule that fits wins, even if a later one is cheaper" {
  rules = [
    Rule { name: "other card", cards: Range { low: 2, high: 2 }, price: Price { rate: 10_000 } },
    Rule { name: "dear", price: Price { rate: 30_000 } },
    Rule { name: "cheap", price: Price { rate: 20_000 } },
  ]

  expect search(rules, sale) == Match { rule: 1, fee: 3_00 }
  expect search(rules[..1], sale) is none
  expect search([], sale) is none
}

test "a rule applies on its first and last days, and on no day outside them" {
  rule = Rule { name: "dated", dates: Range { low: 10, high: 12 }, price: Price { rate: 0 } }
  day = each(8..15)
  expect fits(rule, Payment { ..sale, day }) == (day is 10 | 11 | 12)
}

test "a rule fits when it passes each condition" (rule: Rule, payment: Payment) {
  expect fits(rule, payment) == rules.Condition.all.all(each => rule.passes(each, payment))
}

test "a rule with no conditions fits every payment" (payment: Payment) {
  expect fits(Rule { name: "all", price: Price { rate: 0 } }, payment)
}
