import random
import ./money
import ./price { Price }
import ./rules { Range, Rule }
import ./samples

test "shortlists aren't made for a few payments, for no rules or for too many cells" {
  var rng = random.new(1)
  table = Table.new(samples.any_deals(edit rng, 20))
  expect are_worthwhile(table, 1_000_000) and not are_worthwhile(table, 10)
  expect not are_worthwhile(Table.new([]), 1_000_000)

  scattered = List.filled_by(300, at => {
    own = Range { low: at + 1, high: at + 500 }
    Rule { name: "", dates: own, amounts: own, installments: own, price: Price { rate: 0 } }
  })

  expect not are_worthwhile(Table.new(scattered), 10_000_000)
}

test "nor are they made if they'd be quicker, but would take many gigabytes" {
  daily = List.filled_by(365, day => Rule {
    name: "",
    dates: Range { low: day, high: day },
    price: Price { rate: 0 },
  })

  expect not are_worthwhile(Table.new(with_deals(20_000, 12) + daily), 100_000_000)
}

// A table like slow/year.py's. Each merchant has a deal that starts on a day of its own, and
// everyone has a rate for each quarter, card type, plan and range of amounts.
fn with_deals(merchants: Size, rules_in_deal: Size) -> List<Rule> {
  plans = [Range { low: 1, high: 1 }, Range { low: 2, high: 6 }, Range { low: 7, high: 12 }]
  sizes = [(0, 99_99), (100_00, 999_99), (1000_00, money.max_centavos)]
  deals = List.filled_by(rules_in_deal * merchants, at => {
    merchant = 1 + at / rules_in_deal
    (start, card) = (merchant % 185, 1 + (merchant + at / 3 % 4) % 6)
    Rule {
      name: "",
      dates: Range { low: start, high: start + 180 },
      cards: Range { low: card, high: card },
      merchants: Range { low: merchant, high: merchant },
      installments: plans[at % 3],
      price: Price { rate: 10_000 },
    }
  })

  deals + List.filled_by(4 * 6 * 3 * 3, at => Rule {
    name: "",
    dates: Range { low: at / 54 * 91, high: at / 54 * 91 + 90 },
    cards: Range { low: 1 + at / 9 % 6, high: 1 + at / 9 % 6 },
    amounts: Range { low: sizes[at % 3].0, high: sizes[at % 3].1 },
    installments: plans[at / 3 % 3],
    price: Price { rate: 20_000 },
  })
}

test "a deal for every merchant doesn't have the whole table searched for each payment" {
  set_time_limit(120s)
  var all = with_deals(each(20_000, 50_000), each(12, 1))
  if each(false, true) {
    all.push(Rule { name: "everything", price: Price { rate: 30_000 } })
  }

  table = Table.new(all)
  for payments in [1_000_000, 5_000_000, 10_000_000] { expect are_worthwhile(table, payments) }
}
