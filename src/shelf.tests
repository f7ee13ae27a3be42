import random
import ./samples

fn expect_plain_answer(prices: [Price], amount: Centavos, fee: Centavos) {
  all: List<Size> = List.filled_by(prices.size, rule => rule)
  var found = List<Size>()
  Shelf.new(all, prices).each_rule_with(Wanted.new(amount, fee), prices, rule => found.push(rule))
  expect found == all.filter(rule => prices[rule].fee(amount) == fee)
}

test "the rules with a fee are those that a plain loop finds" (seed: u32) {
  var rng = random.new(seed)
  prices = samples.any_rules(edit rng, rng.below(40)).map(rule => rule.price)
  for payment in samples.any_payments(edit rng, 10) {
    expect_plain_answer(prices, payment.amount, payment.charged)
  }
}

test "so are they for prices and amounts of any size" (prices: List<Price>, amount: Centavos) {
  for terms in prices.first_items(10) {
    expect_plain_answer(prices, amount, terms.fee(amount))
    expect_plain_answer([Price { rate: terms.rate }], amount, price.share(amount, terms.rate))
  }
}

test "a limit that has only the fee's low bits doesn't give it" {
  expect_plain_answer([Price { rate: 0, minimum: 65_541 }, Price { rate: 0, minimum: 5 }], 100, 5)
}
