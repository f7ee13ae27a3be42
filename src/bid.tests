import random { Rng }

fn expect_sound(first: Price, second: Price, amounts: Amounts, tried: [Int]) {
  for rank in [u32(0), 2] {
    (one, other) = (Bid.new(rank, first, amounts), Bid.new(1, second, amounts))
    for amount in tried {
      (fee, other_fee) = (first.fee(amount), second.fee(amount))
      if one.is_never_dearer(other) { expect fee <= other_fee }
      if one.always_beats(other, amounts) { expect (fee, rank) < (other_fee, other.rank) }
    }
  }
}

fn small_price(edit rng: Rng) -> Price {
  minimum = rng.below(6)
  Price { rate: 25_000 * rng.below(12), minimum, cap: minimum + rng.below(15) }
}

test "a price that's ruled out is never the one to show, where fees often tie" (seed: u32) {
  var rng = random.new(seed)
  for _ in 0..30 {
    (low, count) = (rng.below(40), 1 + rng.below(40))
    (first, second) = (small_price(edit rng), small_price(edit rng))
    expect_sound(
      first,
      second,
      Amounts { low, high: low + count - 1 },
      List.filled_by(count, at => low + at),
    )
  }
}

test "nor is it for prices and amounts of any size" (
  first: Price,
  second: Price,
  drawn: [Centavos; 3],
) {
  tried = drawn.sorted()
  expect_sound(first, second, Amounts { low: tried[0], high: tried[2] }, tried)
}

test "a lower percentage beats a lower rank once the amounts are too large for a tie" {
  (lower, higher) = (Price { rate: 10_000 }, Price { rate: 11_000 })
  amounts = Amounts { low: each(9_99, 10_00), high: 500_00 }
  expect Bid.new(1, lower, amounts).always_beats(Bid.new(0, higher, amounts), amounts)
    == (amounts.low == 10_00)
}
