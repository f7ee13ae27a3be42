// Compares prices over a whole band of amounts, to rule out those that are never the cheapest.
import ./money { Centavos, Rate, whole_rate }
import ./price { Price }

// Both ends are included.
pub data Amounts { low: Centavos, high: Centavos } where low <= high

// A rule's price within a band of amounts. Its fee there is the percentage, raised to `least` or
// lowered to `most`. Between equal fees, the lower `rank` is shown.
pub data Bid { rank: u32, rate: Rate, least: Centavos, most: Centavos } where least <= most

pub fn Bid.new(rank: u32, terms: Price, amounts: Amounts) -> Bid {
  claim result == Bid.of(rank, terms, amounts)

  Bid { rank, rate: terms.rate, least: terms.fee(amounts.low), most: terms.fee(amounts.high) }
}

pub spec fn Bid.of(rank: u32, terms: Price, amounts: Amounts) -> Bid {
  proof price.less_is_never_dearer(amounts.low, terms.rate, amounts.high, terms.rate)

  Bid { rank, rate: terms.rate, least: terms.fee(amounts.low), most: terms.fee(amounts.high) }
}

// Like `always_beats`, this may say no when it can't easily tell.
pub inline fn Bid.is_never_dearer(self, other: Bid) -> Bool {
  ((@rate <= other.rate) & (@least <= other.least) & (@most <= other.most)) | (@most <= other.least)
}

// A price that's ruled out is never the cheaper one, for any amount in the band.
pub proof fn never_dearer_is_right(
  ranks: (u32, u32),
  terms: Price,
  other: Price,
  amounts: Amounts,
  amount: Centavos,
) {
  require amounts.low <= amount <= amounts.high
  claim if Bid.of(ranks.0, terms, amounts).is_never_dearer(Bid.of(ranks.1, other, amounts)) {
    terms.fee(amount) <= other.fee(amount)
  }
}

// Whether this would be shown in place of the other, for every amount in their band.
pub inline fn Bid.always_beats(self, other: Bid, amounts: Amounts) -> Bool {
  claim if result { @is_never_dearer(other) }

  // Percentages that are a whole centavo apart can't round to the same fee.
  has_lower_share = amounts.low * (other.rate - @rate) >= whole_rate
  is_always_cheaper = has_lower_share & (@least < other.least) & (@most < other.most)
  is_always_cheaper | ((@rank <= other.rank) & @is_never_dearer(other))
}
