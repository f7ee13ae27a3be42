// What a rule charges.
import ./money { Centavos, Rate, whole_rate }

pub data Price { rate: Rate, minimum: Centavos = 0, cap: Centavos = money.max_centavos }
  where minimum <= cap

// The percentage alone, to the nearest centavo, with halves going up.
pub fn share(amount: Centavos, rate: Rate) -> Centavos {
  claim -whole_rate < 2 * (result * whole_rate - amount * rate) <= whole_rate
  claim result <= amount

  (amount * rate + whole_rate / 2) / whole_rate
}

// Raises a fee to the minimum, or lowers it to the cap.
pub fn Price.limit(self, fee: Centavos) -> Centavos { min(max(fee, @minimum), @cap) }

pub fn Price.fee(self, amount: Centavos) -> Centavos {
  claim @minimum <= result <= @cap
  claim if @minimum <= share(amount, @rate) <= @cap { result == share(amount, @rate) }
  claim if share(amount, @rate) < @minimum { result == @minimum }
  claim if share(amount, @rate) > @cap { result == @cap }

  // Only a minimum can take more than was paid.
  claim result <= amount or result == @minimum

  @limit(share(amount, @rate))
}

pub proof fn less_is_never_dearer(amount: Centavos, rate: Rate, more: Centavos, higher: Rate) {
  require amount <= more, rate <= higher
  claim share(amount, rate) <= share(more, higher)
}
