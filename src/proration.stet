// How much of a sale's fee goes back with each of its refunds.
import ./money { Centavos }

// The part of a sale's fee that belongs to the part of its amount that's been refunded, to the
// nearest centavo, with halves going up.
pub fn returned(fee: Centavos, refunded: Centavos, amount: Centavos) -> Centavos {
  require refunded <= amount
  claim if amount > 0 { -amount < 2 * (result * amount - fee * refunded) <= amount }
  claim result <= fee
  claim if refunded == 0 { result == 0 } else if refunded == amount { result == fee }

  if refunded == 0 { return 0 }
  Int((2 * i128(fee) * refunded + amount) / (2 * amount))
}

// A refund's share is what it adds to the total that's returned. So the shares' roundings can't
// add up, and the last centavo of a sale brings back all that's left of its fee.
pub fn share(fee: Centavos, earlier: Centavos, refund: Centavos, amount: Centavos) -> Centavos {
  require earlier + refund <= amount

  returned(fee, earlier + refund, amount) - returned(fee, earlier, amount)
}

test returned {
  1_00, 16_67, 50_00 => 33
  1_00, 33_34, 50_00 => 67
  10, 1_00, 4_00     => 3
  10, 99, 4_00       => 2
  10, 0, 0           => 0
}

expect share(1_00, 16_67, 16_67, 50_00) == 34
expect share(300_000_000_00, 0, 3_333_333_333_33, money.max_centavos) == 100_000_000_00

expect share(money.max_centavos, 1, money.max_centavos - 1, money.max_centavos)
  == money.max_centavos - 1
