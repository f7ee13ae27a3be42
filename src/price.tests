test "half a centavo rounds up, and less rounds down" {
  price = Price { rate: 25_000 }
  expect price.fee(100_00) == 2_50
  expect price.fee(20) == 1
  expect price.fee(19) == 0
}

test "a fee stays between the minimum and the cap" {
  price = Price { rate: 10_000, minimum: 10, cap: 5_00 }
  expect price.fee(0) == 10
  expect price.fee(50_00) == 50
  expect price.fee(1000_00) == 5_00
}

test "the largest amount at the largest rate" {
  expect Price { rate: whole_rate }.fee(money.max_centavos) == money.max_centavos
}
