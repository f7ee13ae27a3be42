test "amounts are read exactly" {
  expect parse_amount("12") == 1200
  expect parse_amount("12.5") == 1250
  expect parse_amount("0.07") == 7
  expect parse_amount("9999999999.99") == max_centavos
}

test "anything but plain digits with up to two decimals is refused" {
  text = each("", ".5", "5.", "1.500", "1,50", "-1", "+1", "1e3", "1.-5", "1.2.3", "R$ 1")
  expect parse_amount(text) is none
}

test "an amount that's too large is refused" {
  text = each("10000000000.00", "92233720368547758.08", "99999999999999999999999")
  expect parse_amount(text) is none
}

test "a minus sign goes right before the digits" {
  expect parse_signed("12.5") == (12_50, false)
  expect parse_signed("-0.00") == (0, true)
  expect parse_signed("-9999999999.99") == (max_centavos, true)
  expect parse_signed(each("-", "--1", "- 1", "-+1", "+1", "1-", "-.5", "-10000000000.00")) is none
}

test "a percentage has up to four decimals, and is at most 100" {
  expect parse_percent("2.49") == 24_900
  expect parse_percent("0.0001") == 1
  expect parse_percent("100") == whole_rate
  expect parse_percent(each("100.0001", "0.00001", "2%")) is none
}

test "an amount is written with its sign and two decimals" {
  expect amount_text(0) == "0.00"
  expect amount_text(-5) == "-0.05"
  expect amount_text(i128(max_centavos) * 100_000_000) == "999999999999000000.00"
}

test "an amount reads back as it was written" (amount: Centavos) {
  expect parse_amount(amount_text(amount)) == amount
}
