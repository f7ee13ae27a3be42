import ./money { Centavos }

// The refund's own row would get rule 4 as a sale, and its sale has rule 0.
fn cause(charged: Int, of_due: Centavos, of_charged: Centavos, as_sale: Centavos?) -> Text {
  own = as_sale.map(fee => Match { rule: 4, fee })
  found = explain(charged, Share { rule: 0, of_due, of_charged }, own) else return "correct"
  expect found.rule_used == if found.cause is :priced_as_sale { some(4) } else { none }
  found.cause.name
}

test "a refund that gets what it's due is correct, even if that's nothing" {
  expect cause(-2_00, 2_00, 2_00, 2_00) == "correct"
  expect cause(0, 0, 5, 10) == "correct"
}

test "where several causes fit, the first is reported" {
  expect cause(0, 1, 0, 0) == "fee_kept"
  expect cause(-1_99, 2_00, 1_99, 1_99) == "share_of_charged"
  expect cause(each(-1_99, -2_01), 2_00, 2_00, each(1_99, 2_01)) == "rounding"
  expect cause(-1_98, 2_00, 2_00, each(3_00, none)) == "unexplained"
}

test "only the fee of a sale is compared without its sign" {
  expect cause(each(3_00, -3_00), 2_00, 2_00, 3_00) == "priced_as_sale"
  expect cause(2_00, 2_00, 2_00, 2_00) == "priced_as_sale"
  expect cause(4_50, 2_00, 4_50, none) == "unexplained"
  expect cause(1_99, 2_00, 2_00, none) == "unexplained"
}
