// Splits an amount into installments.
import ./money { Centavos }

// Card messages give the count two digits, so three leave room to spare.
pub const max_count = 999

pub type Count = Int where 1 <= it <= max_count

pub fn parse_count(text: Str) -> Count? { Count.of(try text.parse_digits(10)) }

// The centavos that don't divide evenly go to the first installments, one each. So the first
// `larger` of them are a centavo more than `part`.
pub data Division { part: Centavos, larger: Size }

pub inline fn divide(total: Centavos, count: Count) -> Division {
  claim result.part * count + result.larger == total and result.larger < count

  part = total / count
  Division { part, larger: total - part * count }
}

pub inline fn Division.at(self, index: Int) -> Int { @part + Int(index < @larger) }

// All of a division's installments. The program takes them one at a time, and this says what they
// come to.
pub fn split(total: Centavos, count: Count) -> List<Centavos> {
  claim result.size == count
  claim result.sum() == total
  claim every part in result { total / count <= part <= total / count + 1 }
  claim every index, part in result { part == divide(total, count).at(index) }

  (even_part, odd_centavos) = (total / count, total % count)
  var parts = List<Centavos>()
  for index in 0..count {
    invariant parts.sum() == index * even_part + min(index, odd_centavos)

    parts.push(if index < odd_centavos { even_part + 1 } else { even_part })
  }

  parts
}

test "a division has the installments of a split" (total: Centavos, count: Count) {
  expect split(total, count) == List.filled_by(count, index => divide(total, count).at(index))
}

expect split(100_00, 3) == [33_34, 33_33, 33_33]
expect split(2, 4) == [1, 1, 0, 0]
expect split(money.max_centavos, 1) == [money.max_centavos]

test "a fee that's within the payment is within each installment" (
  a: Centavos,
  b: Centavos,
  count: Count,
) {
  (fees, amounts) = (split(min(a, b), count), split(max(a, b), count))
  for index, fee in fees { expect fee <= amounts[index] }
}
