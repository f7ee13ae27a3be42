// Amounts and percentages, as whole numbers of their smallest units.

// Twelve digits, which is all that the amount field of a card message (ISO 8583) can hold.
pub const max_centavos = 999_999_999_999

// A rate counts millionths, so a percentage has four decimal places and this is 100%.
pub const whole_rate = 1_000_000

pub type Centavos = Int where 0 <= it <= max_centavos

// How far a fee is from what's due. A refund's can be charged where as much was due back.
pub type Gap = Int where 0 <= it <= 2 * max_centavos

pub type Rate = Int where 0 <= it <= whole_rate

// Reads an amount such as 12, 12.5 or 12.50.
pub fn parse_amount(text: Str) -> Centavos? {
  claim if result is some(amount) { spells(text, amount) }

  Centavos.of(try parse_fixed(text, 2))
}

// Reads an amount that may have a minus sign before it, and says whether it does.
pub fn parse_signed(text: Str) -> (Centavos, Bool)? {
  claim if result is some((amount, has_minus)) { spells_signed(text, amount, has_minus) }

  if text.strip_prefix("-") is some(digits) { return (try parse_amount(digits), true) }
  (try parse_amount(text), false)
}

pub spec fn spells_signed(text: [u8], centavos: Int, has_minus: Bool) -> Bool {
  if has_minus {
    text.size > 0 and text[0] == '-' and spells(text[1..], centavos)
  } else {
    spells(text, centavos)
  }
}

// Whether the text is digits, which may be followed by a point and one or two more, and is this
// many centavos.
pub spec fn spells(text: [u8], centavos: Int) -> Bool {
  opaque
  (is_number(text) and centavos == 100 * value_of_digits(text, 10)) or any places in 1..=2 {
    point = text.size - 1 - places
    point > 0
      and text[point] == '.'
      and is_number(text[..point])
      and is_number(text[point + 1..])
      and centavos
        == 100 * value_of_digits(text[..point], 10)
          + (if places == 1 { 10 } else { 1 }) * value_of_digits(text[point + 1..], 10)
  }
}

spec fn is_number(text: [u8]) -> Bool {
  text.size > 0 and every byte in text { '0' <= byte <= '9' }
}

// Reads a percentage such as 2.49.
pub fn parse_percent(text: Str) -> Rate? { Rate.of(try parse_fixed(text, 4)) }

// This is stricter than Decimal.read, which would take 1.500 for 1.50 where a Brazilian means 1500.
fn parse_fixed(text: Str, places: Int) -> Int? {
  (whole, after_point) = text.cut('.')
  fraction = after_point else "0"
  if fraction.size > places { return none }

  var units = try Int.of(try whole.parse_digits(10))
  var fraction_units = try Int.of(try fraction.parse_digits(10))
  units = try units.checked_mul(10.pow(places))
  fraction_units *= 10.pow(places - fraction.size)
  units.checked_add(fraction_units)
}

// Writes an amount as -1234.50. It takes an i128 so that a statement's totals always fit.
pub fn amount_text(centavos: i128) -> Text {
  sign = if centavos < 0 { "-" } else { "" }
  "{sign}{centavos.abs() / 100}.{Int(centavos.abs() % 100).zero_pad(2)}"
}
