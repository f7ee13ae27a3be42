import csv
import random
import ./samples

// The rows that are found at the start of the text, and the bytes that they take.
fn found_in(text: [u8], width: Size) -> (List<List<Text>>, Size)? {
  // What follows the text mustn't matter.
  var window = concat([text, "x\n,\"\r,\n"])
  window.grow_to(window_bytes, 0)
  var cells = Cells.new(width)
  if not cells.find(window, text.size) { return none }

  var rows = List.filled(cells.row_count, List<Text>())
  for column in 0..width {
    cells.each_in(
      window,
      column,
      (lane, start, end) => rows[lane].push(window[start..end].utf8_lossy()),
    )
  }

  (rows, cells.size())
}

test "quotes, spaces and CRs are dropped, and an unfinished row is left" {
  expect found_in("a,b\nc,d\ne,", 2) == ([["a", "b"], ["c", "d"]], 8)
  expect found_in(" a b\t,\" c, d \"\r\n\"\",é\n", 2) == ([["a b", "c, d"], ["", "é"]], 22)
}

test "anything unusual is declined" {
  text = each(
    "a,b",
    "\na,b\n",
    "a\nb\n",
    "a,b,c\nd\n",
    "a\r,b\n",
    "a\"b\",c\n",
    "\"a\" ,b\n",
    "\"a\"\"\",b\n",
    "a,\"b\nc\"\n",
    "a,\"\nb,\"\n",
    "a,\"\r\nb,\"\r\n",
    "a,\"b\rc\"\n",
    "a,\"b\r\"\n",
  )
  expect found_in(text, 2) is none
  expect found_in([0xe3, ',', 'b', '\n'], 2) is none
}

test "a batch ends after 512 rows, or with its window" {
  expect found_in("a,b\n".repeat(600), 2)?.1 == 4 * lanes
  expect found_in("{"a".repeat(997)},b\n".repeat(70), 2)?.1 == 65_000
  expect found_in("{"a".repeat(70_000)},b\n", 2) is none
}

test "whatever is found is what the CSV library reads" (seed: u32) {
  var rng = random.new(seed), text = List<u8>()
  choices = ["a", "some-longer-cell", "é", "", " b ", "\"c,d\"", "\"e f\"", "\"\"", "\u{c}\u{b}"]
  (variety, ending) = (1 + rng.below(choices.size), ["\n", "\r\n"][rng.below(2)])
  for at in 0..3 * (1 + rng.below(20)) {
    text.extend(choices[rng.below(variety)])
    text.extend(if at % 3 == 2 { ending } else { "," })
  }

  damage = rng.below(3)
  for _ in 0..damage {
    text.insert(rng.below(text.size), ",\n\r\" x".bytes[rng.below(6)])
  }

  match found_in(text, 3) {
    some((rows, size)) => {
      whole = text[..size].utf8() else panic("it isn't UTF-8")
      expect rows == csv.rows(whole, ',').map(row => row.map(cell => Text(cell.trim())))
      expect samples.first_broken_line(whole) is none
    }
    none => { expect damage > 0 }
  }
}
