// What a row and a cell are, said a byte at a time.
part of cells

// Whether an odd number of quotes come up to and including this byte.
spec fn is_quoted(text: [u8], at: Int) -> Bool {
  decreases max(at + 1, 0)

  0 <= at < text.size and is_quoted(text, at - 1) != (text[at] == '"')
}

spec fn is_quoted_line_break(text: [u8], at: Int) -> Bool {
  text.get(at) is some('\r' | '\n') and is_quoted(text, at)
}

// Quotes can hide a comma, but never the end of a line.
spec fn is_separator(text: [u8], at: Int) -> Bool {
  text.get(at) == '\n' or (text.get(at) == ',' and not is_quoted(text, at))
}

// Whether these are the first `count` cells and the start of the next, with no other separator
// before `end`.
spec fn are_starts(text: [u8], starts: [u16], count: Int, end: Int) -> Bool {
  0 <= count < starts.size
    and starts[0] == 0
    and starts[count] <= end <= text.size
    and (every cell in 0..count {
      is_cell(text, starts[cell], starts[cell + 1]) and starts[cell + 1] <= end
    })
    and every at in Int(starts[count])..end { not is_separator(text, at) }
}

// Whether the first separator from `start` on is just before `next`.
spec fn is_cell(text: [u8], start: Int, next: Int) -> Bool {
  opaque

  claim if result { start < next <= text.size }

  start < next
    and is_separator(text, next - 1)
    and every at in start..next - 1 { not is_separator(text, at) }
}

spec fn ends_a_line(text: [u8], next: Int) -> Bool { text.get(next - 1) == '\n' }

spec fn line_ends_in(text: [u8], starts: [u16]) -> Int {
  starts.count(next => ends_a_line(text, next))
}

// Whether the first bytes have no quotes, spaces or control codes, apart from LFs.
spec fn is_plain(text: [u8], end: Int) -> Bool {
  end <= text.size and every at in 0..end { text[at] > '"' or text[at] == '\n' }
}

// Whether the cells follow one another from the window's start, and a line ends after the last of
// each row's and after no other.
pub spec fn Cells.are_rows_of(self, window: [u8]) -> Bool {
  opaque
  count = @row_count * @width
  @width > 0
    and count < @starts.size
    and (not @is_tidy or is_plain(window, @starts[count]))
    and (every cell in 0..count { is_cell(window, @starts[cell], @starts[cell + 1]) })
    and end_rows(window, @starts, @width, @row_count)
}

spec fn end_rows(text: [u8], starts: [u16], width: Int, rows: Int) -> Bool {
  every row in 0..rows {
    every column in 0..width {
      starts.get(row * width + column + 1) is some(next)
        and ends_a_line(text, next) == (column == width - 1)
    }
  }
}

// If each row ends a line, and there are only that many line ends, then none is inside a row.
proof fn no_other_line_ends(text: [u8], starts: [u16], width: Int, rows: Int) {
  require width > 0, rows >= 0, rows * width < starts.size
  require every row in 1..rows + 1 { ends_a_line(text, starts[row * width]) }
  decreases rows

  spec count = line_ends_in(text, starts[1..rows * width + 1])
  claim count >= rows
  claim if count == rows { end_rows(text, starts, width, rows) }

  if rows > 0 {
    no_other_line_ends(text, starts, width, rows - 1)
    prove ends_a_line(text, starts[rows * width])
  }
}

// Whether the first `count` items are the positions of the lowest set bits, plus `offset`, and
// `left` has the other bits. Those that are also set in `marked` are counted too.
spec fn are_set_bits(
  items: [u16],
  offset: Int,
  bits: u64,
  count: Int,
  left: u64,
  marked: u64,
) -> Bool {
  if count < 0 or count > items.size { return false }

  from = if count == 0 { 0 } else { items[count - 1] - offset + 1 }
  left.count_ones() == bits.count_ones() - count
    and (every k in 0..64 { has_bit(left, k) == (k >= from and has_bit(bits, k)) })
    and items[..count].count(item => has_bit(marked, item - offset)) + (left & marked).count_ones()
      == (bits & marked).count_ones()
    and every at in 0..count {
      start = if at == 0 { 0 } else { items[at - 1] - offset + 1 }
      start <= items[at] - offset
        and has_bit(bits, items[at] - offset)
        and every k in start..items[at] - offset { not has_bit(bits, k) }
    }
}

proof fn first_bit_is_counted(bits: u64, marked: u64) {
  spec rest = masks.clear_first_set_bit(bits)
  claim bits.trailing_zeros() == masks.first_set_bit(bits)
  claim (bits == 0) == (bits.count_ones() == 0)
  claim if bits != 0 { rest.count_ones() == bits.count_ones() - 1 }
  claim if bits != 0 {
    (rest & marked).count_ones()
      == (bits & marked).count_ones() - Int(has_bit(marked, masks.first_set_bit(bits)))
  }
}

// Storing the separators of 64 more bytes adds their cells.
proof fn block_is_stored(
  text: [u8],
  before: [u16],
  starts: [u16],
  count: Int,
  at: Int,
  end: Int,
  found: u64,
  breaks: u64,
) {
  require are_starts(text, before, count, at), at < end <= at + 64 <= text.size
  require count + 65 <= starts.size == before.size, starts[..count + 1] == before[..count + 1]
  require every k in 0..64 {
    has_bit(found, k) == (at + k < end and is_separator(text, at + k))
  }

  require every k in 0..64 { has_bit(breaks, k) == (text[at + k] == '\n') }
  require are_set_bits(starts[count + 1..count + 65], at + 1, found, found.count_ones(), 0, breaks)

  spec total = count + found.count_ones()
  claim are_starts(text, starts, total, end)
  claim line_ends_in(text, starts[1..total + 1])
    == line_ends_in(text, before[1..count + 1]) + (found & breaks).count_ones()

  added = starts[count + 1..count + 65]
  prove every byte in at..end { is_separator(text, byte) == has_bit(found, byte - at) }
  prove every cell in count..total {
    is_cell(text, starts[cell], starts[cell + 1]) and starts[cell + 1] <= end
  }

  prove every next in added[..total - count] {
    ends_a_line(text, next) == has_bit(breaks, next - (at + 1))
  }

  prove starts[1..total + 1] == before[1..count + 1] + added[..total - count]
}

// What's left of these bytes without the quotes and spaces at their ends.
spec fn trimmed(text: [u8], start: Int, end: Int) -> (Int, Int) {
  decreases max(end - start, 0)

  if not (0 <= start < end <= text.size) { return (start, end) }
  if is_padding(text[start]) { return trimmed(text, start + 1, end) }
  if is_padding(text[end - 1]) { trimmed(text, start, end - 1) } else { (start, end) }
}

// Where a row's cell in this column starts and ends. Tidy rows have nothing to trim.
pub spec fn Cells.bounds(self, window: [u8], row: Int, column: Int) -> (Int, Int) {
  cell = row * @width + column
  (start, end) = (@starts.get(cell) else 0, (@starts.get(cell + 1) else 0) - 1)
  if @is_tidy { (start, end) } else { trimmed(window, start, end) }
}

pub spec fn Cells.text(self, window: [u8], row: Int, column: Int) -> [u8] {
  (start, end) = @bounds(window, row, column)
  if 0 <= start <= end <= window.size { window[start..end] } else { [] }
}
