// Finds the cells of a batch of CSV rows, 64 bytes at a time.
//
// This takes what statements nearly always look like, and declines anything else, such as a blank
// line, a quote inside a cell or a row of the wrong width. The CSV library then has the last word.
part proofs/cells

import masks
import ./mask { LaneCount, lanes }

// A batch's rows are at the start of a *window* of this many bytes. So a position fits in a u16,
// and a vector can be loaded from any position with no check.
pub const window_bytes = (1 << 16) + 64
const most_row_bytes = (1 << 16) - 128

// Positions are stored this many at a time, which is more than 64 bytes usually have.
const usual_separators = 10

pub type Cells {
  // Whether no cell is empty, and there are no quotes, spaces or CRs to drop.
  pub readonly is_tidy: Bool = true,
  pub readonly row_count: LaneCount = 0,

  width: Size,
  starts: List<u16>,  // Where each cell starts, row by row, and then where the next row would.
}
  claim @starts.size > 0 and @starts[0] == 0

pub fn Cells.new(width: Size) -> Cells {
  Cells { width, starts: List.filled(min(lanes * width, most_row_bytes) + 128, 0) }
}

// The number of bytes in the rows that were found.
pub fn Cells.size(self) -> Size { @starts[@row_count * @width] }

// Finds as many whole rows as fit in a batch, among a window's first `size` bytes. Returns false if
// there's none, or if any of them is declined.
pub simd fn Cells.find(edit self, window: [u8], size: Size) -> Bool {
  require window.size >= window_bytes

  // The rows are all that the first bytes have, each once and in order.
  claim if result {
    @are_rows_of(window) and 0 < @size() <= size and window[@size() - 1] == '\n'
  }

  (count, line_ends) = @find_separators(window, min(size, most_row_bytes))
  @row_count = min(count / @width, lanes)

  // Every row has the right width if its last separator is a line's end, and no others are.
  for row in 1..@row_count + 1 {
    if window[@starts[row * @width] - 1] != '\n' { return false }
  }

  beyond = @starts[@row_count * @width + 1..count + 1].count(start => window[start - 1] == '\n')
  if @row_count == 0 or line_ends - beyond != @row_count { return false }

  prove beyond == line_ends_in(window, @starts[@row_count * @width + 1..count + 1])
  proof no_other_line_ends(window, @starts, @width, @row_count)
  @is_tidy or @is_well_formed(window)
}

// Finds the LFs, and the commas outside quotes. Returns their number, and how many were LFs.
inline fn Cells.find_separators(edit self, window: [u8], size: Size) -> (Size, Size) {
  require window.size >= window_bytes, size <= most_row_bytes
  claim any end in 0..=size {
    are_starts(window, @starts, result.0, end) and (not @is_tidy or is_plain(window, end))
  }

  claim result.0 < @starts.size and result.1 == line_ends_in(window, @starts[1..result.0 + 1])

  wanted = lanes * @width
  edit starts = @starts[..]
  var at: Size = 0, count: Size = 0, line_ends: Size = 0
  var untidy = u64(0), after_separator = u64(1), in_quotes = u64(0)
  while at < size and count < wanted {
    // Every separator so far has been stored, and nothing else has.
    invariant are_starts(window, starts, count, min(at, size))
    invariant untidy != 0 or is_plain(window, min(at, size))
    invariant at >= size or in_quotes == if is_quoted(window, at - 1) { u64.max_value() } else { 0 }

    present = if size - at >= 64 { u64.max_value() } else { (u64(1) << (size - at)) - 1 }
    breaks = masks.bitmask_x64(k => window[at + k] == '\n')
    var found = (masks.bitmask_x64(k => window[at + k] == ',') | breaks) & present

    // As a signed byte, one that isn't ASCII is below the quote too.
    unusual = masks.bitmask_x64(k => i8.wrap(window[at + k]) <= 0x22) & ~breaks
    untidy |= (unusual & present) | (found & ((found <<% 1) | after_separator))
    after_separator = found >> 63
    spec end = min(at + 64, size)

    if untidy != 0 {
      quoted = quoted_bytes(window, at, in_quotes)
      found &= ~quoted | breaks
      in_quotes = 0 -% (quoted >> 63)
    } else {
      prove every k in at..end { window[k] > '"' or window[k] == '\n' }

      prove every k in at - 1..end { not is_quoted(window, k) }
    }

    prove every k in 0..64 {
      has_bit(found, k) == (at + k < size and is_separator(window, at + k))
    }

    spec before = starts
    line_ends += (found & breaks).count_ones()
    store_starts(found, at + 1, edit starts[count + 1..count + 65], proof_only(breaks))
    proof block_is_stored(window, before, starts, count, at, end, found, breaks)
    count += found.count_ones()
    at += 64
  }

  @is_tidy = untidy == 0
  (count, line_ends)
}

// What's stored after the last set bit's position means nothing.
inline fn store_starts(separators: u64, offset: Size, edit starts: [u16], marked: ProofOnly<u64>) {
  require starts.size == 64
  proved require offset <= most_row_bytes
  claim are_set_bits(starts, offset, separators, separators.count_ones(), 0, marked)

  var left = separators
  for k in 0..usual_separators {
    invariant are_set_bits(
      starts,
      offset,
      separators,
      min(k, separators.count_ones()),
      left,
      marked,
    )

    proof first_bit_is_counted(left, marked)
    starts[k] = u16.wrap(offset + left.trailing_zeros())
    left = masks.clear_first_set_bit(left)
  }

  for k in usual_separators..separators.count_ones() {
    invariant are_set_bits(
      starts,
      offset,
      separators,
      min(k, separators.count_ones()),
      left,
      marked,
    )

    proof first_bit_is_counted(left, marked)
    starts[k] = u16.wrap(offset + left.trailing_zeros())
    left = masks.clear_first_set_bit(left)
  }
}

// Where the first CR or LF is that a cell would hold.
pub simd fn first_quoted_line_break(text: [u8]) -> Size? {
  claim if result is some(at) { is_quoted_line_break(text, at) }
  claim every at in 0..(result else text.size) { not is_quoted_line_break(text, at) }

  // This skips 64 bytes at a time, and the last few are then searched one by one.
  var skipped: Size = 0, in_quotes = u64(0)
  while skipped + 64 <= text.size {
    quoted = quoted_bytes(text, skipped, in_quotes)
    breaks = masks.bitmask_x64(k => (text[skipped + k] == '\n') | (text[skipped + k] == '\r'))
    if quoted & breaks != 0 { break }
    (skipped, in_quotes) = (skipped + 64, 0 -% (quoted >> 63))
  }

  var is_inside = in_quotes != 0
  for at in skipped..text.size {
    invariant is_inside == is_quoted(text, at - 1)

    if text[at] == '"' { is_inside = not is_inside }
    if is_inside and text[at] is '\r' | '\n' { return at }
  }

  none
}

// A bit for each of 64 bytes that's inside quotes. `in_quotes` is all 1s if they start inside some.
inline fn quoted_bytes(window: [u8], at: Size, in_quotes: u64) -> u64 {
  require at + 64 <= window.size
  proved require in_quotes == if is_quoted(window, at - 1) { u64.max_value() } else { 0 }
  claim every k in 0..64 { has_bit(result, k) == is_quoted(window, at + k) }

  quotes = masks.bitmask_x64(k => window[at + k] == '"')
  parity = running_parity(quotes)

  parity ^ in_quotes
}

// Sets each bit that has an odd number of set bits at or below it.
inline fn running_parity(bits: u64) -> u64 {
  claim every k in 0..64 {
    has_bit(result, k) == (has_bit(result, k - 1) != has_bit(bits, k))
  }

  var parity = bits
  for step in 0..6 { parity ^= parity <<% (1 << step) }
  parity
}

// Whether the rows are UTF-8, each CR ends a row, and each quote is one of a pair around a cell.
simd fn Cells.is_well_formed(self, window: [u8]) -> Bool {
  require window.size >= window_bytes

  text = window[..@size()]
  var returns = text.count(byte => byte == '\r'), quotes = text.count(byte => byte == '"')
  for row in 1..@row_count + 1 { returns -= Int(window[@starts[row * @width] - 2] == '\r') }
  if quotes > 0 {
    for cell in 0..@row_count * @width {
      (start, end) = (@starts[cell], @starts[cell + 1] - 1)
      if window[start] != '"' { continue }

      last = end - 1 - u16(Int(window[end - 1] == '\r'))
      if last == start or window[last] != '"' { return false }
      quotes -= 2
    }
  }

  returns == 0 and quotes == 0 and text.utf8() is not none
}

// Passes on where each row's cell in this column starts and ends, without its quotes or spaces.
pub inline fn Cells.each_in(self, window: [u8], column: Size, visit: fn(Int, u16, u16)) {
  require window.size >= window_bytes

  // A row that was found is shorter than a window, so its width fits.
  (starts, width) = (@starts[column..], u16(@width))
  if @is_tidy {
    for lane in 0..@row_count {
      end = starts[lane * width + 1] - 1
      visit(lane, starts[lane * width], end)
    }
  } else {
    for lane in 0..@row_count {
      var end = starts[lane * width + 1] - 1, start = starts[lane * width]
      while start < end {
        invariant trimmed(window, start, end)
          == trimmed(window, starts[lane * width], starts[lane * width + 1] - 1)

        if is_padding(window[start]) {
          start += 1
        } else if is_padding(window[end - 1]) {
          end -= 1
        } else {
          break
        }
      }

      visit(lane, start, end)
    }
  }
}

inline fn is_padding(byte: u8) -> Bool { byte <= '"' and byte is '"' | ' ' | '\t' | 0x0c | '\r' }
