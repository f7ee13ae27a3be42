// One column of a batch, compared with the cuts of its condition.
//
// A statement is usually in date order, so a batch spans few of the table's dates. Only the cuts
// between a column's least and greatest values need comparing.
import ./mask { LaneCount, Mask, lanes }
import ./table { Axis, Span }

pub type Comparison {
  // The number of cuts that every payment has reached.
  reached: Size = 0,

  // All the payments, then those that are at least each of the next cuts, and last an empty mask.
  masks: List<Mask> = [mask.empty(), mask.empty()],
}
  claim @masks.size >= 2

pub fn Comparison.new() -> Comparison { Comparison {} }

// Whether this is the comparison of a column's first `size` values with these cuts.
pub spec fn Comparison.is_of(self, column: [Int], size: Int, cuts: [Int]) -> Bool {
  opaque
  column.size == lanes
    and 0 <= size <= lanes
    and @reached + @masks.size - 2 <= cuts.size
    and every lane in 0..lanes {
      @masks[0].has(lane) == (lane < size)
        and not @masks[@masks.size - 1].has(lane)
        and every cut in 0..cuts.size {
          @at_least(cut).has(lane) == (lane < size and column[lane] >= cuts[cut])
        }
    }
}

pub simd fn Comparison.compare(edit self, column: [Int], size: LaneCount, cuts: [Int]) {
  require column.size == lanes
  proved require cuts.is_sorted()
  claim @is_of(column, size, cuts)

  (least, greatest) = extremes(column, size)
  @reached = cuts.partition_point(cut => cut <= least)
  between = cuts[@reached..cuts.partition_point(cut => cut <= greatest)]
  present = mask.first_lanes(size)
  @masks.clear()
  @masks.push(present)
  if between.size > 1 and greatest - least <= u16.max_value() {
    // A vector holds four times as many of these. Only the lanes with no payment can wrap.
    var offsets = [u16(0); lanes]
    for lane in 0..lanes { offsets[lane] = u16.wrap(column[lane] -% least) }
    for at, cut in between {
      invariant are_at_least(@masks, column, size, between, at)

      offset = u16(cut - least)
      @masks.push(mask.of_lanes(lane => offsets[lane] >= offset).intersection(present))
    }
  } else {
    for at, cut in between {
      invariant are_at_least(@masks, column, size, between, at)

      @masks.push(mask.of_lanes(lane => column[lane] >= cut).intersection(present))
    }
  }

  @masks.push(mask.empty())
}

// Whether the masks have all the payments, and then those that are at least each of `count` cuts.
spec fn are_at_least(masks: [Mask], column: [Int], size: Int, cuts: [Int], count: Int) -> Bool {
  masks.size == count + 1
    and 0 <= count <= cuts.size
    and column.size == lanes
    and every at, each in masks {
      every lane in 0..lanes {
        each.has(lane) == (lane < size and (at == 0 or column[lane] >= cuts[at - 1]))
      }
    }
}

inline fn extremes(column: [Int], size: LaneCount) -> (Int, Int) {
  require column.size == lanes
  claim every lane in 0..size { result.0 <= column[lane] <= result.1 }

  var least = [column[0]; 8], greatest = [column[0]; 8]
  for row in 0..size / 8 {
    invariant every lane in 0..8 * row { least[lane % 8] <= column[lane] <= greatest[lane % 8] }

    for k in 0..8 {
      least[k] = min(least[k], column[8 * row + k])
      greatest[k] = max(greatest[k], column[8 * row + k])
    }
  }

  var low = column[0], high = column[0]
  for k in 0..8 { (low, high) = (min(low, least[k]), max(high, greatest[k])) }
  for value in column[size / 8 * 8..size] { (low, high) = (min(low, value), max(high, value)) }
  (low, high)
}

inline fn Comparison.at_least(self, cut: Size) -> Mask {
  @masks[min(max(cut + 1 - @reached, 0), @masks.size - 1)]
}

// The payments whose value is in this span.
pub inline fn Comparison.within(self, span: Span) -> Mask {
  @at_least(span.first).without(@at_least(span.end))
}

pub proof fn span_is_tested(
  comparison: Comparison,
  column: [Int],
  size: Int,
  axis: Axis,
  span: Span,
) {
  require comparison.is_of(column, size, axis.cuts)
  claim column.size == lanes and 0 <= size <= lanes
  claim if axis.covers(span) {
    every lane in 0..size {
      comparison.within(span).has(lane) == axis.has(span, column[lane])
    }
  }

  claim every lane in 0..size {
    if axis.has(span, column[lane]) { comparison.meets(span) }
  }
}

// If this is false, the span is wholly below or above the column's values.
pub inline fn Comparison.meets(self, span: Span) -> Bool {
  (span.end >= @reached) & (span.first < @reached + @masks.size - 2)
}

// For each band that has a payment, sets the item of the cut that ends it.
pub inline fn Comparison.mark_bands(self, edit seen: [Bool]) {
  for at in 0..@masks.size - 1 {
    seen[@reached + at] |= not @masks[at].without(@masks[at + 1]).is_empty()
  }
}

// Whether each payment is in this band.
pub spec fn Comparison.has_bands(self, bands: [Int]) -> Bool {
  bands.size <= lanes and every lane, band in bands {
    @reached - 1 <= band <= @reached + @masks.size - 3
      and every at, payments in @masks { payments.has(lane) == (band >= @reached + at - 1) }
  }
}

pub spec fn bands_of(axis: Axis, column: [Int], size: Int) -> [Int] {
  opaque

  claim if 0 <= size <= column.size {
    result.size == size and every lane in 0..size { result[lane] == axis.band_of(column[lane]) }
  }

  column[..size.clamp(0, column.size)].map(value => axis.band_of(value))
}

pub proof fn bands_are_found(comparison: Comparison, column: [Int], size: Int, axis: Axis) {
  require comparison.is_of(column, size, axis.cuts)
  claim column.size == lanes
    and 0 <= size <= lanes
    and comparison.has_bands(bands_of(axis, column, size))

  prove every lane in 0..size {
    every at, payments in comparison.masks {
      payments.has(lane) == (axis.band_of(column[lane]) >= comparison.reached + at - 1)
    }
  } by {
    cut = comparison.reached + at - 1
    if 0 <= cut < axis.cuts.size {
      prove comparison.at_least(cut).has(lane) == (column[lane] >= axis.cuts[cut])
    }
  }
}

// Adds each payment's band, times `weight`, to its item. A band is the position of the cut that
// starts it, and a payment below every cut has 0.
pub simd fn Comparison.add_bands(
  self,
  edit items: [u32; lanes],
  weight: u32,
  bands: ProofOnly<List<Int>>,
) {
  proved require @has_bands(bands)
  claim every lane, band in bands { items[lane] == (old items)[lane] + weight * max(band, 0) }

  @masks[0].add_to(edit items, weight * u32(max(@reached - 1, 0)))
  for at in (if @reached == 0 { 2 } else { 1 })..@masks.size - 1 {
    invariant every lane, band in bands {
      items[lane] == (old items)[lane] + weight * max(min(band, @reached + at - 2), 0)
    }

    @masks[at].add_to(edit items, weight)
  }
}
