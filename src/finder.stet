// Finds the cheaper rates of a batch's payments, by pricing the rules on their shortlists.
import masks
import ./batch { Batch }
import ./cheaper { Obstacle }
import ./columns { Columns }
import ./mask { Lane, LaneCount, lanes }
import ./matcher { Matcher }
import ./rules { Match }
import ./shortlist { Lead, Shortlist, Shortlists, lead_width, rank_shift }

// Each payment has a *place* for each obstacle, and two that are unused, so that it fills a vector.
pub const places_per_lane = 8
pub const place_count = lanes * places_per_lane

pub type Place = Int where 0 <= it < place_count

// A key is a fee followed by a rank, so the least is the one to show.
const rank_bits = 32 - rank_shift

// One core's working memory, with its answers for the latest batch.
pub type Finder {
  // What each place's cheaper rule would save, and its rank. A place with no such rule saves 0.
  pub readonly savings: [Int; place_count] = [0; place_count],
  pub readonly ranks: [u32; place_count] = [0; place_count],

  leads: List<Lead> = [],
}

pub fn Finder.new() -> Finder { Finder {} }

// The cheapest rule that only this obstacle keeps the payment from, with its fee at that price.
pub fn Finder.miss(self, matcher: Matcher, lane: Lane, obstacle: Obstacle) -> Match? {
  place = lane * places_per_lane + Int(obstacle)
  if @savings[place] == 0 { return none }
  Match { rule: matcher.table.by_rank[@ranks[place]], fee: matcher.fees[lane] - @savings[place] }
}

// Visits the places of the first `size` payments that have a cheaper rule, in order.
pub inline fn Finder.each_saving(self, size: LaneCount, visit: fn(Place, Int)) {
  end = size * places_per_lane
  for word in 0..(end + 63) / 64 {
    var left = masks.bitmask_x64(at => @savings[64 * word + at] != 0)
    if end - 64 * word < 64 { left &= (u64(1) << (end - 64 * word)) - 1 }
    while left != 0 {
      place = 64 * word + masks.first_set_bit(left)
      visit(place, @savings[place])
      left = masks.clear_first_set_bit(left)
    }
  }
}

// `matcher` has just matched this batch. With no shortlists, this searches the whole table.
pub fn Finder.find_all(edit self, matcher: Matcher, batch: Columns, shortlists: Shortlists?) {
  // A cheaper rate's fee is that rule's real fee, and is less than the one that's due.
  tested claim every lane in 0..batch.size {
    every obstacle in Obstacle.all {
      if @miss(matcher, lane, obstacle) is some(miss) {
        miss.fee == matcher.table.rules[miss.rule].price.fee(batch.amounts[lane])
          and matcher.due(lane) is some(due)
          and miss.fee < due.fee
      }
    }
  }

  match shortlists {
    some(lists) => @price_leads(matcher, batch, @gather_leads(matcher, batch, lists))
    none => @search_table(matcher, batch)
  }
}

fn Finder.search_table(edit self, matcher: Matcher, batch: Columns) {
  payments = batch.payments()
  compared = Batch.new(matcher.table, payments)
  dues = List.filled_by(batch.size, lane => matcher.due(lane))
  @savings[..batch.size * places_per_lane].fill(0)
  for obstacle in Obstacle.all {
    for lane, found in cheaper.near_misses(compared, dues, obstacle) {
      miss = found else continue
      place = lane * places_per_lane + Int(obstacle)
      @savings[place] = matcher.fees[lane] - miss.fee
      @ranks[place] = matcher.table.ranks[miss.rule]
    }
  }
}

// Puts all the payments' leads in one list, so that pricing them is one long loop and not a short
// one for each payment. Returns how many there are.
simd fn Finder.gather_leads(
  edit self,
  matcher: Matcher,
  batch: Columns,
  lists: Shortlists,
) -> Size {
  (dates, amounts) = (matcher.dates.bands(), matcher.amounts.bands())
  (cards, counts) = (matcher.cards.bands(), matcher.counts.bands())
  shapes_per_band = lists.layout.cards * lists.layout.counts
  var count: Size = 0
  for lane in 0..batch.size {
    if matcher.due(lane) is none { continue }

    shape = cards[lane] * lists.layout.counts + counts[lane]
    own = lists.by_owner[matcher.owners[lane]]
    own_cell = own.period_at(amounts[lane], dates[lane]) * shapes_per_band + shape
    count = @copy_leads(own, own_cell, lane, count)
    other_cell = lists.elsewhere.period_at(amounts[lane], dates[lane]) * shapes_per_band + shape
    count = @copy_leads(lists.elsewhere, other_cell, lane, count)
  }

  count
}

// Puts a cell's leads after the first `count`, marked with their lane, and returns the new count.
inline fn Finder.copy_leads(
  edit self,
  list: Shortlist,
  cell: Int,
  lane: Lane,
  count: Size,
) -> Size {
  (start, end) = (Int(list.starts[cell]), Int(list.starts[cell + 1]))
  if @leads.size < count + end - start + lead_width {
    @leads.grow_to(2 * (count + end - start + lead_width), 0)
  }

  var done = 0
  loop {
    from = list.leads[start + done..start + done + lead_width]
    edit to = @leads[count + done..count + done + lead_width]
    var row = [u32(0); lead_width]
    for k in 0..lead_width { row[k] = from[k] | u32(lane * places_per_lane) }
    for k in 0..lead_width { to[k] = row[k] }
    done += lead_width
    if done >= end - start { return count + end - start }
  }
}

simd fn Finder.price_leads(edit self, matcher: Matcher, batch: Columns, count: Size) {
  // Until the last loop, each place has the least key so far.
  for lane in 0..batch.size {
    key = matcher.fees[lane] << rank_bits
    for k in 0..places_per_lane { @savings[lane * places_per_lane + k] = key }
  }

  prices = matcher.table.prices_by_rank[..]
  for lead in @leads[..count] {
    (rank, place) = (Int(lead >> rank_shift), Int(lead) % place_count)
    fee = prices[rank].fee(batch.amounts[place / places_per_lane])
    @savings[place] = min(@savings[place], (fee << rank_bits) | rank)
  }

  for lane in 0..batch.size {
    var keys = [0; places_per_lane]
    for k in 0..places_per_lane { keys[k] = @savings[lane * places_per_lane + k] }
    for k in 0..places_per_lane {
      @ranks[lane * places_per_lane + k] = u32(keys[k] & ((1 << rank_bits) - 1))
    }

    due = matcher.fees[lane]
    for k in 0..places_per_lane {
      @savings[lane * places_per_lane + k] = due - (keys[k] >> rank_bits)
    }
  }
}
