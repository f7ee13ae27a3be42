// Finds the cheaper rates of a batch's payments, by pricing the rules on their shortlists. If
// the table has none, it falls back on the whole-table search in cheaper.stet.
part proofs/finder

import ./batch { Batch }
import ./cheaper { Obstacle }
import ./compared_batch { ComparedBatch }
import ./comparison { bands_of }
import ./kind { Kind }
import ./mask { Lane, LaneCount, lanes }
import ./matcher { Matcher }
import ./plain
import ./rules { Match }
import ./shortlist { Lead, Shortlists, are_leads_of, lead_width, rank_shift, rule_of }
import ./table { Table, shared }

// Each payment has a *place* for each obstacle, and two that are unused, so that it fills a vector.
pub const places_per_lane = 8
pub const place_count = lanes * places_per_lane

pub type Place = u16 where it < place_count

pub inline fn place_of(lane: Lane, obstacle: Obstacle) -> Place {
  u16(lane * places_per_lane + Int(obstacle))
}

pub inline fn lane_of(place: Place) -> Lane { place / places_per_lane }

// The place mustn't be one of the unused ones.
pub inline fn obstacle_of(place: Place) -> Obstacle { Obstacle.all[place % places_per_lane] }

// A key is a fee followed by a rank, so the least is the one to show.
const rank_bits = 32 - rank_shift
const rank_count = 1 << rank_bits

// One core's working memory, with its answers for the latest batch.
pub type Finder {
  // What each place's cheaper rule would save, and its rank. A place with no such rule saves 0.
  pub readonly savings: [Int; place_count] = [0; place_count],
  pub readonly ranks: [u32; place_count] = [0; place_count],

  leads: List<Lead> = [],
}

pub fn Finder.new() -> Finder { Finder {} }

// The cheapest rule that only this obstacle keeps the payment from, with its fee at that price.
pub fn Finder.miss(self, matcher: Matcher, lane: Lane, obstacle: Obstacle) -> Match? {
  place = place_of(lane, obstacle)
  if @savings[place] == 0 { return none }
  Match { rule: matcher.table.by_rank[@ranks[place]], fee: matcher.fees[lane] - @savings[place] }
}

// Lists in order the places of the first `size` payments that have a cheaper rule, and returns how
// many there are.
pub simd fn Finder.list_places(self, size: LaneCount, edit places: [Place; place_count]) -> Size {
  claim are_listed(places, result, @savings, size * places_per_lane)

  var count: Size = 0
  for lane in 0..size {
    first = lane * places_per_lane
    var found = u8(0)
    for at in 0..places_per_lane {
      found |= if @savings[first + at] != 0 { u8(1) << at } else { 0 }
    }

    spec before = places
    edit next = places[count..count + places_per_lane]
    for at in 0..places_per_lane { next[at] = u16(first) + set_bits[found][at] }
    proof lane_is_listed(before, places, count, @savings, first, found)
    count += found.count_ones()
  }

  count
}

// For each byte, the positions of its set bits, and then 0s.
type BitPosition = u16 where it < 8
const set_bits = list_set_bits()

fn list_set_bits() -> [[BitPosition; 8]; 256] {
  var all: [[BitPosition; 8]; 256] = [[0; 8]; 256]
  for byte, edit positions in all {
    for bit in 0..8 {
      if (byte >> bit) & 1 == 1 { positions[(byte % (1 << bit)).count_ones()] = u16(bit) }
    }
  }

  all
}

// With no shortlists, this searches the whole table.
pub fn Finder.find_all(edit self, matcher: Matcher, batch: Batch, shortlists: Shortlists?) {
  proved require matcher.has_matched(batch)
  proved require shortlists is not some(lists) or lists.is_for(matcher.table)

  // A cheaper rate has its rule's real fee, which is less than the one that's due. Changing just
  // that one thing would get the rule, and no other such rule costs less. There's none only if no
  // such rule is cheaper than what's due.
  claim every lane in 0..batch.size {
    every obstacle in Obstacle.all {
      @miss(matcher, lane, obstacle) returns _
        and cheaper.is_cheapest_step(
          matcher.table.rules,
          batch.payment(lane),
          obstacle,
          matcher.due(lane)?.fee else 0,
          @miss(matcher, lane, obstacle),
        )
    }
  }

  // The commands count and list all the places, so the unused ones have to save nothing.
  claim every place in 0..batch.size * places_per_lane {
    if place % places_per_lane >= Obstacle.all.size { @savings[place] == 0 }
  }

  match shortlists {
    some(lists) => @search_shortlists(matcher, batch, lists)
    none => @search_table(matcher, batch)
  }

  prove every lane in 0..batch.size {
    every obstacle in Obstacle.all {
      @miss(matcher, lane, obstacle) returns _
        and cheaper.is_cheapest_step(
          matcher.table.rules,
          batch.payment(lane),
          obstacle,
          matcher.fees[lane],
          @miss(matcher, lane, obstacle),
        )
    }
  } by {
    place = place_of(lane, obstacle)
    unfold is_best(@savings[place], @ranks[place], matcher, batch, place)
  }
}

fn Finder.search_table(edit self, matcher: Matcher, batch: Batch) {
  proved require matcher.has_matched(batch)
  claim every place in 0..batch.size * places_per_lane {
    is_best(@savings[place], @ranks[place], matcher, batch, place)
  }

  payments = batch.payments()
  compared = ComparedBatch.new(matcher.table, payments)
  dues = List.filled_by(batch.size, lane => matcher.due(lane))
  @savings[..batch.size * places_per_lane].fill(0)
  for done, obstacle in Obstacle.all {
    for lane, found in cheaper.near_misses(compared, dues, obstacle) {
      invariant every place in 0..batch.size * places_per_lane {
        if place % places_per_lane < done + Int(place / places_per_lane < lane) {
          is_best(@savings[place], @ranks[place], matcher, batch, place)
        } else {
          @savings[place] == 0
        }
      }

      place = place_of(lane, obstacle)
      if found is some(miss) {
        @savings[place] = matcher.fees[lane] - miss.fee
        @ranks[place] = matcher.table.ranks[miss.rule]
      }
    }
  }
}

fn Finder.search_shortlists(edit self, matcher: Matcher, batch: Batch, lists: Shortlists) {
  proved require matcher.has_matched(batch) and lists.is_for(matcher.table)
  claim every place in 0..batch.size * places_per_lane {
    is_best(@savings[place], @ranks[place], matcher, batch, place)
  }

  cells = cells_of(matcher, batch, lists)
  count = @gather_leads(cells, batch.size, lists)
  @price_leads(matcher, batch, count)
  prove every place in 0..batch.size * places_per_lane {
    is_best(@savings[place], @ranks[place], matcher, batch, place)
  } by {
    least_lead_is_best(
      @savings[place],
      @ranks[place],
      matcher,
      batch,
      place,
      @leads[..count],
      lists,
      cells,
    )
  }
}

// Returns two cells for each payment: its own, and the one for other merchants.
fn cells_of(matcher: Matcher, batch: Batch, lists: Shortlists) -> [u32; 2 * lanes] {
  proved require matcher.has_matched(batch) and lists.is_for(matcher.table)
  claim every lane in 0..batch.size { has_leads(result, lists, matcher.table, batch, lane) }

  table = matcher.table
  proof {
    comparison.bands_are_found(matcher.dates, batch.days, batch.size, table.axis(:date))
  }

  var dates = [u32(0); lanes], shapes = [u32(0); lanes], cells = [u32(0); 2 * lanes]
  matcher.dates.add_bands(
    edit dates,
    u32(table.rules_by_owner.size),
    proof_only(bands_of(table.axis(:date), batch.days, batch.size)),
  )
  matcher.amounts.add_bands(
    edit shapes,
    u32(lists.layout.shape(1, 0, 0)),
    proof_only(bands_of(table.axis(:amount), batch.amounts, batch.size)),
  )
  matcher.cards.add_bands(
    edit shapes,
    u32(lists.layout.shape(0, 1, 0)),
    proof_only(bands_of(table.axis(:card), batch.cards, batch.size)),
  )
  matcher.counts.add_bands(
    edit shapes,
    u32(lists.layout.shape(0, 0, 1)),
    proof_only(bands_of(table.axis(:installments), batch.counts, batch.size)),
  )
  for lane in 0..batch.size {
    invariant every at in 2 * lane..2 * lanes { cells[at] == 0 }

    spec payment = batch.payment(lane)
    if matcher.due(lane) is none {
      prove are_leads_of(table, payment, lists.cells[0] + lists.cells[0]) by {
        unfold are_leads_of(table, payment, lists.cells[0] + lists.cells[0])
      }

      continue
    }

    spec here = Kind.of(table, payment)
    proof {
      kind.payment_is_like_its_kind(table, payment)
      shortlist.matched_kind_is_in_the_table(table, here)
      unfold lists.is_for(table)
    }

    prove dates[lane] == here.date * table.rules_by_owner.size
      and matcher.owners[lane] == here.merchant + 1
    prove shapes[lane] == lists.layout.shape_for(here)
    cells[2 * lane] = lists.first_cells[Int(dates[lane]) + matcher.owners[lane]] + shapes[lane]
    cells[2 * lane + 1] = lists.first_cells[dates[lane] + shared] + shapes[lane]
    prove cells[2 * lane] == lists.cell_of(table, here, here.merchant + 1)
      and cells[2 * lane + 1] == lists.cell_of(table, here, shared)
    proof shortlist.cells_have_the_leads(
      table,
      payment,
      lists.cells[cells[2 * lane]],
      lists.cells[cells[2 * lane + 1]],
    )
    lists.starts.prefetch(cells[2 * lane])
  }

  cells
}

// Puts all the payments' leads in one list, marked with their lanes, so that pricing them is one
// long loop and not a short one for each payment. Returns how many there are.
simd fn Finder.gather_leads(
  edit self,
  cells: [u32; 2 * lanes],
  size: LaneCount,
  lists: Shortlists,
) -> Size {
  claim result <= @leads.size and are_gathered(@leads[..result], lists, cells, 2 * size)

  var starts = [u32(0); 2 * lanes], sizes = [u32(0); 2 * lanes], total = 0
  for at in 0..2 * size {
    invariant every done in 0..at {
      cells[done] < lists.cells.size
        and starts[done] == lists.starts[cells[done]]
        and sizes[done] == lists.cells[cells[done]].size
    }

    end = lists.starts[Int(cells[at]) + 1]
    starts[at] = lists.starts[cells[at]]
    sizes[at] = end - starts[at]
    total += sizes[at]
    lists.leads.prefetch(starts[at])
  }

  @leads.grow_to(total + lead_width, 0)
  edit gathered = @leads[..]
  var count = 0
  for at in 0..2 * size {
    spec before = gathered[..count]
    copy_cell(
      lists.leads,
      starts[at],
      sizes[at],
      u32(at / 2 * places_per_lane),
      edit gathered,
      count,
    )
    count += sizes[at]
    proof one_more_is_gathered(before, gathered[..count], lists, cells, at)
  }

  count
}

// What's copied after the last lead means nothing.
inline fn copy_cell(
  source: [Lead],
  from: Size,
  size: Size,
  mark: u32,
  edit target: [Lead],
  to: Size,
) {
  claim from + size <= source.size
    and to + size <= target.size
    and target[..to] == (old target)[..to]
  claim every k in 0..size { target[to + k] == source[from + k] | mark }

  copy_leads(source, from, mark, edit target, to)
  var done: Size = lead_width
  while done < size {
    invariant every k in 0..done { target[to + k] == source[from + k] | mark }

    copy_leads(source, from + done, mark, edit target, to + done)
    done += lead_width
  }
}

inline fn copy_leads(source: [Lead], from: Int, mark: u32, edit target: [Lead], to: Int) {
  claim 0 <= from <= source.size - lead_width and 0 <= to <= target.size - lead_width
  claim every at, lead in target {
    lead
      == if to <= at < to + lead_width { source[from + at - to] | mark } else { (old target)[at] }
  }

  leads = source[from..from + lead_width]
  edit marked = target[to..to + lead_width]
  for k in 0..lead_width { marked[k] = leads[k] | mark }
}

simd fn Finder.price_leads(edit self, matcher: Matcher, batch: Batch, count: Size) {
  claim count <= @leads.size and every place in 0..batch.size * places_per_lane {
    is_least(@savings[place], @ranks[place], matcher, batch, place, @leads[..count])
  }

  // Until the last loop, each place has the least key so far.
  for lane in 0..batch.size {
    invariant every place in 0..lane * places_per_lane {
      @savings[place] == matcher.fees[place / places_per_lane] * rank_count
    }

    key = matcher.fees[lane] << rank_bits
    for k in 0..places_per_lane { @savings[lane * places_per_lane + k] = key }
  }

  prices = matcher.table.prices_by_rank[..]
  for done, lead in @leads[..count] {
    invariant every place in 0..batch.size * places_per_lane {
      key = @savings[place]
      due = matcher.fees[place / places_per_lane]
      0 <= key <= due * rank_count
        and is_least(
          due - key / rank_count,
          key % rank_count,
          matcher,
          batch,
          place,
          @leads[..done],
        )
    }

    (rank, place) = (Int(lead >> rank_shift), Int(lead) % place_count)
    fee = prices[rank].fee(batch.amounts[place / places_per_lane])
    prove (fee << rank_bits) | rank == fee * rank_count + rank
    @savings[place] = min(@savings[place], (fee << rank_bits) | rank)
  }

  spec least = @savings
  for lane in 0..batch.size {
    invariant every place in 0..batch.size * places_per_lane {
      if place < lane * places_per_lane {
        @ranks[place] == least[place] % rank_count
          and @savings[place] == matcher.fees[place / places_per_lane] - least[place] / rank_count
      } else {
        @savings[place] == least[place]
      }
    }

    var keys = [0; places_per_lane]
    for k in 0..places_per_lane { keys[k] = @savings[lane * places_per_lane + k] }
    for k in 0..places_per_lane {
      @ranks[lane * places_per_lane + k] = u32(keys[k] & (rank_count - 1))
    }

    due = matcher.fees[lane]
    for k in 0..places_per_lane {
      @savings[lane * places_per_lane + k] = due - (keys[k] >> rank_bits)
    }
  }
}
