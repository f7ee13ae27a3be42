// What each stage of the finder has done.
part of finder

// Whether a place has the cheapest rule that only its obstacle keeps its payment from, with what
// that saves. It saves 0 if no such rule is cheaper, or if it's for no obstacle.
spec fn is_best(saving: Int, rank: Int, matcher: Matcher, batch: Batch, place: Int) -> Bool {
  opaque

  require 0 <= place < place_count
  claim if place % places_per_lane >= Obstacle.all.size { result == (saving == 0) }

  obstacle = Obstacle.all.get(place % places_per_lane) else return saving == 0
  (rules, lane) = (matcher.table.rules, place / places_per_lane)
  (payment, due) = (batch.payment(lane), matcher.fees[lane])
  if saving == 0 {
    return cheaper.is_cheapest_step(rules, payment, obstacle, due, none)
  }

  0 < saving <= due
    and matcher.table.by_rank.get(rank) is some(rule)
    and cheaper.is_cheapest_step(rules, payment, obstacle, due, Match { rule, fee: due - saving })
}

// Whether a lane's two cells have its payment's leads.
spec fn has_leads(
  cells: [u32; 2 * lanes],
  lists: Shortlists,
  table: Table,
  batch: Batch,
  lane: Int,
) -> Bool {
  0 <= lane < lanes
    and lists.cells.get(cells[2 * lane]) is some(own)
    and lists.cells.get(cells[2 * lane + 1]) is some(other)
    and are_leads_of(table, batch.payment(lane), own + other)
}

spec fn marked(lead: Lead, lane: Int) -> Lead {
  opaque

  require 0 <= lane < lanes
  claim if lead % place_count < places_per_lane {
    result / place_count == lead / place_count
      and result % place_count == lane * places_per_lane + lead % place_count
  }

  lead | u32(lane * places_per_lane)
}

// Whether these are the leads of the first `count` cells, each marked with its lane.
spec fn are_gathered(
  leads: [Lead],
  lists: Shortlists,
  cells: [u32; 2 * lanes],
  count: Int,
) -> Bool {
  opaque
  0 <= count <= cells.size
    and (every at in 0..count {
      cells[at] < lists.cells.size
        and every found in lists.cells[cells[at]] { leads.has(marked(found, at / 2)) }
    })
    and every lead in leads {
      any at in 0..count {
        any found in lists.cells[cells[at]] { lead == marked(found, at / 2) }
      }
    }
}

proof fn one_more_is_gathered(
  before: [Lead],
  leads: [Lead],
  lists: Shortlists,
  cells: [u32; 2 * lanes],
  at: Int,
) {
  require 0 <= at < cells.size, cells[at] < lists.cells.size, are_gathered(before, lists, cells, at)

  spec cell = lists.cells[cells[at]]

  require leads.size == before.size + cell.size, before.is_prefix_of(leads)
  require every k, found in cell {
    leads[before.size + k] == found | u32(at / 2 * places_per_lane)
  }

  claim are_gathered(leads, lists, cells, at + 1)

  prove every k, found in cell { leads[before.size + k] == marked(found, at / 2) }
}

// Whether a place has the least fee among its leads, or saves 0 if none is below what's due.
spec fn is_least(
  saving: Int,
  rank: Int,
  matcher: Matcher,
  batch: Batch,
  place: Int,
  leads: [Lead],
) -> Bool {
  require 0 <= place < place_count

  (prices, lane) = (matcher.table.prices_by_rank, place / places_per_lane)
  fee = matcher.fees[lane] - saving
  is_real = saving == 0
    or (saving > 0
      and prices.get(rank) is some(terms)
      and fee == terms.fee(batch.amounts[lane])
      and any lead in leads { lead == rank * place_count + place })

  is_real and every lead in leads {
    if lead % place_count == place {
      prices.get(lead / place_count) is some(terms) and fee <= terms.fee(batch.amounts[lane])
    }
  }
}

proof fn least_lead_is_best(
  saving: Int,
  rank: Int,
  matcher: Matcher,
  batch: Batch,
  place: Int,
  leads: [Lead],
  lists: Shortlists,
  cells: [u32; 2 * lanes],
) {
  require 0 <= place < batch.size * places_per_lane, matcher.has_matched(batch)
  require every each in 0..batch.size { has_leads(cells, lists, matcher.table, batch, each) }
  require are_gathered(leads, lists, cells, 2 * batch.size),
    is_least(saving, rank, matcher, batch, place, leads)
  claim is_best(saving, rank, matcher, batch, place)

  (table, lane, spot) = (matcher.table, place / places_per_lane, place % places_per_lane)
  prove has_leads(cells, lists, table, batch, lane)
  own = lists.cells[cells[2 * lane]] + lists.cells[cells[2 * lane + 1]]
  lanes_have_their_own_leads(table, batch, leads, lists, cells, lane)
  unfold are_leads_of(table, batch.payment(lane), own)
  prove matcher.fees[lane] == shortlist.fee_of(
    table,
    plain.first_fit(table.rules, batch.payment(lane)),
    batch.payment(lane),
  )
  prove saving == 0 or any found in own { found == rank * place_count + spot }
  prove every found in own {
    if found % place_count == spot {
      matcher.fees[lane] - saving
        <= shortlist.fee_of(table, rule_of(table, found), batch.payment(lane))
    }
  } by {
    prove leads.has(marked(found, lane))
  }

  unfold is_best(saving, rank, matcher, batch, place)
}

// A lead has nothing where its mark goes, so marking never moves one to another lane.
proof fn lanes_have_their_own_leads(
  table: Table,
  batch: Batch,
  leads: [Lead],
  lists: Shortlists,
  cells: [u32; 2 * lanes],
  lane: Int,
) {
  require 0 <= lane < batch.size, are_gathered(leads, lists, cells, 2 * batch.size)
  require every each in 0..batch.size { has_leads(cells, lists, table, batch, each) }
  claim cells[2 * lane] < lists.cells.size and cells[2 * lane + 1] < lists.cells.size

  spec own = lists.cells[cells[2 * lane]] + lists.cells[cells[2 * lane + 1]]
  claim every found in own { leads.has(marked(found, lane)) }
  claim every lead in leads {
    if lead % place_count / places_per_lane == lane {
      any found in own { found == lead - lane * places_per_lane }
    }
  }

  prove every at in 0..2 * batch.size {
    every k, found in lists.cells[cells[at]] { found % place_count < places_per_lane }
  } by {
    (first, second) = (lists.cells[cells[at / 2 * 2]], lists.cells[cells[at / 2 * 2 + 1]])
    prove (first + second)[if at % 2 == 0 { k } else { first.size + k }] == found
  }
}

// Whether the first `count` places are, in order, just those before `end` that save something.
spec fn are_listed(
  places: [Place; place_count],
  count: Int,
  savings: [Int; place_count],
  end: Int,
) -> Bool {
  0 <= count <= end <= place_count
    and (every at in 0..count {
      places[at] < end and savings[places[at]] != 0 and (at == 0 or places[at - 1] < places[at])
    })
    and every place in 0..end {
      savings[place] == 0 or any at in 0..count { places[at] == place }
    }
}

proof fn lane_is_listed(
  before: [Place; place_count],
  places: [Place; place_count],
  count: Int,
  savings: [Int; place_count],
  first: Int,
  found: u8,
) {
  require are_listed(before, count, savings, first), first + places_per_lane <= place_count
  require every at in 0..places_per_lane { has_bit(found, at) == (savings[first + at] != 0) }
  require every at in 0..count { places[at] == before[at] }
  require every at in 0..places_per_lane { places[count + at] == first + set_bits[found][at] }
  claim are_listed(places, count + found.count_ones(), savings, first + places_per_lane)

  set_bits_are_listed(found)
}

spec fn bits_below(byte: u8, bit: Int) -> Int {
  if 0 <= bit < 8 { (byte & u8((1 << bit) - 1)).count_ones() } else { 0 }
}

proof fn set_bits_are_listed(byte: u8) {
  claim 0 <= byte.count_ones() <= 8
  claim every at in 0..8 {
    at >= byte.count_ones()
      or (has_bit(byte, set_bits[byte][at])
        and (at == 0 or set_bits[byte][at - 1] < set_bits[byte][at]))
  }

  claim every bit in 0..8 {
    at = bits_below(byte, bit)
    if has_bit(byte, bit) { 0 <= at < byte.count_ones() and set_bits[byte][at] == bit }
  }
}
