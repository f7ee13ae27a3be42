// What each stage of the finder has done.
part of finder

// Whether a place saves nothing, or else just what the rule of this rank would.
spec fn is_priced(saving: Int, rank: Int, matcher: Matcher, batch: Columns, place: Int) -> Bool {
  require 0 <= place < place_count

  lane = place / places_per_lane
  saving == 0
    or (saving > 0
      and matcher.table.prices_by_rank.get(rank) is some(terms)
      and matcher.fees[lane] - saving == terms.fee(batch.amounts[lane]))
}
