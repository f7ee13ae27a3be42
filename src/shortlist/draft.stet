// What survey.stet and elsewhere.stet both use to turn the best bids into cells of leads.
part of shortlist

// The leads of some cells, kept in the same way, before they're joined with the others.
type Draft {
  starts: List<u32> = [0],
  leads: List<Lead> = [],
  cells: ProofOnly<List<List<Lead>>> = proof_only([]),
  open: ProofOnly<List<Lead>> = proof_only([]),  // Those of the cell that's being made.
}
  claim are_cells(@starts, @leads, @cells) and @leads[@starts[@cells.size]..] == @open

// Adds a lead for each bid to the cell that's being made.
fn Draft.add(edit self, bids: [Bid], obstacle: Obstacle) {
  claim @cells == old @cells
    and @open == old @open + bids.map(offer => lead_of(offer.rank, obstacle))

  for offer in bids { @leads.push(lead(offer, obstacle)) }

  @open = proof_only(@open + bids.map(offer => lead_of(offer.rank, obstacle)))
}

fn Draft.end_cell(edit self) {
  claim @cells == old @cells + [old @open] and @open.is_empty()

  @starts.push(u32(@leads.size))
  (@cells, @open) = (proof_only(@cells + [@open]), proof_only([]))
}

fn Draft.sizes(self) -> (Int, Int) { (@starts.size - 1, @leads.size) }

// Bids for one band of amounts, of which none always beats another.
type Front { amounts: Amounts, bids: List<Bid> = [] }

// Returns whether the bid was kept.
fn Front.add(edit self, offer: Bid) -> ignorable Bool {
  claim @amounts == old @amounts and (result or @bids == old @bids)
  claim every kept in @bids { (old @bids).has(kept) or (result and kept == offer) }
  claim every other: Bid {
    if covers(old @bids, other) or other == offer { covers(@bids, other) }
  }

  amounts = @amounts
  if @bids.any(kept => kept.always_beats(offer, amounts)) { return false }

  @bids.retain(kept => not offer.always_beats(kept, amounts))
  @bids.push(offer)
  true
}

fn lead(offer: Bid, obstacle: Obstacle) -> Lead {
  claim result == lead_of(offer.rank, obstacle) and offer.rank < 1 << (32 - rank_shift)

  (offer.rank << rank_shift) | u32(Int(obstacle))
}

fn bid_of(table: Table, rule: Size, amounts: Amounts) -> Bid {
  claim every band: Size {
    if amounts == band_amounts(table, band) { result == bid_at(table, band, rule) }
  }

  Bid.new(table.ranks[rule], table.plan.prices[rule], amounts)
}

// A range may go beyond the amounts that a payment can have.
fn amounts_in(table: Table, band: Size) -> Amounts {
  claim result == band_amounts(table, band)

  cuts = table.axis(:amount).cuts
  Amounts {
    low: cuts[band].clamp(0, money.max_centavos),
    high: (cuts[band + 1] - 1).clamp(0, money.max_centavos),
  }
}
