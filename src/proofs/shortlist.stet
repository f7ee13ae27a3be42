// What a cell's leads have to be, for the cheapest of them to be the cheapest of all.
part of shortlist

// Whether each cell's leads are from its start to the next one's.
spec fn are_cells(starts: [u32], leads: [Lead], cells: [List<Lead>]) -> Bool {
  starts.size == cells.size + 1 and starts[cells.size] <= leads.size and every at, cell in cells {
    starts[at] <= starts[at + 1] <= leads.size and leads[starts[at]..starts[at + 1]] == cell
  }
}

spec fn lead_of(rank: u32, obstacle: Obstacle) -> Lead {
  u32(rank % (1 << (32 - rank_shift)) * (1 << rank_shift) + Int(obstacle))
}

// The number of rules stands for a lead that has none.
pub spec fn rule_of(table: Table, found: Lead) -> Int {
  table.by_rank.get(found / (1 << rank_shift)) else table.rules.size
}

pub spec fn is_for_obstacle(found: Lead, obstacle: Obstacle) -> Bool {
  found % (1 << rank_shift) == Int(obstacle)
}

spec fn band_amounts(table: Table, band: Int) -> Amounts {
  opaque
  cuts = table.axis(:amount).cuts
  if band < 0 or band + 1 >= cuts.size { return Amounts { low: 0, high: 0 } }
  Amounts {
    low: cuts[band].clamp(0, money.max_centavos),
    high: (cuts[band + 1] - 1).clamp(0, money.max_centavos),
  }
}

// A rule's bid in a band of amounts.
spec fn bid_at(table: Table, band: Int, rule: Int) -> Bid {
  opaque

  claim if 0 <= rule < table.rules.size { table.by_rank.get(result.rank) == rule }

  if rule < 0 or rule >= table.rules.size { return Bid { rank: 0, rate: 0, least: 0, most: 0 } }
  Bid.of(table.ranks[rule], table.rules[rule].price, band_amounts(table, band))
}

spec fn due_bid(table: Table, kind: Kind) -> Bid { bid_at(table, kind.amount, kind.winner(table)) }

// Whether one of the bids is never dearer than the other.
spec fn covers(bids: [Bid], other: Bid) -> Bool {
  any kept in bids { kept.is_never_dearer(other) }
}

// Whether a rule is never cheaper than the one that's due, or than one of these bids.
spec fn is_settled(table: Table, kind: Kind, bids: [Bid], rule: Int) -> Bool {
  offer = bid_at(table, kind.amount, rule)
  due_bid(table, kind).is_never_dearer(offer) or covers(bids, offer)
}

// Whether this is the bid of a rule that's one step away. The rule that's due is allowed too, since
// it saves nothing and so is never shown.
spec fn is_offer(table: Table, kind: Kind, obstacle: Obstacle, rule: Int, offer: Bid) -> Bool {
  0 <= rule < table.rules.size
    and offer == bid_at(table, kind.amount, rule)
    and (kind.is_step(table, obstacle, rule) or rule == kind.winner(table))
}

spec fn are_offers(table: Table, kind: Kind, obstacle: Obstacle, bids: [Bid]) -> Bool {
  every offer in bids {
    table.by_rank.get(offer.rank) is some(rule) and is_offer(table, kind, obstacle, rule, offer)
  }
}

// Whether each lead's rule is one step away by the lead's obstacle, or is the one that's due.
pub spec fn are_true(table: Table, kind: Kind, leads: [Lead]) -> Bool {
  every found in leads { is_true(table, kind, found) }
}

pub spec fn is_true(table: Table, kind: Kind, found: Lead) -> Bool {
  rule = rule_of(table, found)
  obstacle = Obstacle.all.get(found % (1 << rank_shift)) else return false
  rule < table.rules.size and (kind.is_step(table, obstacle, rule) or rule == kind.winner(table))
}

// Whether no rule that's one step away by this obstacle is ever cheaper than both the rule that's
// due and all of the obstacle's leads.
pub spec fn leave_none_out(table: Table, kind: Kind, obstacle: Obstacle, leads: [Lead]) -> Bool {
  opaque
  every rule in 0..table.rules.size {
    offer = bid_at(table, kind.amount, rule)
    if kind.is_step(table, obstacle, rule) and not due_bid(table, kind).is_never_dearer(offer) {
      any found in leads {
        is_for_obstacle(found, obstacle)
          and bid_at(table, kind.amount, rule_of(table, found)).is_never_dearer(offer)
      }
    }
  }
}

spec fn are_at_home(leads: [Lead]) -> Bool {
  every found in leads { not is_for_obstacle(found, :merchant) }
}

// Whether these are the kind's leads at its own merchant. A kind with no rule needs none.
pub spec fn is_own_cell(table: Table, kind: Kind, leads: [Lead]) -> Bool {
  opaque
  kind.winner(table) == table.rules.size
    or (are_true(table, kind, leads) and are_at_home(leads) and every obstacle: Obstacle {
      obstacle == :merchant or leave_none_out(table, kind, obstacle, leads)
    })
}

// Adding one obstacle's bids to a cell settles that obstacle, and spoils no other.
proof fn bids_make_leads(
  table: Table,
  kind: Kind,
  obstacle: Obstacle,
  bids: [Bid],
  earlier: [Lead],
) {
  require table.rules.size < 1 << (32 - rank_shift)
  require are_offers(table, kind, obstacle, bids), are_true(table, kind, earlier)
  require every rule in 0..table.rules.size {
    if kind.is_step(table, obstacle, rule) { is_settled(table, kind, bids, rule) }
  }

  spec leads = earlier + bids.map(offer => lead_of(offer.rank, obstacle))
  claim are_true(table, kind, leads) and leave_none_out(table, kind, obstacle, leads)
  claim if are_at_home(earlier) and obstacle != :merchant { are_at_home(leads) }
  claim every other: Obstacle {
    if leave_none_out(table, kind, other, earlier) { leave_none_out(table, kind, other, leads) }
  }

  prove every at, offer in bids {
    found = leads[earlier.size + at]
    is_for_obstacle(found, obstacle)
      and is_offer(table, kind, obstacle, rule_of(table, found), offer)
      and is_true(table, kind, found)
  }
}

// Whether these are the bids of the local rules, and then one that's dearer than any.
spec fn are_bids(bids: [Bid], table: Table, rules: [Size], band: Int) -> Bool {
  bids.size == rules.size + 1
    and bids[rules.size].least == money.max_centavos
    and every local, rule in rules { bids[local] == bid_at(table, band, rule) }
}

// Whether these are the local rules that win the first `count` cells.
spec fn are_winners(winners: [u32], kinds: Grid, table: Table, owner: Int, count: Int) -> Bool {
  winners.size == count and every cell: GridCell {
    if kinds.has(cell) and 0 <= kinds.index(cell) < count {
      local = winners[kinds.index(cell)]
      local <= kinds.rules.size
        and (kinds.rules.get(local) else table.rules.size) == kinds.kind(owner, cell).winner(table)
    }
  }
}

spec fn layout_of(table: Table) -> Layout {
  Layout {
    amounts: max(table.axis(:amount).cuts.size - 1, 0),
    cards: max(table.axis(:card).cuts.size - 1, 0),
    counts: max(table.axis(:installments).cuts.size - 1, 0),
  }
}

// Whether a grid with these eras has the kind's leads.
spec fn has_cell(cuts: [Size], cells: [List<Lead>], table: Table, kind: Kind) -> Bool {
  (layout, era) = (layout_of(table), grid.era_of(cuts, kind.date))
  layout.has(kind)
    and 0 <= era < cuts.size - 1
    and cells.get(layout.index(cuts.size - 1, kind.amount, era, kind.card, kind.count))
      is some(leads)
    and is_own_cell(table, kind, leads)
}

// Whether it has those of each of this owner's kinds that has a rule.
spec fn has_cells(cuts: [Size], cells: [List<Lead>], table: Table, owner: Int) -> Bool {
  opaque
  is_rising(cuts) and every each: Kind {
    if each.merchant + 1 == owner and each.winner(table) < table.rules.size {
      has_cell(cuts, cells, table, each)
    }
  }
}

proof fn kind_is_in_its_cell(kinds: Grid, table: Table, cells: [List<Lead>], kind: Kind) {
  require kinds.is_for(table, kind.merchant + 1), kind.winner(table) < table.rules.size
  require every cell: GridCell {
    if kinds.has(cell) and kinds.index(cell) < kinds.layout.cell_count(kinds.era_count()) {
      cells.get(kinds.index(cell)) is some(leads)
        and is_own_cell(table, kinds.kind(kind.merchant + 1, cell), leads)
    }
  }

  claim has_cell(kinds.era_cuts, cells, table, kind)

  grid.matched_kind_has_a_cell(kinds, table, kind)
  era = grid.era_of(kinds.era_cuts, kind.date)
  cell = GridCell { amount: kind.amount, era, card: kind.card, count: kind.count }
  grid.cell_has_its_own_index(kinds, cell)
  start = kind.moved(:date, kinds.era_cuts[era])
  grid.era_is_like_its_start(kinds, table, kind, era)
  prove every obstacle: Obstacle {
    every rule in 0..table.rules.size {
      obstacle == :merchant
        or kind.is_step(table, obstacle, rule) == start.is_step(table, obstacle, rule)
    }
  } by {
    grid.era_has_the_same_steps(kinds, table, kind, era, obstacle, rule)
  }

  like_kinds_share_a_cell(table, start, kind, cells[kinds.index(cell)])
}

proof fn like_kinds_share_a_cell(table: Table, kind: Kind, other: Kind, leads: [Lead]) {
  require is_own_cell(table, kind, leads),
    kind.amount == other.amount,
    kind.winner(table) == other.winner(table)
  require every obstacle: Obstacle {
    every rule in 0..table.rules.size {
      obstacle == :merchant
        or kind.is_step(table, obstacle, rule) == other.is_step(table, obstacle, rule)
    }
  }

  claim is_own_cell(table, other, leads)

  prove every obstacle: Obstacle {
    obstacle == :merchant
      or leave_none_out(table, kind, obstacle, leads)
        == leave_none_out(table, other, obstacle, leads)
  }
}

spec fn is_owned(table: Table, rule: Int) -> Bool {
  0 <= rule < table.rules.size and table.axis(:merchant).owner(rule) != shared
}

spec fn at_merchant_of(table: Table, kind: Kind, rule: Int) -> Kind {
  kind.moved(:merchant, table.axis(:merchant).owner(rule) - 1)
}

// Whether the win is for this kind's shape and date.
spec fn Win.has(self, table: Table, kind: Kind) -> Bool {
  layout_of(table).has(kind)
    and layout_of(table).shape_for(kind) == @shape
    and @first <= kind.date < @end
}

// Whether each such kind really gets the win's rule, at that rule's merchant.
spec fn Win.is_true(self, table: Table) -> Bool {
  opaque

  claim if result { @first < @end and is_owned(table, @rule) }

  @first < @end and is_owned(table, @rule) and every each: Kind {
    if @has(table, each) { at_merchant_of(table, each, @rule).winner(table) == @rule }
  }
}

spec fn Win.is_for(self, kinds: Grid, cell: GridCell, rule: Int) -> Bool {
  @rule == rule
    and @shape == kinds.layout.shape_of(cell.amount, cell.card, cell.count)
    and kinds.era_cuts.get(cell.era) == Size(@first)
    and kinds.era_cuts.get(cell.era + 1) == Size(@end)
}

spec fn has_win(wins: [Win], table: Table, kind: Kind, rule: Int) -> Bool {
  any win in wins { win.rule == rule and win.has(table, kind) }
}

// Whether these say just where this owner's own rules apply.
spec fn are_wins(wins: [Win], table: Table, owner: Int) -> Bool {
  (every win in wins { win.is_true(table) }) and every each: Kind {
    if each.merchant + 1 == owner and is_owned(table, each.winner(table)) {
      has_win(wins, table, each, each.winner(table))
    }
  }
}

proof fn cell_is_won(kinds: Grid, table: Table, owner: Int, cell: GridCell, win: Win) {
  require kinds.is_for(table, owner), kinds.has(cell), is_owned(table, win.rule)
  require win.is_for(kinds, cell, kinds.kind(owner, cell).winner(table))
  claim win.is_true(table)

  start = kinds.kind(owner, cell)
  grid.kind_has_its_own_shape(kinds.layout, start)
  prove every each: Kind {
    if win.has(table, each) {
      at_merchant_of(table, each, win.rule).winner(table) == win.rule
    }
  } by {
    there = at_merchant_of(table, each, win.rule)
    grid.era_is_like_its_start(kinds, table, there, cell.era)
  }
}

proof fn kind_is_won(kinds: Grid, table: Table, wins: [Win], kind: Kind) {
  require kinds.is_for(table, kind.merchant + 1), is_owned(table, kind.winner(table))
  require every cell: GridCell {
    rule = kinds.kind(kind.merchant + 1, cell).winner(table)
    if kinds.has(cell)
        and kinds.index(cell) < kinds.layout.cell_count(kinds.era_count())
        and is_owned(table, rule) {
      any win in wins { win.is_for(kinds, cell, rule) }
    }
  }

  claim has_win(wins, table, kind, kind.winner(table))

  grid.matched_kind_has_a_cell(kinds, table, kind)
  era = grid.era_of(kinds.era_cuts, kind.date)
  cell = GridCell { amount: kind.amount, era, card: kind.card, count: kind.count }
  grid.cell_has_its_own_index(kinds, cell)
  grid.era_is_like_its_start(kinds, table, kind, era)
}

spec fn are_by_shape(by_shape: [List<Win>], table: Table) -> Bool {
  every shape, wins in by_shape {
    every win in wins { win.shape == shape and win.is_true(table) }
  }
}

spec fn are_filed(wins: [Win], by_shape: [List<Win>]) -> Bool {
  every win in wins { win.shape < by_shape.size and by_shape[win.shape].has(win) }
}

// Whether a sweep that has come to this date has each win with its bid, unless it has ended. Those
// that are waiting haven't started, and the next to start is last.
spec fn is_swept(
  table: Table,
  wins: [Win],
  band: Int,
  date: Int,
  waiting: [(Win, Bid)],
  running: [(Win, Bid)],
) -> Bool {
  (every entry in waiting {
    wins.has(entry.0)
      and entry.1 == bid_at(table, band, entry.0.rule)
      and date <= entry.0.first < entry.0.end
  })
    and (every entry in running {
      wins.has(entry.0) and entry.1 == bid_at(table, band, entry.0.rule) and entry.0.first <= date
    })
    and (every later in 0..waiting.size {
      every earlier in 0..later { waiting[earlier].0.first >= waiting[later].0.first }
    })
    and every win in wins {
      entry = (win, bid_at(table, band, win.rule))
      win.end <= date or waiting.has(entry) or running.has(entry)
    }
}

// Whether each bid is of a running win that lasts until `end`.
spec fn is_front_of(bids: [Bid], running: [(Win, Bid)], end: Int) -> Bool {
  every offer in bids {
    any entry in running { entry.1 == offer and entry.0.end >= end }
  }
}

// Whether each lead is a win on this date, and no other win then is ever cheaper than all of them.
spec fn are_best_wins(table: Table, wins: [Win], band: Int, date: Int, leads: [Lead]) -> Bool {
  opaque
  (every found in leads {
    is_for_obstacle(found, :merchant) and any win in wins {
      win.rule == rule_of(table, found) and win.first <= date < win.end
    }
  })
    and every win in wins {
      if win.first <= date < win.end {
        any found in leads {
          bid_at(table, band, rule_of(table, found)).is_never_dearer(bid_at(table, band, win.rule))
        }
      }
    }
}

proof fn front_is_best(
  table: Table,
  wins: [Win],
  band: Int,
  date: Int,
  waiting: [(Win, Bid)],
  running: [(Win, Bid)],
  bids: [Bid],
  end: Int,
) {
  require table.rules.size < 1 << (32 - rank_shift),
    every win in wins { win.rule < table.rules.size }
  require is_swept(table, wins, band, date, waiting, running),
    every entry in waiting { entry.0.first > date }
  require end > date,
    is_front_of(bids, running, end),
    every entry in running { covers(bids, entry.1) }

  spec leads = bids.map(offer => lead_of(offer.rank, :merchant))
  claim are_best_wins(table, wins, band, date, leads)

  prove every at, offer in bids {
    is_for_obstacle(leads[at], :merchant)
      and offer == bid_at(table, band, rule_of(table, leads[at]))
      and any win in wins {
        win.rule == rule_of(table, leads[at]) and win.first <= date < win.end
      }
  }
}

// Whether these are the kind's leads at other merchants.
pub spec fn is_other_cell(table: Table, kind: Kind, leads: [Lead]) -> Bool {
  opaque
  are_true(table, kind, leads) and leave_none_out(table, kind, :merchant, leads)
}

spec fn has_other_cell(by_shape: [Draft], table: Table, kind: Kind) -> Bool {
  by_shape.get(layout_of(table).shape_for(kind)) is some(draft)
    and draft.cells.get(kind.date) is some(leads)
    and is_other_cell(table, kind, leads)
}

spec fn has_other_cells(by_shape: [Draft], table: Table) -> Bool {
  opaque
  every each: Kind {
    if each.winner(table) < table.rules.size { has_other_cell(by_shape, table, each) }
  }
}

pub proof fn matched_kind_is_in_the_table(table: Table, kind: Kind) {
  require kind.winner(table) < table.rules.size
  claim layout_of(table).has(kind) and 0 <= kind.date < table.axis(:date).cuts.size - 1
  claim 0 <= kind.merchant < table.axis(:merchant).cuts.size - 1
}

// A shared rule is for every merchant, so only a merchant's own can be one step away by that.
proof fn best_wins_are_leads(table: Table, kind: Kind, wins: [Win], leads: [Lead]) {
  require are_possible(table), kind.winner(table) < table.rules.size
  require every win in wins {
    win.shape == layout_of(table).shape_for(kind) and win.is_true(table)
  }

  require every rule in 0..table.rules.size {
    if is_owned(table, rule) and at_merchant_of(table, kind, rule).winner(table) == rule {
      has_win(wins, table, kind, rule)
    }
  }

  require are_best_wins(table, wins, kind.amount, kind.date, leads)
  claim is_other_cell(table, kind, leads)

  matched_kind_is_in_the_table(table, kind)
  prove every rule in 0..table.rules.size {
    is_won = is_owned(table, rule) and at_merchant_of(table, kind, rule).winner(table) == rule
    kind.is_step(table, :merchant, rule) == (is_won and rule != kind.winner(table))
  }

  prove leave_none_out(table, kind, :merchant, leads)
}

// Whether the spare leads haven't been added yet.
spec fn Shortlists.is_open(self) -> Bool { @starts.last() is some(end) and end == @leads.size }

pub spec fn first_cell_at(first_cells: [u32], table: Table, date: Int, owner: Int) -> Int {
  opaque
  first_cells.get(date * table.rules_by_owner.size + owner) else 0
}

// The position of a kind's cell among an owner's.
pub spec fn Shortlists.cell_of(self, table: Table, kind: Kind, owner: Int) -> Int {
  first_cell_at(@first_cells, table, kind.date, owner) + @layout.shape_for(kind)
}

pub spec fn Shortlists.has_own_cell(self, table: Table, kind: Kind) -> Bool {
  @cells.get(@cell_of(table, kind, kind.merchant + 1)) is some(leads)
    and is_own_cell(table, kind, leads)
}

pub spec fn Shortlists.has_other_cell(self, table: Table, kind: Kind) -> Bool {
  @cells.get(@cell_of(table, kind, shared)) is some(leads) and is_other_cell(table, kind, leads)
}

spec fn is_before(kind: Kind, owner: Int, date: Int) -> Bool {
  kind.merchant + 1 < owner or (kind.merchant + 1 == owner and kind.date < date)
}

// Whether it has the cells of earlier owners, and of this one before this band of dates.
spec fn Shortlists.has_own_cells(self, table: Table, owner: Int, date: Int) -> Bool {
  every each: Kind {
    if each.winner(table) < table.rules.size
        and 0 <= each.merchant
        and 0 <= each.date
        and is_before(each, owner, date) {
      @has_own_cell(table, each)
    }
  }
}

// Whether it has both cells of each kind of payment that has a rule.
pub spec fn Shortlists.is_for(self, table: Table) -> Bool {
  opaque
  every each: Kind {
    if each.winner(table) < table.rules.size {
      @has_own_cell(table, each) and @has_other_cell(table, each)
    }
  }
}

// Whether each lead is for a rule that's one step from the payment, or is its own, and no cheaper
// step costs less than every lead for its obstacle.
pub spec fn are_leads_of(table: Table, payment: Payment, leads: [Lead]) -> Bool {
  opaque
  (rules, own) = (table.rules, plain.first_fit(table.rules, payment))
  if own == rules.size { return leads.is_empty() }

  are_real = every found in leads {
    rule = rule_of(table, found)
    rule < rules.size
      and Obstacle.all.get(found % (1 << rank_shift)) is some(obstacle)
      and (rule == own or cheaper.is_one_step(rules, payment, obstacle, rule))
  }

  are_real and every obstacle: Obstacle {
    every rule in 0..rules.size {
      fee = fee_of(table, rule, payment)
      if cheaper.is_one_step(rules, payment, obstacle, rule) and fee < fee_of(table, own, payment) {
        any found in leads {
          is_for_obstacle(found, obstacle) and fee_of(table, rule_of(table, found), payment) <= fee
        }
      }
    }
  }
}

pub spec fn fee_of(table: Table, rule: Int, payment: Payment) -> Int {
  if table.rules.get(rule) is some(found) { found.price.fee(payment.amount) } else { 0 }
}

pub proof fn cells_have_the_leads(table: Table, payment: Payment, own: [Lead], other: [Lead]) {
  spec here = Kind.of(table, payment)

  require here.winner(table) < table.rules.size,
    is_own_cell(table, here, own),
    is_other_cell(table, here, other)

  claim are_leads_of(table, payment, own + other)

  kind.payment_is_like_its_kind(table, payment)
  matched_kind_is_in_the_table(table, here)
  unfold is_own_cell(table, here, own)
  unfold is_other_cell(table, here, other)
  leads = own + other
  prove every obstacle: Obstacle { leave_none_out(table, here, obstacle, leads) }

  prove every one in 0..table.rules.size {
    every another in 0..table.rules.size {
      if bid_at(table, here.amount, one).is_never_dearer(bid_at(table, here.amount, another)) {
        fee_of(table, one, payment) <= fee_of(table, another, payment)
      }
    }
  }

  prove every obstacle: Obstacle {
    every rule in 0..table.rules.size {
      fee = fee_of(table, rule, payment)
      if here.is_step(table, obstacle, rule) and fee < fee_of(table, here.winner(table), payment) {
        any found in leads {
          is_for_obstacle(found, obstacle) and fee_of(table, rule_of(table, found), payment) <= fee
        }
      }
    }
  } by {
    unfold leave_none_out(table, here, obstacle, leads)
  }
}
