// Finds the leads that a merchant's payments have without going to another merchant.
part of shortlist

// A merchant's own rule applies to the cells of this shape, from one band of dates up to another.
type Win { shape: u32, rule: u32, first: u16, end: u16 }

type Survey { era_cuts: List<Size>, draft: Draft, wins: List<Win> }

// Finds the leads of a merchant's cells, and where its own rules apply.
fn survey(table: Table, owner: Owner) -> Survey {
  proved require are_possible(table)
  claim has_cells(result.era_cuts, result.draft.cells, table, owner)
  claim are_wins(result.wins, table, owner)

  kinds = Grid.new(table, owner)
  winners = winners_of(kinds, proof_only(table), proof_only(owner))
  var draft = Draft {}, wins = List<Win>(), cell = first_cell
  var search = Search { fitted_at: List.filled(kinds.rules.size + 1, -1) }
  for at in 0..kinds.cell_count() {
    invariant kinds.is_at(cell, at) and draft.cells.size == at and draft.open.is_empty()
    invariant every done: GridCell {
      if kinds.has(done) and kinds.index(done) < at {
        draft.cells.get(kinds.index(done)) is some(leads)
          and is_own_cell(table, kinds.kind(owner, done), leads)
      }
    }

    invariant every done: GridCell {
      rule = kinds.kind(owner, done).winner(table)
      if kinds.has(done) and kinds.index(done) < at and is_owned(table, rule) {
        any win in wins { win.is_for(kinds, done, rule) }
      }
    }

    proof grid.cell_has_its_own_index(kinds, cell)
    if (cell.era, cell.card, cell.count) == (0, 0, 0) {
      search.enter_band(table, kinds, cell.amount)
    }

    if kinds.rules.get(winners[at]) is some(rule) {
      search.add_leads(kinds, winners, cell, at, edit draft, proof_only(table), proof_only(owner))
      if table.axis(:merchant).owner_of(table.axis(:merchant).spans[rule]) != shared {
        win = Win {
          shape: u32(kinds.layout.shape(cell.amount, cell.card, cell.count)),
          rule: u32(rule),
          first: u16(kinds.era_cuts[cell.era]),
          end: u16(kinds.era_cuts[cell.era + 1]),
        }

        proof cell_is_won(kinds, table, owner, cell, win)
        wins.push(win)
      }
    }

    draft.end_cell()
    cell = kinds.next(cell)
  }

  prove every each: Kind {
    if each.merchant + 1 == owner and each.winner(table) < table.rules.size {
      has_cell(kinds.era_cuts, draft.cells, table, each)
    }
  } by {
    kind_is_in_its_cell(kinds, table, draft.cells, each)
  }

  prove every each: Kind {
    if each.merchant + 1 == owner and is_owned(table, each.winner(table)) {
      has_win(wins, table, each, each.winner(table))
    }
  } by {
    kind_is_won(kinds, table, wins, each)
  }

  draft.leads.shrink_to_fit()
  Survey { era_cuts: kinds.era_cuts, draft, wins }
}

const first_cell = GridCell { amount: 0, era: 0, card: 0, count: 0 }

// Each cell's local rule.
fn winners_of(kinds: Grid, table: ProofOnly<Table>, owner: ProofOnly<Owner>) -> List<u32> {
  proved require kinds.is_for(table, owner)
  claim are_winners(result, kinds, table, owner, kinds.layout.cell_count(kinds.era_count()))

  var winners = List<u32>(), cell = first_cell
  for at in 0..kinds.cell_count() {
    invariant kinds.is_at(cell, at) and are_winners(winners, kinds, table, owner, at)

    proof grid.cell_has_its_own_index(kinds, cell)
    proof grid.cell_is_like_its_kind(kinds, table, owner, cell)
    winner = kinds.winner(cell)
    prove (kinds.rules.get(winner) else table.rules.size) == kinds.kind(owner, cell).winner(table)
    winners.push(u32(winner))
    cell = kinds.next(cell)
  }

  winners
}

// Finds the leads of one grid's cells. A cell with no rule has a last one that's dearer than any.
type Search {
  fitted_at: List<Int>,  // The latest cell that each local rule fitted.
  bids: List<Bid> = [],  // Each local rule's, in the current band of amounts.
  front: Front = Front { amounts: Amounts { low: 0, high: 0 } },
}

fn Search.enter_band(edit self, table: Table, kinds: Grid, band: Size) {
  claim are_bids(@bids, table, kinds.rules, band) and @front.bids == old @front.bids

  amounts = amounts_in(table, band)
  @front.amounts = amounts
  @bids = kinds.rules.map(rule => bid_of(table, rule, amounts))
  @bids.push(Bid { rank: 0, rate: 0, least: money.max_centavos, most: money.max_centavos })
}

fn Search.add_leads(
  edit self,
  kinds: Grid,
  winners: [u32],
  cell: GridCell,
  at: Size,
  edit draft: Draft,
  table: ProofOnly<Table>,
  owner: ProofOnly<Owner>,
) {
  spec here = kinds.kind(owner, cell)
  proved require are_possible(table)
    and kinds.is_for(table, owner)
    and kinds.has(cell)
    and kinds.index(cell) == at
  proved require are_winners(
    winners,
    kinds,
    table,
    owner,
    kinds.layout.cell_count(kinds.era_count()),
  )
  proved require are_bids(@bids, table, kinds.rules, cell.amount)
    and here.winner(table) < table.rules.size
  proved require @front.bids.is_empty()
    and draft.open.is_empty()
    and every latest in @fitted_at { latest < at }
  claim is_own_cell(table, here, draft.open) and draft.cells == old draft.cells
  claim @front.bids.is_empty() and every latest in @fitted_at { latest <= at }

  proof grid.cell_is_like_its_kind(kinds, table, owner, cell)
  due = @bids[winners[at]]
  for rule in kinds.fitting(cell) {
    invariant every local: Size {
      if _rest.has(local) { kinds.fits(cell, local) }
    }

    invariant every local, latest in @fitted_at {
      latest <= at and (latest == at) == (kinds.fits(cell, local) and not _rest.has(local))
    }

    invariant every local, each in kinds.rules {
      if kinds.fits(cell, local) and not _rest.has(local) {
        is_settled(table, here, @front.bids, each)
      }
    }

    prove is_offer(table, here, :order, kinds.rules[rule], @bids[rule])
    @fitted_at[rule] = at
    if not due.is_never_dearer(@bids[rule]) { @front.add(@bids[rule]) }
  }

  prove every rule in 0..table.rules.size {
    if here.is_step(table, :order, rule) { is_settled(table, here, @front.bids, rule) }
  }

  proof bids_make_leads(table, here, :order, @front.bids, draft.open)
  draft.add(@front.bids, :order)
  @front.bids.clear()

  // Changing one condition moves a payment along a line of cells, to whichever rules win those.
  for done, obstacle in line_obstacles {
    invariant leave_none_out(table, here, :order, draft.open)
    invariant every earlier in line_obstacles[..done] {
      leave_none_out(table, here, earlier, draft.open)
    }

    condition = obstacle.condition else never
    line = kinds.line(cell, condition)
    for band in 0..line.size {
      invariant are_offers(table, here, obstacle, @front.bids)
      invariant every tried in 0..band {
        winner = kinds.kind(owner, cell.moved(condition, tried)).winner(table)
        winner == table.rules.size
          or here.fits(table, winner)
          or is_settled(table, here, @front.bids, winner)
      }

      spec there = cell.moved(condition, band)
      rule = winners[at + (band - line.own_band) * line.stride]
      spec winner = kinds.kind(owner, there).winner(table)
      prove rule == winners[kinds.index(there)]
        and (kinds.rules.get(rule) else table.rules.size) == winner
      prove if rule < kinds.rules.size and not here.fits(table, winner) {
        is_offer(table, here, obstacle, winner, @bids[rule])
      } by {
        grid.line_has_the_steps(kinds, table, owner, cell, obstacle, condition, winner)
      }

      if (@fitted_at[rule] != at) & (not due.is_never_dearer(@bids[rule])) {
        @front.add(@bids[rule])
      }
    }

    prove every rule in 0..table.rules.size {
      if here.is_step(table, obstacle, rule) { is_settled(table, here, @front.bids, rule) }
    } by {
      grid.line_has_the_steps(kinds, table, owner, cell, obstacle, condition, rule)
    }

    proof bids_make_leads(table, here, obstacle, @front.bids, draft.open)
    draft.add(@front.bids, obstacle)
    @front.bids.clear()
  }
}

const line_obstacles: [Obstacle; 4] = [:installments, :card, :date, :amount]
