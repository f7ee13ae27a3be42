// For each kind of payment, the few rules that could be its cheaper rates.
//
// Which rules are one step from a payment depends only on its cell, so that's worked out once for
// each cell. Which of them is cheapest also depends on the amount, and is left for finder.stet.
part proofs/shortlist

import parallel
import ./bid { Amounts, Bid }
import ./cheaper { Obstacle }
import ./grid { GridCell, Grid, Layout }
import ./kind { Kind }
import ./money
import ./plain
import ./plan
import ./rules { Payment }
import ./table { Owner, Span, Table, is_rising, shared }

// A lead is a rule's rank and an obstacle's position, with room between them for a payment's lane.
pub type Lead = u32
pub const rank_shift = 12

// Leads are copied this many at a time, so their list ends with this many spare ones.
pub const lead_width = 16

pub type Shortlists {
  pub readonly layout: Layout,

  // For each band of dates and each owner, the first cell of that era. The cell of each of the
  // layout's shapes follows.
  //
  // The shared owner's cells have the leads at other merchants, which are the same for everyone. If
  // one is the payment's own rule, it's no cheaper, and so is never shown.
  pub readonly first_cells: List<u32>,

  // The leads of cell c are from `starts[c]` to `starts[c + 1]`. Cell 0 has none.
  pub readonly starts: List<u32> = [0, 0],
  pub readonly leads: List<Lead> = [],
  pub readonly cells: ProofOnly<List<List<Lead>>> = proof_only([[]]),
}
  claim are_cells(@starts, @leads, @cells) and @cells.size > 0 and @cells[0].is_empty()

// The leads of some cells, kept in the same way, before they're joined with the others.
type Draft {
  starts: List<u32> = [0],
  leads: List<Lead> = [],
  cells: ProofOnly<List<List<Lead>>> = proof_only([]),
  open: ProofOnly<List<Lead>> = proof_only([]),  // Those of the cell that's being made.
}
  claim are_cells(@starts, @leads, @cells) and @leads[@starts[@cells.size]..] == @open

// Adds a lead for each bid to the cell that's being made.
fn Draft.add(edit self, bids: [Bid], obstacle: Obstacle) {
  claim @cells == old @cells
    and @open == old @open + bids.map(offer => lead_of(offer.rank, obstacle))

  for offer in bids { @leads.push(lead(offer, obstacle)) }

  @open = proof_only(@open + bids.map(offer => lead_of(offer.rank, obstacle)))
}

fn Draft.end_cell(edit self) {
  claim @cells == old @cells + [old @open] and @open.is_empty()

  @starts.push(u32(@leads.size))
  (@cells, @open) = (proof_only(@cells + [@open]), proof_only([]))
}

fn Draft.sizes(self) -> (Int, Int) { (@starts.size - 1, @leads.size) }

fn Shortlists.add_cell(edit self, draft: Draft, cell: Size) {
  proved require @is_open()
  claim @is_open() and cell < draft.cells.size and @cells == old @cells + [draft.cells[cell]]

  @leads.extend(draft.leads[draft.starts[cell]..draft.starts[cell + 1]])
  @starts.push(u32(@leads.size))
  @cells = proof_only(@cells + [draft.cells.get(cell) else []])
}

// Says that the next cells are the owner's for these bands of dates.
fn Shortlists.start_era(edit self, table: Table, owner: Size, dates: Span) {
  proved require owner < table.rules_by_owner.size
  claim every date: Size {
    every each in 0..table.rules_by_owner.size {
      first_cell_at(@first_cells, table, date, each)
        == if each == owner and dates.has(date) {
          @cells.size
        } else {
          first_cell_at(old @first_cells, table, date, each)
        }
    }
  }

  for date in dates.first..dates.end {
    invariant every other: Size {
      every each in 0..table.rules_by_owner.size {
        first_cell_at(@first_cells, table, other, each)
          == if each == owner and dates.first <= other < date {
            @cells.size
          } else {
            first_cell_at(old @first_cells, table, other, each)
          }
      }
    }

    @first_cells[date * table.rules_by_owner.size + owner] = u32(@starts.size - 1)
  }
}

// The table's numbers have to fit, and each rule has to be for one merchant or all, as in a file.
pub fn are_possible(table: Table) -> Bool {
  merchants = table.axis(:merchant)
  0 < table.rules.size < 1 << (32 - rank_shift)
    and table.axis(:date).cuts.size <= u16.max_value()
    and table.rules_by_owner[shared].all(
      rule => merchants.spans[rule] == Span { first: 0, end: merchants.cuts.size - 1 }
    )
}

pub fn Shortlists.new(table: Table) -> Shortlists {
  require are_possible(table)
  claim result.is_for(table)

  layout = Layout.of(table)
  var surveys = parallel.filled_by(table.rules_by_owner.size, owner => survey(table, u32(owner)))
  elsewhere = best_elsewhere(table, edit surveys)

  // These are the program's largest lists, so they're given just the room that they need.
  first_cells = List.filled(table.axis(:date).cuts.size * table.rules_by_owner.size, u32(0))
  var all = Shortlists { layout, first_cells }
  sizes = surveys.map(found => found.draft.sizes()) + elsewhere.map(Draft.sizes)
  all.starts.reserve_exact(sizes.sum(((cells, _)) => cells))
  all.leads.reserve_exact(sizes.sum(((_, leads)) => leads) + lead_width)

  for owner, found in take surveys { all.add_merchant(table, owner, found) }

  prove every each: Kind {
    if each.winner(table) < table.rules.size { all.has_own_cell(table, each) }
  } by {
    matched_kind_is_in_the_table(table, each)
  }

  all.add_elsewhere(table, elsewhere)
  all.leads.grow_by(lead_width, 0)
  all
}

fn Shortlists.add_merchant(edit self, table: Table, owner: Size, found: Survey) {
  proved require @is_open() and @layout == layout_of(table) and owner < table.rules_by_owner.size
  proved require @has_own_cells(table, owner, 0)
    and has_cells(found.era_cuts, found.draft.cells, table, owner)
  claim @is_open() and @has_own_cells(table, owner + 1, 0)

  cuts = found.era_cuts[..]
  for era in 0..cuts.size - 1 {
    invariant @is_open() and @has_own_cells(table, owner, cuts.get(era) else 0)

    @start_era(table, owner, Span { first: cuts[era], end: cuts[era + 1] })
    @add_era(found.draft, cuts.size - 1, era)
  }
}

// A grid's cells are in order of amount first, but here those of one era go together.
inline fn Shortlists.add_era(edit self, draft: Draft, eras: Size, era: Size) {
  proved require @is_open()
  claim @is_open() and (old @cells).is_prefix_of(@cells)
  claim every each: Kind {
    if @layout.has(each) {
      @cells.get(old @cells.size + @layout.shape_for(each))
        == draft.cells.get(@layout.index(eras, each.amount, era, each.card, each.count))
    }
  }

  shapes_per_band = @layout.cards * @layout.counts
  for amount in 0..@layout.amounts {
    invariant @is_open()
      and (old @cells).is_prefix_of(@cells)
      and @cells.size == old @cells.size + amount * shapes_per_band
    invariant every each: Kind {
      if @layout.has(each) and each.amount < amount {
        at = old @cells.size + @layout.shape_for(each)
        old @cells.size <= at < @cells.size
          and draft.cells.get(@layout.index(eras, each.amount, era, each.card, each.count))
            == @cells[at]
      }
    }

    spec before = @cells
    first = (amount * eras + era) * shapes_per_band
    for cell in first..first + shapes_per_band {
      invariant every done in 0..cell - first {
        draft.cells.get(first + done) == @cells[before.size + done]
      }

      @add_cell(draft, cell)
    }

    prove every each: Kind {
      if @layout.has(each) and each.amount == amount {
        at = old @cells.size + @layout.shape_for(each)
        before.size <= at < @cells.size
          and draft.cells.get(@layout.index(eras, each.amount, era, each.card, each.count))
            == @cells[at]
      }
    } by {
      done = each.card * @layout.counts + each.count
      prove @layout.shape_for(each) == amount * shapes_per_band + done
    }
  }
}

// Here each of the table's bands of dates is an era.
fn Shortlists.add_elsewhere(edit self, table: Table, by_shape: [Draft]) {
  proved require @is_open() and @layout == layout_of(table) and has_other_cells(by_shape, table)
  proved require every each: Kind {
    if each.winner(table) < table.rules.size { @has_own_cell(table, each) }
  }

  claim @is_for(table)

  for date in 0..table.axis(:date).cuts.size - 1 {
    invariant @is_open() and every each: Kind {
      if each.winner(table) < table.rules.size {
        @has_own_cell(table, each) and (each.date >= date or @has_other_cell(table, each))
      }
    }

    spec before = self
    @start_era(table, shared, Span { first: date, end: date + 1 })
    for shape, draft in by_shape {
      invariant @is_open()
        and before.cells.is_prefix_of(@cells)
        and @cells.size == before.cells.size + shape
      invariant every done in 0..shape {
        by_shape[done].cells.get(date) == @cells[before.cells.size + done]
      }

      @add_cell(draft, date)
    }

    prove every each: Kind {
      if each.winner(table) < table.rules.size {
        @has_own_cell(table, each) and (each.date > date or @has_other_cell(table, each))
      }
    } by {
      matched_kind_is_in_the_table(table, each)
      prove before.has_own_cell(table, each) and has_other_cell(by_shape, table, each)
    }
  }

  prove every each: Kind {
    if each.winner(table) < table.rules.size { @has_other_cell(table, each) }
  } by {
    matched_kind_is_in_the_table(table, each)
  }
}

// A merchant's own rule applies to the cells of this shape, from one band of dates up to another.
type Win { shape: u32, rule: u32, first: u16, end: u16 }

type Survey { era_cuts: List<Size>, draft: Draft, wins: List<Win> }

// Finds the leads of a merchant's cells, and where its own rules apply.
fn survey(table: Table, owner: Owner) -> Survey {
  proved require are_possible(table)
  claim has_cells(result.era_cuts, result.draft.cells, table, owner)
  claim are_wins(result.wins, table, owner)

  kinds = Grid.new(table, owner)
  winners = winners_of(kinds, proof_only(table), proof_only(owner))
  var draft = Draft {}, wins = List<Win>(), cell = first_cell
  var search = Search { fitted_at: List.filled(kinds.rules.size + 1, -1) }
  for at in 0..kinds.cell_count() {
    invariant kinds.is_at(cell, at) and draft.cells.size == at and draft.open.is_empty()
    invariant every done: GridCell {
      if kinds.has(done) and kinds.index(done) < at {
        draft.cells.get(kinds.index(done)) is some(leads)
          and is_own_cell(table, kinds.kind(owner, done), leads)
      }
    }

    invariant every done: GridCell {
      rule = kinds.kind(owner, done).winner(table)
      if kinds.has(done) and kinds.index(done) < at and is_owned(table, rule) {
        any win in wins { win.is_for(kinds, done, rule) }
      }
    }

    proof grid.cell_has_its_own_index(kinds, cell)
    if (cell.era, cell.card, cell.count) == (0, 0, 0) {
      search.enter_band(table, kinds, cell.amount)
    }

    if kinds.rules.get(winners[at]) is some(rule) {
      search.add_leads(kinds, winners, cell, at, edit draft, proof_only(table), proof_only(owner))
      if table.axis(:merchant).owner_of(table.axis(:merchant).spans[rule]) != shared {
        win = Win {
          shape: u32(kinds.layout.shape(cell.amount, cell.card, cell.count)),
          rule: u32(rule),
          first: u16(kinds.era_cuts[cell.era]),
          end: u16(kinds.era_cuts[cell.era + 1]),
        }

        proof cell_is_won(kinds, table, owner, cell, win)
        wins.push(win)
      }
    }

    draft.end_cell()
    cell = kinds.next(cell)
  }

  prove every each: Kind {
    if each.merchant + 1 == owner and each.winner(table) < table.rules.size {
      has_cell(kinds.era_cuts, draft.cells, table, each)
    }
  } by {
    kind_is_in_its_cell(kinds, table, draft.cells, each)
  }

  prove every each: Kind {
    if each.merchant + 1 == owner and is_owned(table, each.winner(table)) {
      has_win(wins, table, each, each.winner(table))
    }
  } by {
    kind_is_won(kinds, table, wins, each)
  }

  draft.leads.shrink_to_fit()
  Survey { era_cuts: kinds.era_cuts, draft, wins }
}

const first_cell = GridCell { amount: 0, era: 0, card: 0, count: 0 }

// Each cell's local rule.
fn winners_of(kinds: Grid, table: ProofOnly<Table>, owner: ProofOnly<Owner>) -> List<u32> {
  proved require kinds.is_for(table, owner)
  claim are_winners(result, kinds, table, owner, kinds.layout.cell_count(kinds.era_count()))

  var winners = List<u32>(), cell = first_cell
  for at in 0..kinds.cell_count() {
    invariant kinds.is_at(cell, at) and are_winners(winners, kinds, table, owner, at)

    proof grid.cell_has_its_own_index(kinds, cell)
    proof grid.cell_is_like_its_kind(kinds, table, owner, cell)
    winner = kinds.winner(cell)
    prove (kinds.rules.get(winner) else table.rules.size) == kinds.kind(owner, cell).winner(table)
    winners.push(u32(winner))
    cell = kinds.next(cell)
  }

  winners
}

// Finds the leads of one grid's cells. A cell with no rule has a last one that's dearer than any.
type Search {
  fitted_at: List<Int>,  // The latest cell that each local rule fitted.
  bids: List<Bid> = [],  // Each local rule's, in the current band of amounts.
  front: Front = Front { amounts: Amounts { low: 0, high: 0 } },
}

fn Search.enter_band(edit self, table: Table, kinds: Grid, band: Size) {
  claim are_bids(@bids, table, kinds.rules, band) and @front.bids == old @front.bids

  amounts = amounts_in(table, band)
  @front.amounts = amounts
  @bids = kinds.rules.map(rule => bid_of(table, rule, amounts))
  @bids.push(Bid { rank: 0, rate: 0, least: money.max_centavos, most: money.max_centavos })
}

fn Search.add_leads(
  edit self,
  kinds: Grid,
  winners: [u32],
  cell: GridCell,
  at: Size,
  edit draft: Draft,
  table: ProofOnly<Table>,
  owner: ProofOnly<Owner>,
) {
  spec here = kinds.kind(owner, cell)
  proved require are_possible(table)
    and kinds.is_for(table, owner)
    and kinds.has(cell)
    and kinds.index(cell) == at
  proved require are_winners(
    winners,
    kinds,
    table,
    owner,
    kinds.layout.cell_count(kinds.era_count()),
  )
  proved require are_bids(@bids, table, kinds.rules, cell.amount)
    and here.winner(table) < table.rules.size
  proved require @front.bids.is_empty()
    and draft.open.is_empty()
    and every latest in @fitted_at { latest < at }
  claim is_own_cell(table, here, draft.open) and draft.cells == old draft.cells
  claim @front.bids.is_empty() and every latest in @fitted_at { latest <= at }

  proof grid.cell_is_like_its_kind(kinds, table, owner, cell)
  due = @bids[winners[at]]
  for rule in kinds.fitting(cell) {
    invariant every local: Size {
      if _rest.has(local) { kinds.fits(cell, local) }
    }

    invariant every local, latest in @fitted_at {
      latest <= at and (latest == at) == (kinds.fits(cell, local) and not _rest.has(local))
    }

    invariant every local, each in kinds.rules {
      if kinds.fits(cell, local) and not _rest.has(local) {
        is_settled(table, here, @front.bids, each)
      }
    }

    prove is_offer(table, here, :order, kinds.rules[rule], @bids[rule])
    @fitted_at[rule] = at
    if not due.is_never_dearer(@bids[rule]) { @front.add(@bids[rule]) }
  }

  prove every rule in 0..table.rules.size {
    if here.is_step(table, :order, rule) { is_settled(table, here, @front.bids, rule) }
  }

  proof bids_make_leads(table, here, :order, @front.bids, draft.open)
  draft.add(@front.bids, :order)
  @front.bids.clear()

  // Changing one condition moves a payment along a line of cells, to whichever rules win those.
  for done, obstacle in line_obstacles {
    invariant leave_none_out(table, here, :order, draft.open)
    invariant every earlier in line_obstacles[..done] {
      leave_none_out(table, here, earlier, draft.open)
    }

    condition = obstacle.condition else never
    line = kinds.line(cell, condition)
    for band in 0..line.size {
      invariant are_offers(table, here, obstacle, @front.bids)
      invariant every tried in 0..band {
        winner = kinds.kind(owner, cell.moved(condition, tried)).winner(table)
        winner == table.rules.size
          or here.fits(table, winner)
          or is_settled(table, here, @front.bids, winner)
      }

      spec there = cell.moved(condition, band)
      rule = winners[at + (band - line.own_band) * line.stride]
      spec winner = kinds.kind(owner, there).winner(table)
      prove rule == winners[kinds.index(there)]
        and (kinds.rules.get(rule) else table.rules.size) == winner
      prove if rule < kinds.rules.size and not here.fits(table, winner) {
        is_offer(table, here, obstacle, winner, @bids[rule])
      } by {
        grid.line_has_the_steps(kinds, table, owner, cell, obstacle, condition, winner)
      }

      if (@fitted_at[rule] != at) & (not due.is_never_dearer(@bids[rule])) {
        @front.add(@bids[rule])
      }
    }

    prove every rule in 0..table.rules.size {
      if here.is_step(table, obstacle, rule) { is_settled(table, here, @front.bids, rule) }
    } by {
      grid.line_has_the_steps(kinds, table, owner, cell, obstacle, condition, rule)
    }

    proof bids_make_leads(table, here, obstacle, @front.bids, draft.open)
    draft.add(@front.bids, obstacle)
    @front.bids.clear()
  }
}

const line_obstacles: [Obstacle; 4] = [:installments, :card, :date, :amount]

// Returns each shape's leads among all the merchants' own rules, and uses up the surveys' wins.
fn best_elsewhere(table: Table, edit surveys: [Survey]) -> List<Draft> {
  proved require are_possible(table) and surveys.size == table.rules_by_owner.size
  proved require every owner, found in surveys { are_wins(found.wins, table, owner) }
  claim every owner, found in surveys {
    found.era_cuts == (old surveys)[owner].era_cuts
      and found.draft.cells == (old surveys)[owner].draft.cells
  }

  claim has_other_cells(result, table)

  layout = Layout.of(table)
  shapes_per_band = layout.cards * layout.counts
  var by_shape = List.filled(layout.amounts * shapes_per_band, List<Win>())
  for owner, edit found in surveys {
    invariant are_by_shape(by_shape, table)
    invariant every done in (old surveys)[..owner] { are_filed(done.wins, by_shape) }

    file_by_shape(found.wins.take(), edit by_shape, proof_only(table))
  }

  drafts = parallel.filled_by(
    by_shape.size,
    shape => best_by_date(table, by_shape[shape], shape / shapes_per_band),
  )

  prove every each: Kind {
    if each.winner(table) < table.rules.size { has_other_cell(drafts, table, each) }
  } by {
    matched_kind_is_in_the_table(table, each)
    grid.kind_has_its_own_shape(layout, each)
    shape = layout.shape_for(each)
    prove every rule in 0..table.rules.size {
      there = at_merchant_of(table, each, rule)
      if is_owned(table, rule) and there.winner(table) == rule {
        has_win(by_shape[shape], table, each, rule)
      }
    } by {
      owner = table.axis(:merchant).owner(rule)
      prove has_win((old surveys)[owner].wins, table, at_merchant_of(table, each, rule), rule)
    }

    best_wins_are_leads(table, each, by_shape[shape], drafts[shape].cells[each.date])
  }

  drafts
}

fn file_by_shape(wins: [Win], edit by_shape: [List<Win>], table: ProofOnly<Table>) {
  proved require are_by_shape(by_shape, table) and every win in wins { win.is_true(table) }
  claim are_by_shape(by_shape, table) and are_filed(wins, by_shape)
  claim every shape, earlier in old by_shape {
    every win in earlier { by_shape[shape].has(win) }
  }

  for win in wins { by_shape[win.shape].push(win) }
}

// Returns one shape's leads, with a cell for each band of dates. `band` is the shape's amounts.
fn best_by_date(table: Table, wins: [Win], band: Size) -> Draft {
  proved require are_possible(table) and every win in wins { win.is_true(table) }
  claim result.cells.size == max(table.axis(:date).cuts.size - 1, 0)
  claim every date, leads in result.cells { are_best_wins(table, wins, band, date, leads) }

  amounts = amounts_in(table, band)
  var waiting = wins.map(win => (win, bid_of(table, win.rule, amounts)))
  prove every at, win in wins { waiting[at] == (win, bid_at(table, band, win.rule)) }
  waiting.sort_by_int(((win, _)) => -Int(win.first))
  var running = List<(Win, Bid)>(), front = Front { amounts }, front_ends = Int.max_value()
  var draft = Draft {}
  for date in 0..table.axis(:date).cuts.size - 1 {
    invariant draft.cells.size == date and draft.open.is_empty()
    invariant every done, leads in draft.cells { are_best_wins(table, wins, band, done, leads) }
    invariant is_swept(table, wins, band, date, waiting, running)
    invariant front_ends >= date and is_front_of(front.bids, running, front_ends)
    invariant every entry in running { covers(front.bids, entry.1) }

    var offered = running.size

    // The rules that were beaten only get another chance when one that may have beaten them ends.
    if date == front_ends {
      running.retain(((win, _)) => win.end > date)
      front.bids.clear()
      (offered, front_ends) = (0, Int.max_value())
    }

    while waiting.last() is some(next) and next.0.first == date {
      invariant is_swept(table, wins, band, date, waiting, running)
      invariant is_front_of(front.bids, running, front_ends) and offered <= running.size
      invariant every at, entry in running {
        if at < offered { covers(front.bids, entry.1) } else { entry.0.end > date }
      }

      running.push(next)
      waiting.pop()
    }

    for at, (win, offer) in reverse running[offered..] {
      invariant front_ends > date and is_front_of(front.bids, running, front_ends)
      invariant every index, entry in running {
        if index < offered or index >= offered + at { covers(front.bids, entry.1) }
      }

      prove running[offered + at] == (win, offer)
      if front.add(offer) { front_ends = min(front_ends, win.end) }
    }

    proof front_is_best(table, wins, band, date, waiting, running, front.bids, front_ends)
    draft.add(front.bids, :merchant)
    draft.end_cell()
  }

  draft
}

// Bids for one band of amounts, of which none always beats another.
type Front { amounts: Amounts, bids: List<Bid> = [] }

// Returns whether the bid was kept.
fn Front.add(edit self, offer: Bid) -> ignorable Bool {
  claim @amounts == old @amounts and (result or @bids == old @bids)
  claim every kept in @bids { (old @bids).has(kept) or (result and kept == offer) }
  claim every other: Bid {
    if covers(old @bids, other) or other == offer { covers(@bids, other) }
  }

  amounts = @amounts
  if @bids.any(kept => kept.always_beats(offer, amounts)) { return false }

  @bids.retain(kept => not offer.always_beats(kept, amounts))
  @bids.push(offer)
  true
}

fn lead(offer: Bid, obstacle: Obstacle) -> Lead {
  claim result == lead_of(offer.rank, obstacle) and offer.rank < 1 << (32 - rank_shift)

  (offer.rank << rank_shift) | u32(Int(obstacle))
}

fn bid_of(table: Table, rule: Size, amounts: Amounts) -> Bid {
  claim every band: Size {
    if amounts == band_amounts(table, band) { result == bid_at(table, band, rule) }
  }

  Bid.new(table.ranks[rule], table.plan.prices[rule], amounts)
}

// A range may go beyond the amounts that a payment can have.
fn amounts_in(table: Table, band: Size) -> Amounts {
  claim result == band_amounts(table, band)

  cuts = table.axis(:amount).cuts
  Amounts {
    low: cuts[band].clamp(0, money.max_centavos),
    high: (cuts[band + 1] - 1).clamp(0, money.max_centavos),
  }
}
