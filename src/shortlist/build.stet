// Makes the shortlists, by joining each merchant's own cells and those for other merchants.
part of shortlist

// The table's numbers have to fit, and each rule has to be for one merchant or all, as in a file.
pub fn are_possible(table: Table) -> Bool {
  merchants = table.axis(:merchant)
  0 < table.rules.size < 1 << (32 - rank_shift)
    and table.axis(:date).cuts.size <= u16.max_value()
    and table.rules_by_owner[shared].all(
      rule => merchants.spans[rule] == Span { first: 0, end: merchants.cuts.size - 1 }
    )
}

pub fn Shortlists.new(table: Table) -> Shortlists {
  require are_possible(table)
  claim result.is_for(table)

  layout = Layout.of(table)
  var surveys = parallel.filled_by(table.rules_by_owner.size, owner => survey(table, u32(owner)))
  elsewhere = best_elsewhere(table, edit surveys)

  // These are the program's largest lists, so they're given just the room that they need.
  first_cells = List.filled(table.axis(:date).cuts.size * table.rules_by_owner.size, u32(0))
  var all = Shortlists { layout, first_cells }
  sizes = surveys.map(found => found.draft.sizes()) + elsewhere.map(Draft.sizes)
  all.starts.reserve_exact(sizes.sum(((cells, _)) => cells))
  all.leads.reserve_exact(sizes.sum(((_, leads)) => leads) + lead_width)

  for owner, found in take surveys { all.add_merchant(table, owner, found) }

  prove every each: Kind {
    if each.winner(table) < table.rules.size { all.has_own_cell(table, each) }
  } by {
    matched_kind_is_in_the_table(table, each)
  }

  all.add_elsewhere(table, elsewhere)
  all.leads.grow_by(lead_width, 0)
  all
}

fn Shortlists.add_merchant(edit self, table: Table, owner: Size, found: Survey) {
  proved require @is_open() and @layout == layout_of(table) and owner < table.rules_by_owner.size
  proved require @has_own_cells(table, owner, 0)
    and has_cells(found.era_cuts, found.draft.cells, table, owner)
  claim @is_open() and @has_own_cells(table, owner + 1, 0)

  cuts = found.era_cuts[..]
  for era in 0..cuts.size - 1 {
    invariant @is_open() and @has_own_cells(table, owner, cuts.get(era) else 0)

    @start_era(table, owner, Span { first: cuts[era], end: cuts[era + 1] })
    @add_era(found.draft, cuts.size - 1, era)
  }
}

// A grid's cells are in order of amount first, but here those of one era go together.
inline fn Shortlists.add_era(edit self, draft: Draft, eras: Size, era: Size) {
  proved require @is_open()
  claim @is_open() and (old @cells).is_prefix_of(@cells)
  claim every each: Kind {
    if @layout.has(each) {
      @cells.get(old @cells.size + @layout.shape_for(each))
        == draft.cells.get(@layout.index(eras, each.amount, era, each.card, each.count))
    }
  }

  shapes_per_band = @layout.cards * @layout.counts
  for amount in 0..@layout.amounts {
    invariant @is_open()
      and (old @cells).is_prefix_of(@cells)
      and @cells.size == old @cells.size + amount * shapes_per_band
    invariant every each: Kind {
      if @layout.has(each) and each.amount < amount {
        at = old @cells.size + @layout.shape_for(each)
        old @cells.size <= at < @cells.size
          and draft.cells.get(@layout.index(eras, each.amount, era, each.card, each.count))
            == @cells[at]
      }
    }

    spec before = @cells
    first = (amount * eras + era) * shapes_per_band
    for cell in first..first + shapes_per_band {
      invariant every done in 0..cell - first {
        draft.cells.get(first + done) == @cells[before.size + done]
      }

      @add_cell(draft, cell)
    }

    prove every each: Kind {
      if @layout.has(each) and each.amount == amount {
        at = old @cells.size + @layout.shape_for(each)
        before.size <= at < @cells.size
          and draft.cells.get(@layout.index(eras, each.amount, era, each.card, each.count))
            == @cells[at]
      }
    } by {
      done = each.card * @layout.counts + each.count
      prove @layout.shape_for(each) == amount * shapes_per_band + done
    }
  }
}

// Here each of the table's bands of dates is an era.
fn Shortlists.add_elsewhere(edit self, table: Table, by_shape: [Draft]) {
  proved require @is_open() and @layout == layout_of(table) and has_other_cells(by_shape, table)
  proved require every each: Kind {
    if each.winner(table) < table.rules.size { @has_own_cell(table, each) }
  }

  claim @is_for(table)

  for date in 0..table.axis(:date).cuts.size - 1 {
    invariant @is_open() and every each: Kind {
      if each.winner(table) < table.rules.size {
        @has_own_cell(table, each) and (each.date >= date or @has_other_cell(table, each))
      }
    }

    spec before = self
    @start_era(table, shared, Span { first: date, end: date + 1 })
    for shape, draft in by_shape {
      invariant @is_open()
        and before.cells.is_prefix_of(@cells)
        and @cells.size == before.cells.size + shape
      invariant every done in 0..shape {
        by_shape[done].cells.get(date) == @cells[before.cells.size + done]
      }

      @add_cell(draft, date)
    }

    prove every each: Kind {
      if each.winner(table) < table.rules.size {
        @has_own_cell(table, each) and (each.date > date or @has_other_cell(table, each))
      }
    } by {
      matched_kind_is_in_the_table(table, each)
      prove before.has_own_cell(table, each) and has_other_cell(by_shape, table, each)
    }
  }

  prove every each: Kind {
    if each.winner(table) < table.rules.size { @has_other_cell(table, each) }
  } by {
    matched_kind_is_in_the_table(table, each)
  }
}
