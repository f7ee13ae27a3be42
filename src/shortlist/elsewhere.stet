// Finds the leads at other merchants, which are the same for everyone.
part of shortlist

// Returns each shape's leads among all the merchants' own rules, and uses up the surveys' wins.
fn best_elsewhere(table: Table, edit surveys: [Survey]) -> List<Draft> {
  proved require are_possible(table) and surveys.size == table.rules_by_owner.size
  proved require every owner, found in surveys { are_wins(found.wins, table, owner) }
  claim every owner, found in surveys {
    found.era_cuts == (old surveys)[owner].era_cuts
      and found.draft.cells == (old surveys)[owner].draft.cells
  }

  claim has_other_cells(result, table)

  layout = Layout.of(table)
  shapes_per_band = layout.cards * layout.counts
  var by_shape = List.filled(layout.amounts * shapes_per_band, List<Win>())
  for owner, edit found in surveys {
    invariant are_by_shape(by_shape, table)
    invariant every done in (old surveys)[..owner] { are_filed(done.wins, by_shape) }

    file_by_shape(found.wins.take(), edit by_shape, proof_only(table))
  }

  drafts = parallel.filled_by(
    by_shape.size,
    shape => best_by_date(table, by_shape[shape], shape / shapes_per_band),
  )

  prove every each: Kind {
    if each.winner(table) < table.rules.size { has_other_cell(drafts, table, each) }
  } by {
    matched_kind_is_in_the_table(table, each)
    grid.kind_has_its_own_shape(layout, each)
    shape = layout.shape_for(each)
    prove every rule in 0..table.rules.size {
      there = at_merchant_of(table, each, rule)
      if is_owned(table, rule) and there.winner(table) == rule {
        has_win(by_shape[shape], table, each, rule)
      }
    } by {
      owner = table.axis(:merchant).owner(rule)
      prove has_win((old surveys)[owner].wins, table, at_merchant_of(table, each, rule), rule)
    }

    best_wins_are_leads(table, each, by_shape[shape], drafts[shape].cells[each.date])
  }

  drafts
}

fn file_by_shape(wins: [Win], edit by_shape: [List<Win>], table: ProofOnly<Table>) {
  proved require are_by_shape(by_shape, table) and every win in wins { win.is_true(table) }
  claim are_by_shape(by_shape, table) and are_filed(wins, by_shape)
  claim every shape, earlier in old by_shape {
    every win in earlier { by_shape[shape].has(win) }
  }

  for win in wins { by_shape[win.shape].push(win) }
}

// Returns one shape's leads, with a cell for each band of dates. `band` is the shape's amounts.
fn best_by_date(table: Table, wins: [Win], band: Size) -> Draft {
  proved require are_possible(table) and every win in wins { win.is_true(table) }
  claim result.cells.size == max(table.axis(:date).cuts.size - 1, 0)
  claim every date, leads in result.cells { are_best_wins(table, wins, band, date, leads) }

  amounts = amounts_in(table, band)
  var waiting = wins.map(win => (win, bid_of(table, win.rule, amounts)))
  prove every at, win in wins { waiting[at] == (win, bid_at(table, band, win.rule)) }
  waiting.sort_by_int(((win, _)) => -Int(win.first))
  var running = List<(Win, Bid)>(), front = Front { amounts }, front_ends = Int.max_value()
  var draft = Draft {}
  for date in 0..table.axis(:date).cuts.size - 1 {
    invariant draft.cells.size == date and draft.open.is_empty()
    invariant every done, leads in draft.cells { are_best_wins(table, wins, band, done, leads) }
    invariant is_swept(table, wins, band, date, waiting, running)
    invariant front_ends >= date and is_front_of(front.bids, running, front_ends)
    invariant every entry in running { covers(front.bids, entry.1) }

    var offered = running.size

    // The rules that were beaten only get another chance when one that may have beaten them ends.
    if date == front_ends {
      running.retain(((win, _)) => win.end > date)
      front.bids.clear()
      (offered, front_ends) = (0, Int.max_value())
    }

    while waiting.last() is some(next) and next.0.first == date {
      invariant is_swept(table, wins, band, date, waiting, running)
      invariant is_front_of(front.bids, running, front_ends) and offered <= running.size
      invariant every at, entry in running {
        if at < offered { covers(front.bids, entry.1) } else { entry.0.end > date }
      }

      running.push(next)
      waiting.pop()
    }

    for at, (win, offer) in reverse running[offered..] {
      invariant front_ends > date and is_front_of(front.bids, running, front_ends)
      invariant every index, entry in running {
        if index < offered or index >= offered + at { covers(front.bids, entry.1) }
      }

      prove running[offered + at] == (win, offer)
      if front.add(offer) { front_ends = min(front_ends, win.end) }
    }

    proof front_is_best(table, wins, band, date, waiting, running, front.bids, front_ends)
    draft.add(front.bids, :merchant)
    draft.end_cell()
  }

  draft
}
