// For each kind of payment, the few rules that could be its cheaper rates.
//
// Which rules are one step from a payment depends only on its cell, so that's worked out once for
// each cell. Which of them is cheapest also depends on the amount, and is left for finder.stet.
//
// This file stores the shortlists, and the parts in shortlist/ build them. Whether they're worth
// making is decided in catalog.stet.
part shortlist/build, shortlist/draft, shortlist/elsewhere, shortlist/survey, proofs/shortlist

import parallel
import ./bid { Amounts, Bid }
import ./cheaper { Obstacle }
import ./grid { GridCell, Grid, Layout }
import ./kind { Kind }
import ./money
import ./plain
import ./plan
import ./rules { Payment }
import ./table { Owner, Span, Table, is_rising, shared }

// A lead is a rule's rank and an obstacle's position, with room between them for a payment's lane.
pub type Lead = u32
pub const rank_shift = 12

// Leads are copied this many at a time, so their list ends with this many spare ones.
pub const lead_width = 16

pub type Shortlists {
  pub readonly layout: Layout,

  // For each band of dates and each owner, the first cell of that era. The cell of each of the
  // layout's shapes follows.
  //
  // The shared owner's cells have the leads at other merchants, which are the same for everyone. If
  // one is the payment's own rule, it's no cheaper, and so is never shown.
  pub readonly first_cells: List<u32>,

  // The leads of cell c are from `starts[c]` to `starts[c + 1]`. Cell 0 has none.
  pub readonly starts: List<u32> = [0, 0],
  pub readonly leads: List<Lead> = [],
  pub readonly cells: ProofOnly<List<List<Lead>>> = proof_only([[]]),
}
  claim are_cells(@starts, @leads, @cells) and @cells.size > 0 and @cells[0].is_empty()

fn Shortlists.add_cell(edit self, draft: Draft, cell: Size) {
  proved require @is_open()
  claim @is_open() and cell < draft.cells.size and @cells == old @cells + [draft.cells[cell]]

  @leads.extend(draft.leads[draft.starts[cell]..draft.starts[cell + 1]])
  @starts.push(u32(@leads.size))
  @cells = proof_only(@cells + [draft.cells.get(cell) else []])
}

// Says that the next cells are the owner's for these bands of dates.
fn Shortlists.start_era(edit self, table: Table, owner: Size, dates: Span) {
  proved require owner < table.rules_by_owner.size
  claim every date: Size {
    every each in 0..table.rules_by_owner.size {
      first_cell_at(@first_cells, table, date, each)
        == if each == owner and dates.has(date) {
          @cells.size
        } else {
          first_cell_at(old @first_cells, table, date, each)
        }
    }
  }

  for date in dates.first..dates.end {
    invariant every other: Size {
      every each in 0..table.rules_by_owner.size {
        first_cell_at(@first_cells, table, other, each)
          == if each == owner and dates.first <= other < date {
            @cells.size
          } else {
            first_cell_at(old @first_cells, table, other, each)
          }
      }
    }

    @first_cells[date * table.rules_by_owner.size + owner] = u32(@starts.size - 1)
  }
}
