// Decides whether a table gets shortlists, and keeps them with it.
//
// Shortlists take time and memory to make, and then save time on every payment. The costs here are
// rough estimates. A wrong guess never changes an answer, but it can make a command take minutes.
import ./grid { Layout }
import ./shortlist { Shortlists }
import ./table { Table, shared }

// A table with its own shortlists. If it has none, it's searched whole for cheaper rates.
pub type Catalog { pub readonly table: read Table, pub readonly shortlists: Shortlists? }
  claim @shortlists is not some(lists) or lists.is_for(@table)

pub fn Catalog.new(table: Table, take shortlists: Shortlists? = none) -> Catalog {
  proved require shortlists is not some(lists) or lists.is_for(table)
  claim identical(result.table, table)

  Catalog { table, shortlists }
}

// Makes no shortlists if this many payments are better served by searching the table for each.
pub fn Catalog.for_statement(table: Table, payments: Size) -> Catalog {
  claim identical(result.table, table)

  Catalog.new(table, if are_worthwhile(table, payments) { Shortlists.new(table) } else { none })
}

// Whether making shortlists is quicker than searching the table for each of this many payments, and
// there's room for them. A table whose rules all have limits of their own has far too many cells.
fn are_worthwhile(table: Table, payments: Size) -> Bool {
  if not shortlist.are_possible(table) { return false }

  cost = cost_of_shortlists(table)
  cost.steps <= steps_to_search(table, payments) and cost.cells <= affordable_cells(table, payments)
}

// Time is counted in *steps*, each about as long as it takes to look at one cell. Memory is counted
// in cells, which take some tens of bytes each.
data Cost { steps: i128, cells: i128 }

// A cell of leads at other merchants is made from the merchants' own rules that win there.
const steps_per_shared_cell = 8

// The rules that fit a cell are found as bits in words, so several take just one step.
const rules_fitted_per_step = 8

// A merchant has a 4-byte entry in `first_cells` for each of the table's bands of dates.
const entries_per_cell = 8

fn cost_of_shortlists(table: Table) -> Cost {
  Layout { amounts, cards, counts } = Layout.of(table)
  (shapes, dates) = (i128(amounts) * cards * counts, table.axis(:date).cuts.size)
  everyones = table.rules_by_owner[shared]
  shared_eras = grid.date_cuts(table, everyones).size

  shared_cells = shapes * dates
  var cost = Cost { steps: steps_per_shared_cell * shared_cells, cells: shared_cells }
  for own in table.rules_by_owner[1..] {
    (eras, rules) = (shared_eras + grid.date_cuts(table, own).size, everyones.size + own.size)
    (own_cells, bands) = (shapes * eras, amounts + eras + cards + counts)
    cost.cells += own_cells + dates / entries_per_cell

    // The merchant's grid first marks each rule's bands. Each cell then finds the rules that fit
    // it, and looks at the winner in every other band of each condition.
    cost.steps += rules * bands + own_cells * (rules / rules_fitted_per_step + bands)
  }

  cost
}

// Searching the table has a fixed cost for each payment. Its masks test a rule on a whole batch at
// once, so many rules add just one step to that.
const steps_per_payment = 8
const rules_searched_per_step = 16

fn steps_to_search(table: Table, payments: Size) -> i128 {
  i128(payments) * (steps_per_payment + table.rules.size / rules_searched_per_step)
}

// A merchant usually has some hundreds of cells, so this is enough even for deals of one rule.
const cells_per_rule = 1024

const smallest_allowance = 1 << 23  // These cells take about 200 MB,
const largest_allowance = 1 << 27   // and these about 3 GB.

// Each merchant with a deal has cells of its own, so the allowance grows with the table. More are
// only made for even more payments, at one cell for each.
fn affordable_cells(table: Table, payments: Size) -> Int {
  max((cells_per_rule * table.rules.size).clamp(smallest_allowance, largest_allowance), payments)
}
