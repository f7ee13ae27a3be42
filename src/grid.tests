import random
import ./plain
import ./price { Price }
import ./rules { Range }
import ./samples

fn band(cuts: [Int], value: Int) -> Size? {
  end = cuts.partition_point(cut => cut <= value)
  if 0 < end < cuts.size { end - 1 } else { none }
}

fn cell_of(table: Table, grid: Grid, payment: rules.Payment) -> GridCell? {
  GridCell {
    amount: try band(table.axis(:amount).cuts, payment.amount),
    era: try band(grid.era_cuts, try band(table.axis(:date).cuts, payment.day)),
    card: try band(table.axis(:card).cuts, payment.card),
    count: try band(table.axis(:installments).cuts, payment.installments),
  }
}

test "a payment's cell has just the rules that fit it" (seed: u32) {
  var rng = random.new(seed)
  table = Table.new(samples.any_deals(edit rng, 1 + rng.below(150)))
  for payment in samples.any_payments(edit rng, 5) {
    grid = Grid.new(table, table.owner_of_merchant(payment.merchant))
    var found = List<rules.Rule>()
    if cell_of(table, grid, payment) is some(cell) {
      for local in grid.fitting(cell) { found.push(table.rules[grid.rules[local]]) }
    }

    expect found == table.rules.filter(rule => plain.fits(rule, payment))
  }
}

test "if all the rules are for one merchant, another's grid has none" {
  only = rules.Rule { name: "", merchants: Range { low: 3, high: 3 }, price: Price { rate: 0 } }
  table = Table.new([only])
  merchant = each(0, 3, 4)
  expect Grid.new(table, table.owner_of_merchant(merchant)).rules.size == Int(merchant == 3)
}
