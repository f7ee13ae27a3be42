// How a grid's cells and local rules stand for the table's kinds of payment and rules.
part of grid

pub spec fn Layout.is_for(self, table: Table) -> Bool {
  @amounts == table.axis(:amount).cuts.size - 1
    and @cards == table.axis(:card).cuts.size - 1
    and @counts == table.axis(:installments).cuts.size - 1
}

pub spec fn Layout.cell_count(self, eras: Int) -> Int { @amounts * eras * @cards * @counts }

// A cell's position in a grid that has this many eras.
pub spec fn Layout.index(self, eras: Int, amount: Int, era: Int, card: Int, count: Int) -> Int {
  opaque
  ((amount * eras + era) * @cards + card) * @counts + count
}

pub spec fn Grid.index(self, cell: GridCell) -> Int {
  @layout.index(@era_count(), cell.amount, cell.era, cell.card, cell.count)
}

pub spec fn Grid.has(self, cell: GridCell) -> Bool {
  cell.amount < @layout.amounts
    and cell.era < @era_count()
    and cell.card < @layout.cards
    and cell.count < @layout.counts
}

// Whether a walk through the cells is at this one after `count` steps, or else has ended.
pub spec fn Grid.is_at(self, cell: GridCell, count: Int) -> Bool {
  @index(cell) == count and (@has(cell) or count == @layout.cell_count(@era_count()))
}

pub spec fn Grid.band_count(self, condition: Condition) -> Size {
  match condition {
    :date => @era_count()
    :card => @layout.cards
    :merchant => 0
    :amount => @layout.amounts
    :installments => @layout.counts
  }
}

pub spec fn GridCell.moved(self, condition: Condition, band: Size) -> GridCell {
  match condition {
    :date => GridCell { ..self, era: band }
    :card => GridCell { ..self, card: band }
    :merchant => self
    :amount => GridCell { ..self, amount: band }
    :installments => GridCell { ..self, count: band }
  }
}

// The kind that a cell has at the start of its era.
pub spec fn Grid.kind(self, owner: Int, cell: GridCell) -> Kind {
  date = @era_cuts.get(cell.era) else 0
  Kind { date, card: cell.card, merchant: owner - 1, amount: cell.amount, count: cell.count }
}

pub spec fn Grid.fits(self, cell: GridCell, local: Int) -> Bool {
  opaque
  0 <= local < 64 * @amounts.word_count
    and has_rule(@amounts.words, @amounts.word_count, cell.amount, local)
    and has_rule(@eras.words, @eras.word_count, cell.era, local)
    and has_rule(@cards.words, @cards.word_count, cell.card, local)
    and has_rule(@counts.words, @counts.word_count, cell.count, local)
}

pub spec fn Fitting.has(self, local: Int) -> Bool {
  if local / 64 == @next_word - 1 {
    has_bit(@left, local % 64)
  } else {
    local / 64 >= @next_word and @grid.fits(@cell, local)
  }
}

spec fn has_rule(words: [u64], word_count: Int, band: Int, rule: Int) -> Bool {
  opaque
  words.get(band * word_count + rule / 64) is some(word) and has_bit(word, rule % 64)
}

spec fn Passing.is_for(self, bands: Int, spans: [Span]) -> Bool {
  spans.size <= 64 * @word_count < spans.size + 64 and every band in 0..bands {
    every rule in 0..64 * @word_count {
      has_rule(@words, @word_count, band, rule) == (rule < spans.size and spans[rule].has(band))
    }
  }
}

// Whether these are all the rules for this owner's merchant, in order.
spec fn are_rules_for(rules: [Size], table: Table, owner: Int) -> Bool {
  merchants = table.axis(:merchant).spans
  rules.is_sorted()
    and (every rule in rules { rule < table.rules.size and merchants[rule].has(owner - 1) })
    and every rule, span in merchants {
      if span.has(owner - 1) { rules.has(rule) }
    }
}

spec fn are_date_cuts(cuts: [Size], table: Table, rules: [Size]) -> Bool {
  dates = table.axis(:date)
  is_rising(cuts) and (every cut in cuts { cut < dates.cuts.size }) and every rule in rules {
    dates.spans.get(rule) is some(span) and cuts.has(span.first) and cuts.has(span.end)
  }
}

pub spec fn Grid.is_for(self, table: Table, owner: Int) -> Bool {
  opaque

  claim if result {
    @layout.is_for(table)
      and is_rising(@era_cuts)
      and (every cut in @era_cuts { cut < table.axis(:date).cuts.size })
      and every rule in @rules { rule < table.rules.size }
  }

  @layout.is_for(table)
    and are_rules_for(@rules, table, owner)
    and are_date_cuts(@era_cuts, table, @rules)
    and @amounts.is_for(@layout.amounts, @rules.map(rule => table.axis(:amount).spans[rule]))
    and @cards.is_for(@layout.cards, @rules.map(rule => table.axis(:card).spans[rule]))
    and @counts.is_for(@layout.counts, @rules.map(rule => table.axis(:installments).spans[rule]))
    and @eras.word_count == @amounts.word_count
    and every era in 0..@era_count() {
      every local, rule in @rules {
        has_rule(@eras.words, @eras.word_count, era, local)
          == table.axis(:date).spans[rule].has(@era_cuts[era])
      }
    }
}

// A number has only one pair of digits, in any base.
pub proof fn digits_are_unique(base: Int, high: Int, low: Int, other_high: Int, other_low: Int) {
  require 0 <= low < base, 0 <= other_low < base
  claim (high * base + low == other_high * base + other_low)
    == (high == other_high and low == other_low)
  claim if high < other_high { high * base + low < other_high * base }
}

pub proof fn cell_has_its_own_index(grid: Grid, cell: GridCell) {
  require grid.has(cell)

  spec (eras, cards, counts) = (grid.era_count(), grid.layout.cards, grid.layout.counts)
  spec row = cell.amount * eras + cell.era
  claim 0 <= grid.index(cell) < grid.layout.cell_count(eras)
  claim every other: GridCell {
    if grid.has(other) and grid.index(other) == grid.index(cell) { other == cell }
  } by {
    other_row = other.amount * eras + other.era
    digits_are_unique(
      counts,
      row * cards + cell.card,
      cell.count,
      other_row * cards + other.card,
      other.count,
    )
  }
}

// The rules that fit a cell are those that fit its kind.
pub proof fn cell_is_like_its_kind(grid: Grid, table: Table, owner: Int, cell: GridCell) {
  require grid.is_for(table, owner), grid.has(cell)

  spec kind = grid.kind(owner, cell)
  claim grid.rules.is_sorted()
  claim every local: Size {
    grid.fits(cell, local) == (local < grid.rules.size and kind.fits(table, grid.rules[local]))
  }

  claim every rule in 0..table.rules.size {
    if kind.fits(table, rule) { grid.rules.has(rule) }
  }
}

// No rule of the merchant's can tell a date from the start of its era.
pub proof fn era_is_like_its_start(grid: Grid, table: Table, kind: Kind, era: Int) {
  require grid.is_for(table, kind.merchant + 1)
  require 0 <= era < grid.era_count(), grid.era_cuts[era] <= kind.date < grid.era_cuts[era + 1]

  spec start = kind.moved(:date, grid.era_cuts[era])
  claim every rule in 0..table.rules.size { kind.fits(table, rule) == start.fits(table, rule) }
  claim kind.winner(table) == start.winner(table)
}

pub spec fn era_of(cuts: [Size], date: Int) -> Int {
  opaque

  claim -1 <= result < cuts.size
  claim result < 0 or cuts[result] <= date
  claim result + 1 == cuts.size or date < cuts[result + 1]

  (cuts.find_where(cut => cut > date) else cuts.size) - 1
}

// A kind that some rule fits is in one of its merchant's cells.
pub proof fn matched_kind_has_a_cell(grid: Grid, table: Table, kind: Kind) {
  require grid.is_for(table, kind.merchant + 1), kind.winner(table) < table.rules.size
  claim 0 <= era_of(grid.era_cuts, kind.date) < grid.era_count()
  claim grid.layout.has(kind)

  prove grid.rules.has(kind.winner(table))
}

pub spec fn Layout.has(self, kind: Kind) -> Bool {
  0 <= kind.amount < @amounts and 0 <= kind.card < @cards and 0 <= kind.count < @counts
}

// A rule is one step away just if it wins a cell of the line, and doesn't fit this one.
pub proof fn line_has_the_steps(
  grid: Grid,
  table: Table,
  owner: Int,
  cell: GridCell,
  obstacle: Obstacle,
  condition: Condition,
  rule: Int,
) {
  require grid.is_for(table, owner), grid.has(cell), 0 <= rule < table.rules.size
  require obstacle.condition == condition, condition != :merchant

  spec kind = grid.kind(owner, cell)
  claim kind.is_step(table, obstacle, rule)
    == (not kind.fits(table, rule) and any band in 0..grid.band_count(condition) {
      grid.kind(owner, cell.moved(condition, band)).winner(table) == rule
    })

  span = table.axis(condition).spans[rule]
  if condition == :date {
    prove every band in 0..grid.era_count() {
      grid.kind(owner, cell.moved(:date, band)) == kind.moved(:date, grid.era_cuts[band])
    }

    prove every date in span.first..span.end {
      era = era_of(grid.era_cuts, date)
      if kind.moved(:date, date).winner(table) == rule {
        0 <= era < grid.era_count()
          and grid.kind(owner, cell.moved(:date, era)).winner(table) == rule
      }
    } by {
      matched_kind_has_a_cell(grid, table, kind.moved(:date, date))
      era_is_like_its_start(grid, table, kind.moved(:date, date), era_of(grid.era_cuts, date))
    }
  } else {
    prove every band in 0..grid.band_count(condition) {
      grid.kind(owner, cell.moved(condition, band)) == kind.moved(condition, band)
    }
  }
}

pub proof fn era_has_the_same_steps(
  grid: Grid,
  table: Table,
  kind: Kind,
  era: Int,
  obstacle: Obstacle,
  rule: Int,
) {
  require grid.is_for(table, kind.merchant + 1),
    0 <= rule < table.rules.size,
    0 <= era < grid.era_count()
  require grid.era_cuts[era] <= kind.date < grid.era_cuts[era + 1]

  spec start = kind.moved(:date, grid.era_cuts[era])
  claim obstacle == :merchant
    or kind.is_step(table, obstacle, rule) == start.is_step(table, obstacle, rule)

  era_is_like_its_start(grid, table, kind, era)
  if obstacle.condition is some(condition) and condition != :merchant {
    span = table.axis(condition).spans[rule]
    prove every band in span.first..span.end {
      kind.moved(condition, band).winner(table) == start.moved(condition, band).winner(table)
    } by {
      if condition != :date {
        era_is_like_its_start(grid, table, kind.moved(condition, band), era)
      }
    }
  }
}

pub spec fn Layout.shape_of(self, amount: Int, card: Int, count: Int) -> Int {
  opaque
  (amount * @cards + card) * @counts + count
}

pub spec fn Layout.shape_for(self, kind: Kind) -> Int {
  @shape_of(kind.amount, kind.card, kind.count)
}

pub proof fn kind_has_its_own_shape(layout: Layout, kind: Kind) {
  require layout.has(kind)

  claim 0 <= layout.shape_for(kind) < layout.amounts * (layout.cards * layout.counts)
  claim layout.cards * layout.counts > 0
    and layout.shape_for(kind) / (layout.cards * layout.counts) == kind.amount
  claim every other: Kind {
    if layout.has(other) and layout.shape_for(other) == layout.shape_for(kind) {
      (other.amount, other.card, other.count) == (kind.amount, kind.card, kind.count)
    }
  }
}
