// Every kind of payment that one merchant could have, with the rules that fit it.
//
// No rule can tell apart two payments that are in the same band of each condition. Such a
// combination of bands is a *cell*. A merchant's rules name few of the table's dates, so its grid
// has its own wider bands for those, which are its *eras*.
part proofs/grid

import masks
import ./cheaper { Obstacle }
import ./kind { Kind }
import ./rules { Condition }
import ./table { Owner, Span, Table, is_rising, shared }

// The number of bands of each of the conditions that all merchants' grids share.
pub data Layout { amounts: Size, cards: Size, counts: Size }

// The table mustn't be empty.
pub fn Layout.of(table: Table) -> Layout {
  claim result.is_for(table)

  Layout {
    amounts: table.axis(:amount).cuts.size - 1,
    cards: table.axis(:card).cuts.size - 1,
    counts: table.axis(:installments).cuts.size - 1,
  }
}

// Numbers the combinations of these three conditions' bands.
pub fn Layout.shape(self, amount: Size, card: Size, count: Size) -> Size {
  claim result == @shape_of(amount, card, count)

  (amount * @cards + card) * @counts + count
}

pub data GridCell { amount: Size, era: Size, card: Size, count: Size }

pub type Grid {
  pub readonly layout: Layout,

  // The shared rules and the merchant's own, in order. A position in this list is a *local* rule.
  pub readonly rules: List<Size>,

  // Where each era starts, and the last ends, as positions in the table's cuts of dates.
  pub readonly era_cuts: List<Size>,

  amounts: Passing,
  eras: Passing,
  cards: Passing,
  counts: Passing,
}

pub fn Grid.new(table: Table, owner: Owner) -> Grid {
  claim result.is_for(table, owner)

  rules = rules_for(table, owner)
  era_cuts = date_cuts(table, rules)
  eras = rules.map(rule => {
    dates = table.axis(:date).spans[rule]
    Span {
      first: era_cuts.partition_point(cut => cut < dates.first),
      end: era_cuts.partition_point(cut => cut < dates.end),
    }
  })

  layout = Layout.of(table)
  Grid {
    layout,
    amounts: Passing.new(layout.amounts, rules.map(rule => table.axis(:amount).spans[rule])),
    eras: Passing.new(max(era_cuts.size - 1, 0), eras),
    cards: Passing.new(layout.cards, rules.map(rule => table.axis(:card).spans[rule])),
    counts: Passing.new(layout.counts, rules.map(rule => table.axis(:installments).spans[rule])),
    rules,
    era_cuts,
  }
}

// The shared owner stands for no merchant, and so has none.
fn rules_for(table: Table, owner: Owner) -> List<Size> {
  claim are_rules_for(result, table, owner)

  if owner == shared { return [] }

  merchants = table.axis(:merchant).spans
  also = table.rules_by_owner[shared].filter(
    rule => merchants[rule].first < owner <= merchants[rule].end
  )
  (table.rules_by_owner[owner] + also).sorted()
}

// The positions, in the table's cuts of dates, of those that these rules name.
pub fn date_cuts(table: Table, rules: [Size]) -> List<Size> {
  proved require every rule in rules { rule < table.rules.size }
  claim are_date_cuts(result, table, rules)

  var spans = rules.map(rule => table.axis(:date).spans[rule])
  spec all = spans
  prove every span in all { table.axis(:date).covers(span) }

  spans.dedup()
  prove every span in spans { all.has(span) }
  var cuts: List<Size> = spans.map(span => span.first) + spans.map(span => span.end)
  prove every at, span in spans { cuts[at] == span.first and cuts[spans.size + at] == span.end }
  prove every span in all { cuts.has(span.first) and cuts.has(span.end) }
  spec named = cuts
  cuts.sort()
  cuts.dedup()
  prove every cut in named { cuts.has(cut) }
  prove every at, rule in rules { table.axis(:date).spans.get(rule) == all[at] }
  cuts
}

pub fn Grid.era_count(self) -> Size { max(@era_cuts.size - 1, 0) }

pub fn Grid.cell_count(self) -> Size {
  claim result == @layout.cell_count(@era_count())

  @layout.amounts * @era_count() * @layout.cards * @layout.counts
}

// The cells are in order of amount, then era, card and count.
pub inline fn Grid.next(self, cell: GridCell) -> GridCell {
  proved require @has(cell)
  claim @is_at(result, @index(cell) + 1)
  claim result.amount == cell.amount or (result.era, result.card, result.count) == (0, 0, 0)

  if cell.count + 1 < @layout.counts { return GridCell { ..cell, count: cell.count + 1 } }
  if cell.card + 1 < @layout.cards { return GridCell { ..cell, card: cell.card + 1, count: 0 } }
  if cell.era + 1 < @era_count() {
    return GridCell { amount: cell.amount, era: cell.era + 1, card: 0, count: 0 }
  }

  GridCell { amount: cell.amount + 1, era: 0, card: 0, count: 0 }
}

// Changing one condition moves a payment along a *line* of cells, which are `stride` apart.
pub data Line { own_band: Size, size: Size, stride: Size }

pub inline fn Grid.line(self, cell: GridCell, condition: Condition) -> Line {
  require condition != :merchant
  claim result.size == @band_count(condition)
  claim every band: Size {
    @index(cell.moved(condition, band)) == @index(cell) + (band - result.own_band) * result.stride
  }

  Layout { amounts, cards, counts } = @layout
  match condition {
    :installments => Line { own_band: cell.count, size: counts, stride: 1 }
    :card => Line { own_band: cell.card, size: cards, stride: counts }
    :date => Line { own_band: cell.era, size: @era_count(), stride: cards * counts }
    else => Line { own_band: cell.amount, size: amounts, stride: @era_count() * cards * counts }
  }
}

// The local rules that fit a cell, in order.
pub inline fn Grid.fitting(self, cell: GridCell) -> Fitting {
  claim every local: Size { result.has(local) == @fits(cell, local) }

  Fitting { grid: self, cell }
}

// `left` has the bits that are still to come from the words before `next_word`.
pub type Fitting { grid: read Grid, cell: GridCell, next_word: Size = 0, left: u64 = 0 }
  claim @next_word > 0 or @left == 0

pub Fitting is Iterator {
  inline fn next(edit self) -> Size? {
    claim every local: Size { (old self).has(local) == (@has(local) or result == local) }
    claim every local: Size {
      if @has(local) { result is some(first) and first < local }
    }

    while @left == 0 {
      if @next_word >= @grid.amounts.word_count { return none }
      @left = @grid.fitting_word(@cell, @next_word)
      @next_word += 1
    }

    local = 64 * (@next_word - 1) + masks.first_set_bit(@left)
    @left = masks.clear_first_set_bit(@left)
    local
  }
}

inline fn Grid.fitting_word(self, cell: GridCell, word: Size) -> u64 {
  proved require word < @amounts.word_count
  claim every bit in 0..64 { has_bit(result, bit) == @fits(cell, 64 * word + bit) }

  @amounts.word(cell.amount, word)
    & @eras.word(cell.era, word)
    & @cards.word(cell.card, word)
    & @counts.word(cell.count, word)
}

// The first local rule that fits a cell, or the number of them if none does.
pub inline fn Grid.winner(self, cell: GridCell) -> Size {
  claim (result == @rules.size and every local: Size { not @fits(cell, local) })
    or (@fits(cell, result) and every local in 0..result { not @fits(cell, local) })

  var fitting = @fitting(cell)
  fitting.next() else @rules.size
}

// For each band of one condition, a bit for each local rule that it passes.
type Passing { word_count: Size, words: List<u64> }

fn Passing.new(bands: Size, spans: [Span]) -> Passing {
  claim result.is_for(bands, spans)

  word_count = spans.size.ceil_div(64)
  var words = List.filled(bands * word_count, u64(0))
  for rule, span in spans {
    for band in span.first..span.end {
      invariant every other in 0..bands {
        every each in 0..64 * word_count {
          has_rule(words, word_count, other, each)
            == if each == rule {
              span.has(other) and other < band
            } else {
              each < rule and spans[each].has(other)
            }
        }
      }

      set_rule(edit words, word_count, band, rule)
    }
  }

  Passing { word_count, words }
}

inline fn set_rule(edit words: [u64], word_count: Size, band: Size, rule: Size) {
  proved require rule < 64 * word_count
  claim every other: Size {
    every each in 0..64 * word_count {
      has_rule(words, word_count, other, each)
        == (has_rule(old words, word_count, other, each) or (other, each) == (band, rule))
    }
  }

  words[band * word_count + rule / 64] |= u64(1) << (rule % 64)
}

inline fn Passing.word(self, band: Size, word: Size) -> u64 {
  claim every bit in 0..64 {
    has_bit(result, bit) == has_rule(@words, @word_count, band, 64 * word + bit)
  }

  @words[band * @word_count + word]
}
