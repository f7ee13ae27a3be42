// Every kind of payment that one merchant could have, with the rules that fit it.
//
// No rule can tell apart two payments that are in the same band of each condition. Such a
// combination of bands is a *cell*. A merchant's rules name few of the table's dates, so its grid
// has its own wider bands for those, which are its *periods*.
import masks
import ./table { Owner, Span, Table, shared }

// The number of bands of each of the conditions that all merchants' grids share.
pub data Layout { amounts: Size, cards: Size, counts: Size }

// The table mustn't be empty.
pub fn Layout.of(table: Table) -> Layout {
  Layout {
    amounts: table.axis(:amount).cuts.size - 1,
    cards: table.axis(:card).cuts.size - 1,
    counts: table.axis(:installments).cuts.size - 1,
  }
}

// Numbers the combinations of these three conditions' bands.
pub fn Layout.shape(self, amount: Size, card: Size, count: Size) -> Size {
  (amount * @cards + card) * @counts + count
}

pub data Cell { amount: Size, period: Size, card: Size, count: Size }

pub type Grid {
  // The shared rules and the merchant's own, in order. A position in this list is a *local* rule.
  pub readonly rules: List<Size>,

  // Where each period starts, and the last ends, as positions in the table's cuts of dates.
  pub readonly period_cuts: List<Size>,

  amounts: Passing,
  periods: Passing,
  cards: Passing,
  counts: Passing,
}

pub fn Grid.new(table: Table, owner: Owner) -> Grid {
  merchants = table.axis(:merchant).spans
  also = table.rules_by_owner[shared].filter(
    rule => merchants[rule].first < owner <= merchants[rule].end
  )
  rules = (table.rules_by_owner[owner] + also).sorted()
  period_cuts = date_cuts(table, rules)
  periods = rules.map(rule => {
    dates = table.axis(:date).spans[rule]
    Span {
      first: period_cuts.partition_point(cut => cut < dates.first),
      end: period_cuts.partition_point(cut => cut < dates.end),
    }
  })

  layout = Layout.of(table)
  Grid {
    amounts: Passing.new(layout.amounts, rules.map(rule => table.axis(:amount).spans[rule])),
    periods: Passing.new(max(period_cuts.size - 1, 0), periods),
    cards: Passing.new(layout.cards, rules.map(rule => table.axis(:card).spans[rule])),
    counts: Passing.new(layout.counts, rules.map(rule => table.axis(:installments).spans[rule])),
    rules,
    period_cuts,
  }
}

// The positions, in the table's cuts of dates, of those that these rules name.
pub fn date_cuts(table: Table, rules: [Size]) -> List<Size> {
  var spans = rules.map(rule => table.axis(:date).spans[rule])
  spans.dedup()
  var cuts: List<Size> = spans.map(span => span.first) + spans.map(span => span.end)
  cuts.sort()
  cuts.dedup()
  cuts
}

pub fn Grid.period_count(self) -> Size { max(@period_cuts.size - 1, 0) }

pub inline fn Grid.each_cell(self, layout: Layout, visit: fn(Cell)) {
  for amount in 0..layout.amounts {
    for period in 0..@period_count() {
      for card in 0..layout.cards {
        for count in 0..layout.counts { visit(Cell { amount, period, card, count }) }
      }
    }
  }
}

// Visits the local rules that fit a cell, in order.
pub inline fn Grid.each_fit(self, cell: Cell, visit: fn(Size)) {
  for word in 0..@amounts.word_count {
    var left = @amounts.word(cell.amount, word)
      & @periods.word(cell.period, word)
      & @cards.word(cell.card, word)
      & @counts.word(cell.count, word)
    while left != 0 {
      visit(64 * word + masks.first_set_bit(left))
      left = masks.clear_first_set_bit(left)
    }
  }
}

// For each band of one condition, a bit for each local rule that it passes.
type Passing { word_count: Size, words: List<u64> }

fn Passing.new(bands: Size, spans: [Span]) -> Passing {
  word_count = spans.size.ceil_div(64)
  var words = List.filled(bands * word_count, u64(0))
  for rule, span in spans {
    for band in span.first..span.end {
      words[band * word_count + rule / 64] |= u64(1) << (rule % 64)
    }
  }

  Passing { word_count, words }
}

inline fn Passing.word(self, band: Size, word: Size) -> u64 { @words[band * @word_count + word] }
