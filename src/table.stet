// The rule table, prepared for vector loops.
//
// Rules share most of their limits, such as the day on which a contract starts. So the limits on
// each condition are gathered into one sorted list of *cuts*, and a payment is compared with each
// cut only once, however many rules name it.
import ./plan { Plan }
import ./price { Price }
import ./rules { Condition, Range, Rule }
import ./shelf { Shelf }

// A rule's range, as two positions in the cuts. It has the values that are at least the first cut,
// and below the end one.
pub data Span { first: Size, end: Size }

pub spec fn Span.has(self, band: Int) -> Bool { @first <= band < @end }

pub fn Span.overlaps(self, other: Span) -> Bool { (@first < other.end) & (other.first < @end) }

// Most of a large table is rules for just one merchant. Those have that merchant as their *owner*,
// which is numbered by the cut that ends it.
pub type Owner = u32

// The owner of the rules that are for several merchants, or all.
pub const shared: Owner = 0

// One condition's cuts, and each rule's span of them.
pub type Axis { pub readonly cuts: List<Int>, pub readonly spans: List<Span> }
  claim is_rising(@cuts)

// Sorted, and with no repeats.
pub spec fn is_rising(items: [Int]) -> Bool {
  every later in 0..items.size {
    every earlier in 0..later { items[earlier] < items[later] }
  }
}

pub spec fn Axis.describes(self, rule: Int, range: Range) -> Bool {
  0 <= rule < @spans.size
    and @spans[rule].first < @cuts.size
    and @spans[rule].end < @cuts.size
    and @cuts[@spans[rule].first] == range.low
    and @cuts[@spans[rule].end] == range.high + 1
}

pub spec fn Axis.covers(self, span: Span) -> Bool {
  span.first < @cuts.size and span.end < @cuts.size
}

pub spec fn Axis.has(self, span: Span, value: Int) -> Bool {
  @covers(span) and @cuts[span.first] <= value < @cuts[span.end]
}

// A *band* has the values from one cut up to the next, and is numbered by the first of those.
pub spec fn Axis.is_in_band(self, value: Int, band: Int) -> Bool {
  0 <= band < @cuts.size - 1 and @cuts[band] <= value < @cuts[band + 1]
}

// A value that's below every cut has -1.
pub spec fn Axis.band_of(self, value: Int) -> Int {
  opaque

  claim -1 <= result < @cuts.size
  claim every at, cut in @cuts { (cut <= value) == (at <= result) }

  (@cuts.find_where(cut => cut > value) else @cuts.size) - 1
}

fn Axis.new(ranges: [Range]) -> Axis {
  claim result.spans.size == ranges.size
  claim every rule, range in ranges { result.describes(rule, range) }

  cuts = cuts_of(ranges)
  var spans = List<Span>()
  for range in ranges {
    spans.push(Span { first: position(cuts, range.low), end: position(cuts, range.high + 1) })
  }

  Axis { cuts, spans }
}

fn cuts_of(ranges: [Range]) -> List<Int> {
  claim is_rising(result)
  claim every range in ranges { result.has(range.low) and result.has(range.high + 1) }

  var cuts = List<Int>()
  for range in ranges {
    cuts.push(range.low)
    cuts.push(range.high + 1)
  }

  cuts.sort()
  cuts.dedup()
  cuts
}

fn position(cuts: [Int], cut: Int) -> Size {
  proved require cuts.is_sorted() and cuts.has(cut)
  claim result < cuts.size and cuts[result] == cut

  cuts.partition_point(each => each < cut)
}

pub type Table {
  pub readonly rules: List<Rule>,
  pub readonly axes: List<Axis>,

  // The rules' positions, in groups that share a minimum and a cap. Each is sorted by percentage.
  pub readonly price_families: List<List<Size>>,

  // A rule's *rank* is its position in those families, when they're joined end to end.
  pub readonly by_rank: List<Size>,
  pub readonly prices_by_rank: List<Price>,
  pub readonly ranks: List<u32>,

  pub readonly plan: Plan,
  pub readonly rules_by_owner: List<List<Size>>,
  owners: List<Owner>,  // Those of the merchants with low numbers, which is all that a file has.

  // Each owner's rules, and the merchants' own rules again, by card type.
  pub readonly owner_shelves: List<Shelf>,
  pub readonly card_shelves: List<Shelf>,
}
  claim are_axes_of(@axes, @rules)
  claim are_ranked(@rules, @by_rank, @prices_by_rank, @ranks)
  claim are_families(@price_families, @rules)
  claim @plan.is_for(@rules, @axes)
  claim @axes[Int(Condition.merchant)].is_sorted_into(@rules_by_owner)
  claim every merchant, owner in @owners {
    @axes[Int(Condition.merchant)].is_owner_at(merchant, owner)
  }

pub spec fn are_axes_of(axes: [Axis], rules: [Rule]) -> Bool {
  axes.size == Condition.all.size
    and (every axis in axes { axis.spans.size == rules.size })
    and every condition: Condition {
      every index, rule in rules { axes[Int(condition)].describes(index, rule.range(condition)) }
    }
}

// Whether each rule's rank leads back to it, and each rank has its rule's price.
spec fn are_ranked(rules: [Rule], by_rank: [Size], prices: [Price], ranks: [u32]) -> Bool {
  by_rank.size == prices.size == ranks.size == rules.size
    and (every rule, rank in ranks { by_rank.get(rank) == rule })
    and every rank, rule in by_rank { rule < rules.size and prices[rank] == rules[rule].price }
}

// Whether each rule is in a family, whose fees never go down from one rule to the next.
pub spec fn are_families(families: [List<Size>], rules: [Rule]) -> Bool {
  opaque
  (every rule in 0..rules.size {
    any family in families { family.has(rule) }
  }) and every family in families { is_family(family, rules.map(rule => rule.price)) }
}

pub spec fn is_family(family: [Size], prices: [Price]) -> Bool {
  (every rule in family { rule < prices.size }) and every later in 0..family.size {
    every earlier in 0..later {
      (first, second) = (prices[family[earlier]], prices[family[later]])
      first.minimum == second.minimum and first.cap == second.cap and first.rate <= second.rate
    }
  }
}

pub proof fn Table.rule_is_described(self, rule: Int) {
  require 0 <= rule < @rules.size
  claim @axis(:date).describes(rule, @rules[rule].dates)
  claim @axis(:card).describes(rule, @rules[rule].cards)
  claim @axis(:merchant).describes(rule, @rules[rule].merchants)
  claim @axis(:amount).describes(rule, @rules[rule].amounts)
  claim @axis(:installments).describes(rule, @rules[rule].installments)
}

pub fn Table.new(take rules: List<Rule>) -> Table {
  claim result.rules == old rules

  axes = Condition.all.map(condition => Axis.new(rules.map(rule => rule.range(condition))))
  price_families = families_of(rules.map(rule => rule.price))
  by_rank = price_families.flatten()
  prices_by_rank = by_rank.map(rule => rules[rule].price)
  var ranks = List.filled(rules.size, u32(0))
  for rank, rule in by_rank {
    invariant every done in by_rank[..rank] { by_rank.get(ranks[done]) == done }

    ranks[rule] = u32(rank)
  }

  merchants = axes[Int(Condition.merchant)]
  rules_by_owner = merchants.rules_by_owner()
  owners = List.filled_by(merchants.cuts.size, merchant => merchants.owner_at(merchant))
  plan = Plan.new(rules, axes, rules_by_owner)
  owner_shelves = rules_by_owner.map(own => Shelf.new(own, plan.prices))
  card_shelves = axes[Int(Condition.card)].rules_by_owner().map(for_card => {
    owned = for_card.filter(rule => merchants.owner_of(merchants.spans[rule]) != shared)
    Shelf.new(owned, plan.prices)
  })

  Table {
    rules,
    axes,
    price_families,
    by_rank,
    prices_by_rank,
    ranks,
    plan,
    rules_by_owner,
    owners,
    owner_shelves,
    card_shelves,
  }
}

fn Axis.rules_by_owner(self) -> List<List<Size>> {
  claim @is_sorted_into(result)

  var found = List.filled(@cuts.size + 1, List<Size>())
  for rule, span in @spans { found[@owner_of(span)].push(rule) }

  found
}

// Whether each owner's list has just its own rules, and all of them.
pub spec fn Axis.is_sorted_into(self, by_owner: [List<Size>]) -> Bool {
  by_owner.size == @cuts.size + 1
    and (every rule in 0..@spans.size {
      @owner(rule) < by_owner.size and by_owner[@owner(rule)].has(rule)
    })
    and every owner, own in by_owner {
      every rule in own { rule < @spans.size and @owner(rule) == owner }
    }
}

pub spec fn Axis.owner(self, rule: Int) -> Int {
  span = @spans.get(rule) else return shared
  if span.end == span.first + 1 and @cuts.size > 2 { span.end } else { shared }
}

// Whether this owner's rules, and no other's, are for this merchant.
pub spec fn Axis.is_owner_at(self, merchant: Int, owner: Int) -> Bool {
  every end in 1..@cuts.size { (@cuts[end - 1] <= merchant < @cuts[end]) == (owner == end) }
}

pub fn Axis.owner_of(self, span: Span) -> Owner {
  if span.end == span.first + 1 and @cuts.size > 2 { u32(span.end) } else { shared }
}

// The merchants that are outside all the cuts get the last number, which owns no rules.
fn Axis.owner_at(self, merchant: Size) -> Owner {
  claim @is_owner_at(merchant, result)

  end = @cuts.partition_point(cut => cut <= merchant)
  u32(if end == 0 { @cuts.size } else { end })
}

pub inline fn Table.owner_of_merchant(self, merchant: Size) -> Owner {
  claim @axis(:merchant).is_owner_at(merchant, result)

  if merchant < @owners.size { @owners[merchant] } else { @axis(:merchant).owner_at(merchant) }
}

fn families_of(prices: [Price]) -> List<List<Size>> {
  spec all = result.flat_map(family => family)
  claim all.size == prices.size and every rule in all { rule < prices.size }
  claim every rule in 0..prices.size { all.has(rule) }
  claim every rule in 0..prices.size {
    any family in result { family.has(rule) }
  }

  claim every family in result { is_family(family, prices) }

  var order: List<Size> = List.filled_by(prices.size, rule => rule)
  order.sort_by(rule => (prices[rule].minimum, prices[rule].cap, prices[rule].rate))
  var families = List<List<Size>>(), start: Size = 0
  for at, rule in order {
    invariant families.flat_map(family => family) == order[..start]

    invariant every each in start..min(at + 1, order.size) {
      limits_of(prices[order[each]]) == limits_of(prices[order[start]])
    }

    invariant at < order.size or start == at

    if order.get(at + 1) is some(next) and limits_of(prices[next]) == limits_of(prices[rule]) {
      continue
    }

    families.push(copy order[start..at + 1])
    start = at + 1
  }

  families
}

fn limits_of(terms: Price) -> (Int, Int) { (terms.minimum, terms.cap) }

pub fn Table.axis(self, condition: Condition) -> read Axis { @axes[Int(condition)] }

// The merchants' own rules that may be for this card type are on this shelf, or on the shared one.
pub fn Table.card_shelf(self, card: Size) -> Size { @axis(:card).owner_at(card) }
