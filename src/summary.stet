// Everything that the report says, gathered a stretch of pages at a time.
import ./audit { Audit }
import ./catalog { Catalog }
import ./cheaper { Obstacle }
import ./fee_summary { FeeSummary, Totals }
import ./finder { places_per_lane }
import ./listing { Listed, Listing }
import ./mask { Lane, lanes }
import ./page { Rows }
import ./pairing
import ./period { Period }
import ./ranking { Ranking }
import ./refund_summary { RefundSummary }
import ./rule_file { Contract }
import ./rules { Match }
import ./statement { Statement, Stretch }
import ./table { Table }
import ./usage { Tally }

pub data NearMiss { listed: Listed, due: Match, cheaper: Match }

pub data Summary {
  fees: FeeSummary<Listed>,
  near_misses: List<Ranking<NearMiss>>,  // One for each Obstacle.
  tally: Tally,
  unmatched_payments: Listing = Listing.new(),
  refunds: RefundSummary,
}

// Each group keeps its `top` largest payments.
pub fn Summary.empty(table: Table, top: Size) -> Summary {
  Summary {
    fees: FeeSummary.empty<Listed>(top),
    near_misses: List.filled(Obstacle.all.size, Ranking.new<NearMiss>(top)),
    tally: Tally.new(table),
    refunds: RefundSummary.empty(top),
  }
}

pub fn Summary.of(statement: Statement, contract: Contract, period: Period, top: Size) -> Summary {
  catalog = Catalog.for_statement(contract.table, statement.rough_payment_count())
  var summary = statement.fold(
    contract,
    Summary.empty(contract.table, top),
    stretch => Summary.of_stretch(stretch, catalog, period, top),
    Summary.merge,
  )

  summary.refunds.add_verdicts(pairing.verdicts(statement, contract, summary.refunds.all), period)
  summary
}

fn Summary.of_stretch(stretch: Stretch, catalog: Catalog, period: Period, top: Size) -> Summary {
  var audit = Audit.new(catalog), summary = Summary.empty(catalog.table, top)
  stretch.each_batch(period, rows => {
    audit.match_with_near_misses(rows.batch())
    summary.add_payments(audit, rows)
    summary.add_near_misses(audit, rows)
    for row in rows.refunds() { summary.refunds.all.push(row.refund) }
  })

  summary.tally = audit.matcher.tally
  summary
}

// Adds up the correct payments together, and takes the others one at a time.
simd fn Summary.add_payments(edit self, audit: Audit, rows: Rows) {
  batch = rows.batch()
  matcher = audit.matcher
  no_rule = u32(audit.table.rules.size)
  others = mask
    .of_lanes(lane => batch.charged[lane] != matcher.fees[lane])
    .union(mask.of_lanes(lane => matcher.rules[lane] == no_rule))
    .intersection(mask.first_lanes(batch.size))

  var amount = 0, charged = 0
  for lane in 0..batch.size {
    amount += batch.amounts[lane]
    charged += batch.charged[lane]
  }

  for lane in others.members() {
    amount -= batch.amounts[lane]
    charged -= batch.charged[lane]
    @add_payment(audit, rows, lane)
  }

  @fees.correct.merge(Totals { count: batch.size - others.count(), amount, charged, due: charged })
}

fn Summary.add_payment(edit self, audit: Audit, rows: Rows, lane: Lane) {
  check = audit.fee_check(rows.batch(), lane)
  @fees.add(check, () => listed(rows, lane))
  if check.status is :unmatched { @unmatched_payments.push(listed(rows, lane)) }
}

// A vector holds one payment's savings, and so adds up all the obstacles' at once.
simd fn Summary.add_near_misses(edit self, audit: Audit, rows: Rows) {
  var counts = [0; places_per_lane], totals = [0; places_per_lane], floors = [0; places_per_lane]
  for at, group in @near_misses { floors[at] = max(group.floor, 0) }
  var large: [Lane; lanes] = [0; lanes], large_count = 0
  for lane in 0..rows.batch().size {
    var savings = [0; places_per_lane], above_floor = u8(0)
    for at in 0..places_per_lane {
      savings[at] = audit.finder.savings[lane * places_per_lane + at]
    }

    for at in 0..places_per_lane {
      counts[at] += min(savings[at], 1)
      totals[at] += savings[at]
    }

    for at in 0..places_per_lane {
      above_floor |= if savings[at] > floors[at] { u8(1) << at } else { 0 }
    }

    large[large_count] = lane
    large_count += Int(above_floor != 0)
  }

  for at, edit group in @near_misses { group.add_totals(counts[at], totals[at]) }
  for lane in large[..large_count] { @offer_near_misses(audit, rows, lane) }
}

fn Summary.offer_near_misses(edit self, audit: Audit, rows: Rows, lane: Lane) {
  due = audit.matcher.due(lane) else return
  for obstacle in Obstacle.all {
    cheaper = audit.near_miss(lane, obstacle) else continue
    edit group = @near_misses[Int(obstacle)]
    group.offer(due.fee - cheaper.fee, () => NearMiss { listed: listed(rows, lane), due, cheaper })
  }
}

fn listed(rows: Rows, lane: Lane) -> Listed {
  Listed {
    id: rows.id(lane),
    card: rows.card(lane),
    merchant: rows.merchant(lane),
    payment: rows.batch().payment(lane),
  }
}

// Adds the summary of the next stretch. Its refunds have only been gathered, and not yet checked.
pub fn Summary.merge(edit self, take later: Summary) {
  @fees.merge(take later.fees)
  for index, group in take later.near_misses { @near_misses[index].merge(group) }
  @tally.merge(later.tally)
  @unmatched_payments.append(take later.unmatched_payments)
  @refunds.all.append(take later.refunds.all)
}

// Whether every payment has a rule, and was charged that rule's fee, and every refund is correct.
pub fn Summary.is_clean(self) -> Bool { @fees.is_clean() and @refunds.fees.is_clean() }
