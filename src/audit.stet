// One core's view of a batch of payments: their rules and fees, the likely causes of wrong ones,
// and their cheaper rates. It's used again for batch after batch.
import ./batch { Batch }
import ./catalog { Catalog }
import ./causes
import ./cheaper { Obstacle }
import ./fee_check { Due, FeeCheck, Status }
import ./finder { Finder }
import ./mask { Lane }
import ./matcher { Matcher }
import ./rules { Match }
import ./table { Table }

pub type Audit {
  pub readonly table: read Table,
  pub readonly matcher: Matcher,
  pub readonly finder: Finder = Finder.new(),
  catalog: read Catalog,
}
  claim identical(@matcher.table, @table) and identical(@catalog.table, @table)

pub fn Audit.new(catalog: Catalog) -> Audit {
  Audit { table: catalog.table, matcher: Matcher.new(catalog.table), catalog }
}

pub fn Audit.match_all(edit self, batch: Batch) { @matcher.match_all(batch) }

pub fn Audit.match_with_near_misses(edit self, batch: Batch) {
  @matcher.match_all(batch)
  @finder.find_all(@matcher, batch, @catalog.shortlists)
}

pub fn Audit.fee_check(self, batch: Batch, lane: Lane) -> FeeCheck {
  payment = batch.payment(lane)
  status = match @matcher.due(lane) {
    some(Match { rule, fee }) =>
      Status.of(Due { rule, fee }, causes.explain(@table, @table.plan.prices[rule], payment))
    none => Status.unmatched
  }

  FeeCheck { amount: payment.amount, charged: payment.charged, status }
}

pub fn Audit.near_miss(self, lane: Lane, obstacle: Obstacle) -> Match? {
  @finder.miss(@matcher, lane, obstacle)
}
