// All that an audit finds for a list of payments, however many batches that takes.
import ./audit { Audit }
import ./batch { Batch }
import ./catalog { Catalog }
import ./cheaper { Obstacle }
import ./mask { lanes }
import ./rules { Match, Payment }
import ./shortlist { Shortlists }
import ./table { Table }
import ./usage { Tally }

pub fn dues(table: Table, payments: [Payment]) -> List<Match?> {
  catalog = Catalog.new(table)
  var audit = Audit.new(catalog), found = List<Match?>()
  for batch in payments.chunks(lanes) {
    audit.match_all(Batch.of(batch))
    for lane in 0..batch.size { found.push(audit.matcher.due(lane)) }
  }

  found
}

pub fn tally(table: Table, payments: [Payment]) -> Tally {
  catalog = Catalog.new(table)
  var audit = Audit.new(catalog)
  for batch in payments.chunks(lanes) { audit.match_all(Batch.of(batch)) }
  audit.matcher.tally
}

// For each obstacle, each payment's near miss.
pub fn near_misses(
  table: Table,
  payments: [Payment],
  shortlists: Shortlists? = none,
) -> List<List<Match?>> {
  catalog = Catalog.new(table, shortlists)
  var audit = Audit.new(catalog), found = List.filled(Obstacle.all.size, List<Match?>())
  for batch in payments.chunks(lanes) {
    audit.match_with_near_misses(Batch.of(batch))
    for at, obstacle in Obstacle.all {
      for lane in 0..batch.size { found[at].push(audit.near_miss(lane, obstacle)) }
    }
  }

  found
}
