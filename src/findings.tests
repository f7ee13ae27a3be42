// All that an audit finds for a list of payments, however many batches that takes.
import ./audit { Audit }
import ./cheaper { Obstacle }
import ./columns { Columns }
import ./mask { lanes }
import ./rules { Match, Payment }
import ./shortlist { Shortlists }
import ./table { Table }
import ./usage { Tally }

pub fn dues(table: Table, payments: [Payment]) -> List<Match?> {
  var audit = Audit.new(table), found = List<Match?>()
  for batch in payments.chunks(lanes) {
    audit.match_all(Columns.of(batch))
    for lane in 0..batch.size { found.push(audit.matcher.due(lane)) }
  }

  found
}

pub fn tally(table: Table, payments: [Payment]) -> Tally {
  var audit = Audit.new(table)
  for batch in payments.chunks(lanes) { audit.match_all(Columns.of(batch)) }
  audit.matcher.tally
}

// For each obstacle, each payment's near miss.
pub fn near_misses(
  table: Table,
  payments: [Payment],
  shortlists: Shortlists? = none,
) -> List<List<Match?>> {
  var audit = Audit.new(table), found = List.filled(Obstacle.all.size, List<Match?>())
  for batch in payments.chunks(lanes) {
    columns = Columns.of(batch)
    audit.match_all(columns)
    audit.find_near_misses(columns, shortlists)
    for at, obstacle in Obstacle.all {
      for lane in 0..batch.size { found[at].push(audit.near_miss(lane, obstacle)) }
    }
  }

  found
}
