// A run of payments, matched against the table. The rest is worked out when a command asks for it.
import ./batch { Batch }
import ./causes { Explanation }
import ./cheaper { Obstacle }
import ./columns { Columns }
import ./mask { lanes }
import ./matcher { Matcher }
import ./rules { Match, Payment }
import ./table { Table }
import ./usage { Tally }

pub type Audit {
  pub readonly table: read Table,
  pub readonly payments: [Payment],
  pub readonly dues: List<Match?>,  // Each payment's rule and fee, or none if no rule fits.
  pub readonly tally: Tally,
}

pub fn Audit.new(table: Table, payments: [Payment]) -> Audit {
  var matcher = Matcher.new(table), dues = List<Match?>()
  for batch in payments.chunks(lanes) {
    matcher.match_all(Columns.of(batch))
    for lane in 0..batch.size { dues.push(matcher.due(lane)) }
  }

  Audit { table, payments, dues, tally: matcher.tally }
}

// Returns none if the payment's fee is right, or it has no rule.
pub fn Audit.explanation(self, index: Size) -> Explanation? {
  due = try @dues[index]
  causes.explain(@table, @table.rules[due.rule].price, @payments[index])
}

// For each payment, the cheapest rule that only this obstacle keeps it from.
pub fn Audit.near_misses(self, obstacle: Obstacle) -> List<Match?> {
  var misses = List<Match?>()
  for payments in @payments.chunks(lanes) {
    batch = Batch.new(@table, payments)
    dues = @dues[misses.size..misses.size + batch.payments.size]
    misses.append(cheaper.near_misses(batch, dues, obstacle))
  }

  misses
}
