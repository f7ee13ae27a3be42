// A run of payments, matched against the table. The rest is worked out when a command asks for it.
import ./batch { Batch }
import ./causes { Explanation }
import ./cheaper { Obstacle }
import ./mask { lanes }
import ./matcher
import ./plain
import ./rules { Match, Payment }
import ./table { Table }
import ./usage { Usage }

pub type Audit {
  pub readonly table: read Table,
  pub readonly payments: [Payment],
  pub readonly dues: List<Match?>,  // Each payment's rule and fee, or none if no rule fits.
  batches: List<Batch>,
}

pub fn Audit.new(table: Table, payments: [Payment]) -> Audit {
  // Every payment gets the rule and the fee that the plain search gives, or none if that does.
  claim result.dues.size == payments.size
  claim every index, payment in payments {
    result.dues[index] == plain.search(table.rules, payment)
  }

  // A rule never applies outside its dates.
  claim every index, payment in payments {
    if result.dues[index] is some(due) {
      table.rules[due.rule].dates.low <= payment.day <= table.rules[due.rule].dates.high
    }
  }

  // A payment is only unmatched if no rule fits it.
  claim every index, payment in payments {
    if result.dues[index] is none {
      every rule in table.rules { not plain.fits(rule, payment) }
    }
  }

  var dues = List<Match?>(), batches = List<Batch>()
  while dues.size < payments.size {
    batch = Batch.new(table, payments[dues.size..].first_items(lanes))
    dues.append(matcher.match_all(batch))
    batches.push(batch)
  }

  Audit { table, payments, dues, batches }
}

// Returns none if the payment's fee is right, or it has no rule.
pub fn Audit.explanation(self, index: Size) -> Explanation? {
  due = try @dues[index]
  causes.explain(@table, @table.rules[due.rule].price, @payments[index])
}

// For each payment, the cheapest rule that only this obstacle keeps it from.
pub fn Audit.near_misses(self, obstacle: Obstacle) -> List<Match?> {
  var misses = List<Match?>()
  for batch in @batches {
    dues = @dues[misses.size..misses.size + batch.payments.size]
    misses.append(cheaper.near_misses(batch, dues, obstacle))
  }

  misses
}

// How each rule was used.
pub fn Audit.usages(self) -> List<Usage> { usage.count(@table.rules.size, @batches, @dues) }
