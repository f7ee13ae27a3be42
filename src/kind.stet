// What the proofs about shortlists call a *kind* of payment, which is a band of each condition. No
// rule can tell apart two payments of one kind. The program doesn't run any of this.
import ./cheaper { Obstacle }
import ./plain
import ./rules { Condition, Payment }
import ./table { Table }

pub spec data Kind { date: Int, card: Int, merchant: Int, amount: Int, count: Int }

pub spec fn Kind.of(table: Table, payment: Payment) -> Kind {
  Kind {
    date: table.axis(:date).band_of(payment.day),
    card: table.axis(:card).band_of(payment.card),
    merchant: table.axis(:merchant).band_of(payment.merchant),
    amount: table.axis(:amount).band_of(payment.amount),
    count: table.axis(:installments).band_of(payment.installments),
  }
}

pub spec fn Kind.moved(self, condition: Condition, band: Int) -> Kind {
  match condition {
    :date => Kind { ..self, date: band }
    :card => Kind { ..self, card: band }
    :merchant => Kind { ..self, merchant: band }
    :amount => Kind { ..self, amount: band }
    :installments => Kind { ..self, count: band }
  }
}

pub spec fn Kind.fits(self, table: Table, rule: Int) -> Bool {
  0 <= rule < table.rules.size
    and table.axis(:date).spans[rule].has(@date)
    and table.axis(:card).spans[rule].has(@card)
    and table.axis(:merchant).spans[rule].has(@merchant)
    and table.axis(:amount).spans[rule].has(@amount)
    and table.axis(:installments).spans[rule].has(@count)
}

// The first rule that fits, or the number of rules if none does.
pub spec fn Kind.winner(self, table: Table) -> Int {
  opaque

  claim 0 <= result <= table.rules.size and (result == table.rules.size or @fits(table, result))
  claim every rule in 0..result { not @fits(table, rule) }

  range_list(0, table.rules.size).find_where(rule => @fits(table, rule)) else table.rules.size
}

// Whether only this obstacle keeps such a payment from the rule.
pub spec fn Kind.is_step(self, table: Table, obstacle: Obstacle, rule: Int) -> Bool {
  opaque

  claim if result { 0 <= rule < table.rules.size }

  condition = obstacle.condition else return @fits(table, rule)
  span = table.axis(condition).spans.get(rule) else return false
  not @fits(table, rule)
    and any band in span.first..span.end { @moved(condition, band).winner(table) == rule }
}

pub proof fn payment_is_like_its_kind(table: Table, payment: Payment) {
  spec kind = Kind.of(table, payment)
  claim plain.first_fit(table.rules, payment) == kind.winner(table)
  claim every obstacle: Obstacle {
    every rule in 0..table.rules.size {
      cheaper.is_one_step(table.rules, payment, obstacle, rule)
        == kind.is_step(table, obstacle, rule)
    }
  } by {
    step_is_like_its_kinds(table, payment, obstacle, rule)
  }

  prove every at, rule in table.rules { plain.fits(rule, payment) == kind.fits(table, at) }
}

proof fn bands_pass_as_values_do(table: Table, payment: Payment, rule: Int) {
  require 0 <= rule < table.rules.size

  spec kind = Kind.of(table, payment)
  claim plain.fits(table.rules[rule], payment) == kind.fits(table, rule)
  claim every condition: Condition {
    every band: Int {
      kind.moved(condition, band).fits(table, rule)
        == (table.axis(condition).spans[rule].has(band)
          and table.rules[rule].passes_all_but(condition, payment))
    }
  }

  table.rule_is_described(rule)
}

proof fn step_is_like_its_kinds(table: Table, payment: Payment, obstacle: Obstacle, rule: Int) {
  require 0 <= rule < table.rules.size

  spec kind = Kind.of(table, payment)
  claim cheaper.is_one_step(table.rules, payment, obstacle, rule)
    == kind.is_step(table, obstacle, rule)

  cheaper.step_is_to_a_band(table, payment, obstacle, rule)
  bands_pass_as_values_do(table, payment, rule)
  if obstacle.condition is some(condition) {
    span = table.axis(condition).spans[rule]
    prove every band in span.first..span.end {
      (kind.moved(condition, band).winner(table) == rule)
        == (table.rules[rule].passes_all_but(condition, payment)
          and not cheaper.is_taken(table, payment, condition, band, rule))
    } by {
      prove every other in 0..table.rules.size {
        kind.moved(condition, band).fits(table, other)
          == (table.axis(condition).spans[other].has(band)
            and table.rules[other].passes_all_but(condition, payment))
      }
    }
  }
}
