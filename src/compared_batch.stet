// Up to 512 payments, compared with every cut of a table. After that, testing a rule on all of them
// takes a few operations on masks.
//
// Only the whole-table search in cheaper.stet and "it needs" in needs.stet use this. The matcher
// has its own comparisons, of just the cuts that a batch spans.
import ./mask { Mask, lanes }
import ./plain
import ./rules { Condition, Payment }
import ./table { Table }

// One value of each payment.
type Column = [Int; lanes]

pub type ComparedBatch {
  pub readonly table: read Table,
  pub readonly payments: [Payment],
  pub readonly present: Mask,  // The lanes that have a payment.

  // For each condition and each of its cuts, the payments whose value is at least that cut.
  at_least: List<List<Mask>>,
}
  claim @payments.size <= lanes and @at_least.size == Condition.all.size
  claim every lane in 0..lanes { @present.has(lane) == (lane < @payments.size) }
  claim every condition: Condition {
    are_compared(@at_least[Int(condition)], @payments, condition, @table.axis(condition).cuts)
  }

spec fn are_compared(
  at_least: [Mask],
  payments: [Payment],
  condition: Condition,
  cuts: [Int],
) -> Bool {
  at_least.size == cuts.size and every index, cut in cuts {
    every lane, payment in payments {
      at_least[index].has(lane) == (payment.value(condition) >= cut)
    }
  }
}

pub fn ComparedBatch.new(table: Table, payments: [Payment]) -> ComparedBatch {
  require payments.size <= lanes
  claim result.table.rules == table.rules and result.payments == payments

  at_least = Condition.all.map(
    condition => compare(column_of(payments, condition), table.axis(condition).cuts)
  )

  ComparedBatch { table, payments, present: mask.of_lanes(lane => lane < payments.size), at_least }
}

// The lanes after the last payment are below every cut, so they're in no rule's mask.
inline fn column_of(payments: [Payment], condition: Condition) -> Column {
  require payments.size <= lanes
  claim every lane, payment in payments { result[lane] == payment.value(condition) }

  var column: Column = [Int.min_value(); lanes]
  for lane, payment in payments { column[lane] = payment.value(condition) }
  column
}

simd fn compare(column: Column, cuts: [Int]) -> List<Mask> {
  claim result.size == cuts.size
  claim every index, cut in cuts {
    every lane in 0..lanes { result[index].has(lane) == (column[lane] >= cut) }
  }

  var found = List<Mask>()
  found.reserve(cuts.size)
  for cut in cuts { found.push(mask.of_lanes(lane => column[lane] >= cut)) }
  found
}

// The payments that pass one condition of a rule.
pub inline fn ComparedBatch.passing(self, rule: Size, condition: Condition) -> Mask {
  require rule < @table.rules.size
  claim every lane, payment in @payments {
    result.has(lane) == @table.rules[rule].passes(condition, payment)
  }

  span = @table.axis(condition).spans[rule]
  at_least = @at_least[Int(condition)]
  at_least[span.first].without(at_least[span.end])
}

// The payments that pass all of a rule's conditions.
pub inline fn ComparedBatch.fitting(self, rule: Size) -> Mask {
  require rule < @table.rules.size
  claim every lane, payment in @payments {
    result.has(lane) == plain.fits(@table.rules[rule], payment)
  }

  @passing(rule, :date)
    .intersection(@passing(rule, :card))
    .intersection(@passing(rule, :merchant))
    .intersection(@passing(rule, :amount))
    .intersection(@passing(rule, :installments))
}

// For each rule, the payments that pass all of its conditions.
pub simd fn ComparedBatch.fitting_each(self) -> List<Mask> {
  claim result.size == @table.rules.size
  claim every at, rule in @table.rules {
    every lane, payment in @payments { result[at].has(lane) == plain.fits(rule, payment) }
  }

  List.filled_by(@table.rules.size, rule => @fitting(rule))
}

// The payments that pass a rule's other four conditions.
pub inline fn ComparedBatch.passing_all_but(self, rule: Size, skipped: Condition) -> Mask {
  claim every lane, payment in @payments {
    result.has(lane) == @table.rules[rule].passes_all_but(skipped, payment)
  }

  var passing = @present
  for condition in Condition.all {
    if condition != skipped { passing = passing.intersection(@passing(rule, condition)) }
  }

  passing
}
