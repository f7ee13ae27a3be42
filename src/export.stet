// The commands that write CSV. Each has a loop that stores the commonest kind of row directly, and
// a function that it calls for any other.
import io
import ./audit { Audit }
import ./cheaper { Obstacle }
import ./finder { places_per_lane }
import ./installments
import ./labels { Ids, Labels }
import ./mask { Lane }
import ./output { Cell, Output, end_row, put_amount, put_blank, put_count }
import ./page { Rows }
import ./relay
import ./rule_file { Contract }
import ./shortlist { Shortlists }
import ./statement { Cursor, Statement }

pub table Format | header: Str {
  lines          | "id,status,rule,amount,charged,due,difference,cause,rule_used"
  schedule       | "id,installment,of,amount,fee,net"
  near_misses    | "id,obstacle,rule,due,cheaper_rule,cheaper_fee,saving"
}

// The statement has to have been checked.
pub fn print(format: Format, statement: Statement, contract: Contract) {
  shortlists = if format is :near_misses {
    shortlist.for_statement(contract.table, statement.rough_payment_count())
  } else {
    none
  }

  job = Job {
    format,
    shortlists,
    rules: Labels.new(contract.table.rules.map(rule => rule.name[..]) + [""]),
    obstacles: Labels.new(Obstacle.all.map(obstacle => obstacle.name)),
  }

  io.write_stdout("{format.header}\n")
  relay.print(
    statement.page_count(),
    () => Worker { cursor: Cursor.new(statement, contract), audit: Audit.new(contract.table) },
    (edit worker, page, edit out) => worker.write_page(page, job, edit out),
  )
  statement.fail_if_changed()
}

// What all the cores share. The last rule is for an unmatched payment, and its name isn't plain.
type Job { format: Format, shortlists: Shortlists?, rules: Labels, obstacles: Labels }

type Worker { cursor: Cursor, audit: Audit }

fn Worker.write_page(edit self, page: Size, job: Job, edit out: Output) {
  edit audit = @audit
  @cursor.each_batch(page, rows => {
    audit.match_all(rows.batch())
    match job.format {
      :lines => add_lines(audit, rows, job, edit out)
      :schedule => add_schedules(audit, rows, edit out)
      :near_misses => {
        audit.find_near_misses(rows.batch(), job.shortlists)
        add_near_misses(audit, rows, job, edit out)
      }
    }
  })
}

// A row for each payment.
simd fn add_lines(audit: Audit, rows: Rows, job: Job, edit out: Output) {
  ids = Ids.of(rows)
  batch = rows.batch()
  for lane in 0..batch.size {
    (rule, fee) = (audit.matcher.rules[lane], audit.matcher.fees[lane])
    if not (ids.is_plain(lane) and job.rules.is_plain(rule) and batch.charged[lane] == fee) {
      add_line(audit, rows, lane, edit out)
      continue
    }

    out.put_row((edit room) => {
      var at = ids.put(edit room, lane)
      room[at..at + 8].copy_from("correct,")
      at = job.rules.put(edit room, at + 8, rule)
      at = put_amount(edit room, at, batch.amounts[lane])
      at = put_amount(edit room, at, fee)
      at = put_amount(edit room, at, fee)
      room[at..at + 7].copy_from("0.00,,\n")
      at + 7
    })
  }
}

fn add_line(audit: Audit, rows: Rows, lane: Lane, edit out: Output) {
  (id, payment) = (Cell.label(rows.id(lane)), rows.batch().payment(lane))
  (amount, charged) = (Cell.amount(payment.amount), Cell.amount(payment.charged))
  due = audit.matcher.due(lane) else return out.add_row([
    id,
    :label("unmatched"),
    :blank,
    amount,
    charged,
    :blank,
    :blank,
    :blank,
    :blank,
  ])

  rules = audit.table.rules
  difference = payment.charged - due.fee
  explanation = audit.explanation(rows.batch(), lane)
  out.add_row([
    id,
    :label(status(difference)),
    :label(rules[due.rule].name),
    amount,
    charged,
    :amount(due.fee),
    :amount(difference),
    if explanation is some(found) { :label(found.cause.name) } else { :blank },
    if explanation?.rule_used is some(rule) { :label(rules[rule].name) } else { :blank },
  ])
}

fn status(difference: Int) -> Str {
  if difference > 0 { "overcharged" } else if difference < 0 { "undercharged" } else { "correct" }
}

// A row for each installment, with its part of the payment and of the fee that's due.
simd fn add_schedules(audit: Audit, rows: Rows, edit out: Output) {
  ids = Ids.of(rows)
  batch = rows.batch()
  for lane in 0..batch.size {
    (total, due, count) = (batch.amounts[lane], audit.matcher.fees[lane], batch.counts[lane])
    if not ids.is_plain(lane) or audit.matcher.due(lane) is none or due > total {
      add_schedule(audit, rows, lane, edit out)
      continue
    }

    (amounts, fees) = (installments.divide(total, count), installments.divide(due, count))
    for index in 0..count {
      (amount, fee) = (amounts.at(index), fees.at(index))
      out.put_row((edit room) => {
        var at = ids.put(edit room, lane)
        at = put_count(edit room, at, index + 1)
        at = put_count(edit room, at, count)
        at = put_amount(edit room, at, amount)
        at = put_amount(edit room, at, fee)
        at = put_amount(edit room, at, amount - fee)
        end_row(edit room, at)
      })
    }
  }
}

fn add_schedule(audit: Audit, rows: Rows, lane: Lane, edit out: Output) {
  (id, count) = (Cell.label(rows.id(lane)), rows.batch().counts[lane])
  amounts = installments.divide(rows.batch().amounts[lane], count)
  fees = audit.matcher.due(lane).map(due => installments.divide(due.fee, count))
  for index in 0..count {
    amount = amounts.at(index)
    (fee, net) = match fees {
      some(parts) => (Cell.amount(parts.at(index)), Cell.amount(amount - parts.at(index)))
      none => (Cell.blank, Cell.blank)
    }

    out.add_row([id, :count(index + 1), :count(count), :amount(amount), fee, net])
  }
}

// A row for each obstacle that keeps a payment from a cheaper rule.
simd fn add_near_misses(audit: Audit, rows: Rows, job: Job, edit out: Output) {
  ids = Ids.of(rows)
  audit.finder.each_saving(rows.batch().size, (place, saving) => {
    (lane, obstacle) = (place / places_per_lane, place % places_per_lane)
    (rule, due) = (audit.matcher.rules[lane], audit.matcher.fees[lane])
    cheaper = audit.table.by_rank[audit.finder.ranks[place]]
    if ids.is_plain(lane) and job.rules.is_plain(rule) and job.rules.is_plain(cheaper) {
      out.put_row((edit room) => {
        var at = ids.put(edit room, lane)
        at = job.obstacles.put(edit room, at, obstacle)
        at = job.rules.put(edit room, at, rule)
        at = put_amount(edit room, at, due)
        at = job.rules.put(edit room, at, cheaper)
        at = put_amount(edit room, at, due - saving)
        at = put_amount(edit room, at, saving)
        end_row(edit room, at)
      })
    } else {
      add_near_miss(audit, rows, lane, Obstacle.all[obstacle], edit out)
    }
  })
}

fn add_near_miss(audit: Audit, rows: Rows, lane: Lane, obstacle: Obstacle, edit out: Output) {
  (some(due), some(miss)) = (audit.matcher.due(lane), audit.near_miss(lane, obstacle)) else return
  out.add_row([
    :label(rows.id(lane)),
    :label(obstacle.name),
    :label(audit.table.rules[due.rule].name),
    :amount(due.fee),
    :label(audit.table.rules[miss.rule].name),
    :amount(miss.fee),
    :amount(due.fee - miss.fee),
  ])
}
