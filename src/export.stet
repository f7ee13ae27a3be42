// The commands that write CSV. Each has a loop that stores the commonest kind of row directly, and
// a function that it calls for any other.
import io
import ./audit { Audit }
import ./catalog { Catalog }
import ./cheaper { Obstacle }
import ./fee_check { FeeCheck }
import ./finder { Place, lane_of, obstacle_of, place_count }
import ./installments
import ./labels { Ids, Label }
import ./mask { Lane, LaneCount }
import ./money { Centavos }
import ./output { OutputCell, Output, end_row, put_amount, put_blank, put_count, small_limit }
import ./page { RefundRow, Rows }
import ./pairing { Verdict }
import ./period { Period }
import ./refund { Refund }
import ./relay
import ./rule_file { Contract }
import ./rules { Payment, Rule }
import ./statement { Cursor, Statement }

// Each has the name of its command.
pub table Format | header: Str {
  lines          | "id,status,rule,amount,charged,due,difference,cause,rule_used"
  installments   | "id,installment,of,amount,fee,net"
  cheaper        | "id,obstacle,rule,due,cheaper_rule,cheaper_fee,saving"
}

// The verdict on each refund in file order, and how many refunds come before each page.
pub type Verdicts { all: List<Verdict> = [], before_page: List<Size> = [] }

fn Verdicts.from_page(self, page: Size) -> Pending {
  Pending { verdicts: @all[@before_page[page]..] }
}

// The verdicts on the refunds that are still to be read, in file order.
type Pending { verdicts: [Verdict] }

// Passes on those of a batch's refunds that are in the period, each with its verdict. The others
// have verdicts too, which are skipped.
fn Pending.each_in(edit self, period: Period, refunds: [RefundRow], visit: fn(RefundRow, Verdict)) {
  for at, row in refunds {
    if period.has(row.refund.as_sale.day) { visit(row, @verdicts[at]) }
  }

  @verdicts = @verdicts[refunds.size..]
}

// Checks every row, and works out what the format says about refunds.
pub fn prepare(format: Format, statement: Statement, contract: Contract) -> Verdicts {
  if format is :cheaper {
    statement.check(contract)
    return Verdicts {}
  }

  var refunds = List<Refund>(), before_page = List<Size>()
  for on_page in take statement.refunds_by_page(contract) {
    before_page.push(refunds.size)
    refunds.append(on_page)
  }

  Verdicts { all: pairing.verdicts(statement, contract, refunds), before_page }
}

// The verdicts have to have been prepared from this version of the statement.
pub fn print(
  format: Format,
  statement: Statement,
  contract: Contract,
  period: Period,
  verdicts: Verdicts,
) {
  catalog = if format is :cheaper {
    Catalog.for_statement(contract.table, statement.rough_payment_count())
  } else {
    Catalog.new(contract.table)
  }

  names = contract.table.rules.map(rule => Label.new(rule.name)) + [Label.new("")]
  job = Job { format, period, names, verdicts }
  io.write_stdout("{format.header}\n")
  relay.print(
    statement.page_count(),
    () => Worker { cursor: Cursor.new(statement, contract, period), audit: Audit.new(catalog) },
    (edit worker, page, edit out) => worker.write_page(page, job, edit out),
  )
}

// What all the cores share. The last of the rules' names is for no rule, and isn't plain.
type Job { format: Format, period: Period, names: List<Label>, verdicts: read Verdicts }

type Worker { cursor: Cursor, audit: Audit, ids: Ids = Ids.new() }

// A batch whose payments have been matched, with the words that their rows need.
type Matched { audit: read Audit, rows: Rows, ids: read Ids, names: [Label] }

fn Worker.write_page(edit self, page: Size, job: Job, edit out: Output) {
  match job.format {
    :lines => @write_rows(page, job, edit out, add_lines, add_refund_line)
    :installments => @write_rows(page, job, edit out, add_installments, add_refund_split)
    :cheaper => @write_near_misses(page, job, edit out)
  }
}

// Writes a page's payments and refunds in file order. `add_payments` gets each run of lanes that
// no printed refund interrupts.
fn Worker.write_rows(
  edit self,
  page: Size,
  job: Job,
  edit out: Output,
  add_payments: fn(Matched, LaneCount, LaneCount, edit Output),
  add_refund: fn(Matched, Refund, Verdict, edit Output),
) {
  edit audit = @audit
  edit ids = @ids
  var pending = job.verdicts.from_page(page)
  @cursor.each_batch(page, rows => {
    ids.read(rows)
    audit.match_all(rows.batch())
    matched = Matched { audit, rows, ids, names: job.names }
    var first: LaneCount = 0
    pending.each_in(job.period, rows.refunds(), (row, verdict) => {
      add_payments(matched, first, row.payments_before, edit out)
      add_refund(matched, row.refund, verdict, edit out)
      first = row.payments_before
    })

    add_payments(matched, first, rows.batch().size, edit out)
  })
}

// Refunds have no cheaper rates, and are left out.
fn Worker.write_near_misses(edit self, page: Size, job: Job, edit out: Output) {
  edit audit = @audit
  edit ids = @ids
  @cursor.each_batch(page, rows => {
    ids.read(rows)
    audit.match_with_near_misses(rows.batch())
    add_near_misses(Matched { audit, rows, ids, names: job.names }, edit out)
  })
}

// A row for each payment from `first` up to `end`.
simd fn add_lines(matched: Matched, first: LaneCount, end: LaneCount, edit out: Output) {
  Matched { audit, rows, ids, names } = matched
  batch = rows.batch()
  matcher = audit.matcher
  out.add_each(
    first,
    end,
    lane => ids.is_plain(lane)
      and names[matcher.rules[lane]].is_plain()
      and batch.charged[lane] == matcher.fees[lane]
      and max(batch.amounts[lane], matcher.fees[lane]) < small_limit,
    (lane, edit room) => {
      var at = ids.put(edit room, lane)
      room[at..at + 8].copy_from("correct,")
      at = names[matcher.rules[lane]].put(edit room, at + 8)
      at = put_amount(edit room, at, batch.amounts[lane])
      at = put_amount(edit room, at, matcher.fees[lane])
      at = put_amount(edit room, at, matcher.fees[lane])
      room[at..at + 7].copy_from("0.00,,\n")
      at + 7
    },
    (lane, edit rest) => add_line(
      audit.table.rules,
      rows.id(lane),
      audit.fee_check(batch, lane),
      edit rest,
    ),
  )
}

fn add_refund_line(matched: Matched, refund: Refund, verdict: Verdict, edit out: Output) {
  add_line(matched.audit.table.rules, refund.id, verdict.fee_check(refund), edit out)
}

// The row of any payment or refund.
fn add_line(rules: [Rule], id: Str, check: FeeCheck, edit out: Output) {
  (status, cause, rule_used): (Str, Str?, Size?) = match check.status {
    :correct(_) => ("correct", none, none)
    :wrong(due, found) => {
      direction = if check.charged > due.fee { "overcharged" } else { "undercharged" }
      (direction, found.cause.name, found.rule_used)
    }
    :unmatched => ("unmatched", none, none)
    :unchecked(reason) => ("unchecked", reason.name, none)
  }

  out.add_row([
    :label(id),
    :label(status),
    rule_or_blank(rules, check.due()?.rule),
    :amount(check.amount),
    :amount(check.charged),
    amount_or_blank(check.due()?.fee),
    amount_or_blank(check.difference()),
    if cause is some(name) { :label(name) } else { :blank },
    rule_or_blank(rules, rule_used),
  ])
}

fn rule_or_blank(rules: [Rule], position: Size?) -> OutputCell {
  if position is some(rule) { :label(rules[rule].name) } else { :blank }
}

fn amount_or_blank(amount: Int?) -> OutputCell {
  if amount is some(centavos) { :amount(centavos) } else { :blank }
}

// The room that a usual installment's row needs.
const installment_bytes = 100

// A row for each installment, with its part of the payment and of the fee that's due.
simd fn add_installments(matched: Matched, first: LaneCount, end: LaneCount, edit out: Output) {
  Matched { audit, rows, ids, .. } = matched
  batch = rows.batch()
  matcher = audit.matcher
  out.add_each(
    first,
    end,
    lane => ids.is_plain(lane)
      and matcher.due(lane) is not none
      and matcher.fees[lane] <= batch.amounts[lane] < small_limit
      and batch.counts[lane] <= output.room_bytes / installment_bytes,
    (lane, edit room) => {
      count = batch.counts[lane]
      amounts = installments.divide(batch.amounts[lane], count)
      fees = installments.divide(matcher.fees[lane], count)
      var size = 0
      for index in 0..count {
        edit row = room[size..size + installment_bytes]
        var at = ids.put(edit row, lane)
        at = put_count(edit row, at, index + 1)
        at = put_count(edit row, at, count)
        at = put_amount(edit row, at, amounts.at(index))
        at = put_amount(edit row, at, fees.at(index))
        at = put_amount(edit row, at, amounts.at(index) - fees.at(index))
        size += end_row(edit row, at)
      }

      size
    },
    (lane, edit rest) => add_payment_split(audit, rows, lane, edit rest),
  )
}

fn add_payment_split(audit: Audit, rows: Rows, lane: Lane, edit out: Output) {
  add_split(rows.id(lane), rows.batch().payment(lane), audit.matcher.due(lane)?.fee, 1, edit out)
}

fn add_refund_split(_matched: Matched, refund: Refund, verdict: Verdict, edit out: Output) {
  due = if verdict.outcome is :checked(share) { some(share.of_due) } else { none }
  add_split(refund.id, refund.as_sale, due, -1, edit out)
}

// A refund is split as a payment is, and has -1 as its `sign`.
inline fn add_split(id: Str, payment: Payment, due: Centavos?, sign: Int, edit out: Output) {
  count = payment.installments
  amounts = installments.divide(payment.amount, count)
  fees = due.map(fee => installments.divide(fee, count))
  for index in 0..count {
    amount = sign * amounts.at(index)
    (fee, net) = match fees {
      some(parts) => (
        OutputCell.amount(sign * parts.at(index)),
        OutputCell.amount(amount - sign * parts.at(index)),
      )
      none => (OutputCell.blank, OutputCell.blank)
    }

    out.add_row([:label(id), :count(index + 1), :count(count), :amount(amount), fee, net])
  }
}

const obstacle_names: List<Label> = Obstacle.all.map(obstacle => Label.new(obstacle.name))

// A row for each obstacle that keeps a payment from a cheaper rule.
simd fn add_near_misses(matched: Matched, edit out: Output) {
  Matched { audit, rows, ids, names } = matched
  matcher = audit.matcher
  finder = audit.finder
  by_rank = audit.table.by_rank[..]
  var places: [Place; place_count] = [0; place_count]
  count = finder.list_places(rows.batch().size, edit places)
  out.add_each(
    0,
    count,
    item => {
      (place, lane) = (places[item], lane_of(places[item]))
      ids.is_plain(lane)
        and names[matcher.rules[lane]].is_plain()
        and names[by_rank[finder.ranks[place]]].is_plain()
        and matcher.fees[lane] < small_limit
    },
    (item, edit room) => {
      (place, lane) = (places[item], lane_of(places[item]))
      var at = ids.put(edit room, lane)
      at = obstacle_names[Int(obstacle_of(place))].put(edit room, at)
      at = names[matcher.rules[lane]].put(edit room, at)
      at = put_amount(edit room, at, matcher.fees[lane])
      at = names[by_rank[finder.ranks[place]]].put(edit room, at)
      at = put_amount(edit room, at, matcher.fees[lane] - finder.savings[place])
      at = put_amount(edit room, at, finder.savings[place])
      end_row(edit room, at)
    },
    (item, edit rest) => add_near_miss(audit, rows, places[item], edit rest),
  )
}

fn add_near_miss(audit: Audit, rows: Rows, place: Place, edit out: Output) {
  (lane, obstacle) = (lane_of(place), obstacle_of(place))
  (some(due), some(miss)) = (audit.matcher.due(lane), audit.near_miss(lane, obstacle))
    else panic("only places with a cheaper rule are listed")
  out.add_row([
    :label(rows.id(lane)),
    :label(obstacle.name),
    :label(audit.table.rules[due.rule].name),
    :amount(due.fee),
    :label(audit.table.rules[miss.rule].name),
    :amount(miss.fee),
    :amount(due.fee - miss.fee),
  ])
}
