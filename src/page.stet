// Reads the rows of one page of a statement, a batch at a time.
part proofs/page

import ./batch { Batch }
import ./cells { window_bytes }
import ./mask { Lane, LaneCount, Mask, lanes }
import ./output { label_bytes }
import ./period { Period }
import ./plain_row { PlainRow }
import ./refund { Refund }
import ./rule_file { Contract }
import ./rules { Payment }
import ./scanner { Scanner }
import ./sheet { BadFile, Header }

pub type Column = id | date | card | merchant | amount | installments | fee

// The optional column in which a refund names its sale.
pub const sale_id_column = "refund_of"

// Where one cell of each row is in a text.
pub data Places { starts: [Size; lanes] = [0; lanes], ends: [Size; lanes] = [0; lanes] }

// The rows whose amounts have a minus sign, which are the refunds, and those whose fees have one.
pub data Minuses { amounts: Mask = mask.empty(), fees: Mask = mask.empty() }

// A refund, and how many of its batch's payments come before it.
pub data RefundRow { refund: Refund, payments_before: LaneCount }

// A batch of payments, and where to find the cells of their rows that are words.
//
// Every row is first read into a lane, without its minus signs. Before the batch is visited, the
// refunds are set aside and the payments outside the period are dropped, so no code that works on
// payments ever sees either. A refund is kept whatever its date, since it can change what a later
// one is due.
pub data Parsed {
  batch: Batch = Batch {},
  ids: Places = Places {},
  cards: Places = Places {},
  merchants: Places = Places {},
  sale_ids: Places = Places {},  // All are empty if the statement doesn't have the column.
  minuses: Minuses = Minuses {},
  refunds: List<RefundRow> = [],
}

// Finishes a batch that has been read, and has it visited. The refunds are set aside first, or
// those outside the period would be dropped with its payments.
inline fn Parsed.hand_on(edit self, text: [u8], period: Period, visit: fn(Rows)) {
  @set_refunds_aside(text)
  @keep_payments_in(period)
  visit(Rows { parsed: self, text })
}

fn Parsed.set_refunds_aside(edit self, text: [u8]) {
  // The rows with no minus sign before their amounts stay as they were read, and in order.
  claim @batch.are_others_of(old @batch, old @minuses.amounts)

  // Each of the others becomes one refund, with its own row's numbers.
  claim are_refunds_of(@refunds, old @batch, old @minuses, old @batch.size)

  @refunds.clear()
  refund_lanes = @minuses.amounts
  if refund_lanes.is_empty() {
    proof mask.all_are_outside(refund_lanes, @batch.size)
    return
  }

  for lane in 0..@batch.size {
    if not refund_lanes.contains(lane) { continue }

    (id, named) = (@ids.label(text, lane), @sale_ids.label(text, lane))
    refund = Refund {
      id,
      merchant: @merchants.label(text, lane),
      sale_id: if named.is_empty() { id } else { named },
      as_sale: @batch.payment(lane),
      is_fee_negative: @minuses.fees.contains(lane),
    }

    @refunds.push(RefundRow { refund, payments_before: lane - @refunds.size })
  }

  @remove(refund_lanes)
}

// The refunds have to have been set aside.
fn Parsed.keep_payments_in(edit self, period: Period) {
  // Each payment that's dated in the period stays, once and in order, and no other does.
  claim @batch.payments() == (old @batch).payments().filter(payment => period.has(payment.day))

  // No refund is lost or changed, whatever its date.
  claim @refunds.size == (old @refunds).size
    and every at, row in @refunds { row.refund == (old @refunds)[at].refund }

  if period.is_whole() { return }

  outside = lanes_outside(period, @batch)
  if outside.is_empty() { return }

  for edit row in @refunds {
    row.payments_before -= outside.intersection(mask.first_lanes(row.payments_before)).count()
  }

  proof others_are_in(period, @batch.payments(), outside, @batch.size)
  @remove(outside)
}

simd fn lanes_outside(period: Period, batch: Batch) -> Mask {
  claim every lane in 0..lanes {
    result.has(lane) == (lane < batch.size and not period.has(batch.days[lane]))
  }

  (first, last) = period.days()
  inside = mask.of_lanes(lane => (batch.days[lane] >= first) & (batch.days[lane] <= last))
  mask.first_lanes(batch.size).without(inside)
}

// Closes up the payments that aren't in the mask, with their labels.
fn Parsed.remove(edit self, removed: Mask) {
  @ids.remove(removed, @batch.size)
  @cards.remove(removed, @batch.size)
  @merchants.remove(removed, @batch.size)
  @batch.remove(removed)
}

spec fn are_refunds_of(
  refunds: [RefundRow],
  batch: Batch,
  minuses: Minuses,
  end: LaneCount,
) -> Bool {
  found = minuses.amounts.lanes_below(end, true)
  refunds.size == found.size and every at, lane in found {
    refunds[at].refund.as_sale == batch.payment(lane)
      and refunds[at].refund.is_fee_negative == minuses.fees.has(lane)
      and refunds[at].payments_before == lane - at
  }
}

// The text goes on for at least `label_bytes` from the start of any label, for a vector to load.
pub data Rows { parsed: read Parsed, text: [u8] }

pub inline fn Rows.batch(self) -> read Batch { @parsed.batch }
pub fn Rows.refunds(self) -> [RefundRow] { @parsed.refunds }
pub fn Rows.id(self, lane: Lane) -> Str { @parsed.ids.label(@text, lane) }
pub fn Rows.card(self, lane: Lane) -> Str { @parsed.cards.label(@text, lane) }
pub fn Rows.merchant(self, lane: Lane) -> Str { @parsed.merchants.label(@text, lane) }

fn Rows.each_refund(self, visit: fn(Refund)) {
  for row in @refunds() { visit(row.refund) }
}

// One core's working memory for reading pages.
pub type Reader {
  header: read Header,
  contract: read Contract,
  period: Period,
  scanner: Scanner,
  parsed: Parsed = Parsed {},

  // The bytes whose rows have been visited, in order.
  pub readonly visited: ProofOnly<List<u8>> = proof_only([]),
}

pub fn Reader.new(header: Header, contract: Contract, period: Period) -> Reader {
  claim result.visited.is_empty()

  Reader { header, contract, period, scanner: Scanner.new(header) }
}

// The page is the first `size` bytes, and a window's worth of any bytes follows it. A failure's
// line is counted from the start of the page.
pub fn Reader.each_batch(edit self, bytes: [u8], size: Size, visit: fn(Rows)) {
  require size + window_bytes <= bytes.size

  // Each batch starts where the last one ended, and none stops short of the page's end.
  claim if succeeds { @visited == old @visited + bytes[..size] }

  var at: Size = 0
  while at < size {
    invariant is_line_start(bytes[..size], at) and @visited == old @visited + bytes[..at]

    window = bytes[at..]
    taken = @scanner.read(window, size - at, @contract, :all_rows, edit @parsed)
      else return @each_plain_batch(bytes[..size], at, visit)
    @visit_scanned(window, taken, visit)
    at += taken
  }
}

spec fn is_line_start(page: [u8], at: Int) -> Bool { at == 0 or page.get(at - 1) == '\n' }

inline fn Reader.visit_scanned(edit self, window: [u8], taken: Size, visit: fn(Rows)) {
  proved require taken <= window.size
    and @scanner.has_read(window, taken, @parsed.batch, @parsed.minuses)
  claim @visited == old @visited + window[..taken]

  @parsed.hand_on(window, @period, visit)
  @visited = proof_only(@visited + window[..taken])
}

// Passes on just the refunds. It fails just as `each_batch` would, and takes less time.
pub fn Reader.each_refund(edit self, bytes: [u8], size: Size, visit: fn(Refund)) {
  require size + window_bytes <= bytes.size

  var at: Size = 0
  while at < size {
    window = bytes[at..]
    at += @scanner.read(window, size - at, @contract, :refunds, edit @parsed)
      else return @each_plain_batch(bytes[..size], at, rows => rows.each_refund(visit))
    @parsed.hand_on(window, @period, rows => rows.each_refund(visit))
  }
}

// Reads the rest of the page with the CSV library, which takes any row, or says what's wrong.
fn Reader.each_plain_batch(edit self, page: [u8], from: Size, visit: fn(Rows)) {
  proved require is_line_start(page, from)
  claim if succeeds { @visited == old @visited + page[from..] }

  // The library gets just the rest of the page, and no row is left in a batch that isn't visited.
  claim before sheet.each_row(rest, _) { rest == "\n" + page[from..] }
  claim if succeeds { sheet.each_row.calls.size == 1 and @parsed.batch.size == 0 }

  // The library drops a byte-order mark that starts its text, and skips a blank line.
  text = concat(["\n", page[from..]])
  var labels = List<u8>()
  @parsed.clear()
  sheet.each_row(text, cells => {
    @add_row(plain_row.read(@header, cells), edit labels)
    if @parsed.batch.size == lanes { @visit_plain(edit labels, visit) }
  }) catch e {
    fail BadFile { ..e, line: e.line - 1 + page[..from].count(byte => byte == '\n') }
  }

  if @parsed.batch.size > 0 { @visit_plain(edit labels, visit) }
  @visited = proof_only(@visited + page[from..])
}

// Visits the rows that have been added, and starts another batch.
fn Reader.visit_plain(edit self, edit labels: List<u8>, visit: fn(Rows)) {
  labels.grow_by(label_bytes, 0)
  @parsed.hand_on(labels, @period, visit)
  @parsed.clear()
  labels.clear()
}

fn Parsed.clear(edit self) { (@batch.size, @minuses) = (0, Minuses {}) }

// Puts a row in the next lane, as the scanner would, and adds its words to `labels`.
inline fn Reader.add_row(edit self, row: PlainRow, edit labels: List<u8>) {
  claim @parsed.batch.size == old @parsed.batch.size + 1

  (lane, numbers) = (@parsed.batch.size, row.numbers)
  @parsed.ids.add(lane, row.id, edit labels)
  @parsed.cards.add(lane, row.card, edit labels)
  @parsed.merchants.add(lane, row.merchant, edit labels)
  if row.sale_id is some(sale_id) { @parsed.sale_ids.add(lane, sale_id, edit labels) }

  if numbers.is_refund { @parsed.minuses.amounts.add(lane) }
  if numbers.is_fee_negative { @parsed.minuses.fees.add(lane) }
  @parsed.batch.push(Payment {
    day: numbers.day,
    card: @contract.cards.number(row.card),
    merchant: @contract.merchants.number(row.merchant),
    amount: numbers.amount,
    installments: numbers.installments,
    charged: numbers.charged,
  })
}

fn Places.add(edit self, lane: Lane, label: Str, edit labels: List<u8>) {
  @starts[lane] = labels.size
  labels.extend(label)
  @ends[lane] = labels.size
}

fn Places.label(self, text: [u8], lane: Lane) -> Str {
  text[@starts[lane]..@ends[lane]].utf8() else panic("a page is UTF-8")
}

fn Places.remove(edit self, removed: Mask, count: LaneCount) {
  removed.remove_from(edit @starts, count)
  removed.remove_from(edit @ends, count)
}
