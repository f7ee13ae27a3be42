// Up to 512 payments, with an array for each of their values, which is what vector loops need.
import time { DayNumber }
import ./installments
import ./mask { Lane, LaneCount, Mask, lanes }
import ./money { Centavos }
import ./rules { Payment }

// The lanes from `size` on hold whatever was there before, and mean nothing.
pub data Columns {
  size: LaneCount = 0,
  days: [DayNumber; lanes] = [0; lanes],
  cards: [Size; lanes] = [0; lanes],
  merchants: [Size; lanes] = [0; lanes],
  amounts: [Centavos; lanes] = [0; lanes],
  counts: [installments.Count; lanes] = [1; lanes],
  charged: [Centavos; lanes] = [0; lanes],
}

pub fn Columns.of(payments: [Payment]) -> Columns {
  require payments.size <= lanes

  var columns = Columns {}
  for payment in payments { columns.push(payment) }
  columns
}

pub fn Columns.push(edit self, payment: Payment) {
  require @size < lanes

  @days[@size] = payment.day
  @cards[@size] = payment.card
  @merchants[@size] = payment.merchant
  @amounts[@size] = payment.amount
  @counts[@size] = payment.installments
  @charged[@size] = payment.charged
  @size += 1
}

// Closes up the payments that aren't in the mask.
pub fn Columns.remove(edit self, removed: Mask) {
  removed.remove_from(edit @days, @size)
  removed.remove_from(edit @cards, @size)
  removed.remove_from(edit @merchants, @size)
  removed.remove_from(edit @amounts, @size)
  removed.remove_from(edit @counts, @size)
  removed.remove_from(edit @charged, @size)
  @size = mask.first_lanes(@size).without(removed).count()
}

pub fn Columns.payment(self, lane: Lane) -> Payment {
  Payment {
    day: @days[lane],
    card: @cards[lane],
    merchant: @merchants[lane],
    amount: @amounts[lane],
    installments: @counts[lane],
    charged: @charged[lane],
  }
}

pub fn Columns.payments(self) -> List<Payment> { List.filled_by(@size, lane => @payment(lane)) }

test "payments come out as they went in" (payments: List<Payment>) {
  expect Columns.of(payments.first_items(lanes)).payments() == payments.first_items(lanes)
}
