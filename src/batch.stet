// Up to 512 payments, with an array for each of their values, which is what vector loops need.
import time { DayNumber }
import ./installments
import ./mask { Lane, LaneCount, Mask, lanes }
import ./money { Centavos }
import ./rules { Payment }

// The lanes from `size` on hold whatever was there before, and mean nothing.
pub data Batch {
  size: LaneCount = 0,
  days: [DayNumber; lanes] = [0; lanes],
  cards: [Size; lanes] = [0; lanes],
  merchants: [Size; lanes] = [0; lanes],
  amounts: [Centavos; lanes] = [0; lanes],
  counts: [installments.Count; lanes] = [1; lanes],
  charged: [Centavos; lanes] = [0; lanes],
}

pub fn Batch.of(payments: [Payment]) -> Batch {
  require payments.size <= lanes
  claim result.size == payments.size
    and every lane, payment in payments { result.payment(lane) == payment }

  var batch = Batch {}
  for payment in payments { batch.push(payment) }
  batch
}

pub fn Batch.push(edit self, payment: Payment) {
  require @size < lanes

  @days[@size] = payment.day
  @cards[@size] = payment.card
  @merchants[@size] = payment.merchant
  @amounts[@size] = payment.amount
  @counts[@size] = payment.installments
  @charged[@size] = payment.charged
  @size += 1
}

// Whether these are just the payments of `all` that aren't in the mask, in order.
pub spec fn Batch.are_others_of(self, all: Batch, removed: Mask) -> Bool {
  kept = removed.lanes_below(all.size, false)
  @size == kept.size and every at, lane in kept { @payment(at) == all.payment(lane) }
}

// Closes up the payments that aren't in the mask.
pub fn Batch.remove(edit self, removed: Mask) {
  claim @are_others_of(old self, removed)

  removed.remove_from(edit @days, @size)
  removed.remove_from(edit @cards, @size)
  removed.remove_from(edit @merchants, @size)
  removed.remove_from(edit @amounts, @size)
  removed.remove_from(edit @counts, @size)
  @size = removed.remove_from(edit @charged, @size)
}

pub fn Batch.payment(self, lane: Lane) -> Payment {
  Payment {
    day: @days[lane],
    card: @cards[lane],
    merchant: @merchants[lane],
    amount: @amounts[lane],
    installments: @counts[lane],
    charged: @charged[lane],
  }
}

pub fn Batch.payments(self) -> List<Payment> { List.filled_by(@size, lane => @payment(lane)) }

test "payments come out as they went in" (payments: List<Payment>) {
  expect Batch.of(payments.first_items(lanes)).payments() == payments.first_items(lanes)
}
