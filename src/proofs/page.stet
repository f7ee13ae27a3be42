// Why closing up a batch's lanes leaves just the period's payments.
part of page

// Up to `end`, the lanes that aren't in the mask are those of the period's payments.
proof fn others_are_in(period: Period, payments: [Payment], outside: Mask, end: Size) {
  require end <= payments.size
  require every lane, payment in payments { outside.has(lane) != period.has(payment.day) }
  claim outside.lanes_below(end, false).map(lane => payments[lane])
    == payments[..end].filter(payment => period.has(payment.day))

  if end > 0 { others_are_in(period, payments, outside, end - 1) }
}
