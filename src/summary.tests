import time { Date }
import ./causes { Cause }
import ./rule_file
import ./samples { example_payments, example_rules }
import ./statement

fn example_summary(page_bytes: Size) -> Summary {
  payments = statement.of_bytes(copy example_payments.bytes, page_bytes)
  Summary.of(payments, rule_file.read(example_rules), period.whole, 2)
}

test "each payment is counted once, however the statement is divided into pages" {
  summary = example_summary(each(1, 100, 10_000))
  expect summary.fees.correct == Totals { count: 3, amount: 2479_90, charged: 81_96, due: 81_96 }
  expect summary.fees.overcharged
    == Totals { count: 6, amount: 4573_50, charged: 96_74, due: 71_71 }
  expect summary.fees.undercharged == Totals { count: 1, amount: 200_00, charged: 3_98, due: 5_58 }
  expect summary.fees.without_due == Totals { count: 1, amount: 35_00, charged: 70 }
  var unmatched = List<Text>()
  summary.unmatched_payments.each(listed => unmatched.push(listed.id))
  expect unmatched == ["p10"]
  expect summary.fees.overcharges.sum(group => Int(group.total)) == 96_74 - 71_71
  expect summary.fees.undercharges[Int(Cause.expired_rule)].total == 1_60
  usages = summary.tally.usages(rule_file.read(example_rules).table)
  expect usages.map(usage => usage.won) == [0, 1, 3, 0, 1, 2, 2, 1]
}

test "a group counts all its payments, and keeps the largest" {
  group = example_summary(each(1, 100, 10_000)).near_misses[Int(Obstacle.card)]
  expect group.count == 4
  expect group.largest().map(ranked => (ranked.item.listed.id, ranked.size))
    == [("p11", 20_85), ("p05", 15_40)]
}

// The sale is due 1.00, so its refunds are due 0.33, 0.34 and 0.33 in date order.
fn summary_between(from: Str, to: Str) -> Summary {
  text = """
    id,date,card,merchant,amount,installments,fee
    s,2026-04-01,debit,loja,-26.66,1,0.00
    s,2026-03-01,debit,loja,-26.67,1,-0.34
    s,2026-01-31,debit,loja,80.00,1,1.00
    s,2026-02-28,debit,loja,-26.67,1,-0.33
    t,2026-05-01,gift,loja,5.00,1,0.10
    """
  payments = statement.of_bytes(copy text.bytes, each(1, 10_000))
  period = Period { from: Date.parse(from), to: Date.parse(to) }
  Summary.of(payments, rule_file.read(example_rules), period, 2)
}

test "a period's refund is checked against a sale and an earlier refund from outside it" {
  march = summary_between("2026-03-01", "2026-03-31")
  expect march.refunds.fees.correct == Totals { count: 1, amount: -26_67, charged: -34, due: -34 }
  expect march.refunds.fees.count() == 1 and march.fees.correct == Totals {} and march.is_clean()
  expect march.tally.won.sum() == 0
}

test "only a row in the period makes its summary unclean" {
  expect summary_between("2026-01-01", "2026-03-31").is_clean()
  expect not summary_between("2026-01-01", "2026-04-01").is_clean()
  expect summary_between("2026-04-02", "2026-04-30").is_clean()
  expect not summary_between("2026-04-02", "2026-05-01").is_clean()
}
