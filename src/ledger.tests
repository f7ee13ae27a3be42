import random

fn sold(amount: Centavos, due: Centavos?) -> Account {
  sale = Payment { day: 5, card: 0, merchant: 0, amount, installments: 1, charged: 9_00 }
  :one_sale(sale, due.map(fee => Match { rule: 7, fee }))
}

// Each refund is its account, its day and its amount. Returns what it's due back, or why nothing
// is.
fn answers(accounts: [Account], refunds: [(Size, DayNumber, Centavos)]) -> List<Text> {
  requests = refunds.map(((account, day, amount)) => Request { account, day, amount })
  settle(accounts, requests).map(each => match each {
    :checked(share) => money.amount_text(share.of_due)
    :unchecked(reason) => Text(reason.name)
  })
}

test "a sale's refunds are taken by date, and then in order" {
  expect answers([sold(50_00, 1_00)], [(0, 9, 16_66), (0, 5, 16_67), (0, 5, 16_67)])
    == ["0.33", "0.33", "0.34"]
  expect answers([sold(50_00, 1_00)], [(0, 2_932_896, 30_00), (0, 6, 30_00), (0, 6, 30_00)])
    == ["exceeds_sale", "0.60", "exceeds_sale"]
}

test "an unchecked refund doesn't count toward the amount refunded" {
  refunds: List<(Size, DayNumber, Centavos)> = [
    (0, 4, 10_00),
    (0, 6, 70_00),
    (0, 7, 30_01),
    (0, 8, 30_00),
  ]
  expect answers([sold(100_00, 3_00)], refunds) == ["before_sale", "2.10", "exceeds_sale", "0.90"]
}

test "the reason is the first that fits" {
  accounts = [Account.no_sale, :several_sales, sold(1, none), sold(1, 0), sold(0, 10)]
  expect answers(accounts, [(0, 4, 2), (1, 4, 2), (2, 4, 2), (3, 4, 2), (4, 5, 1)])
    == Reason.all.map(reason => Text(reason.name))
  expect answers(accounts, []) == []
}

test "a refund has its sale's rule, and a share of each of its fees" {
  expect settle([sold(200_00, 4_00)], [Request { account: 0, day: 5, amount: 100_00 }])
    == [:checked(Share { rule: 7, of_due: 2_00, of_charged: 4_50 })]
}

test "a sale that's refunded in any pieces gives back exactly its fee" (fee: Centavos, seed: u32) {
  var rng = random.new(seed)
  requests = List.filled_by(1 + rng.below(9), _ => {
    Request { account: 0, day: 5 + rng.below(3), amount: 1 + rng.below(10.pow(rng.below(12))) }
  })

  outcomes = settle([sold(requests.sum(request => Int(request.amount)), fee)], requests)
  expect outcomes.all(each => each is :checked(_))
  expect outcomes.sum(each => if each is :checked(share) { Int(share.of_due) } else { 0 }) == fee
}
