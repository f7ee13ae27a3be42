// What a sale's refunds come to, and when a refund may be left unchecked.
part of ledger

// The total amount of an account's checked refunds.
spec fn refunded_from(account: Int, requests: [Request], outcomes: [Outcome]) -> Int {
  range_list(0, requests.size).sum(at => amount_at(account, requests, outcomes, at))
}

// The total that they're due back.
spec fn due_from(account: Int, requests: [Request], outcomes: [Outcome]) -> Int {
  range_list(0, requests.size).sum(at => due_at(account, requests, outcomes, at))
}

spec fn amount_at(account: Int, requests: [Request], outcomes: [Outcome], at: Int) -> Int {
  (some(request), some(:checked(_))) = (requests.get(at), outcomes.get(at)) else return 0
  if request.account == account { request.amount } else { 0 }
}

spec fn due_at(account: Int, requests: [Request], outcomes: [Outcome], at: Int) -> Int {
  (some(request), some(:checked(share))) = (requests.get(at), outcomes.get(at)) else return 0
  if request.account == account { share.of_due } else { 0 }
}

// Whether the outcome is true of the refund, when its sale's checked refunds total `refunded`.
spec fn is_fair(outcome: Outcome, request: Request, account: Account, refunded: Int) -> Bool {
  match outcome {
    :checked(share) =>
      account is :one_sale(sale, some(due)) and sale.day <= request.day and share.rule == due.rule
    :unchecked(:no_sale) => account is :no_sale
    :unchecked(:several_sales) => account is :several_sales
    :unchecked(:sale_unmatched) => account is :one_sale(_, none)
    :unchecked(:before_sale) => account is :one_sale(sale, some(_)) and request.day < sale.day
    :unchecked(:exceeds_sale) => account is :one_sale(sale, some(_))
      and sale.day <= request.day
      and refunded + request.amount > sale.amount
  }
}

// Whether this much is due back from the account, once that much has been refunded.
spec fn is_balanced(account: Account, refunded: Centavos, due_back: Int) -> Bool {
  :one_sale(sale, some(due)) = account else return true
  refunded <= sale.amount and due_back == proration.returned(due.fee, refunded, sale.amount)
}

spec fn are_one_apart(
  account: Int,
  requests: [Request],
  before: [Outcome],
  after: [Outcome],
  at: Int,
) -> Bool {
  refunded_from(account, requests, after)
      == refunded_from(account, requests, before) + amount_at(account, requests, after, at)
    and due_from(account, requests, after)
      == due_from(account, requests, before) + due_at(account, requests, after, at)
}

// Settling one more refund adds just its own part to each total.
proof fn one_more(account: Int, requests: [Request], before: [Outcome], after: [Outcome], at: Int) {
  require 0 <= at < requests.size, before.size == requests.size, after.size == requests.size
  require before[at] is :unchecked(_), after == before.with_item_at(at, after[at])
  claim are_one_apart(account, requests, before, after, at)

  all = range_list(0, requests.size)
  sum_differs_at(
    all,
    at,
    each => amount_at(account, requests, before, each),
    each => amount_at(account, requests, after, each),
  )
  sum_differs_at(
    all,
    at,
    each => due_at(account, requests, before, each),
    each => due_at(account, requests, after, each),
  )
}
