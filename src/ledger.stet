// Works out what each refund is due back from its sale.
part proofs/ledger

import time { DayNumber }
import ./money { Centavos }
import ./proration
import ./rules { Match, Payment }

// What a statement has under a refund's merchant and sale id. `due` is none if no rule fits.
pub type Account = no_sale | one_sale(sale: Payment, due: Match?) | several_sales

// A refund, with the position of the account that it names.
pub data Request { account: Size, day: DayNumber, amount: Centavos }

// Why a refund is unchecked. The first that fits is reported.
pub type Reason = no_sale | several_sales | sale_unmatched | before_sale | exceeds_sale

// The sale's rule, and the refund's shares of the sale's due fee and of its charged fee.
pub data Share { rule: Size, of_due: Centavos, of_charged: Centavos }

// The fee that's due on the refund, which is negative since it goes back.
pub fn Share.due(self) -> Int { -@of_due }

// This is positive for an overcharge.
pub fn Share.difference(self, charged: Int) -> Int { charged - @due() }

pub type Outcome = checked(Share) | unchecked(Reason)

// Returns each refund's outcome. A sale's refunds are taken by date, and then in the order given.
pub fn settle(accounts: [Account], requests: [Request]) -> List<Outcome> {
  require every request in requests { request.account < accounts.size }

  // Every refund is checked against its one sale, or is unchecked for a reason that's true.
  claim result.size == requests.size and every at, request in requests {
    is_fair(
      result[at],
      request,
      accounts[request.account],
      refunded_from(request.account, requests, result),
    )
  }

  // No more is refunded than was sold, and no more is due back than the sale's fee. Refunding all
  // of a sale brings back all of its fee.
  claim every number, account in accounts {
    if account is :one_sale(sale, some(due)) {
      (amount, fee) = (refunded_from(number, requests, result), due_from(number, requests, result))
      amount <= sale.amount
        and fee <= due.fee
        and (amount == 0 or amount < sale.amount or fee == due.fee)
    }
  }

  var refunded: List<Centavos> = List.filled(accounts.size, 0)
  var outcomes = List.filled(requests.size, Outcome.unchecked(:no_sale))
  order = by_date(requests)
  for done, at in order {
    invariant every later in done..order.size { outcomes[order[later]] is :unchecked(_) }
    invariant every earlier in 0..done {
      request = requests[order[earlier]]
      is_fair(
        outcomes[order[earlier]],
        request,
        accounts[request.account],
        refunded[request.account],
      )
    }

    invariant every number, account in accounts {
      refunded_from(number, requests, outcomes) == refunded[number]
        and is_balanced(account, refunded[number], due_from(number, requests, outcomes))
    }

    spec before = outcomes
    request = requests[at]
    outcomes[at] = outcome(accounts[request.account], refunded[request.account], request)
    if outcomes[at] is :checked(_) { refunded[request.account] += request.amount }
    prove every number in 0..accounts.size {
      are_one_apart(number, requests, before, outcomes, at)
    } by {
      one_more(number, requests, before, outcomes, at)
    }
  }

  outcomes
}

// The requests' positions, with equal dates in the order given.
fn by_date(requests: [Request]) -> List<Int> {
  claim result.size == requests.size and result.all_distinct(at => at)
  claim every at in result { 0 <= at < requests.size }
  claim every at in 0..requests.size { result.has(at) }

  List.filled_by(requests.size, at => at).sorted_by(at => requests[at].day)
}

// `earlier` is the total of the sale's checked refunds so far.
fn outcome(account: Account, earlier: Centavos, request: Request) -> Outcome {
  match account {
    :no_sale => :unchecked(:no_sale)
    :several_sales => :unchecked(:several_sales)
    :one_sale(_, none) => :unchecked(:sale_unmatched)
    :one_sale(sale, _) if request.day < sale.day => :unchecked(:before_sale)
    :one_sale(sale, _) if earlier + request.amount > sale.amount => :unchecked(:exceeds_sale)
    :one_sale(sale, some(due)) => :checked(Share {
      rule: due.rule,
      of_due: proration.share(due.fee, earlier, request.amount, sale.amount),
      of_charged: proration.share(sale.charged, earlier, request.amount, sale.amount),
    })
  }
}
