// Finds each refund's sale, and checks the refund against it.
//
// A sale may be anywhere in the statement, and there are too many to keep. So the refunds are
// gathered first, and another pass then picks out just the sales that they name.
import ./batch { Batch }
import ./causes { Explanation }
import ./fee_check { Due, FeeCheck, Status }
import ./ledger { Account, Outcome, Request }
import ./mask { lanes }
import ./matcher { Matcher }
import ./period
import ./plain
import ./refund { Refund }
import ./rule_file { Contract }
import ./rules { Match, Payment }
import ./statement { Statement, Stretch }
import ./table { Table }

// There's only an explanation if the refund is checked, and its fee is wrong.
pub data Verdict { outcome: Outcome, explanation: Explanation? }

pub fn Verdict.fee_check(self, judged: Refund) -> FeeCheck {
  status = match @outcome {
    :checked(share) => Status.of(Due { rule: share.rule, fee: share.due() }, @explanation)
    :unchecked(reason) => Status.unchecked(reason)
  }

  FeeCheck { amount: judged.amount(), charged: judged.charged(), status }
}

// Each merchant numbers its own sales, so an id alone names none. The merchant is its name, since a
// Payment has the same number for all those that no rule names.
data SaleName { merchant: Text, id: Text }

// Returns a verdict on each refund. They have to be all of the statement's, in file order. No
// period applies here, since a refund's sale and its earlier refunds may be from any month.
pub fn verdicts(statement: Statement, contract: Contract, refunds: [Refund]) -> List<Verdict> {
  if refunds.is_empty() { return [] }

  var numbers = Map<SaleName, Size>(), requests = List<Request>()
  for each in refunds {
    name = SaleName { merchant: each.merchant, id: each.sale_id }
    account = numbers.get_or_insert(name, numbers.size)
    requests.push(Request { account, day: each.as_sale.day, amount: each.as_sale.amount })
  }

  outcomes =
    ledger.settle(accounts(contract.table, find_sales(statement, contract, numbers)), requests)
  as_sales = dues(contract.table, refunds.map(each => each.as_sale))
  List.filled_by(refunds.size, at => {
    :checked(share) = outcomes[at] else return Verdict { outcome: outcomes[at], explanation: none }
    Verdict {
      outcome: outcomes[at],
      explanation: refund.explain(refunds[at].charged(), share, as_sales[at]),
    }
  })
}

// The sales that have one name.
type Sales = zero | one(Payment) | several

fn Sales.sole(self) -> Payment? {
  if self is :one(sale) { sale } else { none }
}

// Returns the sales with each name, in the order of the names' numbers.
fn find_sales(
  statement: Statement,
  contract: Contract,
  numbers: Map<SaleName, Size>,
) -> List<Sales> {
  statement.fold(
    contract,
    List.filled(numbers.size, Sales.zero),
    stretch => named_sales(stretch, numbers),
    (edit all, take found) => for (number, sale) in found {
      all[number] = if all[number] is :zero { :one(sale) } else { :several }
    },
  )
}

fn named_sales(stretch: Stretch, numbers: Map<SaleName, Size>) -> List<(Size, Payment)> {
  var found = List<(Size, Payment)>(), name = SaleName { merchant: "", id: "" }
  stretch.each_batch(
    period.whole,
    rows => for lane in 0..rows.batch().size {
      name.set(rows.merchant(lane), rows.id(lane))
      if numbers.get(name) is some(number) { found.push((number, rows.batch().payment(lane))) }
    },
  )

  found
}

// Uses the same memory again, since every sale is looked up.
fn SaleName.set(edit self, merchant: Str, id: Str) {
  @merchant.clear()
  @merchant.add(merchant)
  @id.clear()
  @id.add(id)
}

// Gives each sale that's alone with its name the rule and fee of the plain search.
fn accounts(table: Table, sales: [Sales]) -> List<Account> {
  claim result.size == sales.size
    and every at, each in sales { is_account_of(result[at], each, table) }

  var all = List<Account>(), next = 0
  found = dues(table, sales.filter_map(Sales.sole))
  for done, each in sales {
    invariant next == sales[..done].filter_map(Sales.sole).size
    invariant all.size == done and every at in 0..done { is_account_of(all[at], sales[at], table) }

    match each {
      :zero => all.push(:no_sale)
      :several => all.push(:several_sales)
      :one(sale) => {
        prove sales == sales[..done] + [each] + sales[done + 1..]
        prove sales.filter_map(Sales.sole).get(next) == sale
        all.push(:one_sale(sale, found[next]))
        next += 1
      }
    }
  }

  all
}

spec fn is_account_of(account: Account, sales: Sales, table: Table) -> Bool {
  match sales {
    :zero => account is :no_sale
    :several => account is :several_sales
    :one(sale) => account == :one_sale(sale, plain.search(table.rules, sale))
  }
}

fn dues(table: Table, payments: [Payment]) -> List<Match?> {
  claim result.size == payments.size
  claim every at, payment in payments { result[at] == plain.search(table.rules, payment) }

  var matcher = Matcher.new(table), found = List<Match?>()
  while found.size < payments.size {
    batch = Batch.of(payments[found.size..].first_items(lanes))
    matcher.match_all(batch)
    found.append(List.filled_by(batch.size, lane => matcher.due(lane)))
  }

  found
}
