import random { Rng }
import ./ledger { Share }
import ./samples { rules_header }

const rule_text = """
  {rules_header}
  promo,2026-01-01,2026-01-31,credit,,,,,,2,,
  credit,2026-02-01,,credit,,,,,,3,0.50,
  deal,,,debit,bar,,,,,1,,
  """

// Each row is an id, a date, a card type, an amount, a fee and a sale's id.
fn verdicts_on(rows: [Str], page_bytes: Size) -> List<Verdict> {
  verdicts_at(rows.map(row => SampleRow { cells: row, merchant: "loja" }), page_bytes)
}

data SampleRow { cells: Text, merchant: Text }

fn verdicts_at(rows: [SampleRow], page_bytes: Size) -> List<Verdict> {
  lines = rows.map(row => "{row.cells},{row.merchant},1\n").join("")
  text = "id,date,card,amount,fee,refund_of,merchant,installments\n{lines}"
  (payments, contract) =
    (statement.of_bytes(text.into_bytes(), page_bytes), rule_file.read(rule_text))
  verdicts(payments, contract, payments.refunds_by_page(contract).flatten())
}

test "a refund's sale is the one with just that id, wherever it is" {
  rows = [
    "twice,2026-01-05,credit,1.00,0.02,",
    "b1,2026-02-02,credit,-50.00,-1.00,last",
    "b2,2026-02-02,credit,-1.00,0,twice",
    "gift,2026-01-05,gift,1.00,0.02,",
    "b3,2026-02-02,credit,-1.00,0,gift",
    "b4,2026-02-02,credit,-1.00,0,Last",
    "b5,2026-02-02,credit,-1.00,0,b1",
    "twice,2026-01-05,credit,1.00,0.02,",
    "last,2026-02-02,gift,-25.00,-0.50,",
    "last,2026-01-31,credit,100.00,4.00,",
  ]
  expect verdicts_on(rows, each(1, 100, 10_000)).map(verdict => verdict.outcome) == [
    :checked(Share { rule: 0, of_due: 1_00, of_charged: 2_00 }),
    :unchecked(:several_sales),
    :unchecked(:sale_unmatched),
    :unchecked(:no_sale),
    :unchecked(:no_sale),
    :checked(Share { rule: 0, of_due: 50, of_charged: 1_00 }),
  ]
}

test "a refund's own date and card type price it as a sale" {
  rows = [
    "s,2026-01-05,credit,1000.00,20.00,",
    "s,2026-02-02,credit,-100.00,3.00,",
    "s,2026-01-31,credit,-100.00,3.00,",
    "s,2026-02-02,gift,-100.00,3.00,",
  ]
  expect verdicts_on(rows, 1000).map(verdict => verdict.explanation) == [
    Explanation { cause: :priced_as_sale, rule_used: 1 },
    Explanation { cause: :unexplained },
    Explanation { cause: :unexplained },
  ]
}

test "each of several batches of refunds gets its own sale" {
  count = lanes + 9
  sales = List.filled_by(count, n => "{n},2026-01-05,credit,{n + 1},0,")
  refunds = List.filled_by(count, n => "{n},2026-01-05,credit,-{n + 1},0,")
  expect verdicts_on((sales.reversed() + refunds).map(row => row[..]), 5000)
      .map(verdict => verdict.outcome)
    == List.filled_by(count, n => Outcome.checked(Share {
      rule: 0,
      of_due: 2 * (n + 1),
      of_charged: 0,
    }))
}

// The rules name just the first. Some differ only in case, or run together with an id as others do.
const merchants = ["bar", "Bar", "bar1", "bar 1", "loja"]
const ids = ["1", "11", "1 1"]

fn any_of(edit rng: Rng, choices: [Str]) -> Text { choices[rng.below(choices.size)] }

fn any_row(edit rng: Rng) -> SampleRow {
  (id, card) = (any_of(edit rng, ids), any_of(edit rng, ["credit", "credit", "debit"]))
  rest = if rng.below(2) == 0 {
    "{10 + rng.below(20)},0.{rng.below(9)}0,"
  } else {
    "-{1 + rng.below(15)},-0.{rng.below(4)}0,{any_of(edit rng, ["", any_of(edit rng, ids)])}"
  }

  SampleRow {
    cells: "{id},2026-0{1 + rng.below(2)}-05,{card},{rest}",
    merchant: any_of(edit rng, merchants),
  }
}

test "a merchant's refunds get the verdicts that they would with no other's rows" (seed: u32) {
  var rng = random.new(seed)
  rows = List.filled_by(rng.below(50), _ => any_row(edit rng))
  refunds = rows.filter(row => row.cells.contains(",-"))
  together = verdicts_at(rows, 100 + rng.below(1000))
  expect together.size == refunds.size
  for merchant in merchants {
    var own = List<Verdict>()
    for at, row in refunds {
      if row.merchant == merchant { own.push(together[at]) }
    }

    expect own == verdicts_at(rows.filter(row => row.merchant == merchant), 1000)
  }
}
