// Fee rules, payments, and what it means for a rule to fit a payment.
import time { DayNumber }
import ./installments
import ./money { Centavos }
import ./price { Price }

// Each condition is a range of whole numbers, so one vector loop can test any of them. A date is a
// day's number, and a card type or a merchant is a number that stands for its name. The columns are
// the least and the most that a payment can have.
pub table Condition | lowest: Value | highest: Value {
  date              | -719_528      | 2_932_896
  card              | 0             | 1 << 56
  merchant          | 0             | 1 << 56
  amount            | 0             | money.max_centavos
  installments      | 1             | installments.max_count
}

pub type Value = Int where -(1 << 56) <= it <= 1 << 56

// Both ends are included.
pub data Range { low: Value, high: Value } where low <= high

pub fn Range.has(self, value: Int) -> Bool { @low <= value <= @high }

// The range of a rule that doesn't ask about this condition.
pub fn Condition.open_range(self) -> Range { Range { low: @lowest, high: @highest } }

pub data Rule {
  name: Text,
  dates: Range = Condition.date.open_range(),
  cards: Range = Condition.card.open_range(),
  merchants: Range = Condition.merchant.open_range(),
  amounts: Range = Condition.amount.open_range(),
  installments: Range = Condition.installments.open_range(),
  price: Price,
}

pub data Payment {
  day: DayNumber,
  card: Size,
  merchant: Size,
  amount: Centavos,
  installments: installments.Count,
  charged: Centavos,  // The fee on the statement.
}

pub fn Rule.range(self, condition: Condition) -> Range {
  match condition {
    :date => @dates
    :card => @cards
    :merchant => @merchants
    :amount => @amounts
    :installments => @installments
  }
}

// Whether a payment could have each value that the rule names.
pub spec fn Rule.is_within_limits(self) -> Bool {
  every condition: Condition {
    condition.lowest <= @range(condition).low and @range(condition).high <= condition.highest
  }
}

pub fn Payment.value(self, condition: Condition) -> Value {
  match condition {
    :date => @day
    :card => @card
    :merchant => @merchant
    :amount => @amount
    :installments => @installments
  }
}

pub fn Rule.passes(self, condition: Condition, payment: Payment) -> Bool {
  @range(condition).has(payment.value(condition))
}

pub fn Rule.passes_all_but(self, skipped: Condition, payment: Payment) -> Bool {
  Condition.all.all(condition => condition == skipped or @passes(condition, payment))
}

// The rule that a payment gets, by its position in the table, and the fee that's due under it.
pub data Match { rule: Size, fee: Centavos }
