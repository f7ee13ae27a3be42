// The days whose rows a command shows.
import time { Date, DayNumber }
import ./rules { Condition }

// Both ends are included, and one that's missing sets no limit.
pub data Period { from: Date? = none, to: Date? = none }

pub const whole = Period {}

pub fn Period.is_whole(self) -> Bool { @from is none and @to is none }

pub fn Period.has(self, day: DayNumber) -> Bool {
  // A day is only left out for being before the first date, or after the last.
  claim result
    == not (@from is some(from) and day < from.day_number()
      or @to is some(to) and day > to.day_number())

  (first, last) = @days()
  first <= day <= last
}

// The first day and the last.
pub fn Period.days(self) -> (DayNumber, DayNumber) {
  (@from?.day_number() else Condition.date.lowest, @to?.day_number() else Condition.date.highest)
}
