// Exact amounts of money and time. Every product is rounded to the cent here, with a half going up.

// A difference between two amounts, which may be a credit.
pub type Money = Decimal(2)
pub type Amount = Money where it >= 0

// A difference between two times, which may be negative.
pub type HoursChange = Decimal(2)
pub type Hours = HoursChange where it >= 0

// Many times added up, in hundredths of an hour. Such a sum only bounds a cut and is never billed,
// so it has more room than Hours, and no job is refused for its size.
pub type HoursSum = distinct i128

pub fn as_sum(hours: Hours) -> HoursSum { HoursSum(hours.units) }

// Returns the shorter of a time and a sum, which always fits in Hours.
pub fn at_most(hours: Hours, limit: HoursSum) -> Hours {
  claim result <= hours

  if as_sum(hours) <= limit { hours } else { Hours.units(Int(limit)) }
}

pub type Percent = Decimal(4) where 0 <= it <= 100

// A figure doesn't fit in 64 bits.
pub data TooLarge {}

pub TooLarge is Shown {
  fn text(self) -> Text { "an amount is too large to work with" }
}

pub fn cost_of(hours: Hours, hourly_rate: Amount) -> Amount {
  claim if succeeds { result.units == (hours.units * hourly_rate.units + 50) / 100 }

  hourly_rate.mul(hours, :half_up) else fail TooLarge {}
}

pub fn percent_of(amount: Amount, percent: Percent) -> Amount {
  claim result.units == (amount.units * percent.units + 500_000) / 1_000_000
  claim result <= amount

  amount.mul_div(percent.units, 1_000_000, :half_up) else panic("a share is at most the whole")
}

pub fn plus(a: Amount, b: Amount) -> Amount { a.checked_add(b) else fail TooLarge {} }

pub fn add_hours(a: HoursChange, b: HoursChange) -> HoursChange {
  a.checked_add(b) else fail TooLarge {}
}

pub fn subtract_hours(a: HoursChange, b: HoursChange) -> HoursChange {
  a.checked_sub(b) else fail TooLarge {}
}

test "products are rounded to the nearest cent, and a half goes up" {
  expect cost_of(1.5, 62.00) == 93.00
  expect cost_of(0.1, 62.45) == 6.25
  expect cost_of(0.1, 62.44) == 6.24
  expect percent_of(100.00, 8.875) == 8.88
  expect percent_of(0.03, 15) == 0
}

test "a sum of hours has room for more than the longest time" {
  longest = Hours.units(Int.max_value())
  expect at_most(longest, as_sum(longest) + as_sum(longest)) == longest
  expect at_most(longest, as_sum(1.2) + as_sum(0.3)) == 1.5
}

test "the largest amounts are refused, and never wrap" {
  largest = Money.units(Int.max_value())
  expect percent_of(largest, 100) == largest
  expect cost_of(1.01, largest) fails TooLarge {}
  expect plus(largest, 0.01) fails TooLarge {}
}
