// Money, exact to the cent.

pub type Money = Decimal(2)
pub type Amount = Money where it >= 0, "can't be negative"

pub const cent: Money = 0.01

// A total that a claim has worked out exactly is small enough for the code to hold.
pub spec fn fits(total: Money) -> Bool { total.units <= Int.max_value() }

// Returns what's left of `whole` once `used` is gone, which is nothing if `used` is more.
pub fn left_of(whole: Amount, used: Amount) -> Amount {
  claim result == max(whole - used, 0)

  if used < whole { whole - used } else { 0 }
}

pub type Percent = Decimal(4) where 0 <= it <= 100, "must be from 0 to 100"

// This is 100%, in a Percent's units.
pub const all_of_it = 1_000_000

pub fn percent_of(amount: Amount, percent: Percent, rounding: Round) -> Amount {
  Money(amount).mul_div(percent.units, all_of_it, rounding) else never
}
