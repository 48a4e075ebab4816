// Money, exact to the cent.

pub type Money = Decimal(2)
pub type Amount = Money where it >= 0, "can't be negative"

pub const cent: Money = 0.01

// Returns what's left of `whole` once `used` is gone, which is nothing if `used` is more.
pub fn left_of(whole: Amount, used: Amount) -> Amount {
  if used < whole { whole - used } else { 0 }
}
