// What the employee earned in one pay period, and what was deducted before any order.
import ./money { Amount }

pub table Period | per_year: Int {
  weekly         | 52
  biweekly       | 26
  semimonthly    | 24
  monthly        | 12
}

// The kinds are fixed, since a misspelled one would silently expose more of the pay. `required` is
// anything but tax that the law makes the employer deduct, such as a public pension.
pub type DeductionKind = tax | required | health | retirement | union_dues | other

pub data Deduction { kind: DeductionKind, amount: Amount }
pub data Pay { period: Period, gross: Amount, deductions: List<Deduction> }

// Returns none if the deductions come to more than the gross pay.
pub fn Pay.net(self) -> Amount? {
  spec deducted = @deductions.sum(deduction => deduction.amount)
  claim (result is none) == (deducted > @gross)
  claim if result is some(net) { net == @gross - deducted }

  var net = @gross
  for deduction in @deductions {
    if deduction.amount > net { return none }
    net -= deduction.amount
  }

  net
}

test "net pay is what the deductions leave, if they fit" {
  deductions = [Deduction { kind: :tax, amount: 150.25 }, Deduction { kind: :health, amount: 50 }]
  expect Pay { period: :weekly, gross: 1000, deductions }.net() == 799.75
  expect Pay { period: :weekly, gross: 200.25, deductions }.net() == 0
  expect Pay { period: :weekly, gross: 200.24, deductions }.net() is none
}
