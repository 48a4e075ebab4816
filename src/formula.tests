test "a percentage is rounded in the employee's favor" {
  expect Formula.percent(75).protects(800, :weekly, 0) == 600
  expect Formula.percent(75).protects(100.03, :weekly, 0) == 75.03
}

test "30 hours at $7.25 gives the federal floor for each pay period" {
  formula = Formula.minimum_wage(MinimumWage { hourly: 7.25, hours_per_week: 30 })
  floors = Period.all.map(period => formula.protects(2000, period, 0))
  expect floors == [217.50, 435, 471.25, 942.50]
}

test "a minimum wage formula may protect part of what's above its floor" {
  wage = MinimumWage { hourly: 16, hours_per_week: 48, percent_of_rest: 60 }
  expect Formula.minimum_wage(wage).protects(868, :weekly, 0) == 828
  expect Formula.minimum_wage(wage).protects(500, :weekly, 0) == 768
}

test "an exemption grows with each dependent, and needs a row for the period" {
  formula = Formula.exemption(ByPeriod { weekly: Exemption { base: 300, per_dependent: 100 } })
  expect formula.protects(900, :weekly, 0) == 300
  expect formula.protects(900, :weekly, 2) == 500
  expect formula.protects(900, each(:biweekly, :semimonthly, :monthly), 0) fails :no_row
}

test "each period reads its own row" {
  formula = Formula.exemption(ByPeriod {
    weekly: Exemption { base: 1 },
    biweekly: Exemption { base: 2 },
    semimonthly: Exemption { base: 3 },
    monthly: Exemption { base: 4 },
  })

  expect Period.all.map(period => formula.protects(900, period, 0)) == [1, 2, 3, 4]
}

test "each bracket protects its own part of the earnings, and the total is rounded once" {
  brackets: Brackets = [
    Bracket { over: 0, percent: 95 },
    Bracket { over: 100.10, percent: 90 },
    Bracket { over: 200, percent: 80 },
  ]

  formula = Formula.brackets(ByPeriod { monthly: brackets })
  expect formula.protects(0, :monthly, 0) == 0
  expect formula.protects(50, :monthly, 0) == 47.50
  expect formula.protects(100.15, :monthly, 0) == 95.14  // 95.095 + 0.045
  expect formula.protects(1000, :monthly, 0) == 825.01   // 95.095 + 89.91 + 640
  expect formula.protects(1000, :weekly, 0) fails :no_row
}

test "a result that's too large to hold is refused" {
  huge: Amount = 90_000_000_000_000_000
  wage = Formula.minimum_wage(MinimumWage { hourly: huge, hours_per_week: 2 })
  exemption = Formula.exemption(ByPeriod { weekly: Exemption { base: huge, per_dependent: huge } })
  expect wage.protects(1, :weekly, 0) fails :too_large
  expect exemption.protects(1, :weekly, each(1, 2)) fails :too_large
}

test "a raise never lowers what's protected, and never raises it by more than itself" (
  formula: Formula,
  a: Amount,
  b: Amount,
  period: Period,
  dependents: u8,
) {
  low = formula.protects(min(a, b), period, dependents) catch _ { return }
  high = formula.protects(max(a, b), period, dependents)
  expect 0 <= high - low <= max(a, b) - min(a, b)
}

test "any fraction of a cent is protected, however small" {
  formula: Formula = each(
    :percent(0.0001),
    :minimum_wage(MinimumWage { hourly: 0, hours_per_week: 0, percent_of_rest: 0.0001 }),
    :brackets(ByPeriod { weekly: [Bracket { over: 0, percent: 0.0001 }] }),
  )

  expect formula.protects(0, :weekly, 0) == 0
  expect formula.protects(each(0.01, 10_000), :weekly, 0) == 0.01
  expect formula.protects(10_000.01, :weekly, 0) == 0.02
}

test "a minimum wage floor is rounded up, and then so is the part of the rest" {
  wage = MinimumWage { hourly: 7.27, hours_per_week: 1, percent_of_rest: 10 }
  expect Formula.minimum_wage(wage).protects(0, :monthly, 0) == 31.51       // 31.5033
  expect Formula.minimum_wage(wage).protects(131.52, :monthly, 0) == 41.52  // 31.51 + 10.001
}
