// The formulas by which a jurisdiction protects earnings. Each rounds up, in the employee's favor.
part proofs/formula

import ./money { Amount, Money, Percent, all_of_it, left_of, percent_of }
import ./pay { Period }

pub type Formula =
  | percent(Percent)
  | minimum_wage(MinimumWage)
  | exemption(ByPeriod<Exemption>)
  | brackets(ByPeriod<Brackets>)

// Protects some hours of pay for each week in the period, and a part of the earnings above that.
pub data MinimumWage { hourly: Amount, hours_per_week: Size, percent_of_rest: Percent = 0 }

pub data Exemption { base: Amount, per_dependent: Amount = 0 }

// Protects `percent` of the earnings between `over` and the start of the next bracket.
pub data Bracket { over: Amount, percent: Percent }

pub type Brackets = List<Bracket>
  where it.size > 0 and it[0].over == 0 and every i in 1..it.size { it[i - 1].over < it[i].over },
    "must start at 0 and rise"

// Published tables round each period's figures in their own way, so none is derived from another.
pub data ByPeriod<Row> {
  weekly: Row? = none,
  biweekly: Row? = none,
  semimonthly: Row? = none,
  monthly: Row? = none,
}

pub fn ByPeriod.row(self, period: Period) -> read Row? {
  match period {
    :weekly => @weekly
    :biweekly => @biweekly
    :semimonthly => @semimonthly
    :monthly => @monthly
  }
}

pub type FormulaProblem = no_row | too_large

// The amount is `exact / scale` cents, rounded up to a whole one.
pub spec fn is_rounded_up(amount: Money, exact: Int, scale: Int) -> Bool {
  0 <= amount.units * scale - exact < scale
}

// Returns a year of the protected hours, in cents.
pub spec fn yearly(wage: MinimumWage) -> Int { wage.hourly.units * wage.hours_per_week * 52 }

// Returns what's wrong with the formula for this pay period and this many dependents, if anything.
pub spec fn problem_with(formula: Formula, period: Period, dependents: Int) -> FormulaProblem? {
  match formula {
    :percent(_) => none
    :minimum_wage(wage) => if yearly(wage) > Int.max_value() * period.per_year {
      :too_large
    } else {
      none
    }
    :exemption(rows) => {
      row = rows.row(period) else return :no_row
      total = row.base + row.per_dependent * dependents
      if total.units > Int.max_value() { :too_large } else { none }
    }
    :brackets(rows) => if rows.row(period) is none { :no_row } else { none }
  }
}

// Returns what one bracket protects, in millionths of a cent.
pub spec fn in_bracket(disposable: Money, brackets: [Bracket], at: Int) -> Int {
  if not (0 <= at < brackets.size) { return 0 }
  top = if at + 1 < brackets.size { min(disposable, brackets[at + 1].over) } else { disposable }
  max(top - brackets[at].over, 0).units * brackets[at].percent.units
}

pub spec fn in_brackets(disposable: Money, brackets: [Bracket]) -> Int {
  range_list(0, brackets.size).sum(at => in_bracket(disposable, brackets, at))
}

// An employee who keeps `kept` has all that the formula protects. This allows nothing for rounding.
pub spec fn meets(
  kept: Money,
  formula: Formula,
  disposable: Money,
  period: Period,
  dependents: Int,
) -> Bool {
  match formula {
    :percent(percent) => kept.units * 1_000_000 >= disposable.units * percent.units
    :minimum_wage(wage) => {
      // Both are for a year, since a period's floor may not be a whole number of cents.
      kept_of_rest = kept.units * period.per_year - yearly(wage)
      rest = max(disposable.units * period.per_year - yearly(wage), 0)
      kept_of_rest * 1_000_000 >= rest * wage.percent_of_rest.units
    }
    :exemption(rows) =>
      rows.row(period) is some(row) and kept >= row.base + row.per_dependent * dependents
    :brackets(rows) =>
      rows.row(period) is some(row) and kept.units * 1_000_000 >= in_brackets(disposable, row)
  }
}

// Returns the earnings that the formula protects, which may be more than there are.
pub fn Formula.protects(self, disposable: Amount, period: Period, dependents: Size) -> Amount {
  claim succeeds == (problem_with(self, period, dependents) is none)

  claim if self is :percent(percent) {
    succeeds and is_rounded_up(result, disposable.units * percent.units, 1_000_000)
  }

  claim if self is :minimum_wage(wage) and succeeds {
    floor = Money.units(yearly(wage).ceil_div(period.per_year))
    rest = max(disposable - floor, 0)
    is_rounded_up(result - floor, rest.units * wage.percent_of_rest.units, 1_000_000)
  }

  claim if self is :exemption(rows) and succeeds {
    rows.row(period) is some(row) and result == row.base + row.per_dependent * dependents
  }

  claim if self is :brackets(rows) and succeeds {
    rows.row(period) is some(row) and is_rounded_up(result, in_brackets(disposable, row), 1_000_000)
  }

  claim if succeeds { meets(result, self, disposable, period, dependents) }

  match self {
    :percent(percent) => percent_of(disposable, percent, :up)
    :minimum_wage(wage) => {
      floor = wage.floor(period) else fail FormulaProblem.too_large
      protected = floor + percent_of(left_of(disposable, floor), wage.percent_of_rest, :up)
      proof two_roundings_lose_nothing(wage, disposable, period, floor, protected)
      protected
    }
    :exemption(rows) => {
      row = rows.row(period) else fail FormulaProblem.no_row
      row.total(dependents) else fail FormulaProblem.too_large
    }
    :brackets(rows) => by_brackets(disposable, rows.row(period) else fail FormulaProblem.no_row)
  }
}

fn MinimumWage.floor(self, period: Period) -> Amount? {
  Amount(try Money(@hourly).mul_div(@hours_per_week * 52, period.per_year, :up))
}

fn Exemption.total(self, dependents: Size) -> Amount? {
  allowance = Money.units(try @per_dependent.units.checked_mul(dependents))
  Amount(try allowance.checked_add(@base))
}

// The brackets are added up exactly, and rounded once.
fn by_brackets(disposable: Amount, brackets: Brackets) -> Amount {
  claim is_rounded_up(result, in_brackets(disposable, brackets), 1_000_000)

  var scaled: i128 = 0, rest = disposable
  for at, bracket in reverse brackets {
    invariant rest
      == if at < brackets.size { min(disposable, brackets[at].over) } else { disposable }
    invariant scaled == range_list(at, brackets.size).sum(i => in_bracket(disposable, brackets, i))

    inside = left_of(rest, bracket.over)
    scaled += i128(inside.units) * bracket.percent.units
    rest -= inside
  }

  Money.units(Int((scaled + all_of_it - 1) / all_of_it))
}
