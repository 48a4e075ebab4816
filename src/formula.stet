// The formulas by which a jurisdiction protects earnings. Each rounds up, in the employee's favor.
import ./money { Amount, Money, Percent, all_of_it, left_of, percent_of }
import ./pay { Period }

pub type Formula =
  | percent(Percent)
  | minimum_wage(MinimumWage)
  | exemption(ByPeriod<Exemption>)
  | brackets(ByPeriod<Brackets>)

// Protects some hours of pay for each week in the period, and a part of the earnings above that.
pub data MinimumWage { hourly: Amount, hours_per_week: Size, percent_of_rest: Percent = 0 }

pub data Exemption { base: Amount, per_dependent: Amount = 0 }

// Protects `percent` of the earnings between `over` and the start of the next bracket.
pub data Bracket { over: Amount, percent: Percent }

pub type Brackets = List<Bracket>
  where it.size > 0 and it[0].over == 0 and every i in 1..it.size { it[i - 1].over < it[i].over },
    "must start at 0 and rise"

// Published tables round each period's figures in their own way, so none is derived from another.
pub data ByPeriod<Row> {
  weekly: Row? = none,
  biweekly: Row? = none,
  semimonthly: Row? = none,
  monthly: Row? = none,
}

pub fn ByPeriod.row(self, period: Period) -> read Row? {
  match period {
    :weekly => @weekly
    :biweekly => @biweekly
    :semimonthly => @semimonthly
    :monthly => @monthly
  }
}

pub type FormulaProblem = no_row | too_large

// Returns the earnings that the formula protects, which may be more than there are.
pub fn Formula.protects(self, disposable: Amount, period: Period, dependents: Size) -> Amount {
  claim if self is :percent(percent) {
    succeeds and 0 <= result.units * all_of_it - disposable.units * percent.units < all_of_it
  }

  claim if self is :minimum_wage(wage) and succeeds {
    result.units * period.per_year >= wage.hourly.units * wage.hours_per_week * 52
  }

  claim if self is :exemption(rows) and succeeds {
    rows.row(period) is some(row) and result == row.base + row.per_dependent * dependents
  }

  match self {
    :percent(percent) => percent_of(disposable, percent, :up)
    :minimum_wage(wage) => {
      floor = wage.floor(period) else fail FormulaProblem.too_large
      floor + percent_of(left_of(disposable, floor), wage.percent_of_rest, :up)
    }
    :exemption(rows) => {
      row = rows.row(period) else fail FormulaProblem.no_row
      row.total(dependents) else fail FormulaProblem.too_large
    }
    :brackets(rows) => by_brackets(disposable, rows.row(period) else fail FormulaProblem.no_row)
  }
}

fn MinimumWage.floor(self, period: Period) -> Amount? {
  Amount(try Money(@hourly).mul_div(@hours_per_week * 52, period.per_year, :up))
}

fn Exemption.total(self, dependents: Size) -> Amount? {
  allowance = Money.units(try @per_dependent.units.checked_mul(dependents))
  Amount(try allowance.checked_add(@base))
}

// The brackets are added up exactly, and rounded once.
fn by_brackets(disposable: Amount, brackets: Brackets) -> Amount {
  var scaled: i128 = 0, rest = disposable
  for _, bracket in reverse brackets {
    inside = left_of(rest, bracket.over)
    scaled += i128(inside.units) * bracket.percent.units
    rest -= inside
  }

  Money.units(Int((scaled + all_of_it - 1) / all_of_it))
}
