// The lemmas behind a formula's claims.
part of formula

// Rounding the floor up shrinks the rest, but the floor gains more than the rest loses.
proof fn two_roundings_lose_nothing(
  wage: MinimumWage,
  disposable: Money,
  period: Period,
  floor: Money,
  protected: Money,
) {
  require floor.units * period.per_year >= yearly(wage)
  require (protected - floor).units * 1_000_000
    >= max(disposable - floor, 0).units * wage.percent_of_rest.units
  claim meets(protected, :minimum_wage(wage), disposable, period, 0)

  spec gained = floor.units * period.per_year - yearly(wage)
  spec rest = max(disposable - floor, 0).units * period.per_year
  spec percent = wage.percent_of_rest.units
  prove max(disposable.units * period.per_year - yearly(wage), 0) * percent
    <= (rest + gained) * percent
}
