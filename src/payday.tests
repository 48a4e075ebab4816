import ./samples { date, weekly }

fn payday(period: Period, period_end: Date) -> Payday {
  Payday { period_end, pay: Pay { ..weekly(1000), period } }
}

// Returns the days of the year before and the year after that may end the next paycheck's period.
fn followers(period: Period, day: Str) -> List<Date> {
  before = payday(period, date(day))
  first = date(day).plus_days(-400) else never
  first.through(date(day).plus_days(400) else never).filter(after => {
    payday(period, after).check_follows(before) catch _ { return false }
    true
  })
}

fn same_or(day: Str, first: Str, last: Str) -> List<Date> {
  same: List<Date> = [date(day)]
  same + date(first).through(date(last))
}

test "a date repeats the one before, or is in the next period" {
  (period, day, first, last) = each(
    (Period.weekly, "2027-01-08", "2027-01-15", "2027-01-15"),
    (Period.weekly, "2027-12-31", "2028-01-07", "2028-01-07"),
    (Period.biweekly, "2027-02-19", "2027-03-05", "2027-03-05"),
    (Period.biweekly, "2028-02-19", "2028-03-04", "2028-03-04"),
    (Period.semimonthly, "2027-02-01", "2027-02-16", "2027-02-28"),
    (Period.semimonthly, "2027-01-15", "2027-01-16", "2027-01-31"),
    (Period.semimonthly, "2027-01-16", "2027-02-01", "2027-02-15"),
    (Period.semimonthly, "2027-12-31", "2028-01-01", "2028-01-15"),
    (Period.monthly, "2028-01-31", "2028-02-01", "2028-02-29"),
    (Period.monthly, "2027-12-01", "2028-01-01", "2028-01-31"),
  )

  expect followers(period, day) == same_or(day, first, last)
}

test "the calendar's last day can repeat, and its first doesn't follow it" {
  period = each(Period.all)
  last = payday(period, date("9999-12-31"))
  last.check_follows(last)
  expect payday(period, date("0000-01-01")).check_follows(last) fails :out_of_sequence(_, _)
}

test "periods can't be mixed, even on one date" {
  before = payday(:weekly, date("2027-01-08"))
  after = payday(:biweekly, date(each("2027-01-08", "2027-01-15", "2027-01-22")))
  expect after.check_follows(before) fails :mixed_periods(:biweekly, :weekly)
}
