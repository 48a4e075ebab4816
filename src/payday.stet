// One paycheck of a run, and which paycheck may come after it.
import time { Date }
import ./pay { Pay, Period }
import ./refusal { Refusal }

// `period_end` is the last day of the pay period. A bonus has the same one as that period's wages.
pub data Payday { period_end: Date, pay: Pay }

// Fails unless this paycheck is in the same pay period as `before`, or in the next.
pub fn Payday.check_follows(self, before: Payday) {
  period = before.pay.period
  if @pay.period != period { fail Refusal.mixed_periods(@pay.period, period) }
  if @period_end != before.period_end and not is_next(period, before.period_end, @period_end) {
    fail Refusal.out_of_sequence(period, before.period_end)
  }
}

fn is_next(period: Period, before: Date, after: Date) -> Bool {
  match period {
    :weekly => time.days_between(before, after) == 7
    :biweekly => time.days_between(before, after) == 14
    :semimonthly => half_month_number(after) == half_month_number(before) + 1
    :monthly => month_number(after) == month_number(before) + 1
  }
}

fn month_number(date: Date) -> Int { Int(date.year) * 12 + date.month }

fn half_month_number(date: Date) -> Int {
  month_number(date) * 2 + if date.day > 15 { 1 } else { 0 }
}
