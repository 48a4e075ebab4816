// One paycheck of a run, and which paycheck may come after it.
import time { Date }
import ./pay { Pay, Period }
import ./refusal { Refusal }

// `period_end` is the last day of the pay period. A bonus has the same one as that period's wages.
pub data Payday { period_end: Date, pay: Pay }

// The paycheck is in the same pay period as the one before it, or in the next.
pub spec fn follows(before: Payday, payday: Payday) -> Bool {
  from = before.period_end
  to = payday.period_end
  is_same_month = to.year == from.year and to.month == from.month
  is_next_month = if from.month == 12 {
    to.year == from.year + 1 and to.month == 1
  } else {
    to.year == from.year and to.month == from.month + 1
  }

  payday.pay.period == before.pay.period
    and (to == from or match before.pay.period {
      :weekly => to.day_number() == from.day_number() + 7
      :biweekly => to.day_number() == from.day_number() + 14
      :semimonthly => if from.day <= 15 {
        is_same_month and to.day >= 16
      } else {
        is_next_month and to.day <= 15
      }
      :monthly => is_next_month
    })
}

pub fn Payday.check_follows(self, before: Payday) {
  claim succeeds == follows(before, self)

  period = before.pay.period
  if @pay.period != period { fail Refusal.mixed_periods(@pay.period, period) }
  if @period_end != before.period_end and not is_next(period, before.period_end, @period_end) {
    fail Refusal.out_of_sequence(period, before.period_end)
  }
}

fn is_next(period: Period, before: Date, after: Date) -> Bool {
  match period {
    :weekly => time.days_between(before, after) == 7
    :biweekly => time.days_between(before, after) == 14
    :semimonthly => half_month_number(after) == half_month_number(before) + 1
    :monthly => month_number(after) == month_number(before) + 1
  }
}

fn month_number(date: Date) -> Int { Int(date.year) * 12 + date.month }

fn half_month_number(date: Date) -> Int {
  month_number(date) * 2 + if date.day > 15 { 1 } else { 0 }
}
