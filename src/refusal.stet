// The reasons why a paycheck, or a run of them, can't be decided.
import time { Date }
import ./pay { Period }

pub type Refusal =
  | deductions_exceed_pay
  | orders_too_large
  | pay_too_large
  | bad_order(id: Text, problem: OrderProblem)
  | no_paychecks
  | mixed_periods(period: Period, before: Period)
  | out_of_sequence(period: Period, before: Date)

pub type OrderProblem =
  | repeated_id
  | unknown_rule(Text)
  | not_support
  | no_row(Period)
  | too_large
  | totals_too_large
  | ends_before_starts

pub Refusal is Shown {
  fn text(self) -> Text {
    match self {
      :deductions_exceed_pay => "the deductions come to more than the gross pay"
      :orders_too_large => "the amounts due are too large to add up"
      :pay_too_large => "the period's pay is too large to add up"
      :bad_order(id, problem) => "order {id}: {problem.message()}"
      :no_paychecks => "a run needs at least one paycheck"
      :mixed_periods(period, before) => "it's {period.name}, but the one before is {before.name}"
      :out_of_sequence(period, before) =>
        "its period_end must repeat {before}, or end the next {period.name} period"
    }
  }
}

// A run's paychecks are numbered from 1.
pub type RunRefusal = of_run(Refusal) | of_paycheck(number: Size, period_end: Date, reason: Refusal)

pub RunRefusal is Shown {
  fn text(self) -> Text {
    match self {
      :of_run(reason) => "{reason}"
      :of_paycheck(number, period_end, reason) => "paycheck {number} ({period_end}): {reason}"
    }
  }
}

fn OrderProblem.message(self) -> Text {
  match self {
    :repeated_id => "another order has the same id"
    :unknown_rule(name) => "the tables have no rule named {name}"
    :not_support => "it has current support, but its rule isn't for support"
    :no_row(period) => "its rule has no figures for {period.name} pay"
    :too_large => "its protected earnings are too large to work out"
    :totals_too_large => "its totals are too large to add up"
    :ends_before_starts => "it ends before it starts"
  }
}
