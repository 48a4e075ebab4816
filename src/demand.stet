// Works out the earnings that one order may reach, without regard to the other orders.
import ./formula { Formula, meets, problem_with }
import ./money { Amount, Money, Percent, fits, left_of, percent_of }
import ./order { Order, most_due }
import ./pay { Pay, Period }
import ./refusal { OrderProblem, Refusal }
import ./tables { Cap, Rule, Tables }

// An order, with the limits that its rule sets on this paycheck.
pub data Demand {
  order: Order,
  rule: Rule,
  disposable: Amount,
  protected: Amount,
  formula: Formula?,  // The one that protects the most, if any protects anything.

  // The most that may have left the paycheck, for all orders and fees, once this order is paid.
  reach: Amount,
  cap: Amount?,

  // A rule applies to a whole pay period. The limits above are what the earlier paychecks left of
  // these, so for a period's first paycheck they're the same.
  so_far: SoFar,
}

// The period's pay so far, this paycheck included, and the limits that the rule sets on it.
pub data SoFar { gross: Amount, disposable: Amount, protected: Amount, cap: Amount? }

// Returns as much of `amount` as the cap allows, when the order has used `used` of it already.
pub fn Demand.within_cap(self, amount: Amount, used: Amount) -> Amount {
  claim result <= amount
  claim if @cap is some(cap) { result == 0 or used + result <= cap }
  claim result == amount or (@cap is some(cap) and used + result >= cap)

  if @cap is some(cap) { min(amount, left_of(cap, used)) } else { amount }
}

// An order asks for all that's due, unless its cap stops it. Current support uses the cap first,
// then the usual amount, and then any remainder.
pub fn Demand.current_ask(self) -> Amount {
  claim result == @order.current or result == @cap

  @within_cap(@order.current, 0)
}

pub fn Demand.usual_ask(self) -> Amount {
  claim result == @order.usual_due() or (@cap is some(cap) and @current_ask() + result == cap)

  @within_cap(@order.usual_due(), @current_ask())
}

pub fn Demand.remainder_ask(self, usual_paid: Amount) -> Amount {
  spec due = @order.remainder_due(usual_paid, @rule.close_out)
  claim result == due or (@cap is some(cap) and @current_ask() + @usual_ask() + result == cap)

  overdue = @order.usual_due() + @order.remainder_due(usual_paid, @rule.close_out)
  @within_cap(overdue, @current_ask()) - @usual_ask()
}

// No sum of what these demands ask can overflow.
pub spec fn dues_fit(demands: [Demand]) -> Bool {
  fits(demands.sum(demand => most_due(demand.order, demand.rule.close_out)))
}

pub spec fn disposable_under(rule: Rule, pay: Pay) -> Money {
  pay.gross - pay.deductions.filter(each => rule.subtract.has(each.kind)).sum(each => each.amount)
}

// The part is that percentage of the whole, rounded down to a cent.
pub spec fn is_part(part: Amount?, percent: Percent, whole: Amount) -> Bool {
  part is some(amount) and 0 <= whole.units * percent.units - amount.units * 1_000_000 < 1_000_000
}

// Even if all of the order's reach is taken, what's left meets each formula in its rule, together
// with what the period's earlier paychecks protected. This reads the tables, and not the protected
// earnings that the code worked out.
pub spec fn has_safe_reach(demand: Demand, pay: Pay, tables: Tables) -> Bool {
  rule = tables.rules.get(demand.order.rule) else return false
  disposable = disposable_under(rule, pay)
  earlier = demand.order.earlier
  kept = earlier.protected + disposable - demand.reach
  demand.reach == 0 or every formula in rule.protect {
    meets(kept, formula, earlier.disposable + disposable, pay.period, demand.order.dependents)
  }
}

// The tables have all that the order needs in this pay period, and the period's pay adds up.
pub spec fn is_decidable(order: Order, pay: Pay, tables: Tables) -> Bool {
  rule = tables.rules.get(order.rule) else return false
  (order.current == 0 or rule.kind is :support)
    and fits(order.earlier.gross + pay.gross)
    and every formula in rule.protect {
      problem_with(formula, pay.period, order.dependents) is none
    }
}

pub fn demand_of(order: Order, pay: Pay, tables: Tables) -> Demand {
  claim succeeds == (pay.net() is not none and is_decidable(order, pay, tables))

  claim if succeeds {
    result.order == order and tables.rules.get(order.rule) == result.rule
  }

  claim if succeeds { result.disposable == disposable_under(result.rule, pay) }
  claim if succeeds {
    result.so_far.gross == order.earlier.gross + pay.gross
      and result.so_far.disposable == order.earlier.disposable + result.disposable
      and result.protected == max(result.so_far.protected - order.earlier.protected, 0)
      and result.cap == result.so_far.cap.map(cap => left_of(cap, order.earlier.taken))
  }

  claim if succeeds {
    every formula in result.rule.protect {
      formula.protects(result.so_far.disposable, pay.period, order.dependents)
        <= result.so_far.protected
    }
  }

  claim if succeeds {
    pay.net() is some(net)
      and result.reach == min(left_of(result.disposable, result.protected), net)
  }

  claim if succeeds { has_safe_reach(result, pay, tables) }

  // No more is protected than some formula says, so a payee loses nothing that it has a right to.
  claim if succeeds and result.so_far.protected > 0 {
    result.formula is some(formula)
      and result.rule.protect.has(formula)
      and formula.protects(result.so_far.disposable, pay.period, order.dependents)
        == result.so_far.protected
  }

  claim if succeeds {
    so_far = result.so_far
    match result.rule.cap {
      none => so_far.cap is none
      some(:percent_of_disposable(percent)) => is_part(so_far.cap, percent, so_far.disposable)
      some(:percent_of_gross(percent)) => is_part(so_far.cap, percent, so_far.gross)
    }
  }

  net = pay.net() else fail Refusal.deductions_exceed_pay
  rule = tables.rules.get(order.rule) else fail refuse(order, :unknown_rule(order.rule))
  if order.current > 0 and rule.kind is not :support { fail refuse(order, :not_support) }

  subtracted = pay.deductions.filter(each => rule.subtract.has(each.kind))
  disposable: Amount = pay.gross - subtracted.sum(each => each.amount)
  earlier = order.earlier
  gross_so_far: Amount = Money(earlier.gross).checked_add(pay.gross) else fail Refusal.pay_too_large
  disposable_so_far = earlier.disposable + disposable
  (protected_so_far, formula) = most_protective(
    rule.protect, disposable_so_far, pay.period, order.dependents,
  ) catch problem {
    fail refuse(order, match problem {
      :no_row => :no_row(pay.period)
      :too_large => :too_large
    })
  }

  so_far = SoFar {
    gross: gross_so_far,
    disposable: disposable_so_far,
    protected: protected_so_far,
    cap: rule.cap.map(cap => cap_amount(cap, gross_so_far, disposable_so_far)),
  }

  protected = left_of(so_far.protected, earlier.protected)
  cap = so_far.cap.map(cap => left_of(cap, earlier.taken))

  // Deductions that the rule doesn't subtract can leave less in the paycheck than the rule exposes.
  reach = min(left_of(disposable, protected), net)
  Demand { order, rule, disposable, protected, formula, reach, cap, so_far }
}

fn refuse(order: Order, take problem: OrderProblem) -> Refusal { :bad_order(order.id, problem) }

fn most_protective(
  formulas: [Formula],
  disposable: Amount,
  period: Period,
  dependents: Size,
) -> (Amount, Formula?) {
  var most: Amount = 0, chosen: Formula? = none
  for at, formula in formulas {
    invariant every i in 0..at { meets(most, formulas[i], disposable, period, dependents) }

    protected = formula.protects(disposable, period, dependents)
    if protected > most {
      most = protected
      chosen = formula
    }
  }

  (most, chosen)
}

fn cap_amount(cap: Cap, gross: Amount, disposable: Amount) -> Amount {
  match cap {
    :percent_of_disposable(percent) => percent_of(disposable, percent, :down)
    :percent_of_gross(percent) => percent_of(gross, percent, :down)
  }
}
