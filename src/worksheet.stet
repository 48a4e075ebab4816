// Explains every order that went short, by tracing each missing cent to its cause.
import json { Json }
import ./award { Award }
import ./demand { Demand }
import ./money { Amount, Money, left_of }
import ./statement { Statement }
import ./turn { Pool }

pub type Part = current | overdue

// These are in the order in which they apply, and a cent is put down to the first that stops it.
pub type Cause =
  | cap
  | earnings
  | protected_earnings
  | net_pay
  | already_taken  // In earlier turns, or by equals in this one that reach less.
  | remainder
  | shared

// Those who read the JSON know this cause by an older name.
pub Cause is Json { already_taken as "served_earlier" }

pub data Loss { cause: Cause, amount: Amount }

// An overdue shortfall's pool is that of the usual payments.
pub data Shortfall { part: Part, due: Amount, paid: Amount, losses: List<Loss>, pool: Pool }
pub data Entry { demand: Demand, shortfalls: List<Shortfall> }

pub fn Shortfall.has(self, cause: Cause) -> Bool { @losses.any(loss => loss.cause == cause) }

pub spec fn missing(award: Award) -> Money {
  order = award.demand.order
  left_of(order.current, award.current.amount) + left_of(award.overdue_due(), award.overdue_paid())
}

pub spec fn explained(entry: Entry) -> Money {
  entry.shortfalls.sum(shortfall => shortfall.losses.sum(loss => loss.amount))
}

pub spec fn lost_to(shortfall: Shortfall, cause: Cause) -> Money {
  shortfall.losses.sum(loss => if loss.cause == cause { loss.amount } else { 0 })
}

// Without the causes so far, an order would have had the least of its ask and their limits. So each
// cause is blamed for just the cents that it's the first to stop. Those beyond the installment are
// put down to being a remainder if they would have fitted as the turn began.
pub spec fn is_traced(shortfall: Shortfall, award: Award) -> Bool {
  demand = award.demand
  (due, ask, paid, pool) = match shortfall.part {
    :current =>
      (demand.order.current, demand.current_ask(), award.current.amount, award.current.pool)
    :overdue => (award.overdue_due(), award.overdue_ask(), award.overdue_paid(), award.usual.pool)
  }

  past_cap = due - lost_to(shortfall, :cap)
  past_earnings = past_cap - lost_to(shortfall, :earnings)
  past_protection = past_earnings - lost_to(shortfall, :protected_earnings)
  past_net_pay = past_protection - lost_to(shortfall, :net_pay)
  remainder = lost_to(shortfall, :remainder)
  past_earlier = past_net_pay - lost_to(shortfall, :already_taken) - remainder
  in_turn = min(past_net_pay, max(demand.reach - pool.taken_before_turn, 0))
  usual = if shortfall.part is :overdue { demand.order.usual_due() } else { due }
  shortfall.due == due
    and shortfall.paid == paid
    and shortfall.pool == pool
    and past_cap == ask
    and past_earnings == min(ask, demand.disposable)
    and past_protection == min(ask, max(demand.disposable - demand.protected, 0))
    and past_net_pay == min(past_protection, demand.reach)
    and remainder == max(in_turn - max(usual, paid), 0)
    and past_earlier == min(
      in_turn - remainder,
      max(demand.reach - pool.taken_before_turn - pool.taken_by_narrower, 0),
    )
    and past_earlier - lost_to(shortfall, :shared) == paid
}

pub spec fn gives_true_causes(entry: Entry, award: Award) -> Bool {
  every shortfall in entry.shortfalls { is_traced(shortfall, award) }
}

pub fn worksheet_of(statement: Statement) -> List<Entry> {
  // Each order that went short has an entry, whose losses add up to just what it's missing.
  spec short = statement.awards.filter(award => missing(award) > 0)
  claim result.size == short.size
  claim every i in 0..short.size {
    result[i].demand == short[i].demand and explained(result[i]) == missing(short[i])
  }

  claim every i in 0..short.size { gives_true_causes(result[i], short[i]) }

  // Protected earnings are never blamed for more than is protected of this paycheck.
  claim every entry in result {
    every shortfall in entry.shortfalls {
      lost_to(shortfall, :protected_earnings)
        <= min(entry.demand.protected, entry.demand.disposable)
    }
  }

  statement.awards.filter(award => is_short(award)).map(award => entry_of(award))
}

fn is_short(award: Award) -> Bool {
  order = award.demand.order
  award.current.amount < order.current or award.overdue_paid() < award.overdue_due()
}

fn entry_of(award: Award) -> Entry {
  claim result.demand == award.demand and explained(result) == missing(award)
  claim gives_true_causes(result, award)

  demand = award.demand
  var shortfalls = List<Shortfall>()
  if award.current.amount < demand.order.current { shortfalls.push(explain(award, :current)) }
  if award.overdue_paid() < award.overdue_due() { shortfalls.push(explain(award, :overdue)) }
  Entry { demand, shortfalls }
}

// Each limit cuts down what the one before it left, until only what was paid remains.
fn explain(award: Award, part: Part) -> Shortfall {
  claim result.losses.sum(loss => loss.amount) == result.due - result.paid
  claim result.part == part and is_traced(result, award)

  demand = award.demand
  (due, ask, paid, pool) = match part {
    :current =>
      (demand.order.current, demand.current_ask(), award.current.amount, award.current.pool)
    :overdue => (award.overdue_due(), award.overdue_ask(), award.overdue_paid(), award.usual.pool)
  }

  reach_in_turn = left_of(demand.reach, pool.taken_before_turn)
  usual_due = if part is :overdue { demand.order.usual_due() } else { due }

  past_earnings = min(ask, demand.disposable)
  past_protection = min(past_earnings, left_of(demand.disposable, demand.protected))
  past_net_pay = min(past_protection, demand.reach)
  past_earlier_turns = min(past_net_pay, reach_in_turn)

  // An unpaid remainder that has got this far was kept out by its rank's overdue payments, in
  // whichever pool. So it comes off first, or the narrower pools would be blamed for it.
  past_remainder = min(past_earlier_turns, max(usual_due, paid))
  past_narrower = min(past_remainder, left_of(reach_in_turn, pool.taken_by_narrower))

  // The cuts on either side of the remainder's have one cause.
  already_taken = (past_net_pay - past_earlier_turns) + (past_remainder - past_narrower)
  losses: List<Loss> = [
    Loss { cause: :cap, amount: due - ask },
    Loss { cause: :earnings, amount: ask - past_earnings },
    Loss { cause: :protected_earnings, amount: past_earnings - past_protection },
    Loss { cause: :net_pay, amount: past_protection - past_net_pay },
    Loss { cause: :already_taken, amount: already_taken },
    Loss { cause: :remainder, amount: past_earlier_turns - past_remainder },
    Loss { cause: :shared, amount: past_narrower - paid },
  ]

  shortfall = Shortfall { part, due, paid, losses: losses.filter(loss => loss.amount > 0), pool }

  // Leaving out the empty losses changes no cause's total.
  prove every cause: Cause {
    lost_to(shortfall, cause)
      == losses.sum(loss => if loss.cause == cause { loss.amount } else { 0 })
  }

  shortfall
}
