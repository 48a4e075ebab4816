import random
import ./drawn { Cents, Drawn, Wages, dollars, tables_for }
import ./report { report }
import ./samples { an_order, weekly }
import ./split { Sharing }
import ./tables { Rule }
import ./turn { Pool }
import ./worksheet { worksheet_of }

// A paycheck by itself may have twice a week's pay, so that more of its orders are paid in full.
data WithBonus { wages: Wages, bonus: Cents }

fn WithBonus.net(self) -> Int { @wages.net + @bonus }
fn WithBonus.pay(self) -> Pay { @wages.pay(@bonus) }

// These are the sample tables, worked by hand in cents. The first is the limit for all orders
// together, and the second for this one alone.
fn Drawn.limits(self, paycheck: WithBonus) -> (Int, Int) {
  net = paycheck.net()
  disposable = net + paycheck.wages.health
  together = match @rule {
    :support_50 | :capped_support => disposable / 2
    :support => disposable * 60 / 100
    :levy => net - 30_000 - 10_000 * @dependents
    :creditor | :loan => min(disposable / 4, disposable - 21_750)
  }

  alone = match @rule {
    :capped_support => (paycheck.wages.gross() + paycheck.bonus) / 10
    :loan => disposable * 15 / 100
    else => net
  }

  (min(together, net), alone)
}

test "orders of different ranks get what a clerk would work out by hand" (
  paycheck: WithBonus,
  drawn: List<Drawn>,
) {
  var taken = 0, expected = List<(Text, Int, Int, Int)>()
  for id, order in drawn {
    (together, alone) = order.limits(paycheck)
    room = max(0, min(together - taken, alone))
    current = min(order.support(), room)
    var overdue = min(min(order.balance, order.installment else order.balance), room - current)
    remainder = order.balance - overdue
    if overdue > 0 and remainder <= (order.close_out else 0) {
      overdue += min(remainder, room - current - overdue)
    }

    if current + overdue == 0 { continue }

    fee = min(order.rule.usual_fee, room - current - overdue)
    taken += current + overdue + fee
    expected.push(("{id}", current, overdue, fee))
  }

  orders = List.filled_by(drawn.size, id => drawn[id].order(id, rank: id + 1)).reversed()
  statement = decide(paycheck.pay(), orders, tables_for(drawn, :pro_rata))
  expect statement.take_home.units == paycheck.net() - taken
  expect expected == statement.remittances.map(
    each => (each.order_id, each.current.units, each.overdue.units, each.fee.units)
  )
}

fn with_shared_ranks(drawn: [Drawn]) -> List<Order> {
  List.filled_by(drawn.size, id => drawn[id].order(id, drawn[id].rank + 1))
}

fn in_one_rank(drawn: [Drawn], rank: Int = 1) -> List<Order> {
  List.filled_by(drawn.size, id => drawn[id].order(id, rank))
}

test "how the orders are listed changes nothing" (
  paycheck: WithBonus,
  drawn: List<Drawn>,
  sharing: Sharing,
  seed: u8,
) {
  orders = with_shared_ranks(drawn)
  var shuffled = copy orders, rng = random.new(seed)
  rng.shuffle(edit shuffled)
  expect decide(paycheck.pay(), shuffled, tables_for(drawn, sharing))
    == decide(paycheck.pay(), orders, tables_for(drawn, sharing))
}

test "arrears never cost the current support of their own rank a cent" (
  paycheck: WithBonus,
  drawn: List<Drawn>,
  sharing: Sharing,
) {
  orders = in_one_rank(drawn)
  paid_up = orders.map(order => Order { ..order, balance: 0 })
  with_arrears = decide(paycheck.pay(), orders, tables_for(drawn, sharing))
  without = decide(paycheck.pay(), paid_up, tables_for(drawn, sharing))
  expect with_arrears.awards.map(award => award.current)
    == without.awards.map(award => award.current)
}

// Rounding matters most when there's little to share, so the first order's support leaves just a
// few cents of its reach. It has a higher rank than the others, or an earlier turn in theirs.
test "an order with no reach left changes nothing that any other receives" (
  drawn: List<Drawn>,
  sharing: Sharing,
) {
  pay = weekly(1000, tax: 200)
  others = in_one_rank(drawn.first_items(6), rank: 2)
  var tables = tables_for(drawn, sharing)
  tables.rules["first"] = Rule { kind: :support, subtract: [:tax], protect: [:percent(40)] }
  for rank in 1..=2 {
    for cents_left in 0..10 {
      first = an_order("first", rank, "first", dollars(48_000 - cents_left))
      orders =
        [first] + others.map(order => if rank == 1 { order } else { Order { ..order, current: 0 } })
      statement = decide(pay, orders, tables)
      for award in statement.awards {
        if award.demand.reach > first.current or award.demand.order == first { continue }
        without = decide(pay, orders.filter(order => order != award.demand.order), tables)
        expect statement.remittances == without.remittances
      }
    }
  }
}

test "an order is closed out just when tables with no close_out would leave it that little" (
  paycheck: WithBonus,
  drawn: List<Drawn>,
  sharing: Sharing,
) {
  orders = in_one_rank(drawn)
  without = tables_for(drawn.map(order => Drawn { ..order, close_out: none }), sharing)
  before = decide(paycheck.pay(), orders, without).awards
  for at, award in decide(paycheck.pay(), orders, tables_for(drawn, sharing)).awards {
    order = award.demand.order
    usual = before[at].overdue_paid()
    is_small = usual > 0 and order.balance - usual <= award.demand.rule.close_out
    expect award.current == before[at].current and award.usual.amount == usual
    expect award.overdue_due() == if is_small { order.balance } else { order.usual_due() }
  }
}

test "no order gets less than it would if its rank had no close_out" (
  paycheck: WithBonus,
  drawn: List<Drawn>,
  sharing: Sharing,
) {
  orders = in_one_rank(drawn)
  without = tables_for(drawn.map(order => Drawn { ..order, close_out: none }), sharing)
  before = decide(paycheck.pay(), orders, without).awards
  for at, award in decide(paycheck.pay(), orders, tables_for(drawn, sharing)).awards {
    expect award.withheld() >= before[at].withheld()
  }
}

test "a payment leaves a small balance only if the order's cap or reach is used up" (
  paycheck: WithBonus,
  drawn: List<Drawn>,
  sharing: Sharing,
) {
  orders = in_one_rank(drawn)
  statement = decide(paycheck.pay(), orders, tables_for(drawn, sharing))
  for award in statement.awards {
    demand = award.demand
    left = demand.order.balance - award.overdue_paid()
    if award.overdue_paid() > 0 and 0 < left <= demand.rule.close_out {
      expect award.withheld() == demand.cap or statement.withheld() >= demand.reach
    }
  }
}

test "a remainder goes short only if another cent would pass its own reach or a wider one" (
  paycheck: WithBonus,
  drawn: List<Drawn>,
  sharing: Sharing,
) {
  orders = in_one_rank(drawn)
  awards = decide(paycheck.pay(), orders, tables_for(drawn, sharing)).awards
  current = awards.sum(award => award.current.amount)
  for award in awards.filter(each => each.overdue_paid() < each.overdue_ask()) {
    reaches = awards.map(each => each.demand.reach).filter(reach => reach >= award.demand.reach)
    expect reaches.any(reach => {
      within = awards.filter(each => each.demand.reach <= reach)
      current + within.sum(each => each.overdue_paid()) >= reach
    })
  }
}

// The claims say when a wider reach may do better. This is the other half of fairness.
test "a narrower reach never does better than a wider one of its rank" (
  paycheck: WithBonus,
  drawn: List<Drawn>,
  sharing: Sharing,
) {
  orders = in_one_rank(drawn)
  awards = decide(paycheck.pay(), orders, tables_for(drawn, sharing)).awards
  current = awards.map(award => (award.current.amount.units, award.demand.current_ask().units))
  usual = awards.map(award => (award.usual.amount.units, award.demand.usual_ask().units))
  remainders = awards.map(award => {
    (award.remainder.units, award.demand.remainder_ask(award.usual.amount).units)
  })

  for turn in [current, usual, remainders] {
    for at, (wide, wide_ask) in turn {
      for (narrow, narrow_ask) in turn[..at] {
        if wide == wide_ask or narrow == 0 { continue }
        match sharing {
          :equal => expect narrow <= wide + 1

          // Each order's odd cent may have moved across the boundary between two pools.
          :pro_rata => expect (narrow - turn.size) * wide_ask < (wide + turn.size) * narrow_ask
        }
      }
    }
  }
}

test "the worksheet blames other orders only for money that they really received" (
  paycheck: WithBonus,
  drawn: List<Drawn>,
  sharing: Sharing,
) {
  statement = decide(paycheck.pay(), with_shared_ranks(drawn), tables_for(drawn, sharing))
  for entry in worksheet_of(statement) {
    rank = entry.demand.order.rank
    ahead = statement.awards
      .filter(award => award.demand.order.rank < rank)
      .sum(award => award.withheld() + award.fee)
    peers = statement.awards.filter(award => award.demand.order.rank == rank)
    for shortfall in entry.shortfalls {
      pool = shortfall.pool
      taken = pool.taken_before_turn + pool.taken_by_narrower
      expect ahead <= taken <= ahead + peers.sum(award => award.withheld()) - shortfall.paid
      if not shortfall.has(:shared) { continue }

      // The pool's figures let the clerk check the share by hand.
      expect 2 <= pool.orders <= peers.size and pool.available() < pool.asked
      ask = if shortfall.part is :current {
        entry.demand.current_ask()
      } else {
        entry.demand.usual_ask()
      }

      exact = ask.units * pool.available().units
      if sharing is :pro_rata {
        expect (shortfall.paid.units * pool.asked.units - exact).abs() < pool.asked.units
      }
    }
  }
}

// Returns the amount that a line of the report puts just before any of these words, or else 0.
fn quoted(line: Str, phrases: [Str]) -> Money {
  phrase = phrases.first_where(each => line.contains(each)) else return 0
  word = line.cut_text(phrase).0.words().last() else never
  Money.units(word.replace(",", "").replace(".", "").to_int() else panic("that isn't an amount"))
}

test "the report says truly what went before an order's turn, and what went to its equals" (
  paycheck: WithBonus,
  drawn: List<Drawn>,
  sharing: Sharing,
) {
  statement = decide(paycheck.pay(), with_shared_ranks(drawn), tables_for(drawn, sharing))
  sections = report(statement).split_text("\n\n").list()
  for at, entry in worksheet_of(statement) {
    rank = entry.demand.order.rank
    peers = statement.awards.filter(award => award.demand.order.rank == rank)
    for shortfall in entry.shortfalls {
      is_overdue = shortfall.part is :overdue
      before = statement.awards
          .filter(award => award.demand.order.rank < rank)
          .sum(award => award.withheld() + award.fee)
        + peers.sum(award => if is_overdue { award.current.amount } else { 0 })
      to_equals = peers
        .filter(award => award.demand.reach < entry.demand.reach)
        .filter(
          award => (if is_overdue { award.usual } else { award.current }).pool != shortfall.pool
        )
        .sum(award => if is_overdue { award.overdue_paid() } else { award.current.amount })

      (of_current, of_overdue) = sections[2 + at].cut_text("  Overdue: ")
      lines = (if is_overdue { of_overdue else never } else { of_current }).lines()
      for line in lines.filter(each => each.contains(", since ") or each.contains(", less ")) {
        expect quoted(line, [" was taken before its turn", " taken earlier"]) == before
        expect quoted(line, [" was taken by orders", " taken by orders", " by orders"]) == to_equals
      }
    }
  }
}

test "a pool's figures are those of the orders that shared it" (
  paycheck: WithBonus,
  drawn: List<Drawn>,
  sharing: Sharing,
) {
  awards = decide(paycheck.pay(), with_shared_ranks(drawn), tables_for(drawn, sharing)).awards
  var gone: Money = 0
  for rank in 1..=3 {
    peers = awards.filter(award => award.demand.order.rank == rank)
    current = peers.map(award => (award.current, award.demand.current_ask(), award.demand.reach))
    usual = peers.map(award => (award.usual, award.demand.usual_ask(), award.demand.reach))
    for turn in [current, usual] {
      before_turn = gone
      for group in turn.chunks_by(each => each.0.pool.reach) {
        pool = Pool {
          reach: group.map(each => each.2).max() else 0,
          taken_before_turn: before_turn,
          taken_by_narrower: gone - before_turn,
          asked: group.sum(each => each.1),
          orders: group.count(each => each.1 > 0),
        }

        received = group.sum(each => each.0.amount)
        expect group.all(each => each.0.pool == pool)
        expect received == min(pool.asked, pool.available())
        gone += received
      }
    }

    gone += peers.sum(award => award.remainder + award.fee)
  }
}

test "any pay, orders and tables are decided or refused, without a crash" (
  pay: Pay,
  orders: List<Order>,
  rules: List<Rule>,
  sharing: Sharing,
) {
  if rules.is_empty() { return }
  all = Tables { sharing, rules: Map.of_pairs(List.filled_by(rules.size, i => ("{i}", rules[i]))) }
  known =
    List.filled_by(orders.size, i => Order { ..orders[i], id: "{i}", rule: "{i % rules.size}" })
  statement = decide(pay, known, all) catch _ { return }
  expect statement.withheld() + statement.fees() + statement.take_home == pay.net()
}
