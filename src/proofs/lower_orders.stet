// The lemmas that compare a run with one that has another order, of a lower rank.
part of run

// Leaving out the account at `at`, the two lists have the same orders, and the same figures for
// those down to rank `lowest`.
spec fn agree(fewer: [Account], more: [Account], at: Int, lowest: Int) -> Bool {
  0 <= at < more.size
    and lowest < more[at].terms.order.rank
    and fewer.size == more.size - 1
    and every i in 0..fewer.size {
      is_alike(fewer[i], more[if i < at { i } else { i + 1 }], lowest)
    }
}

spec fn is_alike(a: Account, b: Account, lowest: Int) -> Bool {
  a.terms == b.terms and (a.terms.order.rank > lowest or a == b)
}

spec fn standing_in(accounts: [Account], period_end: Date, rank: Int) -> [Order] {
  accounts
    .filter(account => account.terms.is_in_force(period_end))
    .map(account => account.standing)
    .filter(order => order.rank == rank)
}

proof fn alike_accounts_stand_alike(
  a: [Account],
  b: [Account],
  period_end: Date,
  lowest: Int,
  rank: Int,
) {
  require a.size == b.size, rank <= lowest
  require every i in 0..a.size {
    is_alike(a[i], b[i], lowest) and is_balanced(a[i]) and is_balanced(b[i])
  }

  claim standing_in(a, period_end, rank) == standing_in(b, period_end, rank)
  decreases a.size

  if a.size > 0 {
    alike_accounts_stand_alike(a[..a.size - 1], b[..a.size - 1], period_end, lowest, rank)
  }
}

proof fn removing_a_lower_account(accounts: [Account], at: Int, period_end: Date, rank: Int) {
  require 0 <= at < accounts.size, rank < accounts[at].standing.rank
  claim standing_in(accounts.without(at), period_end, rank)
    == standing_in(accounts, period_end, rank)

  prove accounts == accounts[..at] + [accounts[at]] + accounts[at + 1..]
  prove accounts.without(at) == accounts[..at] + accounts[at + 1..]
}

proof fn same_orders_same_demands(a: [Demand], b: [Demand], rank: Int) {
  require a.map(demand => demand.order).filter(order => order.rank == rank)
    == b.map(demand => demand.order).filter(order => order.rank == rank)
  require every one in a {
    every other in b { one.order != other.order or one == other }
  }

  claim demands_in(a, rank) == demands_in(b, rank)

  prove demands_in(a, rank).map(demand => demand.order)
    == a.map(demand => demand.order).filter(order => order.rank == rank)
  prove demands_in(b, rank).map(demand => demand.order)
    == b.map(demand => demand.order).filter(order => order.rank == rank)
}

proof fn same_orders_same_awards(pay: Pay, a: [Order], b: [Order], tables: Tables, lowest: Int) {
  require every rank: Int {
    if rank <= lowest {
      a.filter(order => order.rank == rank) == b.filter(order => order.rank == rank)
    }
  }

  claim if decide(pay, a, tables) returns of_a and decide(pay, b, tables) returns of_b {
    awards_in(of_a.awards, lowest) == awards_in(of_b.awards, lowest)
  }

  if demands_of(a, pay, tables) returns x and demands_of(b, pay, tables) returns y {
    prove x.map(demand => demand.order) == a and y.map(demand => demand.order) == b
    prove every rank: Int {
      if rank <= lowest { demands_in(x, rank) == demands_in(y, rank) }
    } by {
      same_orders_same_demands(x, y, rank)
    }

    if fits(total_due(a, tables)) and fits(total_due(b, tables)) {
      lower_ranks_change_nothing(x, y, tables.sharing, lowest)
    }
  }
}

proof fn same_awards_same_posting(
  before: Account,
  a: Account,
  b: Account,
  of_a: [Award],
  of_b: [Award],
) {
  require is_posted(before, a, of_a), is_posted(before, b, of_b)
  require of_a.all_distinct(award => award.demand.order.id),
    of_b.all_distinct(award => award.demand.order.id)
  require awards_in(of_a, before.standing.rank) == awards_in(of_b, before.standing.rank)
  claim a == b
}

proof fn agree_on_opening(a: Books, b: Books, period_end: Date, at: Int, lowest: Int) {
  require a.last == b.last, agree(a.accounts, b.accounts, at, lowest)
  claim if a.accounts_on(period_end) returns x and b.accounts_on(period_end) returns y {
    agree(x, y, at, lowest)
  }
}

proof fn agree_on_awards(
  a: [Account],
  b: [Account],
  payday: Payday,
  tables: Tables,
  at: Int,
  lowest: Int,
  rank: Int,
) {
  require are_sound(a), are_sound(b), agree(a, b, at, lowest), rank <= lowest
  claim if orders_in_force(a, payday.period_end) returns x
      and orders_in_force(b, payday.period_end) returns y
      and decide(payday.pay, x, tables) returns of_a
      and decide(payday.pay, y, tables) returns of_b {
    awards_in(of_a.awards, rank) == awards_in(of_b.awards, rank)
  }

  spec day = payday.period_end
  prove every higher: Int {
    if higher <= rank { standing_in(a, day, higher) == standing_in(b, day, higher) }
  } by {
    alike_accounts_stand_alike(a, b.without(at), day, lowest, higher)
    removing_a_lower_account(b, at, day, higher)
  }

  if orders_in_force(a, day) returns x and orders_in_force(b, day) returns y {
    same_orders_same_awards(payday.pay, x, y, tables, rank)
  }
}

proof fn agree_on_posting(
  a: [Account],
  b: [Account],
  next_a: [Account],
  next_b: [Account],
  of_a: [Award],
  of_b: [Award],
  at: Int,
  lowest: Int,
) {
  require are_sound(a), agree(a, b, at, lowest)
  require are_posted(a, next_a, of_a), are_posted(b, next_b, of_b)
  require every rank: Int {
    if rank <= lowest { awards_in(of_a, rank) == awards_in(of_b, rank) }
  }

  claim agree(next_a, next_b, at, lowest)

  prove every i in 0..a.size {
    is_alike(next_a[i], next_b[if i < at { i } else { i + 1 }], lowest)
  } by {
    if a[i].terms.order.rank <= lowest {
      same_awards_same_posting(a[i], next_a[i], next_b[if i < at { i } else { i + 1 }], of_a, of_b)
    }
  }
}

proof fn agree_after_one(a: Books, b: Books, payday: Payday, tables: Tables, at: Int, lowest: Int) {
  require are_sound(a.accounts), are_sound(b.accounts), a.last == b.last
  require agree(a.accounts, b.accounts, at, lowest)
  claim if a.work_through(payday, tables) returns of_a
      and b.work_through(payday, tables) returns of_b {
    awards_in(of_a.0.awards, lowest) == awards_in(of_b.0.awards, lowest)
      and agree(of_a.1.accounts, of_b.1.accounts, at, lowest)
  }

  if a.work_through(payday, tables) returns of_a
      and b.work_through(payday, tables) returns of_b
      and a.accounts_on(payday.period_end) returns x
      and b.accounts_on(payday.period_end) returns y {
    agree_on_opening(a, b, payday.period_end, at, lowest)
    prove are_sound(x) and are_sound(y)
    prove every rank: Int {
      if rank <= lowest {
        awards_in(of_a.0.awards, rank) == awards_in(of_b.0.awards, rank)
      }
    } by {
      agree_on_awards(x, y, payday, tables, at, lowest, rank)
    }

    agree_on_posting(
      x, y, of_a.1.accounts, of_b.1.accounts, of_a.0.awards, of_b.0.awards, at, lowest,
    )
  }
}

proof fn agree_after_all(
  paydays: [Payday],
  a: Books,
  b: Books,
  tables: Tables,
  at: Int,
  lowest: Int,
) {
  require a.last == b.last, agree(a.accounts, b.accounts, at, lowest)
  claim if books_after(paydays, a, tables) is some(x)
      and books_after(paydays, b, tables) is some(y) {
    x.last == y.last and agree(x.accounts, y.accounts, at, lowest)
  }

  decreases paydays.size

  if paydays.size > 0 {
    spec earlier = paydays[..paydays.size - 1]
    agree_after_all(earlier, a, b, tables, at, lowest)
    if books_after(earlier, a, tables) is some(x) and books_after(earlier, b, tables) is some(y) {
      if are_sound(x.accounts) and are_sound(y.accounts) {
        agree_after_one(x, y, paydays[paydays.size - 1], tables, at, lowest)
      }
    }
  }
}

proof fn agree_on_last_statement(
  of_a: DatedStatement,
  of_b: DatedStatement,
  paydays: [Payday],
  a: Books,
  b: Books,
  tables: Tables,
  at: Int,
  lowest: Int,
) {
  require a.last == b.last, agree(a.accounts, b.accounts, at, lowest)
  require is_last_statement(of_a, paydays, a, tables), is_last_statement(of_b, paydays, b, tables)
  claim awards_in(of_a.statement.awards, lowest) == awards_in(of_b.statement.awards, lowest)

  spec earlier = paydays[..paydays.size - 1]
  agree_after_all(earlier, a, b, tables, at, lowest)
  if books_after(earlier, a, tables) is some(x) and books_after(earlier, b, tables) is some(y) {
    agree_after_one(x, y, paydays[paydays.size - 1], tables, at, lowest)
  }
}
