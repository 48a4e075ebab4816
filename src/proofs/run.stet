// The lemmas behind a run's claims.
part of run

spec fn are_sound(accounts: [Account]) -> Bool {
  accounts.all_distinct(account => account.terms.order.id)
    and every account in accounts { is_balanced(account) }
}

spec fn are_accounts_for(accounts: [Account], orders: [DatedOrder]) -> Bool {
  accounts.size == orders.size
    and every i in 0..orders.size { accounts[i].terms == orders[i] and is_balanced(accounts[i]) }
}

spec fn has_totals(account: Account, paydays: [Payday], statements: [DatedStatement]) -> Bool {
  id = account.terms.order.id
  account.current_due == fallen_due(account.terms, paydays)
    and account.paid == statements.sum(dated => sent_to(id, dated.statement))
    and account.fees == statements.sum(dated => fees_kept_for(id, dated.statement))
}

spec fn accepts(books: Books, payday: Payday, tables: Tables) -> Bool {
  are_sound(books.accounts) and books.work_through(payday, tables) returns _
}

// Returns the books once these paychecks have been worked through, unless one is refused.
spec fn books_after(paydays: [Payday], opening: Books, tables: Tables) -> Books? {
  if paydays.size == 0 { return opening }
  before = books_after(paydays[..paydays.size - 1], opening, tables) else return none
  payday = paydays[paydays.size - 1]
  if not accepts(before, payday, tables) { return none }
  if before.work_through(payday, tables) returns step { step.1 } else { none }
}

// The last paycheck's statement follows from it and those before it.
spec fn is_last_statement(
  dated: DatedStatement,
  paydays: [Payday],
  opening: Books,
  tables: Tables,
) -> Bool {
  opaque
  payday = paydays.last() else return false
  before = books_after(paydays[..paydays.size - 1], opening, tables) else return false
  dated.period_end == payday.period_end
    and accepts(before, payday, tables)
    and before.work_through(payday, tables) returns step
    and step.0 == dated.statement
}

// One paycheck takes an account from `before` to `after`.
spec fn is_step(
  before: Account,
  after: Account,
  last: Payday?,
  payday: Payday,
  statement: Statement,
) -> Bool {
  order = before.terms.order
  is_due = before.terms.is_in_force(payday.period_end) and last?.period_end != payday.period_end
  after.terms == before.terms
    and is_balanced(after)
    and after.current_due == before.current_due + (if is_due { order.current } else { 0 })
    and after.paid == before.paid + sent_to(order.id, statement)
    and after.fees == before.fees + fees_kept_for(order.id, statement)
}

spec fn is_posted(before: Account, after: Account, awards: [Award]) -> Bool {
  if awards.find_where(award => award.demand.order.id == before.standing.id) is some(at) {
    awards[at].demand.order == before.standing
      and is_within_limits(awards[at])
      and before.after(awards[at]) returns account
      and account == after
  } else {
    after == before
  }
}

spec fn are_posted(before: [Account], after: [Account], awards: [Award]) -> Bool {
  awards.all_distinct(award => award.demand.order.id)
    and after.size == before.size
    and every i in 0..before.size {
      after[i].terms == before[i].terms and is_posted(before[i], after[i], awards)
    }
}

proof fn totals_after_push(
  before: Books,
  after: Books,
  paydays: [Payday],
  payday: Payday,
  statements: [DatedStatement],
  dated: DatedStatement,
) {
  require before.last == paydays.last(), after.accounts.size == before.accounts.size
  require every account in before.accounts { has_totals(account, paydays, statements) }
  require every i in 0..before.accounts.size {
    is_step(before.accounts[i], after.accounts[i], before.last, payday, dated.statement)
  }

  claim every account in after.accounts {
    has_totals(account, paydays + [payday], statements + [dated])
  }
}

proof fn awards_answer_orders(pay: Pay, orders: [Order], tables: Tables) {
  claim if decide(pay, orders, tables) returns statement {
    is_permutation(statement.awards.map(award => award.demand.order), orders)
      and statement.awards.all_distinct(award => award.demand.order.id)
      and every award in statement.awards { is_within_limits(award) }
  }

  if decide(pay, orders, tables) returns statement
      and demands_of(orders, pay, tables) returns demands {
    spec awards = statement.awards
    prove demands.map(demand => demand.order) == orders
    orders_are_shuffled(awards, demands)
    prove every demand in demands { has_sound_limits(demand) }
    prove every award in awards { has_sound_limits(award.demand) }
    prove every award in awards { cost(award) <= award.demand.reach } by {
      stays_in_reach(awards, statement.sharing, award)
    }
  }
}

spec fn has_sound_limits(demand: Demand) -> Bool {
  demand.reach <= max(demand.disposable - demand.protected, 0)
    and demand.so_far.disposable == demand.order.earlier.disposable + demand.disposable
    and demand.so_far.disposable <= demand.so_far.gross
}

proof fn orders_are_shuffled(awards: [Award], demands: [Demand]) {
  require is_permutation(awards.map(award => award.demand), demands)
  claim is_permutation(awards.map(award => award.demand.order), demands.map(demand => demand.order))

  prove awards.map(award => award.demand.order)
    == awards.map(award => award.demand).map(demand => demand.order)
}

proof fn stays_in_reach(awards: [Award], sharing: Sharing, award: Award) {
  require awards.has(award), keeps_the_rules(awards, award.demand.order.rank, sharing)
  claim cost(award) <= award.demand.reach

  spec rank = award.demand.order.rank
  spec peers = awards_in(awards, rank)
  prove taken_ahead(awards, rank) >= 0
  if peers.find(award) is some(at) {
    prove paid(award) <= peers[..at + 1].sum(each => paid(each))
    prove paid(award) <= peers.sum(each => paid(each))
  }
}

// An order's remittances in a statement come to its one award, if it has one.
proof fn remitted_as_awarded(statement: Statement, id: Text) {
  require are_for(statement.remittances, statement.awards)
  require statement.awards.all_distinct(award => award.demand.order.id)
  require every award in statement.awards { is_owed(award) }
  claim if statement.awards.find_where(award => award.demand.order.id == id) is some(at) {
    sent_to(id, statement) == paid(statement.awards[at])
      and overdue_sent_to(id, statement) == statement.awards[at].overdue_paid()
      and fees_kept_for(id, statement) == statement.awards[at].fee
  } else {
    sent_to(id, statement) == 0
      and overdue_sent_to(id, statement) == 0
      and fees_kept_for(id, statement) == 0
  }

  spec awards = statement.awards
  spec sent = awards.filter(award => paid(award) > 0)
  prove sent_to(id, statement)
    == sent.sum(award => if award.demand.order.id == id { paid(award) } else { 0 })
  prove overdue_sent_to(id, statement)
    == sent.sum(award => if award.demand.order.id == id { award.overdue_paid() } else { 0 })
  prove fees_kept_for(id, statement)
    == sent.sum(award => if award.demand.order.id == id { award.fee } else { 0 })
  prove sent_to(id, statement)
    == awards.sum(award => if award.demand.order.id == id { paid(award) } else { 0 })
  prove overdue_sent_to(id, statement)
    == awards.sum(award => if award.demand.order.id == id { award.overdue_paid() } else { 0 })
  prove fees_kept_for(id, statement)
    == awards.sum(award => if award.demand.order.id == id { award.fee } else { 0 })
}
