// The lemmas that limit what closing out takes in a period. An account's allowance starts each
// period within its installment and `close_out`, and each overdue payment uses up as much of it.
part of run

// Returns the most of the balance that the open period could still collect.
spec fn allowance(account: Account, tables: Tables) -> Money {
  order = account.standing
  most_due(order, tables.close_out_under(order.rule)) - order.current
}

proof fn awards_have_their_close_out(pay: Pay, orders: [Order], tables: Tables) {
  claim if decide(pay, orders, tables) returns statement {
    every award in statement.awards {
      award.demand.rule.close_out == tables.close_out_under(award.demand.order.rule)
    }
  }
}

proof fn allowance_after_posting(
  before: Account,
  after: Account,
  statement: Statement,
  tables: Tables,
) {
  require is_posted(before, after, statement.awards),
    are_for(statement.remittances, statement.awards)
  require statement.awards.all_distinct(award => award.demand.order.id)
  require every award in statement.awards { is_owed(award) }
  require every award in statement.awards {
    award.demand.rule.close_out == tables.close_out_under(award.demand.order.rule)
  }

  claim overdue_sent_to(before.standing.id, statement) + allowance(after, tables)
    <= allowance(before, tables)

  remitted_as_awarded(statement, before.standing.id)
}

proof fn allowance_after_one(
  books: Books,
  payday: Payday,
  tables: Tables,
  at: Int,
  installment: Amount,
) {
  require are_sound(books.accounts), 0 <= at < books.accounts.size
  require books.accounts[at].terms.order.installment == installment

  spec order = books.accounts[at].terms.order
  claim if books.work_through(payday, tables) returns step {
    overdue_sent_to(order.id, step.0) + allowance(step.1.accounts[at], tables)
      <= if books.last?.period_end == payday.period_end {
        allowance(books.accounts[at], tables)
      } else {
        installment + tables.close_out_under(order.rule)
      }
  }

  if books.work_through(payday, tables) returns step
      and books.accounts_on(payday.period_end) returns accounts
      and orders_in_force(accounts, payday.period_end) returns orders {
    awards_have_their_close_out(payday.pay, orders, tables)
    allowance_after_posting(accounts[at], step.1.accounts[at], step.0, tables)
  }
}

proof fn allowance_after_all(
  paydays: [Payday],
  statements: [DatedStatement],
  opening: Books,
  tables: Tables,
  at: Int,
  installment: Amount,
  from: Int,
  to: Int,
) {
  require 0 <= from <= to <= paydays.size, statements.size == paydays.size
  require every i in from..to { paydays[i].period_end == paydays[from].period_end }
  require every i in 0..to {
    is_last_statement(statements[i], paydays[..i + 1], opening, tables)
  }

  require 0 <= at < opening.accounts.size

  spec terms = opening.accounts[at].terms
  spec limit = installment + tables.close_out_under(terms.order.rule)

  require terms.order.installment == installment, allowance(opening.accounts[at], tables) <= limit

  claim books_after(paydays[..to], opening, tables) is some(books)
    and books.accounts.size == opening.accounts.size
    and books.accounts[at].terms == terms
    and (to == 0 or books.last == paydays[to - 1])
    and statements[from..to].sum(dated => overdue_sent_to(terms.order.id, dated.statement))
        + allowance(books.accounts[at], tables)
      <= limit

  decreases to

  if to > 0 {
    allowance_after_all(
      paydays,
      statements,
      opening,
      tables,
      at,
      installment,
      min(from, to - 1),
      to - 1,
    )
    prove is_last_statement(statements[to - 1], paydays[..to], opening, tables)
    prove overdue_sent_to(terms.order.id, statements[to - 1].statement) >= 0
    prove statements[min(from, to - 1)..to - 1].sum(
      dated => overdue_sent_to(terms.order.id, dated.statement)
    ) >= 0
    if books_after(paydays[..to - 1], opening, tables) is some(before) {
      allowance_after_one(before, paydays[to - 1], tables, at, installment)
    }
  }
}
