import ./pay { Pay }
import ./samples { an_order, date, sample_tables, support, weekly }
import ./statement { decide }

// Support reaches half of the pay. It asks for 110.00 a week, and 25.00 of its arrears.
fn weekly_support(balance: Amount = 1200) -> DatedOrder {
  DatedOrder { order: support(110, balance, 25, id: "S", rule: "support_50") }
}

fn first_week(terms: DatedOrder) -> Account { account_for(terms).in_new_period(date("2027-01-08")) }
fn Account.next_week(self) -> Account { @in_new_period(date("2027-01-15")) }

fn Account.paid_from(self, pay: Pay) -> Account {
  @after(decide(pay, [@standing], sample_tables()).awards[0])
}

fn Account.owes(self) -> List<Amount> {
  [@standing.current, @standing.usual_due(), @standing.balance]
}

test "an order is in force from its start to its end, both included" {
  terms = DatedOrder { ..weekly_support(), starts: date("2027-01-08"), ends: date("2027-01-10") }
  days = date("2027-01-06").through(date("2027-01-12"))
  expect days.filter(day => terms.is_in_force(day)).map(day => Int(day.day)) == [8, 9, 10]
  expect days.count(day => DatedOrder { ..terms, starts: none }.is_in_force(day)) == 5
  expect days.count(day => DatedOrder { ..terms, ends: none }.is_in_force(day)) == 5
}

test "a period's later paychecks owe only what's still unpaid" {
  account = first_week(weekly_support())
  expect account.owes() == [110, 25, 1200]
  expect account.paid_from(weekly(120)).owes() == [50, 25, 1200]
  expect account.paid_from(weekly(120)).paid_from(weekly(120)).owes() == [0, 15, 1190]
  expect account.paid_from(weekly(1000)).owes() == [0, 0, 1175]
}

test "missed support joins the balance, and a missed installment doesn't enlarge the next" {
  account = first_week(weekly_support()).paid_from(weekly(120))
  expect account.next_week().owes() == [110, 25, 1250]
  expect account.ledger_line().closing_balance == 1250
}

test "nothing falls due once an order has ended" {
  account = first_week(DatedOrder { ..weekly_support(), ends: date("2027-01-14") }).next_week()
  expect (account.ledger_line().current_due, account.ledger_line().closing_balance) == (110, 1310)
}

test "a paycheck protects at most its disposable earnings, and a new period starts afresh" {
  account = first_week(DatedOrder { order: an_order("C", 1, "creditor", balance: 10) })
    .paid_from(weekly(250, tax: 50))
  expect account.standing.earlier == Earlier { gross: 250, disposable: 200, protected: 200 }
  expect account.paid_from(weekly(100)).standing.earlier
    == Earlier { gross: 350, disposable: 300, protected: 225, taken: 15 }
  expect account.next_week().standing.earlier == Earlier {}
}

test "a balance may grow to the largest amount" {
  most: Amount = Money.units(Int.max_value())
  expect first_week(weekly_support(most - 110)).ledger_line().closing_balance == most
  too_much = first_week(weekly_support(most - 109.99))
  expect too_much.ledger_line() fails :bad_order("S", :totals_too_large)
  expect too_much.next_week() fails :bad_order("S", :totals_too_large)
}
