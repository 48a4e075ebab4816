// The JSON that paychecks and tables are read from, and that a statement or a run is written as.
import format { Flat }
import json { Json, RawJson }
import time { Date }
import ./account { DatedOrder, LedgerLine }
import ./money { Amount }
import ./order { Order }
import ./pay { Pay }
import ./payday { Payday }
import ./remittance { Remittance }
import ./run { Run }
import ./statement { Statement }
import ./tables { Tables }
import ./worksheet { Entry, Loss, Part, Shortfall, worksheet_of }

pub data Paycheck { pay: Pay, orders: List<Order> }

Paycheck is Json

// Both are read strictly, since a misspelled "installment" or "cap" would take too much.
pub fn read_paycheck(source: [u8]) -> Paycheck { json.decode_strict<Paycheck>(source) }
pub fn read_tables(source: [u8]) -> Tables { json.decode_strict<Tables>(source) }

pub data History { paydays: List<Payday>, orders: List<DatedOrder> }
pub type Input = single(Paycheck) | run(History)

// The names that tell a run from a single paycheck.
data Outline { pay: RawJson?, paychecks: RawJson? }

data HistoryJson { paychecks: List<PaydayJson>, orders: List<DatedOrderJson> }
data PaydayJson { period_end: Date, pay: Flat<Pay> }
data DatedOrderJson { order: Flat<Order>, starts: Date? = none, ends: Date? = none }

Outline is Json
HistoryJson is Json

// Reads a run if the input has `paychecks`, and otherwise a single paycheck.
pub fn read_input(source: [u8]) -> Input {
  :single(read_paycheck(source)) catch mistake { :run(read_history(source, mistake)) }
}

// `mistake` is why the input isn't a single paycheck, which is the answer if it isn't a run either.
fn read_history(source: [u8], take mistake: json.Error) -> History {
  outline = json.decode<Outline>(source) catch e {
    fail if e.path == "paychecks" { e } else { mistake }
  }

  if outline.paychecks is none { fail mistake }
  if outline.pay is not none {
    fail json.Error { path: "pay", reason: "can't be given together with paychecks" }
  }

  history = json.decode_strict<HistoryJson>(source)
  History {
    paydays: history.paychecks.map(each => Payday {
      period_end: each.period_end,
      pay: each.pay.value,
    }),
    orders: history.orders.map(each => DatedOrder {
      order: each.order.value,
      starts: each.starts,
      ends: each.ends,
    }),
  }
}

data StatementJson {
  net_pay: Amount,
  withheld: Amount,
  fees: Amount,
  take_home: Amount,
  remittances: List<Remittance>,
  worksheet: List<EntryJson>,
}

data EntryJson {
  order_id: Text,
  disposable: Amount,
  protected: Amount,
  reach: Amount,
  cap: Amount?,
  shortfalls: List<ShortfallJson>,
}

data ShortfallJson { part: Part, due: Amount, paid: Amount, losses: List<Loss>, pool: PoolJson }

// The JSON has one figure for all that was taken before the pool was shared.
data PoolJson { reach: Amount, taken: Amount, asked: Amount, orders: Size }

data DatedStatementJson {
  period_end: Date,
  statement: Flat<StatementJson>,
  not_in_force: List<Text>,
}

data RunJson { statements: List<DatedStatementJson>, ledger: List<LedgerLine> }

StatementJson is Json
RunJson is Json

pub fn statement_json(statement: Statement) -> Text {
  json.pretty(json.encode(figures_of(statement))) + "\n"
}

pub fn run_json(run: Run) -> Text {
  statements = run.statements.map(dated => {
    DatedStatementJson {
      period_end: dated.period_end,
      statement: Flat(figures_of(dated.statement)),
      not_in_force: dated.not_in_force.map(order => order.order_id),
    }
  })

  json.pretty(json.encode(RunJson { statements, ledger: run.ledger })) + "\n"
}

fn figures_of(statement: Statement) -> StatementJson {
  StatementJson {
    net_pay: statement.net_pay,
    withheld: statement.withheld(),
    fees: statement.fees(),
    take_home: statement.take_home,
    remittances: statement.remittances,
    worksheet: worksheet_of(statement).map(entry => entry_json(entry)),
  }
}

fn entry_json(entry: Entry) -> EntryJson {
  demand = entry.demand
  EntryJson {
    order_id: demand.order.id,
    disposable: demand.disposable,
    protected: demand.protected,
    reach: demand.reach,
    cap: demand.cap,
    shortfalls: entry.shortfalls.map(shortfall => shortfall_json(shortfall)),
  }
}

fn shortfall_json(shortfall: Shortfall) -> ShortfallJson {
  pool = shortfall.pool
  ShortfallJson {
    part: shortfall.part,
    due: shortfall.due,
    paid: shortfall.paid,
    losses: shortfall.losses,
    pool: PoolJson {
      reach: pool.reach,
      taken: pool.taken_before_turn + pool.taken_by_narrower,
      asked: pool.asked,
      orders: pool.orders,
    },
  }
}
