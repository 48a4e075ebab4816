// The JSON that a paycheck and its tables are read from, and that a statement is written as.
import json { Json }
import ./money { Amount }
import ./order { Order }
import ./pay { Pay }
import ./remittance { Remittance }
import ./statement { Statement }
import ./tables { Tables }
import ./worksheet { Entry, Shortfall, worksheet_of }

pub data Paycheck { pay: Pay, orders: List<Order> }

Paycheck is Json

// Both are read strictly, since a misspelled "installment" or "cap" would take too much.
pub fn read_paycheck(source: [u8]) -> Paycheck { json.decode_strict<Paycheck>(source) }
pub fn read_tables(source: [u8]) -> Tables { json.decode_strict<Tables>(source) }

data StatementJson {
  net_pay: Amount,
  withheld: Amount,
  fees: Amount,
  take_home: Amount,
  remittances: List<Remittance>,
  worksheet: List<EntryJson>,
}

data EntryJson {
  order_id: Text,
  disposable: Amount,
  protected: Amount,
  reach: Amount,
  cap: Amount?,
  shortfalls: List<Shortfall>,
}

StatementJson is Json

pub fn statement_json(statement: Statement) -> Text {
  written = json.encode(StatementJson {
    net_pay: statement.net_pay,
    withheld: statement.withheld(),
    fees: statement.fees(),
    take_home: statement.take_home,
    remittances: statement.remittances,
    worksheet: worksheet_of(statement).map(entry => entry_json(entry)),
  })

  json.pretty(written) + "\n"
}

fn entry_json(entry: Entry) -> EntryJson {
  demand = entry.demand
  EntryJson {
    order_id: demand.order.id,
    disposable: demand.disposable,
    protected: demand.protected,
    reach: demand.reach,
    cap: demand.cap,
    shortfalls: entry.shortfalls,
  }
}
