// The JSON that a paycheck and its tables are read from.
import json { Json }
import ./order { Order }
import ./pay { Pay }
import ./tables { Tables }

pub data Paycheck { pay: Pay, orders: List<Order> }

Paycheck is Json

// Both are read strictly, since a misspelled "installment" or "cap" would take too much.
pub fn read_paycheck(source: [u8]) -> Paycheck { json.decode_strict<Paycheck>(source) }
pub fn read_tables(source: [u8]) -> Tables { json.decode_strict<Tables>(source) }
