// A jurisdiction's tables, which hold a rule for each kind of order that it knows.
import json { Json }
import ./formula { Formula }
import ./money { Amount, Percent }
import ./pay { DeductionKind }
import ./split { Sharing }

pub data Tables { sharing: Sharing, rules: Map<Text, Rule> }

Tables is Json

// An unknown rule closes nothing out. It's for `demand_of` to refuse an order that has one.
pub fn Tables.close_out_under(self, rule: Str) -> Amount { @rules.get(rule)?.close_out else 0 }

pub type OrderKind = support | levy | creditor

pub data Rule {
  kind: OrderKind,

  // The deductions that come off gross pay to give disposable earnings.
  subtract: List<DeductionKind>,

  // Whichever of these protects the most applies. All that's served earlier counts against what it
  // leaves, whoever that went to.
  protect: List<Formula>,

  // The most that one order and its fee may take. Other orders don't count against this.
  cap: Cap? = none,

  // What the employer may charge the employee for each remittance.
  fee: Amount = 0,

  // If an overdue payment would leave no more than this of the balance, that remainder is due too.
  close_out: Amount = 0,
}

pub type Cap = percent_of_disposable(Percent) | percent_of_gross(Percent)
