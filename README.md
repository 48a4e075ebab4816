# Orders against a paycheck

Decides how much each support order, tax levy and creditor receives from one paycheck.
