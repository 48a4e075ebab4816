Paycheck, weekly
  Gross pay      1,000.00
  Deductions      -260.00
  Net pay          740.00
  Withheld        -198.00
  Fees              -2.00
  Take-home pay    540.00

Remittances
  Order  Payee                      Send  Current  Overdue  Balance left   Fee
  CS-1   State Disbursement Unit  135.00   110.00    25.00      1,175.00  2.00
  CV-2   Acme Finance              63.00     0.00    63.00        437.00  0.00

Worksheet for CV-2 (creditor, rank 2), to Acme Finance
  Gross pay                              1,000.00
  Deduction: tax                          -200.00
  Disposable earnings                      800.00
  Protected: 75% of disposable earnings   -600.00
  Within reach                             200.00
  Overdue: 500.00 due, 63.00 paid, 437.00 short
    300.00  would cut into the protected earnings
    137.00  didn't fit, since 137.00 was taken before its turn
