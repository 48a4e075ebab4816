Paycheck 1, for the period ending 2027-01-08
============================================

Paycheck, weekly
  Gross pay      1,000.00
  Deductions      -200.00
  Net pay          800.00
  Withheld        -498.00
  Fees              -2.00
  Take-home pay    300.00

Remittances
  Order  Payee                      Send  Current  Overdue  Balance left   Fee
  CS     State Disbursement Unit  135.00   110.00    25.00      1,175.00  2.00
  TX     Tax Office               363.00     0.00   363.00      4,637.00  0.00

Worksheet for TX (levy, rank 2), to Tax Office
  Gross pay                                   1,000.00
  Deduction: tax                               -200.00
  Disposable earnings                           800.00
  Protected: the exemption with 0 dependents   -300.00
  Within reach                                  500.00
  Overdue: 5,000.00 due, 363.00 paid, 4,637.00 short
    4,200.00  is beyond the disposable earnings
      300.00  would cut into the protected earnings
      137.00  didn't fit, since 137.00 was taken before its turn

Paycheck 2, for the period ending 2027-01-08
============================================

Paycheck, weekly
  Gross pay       500.00
  Deductions     -100.00
  Net pay         400.00
  Withheld       -400.00
  Fees              0.00
  Take-home pay     0.00

Remittances
  Order  Payee         Send  Current  Overdue  Balance left   Fee
  TX     Tax Office  400.00     0.00   400.00      4,237.00  0.00

Worksheet for TX (levy, rank 2), to Tax Office
  Gross pay                           500.00
  Deduction: tax                     -100.00
  Disposable earnings                 400.00
  Protected: what's left to protect     0.00
  Within reach                        400.00
  The period so far, with this paycheck
    Disposable earnings of earlier paychecks      800.00
    Disposable earnings so far                  1,200.00
    Protected: the exemption with 0 dependents    300.00
    Protected by earlier paychecks               -300.00
    Left to protect                                 0.00
  Overdue: 4,637.00 due, 400.00 paid, 4,237.00 short
    4,237.00  is beyond the disposable earnings

Paycheck 3, for the period ending 2027-01-15
============================================

Paycheck, weekly
  Gross pay      0.00
  Deductions     0.00
  Net pay        0.00
  Withheld       0.00
  Fees           0.00
  Take-home pay  0.00

There's nothing to remit.

Worksheet for CS (support, rank 1), to State Disbursement Unit
  Gross pay            0.00
  Disposable earnings  0.00
  Protected: nothing   0.00
  Within reach         0.00
  Current support: 110.00 due, 0.00 paid, 110.00 short
    110.00  is beyond the disposable earnings
  Overdue: 25.00 due, 0.00 paid, 25.00 short
    25.00  is beyond the disposable earnings

TX isn't in force: it ended on 2027-01-08.

Ledger
======

  Order  Payee                    Opening balance  Current due    Paid  Fees  Closing balance
  CS     State Disbursement Unit         1,200.00       220.00  135.00  2.00         1,285.00
  TX     Tax Office                      5,000.00         0.00  763.00  0.00         4,237.00
