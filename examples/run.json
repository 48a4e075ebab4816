{
  "paychecks": [
    {"period_end": "2027-01-08", "period": "weekly", "gross": 1000.00,
     "deductions": [{"kind": "tax", "amount": 200.00}]},
    {"period_end": "2027-01-08", "period": "weekly", "gross": 500.00,
     "deductions": [{"kind": "tax", "amount": 100.00}]},
    {"period_end": "2027-01-15", "period": "weekly", "gross": 0, "deductions": []}
  ],
  "orders": [
    {"id": "CS", "payee": "State Disbursement Unit", "rank": 1, "rule": "support",
     "current": 110.00, "balance": 1200.00, "installment": 25.00, "starts": "2027-01-01"},
    {"id": "TX", "payee": "Tax Office", "rank": 2, "rule": "levy_single", "balance": 5000.00,
     "ends": "2027-01-08"}
  ]
}
