{
  "pay": {
    "period": "weekly",
    "gross": 1000.00,
    "deductions": [{"kind": "tax", "amount": 200.00}, {"kind": "health", "amount": 60.00}]
  },
  "orders": [
    {"id": "CS-1", "payee": "State Disbursement Unit", "rank": 1, "rule": "support",
     "current": 110.00, "balance": 1200.00, "installment": 25.00},
    {"id": "CV-2", "payee": "Acme Finance", "rank": 2, "rule": "creditor", "balance": 500.00}
  ]
}
