{
  "net_pay": 740.00,
  "withheld": 198.00,
  "fees": 2.00,
  "take_home": 540.00,
  "remittances": [
    {
      "order_id": "CS-1",
      "payee": "State Disbursement Unit",
      "amount": 135.00,
      "current": 110.00,
      "overdue": 25.00,
      "balance_left": 1175.00,
      "fee": 2.00
    },
    {
      "order_id": "CV-2",
      "payee": "Acme Finance",
      "amount": 63.00,
      "current": 0.00,
      "overdue": 63.00,
      "balance_left": 437.00,
      "fee": 0.00
    }
  ],
  "worksheet": [
    {
      "order_id": "CV-2",
      "disposable": 800.00,
      "protected": 600.00,
      "reach": 200.00,
      "shortfalls": [
        {
          "part": "overdue",
          "due": 500.00,
          "paid": 63.00,
          "losses": [
            {
              "cause": "protected_earnings",
              "amount": 300.00
            },
            {
              "cause": "served_earlier",
              "amount": 137.00
            }
          ],
          "pool": {
            "reach": 200.00,
            "taken": 137.00,
            "asked": 500.00,
            "orders": 1
          }
        }
      ]
    }
  ]
}
