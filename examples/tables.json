{
  "sharing": "pro_rata",
  "rules": {
    "support": {
      "kind": "support",
      "subtract": ["tax", "required"],
      "protect": [{"percent": 40}],
      "fee": 2.00
    },
    "support_with_other_family": {
      "kind": "support",
      "subtract": ["tax", "required"],
      "protect": [{"percent": 50}],
      "fee": 2.00
    },
    "levy_single": {
      "kind": "levy",
      "subtract": ["tax", "required", "health", "retirement", "union_dues", "other"],
      "protect": [
        {"exemption": {
          "weekly": {"base": 300.00, "per_dependent": 100.00},
          "biweekly": {"base": 600.00, "per_dependent": 200.00},
          "semimonthly": {"base": 650.00, "per_dependent": 216.67},
          "monthly": {"base": 1300.00, "per_dependent": 433.33}
        }}
      ]
    },
    "student_loan": {
      "kind": "creditor",
      "subtract": ["tax", "required", "health"],
      "protect": [{"percent": 75}, {"minimum_wage": {"hourly": 7.25, "hours_per_week": 30}}],
      "cap": {"percent_of_disposable": 15}
    },
    "creditor": {
      "kind": "creditor",
      "subtract": ["tax", "required"],
      "protect": [{"percent": 75}, {"minimum_wage": {"hourly": 7.25, "hours_per_week": 30}}],
      "fee": 5.00
    },
    "creditor_graduated": {
      "kind": "creditor",
      "subtract": ["tax", "required"],
      "protect": [
        {"brackets": {
          "monthly": [
            {"over": 0, "percent": 95},
            {"over": 100, "percent": 90},
            {"over": 200, "percent": 80}
          ]
        }},
        {"minimum_wage": {"hourly": 7.25, "hours_per_week": 30}}
      ]
    }
  }
}
