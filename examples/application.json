{
  "date": "2027-01-09",
  "purchase": {"product": "balanced", "amount": 20000},
  "customer": {
    "cash": 40000,
    "holdings": [
      {"product": "world-shares", "amount": 5000},
      {"product": "retirement", "amount": 20000, "locked_until": "2050-01-01"}
    ],
    "goals": [{"name": "house deposit", "date": "2030-01-09", "amount": 33000}],
    "questionnaire": {
      "willingness": {"attitude": "adventurous", "objective": "growth", "tolerated_loss": 50},
      "bearable_loss": 15000,
      "monthly_spending": 2000,
      "invest_until": "2030-01-09",
      "experience": {
        "bond": {"knowledge": "informed"},
        "equity": {"knowledge": "experienced", "trades": 12}
      }
    }
  }
}
