{
  "date": "2027-01-09",
  "sale": {"product": "world-shares", "amount": 20000},
  "purchase": {"product": "treasury", "amount": 20000},
  "customer": {
    "cash": 6000,
    "holdings": [{"product": "world-shares", "amount": 50000}],
    "goals": [],
    "questionnaire": {
      "willingness": {"attitude": "adventurous", "objective": "growth", "tolerated_loss": 50},
      "bearable_loss": 15000,
      "monthly_spending": 2000,
      "invest_until": "2030-01-09",
      "experience": {
        "bond": {"knowledge": "informed"},
        "equity": {"knowledge": "experienced", "trades": 12}
      }
    }
  }
}
