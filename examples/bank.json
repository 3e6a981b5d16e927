{
  "products": {
    "acme": {"contents": {"asset": {"class": "equity", "issuer": "Acme"}}},
    "globex": {"contents": {"asset": {"class": "equity", "issuer": "Globex"}}},
    "initech": {"contents": {"asset": {"class": "equity", "issuer": "Initech"}}},
    "acme-bond": {"contents": {"asset": {"class": "bond", "issuer": "Acme"}}},
    "treasury": {"contents": {"asset": {"class": "bond", "issuer": "Treasury"}}},
    "harbor-offices": {
      "contents": {"asset": {"class": "property", "issuer": "Harbor"}},
      "locked_until": "2035-01-01"
    },
    "world-shares": {"contents": {"fund": {"acme": 40, "globex": 35, "initech": 25}}},
    "bonds": {"contents": {"fund": {"treasury": 80, "acme-bond": 20}}},
    "balanced": {
      "contents": {"fund": {"world-shares": 60, "bonds": 40}},
      "minimum_purchase": 500,
      "recommended_months": 36
    },
    "retirement": {"contents": {"fund": {"balanced": 75, "harbor-offices": 25}}}
  },
  "criteria": {
    "classes": {
      "bond": {"knowledge": "informed"},
      "equity": {"knowledge": "informed", "max_share": 80},
      "property": {"knowledge": "experienced", "max_share": 20}
    },
    "profiles": {
      "cautious": {"min_loss": 0, "max_loss": 10, "objectives": ["preservation", "income"]},
      "balanced": {"min_loss": 5, "max_loss": 30, "objectives": ["income", "growth"]},
      "adventurous": {"min_loss": 20, "max_loss": 100, "objectives": ["growth", "speculation"]}
    },
    "reserve_months": 3,
    "max_issuer_share": 25,
    "issuer_exceptions": {"Treasury": 100},
    "trades_for_experience": 5
  },
  "scenarios": [
    {"name": "market crash", "class_losses": {"equity": 45, "bond": 5, "property": 30}},
    {"name": "rates rise", "class_losses": {"equity": 10, "bond": 15, "property": 20}},
    {
      "name": "Acme fails",
      "class_losses": {"equity": 5, "bond": 0, "property": 0},
      "issuer_losses": {"Acme": 80}
    }
  ]
}
