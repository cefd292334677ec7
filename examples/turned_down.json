{
  "businesses": ["accounting", "dental", "law", "software"],
  "suites": {
    "201": {"floor": 2, "area": 3000},
    "301": {"floor": 3, "area": 4000, "adjoins": ["302"]},
    "302": {"floor": 3, "area": 2400, "adjoins": ["303"]},
    "303": {"floor": 3, "area": 1800},
    "401": {"floor": 4, "area": 5000, "adjoins": ["402"]},
    "402": {"floor": 4, "area": 2200}
  },
  "leases": {
    "acme": {
      "tenant": "Acme Legal", "suites": ["301"], "signed": "2019-11-01",
      "term": {"from": "2020-01-01", "through": "2034-12-31"}
    },
    "birch": {
      "tenant": "Birch Software", "suites": ["401"], "signed": "2022-03-01",
      "term": {"from": "2022-06-01", "through": "2032-05-31"}
    }
  },
  "clauses": {
    "acme-12": {"lease": "acme", "right": "exclusive", "space": "same_floor", "businesses": ["law"]},
    "birch-7": {"lease": "birch", "right": "first_offer", "space": {"floors": [3, 4]}},
    "birch-9": {"lease": "birch", "right": "consent", "space": "same_floor"},
    "acme-14": {"lease": "acme", "right": "first_refusal", "space": "adjoining", "from": "2029-01-01"}
  },
  "waivers": {
    "W-1": {
      "clause": "acme-12", "holder": "Acme Legal", "right": "exclusive",
      "tenant": "Dunn & Reyes", "suites": ["302"], "deal": "D-41",
      "businesses": ["law"], "term": {"from": "2027-04-01", "through": "2032-03-31"}
    },
    "W-2": {
      "clause": "acme-14", "holder": "Acme Legal", "right": "first_refusal",
      "tenant": "Dunn & Reyes", "suites": ["302"], "deal": "D-41",
      "businesses": ["law"], "term": {"from": "2027-04-01", "through": "2032-03-31"}
    },
    "W-3": {
      "clause": "birch-7", "holder": "Birch Software", "right": "first_offer",
      "tenant": "Dunn & Reyes", "suites": ["302"], "deal": "D-41",
      "businesses": ["law"], "term": {"from": "2027-04-01", "through": "2032-03-31"}
    }
  }
}
