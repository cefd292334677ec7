{
  "deal": "D-41", "tenant": "Dunn & Reyes", "businesses": ["law"],
  "area": 2000, "suites": ["302"],
  "term": {"from": "2027-04-01", "through": "2032-03-31"}, "signing": "2027-02-01"
}
