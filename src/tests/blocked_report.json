{
  "verdict": "blocked",
  "missing_area": 800,
  "occupied": [
    {
      "lease": "acme",
      "tenant": "Acme Legal",
      "suites": [
        "301"
      ],
      "term": {
        "from": "2020-01-01",
        "through": "2034-12-31"
      }
    }
  ],
  "waivers_needed": [
    {
      "clause": "acme-12",
      "holder": "Acme Legal",
      "right": "exclusive",
      "suites": [
        "301"
      ],
      "granted": "2019-11-01",
      "term": {
        "from": "2019-11-01",
        "through": "2034-12-31"
      }
    }
  ],
  "consents_needed": [
    {
      "clause": "birch-9",
      "holder": "Birch Software",
      "right": "consent",
      "suites": [
        "402"
      ],
      "granted": "2022-03-01",
      "term": {
        "from": "2022-03-01",
        "through": "2032-05-31"
      }
    }
  ],
  "offers": [
    {
      "clause": "birch-7",
      "holder": "Birch Software",
      "right": "first_offer",
      "suites": [
        "301",
        "402"
      ],
      "granted": "2022-03-01",
      "term": {
        "from": "2022-03-01",
        "through": "2032-05-31"
      }
    }
  ],
  "waivers_used": [],
  "outdated_waivers": [],
  "alternatives": []
}
