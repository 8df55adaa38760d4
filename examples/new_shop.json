{
  "policy": {
    "reviews": ["2027-01-01"],
    "dispatch": {"badge": "95%", "probation": "5/6", "window_months": [3], "minimum": 5}
  },
  "records": {
    "orders": {"1001": {"placed": "2026-12-01", "ship_by": "2026-12-05", "shipped": "2026-12-07"}}
  }
}
