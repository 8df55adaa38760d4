{
  "policy": {
    "reviews": ["2026-12-01"],
    "reply_days": 1,
    "dispatch": {"badge": "97%", "probation": "85%",
      "window_months": [3, 6], "widen_below": 20, "minimum": 5},
    "replies": {"badge": "95%", "probation": "2/3", "window_months": [3]},
    "ratings": {"badge": "4.8", "probation": "4",
      "window_months": [3, 12], "widen_below": 5, "minimum": 3, "wait_days": 3}
  },
  "records": {
    "orders": {
      "1001": {"placed": "2026-10-29", "ship_by": "2026-11-02", "shipped": "2026-10-31",
        "ratings": [{"given": "2026-11-10", "stars": 5}]},
      "1002": {"placed": "2026-10-31", "ship_by": "2026-11-04", "shipped": "2026-11-03"},
      "1003": {"placed": "2026-11-03", "ship_by": "2026-11-07", "shipped": "2026-11-05",
        "messages": [{"received": "2026-11-04", "answered": "2026-11-04"}]},
      "1004": {"placed": "2026-11-05", "ship_by": "2026-11-09", "shipped": "2026-11-08",
        "ratings": [{"given": "2026-11-17", "stars": 5}]},
      "1005": {"placed": "2026-11-08", "ship_by": "2026-11-12", "shipped": "2026-11-10"},
      "1006": {"placed": "2026-11-10", "ship_by": "2026-11-14", "shipped": "2026-11-13",
        "ratings": [{"given": "2026-11-22", "stars": 5}]},
      "1007": {"placed": "2026-11-13", "ship_by": "2026-11-17", "shipped": "2026-11-15"},
      "1008": {"placed": "2026-11-15", "ship_by": "2026-11-19", "shipped": "2026-11-18"},
      "1009": {"placed": "2026-11-18", "ship_by": "2026-11-22", "extended_to": ["2026-11-29"],
        "shipped": "2026-11-28",
        "messages": [{"received": "2026-11-19", "answered": "2026-11-19"}]},
      "1010": {"placed": "2026-11-20", "ship_by": "2026-11-24", "shipped": "2026-11-23"},
      "1011": {"placed": "2026-11-23", "ship_by": "2026-11-27", "shipped": "2026-11-25"},
      "1012": {"placed": "2026-11-25", "ship_by": "2026-11-29", "shipped": "2026-11-28"},
      "1013": {"placed": "2026-11-28", "ship_by": "2026-12-02", "shipped": "2026-11-30"},
      "1014": {"placed": "2026-11-30", "ship_by": "2026-12-04", "shipped": "2026-12-03",
        "ratings": [{"given": "2026-12-12", "stars": 5}]},
      "1015": {"placed": "2026-12-03", "ship_by": "2026-12-07", "shipped": "2026-12-05"},
      "1016": {"placed": "2026-12-05", "ship_by": "2026-12-09", "shipped": "2026-12-08",
        "messages": [{"received": "2026-12-06", "answered": "2026-12-07"}]},
      "1017": {"placed": "2026-12-08", "ship_by": "2026-12-12", "shipped": "2026-12-10"},
      "1018": {"placed": "2026-12-10", "ship_by": "2026-12-14", "shipped": "2026-12-16",
        "ratings": [{"given": "2026-12-22", "stars": 4}]},
      "1019": {"placed": "2026-12-13", "ship_by": "2026-12-17", "shipped": "2026-12-15"},
      "1020": {"placed": "2026-12-15", "ship_by": "2026-12-19", "shipped": "2026-12-18",
        "ratings": [{"given": "2026-12-27", "stars": 5}]},
      "1021": {"placed": "2026-12-18", "ship_by": "2026-12-22", "shipped": "2026-12-20"},
      "1022": {"placed": "2026-12-20", "ship_by": "2026-12-24", "shipped": "2026-12-23",
        "messages": [{"received": "2026-12-21", "answered": "2026-12-22"}]},
      "1023": {"placed": "2026-12-23", "ship_by": "2026-12-27", "shipped": "2026-12-25"},
      "1024": {"placed": "2026-12-25", "ship_by": "2026-12-29", "shipped": "2026-12-28"},
      "1025": {"placed": "2026-12-28", "ship_by": "2027-01-01", "shipped": "2026-12-30"},
      "1026": {"placed": "2026-12-30", "ship_by": "2027-01-03", "shipped": "2027-01-02",
        "messages": [{"received": "2026-12-31", "answered": "2027-01-01"}]},
      "1027": {"placed": "2027-01-02", "ship_by": "2027-01-06", "shipped": "2027-01-04"},
      "1028": {"placed": "2027-01-04", "ship_by": "2027-01-08"}
    },
    "inquiries": {
      "teapot": [{"received": "2027-01-08"}]
    }
  }
}
