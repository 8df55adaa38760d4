import ./tests/fixtures { day }

fn held(announced: [Str], today: Str) -> Text {
  reviews_through(announced.map(day), day(today)).map(date => "{date}").join(" ")
}

test "reviews go on monthly from the last announced date" {
  expect held(["2026-10-01", "2026-11-03"], "2027-01-03")
    == "2026-10-01 2026-11-03 2026-12-03 2027-01-03"
  expect held(["2026-10-01", "2026-11-03"], "2026-11-02") == "2026-10-01"
  expect held(["2026-10-01"], "2026-09-30") == ""
}

test "a review on the 31st is held on a shorter month's last day" {
  expect held(["2028-01-31"], "2028-05-30") == "2028-01-31 2028-02-29 2028-03-31 2028-04-30"
}

test "only a month's last day gives way, and only to the date that's listed just before it" {
  (announced, expected) = each(
    ("2028-01-31 2028-02-29", "2028-05-31"),
    ("2028-01-31 2028-04-30", "2028-05-31"),
    ("2028-01-31 2028-02-28", "2028-05-28"),
    ("2028-01-31 2028-02-15 2028-02-29", "2028-05-29"),
    ("2028-01-31 2028-02-29 2028-04-30", "2028-05-30"),
    ("2028-02-29", "2028-05-29"),
  )

  expect review_after(announced.words().map(day), day("2028-05-01")) == day(expected)
}

test "a window ends on the day before its review" {
  window = window_before(day("2027-02-01"), 3, 0)
  expect window.has(day("2026-11-01")) and window.has(day("2027-01-31"))
  expect not window.has(day("2026-10-31")) and not window.has(day("2027-02-01"))
}

test "waiting for events to mature moves both ends of the window" {
  expect window_before(day("2027-02-01"), 3, 7)
    == Window { months: 3, first: day("2026-10-25"), last: day("2027-01-24") }
}

test "one-month windows leave no day out" {
  var review = day("2027-12-01").with_day(each(1, 28, 29, 30, 31))
  schedule: Schedule = [review]
  for _ in 0..24 {
    next = review_after(schedule, review)
    expect time.days_between(window_before(review, 1, 9).last, window_before(next, 1, 9).first) <= 1
    review = next
  }
}

test "the ends of the calendar are reported" {
  expect review_after([day("9999-12-01")], day("9999-12-01")) fails OffCalendar {}
  expect window_before(day("0000-02-01"), 3, 0) fails OffCalendar {}
  expect window_before(day("2027-02-01"), Int.max_value(), 0) fails OffCalendar {}
  expect window_before(day("2027-02-01"), 3, 1 << 56) fails OffCalendar {}
}

test "an event drops out at the first coming review whose window starts after it" {
  (happened, maturity_days, expected) = each(
    ("2026-11-30", 0, "2027-03-01"),
    ("2026-12-01", 0, "2027-04-01"),
    ("2026-11-30", 1, "2027-04-01"),
    ("2020-01-01", 0, "2027-02-01"),
  )

  expect drop_out([day("2026-06-01")], day("2027-01-01"), day(happened), 3, maturity_days)
    == day(expected)
}
