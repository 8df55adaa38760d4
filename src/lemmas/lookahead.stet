// The lemmas behind the claims in lookahead.stet.
part of lookahead

proof fn window_is_supposed(case: Case, pace: Pace, months: Months, window: Window) {
  require case.has_window(months, window)

  claim suppositions.new_dates(pace, case.as_of, case.review).count(day => case.covers(months, day))
    == pace.new_in(window, case.as_of)
}
