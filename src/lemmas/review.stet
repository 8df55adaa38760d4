// The lemmas behind the claims in review.stet.
part of review

proof fn window_is_covered(case: Case, months: calendar.Months, window: Window) {
  require case.has_window(months, window)

  claim within(window, case.judged()) == case.counted(months)
  claim case.open_dates().count(day => window.first <= day and day <= window.last)
    == case.score(months).open
}

proof fn events_add_up(window: Window, known: [Event]) {
  spec counted = within(window, verdicts_of(known))
  spec earned =
    known.filter_map(event => if window.has(event.date) { event.points() } else { none })
  claim counted.size == earned.size
  claim counted.sum(verdict => verdict.points) == earned.sum(points => Int(points))

  if known.size > 0 { events_add_up(window, known[..known.size - 1]) }
}

proof fn open_events_add_up(window: Window, known: [Event]) {
  claim open_dates_of(known).count(day => window.first <= day and day <= window.last)
    == known.count(event => window.has(event.date) and event.outcome is :open(_))

  if known.size > 0 { open_events_add_up(window, known[..known.size - 1]) }
}

proof fn hurting_is_listed(window: Window, rule: Rule, known: [Event]) {
  claim verdicts_of(known.filter(event => window.has(event.date) and hurts(event, rule)))
    == within(window, verdicts_of(known))
      .filter(verdict => not target.reaches(verdict.points, 1, rule.badge))

  if known.size > 0 { hurting_is_listed(window, rule, known[..known.size - 1]) }
}
