// The lemmas behind the claims in harms.stet.
part of harms

spec fn judged_in(case: Case, months: Months, judged: [Verdict]) -> Int {
  judged.count(verdict => case.covers(months, verdict.date))
}

spec fn open_in(case: Case, months: Months, open: [Date]) -> Int {
  open.count(day => case.covers(months, day))
}

proof fn orders_stay(case: Case, months: Months, orders: [MapEntry<Text, Order>]) {
  spec reply_days = Int(case.shop.policy.reply_days)

  require case.as_of <= case.review, every entry in orders { has_no_news(entry.value, case.as_of) }

  claim judged_in(case, months, verdicts.on_orders(orders, case.measure, reply_days, case.review))
    == judged_in(case, months, verdicts.on_orders(orders, case.measure, reply_days, case.as_of))
      + open_in(case, months, verdicts.open_orders(orders, case.measure, reply_days, case.as_of))

  if orders.size > 0 {
    orders_stay(case, months, orders[..orders.size - 1])
    order_stays(case, months, :order(orders[orders.size - 1].key), orders[orders.size - 1].value)
  }
}

proof fn order_stays(case: Case, months: Months, source: Source, order: Order) {
  spec reply_days = Int(case.shop.policy.reply_days)
  spec now = verdicts.on_order(source, order, case.measure, reply_days, case.as_of)
  spec later = verdicts.on_order(source, order, case.measure, reply_days, case.review)
  spec open = verdicts.open_order(order, case.measure, reply_days, case.as_of)

  require case.as_of <= case.review, has_no_news(order, case.as_of)

  claim Int(later is some(verdict) and case.covers(months, verdict.date))
      == Int(now is some(verdict) and case.covers(months, verdict.date))
        + Int(open is some(day) and case.covers(months, day)) by {
    cases case.measure
  }
}

proof fn inquiries_stay(case: Case, months: Months, inquiries: [MapEntry<Text, List<Message>>]) {
  spec reply_days = Int(case.shop.policy.reply_days)

  require case.as_of <= case.review, every entry in inquiries { has_come(entry.value, case.as_of) }

  claim if case.measure is :replies {
    judged_in(case, months, verdicts.on_inquiries(inquiries, reply_days, case.review))
      == judged_in(case, months, verdicts.on_inquiries(inquiries, reply_days, case.as_of))
        + open_in(case, months, verdicts.open_inquiries(inquiries, reply_days, case.as_of))
  }

  if inquiries.size > 0 {
    inquiries_stay(case, months, inquiries[..inquiries.size - 1])
  }
}

proof fn orders_differ(
  orders: [MapEntry<Text, Order>],
  measure: Measure,
  reply_days: Int,
  as_of: Date,
  id: Text,
) {
  require every at in 0..orders.size {
    every before in 0..at { orders[before].key != orders[at].key }
  }

  claim times_in(verdicts.on_orders(orders, measure, reply_days, as_of), id)
    <= Int(any entry in orders { entry.key == id })

  if orders.size > 0 {
    orders_differ(orders[..orders.size - 1], measure, reply_days, as_of, id)
  }
}

proof fn history_is_fair(entered: Shop, history: [Review]) {
  require every held in history {
    rules.is_reviewed(entered, held.date, held.date, held.assessments, held.standing)
  }

  claim every held in history {
    every found in held.assessments { is_fair(entered.records, held.date, held.date, found) }
  } by {
    assessed_is_fair(rules.case_of(entered, found, held.date, held.date), found)
  }
}

proof fn assessed_is_fair(case: Case, found: Assessment) {
  require case.is_assessed(found), case.measure == found.measure
  require rules.rule_for(case.shop.policy, case.measure) == case.rule

  claim is_fair(case.shop.records, case.review, case.as_of, found)

  spec counted = case.counted(found.window.months)
  spec hurting = events.verdicts_of(found.hurting)
  prove every id: Text {
    found.hurting.count(event => event.source == :order(id)) <= 1
  } by {
    no_order_counts_twice(case, found.window.months, id)
    sources_agree(found.hurting, id)
    prove times_in(hurting, id) <= times_in(counted, id)
  }

  if found.measure is :dispatch {
    prove target.reaches(1, 1, case.rule.badge)
    prove every event in found.hurting {
      is_overdue(case.shop.records, event.source, case.review, case.as_of)
    } by {
      if events.verdict_of(event) is some(verdict) {
        prove hurting.has(verdict)
        late_is_overdue(
          case.shop.records, case.shop.policy.reply_days, verdict, case.review, case.as_of,
        )
      }
    }
  }
}

proof fn late_is_overdue(
  entered: Records,
  reply_days: Int,
  verdict: Verdict,
  date: Date,
  as_of: Date,
) {
  require verdicts.on_records(entered, :dispatch, reply_days, as_of).has(verdict)
  require verdict.points != 1, verdict.date < date

  claim is_overdue(entered, verdict.source, date, as_of)

  prove any entry in entered.orders.entry_list() {
    verdicts.on_dispatch(:order(entry.key), entry.value, as_of) == verdict
  }
}

proof fn sources_agree(listed: [Event], id: Text) {
  require every event in listed { event.outcome is not :open(_) }

  claim listed.count(event => event.source == :order(id))
    == times_in(events.verdicts_of(listed), id)

  if listed.size > 0 { sources_agree(listed[..listed.size - 1], id) }
}

proof fn first_dates_agree(entered: Shop, today: Date, forecast: Forecast) {
  require today < forecast.date, calendar.is_review_day(entered.policy.reviews, forecast.date)
  require rules.is_forecast(entered, today, forecast)

  claim every prospect in forecast.prospects {
    every mistake in prospect.mistakes {
      (mistake.drop_outs[0].review <= forecast.date) == (mistake.effect is :too_old)
    }
  } by {
    spec case = rules.case_of(entered, prospect.assessment, forecast.date, today)
    first_date_agrees(case, prospect.assessment.window, mistake)
  }
}

proof fn first_date_agrees(case: Case, window: Window, mistake: Mistake) {
  require case.as_of < case.review, calendar.is_review_day(case.shop.policy.reviews, case.review)
  require case.has_window(window.months, window), case.is_explained(window, mistake)

  claim (mistake.drop_outs[0].review <= case.review) == (mistake.effect is :too_old)

  spec day = mistake.event.date
  prove mistake.drop_outs[0].months == window.months
  prove (day < window.first)
    == calendar.is_too_old(day, case.review, window.months, case.maturity_days())
}

proof fn forecast_has_no_surprise(entered: Shop, today: Date, forecast: Forecast) {
  require rules.is_forecast(entered, today, forecast)

  claim every prospect in forecast.prospects {
    has_no_surprise(rules.case_of(entered, prospect.assessment, forecast.date, today), prospect)
  } by {
    spec case = rules.case_of(entered, prospect.assessment, forecast.date, today)
    warned_has_no_surprise(case, prospect)
  }
}

proof fn warned_has_no_surprise(case: Case, prospect: Prospect) {
  require case.is_assessed(prospect.assessment), case.is_advised(prospect)
  require case.has_warnings(prospect), rules.rule_for(case.shop.policy, case.measure) == case.rule

  claim has_no_surprise(case, prospect)

  if not case.is_closed() {
    for_badge_is_safe(case, prospect)
    to_avoid_is_safe(case, prospect)

    // Each line starts from a safe number, so any larger one that fails has a warning.
    safe_is_announced(case, :badge, prospect.for_badge, prospect.badge_warning)

    // The same goes for probation.
    safe_is_announced(case, :probation, prospect.to_avoid_probation, prospect.probation_warning)
  }
}

spec fn starts_safe(case: Case, stake: Stake, need: Need?) -> Bool {
  if new_to_reach(case, need) is some(least) { case.risk(stake).is_safe(least) } else { true }
}

proof fn safe_is_announced(case: Case, stake: Stake, need: Need?, warning: Warning?) {
  require starts_safe(case, stake, need), case.risk(stake).is_warned(warning)

  claim is_announced(case, stake, need, warning)
}

proof fn for_badge_is_safe(case: Case, prospect: Prospect) {
  require case.is_assessed(prospect.assessment), case.is_advised(prospect), not case.is_closed()
  require target.reaches(case.best(), 1, case.rule.badge)

  claim starts_safe(case, :badge, prospect.for_badge)

  if prospect.for_badge is some(need) {
    number_is_safe(case, :badge, Goal { line: case.rule.badge, minimum: case.rule.minimum }, need)
  } else {
    grade_is_kept(case, :badge, prospect.assessment)
  }
}

proof fn to_avoid_is_safe(case: Case, prospect: Prospect) {
  require case.is_assessed(prospect.assessment), case.is_advised(prospect), not case.is_closed()
  require target.reaches(case.best(), 1, case.rule.badge)

  claim starts_safe(case, :probation, prospect.to_avoid_probation)

  if prospect.to_avoid_probation is some(need) and case.rule.probation is some(line) {
    number_is_safe(case, :probation, Goal { line, minimum: 0 }, need)
  } else {
    grade_is_kept(case, :probation, prospect.assessment)
  }
}

proof fn grade_is_kept(case: Case, stake: Stake, found: Assessment) {
  require case.is_assessed(found), target.reaches(case.best(), 1, case.rule.badge)
  require if stake is :badge {
    found.grade is :meets_target
  } else {
    found.grade is not :below_probation
  }

  claim case.risk(stake).is_safe(0)

  spec score = case.score(found.window.months)

  // Open events that end well can't take the score below either line.
  more_good_never_lowers(score, case.best(), 0, score.open, case.rule.badge)
  if case.rule.probation is some(line) {
    more_good_never_lowers(score, case.best(), 0, score.open, line)
  }

  prove every at, months in case.rule.window_months {
    if months == found.window.months { case.risk(stake).is_safe_in(at, 0) }
  } by {
    prove case.scores()[at] == score
  }
}

proof fn number_is_safe(case: Case, stake: Stake, goal: Goal, need: Need) {
  require case.is_needed(goal, need), target.reaches(case.best(), 1, goal.line)
  require if stake is :badge {
    goal.line == case.rule.badge and goal.minimum == case.rule.minimum
  } else {
    goal.line == case.rule.probation
  }

  claim starts_safe(case, stake, need)

  if need is :good_orders(count, first, last) {
    spec open = case.open_dates().count(day => first <= day and day <= last)
    prove every at in 0..case.rule.window_months.size {
      if case.spans(at, first, last) and case.is_met_in(at, goal, not case.is_closed(), count) {
        case.risk(stake).is_safe(max(count - open, 0))
      }
    } by {
      prove case.scores()[at].open == open
      more_good_never_lowers(case.scores()[at], case.best(), count, max(count, open), goal.line)
      prove case.risk(stake).is_safe_in(at, max(count - open, 0))
    }
  }
}

proof fn more_good_never_lowers(score: Score, best: Int, fewer: Int, more: Int, line: Target) {
  require fewer <= more, target.reaches(best, 1, line)

  claim if target.reaches(score.points + fewer * best, score.count + fewer, line) {
    target.reaches(score.points + more * best, score.count + more, line)
  }
}
