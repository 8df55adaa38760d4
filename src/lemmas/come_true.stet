// The lemmas behind the claim in come_true.stet.
part of come_true

// A verdict stays as it is, and an open event is judged by the time that it's mature.
spec fn is_steady(case: Case, fate: Fate) -> Bool {
  if fate.now is not none { return fate.later == fate.now and fate.open is none }
  day = fate.open else return true
  match fate.later {
    some(verdict) => verdict.date == day
    none => time.days_between(day, case.review) <= case.maturity_days()
  }
}

proof fn order_is_steady(case: Case, source: Source, order: Order) {
  require case.as_of <= case.review, is_left_alone(case, order)

  claim is_steady(case, order_fate(case, source, order))
}

proof fn fates_are_steady(case: Case) {
  spec entered = case.shop.records

  require case.as_of <= case.review
  require every entry in entered.orders.entry_list() { is_left_alone(case, entry.value) }

  claim every fate in fates_of(case) { is_steady(case, fate) }

  prove every entry in entered.orders.entry_list() {
    is_steady(case, order_fate(case, :order(entry.key), entry.value))
  } by {
    order_is_steady(case, :order(entry.key), entry.value)
  }

  if case.measure is :replies {
    prove every entry in entered.inquiries.entry_list() {
      is_steady(case, inquiry_fate(case, :inquiry(entry.key), entry.value))
    }
  }
}

spec fn is_made_of(fates: [Fate], now: [Verdict], open: [Date], later: [Verdict]) -> Bool {
  fates.filter_map(fate => fate.now) == now
    and fates.filter_map(fate => fate.open) == open
    and fates.filter_map(fate => fate.later) == later
}

proof fn orders_are_whole(case: Case, orders: [MapEntry<Text, Order>]) {
  spec reply_days = Int(case.shop.policy.reply_days)
  claim is_made_of(
    order_fates(case, orders),
    verdicts.on_orders(orders, case.measure, reply_days, case.as_of),
    verdicts.open_orders(orders, case.measure, reply_days, case.as_of),
    verdicts.on_orders(orders, case.measure, reply_days, case.review),
  )

  if orders.last() is some(last) {
    spec rest = orders[..orders.size - 1]
    spec fate = order_fate(case, :order(last.key), last.value)
    orders_are_whole(case, rest)
    prove identical(orders, rest + [last])
    prove identical(order_fates(case, orders), order_fates(case, rest) + [fate])
  }
}

proof fn inquiries_are_whole(case: Case, inquiries: [MapEntry<Text, List<Message>>]) {
  spec reply_days = Int(case.shop.policy.reply_days)
  claim is_made_of(
    inquiry_fates(case, inquiries),
    verdicts.on_inquiries(inquiries, reply_days, case.as_of),
    verdicts.open_inquiries(inquiries, reply_days, case.as_of),
    verdicts.on_inquiries(inquiries, reply_days, case.review),
  )

  if inquiries.last() is some(last) {
    spec rest = inquiries[..inquiries.size - 1]
    spec fate = inquiry_fate(case, :inquiry(last.key), last.value)
    inquiries_are_whole(case, rest)
    prove identical(inquiries, rest + [last])
    prove identical(inquiry_fates(case, inquiries), inquiry_fates(case, rest) + [fate])
  }
}

proof fn fates_are_whole(case: Case) {
  spec held = Case { ..case, as_of: case.review }
  claim is_made_of(fates_of(case), case.judged(), case.open_dates(), held.judged())

  orders_are_whole(case, case.shop.records.orders.entry_list())
  inquiries_are_whole(case, case.shop.records.inquiries.entry_list())
}

proof fn fates_add_up(case: Case, months: Months, fates: [Fate]) {
  require every fate in fates { is_steady(case, fate) and is_no_new_mistake(case, fate) }

  spec now = fates.filter_map(fate => fate.now).filter(verdict => case.covers(months, verdict.date))
  spec later =
    fates.filter_map(fate => fate.later).filter(verdict => case.covers(months, verdict.date))
  claim later.size
    == now.size
      + fates.filter_map(fate => fate.open).count(day => case.covers(months, day))
      + fates.filter_map(fate => date_if_new(fate)).count(day => case.covers(months, day))

  if fates.size > 0 { fates_add_up(case, months, fates[..fates.size - 1]) }
}

proof fn nothing_more_is_lost(case: Case, months: Months, fates: [Fate]) {
  require every fate in fates { is_steady(case, fate) and is_no_new_mistake(case, fate) }

  claim case.score_among(months, fates.filter_map(fate => fate.later)).lost(case.best())
    == case.score_among(months, fates.filter_map(fate => fate.now)).lost(case.best())

  if fates.size > 0 { nothing_more_is_lost(case, months, fates[..fates.size - 1]) }
}

proof fn score_is_real(case: Case, pace: Pace, months: Months) {
  require case.as_of <= case.review, went_well(case, pace)

  spec held = Case { ..case, as_of: case.review }
  claim held.score(months) == supposed_score(case, pace, months)

  spec arrived = fates_of(case).filter_map(fate => date_if_new(fate))
  spec supposed = new_dates(pace, case.as_of, case.review)
  fates_are_steady(case)
  fates_are_whole(case)
  fates_add_up(case, months, fates_of(case))
  nothing_more_is_lost(case, months, fates_of(case))
  harms.nothing_is_open_at_a_review(held, months)
  same_dates_count_alike(case, months, arrived, supposed)
}

proof fn same_dates_count_alike(case: Case, months: Months, arrived: [Date], supposed: [Date]) {
  require is_permutation(mature(case, arrived), mature(case, supposed))

  claim arrived.count(day => case.covers(months, day))
    == supposed.count(day => case.covers(months, day))

  prove mature(case, arrived).count(day => case.covers(months, day))
    == mature(case, supposed).count(day => case.covers(months, day))
}

proof fn assessment_is_as_shown(case: Case, pace: Pace, found: Assessment, shown: Assessment) {
  spec held = Case { ..case, as_of: case.review }

  require case.as_of <= case.review, went_well(case, pace)
  require held.is_assessed(found), suppositions.is_supposed(case, pace, shown)

  claim is_same(found, shown)

  prove every months in case.rule.window_months {
    held.score(months) == supposed_score(case, pace, months)
  } by {
    score_is_real(case, pace, months)
  }

  prove held.scores() == suppositions.supposed_scores(case, pace)
}

proof fn review_is_as_shown(
  entered: Shop,
  today: Date,
  paces: [Pace],
  held: Review,
  shown: Projection,
) {
  require today < shown.date, held.date == shown.date, all_went_well(entered, today, paces, shown)
  require paces.map(pace => pace.measure) == rules.judged_measures(entered.policy)
  require rules.is_reviewed(entered, held.date, held.date, held.assessments, held.standing)
  require suppositions.is_projected(entered, today, paces, shown)

  claim is_as_shown(held, shown)

  prove every at, found in held.assessments { is_same(found, shown.margins[at].assessment) } by {
    spec expected = shown.margins[at].assessment
    prove found.measure == paces[at].measure
    assessment_is_as_shown(
      rules.case_of(entered, expected, shown.date, today),
      paces[at],
      found,
      expected,
    )
  }
}
