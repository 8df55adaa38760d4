// What looking ahead has to find, for claims to measure the code against. It's written from the
// README's rules, and must share no code with pace.stet or lookahead.stet.
import time { Date }
import ./calendar { Months }
import ./events { Measure }
import ./lookahead { Margin, Projection }
import ./pace { ChosenPaces, Pace, Stretch }
import ./records { Message, Records }
import ./review { Assessment }
import ./rules { Case, Score, is_chosen }
import ./shop { Shop }
import ./verdicts

// Whether an order was placed, or a message received, `ago` or more days before today.
pub spec fn goes_back(entered: Records, today: Date, ago: Int) -> Bool {
  in_orders = any order in entered.orders.values() {
    time.days_between(order.placed, today) >= ago or thread_goes_back(order.messages, today, ago)
  }

  in_orders or any messages in entered.inquiries.values() { thread_goes_back(messages, today, ago) }
}

spec fn thread_goes_back(messages: [Message], today: Date, ago: Int) -> Bool {
  any message in messages { time.days_between(message.received, today) >= ago }
}

// Whether these are the days from the earliest record through today, but from 30 to 90.
pub spec fn are_pace_days(entered: Records, today: Date, days: Int) -> Bool {
  30 <= days <= 90
    and (days == 30 or goes_back(entered, today, days - 1))
    and (days == 90 or not goes_back(entered, today, days))
}

// How many of the events that are known today have such a date, whether they're good, bad or open.
spec fn events_dated(
  entered: Shop,
  measure: Measure,
  today: Date,
  is_wanted: fn(Date) -> Bool,
) -> Int {
  Shop { records, policy } = entered
  judged = verdicts.on_records(records, measure, policy.reply_days, today)
  open = verdicts.open_dates(records, measure, policy.reply_days, today)
  judged.count(verdict => is_wanted(verdict.date)) + open.count(is_wanted)
}

// Whether the day that's `wait` days after today is in this stretch.
pub spec fn is_in_stretch(stretch: Int, wait: Int) -> Bool {
  wait >= 1 and 30 * (stretch - 1) < wait <= 30 * stretch
}

pub spec fn is_due_in(stretch: Int, today: Date, date: Date) -> Bool {
  is_in_stretch(stretch, time.days_between(today, date))
}

pub spec fn are_in_hand(
  entered: Shop,
  measure: Measure,
  today: Date,
  counts: Map<Stretch, Size>,
) -> Bool {
  every stretch: Stretch {
    (counts.get(stretch) else 0)
      == events_dated(entered, measure, today, date => is_due_in(stretch, today, date))
  }
}

pub spec fn is_pace(entered: Shop, today: Date, chosen: ChosenPaces, pace: Pace) -> Bool {
  recent = events_dated(
    entered,
    pace.measure,
    today,
    date => 0 <= time.days_between(date, today) < pace.days,
  )
  given = match pace.measure {
    :dispatch => chosen.orders
    :replies => chosen.conversations
    :ratings => chosen.ratings
  }

  are_in_hand(entered, pace.measure, today, pace.in_hand) and match given {
    some(count) => pace.count == count and pace.days == 30
    none => are_pace_days(entered.records, today, pace.days) and pace.count == recent
  }
}

pub spec fn are_paces(entered: Shop, today: Date, chosen: ChosenPaces, paces: [Pace]) -> Bool {
  paces.map(pace => pace.measure) == rules.judged_measures(entered.policy)
    and every pace in paces { is_pace(entered, today, chosen, pace) }
}

// How many days after today the k-th new event comes. At a pace of none, that's no stretch's day.
pub spec fn wait_for(pace: Pace, k: Int) -> Int {
  if pace.count == 0 or k < 1 { 0 } else { (k * pace.days).ceil_div(pace.count) }
}

// The day of the k-th new event, unless that's after `until`.
pub spec fn new_date(pace: Pace, today: Date, until: Date, k: Int) -> Date? {
  wait = wait_for(pace, k)
  if 1 <= wait <= time.days_between(today, until) { today.plus_days(wait) } else { none }
}

// Whether the k-th new event is one of the first `orders` of this stretch.
pub spec fn is_among_first(pace: Pace, stretch: Int, orders: Int, k: Int) -> Bool {
  is_in_stretch(stretch, wait_for(pace, k))
    and not is_in_stretch(stretch, wait_for(pace, k - orders))
}

// The days of the new events up to the `last` one, without those that orders in hand stand for.
pub spec fn first_new_dates(pace: Pace, today: Date, until: Date, last: Int) -> [Date] {
  range_list(1, last + 1).filter_map(k => {
    is_replaced = any due in pace.in_hand.entry_list() {
      is_among_first(pace, due.key, due.value, k)
    }

    if is_replaced { none } else { new_date(pace, today, until, k) }
  })
}

// The days of all the new events through `until`. No day has more than `count` of them.
pub spec fn new_dates(pace: Pace, today: Date, until: Date) -> [Date] {
  first_new_dates(pace, today, until, time.days_between(today, until) * pace.count)
}

// What a window would have once its open events and the new ones had all ended well.
pub spec fn supposed_score(case: Case, pace: Pace, months: Months) -> Score {
  new = new_dates(pace, case.as_of, case.review).count(day => case.covers(months, day))
  case.score(months).improved(case.best(), new)
}

pub spec fn supposed_scores(case: Case, pace: Pace) -> [Score] {
  case.rule.window_months.map(months => supposed_score(case, pace, months))
}

// Whether this has the window, the score and the grade that the usual rules would then give.
pub spec fn is_supposed(case: Case, pace: Pace, found: Assessment) -> Bool {
  any at, months in case.rule.window_months {
    score = supposed_score(case, pace, months)
    is_chosen(supposed_scores(case, pace), at, case.rule.widen_below, 0)
      and case.has_window(months, found.window)
      and score.count == found.tally.count
      and score.points == found.tally.points
      and rules.is_graded(case.rule, score, found.grade)
  }
}

// Whether there's something to spare just when the measure is on target, and any loss up to that
// much keeps the target, while any larger one misses it.
pub spec fn has_exact_spare(margin: Margin) -> Bool {
  Assessment { rule, tally, grade, .. } = margin.assessment
  spare = margin.spare else return grade is not :meets_target
  grade is :meets_target and spare <= tally.points and every lost: Int {
    rules.earns_badge(rule, Score { count: tally.count, points: tally.points - lost, open: 0 })
      == (lost <= spare)
  }
}

pub spec fn is_margin(entered: Shop, date: Date, today: Date, pace: Pace, margin: Margin) -> Bool {
  found = margin.assessment
  found.measure == pace.measure
    and rules.rule_for(entered.policy, found.measure) == found.rule
    and is_supposed(rules.case_of(entered, found, date, today), pace, found)
    and has_exact_spare(margin)
}

// Whether there's a right margin for each pace, and the standing follows from the grades.
pub spec fn is_projected(entered: Shop, today: Date, paces: [Pace], shown: Projection) -> Bool {
  Projection { date, standing, margins } = shown
  margins.size == paces.size
    and (every at, margin in margins { is_margin(entered, date, today, paces[at], margin) })
    and (standing is :probation)
      == (any margin in margins { margin.assessment.grade is :below_probation })
    and (standing is :badge)
      == (every margin in margins { margin.assessment.grade is :meets_target })
}
