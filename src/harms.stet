// What must never happen to a seller, whatever the counting rules are. These would catch a rule in
// verdicts.stet or rules.stet that's as wrong as the code.
import time { Date }
import ./calendar { Months, Schedule, Window }
import ./events { Event, Measure, Source, missed_every_date }
import ./mistakes { Mistake }
import ./outlook { Outlook, Prospect }
import ./records { Message, Order, Rating, Records }
import ./recovery { Goal, Need }
import ./review { Assessment }
import ./rules { Case, Score }
import ./shop { Shop }
import ./target { Target }
import ./verdicts { Verdict }
import ./warnings { Stake, Warning }

spec fn is_fair(entered: Records, date: Date, as_of: Date, found: Assessment) -> Bool {
  inquiries = if found.measure is :replies { entered.inquiries.size } else { 0 }

  // No score has more events than I have orders, and no order is held against me twice.
  is_counted_once = found.tally.count <= entered.orders.size + inquiries and every id: Text {
    found.hurting.count(event => event.source == :order(id)) <= 1
  }

  is_really_late = found.measure is not :dispatch
    or every event in found.hurting { is_overdue(entered, event.source, date, as_of) }

  is_counted_once and is_really_late
}

// A parcel is only held against me once it has missed every agreed date, and before the review.
spec fn is_overdue(entered: Records, source: Source, review: Date, as_of: Date) -> Bool {
  source is :order(id)
    and entered.orders.get(id) is some(order)
    and missed_every_date(order, as_of)
    and missed_every_date(order, review)
}

pub proof fn every_review_is_fair(entered: Shop, today: Date, not_before: Date?) {
  claim if Outlook.of(entered, today, not_before) returns view {
    every held in view.history {
      every found in held.assessments { is_fair(entered.records, held.date, held.date, found) }
    }
  } by {
    if Outlook.of(entered, today, not_before) returns view {
      prove every held in view.history {
        every found in held.assessments { is_fair(entered.records, held.date, held.date, found) }
      } by {
        assessed_is_fair(rules.case_of(entered, found, held.date, held.date), found)
      }
    }
  }

  claim if Outlook.of(entered, today, not_before) returns view {
    every prospect in view.forecast.prospects {
      is_fair(entered.records, view.forecast.date, today, prospect.assessment)
    }
  }
}

// No window has two verdicts on one order, good or bad.
pub proof fn no_order_counts_twice(case: Case, months: Months, id: Text) {
  claim times_in(case.counted(months), id) <= 1

  spec entered = case.shop.records
  spec reply_days = Int(case.shop.policy.reply_days)
  orders_differ(entered.orders.entry_list(), case.measure, reply_days, case.as_of, id)
  prove times_in(verdicts.on_inquiries(entered.inquiries.entry_list(), reply_days, case.as_of), id)
    == 0
  prove times_in(case.judged(), id) <= 1
}

spec fn times_in(judged: [Verdict], id: Text) -> Int {
  judged.count(verdict => verdict.source == :order(id))
}

// A parcel or a conversation keeps its date from one review to the next, and so does a rating until
// it's changed.
pub proof fn no_date_moves(
  id: Text,
  order: Order,
  measure: Measure,
  reply_days: Int,
  sooner: Date,
  later: Date,
) {
  require measure is not :ratings
    or every rating in order.ratings { (rating.given <= sooner) == (rating.given <= later) }

  claim if verdicts.on_order(:order(id), order, measure, reply_days, sooner) is some(before)
      and verdicts.on_order(:order(id), order, measure, reply_days, later) is some(after) {
    before.date == after.date
  }
}

// A review finds in an order just the stars and the day of the latest rating that was given by
// then. No other rating can hide that one, or bring its drop-out forward.
pub proof fn only_the_latest_rating_matters(
  source: Source,
  ratings: [Rating],
  review: Date,
  latest: Size,
) {
  require latest < ratings.size and ratings[latest].given <= review
  require every at, other in ratings {
    other.given < ratings[latest].given
      or (other.given == ratings[latest].given and at <= latest)
      or review < other.given
  }

  claim verdicts.on_rating(source, ratings, review)
    == Verdict { source, date: ratings[latest].given, points: ratings[latest].stars }
}

// An order that was rated once has those stars, and no other day than that one.
pub proof fn one_rating_is_as_given(source: Source, rating: Rating, as_of: Date) {
  claim verdicts.on_rating(source, [rating], as_of)
    == if as_of < rating.given {
      none
    } else {
      Verdict { source, date: rating.given, points: rating.stars }
    }
}

// A review finds the same in an order, whatever ratings come after its day.
pub proof fn no_change_reaches_back(source: Source, ratings: [Rating], review: Date) {
  spec by_then = ratings.filter(rating => rating.given <= review)
  claim verdicts.on_rating(source, ratings, review) == verdicts.on_rating(source, by_then, review)
}

// The first date that I'm given for a mistake never contradicts the forecast. It's that review or
// an earlier one just if the mistake is out by then.
pub proof fn no_drop_out_is_promised_early(entered: Shop, today: Date, not_before: Date?) {
  claim if Outlook.of(entered, today, not_before) returns view {
    every prospect in view.forecast.prospects {
      every mistake in prospect.mistakes {
        (mistake.drop_outs[0].review <= view.forecast.date) == (mistake.effect is :too_old)
      }
    }
  } by {
    if Outlook.of(entered, today, not_before) returns view {
      prove every prospect in view.forecast.prospects {
        every mistake in prospect.mistakes {
          (mistake.drop_outs[0].review <= view.forecast.date) == (mistake.effect is :too_old)
        }
      } by {
        spec case = rules.case_of(entered, prospect.assessment, view.forecast.date, today)
        first_date_agrees(case, prospect.assessment.window, mistake)
      }
    }
  }
}

// Listing the review that would have come next anyway neither adds, moves nor removes a review.
pub proof fn listing_the_next_review_moves_none(listed: Schedule, longer: Schedule, day: Date) {
  claim if calendar.review_after(listed, listed[listed.size - 1]) returns next
      and longer == listed + [next] {
    calendar.is_review_day(longer, day) == calendar.is_review_day(listed, day)
  }
}

// A review that's been held never counted on anything that was still open.
pub proof fn nothing_is_open_at_a_review(case: Case, months: Months) {
  require case.as_of == case.review

  claim case.score(months).open == 0

  prove every day in case.open_dates() { not case.covers(months, day) }
}

// Unless something begins or is canceled first, the review finds the very volume that was forecast,
// however my open orders and messages end. So it uses the window that I was shown.
pub proof fn forecast_volume_is_real(case: Case, months: Months) {
  spec entered = case.shop.records

  require case.as_of <= case.review
  require every entry in entered.orders.entry_list() { has_no_news(entry.value, case.as_of) }
  require every entry in entered.inquiries.entry_list() { has_come(entry.value, case.as_of) }

  claim Case { ..case, as_of: case.review }.counted(months).size == case.score(months).volume()

  orders_stay(case, months, entered.orders.entry_list())
  inquiries_stay(case, months, entered.inquiries.entry_list())
  spec held = Case { ..case, as_of: case.review }
  prove held.counted(months).size == judged_in(case, months, held.judged())
  prove case.counted(months).size == judged_in(case, months, case.judged())
}

// Once I'm on the right side of a line, or have reached the number for it, a number of good orders
// can only put me on the wrong side if it's between the two numbers of a warning.
pub proof fn good_orders_never_hurt_unannounced(entered: Shop, today: Date, not_before: Date?) {
  claim if Outlook.of(entered, today, not_before) returns view {
    every prospect in view.forecast.prospects {
      has_no_surprise(
        rules.case_of(entered, prospect.assessment, view.forecast.date, today),
        prospect,
      )
    }
  } by {
    if Outlook.of(entered, today, not_before) returns view {
      prove every prospect in view.forecast.prospects {
        has_no_surprise(
          rules.case_of(entered, prospect.assessment, view.forecast.date, today),
          prospect,
        )
      } by {
        warned_has_no_surprise(
          rules.case_of(entered, prospect.assessment, view.forecast.date, today),
          prospect,
        )
      }
    }
  }
}

spec fn has_no_surprise(case: Case, prospect: Prospect) -> Bool {
  case.is_closed()
    or (is_announced(case, :badge, prospect.for_badge, prospect.badge_warning)
      and is_announced(case, :probation, prospect.to_avoid_probation, prospect.probation_warning))
}

spec fn is_announced(case: Case, stake: Stake, need: Need?, warning: Warning?) -> Bool {
  every new: i128 {
    if new_to_reach(case, need) is some(least)
        and least <= new
        and not case.risk(stake).is_safe(new) {
      warning is some(given)
        and given.count <= new
        and not (given.safe_from is some(from) and from <= new)
    }
  }
}

// How many new orders make up the number, after the open ones. It's none if nothing was promised.
spec fn new_to_reach(case: Case, need: Need?) -> Int? {
  stated = need else return 0
  :good_orders(count, first, last) = stated else return none
  max(count - case.open_dates().count(day => first <= day and day <= last), 0)
}

spec fn has_no_news(order: Order, today: Date) -> Bool {
  order.placed <= today
    and (order.canceled else today) <= today
    and has_come(order.messages, today)
    and every rating in order.ratings { rating.given <= today }
}

spec fn has_come(messages: [Message], today: Date) -> Bool {
  every message in messages { message.received <= today }
}

spec fn judged_in(case: Case, months: Months, judged: [Verdict]) -> Int {
  judged.count(verdict => case.covers(months, verdict.date))
}

spec fn open_in(case: Case, months: Months, open: [Date]) -> Int {
  open.count(day => case.covers(months, day))
}

proof fn orders_stay(case: Case, months: Months, orders: [MapEntry<Text, Order>]) {
  spec reply_days = Int(case.shop.policy.reply_days)

  require case.as_of <= case.review, every entry in orders { has_no_news(entry.value, case.as_of) }

  claim judged_in(case, months, verdicts.on_orders(orders, case.measure, reply_days, case.review))
    == judged_in(case, months, verdicts.on_orders(orders, case.measure, reply_days, case.as_of))
      + open_in(case, months, verdicts.open_orders(orders, case.measure, reply_days, case.as_of))

  if orders.size > 0 {
    orders_stay(case, months, orders[..orders.size - 1])
    order_stays(case, months, :order(orders[orders.size - 1].key), orders[orders.size - 1].value)
  }
}

proof fn order_stays(case: Case, months: Months, source: Source, order: Order) {
  spec reply_days = Int(case.shop.policy.reply_days)
  spec now = verdicts.on_order(source, order, case.measure, reply_days, case.as_of)
  spec later = verdicts.on_order(source, order, case.measure, reply_days, case.review)
  spec open = verdicts.open_order(order, case.measure, reply_days, case.as_of)

  require case.as_of <= case.review, has_no_news(order, case.as_of)

  claim Int(later is some(verdict) and case.covers(months, verdict.date))
      == Int(now is some(verdict) and case.covers(months, verdict.date))
        + Int(open is some(day) and case.covers(months, day)) by {
    cases case.measure
  }
}

proof fn inquiries_stay(case: Case, months: Months, inquiries: [MapEntry<Text, List<Message>>]) {
  spec reply_days = Int(case.shop.policy.reply_days)

  require case.as_of <= case.review, every entry in inquiries { has_come(entry.value, case.as_of) }

  claim if case.measure is :replies {
    judged_in(case, months, verdicts.on_inquiries(inquiries, reply_days, case.review))
      == judged_in(case, months, verdicts.on_inquiries(inquiries, reply_days, case.as_of))
        + open_in(case, months, verdicts.open_inquiries(inquiries, reply_days, case.as_of))
  }

  if inquiries.size > 0 {
    inquiries_stay(case, months, inquiries[..inquiries.size - 1])
  }
}

proof fn orders_differ(
  orders: [MapEntry<Text, Order>],
  measure: Measure,
  reply_days: Int,
  as_of: Date,
  id: Text,
) {
  require every at in 0..orders.size {
    every before in 0..at { orders[before].key != orders[at].key }
  }

  claim times_in(verdicts.on_orders(orders, measure, reply_days, as_of), id)
    <= Int(any entry in orders { entry.key == id })

  if orders.size > 0 {
    orders_differ(orders[..orders.size - 1], measure, reply_days, as_of, id)
  }
}

proof fn assessed_is_fair(case: Case, found: Assessment) {
  require case.is_assessed(found), case.measure == found.measure
  require rules.rule_for(case.shop.policy, case.measure) == case.rule

  claim is_fair(case.shop.records, case.review, case.as_of, found)

  spec counted = case.counted(found.window.months)
  spec hurting = events.verdicts_of(found.hurting)
  prove every id: Text {
    found.hurting.count(event => event.source == :order(id)) <= 1
  } by {
    no_order_counts_twice(case, found.window.months, id)
    sources_agree(found.hurting, id)
    prove times_in(hurting, id) <= times_in(counted, id)
  }

  if found.measure is :dispatch {
    prove target.reaches(1, 1, case.rule.badge)
    prove every event in found.hurting {
      is_overdue(case.shop.records, event.source, case.review, case.as_of)
    } by {
      if events.verdict_of(event) is some(verdict) {
        prove hurting.has(verdict)
        late_is_overdue(
          case.shop.records, case.shop.policy.reply_days, verdict, case.review, case.as_of,
        )
      }
    }
  }
}

proof fn late_is_overdue(
  entered: Records,
  reply_days: Int,
  verdict: Verdict,
  date: Date,
  as_of: Date,
) {
  require verdicts.on_records(entered, :dispatch, reply_days, as_of).has(verdict)
  require verdict.points != 1, verdict.date < date

  claim is_overdue(entered, verdict.source, date, as_of)

  prove any entry in entered.orders.entry_list() {
    verdicts.on_dispatch(:order(entry.key), entry.value, as_of) == verdict
  }
}

proof fn sources_agree(listed: [Event], id: Text) {
  require every event in listed { event.outcome is not :open(_) }

  claim listed.count(event => event.source == :order(id))
    == times_in(events.verdicts_of(listed), id)

  if listed.size > 0 { sources_agree(listed[..listed.size - 1], id) }
}

proof fn first_date_agrees(case: Case, window: Window, mistake: Mistake) {
  require case.as_of < case.review, calendar.is_review_day(case.shop.policy.reviews, case.review)
  require case.has_window(window.months, window), case.is_explained(window, mistake)

  claim (mistake.drop_outs[0].review <= case.review) == (mistake.effect is :too_old)

  spec day = mistake.event.date
  prove mistake.drop_outs[0].months == window.months
  prove case.covers(window.months, window.last)
  prove (day < window.first)
    == calendar.is_too_old(day, case.review, window.months, case.maturity_days())
}

proof fn warned_has_no_surprise(case: Case, prospect: Prospect) {
  require case.is_assessed(prospect.assessment), case.is_advised(prospect)
  require case.has_warnings(prospect), rules.rule_for(case.shop.policy, case.measure) == case.rule

  claim has_no_surprise(case, prospect)

  if not case.is_closed() {
    for_badge_is_safe(case, prospect)
    to_avoid_is_safe(case, prospect)

    // Each line starts from a safe number, so any larger one that fails has a warning.
    safe_is_announced(case, :badge, prospect.for_badge, prospect.badge_warning)

    // The same goes for probation.
    safe_is_announced(case, :probation, prospect.to_avoid_probation, prospect.probation_warning)
  }
}

spec fn starts_safe(case: Case, stake: Stake, need: Need?) -> Bool {
  if new_to_reach(case, need) is some(least) { case.risk(stake).is_safe(least) } else { true }
}

proof fn safe_is_announced(case: Case, stake: Stake, need: Need?, warning: Warning?) {
  require starts_safe(case, stake, need), case.risk(stake).is_warned(warning)

  claim is_announced(case, stake, need, warning)
}

proof fn for_badge_is_safe(case: Case, prospect: Prospect) {
  require case.is_assessed(prospect.assessment), case.is_advised(prospect), not case.is_closed()
  require target.reaches(case.best(), 1, case.rule.badge)

  claim starts_safe(case, :badge, prospect.for_badge)

  if prospect.for_badge is some(need) {
    number_is_safe(case, :badge, Goal { line: case.rule.badge, minimum: case.rule.minimum }, need)
  } else {
    grade_is_kept(case, :badge, prospect.assessment)
  }
}

proof fn to_avoid_is_safe(case: Case, prospect: Prospect) {
  require case.is_assessed(prospect.assessment), case.is_advised(prospect), not case.is_closed()
  require target.reaches(case.best(), 1, case.rule.badge)

  claim starts_safe(case, :probation, prospect.to_avoid_probation)

  if prospect.to_avoid_probation is some(need) and case.rule.probation is some(line) {
    number_is_safe(case, :probation, Goal { line, minimum: 0 }, need)
  } else {
    grade_is_kept(case, :probation, prospect.assessment)
  }
}

proof fn grade_is_kept(case: Case, stake: Stake, found: Assessment) {
  require case.is_assessed(found), target.reaches(case.best(), 1, case.rule.badge)
  require if stake is :badge {
    found.grade is :meets_target
  } else {
    found.grade is not :below_probation
  }

  claim case.risk(stake).is_safe(0)

  spec score = case.score(found.window.months)

  // Open events that end well can't take the score below either line.
  more_good_never_lowers(score, case.best(), 0, score.open, case.rule.badge)
  if case.rule.probation is some(line) {
    more_good_never_lowers(score, case.best(), 0, score.open, line)
  }

  prove every at, months in case.rule.window_months {
    if months == found.window.months { case.risk(stake).is_safe_in(at, 0) }
  } by {
    prove case.scores()[at] == score
  }
}

proof fn number_is_safe(case: Case, stake: Stake, goal: Goal, need: Need) {
  require case.is_needed(goal, need), target.reaches(case.best(), 1, goal.line)
  require if stake is :badge {
    goal.line == case.rule.badge and goal.minimum == case.rule.minimum
  } else {
    goal.line == case.rule.probation
  }

  claim starts_safe(case, stake, need)

  if need is :good_orders(count, first, last) {
    spec open = case.open_dates().count(day => first <= day and day <= last)
    prove every at in 0..case.rule.window_months.size {
      if case.spans(at, first, last) and case.is_met_in(at, goal, not case.is_closed(), count) {
        case.risk(stake).is_safe(max(count - open, 0))
      }
    } by {
      prove case.scores()[at].open == open
      more_good_never_lowers(case.scores()[at], case.best(), count, max(count, open), goal.line)
      prove case.risk(stake).is_safe_in(at, max(count - open, 0))
    }
  }
}

proof fn more_good_never_lowers(score: Score, best: Int, fewer: Int, more: Int, line: Target) {
  require fewer <= more, target.reaches(best, 1, line)

  claim if target.reaches(score.points + fewer * best, score.count + fewer, line) {
    target.reaches(score.points + more * best, score.count + more, line)
  }
}
