// What must never happen to a seller, whatever the counting rules are. These would catch a rule in
// verdicts.stet or rules.stet that's as wrong as the code.
part lemmas/harms

import time { Date }
import ./calendar { Months, Schedule, Window }
import ./events { Event, Measure, Source, missed_every_date }
import ./mistakes { Mistake }
import ./outlook { Forecast, Outlook, Prospect }
import ./records { Message, Order, Rating, Records }
import ./recovery { Goal, Need }
import ./review { Assessment, Review }
import ./rules { Case, Score }
import ./shop { Shop }
import ./target { Target }
import ./verdicts { Verdict }
import ./warnings { Stake, Warning }

// ## Counting orders

// Every review, held or forecast, counts my orders fairly.
pub proof fn every_review_is_fair(entered: Shop, today: Date, not_before: Date?) {
  claim if Outlook.of(entered, today, not_before) returns view {
    every held in view.history {
      every found in held.assessments { is_fair(entered.records, held.date, held.date, found) }
    }
  } by {
    if Outlook.of(entered, today, not_before) returns view {
      history_is_fair(entered, view.history)
    }
  }

  claim if Outlook.of(entered, today, not_before) returns view {
    every prospect in view.forecast.prospects {
      is_fair(entered.records, view.forecast.date, today, prospect.assessment)
    }
  }
}

spec fn is_fair(entered: Records, date: Date, as_of: Date, found: Assessment) -> Bool {
  inquiries = if found.measure is :replies { entered.inquiries.size } else { 0 }

  // No score has more events than I have orders, and no order is held against me twice.
  is_counted_once = found.tally.count <= entered.orders.size + inquiries and every id: Text {
    found.hurting.count(event => event.source == :order(id)) <= 1
  }

  is_really_late = found.measure is not :dispatch
    or every event in found.hurting { is_overdue(entered, event.source, date, as_of) }

  is_counted_once and is_really_late
}

// A parcel is only held against me once it has missed every agreed date, and before the review.
spec fn is_overdue(entered: Records, source: Source, review: Date, as_of: Date) -> Bool {
  source is :order(id)
    and entered.orders.get(id) is some(order)
    and missed_every_date(order, as_of)
    and missed_every_date(order, review)
}

// No window has two verdicts on one order, good or bad.
pub proof fn no_order_counts_twice(case: Case, months: Months, id: Text) {
  claim times_in(case.counted(months), id) <= 1

  spec entered = case.shop.records
  spec reply_days = Int(case.shop.policy.reply_days)
  orders_differ(entered.orders.entry_list(), case.measure, reply_days, case.as_of, id)
  prove times_in(verdicts.on_inquiries(entered.inquiries.entry_list(), reply_days, case.as_of), id)
    == 0
  prove times_in(case.judged(), id) <= 1
}

spec fn times_in(judged: [Verdict], id: Text) -> Int {
  judged.count(verdict => verdict.source == :order(id))
}

// ## Ratings

// A review finds in an order just the stars and the day of the latest rating that was given by
// then, and nothing if it isn't rated yet. So no other rating can hide that one, or bring its
// drop-out forward, and no change reaches back to an earlier review.
pub proof fn only_the_latest_rating_matters(source: Source, ratings: [Rating], review: Date) {
  spec found = verdicts.on_rating(source, ratings, review)
  claim (found is none) == every rating in ratings { review < rating.given }
  claim every at, rating in ratings {
    if is_latest(ratings, at, review) {
      found == Verdict { source, date: rating.given, points: rating.stars }
    }
  }
}

// Whether the rating at `latest` was given by the review, and no other had followed it by then.
spec fn is_latest(ratings: [Rating], latest: Int, review: Date) -> Bool {
  Rating { given, .. } = ratings.get(latest) else return false
  given <= review and every at, other in ratings {
    other.given < given or (other.given == given and at <= latest) or review < other.given
  }
}

// ## Dates

// A parcel or a conversation keeps its date from one review to the next, and so does a rating until
// it's changed.
pub proof fn no_date_moves(
  id: Text,
  order: Order,
  measure: Measure,
  reply_days: Int,
  sooner: Date,
  later: Date,
) {
  require measure is not :ratings
    or every rating in order.ratings { (rating.given <= sooner) == (rating.given <= later) }

  claim if verdicts.on_order(:order(id), order, measure, reply_days, sooner) is some(before)
      and verdicts.on_order(:order(id), order, measure, reply_days, later) is some(after) {
    before.date == after.date
  }
}

// The first date that I'm given for a mistake never contradicts the forecast. It's that review or
// an earlier one just if the mistake is out by then.
pub proof fn no_drop_out_is_promised_early(entered: Shop, today: Date, not_before: Date?) {
  claim if Outlook.of(entered, today, not_before) returns view {
    every prospect in view.forecast.prospects {
      every mistake in prospect.mistakes {
        (mistake.drop_outs[0].review <= view.forecast.date) == (mistake.effect is :too_old)
      }
    }
  } by {
    if Outlook.of(entered, today, not_before) returns view {
      first_dates_agree(entered, today, view.forecast)
    }
  }
}

// Listing the review that would have come next anyway neither adds, moves nor removes a review.
pub proof fn listing_the_next_review_moves_none(listed: Schedule, longer: Schedule, day: Date) {
  claim if calendar.review_after(listed, listed[listed.size - 1]) returns next
      and longer == listed + [next] {
    calendar.is_review_day(longer, day) == calendar.is_review_day(listed, day)
  }
}

// ## Open events

// A review that's been held never counted on anything that was still open.
pub proof fn nothing_is_open_at_a_review(case: Case, months: Months) {
  require case.as_of == case.review

  claim case.score(months).open == 0

  prove every day in case.open_dates() { not case.covers(months, day) }
}

// Unless something begins or is canceled first, the review finds the very volume that was forecast,
// however my open orders and messages end. So it uses the window that I was shown.
pub proof fn forecast_volume_is_real(case: Case, months: Months) {
  spec entered = case.shop.records

  require case.as_of <= case.review
  require every entry in entered.orders.entry_list() { has_no_news(entry.value, case.as_of) }
  require every entry in entered.inquiries.entry_list() { has_come(entry.value, case.as_of) }

  claim Case { ..case, as_of: case.review }.counted(months).size == case.score(months).volume()

  orders_stay(case, months, entered.orders.entry_list())
  inquiries_stay(case, months, entered.inquiries.entry_list())
  spec held = Case { ..case, as_of: case.review }
  prove held.counted(months).size == judged_in(case, months, held.judged())
  prove case.counted(months).size == judged_in(case, months, case.judged())
}

spec fn has_no_news(order: Order, today: Date) -> Bool {
  order.placed <= today
    and (order.canceled else today) <= today
    and has_come(order.messages, today)
    and every rating in order.ratings { rating.given <= today }
}

spec fn has_come(messages: [Message], today: Date) -> Bool {
  every message in messages { message.received <= today }
}

// ## Warnings

// Once I'm on the right side of a line, or have reached the number for it, a number of good orders
// can only put me on the wrong side if it's between the two numbers of a warning.
pub proof fn good_orders_never_hurt_unannounced(entered: Shop, today: Date, not_before: Date?) {
  claim if Outlook.of(entered, today, not_before) returns view {
    every prospect in view.forecast.prospects {
      has_no_surprise(
        rules.case_of(entered, prospect.assessment, view.forecast.date, today),
        prospect,
      )
    }
  } by {
    if Outlook.of(entered, today, not_before) returns view {
      forecast_has_no_surprise(entered, today, view.forecast)
    }
  }
}

spec fn has_no_surprise(case: Case, prospect: Prospect) -> Bool {
  case.is_closed()
    or (is_announced(case, :badge, prospect.for_badge, prospect.badge_warning)
      and is_announced(case, :probation, prospect.to_avoid_probation, prospect.probation_warning))
}

spec fn is_announced(case: Case, stake: Stake, need: Need?, warning: Warning?) -> Bool {
  every new: i128 {
    if new_to_reach(case, need) is some(least)
        and least <= new
        and not case.risk(stake).is_safe(new) {
      warning is some(given)
        and given.count <= new
        and not (given.safe_from is some(from) and from <= new)
    }
  }
}

// How many new orders make up the number, after the open ones. It's none if nothing was promised.
spec fn new_to_reach(case: Case, need: Need?) -> Int? {
  stated = need else return 0
  :good_orders(count, first, last) = stated else return none
  max(count - case.open_dates().count(day => first <= day and day <= last), 0)
}
