// That looking ahead comes true. The shop here has its later records as well, which looking ahead
// ignores and the real review counts.
part lemmas/come_true

import time { Date }
import ./calendar { Months }
import ./events { Source }
import ./harms
import ./lookahead { Lookahead, Projection, ReviewCount }
import ./outlook { Outlook }
import ./pace { ChosenPaces, Pace }
import ./records { Message, Order }
import ./review { Assessment, Review }
import ./rules { Case }
import ./shop { Shop }
import ./suppositions { new_dates, supposed_score }
import ./verdicts { Verdict }

// If just the supposed events come, and all goes well, each real review finds the window, the score
// and the standing that I was shown. `then` is any day on which I look at my history.
pub proof fn real_reviews_are_as_shown(
  entered: Shop,
  today: Date,
  count: ReviewCount,
  chosen: ChosenPaces,
  then: Date,
) {
  claim if Lookahead.of(entered, today, count, chosen) returns ahead
      and Outlook.of(entered, then) returns view {
    every shown in ahead.reviews {
      every held in view.history {
        if held.date == shown.date and all_went_well(entered, today, ahead.paces, shown) {
          is_as_shown(held, shown)
        }
      }
    }
  } by {
    if Lookahead.of(entered, today, count, chosen) returns ahead
        and Outlook.of(entered, then) returns view {
      prove every shown in ahead.reviews {
        every held in view.history {
          if held.date == shown.date and all_went_well(entered, today, ahead.paces, shown) {
            is_as_shown(held, shown)
          }
        }
      } by {
        if held.date == shown.date and all_went_well(entered, today, ahead.paces, shown) {
          review_is_as_shown(entered, today, ahead.paces, held, shown)
        }
      }
    }
  }
}

spec fn is_as_shown(held: Review, shown: Projection) -> Bool {
  held.standing == shown.standing
    and held.assessments.size == shown.margins.size
    and every at, found in held.assessments { is_same(found, shown.margins[at].assessment) }
}

spec fn is_same(found: Assessment, shown: Assessment) -> Bool {
  found.window == shown.window and found.tally == shown.tally and found.grade == shown.grade
}

pub spec fn all_went_well(entered: Shop, today: Date, paces: [Pace], shown: Projection) -> Bool {
  shown.margins.size == paces.size and every at, margin in shown.margins {
    went_well(rules.case_of(entered, margin.assessment, shown.date, today), paces[at])
  }
}

// Whatever was judged after today earned the best, the new events that matured have just the
// supposed dates, and no buyer called off an order or changed a rating.
spec fn went_well(case: Case, pace: Pace) -> Bool {
  fates = fates_of(case)
  supposed = new_dates(pace, case.as_of, case.review)
  is_permutation(mature(case, fates.filter_map(fate => date_if_new(fate))), mature(case, supposed))
    and (every fate in fates { is_no_new_mistake(case, fate) })
    and every entry in case.shop.records.orders.entry_list() { is_left_alone(case, entry.value) }
}

spec fn mature(case: Case, dates: [Date]) -> [Date] {
  dates.filter(day => time.days_between(day, case.review) > case.maturity_days())
}

spec fn is_no_new_mistake(case: Case, fate: Fate) -> Bool {
  fate.now is not none or (fate.later?.points else case.best()) == case.best()
}

spec fn is_left_alone(case: Case, order: Order) -> Bool {
  match case.measure {
    :dispatch => case.as_of < order.placed or (order.canceled else case.as_of) <= case.as_of
    :replies => true
    :ratings => (every rating in order.ratings { rating.given <= case.as_of })
      or every rating in order.ratings { case.as_of < rating.given }
  }
}

// What an order or an inquiry is today, and what it is at the review.
spec data Fate { now: Verdict?, open: Date?, later: Verdict? }

spec fn date_if_new(fate: Fate) -> Date? {
  if fate.now is none and fate.open is none { fate.later?.date } else { none }
}

spec fn order_fate(case: Case, source: Source, order: Order) -> Fate {
  reply_days = Int(case.shop.policy.reply_days)
  Fate {
    now: verdicts.on_order(source, order, case.measure, reply_days, case.as_of),
    open: verdicts.open_order(order, case.measure, reply_days, case.as_of),
    later: verdicts.on_order(source, order, case.measure, reply_days, case.review),
  }
}

spec fn inquiry_fate(case: Case, source: Source, messages: [Message]) -> Fate {
  reply_days = Int(case.shop.policy.reply_days)
  Fate {
    now: verdicts.on_reply(source, messages, reply_days, case.as_of),
    open: verdicts.open_reply(messages, reply_days, case.as_of),
    later: verdicts.on_reply(source, messages, reply_days, case.review),
  }
}

spec fn order_fates(case: Case, orders: [MapEntry<Text, Order>]) -> [Fate] {
  orders.map(entry => order_fate(case, :order(entry.key), entry.value))
}

spec fn inquiry_fates(case: Case, inquiries: [MapEntry<Text, List<Message>>]) -> [Fate] {
  inquiries.map(entry => inquiry_fate(case, :inquiry(entry.key), entry.value))
}

spec fn fates_of(case: Case) -> [Fate] {
  orders = order_fates(case, case.shop.records.orders.entry_list())
  if case.measure is not :replies { return orders }
  orders + inquiry_fates(case, case.shop.records.inquiries.entry_list())
}
