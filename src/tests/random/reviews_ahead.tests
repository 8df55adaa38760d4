// Looks ahead for random shops, enters what was supposed, and holds the real reviews.
import random
import time { Date }
import ../../come_true
import ../../events { Event, Measure }
import ../../lookahead { Lookahead }
import ../../outlook { Outlook, Prospect }
import ../../pace { Pace }
import ../../records { Message, Order, Rating }
import ../../review { Assessment }
import ../../shop { Shop }
import ../samples { AheadQuestion, ahead_question, many, plus, stretch_of }
import ./seller { finish, rewound }

// Enters a good event that no other measure counts.
fn enter_good(edit entered: Shop, measure: Measure, id: Str, date: Date) {
  order = Order { placed: date, ship_by: date }
  match measure {
    :dispatch => entered.records.orders[id] = Order { ..order, shipped: date }
    :replies => entered.records.inquiries[id] = [Message { received: date, answered: date }]
    :ratings => entered.records.orders[id] = Order {
      ..order,
      canceled: date,
      ratings: [Rating { given: date, stars: 5 }],
    }
  }
}

// Returns the dates of the new events through `last`. They come one at a time, and each is left out
// if an order in hand that's due in its stretch hasn't yet taken the place of another.
fn supposed_dates(asked: AheadQuestion, pace: Pace, last: Date) -> List<Date> {
  today = asked.today
  var in_hand = events.of_measure(
    asked.shop.records, pace.measure, asked.shop.policy.reply_days, today,
  ).map(event => stretch_of(event.date, today))
  var dates = List<Date>(), k = 1
  while pace.count > 0 {
    date = plus(today, (k * pace.days).ceil_div(pace.count))
    if date > last { break }
    if in_hand.find(stretch_of(date, today)) is some(at) {
      _ = in_hand.remove(at)
    } else {
      dates.push(date)
    }

    k += 1
  }

  dates
}

// Returns the shop as it would be by the last review, if just what was supposed had happened.
fn gone_well(asked: AheadQuestion, view: Lookahead) -> Shop {
  var entered = rewound(asked.shop, asked.today)
  for Prospect { assessment, open, .. } in Outlook.of(asked.shop, asked.today).forecast.prospects {
    for event in open { finish(edit entered, event, assessment.measure, asked.today) }
  }

  last = view.reviews[view.reviews.size - 1].date
  for pace in view.paces {
    for at, date in supposed_dates(asked, pace, last) {
      enter_good(edit entered, pace.measure, "new {pace.measure} {at}", date)
    }
  }

  entered
}

test "if just the supposed events come and all go well, each real review is as shown" (seed: u64) {
  for asked in many(10, ahead_question, seed) {
    view = asked.ask()
    entered = gone_well(asked, view)
    for shown in view.reviews {
      held = review.held_on(entered, shown.date)
      expect held.standing == shown.standing
      expect held.assessments.map(found => (found.measure, found.window, found.tally, found.grade))
        == shown.margins
          .map(margin => margin.assessment)
          .map(found => (found.measure, found.window, found.tally, found.grade))
    }
  }
}

// A proof whose condition no shop could meet would say nothing.
test "a shop where all went well meets the condition of the proof in come_true.stet" (seed: u64) {
  asked = ahead_question(seed)
  view = asked.ask()
  entered = gone_well(asked, view)
  claim every shown in view.reviews {
    come_true.all_went_well(entered, asked.today, view.paces, shown)
  }
}

// Makes a good event late, or takes some stars from a rating. Returns the points that were lost.
fn spoil(edit entered: Shop, measure: Measure, event: Event, at_most: Int) -> Int {
  if event.outcome is not (:on_time | :rated(_)) { return 0 }
  unanswered: List<Message> = [Message { received: event.date }]
  match event.source {
    :inquiry(id) => entered.records.inquiries[id] = unanswered
    :order(id) => {
      edit order = entered.records.orders.get(id) else panic("an event has its order")
      if event.outcome is :rated(stars) {
        lost = min(stars - 1, at_most)
        order.ratings = [Rating { given: event.date, stars: stars - lost }]
        return lost
      }

      if measure is :replies { order.messages = unanswered } else { order.shipped = none }
    }
  }

  1
}

// Loses just this many points, from any of the window's events.
fn after_losing(
  edit rng: random.Rng,
  take entered: Shop,
  found: Assessment,
  date: Date,
  points: Int,
) -> Shop {
  var counted = events.of_measure(entered.records, found.measure, entered.policy.reply_days, date)
    .filter(event => found.window.has(event.date))
  rng.shuffle(edit counted)

  var left = points
  for event in counted {
    if left > 0 { left -= spoil(edit entered, found.measure, event, left) }
  }

  expect left == 0
  entered
}

test "losing what's to spare keeps the target at the real review, and one more misses it" (
  seed: u64,
) {
  var rng = random.new(seed)
  for asked in many(5, ahead_question, seed) {
    view = asked.ask()
    entered = gone_well(asked, view)
    for shown in view.reviews {
      for at, margin in shown.margins {
        expect (margin.spare is not none) == (margin.assessment.grade is :meets_target)
        spare = margin.spare else continue
        for lost in [spare, spare + 1] {
          spoiled = after_losing(edit rng, entered, margin.assessment, shown.date, lost)
          grade = review.held_on(spoiled, shown.date).assessments[at].grade
          expect (grade is :meets_target) == (lost == spare)
        }
      }
    }
  }
}
