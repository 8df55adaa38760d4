// Takes a forecast's advice on any day, holds the real review, and sees what comes of it.
import random
import time { Date }
import ./calendar
import ./come_true
import ./events { Event, Measure }
import ./lookahead { Lookahead }
import ./outlook { Forecast, Need, Outlook, Prospect }
import ./pace { Pace }
import ./records { Message, Order, Rating }
import ./recovery { Goal }
import ./review { Assessment }
import ./shop { Shop }
import ./target { Tally }
import ./tests/fixtures { good_order }
import ./tests/samples {
  AheadQuestion, Question, ahead_question, many, plus, random_question, risky_question,
}
import ./warnings { Stake, Warning }

// One good order more: an open one that's done today, or a new one with this date.
type Deed = finish(Event) | add(Date)

// One number of a forecast, with what it promises.
data Advice { asked: Question, review: Date, prospect: Prospect, need: Need, goal: Goal }

fn advice_from(seed: u64) -> List<Advice> { many(40, random_question, seed).flat_map(advice_for) }

fn advice_for(asked: Question) -> List<Advice> {
  coming = asked.ask().forecast
  var found = List<Advice>()
  for prospect in coming.prospects {
    rule = prospect.assessment.rule
    if prospect.for_badge is some(need) {
      goal = Goal { line: rule.badge, minimum: rule.minimum }
      found.push(Advice { asked, review: coming.date, prospect, need, goal })
    }

    if prospect.to_avoid_probation is some(need) {
      goal = Goal { line: rule.probation else panic("probation has a line"), minimum: 0 }
      found.push(Advice { asked, review: coming.date, prospect, need, goal })
    }
  }

  found
}

fn known(date: Date?, today: Date) -> Date? {
  if date is some(on) and on <= today { on } else { none }
}

fn known_messages(messages: [Message], today: Date) -> List<Message> {
  messages
    .filter(message => message.received <= today)
    .map(message => Message { ..message, answered: known(message.answered, today) })
}

// Returns the shop as the seller would have entered it by today.
fn rewound(take entered: Shop, today: Date) -> Shop {
  entered.records.orders.retain((_, order) => order.placed <= today)
  for _, edit order in entered.records.orders {
    order = Order {
      ..order,
      shipped: known(order.shipped, today),
      canceled: known(order.canceled, today),
      messages: known_messages(order.messages, today),
      ratings: order.ratings.filter(rating => rating.given <= today),
    }
  }

  for _, edit messages in entered.records.inquiries { messages = known_messages(messages, today) }
  entered
}

fn finish(edit entered: Shop, event: Event, measure: Measure, today: Date) {
  match event.source {
    :inquiry(id) => entered.records.inquiries[id] = answered(event, today)
    :order(id) => {
      edit order = entered.records.orders.get(id) else panic("an event has its order")
      if measure is :replies {
        order.messages = answered(event, today)
      } else {
        order = Order { ..order, shipped: today }
      }
    }
  }
}

fn answered(event: Event, today: Date) -> List<Message> {
  [Message { received: event.date, answered: today }]
}

// Holds the real review, after every open event is done today and new orders come on these dates.
fn held_if_faultless(
  asked: Question,
  date: Date,
  prospect: Prospect,
  new_orders: [Date],
) -> Assessment {
  measure = prospect.assessment.measure
  var entered = rewound(asked.shop, asked.today)
  for event in prospect.open { finish(edit entered, event, measure, asked.today) }
  for at, due in new_orders { entered.records.orders["good {at}"] = good_order(due) }
  held = review.held_on(entered, date)
  held.assessments.first_where(found => found.measure == measure)
    else panic("the measure has a rule")
}

// The open events that aren't among the deeds still happen, but are left out of the score.
fn Advice.is_met_by(self, deeds: [Deed]) -> Bool {
  new_orders = deeds.filter_map(deed => if deed is :add(date) { date } else { none })
  found = held_if_faultless(@asked, @review, @prospect, new_orders)
  others =
    @prospect.open.count(event => found.window.has(event.date) and not deeds.has(:finish(event)))
  tally = Tally { count: found.tally.count - others, points: found.tally.points - others }
  tally.count >= @goal.minimum and tally.meets(@goal.line)
}

fn Advice.finishing(self, first: Date, last: Date) -> List<Deed> {
  @prospect.open
    .filter(event => first <= event.date and event.date <= last)
    .map(event => Deed.finish(event))
}

// Returns what can still be done between two dates. That's the open events in a random order, and
// then `new_orders` new ones unless the dates have passed.
fn Advice.possible(
  self,
  edit rng: random.Rng,
  first: Date,
  last: Date,
  new_orders: Int,
) -> List<Deed> {
  var deeds = @finishing(first, last)
  rng.shuffle(edit deeds)
  days = max(first, @asked.today).through(last)
  if not days.is_empty() {
    for _ in 0..new_orders { deeds.push(:add(days[rng.below(days.size)])) }
  }

  deeds
}

test "the stated number can still be done within the stated dates, and works" (seed: u64) {
  var rng = random.new(seed)
  for advice in advice_from(seed) {
    :good_orders(count, first, last) = advice.need else continue
    deeds = advice.possible(edit rng, first, last, Int(count))
    expect deeds.size >= count
    expect advice.is_met_by(deeds[..Int(count)])
  }
}

test "the first and last of the stated dates count, and the days beyond them don't" (seed: u64) {
  for advice in advice_from(seed) {
    :good_orders(count, first, last) = advice.need else continue
    for date in [first, last] {
      deeds = advice.finishing(first, last) + List.filled(Int(count), Deed.add(date))
      expect advice.is_met_by(deeds[..Int(count)])

      all_but_one = copy deeds[..Int(count) - 1]
      expect not advice.is_met_by(all_but_one + [Deed.add(plus(last, 1))])

      // An earlier day may be in a wider window.
      if advice.prospect.assessment.rule.window_months.size == 1 {
        expect not advice.is_met_by(all_but_one + [Deed.add(plus(first, -1))])
      }
    }
  }
}

test "nothing less works, and nothing at all once it's too late or out of reach" (seed: u64) {
  var rng = random.new(seed)
  for advice in advice_from(seed) {
    long_ago = fixtures.day("2026-01-01")
    newest_first = advice.finishing(long_ago, advice.prospect.assessment.window.last).reversed()
    plans = [
      advice.possible(edit rng, long_ago, advice.review, 12),
      newest_first + List.filled(12, Deed.add(advice.asked.today)),
    ]

    for plan in plans {
      for size in 0..=plan.size {
        if advice.need is :good_orders(count, _, _) and size >= count { break }
        expect not advice.is_met_by(plan[..size])
      }
    }
  }
}

// Returns the dates of the new orders that make up the number, or none if nothing was promised.
fn new_orders_for(edit rng: random.Rng, need: Need?, open: [Event], today: Date) -> List<Date>? {
  :good_orders(count, first, last) = (need else return []) else return none
  missing = Int(count) - open.count(event => first <= event.date and event.date <= last)
  days = max(first, today).through(last)
  List.filled_by(max(missing, 0), _ => days[rng.below(days.size)])
}

test "a seller who reaches the number and makes no new mistake gets what it promised" (seed: u64) {
  var rng = random.new(seed)
  for asked in many(40, random_question, seed) {
    coming = asked.ask().forecast
    for prospect in coming.prospects {
      if new_orders_for(edit rng, prospect.for_badge, prospect.open, asked.today) is some(dates) {
        expect held_if_faultless(asked, coming.date, prospect, dates).grade == :meets_target
      }

      need = prospect.to_avoid_probation
      if new_orders_for(edit rng, need, prospect.open, asked.today) is some(dates) {
        expect held_if_faultless(asked, coming.date, prospect, dates).grade != :below_probation
      }
    }
  }
}

// One line of one measure, with what the forecast says about it.
data Risk { asked: Question, review: Date, prospect: Prospect, stake: Stake, warning: Warning? }

fn risks_from(seed: u64) -> List<Risk> {
  many(20, risky_question, seed).flat_map(asked => {
    Forecast { date, prospects, .. } = asked.ask().forecast
    prospects.flat_map(prospect => [
      Risk {
        asked,
        review: date,
        prospect,
        stake: :probation,
        warning: prospect.probation_warning,
      },
      Risk { asked, review: date, prospect, stake: :badge, warning: prospect.badge_warning },
    ])
  })
}

// Returns dates in the shortest window for this many new orders, or for none once it has closed.
fn Risk.new_orders(self, edit rng: random.Rng, count: Int) -> List<Date> {
  Assessment { measure, rule, .. } = @prospect.assessment
  wait = @asked.shop.policy.maturity_days(measure, rule)
  shortest = calendar.window_before(@review, rule.window_months[0], wait)
  days = max(shortest.first, @asked.today).through(shortest.last)
  if days.is_empty() { [] } else { List.filled_by(count, _ => days[rng.below(days.size)]) }
}

fn Risk.held_with(self, new_orders: [Date]) -> Assessment {
  held_if_faultless(@asked, @review, @prospect, new_orders)
}

fn Risk.is_safe_with(self, new_orders: [Date]) -> Bool {
  grade = @held_with(new_orders).grade
  if @stake is :badge { grade is :meets_target } else { grade is not :below_probation }
}

test "the real review bears out both numbers of a warning, and its score" (seed: u64) {
  var rng = random.new(seed)
  for risk in risks_from(seed) {
    warning = risk.warning else continue
    dates = risk.new_orders(edit rng, warning.count)
    held = risk.held_with(dates)
    expect held.window == warning.window and held.tally == warning.tally
    expect risk.is_safe_with(dates[1..]) and not risk.is_safe_with(dates)

    if warning.safe_from is some(from) {
      expect not risk.is_safe_with(risk.new_orders(edit rng, Int(from) - 1))
      for more in [0, 1 + rng.below(40)] {
        expect risk.is_safe_with(risk.new_orders(edit rng, Int(from) + more))
      }
    } else {
      expect not risk.is_safe_with(risk.new_orders(edit rng, warning.count + rng.below(100)))
    }
  }
}

// The number may be reached on any of its dates, even those that only a wider window has.
test "a seller who goes past the number is never hurt without a warning" (seed: u64) {
  var rng = random.new(seed)
  for risk in risks_from(seed) {
    Prospect { for_badge, to_avoid_probation, open, .. } = risk.prospect
    need = if risk.stake is :badge { for_badge } else { to_avoid_probation }
    reached = new_orders_for(edit rng, need, open, risk.asked.today) else continue
    dates = reached + risk.new_orders(edit rng, rng.below(20))
    expect risk.is_safe_with(dates) or risk.warning is not none
  }
}

// Enters a good event that no other measure counts.
fn enter_good(edit entered: Shop, measure: Measure, id: Str, date: Date) {
  order = Order { placed: date, ship_by: date }
  match measure {
    :dispatch => entered.records.orders[id] = Order { ..order, shipped: date }
    :replies => entered.records.inquiries[id] = [Message { received: date, answered: date }]
    :ratings => entered.records.orders[id] = Order {
      ..order,
      canceled: date,
      ratings: [Rating { given: date, stars: 5 }],
    }
  }
}

// Days 1 to 30 after today are the first stretch, days 31 to 60 the second, and so on.
fn stretch_of(date: Date, today: Date) -> Int { time.days_between(today, date).ceil_div(30) }

// Returns the dates of the new events through `last`. They come one at a time, and each is left out
// if an order in hand that's due in its stretch hasn't yet taken the place of another.
fn supposed_dates(asked: AheadQuestion, pace: Pace, last: Date) -> List<Date> {
  today = asked.today
  var in_hand = events.of_measure(
    asked.shop.records, pace.measure, asked.shop.policy.reply_days, today,
  ).map(event => stretch_of(event.date, today))
  var dates = List<Date>(), k = 1
  while pace.count > 0 {
    date = plus(today, (k * pace.days).ceil_div(pace.count))
    if date > last { break }
    if in_hand.find(stretch_of(date, today)) is some(at) {
      _ = in_hand.remove(at)
    } else {
      dates.push(date)
    }

    k += 1
  }

  dates
}

// Returns the shop as it would be by the last review, if just what was supposed had happened.
fn gone_well(asked: AheadQuestion, view: Lookahead) -> Shop {
  var entered = rewound(asked.shop, asked.today)
  for Prospect { assessment, open, .. } in Outlook.of(asked.shop, asked.today).forecast.prospects {
    for event in open { finish(edit entered, event, assessment.measure, asked.today) }
  }

  last = view.reviews[view.reviews.size - 1].date
  for pace in view.paces {
    for at, date in supposed_dates(asked, pace, last) {
      enter_good(edit entered, pace.measure, "new {pace.measure} {at}", date)
    }
  }

  entered
}

test "if just the supposed events come and all go well, each real review is as shown" (seed: u64) {
  for asked in many(10, ahead_question, seed) {
    view = asked.ask()
    entered = gone_well(asked, view)
    for shown in view.reviews {
      held = review.held_on(entered, shown.date)
      expect held.standing == shown.standing
      expect held.assessments.map(found => (found.measure, found.window, found.tally, found.grade))
        == shown.margins
          .map(margin => margin.assessment)
          .map(found => (found.measure, found.window, found.tally, found.grade))
    }
  }
}

test "taking more orders changes no score whose windows miss their stretch" (seed: u64) {
  var rng = random.new(seed)
  for asked in many(10, ahead_question, seed) {
    today = asked.today
    order = Order { placed: today, ship_by: plus(today, 1 + rng.below(240)) }
    stretch = stretch_of(order.ship_by, today)
    var busier = copy asked
    for at in 0..=rng.below(40) { busier.shop.records.orders["taken {at}"] = order }

    after = busier.ask().reviews
    for index, before in asked.ask().reviews {
      for at, margin in before.margins {
        Assessment { measure, rule, .. } = margin.assessment
        widest = rule.window_months[rule.window_months.size - 1]
        window = calendar.window_before(before.date, widest, rule.wait_days)
        may_change = measure is :dispatch
          and stretch_of(window.first, today) <= stretch <= stretch_of(window.last, today)
        expect may_change or after[index].margins[at] == margin
      }
    }
  }
}

// A proof whose condition no shop could meet would say nothing.
test "a shop where all went well meets the condition of the proof in come_true.stet" (seed: u64) {
  asked = ahead_question(seed)
  view = asked.ask()
  entered = gone_well(asked, view)
  claim every shown in view.reviews {
    come_true.all_went_well(entered, asked.today, view.paces, shown)
  }
}

// Makes a good event late, or takes some stars from a rating. Returns the points that were lost.
fn spoil(edit entered: Shop, measure: Measure, event: Event, at_most: Int) -> Int {
  if event.outcome is not (:on_time | :rated(_)) { return 0 }
  unanswered: List<Message> = [Message { received: event.date }]
  match event.source {
    :inquiry(id) => entered.records.inquiries[id] = unanswered
    :order(id) => {
      edit order = entered.records.orders.get(id) else panic("an event has its order")
      if event.outcome is :rated(stars) {
        lost = min(stars - 1, at_most)
        order.ratings = [Rating { given: event.date, stars: stars - lost }]
        return lost
      }

      if measure is :replies { order.messages = unanswered } else { order.shipped = none }
    }
  }

  1
}

// Loses just this many points, from any of the window's events.
fn after_losing(
  edit rng: random.Rng,
  take entered: Shop,
  found: Assessment,
  date: Date,
  points: Int,
) -> Shop {
  var counted = events.of_measure(entered.records, found.measure, entered.policy.reply_days, date)
    .filter(event => found.window.has(event.date))
  rng.shuffle(edit counted)

  var left = points
  for event in counted {
    if left > 0 { left -= spoil(edit entered, found.measure, event, left) }
  }

  expect left == 0
  entered
}

test "losing what's to spare keeps the target at the real review, and one more misses it" (
  seed: u64,
) {
  var rng = random.new(seed)
  for asked in many(5, ahead_question, seed) {
    view = asked.ask()
    entered = gone_well(asked, view)
    for shown in view.reviews {
      for at, margin in shown.margins {
        expect (margin.spare is not none) == (margin.assessment.grade is :meets_target)
        spare = margin.spare else continue
        for lost in [spare, spare + 1] {
          spoiled = after_losing(edit rng, entered, margin.assessment, shown.date, lost)
          grade = review.held_on(spoiled, shown.date).assessments[at].grade
          expect (grade is :meets_target) == (lost == spare)
        }
      }
    }
  }
}
