// Tries the whole library on random shops: against a plain model, and by taking its advice.
import random
import time { Date }
import ./events { Measure, Source }
import ./fixtures { day, goal }
import ./outlook { Need, Outlook }
import ./policy { Policy, Rule }
import ./records { Message, Order, Rating }
import ./review { Assessment, Grade, Standing }
import ./shop { Shop }
import ./calendar
import ./target

// By this day, nothing in a random shop is open, and there's time to mend things for July's review.
const settled = day("2026-06-22")
const july = day("2026-07-01")

fn plus(date: Date, days: Int) -> Date { date.plus_days(days) else panic("off the calendar") }

fn random_messages(edit rng: random.Rng, from: Date) -> List<Message> {
  List.filled_by(rng.below(3), _ => {
    received = plus(from, rng.below(3))
    Message {
      received,
      answered: if rng.below(8) == 0 { none } else { plus(received, rng.below(3)) },
    }
  })
}

fn random_order(edit rng: random.Rng) -> Order {
  placed = plus(day("2026-02-15"), rng.below(115))
  ending = rng.below(10)
  Order {
    placed,
    ship_by: plus(placed, 3 + rng.below(3)),
    extended_to: List.filled_by(rng.below(3), _ => plus(placed, rng.below(12))),
    shipped: if ending > 1 { plus(placed, rng.below(7)) } else { none },
    canceled: if ending == 1 { plus(placed, rng.below(12)) } else { none },
    messages: random_messages(edit rng, placed),
    ratings: List.filled_by(rng.below(3), _ => Rating {
      given: plus(placed, rng.below(12)),
      stars: min(1 + rng.below(12), 5),
    }),
  }
}

fn random_rule(edit rng: random.Rng, badges: [Str], probation: Str) -> Rule {
  widths: List<List<calendar.Months>> = [[2], [1, 3], [1, 2, 4]]
  minimum = 1 + rng.below(4)
  Rule {
    badge: goal(badges[rng.below(badges.size)]),
    probation: goal(probation),
    window_months: widths[rng.below(3)],
    widen_below: minimum + rng.below(8),
    minimum,
    wait_days: u32(rng.below(6)),
  }
}

fn random_shop(seed: u64) -> Shop {
  var rng = random.new(seed)
  terms = Policy {
    reviews: [day("2026-03-31"), day("2026-05-01")],
    reply_days: u32(rng.below(3)),
    dispatch: random_rule(edit rng, ["80%", "6/7", "100%"], "2/3"),
    replies: random_rule(edit rng, ["75%", "100%"], "50%"),
    ratings: random_rule(edit rng, ["4.5", "14/3", "5"], "4"),
  }

  var made = fixtures.shop_of(List.filled_by(rng.below(30), _ => random_order(edit rng)), terms)
  for id in 0..3 {
    made.records.inquiries["{id}"] = random_messages(edit rng, plus(day("2026-03-01"), id * 45))
  }

  made
}

data Result { source: Source, date: Date, points: Int }

fn model_reply(source: Source, messages: [Message], allowed: Int, as_of: Date) -> Result? {
  date = (try messages.min_by(message => message.received)).received
  due = plus(date, allowed)
  if messages.any(message => message.answered is some(on) and on <= due and on <= as_of) {
    return Result { source, date, points: 1 }
  }

  if due < as_of { Result { source, date, points: 0 } } else { none }
}

fn model_dispatch(source: Source, order: Order, as_of: Date) -> Result? {
  date = try (order.extended_to + [order.ship_by]).max()
  if order.canceled is some(on) and on <= date { return none }
  if order.shipped is some(on) and on <= date and on <= as_of {
    return Result { source, date, points: 1 }
  }

  if date < as_of { Result { source, date, points: 0 } } else { none }
}

fn model_rating(source: Source, order: Order, as_of: Date) -> Result? {
  var found: Result? = none
  for date in order.placed.through(as_of) {
    for rating in order.ratings.filter(rating => rating.given == date) {
      found = Result { source, date: found?.date else date, points: rating.stars }
    }
  }

  found
}

// Returns what a review on `date` counts in a window of this length.
fn model_count(
  entered: Shop,
  found: Assessment,
  date: Date,
  as_of: Date,
  months: Int,
) -> List<Result> {
  allowed = Int(entered.policy.reply_days)
  var wait = Int(found.rule.wait_days)
  var results = entered.records.orders.filter_map((id, order) => match found.measure {
    :dispatch => model_dispatch(:order(id), order, as_of)
    :replies => model_reply(:order(id), order.messages, allowed, as_of)
    :ratings => model_rating(:order(id), order, as_of)
  })

  if found.measure is :replies {
    wait += allowed
    results += entered.records.inquiries.filter_map(
      (id, messages) => model_reply(:inquiry(id), messages, allowed, as_of)
    )
  }

  start = date.plus_months(-months) else panic("off the calendar")
  results.filter(one => start <= plus(one.date, wait) and plus(one.date, wait) < date)
}

fn is_below(results: [Result], line: target.Target) -> Bool {
  results.sum(one => one.points * line.denominator - line.numerator) < 0
}

fn check_review(entered: Shop, date: Date, as_of: Date, standing: Standing, all: [Assessment]) {
  terms = entered.policy
  expect all.map(found => some(found.rule)) == [terms.dispatch, terms.replies, terms.ratings]

  var expected = Standing.badge
  for found in all {
    rule = found.rule
    var counted = List<Result>(), months_used = 0
    for months in rule.window_months {
      counted = model_count(entered, found, date, as_of, months)
      months_used = months
      if counted.size >= rule.widen_below { break }
    }

    expect found.window.months == months_used
    expect found.tally.count == counted.size
      and found.tally.points == counted.sum(one => one.points)
    expect found.hurting.map(event => event.source)
      == counted.filter(one => is_below([one], rule.badge)).map(one => one.source)

    is_judged = counted.size >= rule.minimum
    if is_judged and rule.probation is some(line) and is_below(counted, line) {
      expected = :probation
    }

    if expected is :badge and (not is_judged or is_below(counted, rule.badge)) {
      expected = :no_badge
    }
  }

  expect standing == expected
}

test "every review and forecast matches a plain model" (seed: u64, days: u8) {
  entered = random_shop(seed)
  today = plus(day("2026-04-15"), days)
  view = Outlook.of(entered, today)
  for held in view.history {
    check_review(entered, held.date, held.date, held.standing, held.assessments)
  }

  coming = view.forecast
  check_review(
    entered,
    coming.date,
    today,
    coming.standing,
    coming.prospects.map(prospect => prospect.assessment),
  )
}

fn good_order(date: Date) -> Order {
  Order {
    placed: date,
    ship_by: date,
    shipped: date,
    messages: [Message { received: date, answered: date }],
    ratings: [Rating { given: date, stars: 5 }],
  }
}

// Enters good orders one at a time, until July's review gives the measure one of the wanted grades.
// No random shop needs 200, unless its target is out of reach.
fn orders_it_took(take entered: Shop, measure: Measure, wanted: [Grade]) -> i128? {
  for count in 0..200 {
    held = review.hold(july, review.gather(entered, july, july))
    if wanted.has(held.assessments[Int(measure)].grade) { return count }
    entered.records.orders["good {count}"] = good_order(settled)
  }

  none
}

fn orders_stated(need: Need?) -> i128? {
  match need else return 0 {
    :good_orders(count, _, _) => count
    :too_late(_) => panic("there's still time")
    :out_of_reach => none
  }
}

test "the stated number of good orders is the first that works" (seed: u64, measure: Measure) {
  entered = random_shop(seed)
  prospect = Outlook.of(entered, settled).forecast.prospects[Int(measure)]
  expect orders_stated(prospect.for_badge) == orders_it_took(entered, measure, [:meets_target])
  expect orders_stated(prospect.to_avoid_probation)
    == orders_it_took(entered, measure, [:meets_target, :below_target, :too_few])
}

test "a mistake drops out on the stated date" (seed: u64, measure: Measure) {
  entered = random_shop(seed)
  later = review.replay(entered, day("2026-12-01")).filter(held => held.date > settled)
  for mistake in Outlook.of(entered, settled).forecast.prospects[Int(measure)].mistakes {
    for held in later {
      found = held.assessments[Int(measure)]
      stated = mistake.drop_outs.first_where(drop_out => drop_out.months == found.window.months)
        else panic("every window has a date")
      expect found.hurting.has(mistake.event) == (held.date < stated.review)
    }
  }
}
