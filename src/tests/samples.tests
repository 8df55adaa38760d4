// Random shops, and random questions to ask about them.
import random
import time { Date }
import ../calendar
import ../lookahead { Lookahead, ReviewCount }
import ../outlook { Outlook }
import ../pace { ChosenPaces, MonthlyCount }
import ../policy { Policy, Rule }
import ../records { Message, Order, Rating }
import ../shop { Shop }
import ./fixtures { day, target_of }

pub fn plus(date: Date, days: Int) -> Date { date.plus_days(days) else panic("off the calendar") }

// Days 1 to 30 after today are the first stretch, days 31 to 60 the second, and so on.
pub fn stretch_of(date: Date, today: Date) -> Int { time.days_between(today, date).ceil_div(30) }

// A test gets too few seeds to meet a rare case, such as a closed window with open messages. So
// this makes `count` samples from one.
pub fn many<T: Owned>(
  count: Size,
  sample: fn(u64) -> T fails calendar.OffCalendar,
  seed: u64,
) -> List<T> {
  var rng = random.new(seed)
  List.filled_by(count, _ => sample(u64(rng.below(1 << 48))))
}

fn random_messages(edit rng: random.Rng, from: Date) -> List<Message> {
  List.filled_by(rng.below(3), _ => {
    received = plus(from, rng.below(3))
    Message {
      received,
      answered: if rng.below(8) == 0 { none } else { plus(received, rng.below(3)) },
    }
  })
}

fn random_order(edit rng: random.Rng) -> Order {
  placed = plus(day("2026-02-15"), rng.below(115))
  ending = rng.below(10)
  Order {
    placed,
    ship_by: plus(placed, 3 + rng.below(3)),
    extended_to: List.filled_by(rng.below(3), _ => plus(placed, rng.below(12))),
    shipped: if ending > 1 { plus(placed, rng.below(7)) } else { none },
    canceled: if ending == 1 { plus(placed, rng.below(12)) } else { none },
    messages: random_messages(edit rng, placed),
    ratings: List.filled_by(rng.below(3), _ => Rating {
      given: plus(placed, rng.below(12)),
      stars: min(1 + rng.below(12), 5),
    }),
  }
}

fn random_rule(edit rng: random.Rng, badges: [Str], probation: Str) -> Rule {
  widths: List<List<calendar.Months>> = [[2], [1, 3], [1, 2, 4]]
  minimum = 1 + rng.below(4)
  Rule {
    badge: target_of(badges[rng.below(badges.size)]),
    probation: target_of(probation),
    window_months: widths[rng.below(3)],
    widen_below: minimum + rng.below(8),
    minimum,
    wait_days: u32(rng.below(6)),
  }
}

// By this day, nothing in a random shop is open, and there's time to mend things for July's review.
pub const settled = day("2026-06-22")

pub fn random_shop(seed: u64) -> Shop {
  var rng = random.new(seed)
  terms = Policy {
    reviews: [day("2026-03-31"), day("2026-05-01")],
    reply_days: u32(rng.below(3)),
    dispatch: random_rule(edit rng, ["80%", "6/7", "100%"], "2/3"),
    replies: random_rule(edit rng, ["75%", "100%"], "50%"),
    ratings: random_rule(edit rng, ["4.5", "14/3", "5"], "4"),
  }

  var made = fixtures.shop_of(List.filled_by(rng.below(30), _ => random_order(edit rng)), terms)
  for id in 0..3 {
    made.records.inquiries["{id}"] = random_messages(edit rng, plus(day("2026-03-01"), id * 45))
  }

  made
}

// The arguments of one call of Outlook.of.
pub data Question { shop: Shop, today: Date, not_before: Date? }

pub fn Question.ask(self) -> Outlook { Outlook.of(@shop, @today, @not_before) }

// The dates may be days or months apart, and the last is often on a day that some months lack.
fn random_schedule(edit rng: random.Rng) -> List<Date> {
  var dates: List<Date> = [plus(day("2026-01-01"), rng.below(150))]
  for _ in 0..rng.below(4) { dates.push(plus(dates[dates.size - 1], 1 + rng.below(75))) }
  if rng.below(2) == 0 {
    last = dates[dates.size - 1]
    dates[dates.size - 1] = last.with_day(max(last.day, 28 + rng.below(4)))
  }

  dates
}

// Leaves many messages open, by allowing an answer up to three months and often taking that long.
fn slow_down_replies(edit rng: random.Rng, edit entered: Shop) {
  allowed = rng.below(90)
  entered.policy.reply_days = u32(allowed)
  for _, edit order in entered.records.orders {
    order.messages = order.messages.map(message => Message {
      ..message,
      answered: plus(message.received, allowed / 2 + rng.below(allowed + 2)),
    })
  }
}

// Adds a good spell that only a wide window has, and a rush of open orders that may shorten it.
fn add_rush(edit rng: random.Rng, edit entered: Shop, today: Date) {
  for at in 0..rng.below(20) {
    entered.records.orders["earlier {at}"] = fixtures.good_order(plus(today, -35 - rng.below(30)))
  }

  for at in 0..rng.below(8) {
    entered.records.orders["rush {at}"] = Order {
      placed: today,
      ship_by: plus(today, rng.below(15)),
      messages: [Message { received: today }],
    }
  }
}

// Has some buyers rate again, up to months later. Their ratings may be listed in any order.
fn change_ratings(edit rng: random.Rng, edit entered: Shop) {
  for _, edit order in entered.records.orders {
    for _ in 0..rng.below(3) {
      rating = Rating { given: plus(order.placed, rng.below(200)), stars: min(1 + rng.below(8), 5) }
      ratings = order.ratings + [rating]
      order = Order {
        ..order,
        ratings: if rng.below(2) == 0 { ratings } else { ratings.reversed() },
      }
    }
  }
}

// Varies what `random_shop` holds fixed: the schedule, the time for a reply, which rules and lines
// there are, and how long a buyer takes to change a rating.
pub fn random_question(seed: u64) -> Question {
  var entered = random_shop(seed), rng = random.new(~seed)
  entered.policy.reviews = random_schedule(edit rng)
  match rng.below(8) {
    0 => entered.policy.dispatch = none
    1 => entered.policy.replies = none
    2 => entered.policy.ratings = none
    3 => entered.policy.dispatch =
      entered.policy.dispatch.map(rule => Rule { ..rule, probation: none })
    else => {}
  }

  if rng.below(3) == 0 { slow_down_replies(edit rng, edit entered) }

  // Windows close in the days before a review, so half of the questions are asked then.
  var today = plus(day("2026-02-15"), rng.below(150))
  if rng.below(2) == 0 {
    today = plus(calendar.review_after(entered.policy.reviews, today), -rng.below(8))
  }

  not_before = if rng.below(2) == 0 { none } else { plus(today, rng.below(120) - 10) }
  if rng.below(3) == 0 { add_rush(edit rng, edit entered, today) }
  if rng.below(2) == 0 { change_ratings(edit rng, edit entered) }
  Question { shop: entered, today, not_before }
}

fn raise_the_stakes(edit rng: random.Rng, rule: Rule) -> Rule {
  minimum = 1 + rng.below(12)
  Rule {
    ..rule,
    probation: if rng.below(3) == 0 { rule.badge } else { rule.probation },
    widen_below: minimum + rng.below(25),
    minimum,
  }
}

// An order that's a mistake in every measure, if enough days have passed.
fn bad_order(date: Date) -> Order {
  Order {
    placed: date,
    ship_by: date,
    messages: [Message { received: date }],
    ratings: [Rating { given: date, stars: 2 }],
  }
}

// Makes warnings common, by stricter rules, recent mistakes and a good spell before them that a
// shorter window would drop.
pub fn risky_question(seed: u64) -> Question {
  var asked = random_question(seed), rng = random.new(seed ^ 1)
  edit terms = asked.shop.policy
  terms.dispatch = terms.dispatch.map(rule => raise_the_stakes(edit rng, rule))
  terms.replies = terms.replies.map(rule => raise_the_stakes(edit rng, rule))
  terms.ratings = terms.ratings.map(rule => raise_the_stakes(edit rng, rule))

  edit orders = asked.shop.records.orders
  if rng.below(2) == 0 { orders.retain((_, order) => order.placed >= asked.today) }
  for at in 0..rng.below(6) {
    orders["slip {at}"] = bad_order(plus(asked.today, -rng.below(12)))
  }

  for at in 0..rng.below(50) {
    orders["good spell {at}"] = fixtures.good_order(plus(asked.today, -25 - rng.below(50)))
  }

  asked
}

// The arguments of one call of Lookahead.of.
pub data AheadQuestion { shop: Shop, today: Date, count: ReviewCount, chosen: ChosenPaces }

pub fn AheadQuestion.ask(self) -> Lookahead { Lookahead.of(@shop, @today, @count, @chosen) }

fn random_pace(edit rng: random.Rng) -> MonthlyCount? {
  match rng.below(6) {
    0 => rng.below(4)
    1 => rng.below(45)
    else => none
  }
}

// Adds a few orders in hand to a random shop. Some have been shipped, and some are due months off.
pub fn ahead_question(seed: u64) -> AheadQuestion {
  var rng = random.new(seed ^ 2)
  var asked = if rng.below(2) == 0 { random_question(seed) } else { risky_question(seed) }
  today = asked.today
  for at in 0..rng.below(4) {
    asked.shop.records.orders["in hand {at}"] = Order {
      placed: today,
      ship_by: plus(today, rng.below(100)),
      shipped: if rng.below(2) == 0 { today } else { none },
    }
  }

  chosen = ChosenPaces {
    orders: random_pace(edit rng),
    conversations: random_pace(edit rng),
    ratings: random_pace(edit rng),
  }

  AheadQuestion { shop: asked.shop, today, count: 1 + rng.below(6), chosen }
}
