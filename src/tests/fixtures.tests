// Short ways to write the values that tests need.
import time { Date }
import ../outlook { Outlook }
import ../policy { Policy, Rule }
import ../records { Message, Order, Rating, Records, Stars }
import ../report
import ../shop { Shop }
import ../target { Target }

pub fn target_of(text: Str) -> Target { Target.read(text) else panic("not a target") }

pub fn day(text: Str) -> Date { Date.parse(text) else panic("not a date") }

pub fn unshipped(due: Str) -> Order { Order { placed: day("2026-01-01"), ship_by: day(due) } }

pub fn shipped(due: Str, on: Str) -> Order { Order { ..unshipped(due), shipped: day(on) } }

pub fn on_time(count: Size, due: Str) -> List<Order> { List.filled(count, shipped(due, due)) }

pub fn late(count: Size, due: Str) -> List<Order> { List.filled(count, unshipped(due)) }

pub fn rated(stars: Stars, on: Str) -> Order {
  Order { ..shipped(on, on), ratings: [Rating { given: day(on), stars }] }
}

// An order that earns the best in every measure, all on one date.
pub fn good_order(date: Date) -> Order {
  Order {
    placed: date,
    ship_by: date,
    shipped: date,
    messages: [Message { received: date, answered: date }],
    ratings: [Rating { given: date, stars: 5 }],
  }
}

// Looks at one month, or at three if that has fewer than ten events.
pub fn usual_rule() -> Rule {
  Rule {
    badge: target_of("90%"),
    probation: target_of("75%"),
    window_months: [1, 3],
    widen_below: 10,
    minimum: 4,
  }
}

// Reviews dispatch on the first of each month, from June 2026.
pub fn policy_of(take rule: Rule) -> Policy {
  Policy { reviews: [day("2026-06-01")], dispatch: rule }
}

// Each order's id is its position.
pub fn shop_of(orders: [Order], take terms: Policy = policy_of(usual_rule())) -> Shop {
  var entered = Records {}
  for at, order in orders { entered.orders["{at}"] = order }
  Shop { policy: terms, records: entered }
}

pub fn report_on(today: Str, entered: Shop) -> Text {
  report.render(Outlook.of(entered, day(today)))
}
