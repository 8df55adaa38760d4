import ./mistakes { DropOut }
import ./policy { Policy, Rule }
import ./records { Message }
import ./tests/fixtures { day, late, on_time, policy_of, rated, shop_of, unshipped, usual_rule }

fn prospect_on(today: Str, entered: Shop) -> Prospect {
  Outlook.of(entered, day(today)).forecast.prospects[0]
}

test "a shop on probation is told what ends it, and what restores the badge" {
  prospect = prospect_on("2026-06-20", shop_of(on_time(7, "2026-06-10") + late(3, "2026-06-10")))
  expect prospect.to_avoid_probation == :good_orders(2, day("2026-06-01"), day("2026-06-30"))
  expect prospect.for_badge == :good_orders(20, day("2026-06-01"), day("2026-06-30"))
}

test "an order that's due before the review isn't forecast as late while there's time" {
  entered = shop_of(on_time(4, "2026-06-10") + [unshipped("2026-06-20")])
  in_time = prospect_on("2026-06-20", entered)
  expect in_time.for_badge is none and in_time.mistakes == []
  expect in_time.open.map(event => event.source) == [:order("4")]

  overdue = prospect_on("2026-06-21", entered)
  expect overdue.for_badge is some(:good_orders(5, _, _))
  expect overdue.open == [] and overdue.mistakes.size == 1
}

// With its three open orders June has ten, so July's review will look at June alone.
fn busy_june(good_in_april: Size) -> Shop {
  june = on_time(5, "2026-06-05") + late(2, "2026-06-05") + List.filled(3, unshipped("2026-06-25"))
  shop_of(on_time(good_in_april, "2026-04-10") + june)
}

test "the number allows for open orders that will shorten the window" {
  // Over three months, that's 17 of 19 and one short, or 18 of 20 and on target.
  prospect = prospect_on("2026-06-20", busy_june(each(12, 13)))
  expect prospect.for_badge == :good_orders(13, day("2026-06-01"), day("2026-06-30"))
}

test "an open order that will bring the count up to the minimum doesn't hide probation" {
  prospect = prospect_on("2026-06-20", shop_of(late(3, "2026-06-05") + [unshipped("2026-06-25")]))
  expect prospect.to_avoid_probation is some(:good_orders(9, _, _))
}

test "mistakes are listed from the last review's window on, with the dates that they drop out" {
  terms = policy_of(Rule { ..usual_rule(), wait_days: 15 })
  dates = ["2026-06-18", "2026-05-10", "2026-03-01", "2026-02-01"]
  mistakes = prospect_on("2026-06-20", shop_of(dates.map(unshipped), terms)).mistakes
  expect mistakes.map(mistake => mistake.effect) == [:too_old, :counted, :not_mature]
  expect mistakes[1].drop_outs == [
    DropOut { months: 3, review: day("2026-09-01") },
    DropOut { months: 1, review: day("2026-07-01") },
  ]
}

test "an old mistake is listed while a wider window can still bring it back" {
  terms =
    policy_of(Rule { ..usual_rule(), badge: fixtures.target_of("97%"), window_months: [1, 6] })
  orders = late(1, "2026-04-02") + on_time(10, "2026-05-05") + on_time(10, "2026-06-05")
  entered = shop_of(orders, terms)

  // June's review and July's leave it out, but a quiet July lets it cost the badge in August.
  expect review.replay(entered, day("2026-08-01")).map(held => held.standing)
    == [:badge, :badge, :no_badge]
  expect prospect_on("2026-06-20", entered).mistakes.map(mistake => mistake.drop_outs[1].review)
    == [day("2026-11-01")]
}

test "asking about a later review doesn't hide a mistake that the next one counts" {
  view = Outlook.of(shop_of(late(1, "2026-05-10")), day("2026-05-20"), day("2026-12-01"))
  expect view.forecast.prospects[0].mistakes.map(mistake => mistake.effect) == [:too_old]
}

test "when new ratings can't mature in time, a later review can be asked about" {
  ratings = Rule { badge: fixtures.target_of("4.5"), window_months: [3], wait_days: 10 }
  entered = shop_of([rated(3, "2026-06-05")], Policy { reviews: [day("2026-06-01")], ratings })
  expect prospect_on("2026-06-20", entered).for_badge is some(:good_orders(3, _, _))
  expect prospect_on("2026-06-21", entered).for_badge == :too_late(3)

  later = Outlook.of(entered, day("2026-06-21"), not_before: day(each("2026-07-02", "2026-08-01")))
  expect later.forecast.date == day("2026-08-01")
  expect later.forecast.prospects[0].for_badge is some(:good_orders(3, _, _))
}

test "there are warnings until the windows close" {
  ratings = Rule {
    badge: fixtures.target_of("4.5"),
    probation: fixtures.target_of("4.5"),
    window_months: [1, 3],
    widen_below: 2,
    wait_days: 10,
  }

  orders = List.filled(3, rated(5, "2026-05-01")) + [rated(3, "2026-06-20")]
  entered = shop_of(orders, Policy { reviews: [day("2026-07-01")], ratings })
  last_day = prospect_on("2026-06-20", entered)
  expect last_day.badge_warning?.count == 1 and last_day.probation_warning?.count == 1

  closed = prospect_on("2026-06-21", entered)
  expect closed.badge_warning is none and closed.probation_warning is none
}

test "a message that's still open can help after the window has closed" {
  replies = Rule { badge: fixtures.target_of("50%"), window_months: [1] }
  var entered = shop_of([], Policy { reviews: [day("2026-07-01")], replies })
  entered.records.inquiries["ignored"] = [Message { received: day("2026-06-10") }]
  entered.records.inquiries["today's"] = [Message { received: day("2026-06-30") }]
  expect prospect_on("2026-06-30", entered).for_badge == :too_late(1)

  entered.records.inquiries["yesterday's"] = [Message { received: day("2026-06-29") }]
  expect prospect_on("2026-06-30", entered).for_badge is some(:good_orders(1, _, _))
}

// Allows 45 days for an answer. July's windows go back from May 16, to April 17 or February 15.
fn slow_replies(unanswered: [Str]) -> Shop {
  replies = Rule { badge: fixtures.target_of("50%"), window_months: [1, 3], widen_below: 2 }
  var entered = shop_of([], Policy { reviews: [day("2026-07-01")], reply_days: 45, replies })
  for at, received in unanswered {
    entered.records.inquiries["{at}"] = [Message { received: day(received) }]
  }

  entered
}

test "so can one that's only in a wider window" {
  expect prospect_on("2026-05-20", slow_replies(["2026-03-20", "2026-04-10"])).for_badge
    == :good_orders(1, day("2026-02-15"), day("2026-05-16"))
}

test "it may take more old messages than it would have taken new ones" {
  overdue: List<Str> = ["2026-03-20", "2026-03-20", "2026-03-20"]
  two_open = slow_replies(overdue + ["2026-04-10", "2026-04-10"])
  expect prospect_on("2026-05-20", two_open).for_badge == :too_late(2)

  three_open = slow_replies(overdue + ["2026-04-10", "2026-04-10", "2026-04-10"])
  expect prospect_on("2026-05-20", three_open).for_badge
    == :good_orders(3, day("2026-02-15"), day("2026-05-16"))
}

test "an answer that would shorten the window and then miss the target doesn't help" {
  var entered = slow_replies(["2026-04-20", "2026-04-20", "2026-05-10"])
  entered.policy.replies = entered.policy.replies.map(rule => Rule { ..rule, widen_below: 3 })
  entered.records.inquiries["old"] = [
    Message { received: day("2026-03-01"), answered: day("2026-03-01") },
  ]
  expect prospect_on("2026-06-10", entered).for_badge == :too_late(2)
}

test "a perfect target is out of reach after a recent mistake" {
  terms = policy_of(Rule { ..usual_rule(), badge: fixtures.target_of("100%") })
  expect prospect_on("2026-06-20", shop_of(late(1, "2026-06-10"), terms)).for_badge == :out_of_reach
}

test "an order that's due on the calendar's last day is just open" {
  expect prospect_on("2026-06-20", shop_of([unshipped("9999-12-31")])).open.size == 1
}
