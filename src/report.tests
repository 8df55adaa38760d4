import time { Date }
import ./policy { Policy, Rule }
import ./records { Message, Order }
import ./shop { Shop }
import ./tests/fixtures {
  day, late, on_time, policy_of, rated, report_on, shipped, shop_of, target_of, unshipped,
  usual_rule,
}
import ./tests/samples

test "a shop on probation" {
  entered = shop_of(late(2, "2026-05-10") + on_time(3, "2026-05-10") + [unshipped("2026-06-25")])
  expect report_on("2026-06-20", entered) == """
    Standing on 2026-06-20: probation, by the review of 2026-06-01
      Dispatch: below the probation line
        order 0, due 2026-05-10, not sent by that review
        order 1, due 2026-05-10, not sent by that review

    Review             Standing   Dispatch
    2026-06-01         probation  3/5 (60.0%)*
    2026-07-01 so far  probation  3/5 (60.0%)*
    * The window was widened for low volume.

    Dispatch at the review of 2026-07-01
      Counts orders due from 2026-04-01 to 2026-06-30 (widened to 3 months)
      So far: 3/5 (60.0%), below the probation line (target 90%, probation below 75%)
      To avoid probation: 3 more on-time orders, due from 2026-04-01 to 2026-06-30
      To meet the target: 10 more on-time orders, due from 2026-06-01 to 2026-06-30
      Hurting: order 0, due 2026-05-10, not sent
        Drops out on 2026-09-01, or 2026-07-01 if the window is shortened to 1 month
      Hurting: order 1, due 2026-05-10, not sent
        Drops out on 2026-09-01, or 2026-07-01 if the window is shortened to 1 month
      Still open: order 5, due 2026-06-25

    """
}

test "a shop with no orders and no reviews" {
  text = report_on("2026-05-20", shop_of([]))
  expect text.starts_with("Standing on 2026-05-20: not reviewed yet\n")
  expect text.contains("none, too few to judge (target 90%, probation below 75%, minimum 4)")
}

test "my standing names a measure that has too few events to judge" {
  expect report_on("2026-06-20", shop_of(on_time(1, "2026-05-10"))).starts_with(
    "Standing on 2026-06-20: no badge, by the review of 2026-06-01\n  Dispatch: too few to judge\n\n"
  )
}

test "only my standing says \"by that review\", of parcels and of answers" {
  rule = Rule { badge: target_of("90%"), window_months: [3] }
  orders = [shipped("2026-05-10", "2026-05-12"), shipped("2026-05-30", "2026-06-03")]
  var entered = shop_of(orders, Policy { ..policy_of(rule), replies: rule })
  entered.records.inquiries["not sent"] = [Message { received: day("2026-05-04") }]
  expect report_on("2026-06-20", entered).lines().filter(line => line.contains(" sent")) == [
    "    order 0, due 2026-05-10, sent 2026-05-12",
    "    order 1, due 2026-05-30, not sent by that review",
    "    inquiry not sent, due 2026-05-05, not sent by that review",
    "  Hurting: order 0, due 2026-05-10, sent 2026-05-12",
    "  Hurting: order 1, due 2026-05-30, sent 2026-06-03",
    "  Hurting: inquiry not sent, due 2026-05-05, not sent",
  ]
}

test "an order that was canceled late says so, once that has happened" {
  dispatch = Rule {
    badge: target_of("95%"),
    probation: target_of("80%"),
    window_months: [1, 3, 6],
    widen_below: 3,
  }

  terms = Policy { reviews: [day("2027-01-01")], dispatch }
  var entered = shop_of(on_time(2, "2026-12-05"), terms)
  entered.records.orders["cup"] = Order { ..unshipped("2026-12-10"), canceled: day("2026-12-12") }
  entered.records.orders["jug"] = Order { ..unshipped("2026-12-20"), canceled: day("2027-01-04") }
  entered.records.orders["mug"] = Order { ..unshipped("2026-12-28"), canceled: day("2027-01-09") }
  expect report_on("2027-01-08", entered) == """
    Standing on 2027-01-08: probation, by the review of 2027-01-01
      Dispatch: below the probation line
        order cup, due 2026-12-10, canceled 2026-12-12
        order jug, due 2026-12-20, not sent by that review
        order mug, due 2026-12-28, not sent by that review

    Review             Standing   Dispatch
    2027-01-01         probation  2/5 (40.0%)
    2027-02-01 so far  probation  2/5 (40.0%)*
    * The window was widened for low volume.

    Dispatch at the review of 2027-02-01
      Counts orders due from 2026-11-01 to 2027-01-31 (widened to 3 months)
      So far: 2/5 (40.0%), below the probation line (target 95%, probation below 80%)
      To avoid probation: 3 more on-time orders, due from 2027-01-01 to 2027-01-31
      To meet the target: 3 more on-time orders, due from 2027-01-01 to 2027-01-31
      Hurting: order cup, due 2026-12-10, canceled 2026-12-12
        Drops out on 2027-04-01, or 2027-02-01 if the window is shortened to 1 month, or 2027-07-01 if the window is widened to 6 months
      Hurting: order jug, due 2026-12-20, canceled 2027-01-04
        Drops out on 2027-04-01, or 2027-02-01 if the window is shortened to 1 month, or 2027-07-01 if the window is widened to 6 months
      Hurting: order mug, due 2026-12-28, not sent
        Drops out on 2027-04-01, or 2027-02-01 if the window is shortened to 1 month, or 2027-07-01 if the window is widened to 6 months

    """
}

test "a * has its footnote, whether it's only in the forecast or only in the history" {
  (may, june) = each((10, 1), (1, 10))
  text = report_on("2026-06-20", shop_of(on_time(may, "2026-05-10") + on_time(june, "2026-06-10")))
  expect text.count("%)*\n") == 1
  expect text.contains("\n* The window was widened for low volume.\n")
}

test "under a widened forecast, a mistake leads with the wider window's drop-out date" {
  dispatch = Rule {
    badge: target_of("95%"),
    probation: target_of("80%"),
    window_months: [1, 12],
    widen_below: 20,
  }

  terms = Policy { reviews: [day("2027-01-01")], dispatch }
  var entered = shop_of(on_time(2, "2026-12-10"), terms)
  entered.records.orders["late1"] = shipped("2026-11-10", "2026-11-12")
  expect report_on("2027-01-08", entered) == """
    Standing on 2027-01-08: probation, by the review of 2027-01-01
      Dispatch: below the probation line
        order late1, due 2026-11-10, sent 2026-11-12

    Review             Standing   Dispatch
    2027-01-01         probation  2/3 (66.6%)*
    2027-02-01 so far  probation  2/3 (66.6%)*
    * The window was widened for low volume.

    Dispatch at the review of 2027-02-01
      Counts orders due from 2026-02-01 to 2027-01-31 (widened to 12 months)
      So far: 2/3 (66.6%), below the probation line (target 95%, probation below 80%)
      To avoid probation: 2 more on-time orders, due from 2026-02-01 to 2027-01-31
      To meet the target: 17 more on-time orders, due from 2026-02-01 to 2027-01-31
      Hurting: order late1, due 2026-11-10, sent 2026-11-12
        Drops out on 2027-12-01, or 2027-02-01 if the window is shortened to 1 month

    """
}

test "a near miss isn't rounded up to the target" {
  orders = on_time(1808, "2026-05-10") + late(201, "2026-05-10")
  expect report_on("2026-05-20", shop_of(orders)).contains("1808/2009 (89.9%), below target")
}

test "ratings that can't be mended in time" {
  ratings = Rule { badge: target_of("4.8"), window_months: [3], wait_days: 14 }
  orders = List.filled(2, rated(5, "2026-05-01")) + [rated(4, "2026-05-01"), rated(1, "2026-05-19")]
  text = report_on("2026-05-20", shop_of(orders, Policy { reviews: [day("2026-06-01")], ratings }))
  expect text.contains("So far: 4.66 from 3, below target (target 4.8)\n")
  expect text.contains("2 more five-star ratings, but it's too late for this review\n")
  expect text.contains(
    "Not mature yet: order 3, 1 star, rated 2026-05-19\n    Drops out on 2026-10-01\n"
  )
}

test "ratings and replies that can still be mended" {
  replies = Rule { badge: target_of("2/3"), window_months: [1] }
  ratings = Rule { badge: target_of("4.5"), window_months: [3], wait_days: 3 }
  terms = Policy { reviews: [day("2026-06-01")], replies, ratings }
  var entered = shop_of([rated(4, "2026-05-10")], terms)
  entered.records.inquiries["vase"] = [
    Message { received: day("2026-05-04"), answered: day("2026-05-06") },
  ]
  expect report_on("2026-05-20", entered) == """
    Standing on 2026-05-20: not reviewed yet

    Review             Standing  Replies     Ratings
    2026-06-01 so far  no badge  0/1 (0.0%)  4.00 from 1

    Replies at the review of 2026-06-01
      Counts conversations begun from 2026-04-30 to 2026-05-30 (1 month)
      So far: 0/1 (0.0%), below target (target 2/3)
      To meet the target: 2 more prompt answers, in conversations begun from 2026-04-30 to 2026-05-30
      Hurting: inquiry vase, due 2026-05-05, sent 2026-05-06
        Drops out on 2026-07-01

    Ratings at the review of 2026-06-01
      Counts ratings given from 2026-02-26 to 2026-05-28 (3 months)
      So far: 4.00 from 1, below target (target 4.5)
      To meet the target: 1 more five-star rating, given from 2026-02-26 to 2026-05-28
      Hurting: order 0, 4 stars, rated 2026-05-10
        Drops out on 2026-09-01

    """
}

fn expect_need(section: Str, label: Str, need: Need?) {
  line = section.lines().first_where(line => line.starts_with("  {label}: "))
  expect (line is none) == (need is none)
  text = line else return
  match need else return {
    :good_orders(count, first, last) => {
      expect text.contains(": {count} more ") and text.ends_with(" from {first} to {last}")
    }
    :too_late(count) => {
      expect text.contains(": {count} more ") and text.contains("too late")
    }
    :out_of_reach => { expect text.contains(": no number of ") }
  }
}

fn expect_warning(section: Str, missed: Str, warning: Warning?) {
  line = section.lines().first_where(line => line.contains(", {missed}; "))
  expect (line is none) == (warning is none)
  text = line else return
  Warning { count, open, safe_from, .. } = warning else return
  expect text.starts_with("  Take care: {count} new ")
  expect text.contains(", besides {open} still open, ") == (open > 0)
  expect text.contains(safe_from.map(from => "; {from} or more ") else "; no larger number ")
}

test "every standing, number and drop-out date reaches its place in the report" (seed: u64) {
  view = each(samples.random_question(seed), samples.risky_question(seed)).ask()
  sections = render(view).split_text("\n\n").list()
  expect sections.size == 2 + view.forecast.prospects.size
  if view.history.last() is some(latest) {
    expect sections[0].contains(
      ": {standing_text(latest.standing)}, by the review of {latest.date}"
    )
  }

  for at, held in view.history {
    row = sections[1].lines()[1 + at].strip_prefix("{held.date}") else ""
    expect row.trim().starts_with(standing_text(held.standing))
  }

  for at, prospect in view.forecast.prospects {
    section = sections[2 + at]
    expect section.starts_with(
      "{title(prospect.assessment.measure)} at the review of {view.forecast.date}"
    )
    expect_need(section, "To meet the target", prospect.for_badge)
    expect_need(section, "To avoid probation", prospect.to_avoid_probation)
    expect_warning(section, "below the probation line", prospect.probation_warning)
    expect_warning(section, "below target", prospect.badge_warning)

    drop_outs = section.lines().filter(line => line.starts_with("    Drops out on "))
    expect drop_outs.size == prospect.mistakes.size
    for index, mistake in prospect.mistakes {
      dates = drop_outs[index].words().filter_map(word => Date.parse(word.trim_suffix(",")))
      expect dates == mistake.drop_outs.map(drop_out => drop_out.review)
    }
  }
}

test "the first drop-out date is after the forecast unless the mistake is out by then" (seed: u64) {
  view = each(samples.random_question(seed), samples.risky_question(seed)).ask()
  lines = render(view).lines()
  for at, line in lines {
    dates = line.strip_prefix("    Drops out on ") else continue
    is_out = day(dates.cut(',').0) <= view.forecast.date
    expect is_out == lines[at - 1].starts_with("  Out by then: ")
  }
}

// What the records say had become of a late order by this day.
fn late_text(entered: Shop, event: Event, as_of: Date, unsent: Str) -> Text {
  :order(id) = event.source else panic("a parcel has an order")
  order = entered.records.orders.get(id) else panic("an event has its order")
  var ending: Text = unsent
  if order.shipped is some(on) and on <= as_of { ending = "sent {on}" }
  if order.canceled is some(on) and on <= as_of { ending = "canceled {on}" }
  "order {id}, due {event.date}, {ending}"
}

test "each late order is shown as the records had it, at the review or today" (seed: u64) {
  for asked in samples.many(10, samples.random_question, seed) {
    if asked.shop.policy.dispatch is none { continue }
    view = asked.ask()
    sections = render(view).split_text("\n\n").list()
    if view.history.last() is some(latest) and latest.assessments[0].grade is not :meets_target {
      for at, event in latest.assessments[0].hurting {
        expect sections[0].lines()[2 + at].trim()
          == late_text(asked.shop, event, latest.date, "not sent by that review")
      }
    }

    for Mistake { event, effect, .. } in view.forecast.prospects[0].mistakes {
      expected = late_text(asked.shop, event, asked.today, "not sent")
      expect sections[2].contains("  {effect_text(effect)}: {expected}\n")
    }
  }
}

test "a target that's out of reach" {
  terms = policy_of(Rule { ..usual_rule(), badge: target_of("100%") })
  expect report_on("2026-05-20", shop_of(late(1, "2026-05-10"), terms))
    .contains("no number of on-time orders would do it at this review")
}

test "an id can't add a line or control the terminal" {
  expect source_text(:inquiry("a\n\u{1b}b")) == "inquiry a\u{fffd}\u{fffd}b"
}
