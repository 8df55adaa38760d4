import ./fixtures { day, goal, late, on_time, policy_of, rated, shop_of, unshipped, usual_rule }
import ./policy { Policy, Rule }
import ./shop { Shop }

fn report_on(today: Str, entered: Shop) -> Text { render(Outlook.of(entered, day(today))) }

test "a shop on probation" {
  entered = shop_of(late(2, "2026-05-10") + on_time(3, "2026-05-10") + [unshipped("2026-06-25")])
  expect report_on("2026-06-20", entered) == """
    Standing on 2026-06-20: probation, by the review of 2026-06-01
      Dispatch: below the probation line
        order 0, due 2026-05-10, not sent
        order 1, due 2026-05-10, not sent

    Review             Standing   Dispatch
    2026-06-01         probation  3/5 (60.0%)*
    2026-07-01 so far  probation  3/5 (60.0%)*
    * The window was widened for low volume.

    Dispatch at the review of 2026-07-01
      Counts orders due from 2026-04-01 to 2026-06-30 (widened to 3 months)
      So far: 3/5 (60.0%), below the probation line (target 90%, probation below 75%)
      To avoid probation: 3 more on-time orders, due from 2026-06-01 to 2026-06-30
      To meet the target: 10 more on-time orders, due from 2026-06-01 to 2026-06-30
      Hurting: order 0, due 2026-05-10, not sent
        Drops out on 2026-07-01, or 2026-09-01 if the window is widened to 3 months
      Hurting: order 1, due 2026-05-10, not sent
        Drops out on 2026-07-01, or 2026-09-01 if the window is widened to 3 months
      Still open: order 5, due 2026-06-25

    """
}

test "a shop with no orders and no reviews" {
  text = report_on("2026-05-20", shop_of([]))
  expect text.starts_with("Standing on 2026-05-20: not reviewed yet\n")
  expect text.contains("none, too few to judge (target 90%, probation below 75%, minimum 4)")
}

test "a near miss isn't rounded up to the target" {
  orders = on_time(1808, "2026-05-10") + late(201, "2026-05-10")
  expect report_on("2026-05-20", shop_of(orders)).contains("1808/2009 (89.9%), below target")
}

test "ratings that can't be mended in time" {
  ratings = Rule { badge: goal("4.8"), window_months: [3], wait_days: 14 }
  orders = List.filled(2, rated(5, "2026-05-01")) + [rated(4, "2026-05-01"), rated(1, "2026-05-19")]
  text = report_on("2026-05-20", shop_of(orders, Policy { reviews: [day("2026-06-01")], ratings }))
  expect text.contains("So far: 4.66 from 3, below target (target 4.8)\n")
  expect text.contains("2 more five-star ratings, but it's too late for this review\n")
  expect text.contains(
    "Not mature yet: order 3, 1 star, first rated 2026-05-19\n    Drops out on 2026-10-01\n"
  )
}

test "a target that's out of reach" {
  terms = policy_of(Rule { ..usual_rule(), badge: goal("100%") })
  expect report_on("2026-05-20", shop_of(late(1, "2026-05-10"), terms))
    .contains("no number of on-time orders would do it at this review")
}

test "an id can't add a line or control the terminal" {
  expect source_text(:inquiry("a\n\u{1b}b")) == "inquiry a\u{fffd}\u{fffd}b"
}
