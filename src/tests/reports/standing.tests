// Reports that show today's standing, and the table of reviews and scores.
import ../../policy { Policy, Rule }
import ../fixtures { day, late, on_time, report_on, shipped, shop_of, target_of, unshipped }

test "a shop on probation" {
  entered = shop_of(late(2, "2026-05-10") + on_time(3, "2026-05-10") + [unshipped("2026-06-25")])
  expect report_on("2026-06-20", entered) == """
    Standing on 2026-06-20: probation, by the review of 2026-06-01
      Dispatch: below the probation line
        order 0, due 2026-05-10, not sent by that review
        order 1, due 2026-05-10, not sent by that review

    Review             Standing   Dispatch
    2026-06-01         probation  3/5 (60.0%)*
    2026-07-01 so far  probation  3/5 (60.0%)*
    * The window was widened for low volume.

    Dispatch at the review of 2026-07-01
      Counts orders due from 2026-04-01 to 2026-06-30 (widened to 3 months)
      So far: 3/5 (60.0%), below the probation line (target 90%, probation below 75%)
      To avoid probation: 3 more on-time orders, due from 2026-04-01 to 2026-06-30
      To meet the target: 10 more on-time orders, due from 2026-06-01 to 2026-06-30
      Hurting: order 0, due 2026-05-10, not sent
        Drops out on 2026-09-01, or 2026-07-01 if the window is shortened to 1 month
      Hurting: order 1, due 2026-05-10, not sent
        Drops out on 2026-09-01, or 2026-07-01 if the window is shortened to 1 month
      Still open: order 5, due 2026-06-25

    """
}

test "a shop with no orders and no reviews" {
  text = report_on("2026-05-20", shop_of([]))
  expect text.starts_with("Standing on 2026-05-20: not reviewed yet\n")
  expect text.contains("none, too few to judge (target 90%, probation below 75%, minimum 4)")
}

test "my standing names a measure that has too few events to judge" {
  expect report_on("2026-06-20", shop_of(on_time(1, "2026-05-10"))).starts_with(
    "Standing on 2026-06-20: no badge, by the review of 2026-06-01\n  Dispatch: too few to judge\n\n"
  )
}

test "a * has its footnote, whether it's only in the forecast or only in the history" {
  (may, june) = each((10, 1), (1, 10))
  text = report_on("2026-06-20", shop_of(on_time(may, "2026-05-10") + on_time(june, "2026-06-10")))
  expect text.count("%)*\n") == 1
  expect text.contains("\n* The window was widened for low volume.\n")
}

test "a near miss isn't rounded up to the target" {
  orders = on_time(1808, "2026-05-10") + late(201, "2026-05-10")
  expect report_on("2026-05-20", shop_of(orders)).contains("1808/2009 (89.9%), below target")
}

test "a target that's missed by a hair is missed, and a score on the probation line is safe" {
  dispatch = Rule {
    badge: target_of("0.666666666666666667"),
    probation: target_of("2/3"),
    window_months: [3],
  }

  var entered = shop_of(on_time(2, "2026-12-10"), Policy { reviews: [day("2027-01-01")], dispatch })
  entered.records.orders["late1"] = shipped("2026-12-10", "2026-12-11")
  expect report_on("2027-01-08", entered) == """
    Standing on 2027-01-08: no badge, by the review of 2027-01-01
      Dispatch: below target
        order late1, due 2026-12-10, sent 2026-12-11

    Review             Standing  Dispatch
    2027-01-01         no badge  2/3 (66.6%)
    2027-02-01 so far  no badge  2/3 (66.6%)

    Dispatch at the review of 2027-02-01
      Counts orders due from 2026-11-01 to 2027-01-31 (3 months)
      So far: 2/3 (66.6%), below target (target 0.666666666666666667, probation below 2/3)
      To meet the target: 1 more on-time order, due from 2026-11-01 to 2027-01-31
      Hurting: order late1, due 2026-12-10, sent 2026-12-11
        Drops out on 2027-04-01

    """
}
