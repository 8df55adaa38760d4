// Reports that warn of how more good orders could hurt.
import ../../policy { Policy, Rule }
import ../../records { Message }
import ../../shop { Shop }
import ../fixtures {
  day, on_time, policy_of, rated, report_on, shipped, shop_of, target_of, unshipped,
}

fn from_july(take dispatch: Rule) -> Policy { Policy { reviews: [day("2026-07-01")], dispatch } }

// June has five good orders and two late ones, and would stand alone with ten.
fn quiet_june(good_in_april: Size, probation: Str?) -> Shop {
  rule = Rule {
    badge: target_of("90%"),
    probation: probation.map(target_of),
    window_months: [1, 3],
    widen_below: 10,
  }

  orders = on_time(good_in_april, "2026-04-10") + on_time(5, "2026-06-05")
  var entered = shop_of(orders, from_july(rule))
  for id in ["late1", "late2"] {
    entered.records.orders[id] = shipped("2026-06-08", "2026-06-09")
  }

  entered
}

test "one more order would restore the badge, but three would lose it" {
  entered = quiet_june(12, none)
  expect report_on("2026-06-15", entered) == """
    Standing on 2026-06-15: not reviewed yet

    Review             Standing  Dispatch
    2026-07-01 so far  no badge  17/19 (89.4%)*
    * The window was widened for low volume.

    Dispatch at the review of 2026-07-01
      Counts orders due from 2026-04-01 to 2026-06-30 (widened to 3 months)
      So far: 17/19 (89.4%), below target (target 90%)
      To meet the target: 1 more on-time order, due from 2026-04-01 to 2026-06-30
      Take care: 3 new on-time orders would give 8/10 (80.0%) over 1 month, below target; 13 or more would meet it
      Hurting: order late1, due 2026-06-08, sent 2026-06-09
        Drops out on 2026-10-01, or 2026-08-01 if the window is shortened to 1 month
      Hurting: order late2, due 2026-06-08, sent 2026-06-09
        Drops out on 2026-10-01, or 2026-08-01 if the window is shortened to 1 month

    """
}

test "a shop that's on target is warned of probation, and then of the target" {
  var entered = quiet_june(13, "85%")
  entered.records.orders["o1"] = unshipped("2026-06-20")
  expect report_on("2026-06-15", entered) == """
    Standing on 2026-06-15: not reviewed yet

    Review             Standing  Dispatch
    2026-07-01 so far  badge     18/20 (90.0%)*
    * The window was widened for low volume.

    Dispatch at the review of 2026-07-01
      Counts orders due from 2026-04-01 to 2026-06-30 (widened to 3 months)
      So far: 18/20 (90.0%), on target (target 90%, probation below 85%)
      Take care: 2 new on-time orders, besides 1 still open, would give 8/10 (80.0%) over 1 month, below the probation line; 6 or more would avoid it
      Take care: 2 new on-time orders, besides 1 still open, would give 8/10 (80.0%) over 1 month, below target; 12 or more would meet it
      Hurting: order late1, due 2026-06-08, sent 2026-06-09
        Drops out on 2026-10-01, or 2026-08-01 if the window is shortened to 1 month
      Hurting: order late2, due 2026-06-08, sent 2026-06-09
        Drops out on 2026-10-01, or 2026-08-01 if the window is shortened to 1 month
      Still open: order o1, due 2026-06-20

    """
}

test "good orders alone can turn too few to judge into probation" {
  rule = Rule {
    badge: target_of("90%"),
    probation: target_of("85%"),
    window_months: [3],
    minimum: 5,
  }

  var entered = shop_of([], policy_of(rule))
  entered.records.orders["late1"] = shipped("2026-05-30", "2026-06-03")
  expect report_on("2026-06-15", entered) == """
    Standing on 2026-06-15: no badge, by the review of 2026-06-01
      Dispatch: too few to judge
        order late1, due 2026-05-30, not sent by that review

    Review             Standing  Dispatch
    2026-06-01         no badge  0/1 (0.0%)
    2026-07-01 so far  no badge  0/1 (0.0%)

    Dispatch at the review of 2026-07-01
      Counts orders due from 2026-04-01 to 2026-06-30 (3 months)
      So far: 0/1 (0.0%), too few to judge (target 90%, probation below 85%, minimum 5)
      To meet the target: 9 more on-time orders, due from 2026-04-01 to 2026-06-30
      Take care: 4 new on-time orders would give 4/5 (80.0%) over 3 months, below the probation line; 6 or more would avoid it
      Hurting: order late1, due 2026-05-30, sent 2026-06-03
        Drops out on 2026-09-01

    """
}

test "under a perfect probation line, no larger number avoids it" {
  rule = Rule {
    badge: target_of("100%"),
    probation: target_of("100%"),
    window_months: [3],
    minimum: 2,
  }

  var entered = shop_of([], from_july(rule))
  entered.records.orders["late1"] = unshipped("2026-06-08")
  expect report_on("2026-06-15", entered) == """
    Standing on 2026-06-15: not reviewed yet

    Review             Standing  Dispatch
    2026-07-01 so far  no badge  0/1 (0.0%)

    Dispatch at the review of 2026-07-01
      Counts orders due from 2026-04-01 to 2026-06-30 (3 months)
      So far: 0/1 (0.0%), too few to judge (target 100%, probation below 100%, minimum 2)
      To meet the target: no number of on-time orders would do it at this review
      Take care: 1 new on-time order would give 1/2 (50.0%) over 3 months, below the probation line; no larger number would avoid it
      Hurting: order late1, due 2026-06-08, not sent
        Drops out on 2026-10-01

    """
}

test "five-star ratings can cost the target, until the windows close" {
  ratings = Rule { badge: target_of("4.8"), window_months: [1, 3], widen_below: 4, wait_days: 3 }
  terms = Policy { reviews: [day("2026-07-01")], ratings }
  var entered = shop_of(List.filled(9, rated(5, "2026-04-10")), terms)
  entered.records.orders["b1"] = rated(3, "2026-06-05")
  expect report_on("2026-06-27", entered) == """
    Standing on 2026-06-27: not reviewed yet

    Review             Standing  Ratings
    2026-07-01 so far  badge     4.80 from 10*
    * The window was widened for low volume.

    Ratings at the review of 2026-07-01
      Counts ratings given from 2026-03-29 to 2026-06-27 (widened to 3 months)
      So far: 4.80 from 10, on target (target 4.8)
      Take care: 3 new five-star ratings would give 4.50 from 4 over 1 month, below target; 9 or more would meet it
      Hurting: order b1, 3 stars, rated 2026-06-05
        Drops out on 2026-10-01, or 2026-08-01 if the window is shortened to 1 month

    """

  expect report_on("2026-06-28", entered) == """
    Standing on 2026-06-28: not reviewed yet

    Review             Standing  Ratings
    2026-07-01 so far  badge     4.80 from 10*
    * The window was widened for low volume.

    Ratings at the review of 2026-07-01
      Counts ratings given from 2026-03-29 to 2026-06-27 (widened to 3 months)
      So far: 4.80 from 10, on target (target 4.8)
      Hurting: order b1, 3 stars, rated 2026-06-05
        Drops out on 2026-10-01, or 2026-08-01 if the window is shortened to 1 month

    """
}

test "the window that fails can be a middle one" {
  rule = Rule { badge: target_of("75%"), window_months: [1, 2, 3], widen_below: 6 }
  var entered = shop_of(on_time(8, "2026-04-10") + on_time(2, "2026-05-10"), from_july(rule))
  entered.records.orders["mlate1"] = shipped("2026-05-11", "2026-05-12")
  entered.records.orders["late1"] = shipped("2026-06-08", "2026-06-09")
  expect report_on("2026-06-15", entered) == """
    Standing on 2026-06-15: not reviewed yet

    Review             Standing  Dispatch
    2026-07-01 so far  badge     10/12 (83.3%)*
    * The window was widened for low volume.

    Dispatch at the review of 2026-07-01
      Counts orders due from 2026-04-01 to 2026-06-30 (widened to 3 months)
      So far: 10/12 (83.3%), on target (target 75%)
      Take care: 2 new on-time orders would give 4/6 (66.6%) over 2 months, below target; 4 or more would meet it
      Hurting: order mlate1, due 2026-05-11, sent 2026-05-12
        Drops out on 2026-09-01, or 2026-07-01 if the window is shortened to 1 month, or 2026-08-01 if the window is shortened to 2 months
      Hurting: order late1, due 2026-06-08, sent 2026-06-09
        Drops out on 2026-10-01, or 2026-08-01 if the window is shortened to 1 month, or 2026-09-01 if the window is shortened to 2 months

    """
}

test "replies have their own noun, and the warning comes after both numbers" {
  replies = Rule {
    badge: target_of("75%"),
    probation: target_of("2/3"),
    window_months: [1, 3],
    widen_below: 4,
  }

  var entered = shop_of([], Policy { reviews: [day("2026-07-01")], replies })
  prompt = Message { received: day("2026-04-10"), answered: day("2026-04-10") }
  for id in ["a", "b", "c"] { entered.records.inquiries[id] = [prompt] }
  for id in ["d", "e"] {
    entered.records.inquiries[id] = [Message { received: day("2026-06-02") }]
  }

  entered.records.inquiries["f"] = [Message { received: day("2026-06-15") }]
  expect report_on("2026-06-15", entered).contains("""
      To avoid probation: 1 more prompt answer, in conversations begun from 2026-03-31 to 2026-06-29
      To meet the target: 6 more prompt answers, in conversations begun from 2026-05-31 to 2026-06-29
      Take care: 1 new prompt answer, besides 1 still open, would give 2/4 (50.0%) over 1 month, below the probation line; 3 or more would avoid it
      Hurting: inquiry d
    """)
}
