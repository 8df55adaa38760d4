// Reports that show which parcels and answers were late, what became of them, and when they drop
// out.
import ../../policy { Policy, Rule }
import ../../records { Message, Order }
import ../fixtures { day, on_time, policy_of, report_on, shipped, shop_of, target_of, unshipped }

test "only my standing says \"by that review\", of parcels and of answers" {
  rule = Rule { badge: target_of("90%"), window_months: [3] }
  orders = [shipped("2026-05-10", "2026-05-12"), shipped("2026-05-30", "2026-06-03")]
  var entered = shop_of(orders, Policy { ..policy_of(rule), replies: rule })
  entered.records.inquiries["not sent"] = [Message { received: day("2026-05-04") }]
  expect report_on("2026-06-20", entered).lines().filter(line => line.contains(" sent")) == [
    "    order 0, due 2026-05-10, sent 2026-05-12",
    "    order 1, due 2026-05-30, not sent by that review",
    "    inquiry not sent, due 2026-05-05, not sent by that review",
    "  Hurting: order 0, due 2026-05-10, sent 2026-05-12",
    "  Hurting: order 1, due 2026-05-30, sent 2026-06-03",
    "  Hurting: inquiry not sent, due 2026-05-05, not sent",
  ]
}

test "an order that was canceled late says so, once that has happened" {
  dispatch = Rule {
    badge: target_of("95%"),
    probation: target_of("80%"),
    window_months: [1, 3, 6],
    widen_below: 3,
  }

  terms = Policy { reviews: [day("2027-01-01")], dispatch }
  var entered = shop_of(on_time(2, "2026-12-05"), terms)
  entered.records.orders["cup"] = Order { ..unshipped("2026-12-10"), canceled: day("2026-12-12") }
  entered.records.orders["jug"] = Order { ..unshipped("2026-12-20"), canceled: day("2027-01-04") }
  entered.records.orders["mug"] = Order { ..unshipped("2026-12-28"), canceled: day("2027-01-09") }
  expect report_on("2027-01-08", entered) == """
    Standing on 2027-01-08: probation, by the review of 2027-01-01
      Dispatch: below the probation line
        order cup, due 2026-12-10, canceled 2026-12-12
        order jug, due 2026-12-20, not sent by that review
        order mug, due 2026-12-28, not sent by that review

    Review             Standing   Dispatch
    2027-01-01         probation  2/5 (40.0%)
    2027-02-01 so far  probation  2/5 (40.0%)*
    * The window was widened for low volume.

    Dispatch at the review of 2027-02-01
      Counts orders due from 2026-11-01 to 2027-01-31 (widened to 3 months)
      So far: 2/5 (40.0%), below the probation line (target 95%, probation below 80%)
      To avoid probation: 3 more on-time orders, due from 2027-01-01 to 2027-01-31
      To meet the target: 3 more on-time orders, due from 2027-01-01 to 2027-01-31
      Hurting: order cup, due 2026-12-10, canceled 2026-12-12
        Drops out on 2027-04-01, or 2027-02-01 if the window is shortened to 1 month, or 2027-07-01 if the window is widened to 6 months
      Hurting: order jug, due 2026-12-20, canceled 2027-01-04
        Drops out on 2027-04-01, or 2027-02-01 if the window is shortened to 1 month, or 2027-07-01 if the window is widened to 6 months
      Hurting: order mug, due 2026-12-28, not sent
        Drops out on 2027-04-01, or 2027-02-01 if the window is shortened to 1 month, or 2027-07-01 if the window is widened to 6 months

    """
}

test "under a widened forecast, a mistake leads with the wider window's drop-out date" {
  dispatch = Rule {
    badge: target_of("95%"),
    probation: target_of("80%"),
    window_months: [1, 12],
    widen_below: 20,
  }

  terms = Policy { reviews: [day("2027-01-01")], dispatch }
  var entered = shop_of(on_time(2, "2026-12-10"), terms)
  entered.records.orders["late1"] = shipped("2026-11-10", "2026-11-12")
  expect report_on("2027-01-08", entered) == """
    Standing on 2027-01-08: probation, by the review of 2027-01-01
      Dispatch: below the probation line
        order late1, due 2026-11-10, sent 2026-11-12

    Review             Standing   Dispatch
    2027-01-01         probation  2/3 (66.6%)*
    2027-02-01 so far  probation  2/3 (66.6%)*
    * The window was widened for low volume.

    Dispatch at the review of 2027-02-01
      Counts orders due from 2026-02-01 to 2027-01-31 (widened to 12 months)
      So far: 2/3 (66.6%), below the probation line (target 95%, probation below 80%)
      To avoid probation: 2 more on-time orders, due from 2026-02-01 to 2027-01-31
      To meet the target: 17 more on-time orders, due from 2026-02-01 to 2027-01-31
      Hurting: order late1, due 2026-11-10, sent 2026-11-12
        Drops out on 2027-12-01, or 2027-02-01 if the window is shortened to 1 month

    """
}
