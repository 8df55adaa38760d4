// Reports that show which parcels and answers were late, what became of them, and when they drop
// out.
import ../../lookahead { Lookahead }
import ../../outlook { Outlook }
import ../../pace { ChosenPaces }
import ../../policy { Policy, Rule }
import ../../records { Message, Order }
import ../../report
import ../fixtures { day, on_time, policy_of, report_on, shipped, shop_of, target_of, unshipped }

test "only my standing says \"by that review\", of parcels and of answers" {
  rule = Rule { badge: target_of("90%"), window_months: [3] }
  orders = [shipped("2026-05-10", "2026-05-12"), shipped("2026-05-30", "2026-06-03")]
  var entered = shop_of(orders, Policy { ..policy_of(rule), replies: rule })
  entered.records.inquiries["not sent"] = [Message { received: day("2026-05-04") }]
  expect report_on("2026-06-20", entered).lines().filter(line => line.contains(" sent")) == [
    "    order 0, due 2026-05-10, sent 2026-05-12",
    "    order 1, due 2026-05-30, not sent by that review",
    "    inquiry not sent, due 2026-05-05, not sent by that review",
    "  Hurting: order 0, due 2026-05-10, sent 2026-05-12",
    "  Hurting: order 1, due 2026-05-30, sent 2026-06-03",
    "  Hurting: inquiry not sent, due 2026-05-05, not sent",
  ]
}

test "an order that was canceled late says so, once that has happened" {
  dispatch = Rule {
    badge: target_of("95%"),
    probation: target_of("80%"),
    window_months: [1, 3, 6],
    widen_below: 3,
  }

  terms = Policy { reviews: [day("2027-01-01")], dispatch }
  var entered = shop_of(on_time(2, "2026-12-05"), terms)
  entered.records.orders["cup"] = Order { ..unshipped("2026-12-10"), canceled: day("2026-12-12") }
  entered.records.orders["jug"] = Order { ..unshipped("2026-12-20"), canceled: day("2027-01-04") }
  entered.records.orders["mug"] = Order { ..unshipped("2026-12-28"), canceled: day("2027-01-09") }
  expect report_on("2027-01-08", entered) == """
    Standing on 2027-01-08: probation, by the review of 2027-01-01
      Dispatch: below the probation line
        order cup, due 2026-12-10, canceled 2026-12-12
        order jug, due 2026-12-20, not sent by that review
        order mug, due 2026-12-28, not sent by that review

    Review             Standing   Dispatch
    2027-01-01         probation  2/5 (40.0%)
    2027-02-01 so far  probation  2/5 (40.0%)*
    * The window was widened for low volume.

    Dispatch at the review of 2027-02-01
      Counts orders due from 2026-11-01 to 2027-01-31 (widened to 3 months)
      So far: 2/5 (40.0%), below the probation line (target 95%, probation below 80%)
      To avoid probation: 3 more on-time orders, due from 2027-01-01 to 2027-01-31
      To meet the target: 3 more on-time orders, due from 2027-01-01 to 2027-01-31
      Hurting: order cup, due 2026-12-10, canceled 2026-12-12
        Drops out on 2027-04-01, or 2027-02-01 if the window is shortened to 1 month, or 2027-07-01 if the window is widened to 6 months
      Hurting: order jug, due 2026-12-20, canceled 2027-01-04
        Drops out on 2027-04-01, or 2027-02-01 if the window is shortened to 1 month, or 2027-07-01 if the window is widened to 6 months
      Hurting: order mug, due 2026-12-28, not sent
        Drops out on 2027-04-01, or 2027-02-01 if the window is shortened to 1 month, or 2027-07-01 if the window is widened to 6 months

    """
}

test "under a widened forecast, a mistake leads with the wider window's drop-out date" {
  dispatch = Rule {
    badge: target_of("95%"),
    probation: target_of("80%"),
    window_months: [1, 12],
    widen_below: 20,
  }

  terms = Policy { reviews: [day("2027-01-01")], dispatch }
  var entered = shop_of(on_time(2, "2026-12-10"), terms)
  entered.records.orders["late1"] = shipped("2026-11-10", "2026-11-12")
  expect report_on("2027-01-08", entered) == """
    Standing on 2027-01-08: probation, by the review of 2027-01-01
      Dispatch: below the probation line
        order late1, due 2026-11-10, sent 2026-11-12

    Review             Standing   Dispatch
    2027-01-01         probation  2/3 (66.6%)*
    2027-02-01 so far  probation  2/3 (66.6%)*
    * The window was widened for low volume.

    Dispatch at the review of 2027-02-01
      Counts orders due from 2026-02-01 to 2027-01-31 (widened to 12 months)
      So far: 2/3 (66.6%), below the probation line (target 95%, probation below 80%)
      To avoid probation: 2 more on-time orders, due from 2026-02-01 to 2027-01-31
      To meet the target: 17 more on-time orders, due from 2026-02-01 to 2027-01-31
      Hurting: order late1, due 2026-11-10, sent 2026-11-12
        Drops out on 2027-12-01, or 2027-02-01 if the window is shortened to 1 month

    """
}

test "late and open answers are listed, and a conversation's later messages aren't" {
  replies = Rule { badge: target_of("80%"), probation: target_of("2/3"), window_months: [3] }
  var entered = shop_of([], Policy { reviews: [day("2027-01-01")], replies })
  entered.records.orders["mug"] = Order {
    ..shipped("2026-12-05", "2026-12-04"),
    messages: [
      Message { received: day("2026-12-20") },
      Message { received: day("2026-12-02"), answered: day("2026-12-03") },
    ],
  }

  entered.records.orders["cup"] = Order {
    ..unshipped("2026-12-15"),
    canceled: day("2026-12-12"),
    messages: [Message { received: day("2026-12-09") }],
  }

  entered.records.inquiries["mug"] = [
    Message { received: day("2026-12-29"), answered: day("2027-01-02") },
  ]
  entered.records.inquiries["vase"] = [Message { received: day("2027-01-08") }]
  today = day("2027-01-08")
  ahead = Lookahead.of(entered, today, 2, ChosenPaces { conversations: 4 })
  expect report.render(Outlook.of(entered, today), ahead) == """
    Standing on 2027-01-08: probation, by the review of 2027-01-01
      Replies: below the probation line
        order cup, due 2026-12-10, not sent by that review
        inquiry mug, due 2026-12-30, not sent by that review

    Review             Standing   Replies
    2027-01-01         probation  1/3 (33.3%)
    2027-02-01 so far  probation  1/3 (33.3%)

    Replies at the review of 2027-02-01
      Counts conversations begun from 2026-10-31 to 2027-01-30 (3 months)
      So far: 1/3 (33.3%), below the probation line (target 80%, probation below 2/3)
      To avoid probation: 3 more prompt answers, in conversations begun from 2026-10-31 to 2027-01-30
      To meet the target: 7 more prompt answers, in conversations begun from 2026-10-31 to 2027-01-30
      Hurting: order cup, due 2026-12-10, not sent
        Drops out on 2027-04-01
      Hurting: inquiry mug, due 2026-12-30, sent 2027-01-02
        Drops out on 2027-04-01
      Still open: inquiry vase, due 2027-01-09

    Looking ahead, if all goes well
      Pace: 4 conversations in 30 days
      2027-02-01: no badge
        Replies: 4/6 (66.6%) over 3 months, below target
      2027-03-01: badge
        Replies: 8/10 (80.0%) over 3 months, on target, 0 slips to spare
      Badge: 2027-03-01

    """
}

test "a parcel is late only if it misses its latest agreed date" {
  dispatch = Rule { badge: target_of("75%"), window_months: [1] }
  var entered = shop_of([], Policy { reviews: [day("2026-12-01")], dispatch })
  edit orders = entered.records.orders
  orders["mug"] = Order {
    ..shipped("2026-11-20", "2026-12-10"),
    extended_to: [day("2026-12-10"), day("2026-11-25")],
  }

  orders["jug"] = Order { ..shipped("2026-12-15", "2026-12-15"), extended_to: [day("2026-12-08")] }
  orders["cup"] = Order { ..unshipped("2026-12-15"), canceled: day("2026-12-15") }
  orders["vase"] = Order { ..shipped("2026-12-10", "2026-12-21"), extended_to: [day("2026-12-20")] }
  expect report_on("2027-01-01", entered) == """
    Standing on 2027-01-01: no badge, by the review of 2027-01-01
      Dispatch: below target
        order vase, due 2026-12-20, sent 2026-12-21

    Review             Standing  Dispatch
    2026-12-01         no badge  none
    2027-01-01         no badge  2/3 (66.6%)
    2027-02-01 so far  no badge  none

    Dispatch at the review of 2027-02-01
      Counts orders due from 2027-01-01 to 2027-01-31 (1 month)
      So far: none, too few to judge (target 75%, minimum 1)
      To meet the target: 1 more on-time order, due from 2027-01-01 to 2027-01-31
      Out by then: order vase, due 2026-12-20, sent 2026-12-21
        Drops out on 2027-02-01

    """
}
