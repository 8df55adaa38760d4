// Reports that show how many good orders are needed, or that none would do.
import ../../policy { Policy, Rule }
import ../../records { Message }
import ../fixtures { day, late, policy_of, rated, report_on, shop_of, target_of, usual_rule }

test "ratings and replies that can still be mended" {
  replies = Rule { badge: target_of("2/3"), window_months: [1] }
  ratings = Rule { badge: target_of("4.5"), window_months: [3], wait_days: 3 }
  terms = Policy { reviews: [day("2026-06-01")], replies, ratings }
  var entered = shop_of([rated(4, "2026-05-10")], terms)
  entered.records.inquiries["vase"] = [
    Message { received: day("2026-05-04"), answered: day("2026-05-06") },
  ]
  expect report_on("2026-05-20", entered) == """
    Standing on 2026-05-20: not reviewed yet

    Review             Standing  Replies     Ratings
    2026-06-01 so far  no badge  0/1 (0.0%)  4.00 from 1

    Replies at the review of 2026-06-01
      Counts conversations begun from 2026-04-30 to 2026-05-30 (1 month)
      So far: 0/1 (0.0%), below target (target 2/3)
      To meet the target: 2 more prompt answers, in conversations begun from 2026-04-30 to 2026-05-30
      Hurting: inquiry vase, due 2026-05-05, sent 2026-05-06
        Drops out on 2026-07-01

    Ratings at the review of 2026-06-01
      Counts ratings given from 2026-02-26 to 2026-05-28 (3 months)
      So far: 4.00 from 1, below target (target 4.5)
      To meet the target: 1 more five-star rating, given from 2026-02-26 to 2026-05-28
      Hurting: order 0, 4 stars, rated 2026-05-10
        Drops out on 2026-09-01

    """
}

test "ratings that can't be mended in time" {
  ratings = Rule { badge: target_of("4.8"), window_months: [3], wait_days: 14 }
  orders = List.filled(2, rated(5, "2026-05-01")) + [rated(4, "2026-05-01"), rated(1, "2026-05-19")]
  text = report_on("2026-05-20", shop_of(orders, Policy { reviews: [day("2026-06-01")], ratings }))
  expect text.contains("So far: 4.66 from 3, below target (target 4.8)\n")
  expect text.contains("2 more five-star ratings, but it's too late for this review\n")
  expect text.contains(
    "Not mature yet: order 3, 1 star, rated 2026-05-19\n    Drops out on 2026-10-01\n"
  )
}

test "a target that's out of reach" {
  terms = policy_of(Rule { ..usual_rule(), badge: target_of("100%") })
  expect report_on("2026-05-20", shop_of(late(1, "2026-05-10"), terms))
    .contains("no number of on-time orders would do it at this review")
}

test "once the windows have closed, it's too late for both lines" {
  ratings = Rule {
    badge: target_of("4.8"),
    probation: target_of("4"),
    window_months: [3],
    wait_days: 14,
  }

  var entered = shop_of([], Policy { reviews: [day("2027-01-01")], ratings })
  entered.records.orders["bowl"] = rated(5, "2026-11-20")
  entered.records.orders["mug"] = rated(2, "2027-01-17")
  entered.records.orders["jug"] = rated(5, "2027-01-18")
  expect report_on("2027-01-18", entered) == """
    Standing on 2027-01-18: badge, by the review of 2027-01-01

    Review             Standing   Ratings
    2027-01-01         badge      5.00 from 1
    2027-02-01 so far  probation  3.50 from 2

    Ratings at the review of 2027-02-01
      Counts ratings given from 2026-10-18 to 2027-01-17 (3 months)
      So far: 3.50 from 2, below the probation line (target 4.8, probation below 4)
      To avoid probation: 1 more five-star rating, but it's too late for this review
      To meet the target: 13 more five-star ratings, but it's too late for this review
      Hurting: order mug, 2 stars, rated 2027-01-17
        Drops out on 2027-05-01

    """
}

test "an answer that's still open can help after the windows have closed" {
  replies = Rule { badge: target_of("50%"), window_months: [1] }
  var entered = shop_of([], Policy { reviews: [day("2027-02-01")], reply_days: 2, replies })
  entered.records.inquiries["bowl"] = [Message { received: day("2027-01-10") }]
  entered.records.inquiries["jug"] = [Message { received: day("2027-01-29") }]
  entered.records.inquiries["vase"] = [Message { received: day("2027-01-30") }]
  expect report_on("2027-01-30", entered) == """
    Standing on 2027-01-30: not reviewed yet

    Review             Standing  Replies
    2027-02-01 so far  no badge  0/1 (0.0%)

    Replies at the review of 2027-02-01
      Counts conversations begun from 2026-12-30 to 2027-01-29 (1 month)
      So far: 0/1 (0.0%), below target (target 50%)
      To meet the target: 1 more prompt answer, in conversations begun from 2026-12-30 to 2027-01-29
      Hurting: inquiry bowl, due 2027-01-12, not sent
        Drops out on 2027-03-01
      Still open: inquiry jug, due 2027-01-31
      Still open: inquiry vase, due 2027-02-01

    """
}
