// Reports that show how a rating counts once its buyer has changed it.
import ../../lookahead { Lookahead }
import ../../outlook { Outlook }
import ../../pace { ChosenPaces }
import ../../policy { Policy, Rule }
import ../../records { Rating, Stars }
import ../../report
import ../../shop { Shop }
import ../fixtures { day, report_on, shipped, target_of }

fn three_months() -> Rule { Rule { badge: target_of("4.8"), window_months: [3] } }

fn Shop.rate(edit self, id: Str, stars: Stars, on: Str) {
  edit order = @records.orders.get_or_insert(id, shipped("2026-06-01", "2026-06-01"))
  order.ratings.push(Rating { given: day(on), stars })
}

// The bowl and the jug each got five stars in November.
fn pottery(first_review: Str, take ratings: Rule) -> Shop {
  var entered = Shop { policy: Policy { reviews: [day(first_review)], ratings } }
  entered.rate("bowl", 5, "2026-11-05")
  entered.rate("jug", 5, "2026-11-20")
  entered
}

test "two stars from August that are changed to five count in January" {
  var entered = pottery("2026-09-01", Rule { ..three_months(), minimum: 3 })
  entered.rate("mug", 2, "2026-08-10")
  entered.rate("mug", 5, "2026-12-10")
  expect report_on("2027-01-08", entered) == """
    Standing on 2027-01-08: badge, by the review of 2027-01-01

    Review             Standing  Ratings
    2026-09-01         no badge  2.00 from 1
    2026-10-01         no badge  2.00 from 1
    2026-11-01         no badge  2.00 from 1
    2026-12-01         no badge  5.00 from 2
    2027-01-01         badge     5.00 from 3
    2027-02-01 so far  badge     5.00 from 3

    Ratings at the review of 2027-02-01
      Counts ratings given from 2026-11-01 to 2027-01-31 (3 months)
      So far: 5.00 from 3, on target (target 4.8)

    """
}

test "an old five that's lowered hurts, but not before the day of the change" {
  var entered = pottery("2026-12-01", Rule { ..three_months(), probation: target_of("4") })
  entered.rate("vase", 5, "2026-08-10")
  entered.rate("vase", 1, "2026-12-10")
  expect report_on("2027-01-08", entered) == """
    Standing on 2027-01-08: probation, by the review of 2027-01-01
      Ratings: below the probation line
        order vase, 1 star, rated 2026-12-10

    Review             Standing   Ratings
    2026-12-01         badge      5.00 from 2
    2027-01-01         probation  3.66 from 3
    2027-02-01 so far  probation  3.66 from 3

    Ratings at the review of 2027-02-01
      Counts ratings given from 2026-11-01 to 2027-01-31 (3 months)
      So far: 3.66 from 3, below the probation line (target 4.8, probation below 4)
      To avoid probation: 1 more five-star rating, given from 2026-11-01 to 2027-01-31
      To meet the target: 17 more five-star ratings, given from 2026-11-01 to 2027-01-31
      Hurting: order vase, 1 star, rated 2026-12-10
        Drops out on 2027-04-01

    """

  expect report_on("2026-12-09", entered) == """
    Standing on 2026-12-09: badge, by the review of 2026-12-01

    Review             Standing  Ratings
    2026-12-01         badge     5.00 from 2
    2027-01-01 so far  badge     5.00 from 2

    Ratings at the review of 2027-01-01
      Counts ratings given from 2026-10-01 to 2026-12-31 (3 months)
      So far: 5.00 from 2, on target (target 4.8, probation below 4)

    """
}

test "while a changed rating matures, its order has none in the score" {
  var entered = pottery("2026-12-01", Rule { ..three_months(), wait_days: 3 })
  entered.rate("vase", 5, "2026-11-10")
  entered.rate("vase", 3, "2026-12-30")
  expect report_on("2026-12-31", entered) == """
    Standing on 2026-12-31: badge, by the review of 2026-12-01

    Review             Standing  Ratings
    2026-12-01         badge     5.00 from 3
    2027-01-01 so far  badge     5.00 from 2

    Ratings at the review of 2027-01-01
      Counts ratings given from 2026-09-28 to 2026-12-28 (3 months)
      So far: 5.00 from 2, on target (target 4.8)
      Not mature yet: order vase, 3 stars, rated 2026-12-30
        Drops out on 2027-05-01

    """
}

test "the same stars again are a fresh rating, which can shorten the window" {
  rule = Rule { ..three_months(), window_months: [3, 12], widen_below: 3 }
  var entered = pottery("2026-12-01", rule)
  entered.rate("cup", 3, "2026-07-10")
  entered.rate("plate", 5, "2026-07-20")
  entered.rate("plate", 5, "2026-12-15")
  expect report_on("2027-01-08", entered) == """
    Standing on 2027-01-08: badge, by the review of 2027-01-01

    Review             Standing  Ratings
    2026-12-01         no badge  4.50 from 4*
    2027-01-01         badge     5.00 from 3
    2027-02-01 so far  badge     5.00 from 3
    * The window was widened for low volume.

    Ratings at the review of 2027-02-01
      Counts ratings given from 2026-11-01 to 2027-01-31 (3 months)
      So far: 5.00 from 3, on target (target 4.8)
      Out by then: order cup, 3 stars, rated 2026-07-10
        Drops out on 2027-02-01, or 2027-08-01 if the window is widened to 12 months

    """
}

test "the pace and the reviews ahead go by the day of the change" {
  var entered = pottery("2026-12-01", Rule { ..three_months(), minimum: 2 })
  entered.records.orders.retain((id, _) => id != "jug")
  entered.rate("mug", 2, "2026-12-20")
  entered.rate("mug", 5, "2026-12-20")
  entered.rate("mug", 5, "2026-07-01")
  today = day("2027-01-08")
  expect report.render(Outlook.of(entered, today), Lookahead.of(entered, today, 3)) == """
    Standing on 2027-01-08: badge, by the review of 2027-01-01

    Review             Standing  Ratings
    2026-12-01         no badge  5.00 from 1
    2027-01-01         badge     5.00 from 2
    2027-02-01 so far  badge     5.00 from 2

    Ratings at the review of 2027-02-01
      Counts ratings given from 2026-11-01 to 2027-01-31 (3 months)
      So far: 5.00 from 2, on target (target 4.8)

    Looking ahead, if all goes well
      Pace: 2 ratings in 90 days
      2027-02-01: badge
        Ratings: 5.00 from 2 over 3 months, on target, 0 stars to spare
      2027-03-01: badge
        Ratings: 5.00 from 2 over 3 months, on target, 0 stars to spare
      2027-04-01: no badge
        Ratings: 5.00 from 1 over 3 months, too few to judge
      Badge: 2027-02-01 to 2027-03-01

    """
}

test "an order that has dropped out is a new mistake if it's rated low again" {
  var entered = pottery("2026-09-01", three_months())
  entered.rate("mug", 2, "2026-08-10")
  expect report_on("2026-08-10", entered).ends_with("Drops out on 2026-12-01\n")

  if each(false, true) { entered.rate("mug", 5, "2026-12-05") }
  (stars, written) = each((1, "1 star"), (2, "2 stars"), (3, "3 stars"), (4, "4 stars"))
  entered.rate("mug", stars, "2026-12-10")
  expect report_on("2027-01-08", entered)
    .ends_with("Hurting: order mug, {written}, rated 2026-12-10\n    Drops out on 2027-04-01\n")
}

test "a mistake that's rated low again matures afresh, and drops out by its new day" {
  var entered = pottery("2026-09-01", Rule { ..three_months(), wait_days: 3 })
  entered.rate("mug", 2, "2026-08-10")
  entered.rate("mug", 3, "2026-09-30")
  expect report_on("2026-10-15", entered) == """
    Standing on 2026-10-15: no badge, by the review of 2026-10-01
      Ratings: too few to judge

    Review             Standing  Ratings
    2026-09-01         no badge  2.00 from 1
    2026-10-01         no badge  none
    2026-11-01 so far  no badge  3.00 from 1

    Ratings at the review of 2026-11-01
      Counts ratings given from 2026-07-29 to 2026-10-28 (3 months)
      So far: 3.00 from 1, below target (target 4.8)
      To meet the target: 9 more five-star ratings, given from 2026-07-29 to 2026-10-28
      Hurting: order mug, 3 stars, rated 2026-09-30
        Drops out on 2027-02-01

    """
}

test "a low rating isn't listed if it's replaced that day" {
  var entered = pottery("2026-12-01", three_months())
  entered.rate("mug", 2, "2026-09-01")
  expect report_on("2026-09-01", entered).contains("Hurting: order mug")

  entered.rate("mug", 5, "2026-09-01")
  expect not report_on("2026-09-01", entered).contains("mug")
}

test "a low rating isn't listed if it's too old for every review" {
  // The first review looks back to September 1.
  var entered = pottery("2026-12-01", three_months())
  entered.rate("mug", 2, "2026-08-31")
  expect not report_on(each("2026-08-31", "2026-09-01"), entered).contains("mug")
}

test "four stars from August that become one star bring probation in January" {
  var entered = pottery("2026-09-01", Rule { ..three_months(), probation: target_of("4") })
  entered.records.orders.retain((id, _) => id != "jug")
  entered.rate("mug", 4, "2026-08-10")
  entered.rate("mug", 1, "2026-12-10")
  expect report_on("2027-01-08", entered) == """
    Standing on 2027-01-08: probation, by the review of 2027-01-01
      Ratings: below the probation line
        order mug, 1 star, rated 2026-12-10

    Review             Standing   Ratings
    2026-09-01         no badge   4.00 from 1
    2026-10-01         no badge   4.00 from 1
    2026-11-01         no badge   4.00 from 1
    2026-12-01         badge      5.00 from 1
    2027-01-01         probation  3.00 from 2
    2027-02-01 so far  probation  3.00 from 2

    Ratings at the review of 2027-02-01
      Counts ratings given from 2026-11-01 to 2027-01-31 (3 months)
      So far: 3.00 from 2, below the probation line (target 4.8, probation below 4)
      To avoid probation: 2 more five-star ratings, given from 2026-11-01 to 2027-01-31
      To meet the target: 18 more five-star ratings, given from 2026-11-01 to 2027-01-31
      Hurting: order mug, 1 star, rated 2026-12-10
        Drops out on 2027-04-01

    """
}

test "a low rating after a low one has its own drop-out date, even with a five between" {
  ratings = Rule { ..three_months(), probation: target_of("4"), minimum: 5 }
  var entered = Shop { policy: Policy { reviews: [day("2026-09-01")], ratings } }
  for number in 1..=4 { entered.rate("bowl{number}", 5, "2026-11-05") }
  entered.rate("mug", 2, "2026-08-10")
  entered.rate("mug", 4, "2026-12-10")
  entered.rate("jug", 2, "2026-08-10")
  entered.rate("jug", 5, "2026-08-11")
  entered.rate("jug", 1, "2027-01-05")
  today = day("2027-01-08")
  ahead = Lookahead.of(entered, today, 4, ChosenPaces { ratings: 3 })
  expect report.render(Outlook.of(entered, today), ahead) == """
    Standing on 2027-01-08: badge, by the review of 2027-01-01

    Review             Standing  Ratings
    2026-09-01         no badge  3.50 from 2
    2026-10-01         no badge  3.50 from 2
    2026-11-01         no badge  3.50 from 2
    2026-12-01         no badge  5.00 from 4
    2027-01-01         badge     4.80 from 5
    2027-02-01 so far  no badge  4.16 from 6

    Ratings at the review of 2027-02-01
      Counts ratings given from 2026-11-01 to 2027-01-31 (3 months)
      So far: 4.16 from 6, below target (target 4.8, probation below 4)
      To meet the target: 19 more five-star ratings, given from 2026-11-01 to 2027-01-31
      Hurting: order mug, 4 stars, rated 2026-12-10
        Drops out on 2027-04-01
      Hurting: order jug, 1 star, rated 2027-01-05
        Drops out on 2027-05-01

    Looking ahead, if all goes well
      Pace: 3 ratings in 30 days
      2027-02-01: no badge
        Ratings: 4.37 from 8 over 3 months, below target
      2027-03-01: no badge
        Ratings: 4.28 from 7 over 3 months, below target
      2027-04-01: no badge
        Ratings: 4.55 from 9 over 3 months, below target
      2027-05-01: badge
        Ratings: 5.00 from 9 over 3 months, on target, 1 star to spare
      Badge: 2027-05-01

    """
}
