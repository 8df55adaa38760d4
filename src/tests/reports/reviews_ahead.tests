// Reports that end with the section that looks ahead.
import ../../lookahead { Lookahead, ReviewCount }
import ../../outlook { Outlook }
import ../../pace { ChosenPaces }
import ../../policy { Policy, Rule }
import ../../records { Message, Order, Rating }
import ../../report
import ../../shop { Shop }
import ../fixtures { day, good_order, on_time, policy_of, shipped, shop_of, target_of, unshipped }
import ../samples { plus }

const potter: [u8] = embed "../../../examples/potter.json"

// The section follows a blank line, and the report before it is the same as without it.
fn section_on(
  today: Str,
  entered: Shop,
  count: ReviewCount,
  chosen: ChosenPaces = ChosenPaces {},
) -> Text {
  view = Outlook.of(entered, day(today))
  whole = report.render(view, Lookahead.of(entered, day(today), count, chosen))
  whole.strip_prefix(report.render(view) + "\n") else panic("the rest of the report has changed")
}

test "at her usual pace, the potter has the badge back in February" {
  expect section_on("2027-01-08", Shop.from_json(potter), 3) == """
    Looking ahead, if all goes well
      Pace: 28 orders in 72 days, 6 conversations in 72 days, 6 ratings in 72 days
      2027-02-01: badge
        Dispatch: 35/36 (97.2%) over 3 months, on target, 0 slips to spare
        Replies: 7/7 (100.0%) over 3 months, on target, 0 slips to spare
        Ratings: 4.85 from 7 over 3 months, on target, 0 stars to spare
      2027-03-01: badge
        Dispatch: 34/35 (97.1%) over 3 months, on target, 0 slips to spare
        Replies: 8/8 (100.0%) over 3 months, on target, 0 slips to spare
        Ratings: 4.85 from 7 over 3 months, on target, 0 stars to spare
      2027-04-01: badge
        Dispatch: 35/35 (100.0%) over 3 months, on target, 1 slip to spare
        Replies: 8/8 (100.0%) over 3 months, on target, 0 slips to spare
        Ratings: 5.00 from 6 over 3 months, on target, 1 star to spare
      Badge: 2027-02-01 to 2027-04-01

    """
}

test "at five orders a month, she has to wait for April" {
  expect section_on("2027-01-08", Shop.from_json(potter), 4, ChosenPaces { orders: 5 }) == """
    Looking ahead, if all goes well
      Pace: 5 orders in 30 days, 6 conversations in 72 days, 6 ratings in 72 days
      2027-02-01: no badge
        Dispatch: 30/31 (96.7%) over 3 months, below target
        Replies: 7/7 (100.0%) over 3 months, on target, 0 slips to spare
        Ratings: 4.85 from 7 over 3 months, on target, 0 stars to spare
      2027-03-01: no badge
        Dispatch: 23/24 (95.8%) over 3 months, below target
        Replies: 8/8 (100.0%) over 3 months, on target, 0 slips to spare
        Ratings: 4.85 from 7 over 3 months, on target, 0 stars to spare
      2027-04-01: badge
        Dispatch: 40/41 (97.5%) over 6 months, on target, 0 slips to spare
        Replies: 8/8 (100.0%) over 3 months, on target, 0 slips to spare
        Ratings: 5.00 from 6 over 3 months, on target, 1 star to spare
      2027-05-01: badge
        Dispatch: 45/46 (97.8%) over 6 months, on target, 0 slips to spare
        Replies: 8/8 (100.0%) over 3 months, on target, 0 slips to spare
        Ratings: 5.00 from 8 over 3 months, on target, 1 star to spare
      Badge: 2027-04-01 to 2027-05-01

    """
}

test "orders in hand are part of the pace" {
  spring = on_time(1, "2026-03-17") + on_time(1, "2026-03-18")
  recent = on_time(4, "2026-04-20") + on_time(3, "2026-05-20") + [
    unshipped("2026-06-10"),
    Order { ..unshipped("2026-06-12"), canceled: day("2026-06-11") },
    shipped("2026-06-20", "2026-06-14"),
    Order { ..unshipped("2026-06-12"), extended_to: [day("2026-08-10")] },
  ]

  terms = policy_of(Rule { badge: target_of("80%"), window_months: [2] })
  expect section_on("2026-06-15", shop_of(spring + recent, terms), 3) == """
    Looking ahead, if all goes well
      Pace: 9 orders in 90 days
      2026-07-01: badge
        Dispatch: 4/5 (80.0%) over 2 months, on target, 0 slips to spare
      2026-08-01: no badge
        Dispatch: 3/4 (75.0%) over 2 months, below target
      2026-09-01: badge
        Dispatch: 6/6 (100.0%) over 2 months, on target, 1 slip to spare
      Badge: 2026-07-01, 2026-09-01

    """
}

test "orders that are due next December leave this spring as it was" {
  dispatch = Rule {
    badge: target_of("95%"),
    probation: target_of("80%"),
    window_months: [1],
    minimum: 5,
  }

  usual = List.filled_by(30, at => good_order(plus(day("2026-10-13"), 3 * at)))
  december =
    List.filled(each(0, 30), Order { placed: day("2027-01-05"), ship_by: day("2027-12-10") })
  entered = shop_of(usual + december, Policy { reviews: [day("2027-01-01")], dispatch })
  expect section_on("2027-01-08", entered, 4) == """
    Looking ahead, if all goes well
      Pace: 30 orders in 88 days
      2027-02-01: badge
        Dispatch: 10/10 (100.0%) over 1 month, on target, 0 slips to spare
      2027-03-01: badge
        Dispatch: 10/10 (100.0%) over 1 month, on target, 0 slips to spare
      2027-04-01: badge
        Dispatch: 10/10 (100.0%) over 1 month, on target, 0 slips to spare
      2027-05-01: badge
        Dispatch: 11/11 (100.0%) over 1 month, on target, 0 slips to spare
      Badge: 2027-02-01 to 2027-05-01

    """
}

test "more orders in hand than a stretch of 30 days has new ones take none from the next" {
  dispatch = Rule { badge: target_of("95%"), probation: target_of("80%"), window_months: [1] }

  // These are due 30 and 31 days after today.
  in_hand = List.filled(4, unshipped("2027-02-07")) + [unshipped("2027-02-08")]
  terms = Policy { reviews: [day("2027-01-01")], dispatch }
  entered = shop_of(on_time(1, "2026-12-10") + in_hand, terms)
  expect section_on("2027-01-08", entered, 3, ChosenPaces { orders: 3 }) == """
    Looking ahead, if all goes well
      Pace: 3 orders in 30 days
      2027-02-01: no badge
        Dispatch: none over 1 month, too few to judge
      2027-03-01: badge
        Dispatch: 6/6 (100.0%) over 1 month, on target, 0 slips to spare
      2027-04-01: badge
        Dispatch: 3/3 (100.0%) over 1 month, on target, 0 slips to spare
      Badge: 2027-03-01 to 2027-04-01

    """
}

test "a spell of probation parts the reviews with the badge" {
  terms = policy_of(Rule {
    badge: target_of("90%"),
    probation: target_of("85%"),
    window_months: [2, 6],
    widen_below: 12,
    minimum: 5,
  })

  slips = List.filled(2, shipped("2026-06-10", "2026-06-12"))
  entered = shop_of(on_time(20, "2026-02-10") + on_time(2, "2026-06-05") + slips, terms)
  expect section_on("2026-06-15", entered, 4, ChosenPaces { orders: 6 }) == """
    Looking ahead, if all goes well
      Pace: 6 orders in 30 days
      2026-07-01: badge
        Dispatch: 25/27 (92.5%) over 6 months, on target, 0 slips to spare
      2026-08-01: probation
        Dispatch: 11/13 (84.6%) over 2 months, below the probation line
      2026-09-01: badge
        Dispatch: 12/12 (100.0%) over 2 months, on target, 1 slip to spare
      2026-10-01: badge
        Dispatch: 12/12 (100.0%) over 2 months, on target, 1 slip to spare
      Badge: 2026-07-01, 2026-09-01 to 2026-10-01

    """
}

test "at a pace of none, only the open orders count" {
  terms = policy_of(Rule { badge: target_of("90%"), window_months: [1], minimum: 3 })
  entered = shop_of(on_time(3, "2026-05-10") + [unshipped("2026-06-20")], terms)
  expect section_on("2026-06-01", entered, 2, ChosenPaces { orders: 0, ratings: 9 }) == """
    Looking ahead, if all goes well
      Pace: 0 orders in 30 days
      2026-07-01: no badge
        Dispatch: 1/1 (100.0%) over 1 month, too few to judge
      2026-08-01: no badge
        Dispatch: none over 1 month, too few to judge
      Badge: at none of these reviews

    """
}

test "new answers and ratings have to mature" {
  terms = Policy {
    reviews: [day("2026-06-30")],
    reply_days: 2,
    replies: Rule { badge: target_of("2/3"), window_months: [1] },
    ratings: Rule { badge: target_of("4.5"), window_months: [2], minimum: 2, wait_days: 5 },
  }

  order = Order {
    ..shipped("2026-06-05", "2026-06-05"),
    placed: day("2026-06-01"),
    messages: [Message { received: day("2026-06-02"), answered: day("2026-06-03") }],
    ratings: [Rating { given: day("2026-06-09"), stars: 3 }],
  }

  var entered = shop_of([order], terms)
  entered.records.inquiries["vase"] = [Message { received: day("2026-06-09") }]
  expect section_on("2026-06-10", entered, 2, ChosenPaces { ratings: 6 }) == """
    Looking ahead, if all goes well
      Pace: 2 conversations in 30 days, 6 ratings in 30 days
      2026-06-30: no badge
        Replies: 3/3 (100.0%) over 1 month, on target, 1 slip to spare
        Ratings: 4.33 from 3 over 2 months, below target
      2026-07-30: badge
        Replies: 2/2 (100.0%) over 1 month, on target, 0 slips to spare
        Ratings: 4.77 from 9 over 2 months, on target, 2 stars to spare
      Badge: 2026-07-30

    """
}

test "a huge pace is counted exactly, and written without commas" {
  dispatch = Rule { badge: target_of("97%"), window_months: [3] }
  entered = shop_of([], Policy { reviews: [day("2026-07-01")], dispatch })
  expect section_on("2026-06-15", entered, 2, ChosenPaces { orders: 1_000_000 }) == """
    Looking ahead, if all goes well
      Pace: 1000000 orders in 30 days
      2026-07-01: badge
        Dispatch: 500000/500000 (100.0%) over 3 months, on target, 15000 slips to spare
      2026-08-01: badge
        Dispatch: 1533333/1533333 (100.0%) over 3 months, on target, 45999 slips to spare
      Badge: 2026-07-01 to 2026-08-01

    """
}

test "a pace of one has no plural" {
  ones = ChosenPaces { orders: 1, conversations: 1, ratings: 1 }
  expect section_on("2027-01-08", Shop.from_json(potter), 1, ones).lines()[1]
    == "  Pace: 1 order in 30 days, 1 conversation in 30 days, 1 rating in 30 days"
}
