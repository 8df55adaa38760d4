import ./records { Message, Order }
import ./tests/fixtures { day, on_time, rated, shipped, shop_of, unshipped }

const today = day("2026-06-15")

fn pace_in(entered: Records, measure: Measure, chosen: ChosenPaces = ChosenPaces {}) -> Pace {
  pace_of(Shop { ..shop_of([]), records: entered }, measure, chosen, today)
}

fn placed_on(date: Str) -> Order { Order { placed: day(date), ship_by: day(date) } }

fn days_for(orders: [Order]) -> Int { pace_in(shop_of(orders).records, :dispatch).days }

test "the days count both the earliest order's and today, and are from 30 to 90" {
  expect days_for([]) == 30
  expect days_for([placed_on("2026-05-18")]) == 30
  expect days_for([placed_on("2026-05-17")]) == 30
  expect days_for([placed_on("2026-06-01"), placed_on("2026-05-16")]) == 31
  expect days_for([placed_on("2026-03-19")]) == 89
  expect days_for([placed_on("2026-03-18")]) == 90
  expect days_for([placed_on("0000-01-01")]) == 90
  expect days_for([placed_on("2026-12-01")]) == 30
}

test "a canceled order or any message can start the days" {
  expect days_for([Order { ..placed_on("2026-05-01"), canceled: day("2026-05-01") }]) == 46

  messages = [Message { received: day("2026-06-02") }, Message { received: day("2026-05-01") }]
  expect days_for([Order { ..placed_on("2026-07-01"), messages }]) == 46

  var entered = Records {}
  entered.inquiries["empty"] = []
  entered.inquiries["vase"] = messages
  expect pace_in(entered, :ratings) == Pace { measure: :ratings, count: 0, days: 46 }
}

test "good, bad and open events count, if they belong to those days" {
  too_old = on_time(1, "2026-03-17")
  counted = on_time(1, "2026-03-18") + [unshipped("2026-06-14"), unshipped("2026-06-15")]
  called_off = [Order { ..unshipped("2026-06-10"), canceled: day("2026-06-09") }]
  expect pace_in(shop_of(too_old + counted + called_off).records, :dispatch)
    == Pace { measure: :dispatch, count: 3, days: 90 }
}

test "an order is in hand if it's known, counts and is due after today" {
  in_hand = [
    unshipped("2026-06-16"),
    shipped("2026-06-20", "2026-06-14"),
    Order { ..unshipped("2026-06-01"), extended_to: [day("2027-06-01")] },
    Order { ..unshipped("2026-06-20"), canceled: day("2026-06-16") },
  ]
  others = [Order { ..unshipped("2026-06-20"), canceled: today }, placed_on("2026-06-16")]
  expect pace_in(shop_of(in_hand[..] + others).records, :dispatch)
    == Pace { measure: :dispatch, count: 0, days: 90, in_hand: Map.of_pairs([(1, 3), (12, 1)]) }
}

test "a chosen pace is for 30 days, and only for its own measure" {
  entered = shop_of([rated(4, "2026-06-01"), unshipped("2026-06-20")]).records
  chosen = ChosenPaces { orders: 0, conversations: 7 }
  expect Measure.all.map(measure => pace_in(entered, measure, chosen)) == [
    Pace { measure: :dispatch, count: 0, days: 30, in_hand: Map.of_pairs([(1, 1)]) },
    Pace { measure: :replies, count: 7, days: 30 },
    Pace { measure: :ratings, count: 1, days: 90 },
  ]
}

fn new_between(pace: Pace, first: Str, last: Str) -> i128 {
  pace.new_in(Window { months: 1, first: day(first), last: day(last) }, today)
}

test "new events come evenly, on days that are rounded up" {
  // These come 7.5, 15, 22.5 and 30 days after today.
  pace = Pace { measure: :dispatch, count: 4, days: 30 }
  expect new_between(pace, "2026-01-01", "2026-05-01") == 0
  expect new_between(pace, "2026-01-01", "2026-06-22") == 0
  expect new_between(pace, "2026-06-23", "2026-06-23") == 1
  expect new_between(pace, "2026-06-24", "2026-07-07") == 1
  expect new_between(pace, "2026-01-01", "2026-07-15") == 4
  expect new_between(Pace { ..pace, count: 0 }, "2026-01-01", "9999-12-31") == 0
}

test "orders in hand take the place of their stretch's first new ones" {
  pace = Pace { measure: :dispatch, count: 4, days: 30, in_hand: Map.of_pairs([(1, 2)]) }
  expect new_between(pace, "2026-01-01", "2026-07-07") == 0
  expect new_between(pace, "2026-07-08", "2026-07-15") == 2
}

test "a stretch loses at most its own new ones, even if it has none" {
  // These come 45, 90, 135 and 180 days after today, in stretches 2, 3, 5 and 6.
  in_hand: Map<Stretch, Size> = Map.of_pairs([(4, 9), (1, 9), (3, 9)])
  pace = Pace { measure: :dispatch, count: 2, days: 90, in_hand }
  expect new_between(pace, "2026-07-30", "2026-07-30") == 1
  expect new_between(pace, "2026-07-31", "2026-10-27") == 0
  expect new_between(pace, "2026-01-01", "2026-12-12") == 3
}
