import ./policy { Rule }
import ./records { Order }
import ./tests/fixtures { day, late, on_time, policy_of, shop_of, usual_rule }

fn needed_in_june(orders: [Order], badge: Str) -> i128? {
  rule = Rule { ..usual_rule(), badge: fixtures.target_of(badge) }
  june = day("2026-06-01")
  evidence = review.gather(shop_of(orders, policy_of(rule)), june, june)
  goal = Goal { line: rule.badge, minimum: rule.minimum }
  good_needed(evidence[0].candidates, rule.widen_below, goal, 1, true)?.count
}

test "one late parcel in twelve takes eight good ones to reach 95%" {
  orders = on_time(11, "2026-05-10") + late(1, "2026-05-10")
  expect needed_in_june(orders, "95%") == 8
  expect needed_in_june(orders, "11/12") == 0
}

test "a new shop needs enough orders to be judged" {
  expect needed_in_june(on_time(1, "2026-05-10"), "95%") == 3
}

test "enough orders to keep the window short leave old mistakes behind" {
  orders = late(5, "2026-04-10") + on_time(7, "2026-05-10")
  expect needed_in_june(orders, each("95%", "100%")) == 3
}

test "the orders that would mend a wide window can shorten it, so that it takes more" {
  // Two more would make 19 of 20 over three months, but then May has ten, and stands alone.
  orders = on_time(10, "2026-04-10") + on_time(7, "2026-05-10") + late(1, "2026-05-10")
  expect needed_in_june(orders, "95%") == 12
  expect needed_in_june(orders + on_time(1, "2026-04-10"), "95%") == 1
}

test "nothing makes up for a recent mistake under a perfect target" {
  expect needed_in_june(late(1, "2026-05-10"), "100%") is none
}

test "a nearly perfect target can take more orders than an Int holds" {
  expect needed_in_june(late(10, "2026-05-10"), "0.999999999999999999")
    == i128(999_999_999_999_999_999) * 10
}

test "one star takes nineteen five-star ratings to reach 4.8" {
  expect shortfall(Tally { count: 1, points: 1 }, fixtures.target_of("4.8"), 5) == 19
}
