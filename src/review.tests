import ./policy { Policy }
import ./records { Order }
import ./tests/fixtures {
  day, late, on_time, policy_of, rated, shop_of, target_of, unshipped, usual_rule,
}

fn june(entered: Shop) -> Review { replay(entered, day("2026-06-01"))[0] }

test "a score on either line is on its good side" {
  (good, bad, expected) = each(
    (18, 2, Standing.badge),
    (17, 2, Standing.no_badge),
    (9, 3, Standing.no_badge),
    (8, 3, Standing.probation),
  )

  expect june(shop_of(on_time(good, "2026-05-10") + late(bad, "2026-05-10"))).standing == expected
}

test "too few orders earn neither the badge nor probation" {
  orders = each(late(0, "2026-05-10"), late(3, "2026-05-10"), on_time(3, "2026-05-10"))
  held = june(shop_of(orders))
  expect held.standing == :no_badge and held.assessments[0].grade == :too_few
}

test "the window widens only when it has too few orders" {
  older = late(2, "2026-03-01") + late(1, "2026-02-28")
  busy = june(shop_of(older + on_time(10, "2026-05-01"))).assessments[0]
  expect busy.window.months == 1 and busy.tally == Tally { count: 10, points: 10 }
  expect busy.hurting == []

  quiet = june(shop_of(older + on_time(9, "2026-05-01"))).assessments[0]
  expect quiet.window.months == 3 and quiet.tally == Tally { count: 11, points: 9 }
  expect quiet.hurting.map(event => event.source) == [:order("0"), :order("1")]
}

test "an order that isn't mature waits for the next review" {
  terms = policy_of(Rule { ..usual_rule(), window_months: [1], wait_days: 3 })
  entered = shop_of(on_time(1, "2026-05-28") + late(2, "2026-05-29"), terms)
  expect replay(entered, day("2026-08-01")).map(held => held.assessments[0].tally.count)
    == [1, 2, 0]
}

test "an extension past a review moves the order to the next one" {
  entered = shop_of([Order { ..unshipped("2026-05-10"), extended_to: [day("2026-06-01")] }])
  expect replay(entered, day("2026-07-01")).map(held => held.assessments[0].hurting.size) == [0, 1]
}

test "the badge needs every measure, and one is enough for probation" {
  ratings = Rule { badge: target_of("4.8"), probation: target_of("4.5"), window_months: [1] }
  terms = Policy { ..policy_of(usual_rule()), ratings }
  (stars, expected) = each((4, Standing.badge), (3, Standing.no_badge), (2, Standing.probation))
  orders = List.filled(4, rated(5, "2026-05-10")) + [rated(stars, "2026-05-10")]
  expect june(shop_of(orders, terms)).standing == expected
}
