import ./policy { Rule }
import ./records { Order }
import ./tests/fixtures { day, late, on_time, policy_of, shop_of, target_of, unshipped, usual_rule }

fn warning_in_june(orders: [Order], rule: Rule, stake: Stake) -> Warning? {
  evidence = review.gather(shop_of(orders, policy_of(rule)), day("2026-07-01"), day("2026-06-15"))
  warning_for(evidence[0], stake)
}

fn numbers(warning: Warning?) -> (Int, i128?)? { warning.map(it => (it.count, it.safe_from)) }

// That's 17 of 19 over three months, and 5 of 7 in June.
fn quiet_june() -> List<Order> {
  on_time(12, "2026-04-10") + on_time(5, "2026-06-05") + late(2, "2026-06-08")
}

test "one more order meets the target, three lose it, and thirteen meet it for good" {
  expect warning_in_june(quiet_june(), usual_rule(), :badge) == Warning {
    count: 3,
    window: Window { months: 1, first: day("2026-06-01"), last: day("2026-06-30") },
    open: 0,
    tally: Tally { count: 10, points: 8 },
    safe_from: 13,
  }

  expect warning_in_june(quiet_june(), usual_rule(), :probation) is none
}

test "open orders aren't among the new ones, and only those in the window are counted" {
  orders = quiet_june() + [unshipped("2026-06-20"), unshipped("2026-07-01")]
  expect warning_in_june(orders, usual_rule(), :badge)
    is some(Warning { count: 2, open: 1, safe_from: some(12), .. })
}

test "there's no warning if the numbers that fail all come before the safe ones" {
  orders = on_time(5, "2026-06-05") + late(2, "2026-06-08")
  expect warning_in_june(orders, usual_rule(), each(Stake.all)) is none
}

test "too few to judge can turn into probation, if there's a line" {
  orders = late(2, "2026-06-08")
  expect numbers(warning_in_june(orders, usual_rule(), :probation)) == (2, 6)
  expect warning_in_june(orders, Rule { ..usual_rule(), probation: none }, :probation) is none
}

test "one warning covers several dips, from the start of the first to the end of the last" {
  // It fails with 3 new orders, over two months, and again with 8, over one.
  rule = Rule { badge: target_of("9/11"), window_months: [1, 2, 3], widen_below: 10 }
  orders = on_time(9, "2026-04-10") + on_time(5, "2026-05-10") + late(2, "2026-06-08")
  expect numbers(warning_in_june(orders, rule, :badge)) == (3, 9)
}

test "the largest numbers that a policy can have take no longer" {
  nearly_all = target_of("9223372036854775806/9223372036854775807")
  rule = Rule {
    badge: nearly_all,
    probation: nearly_all,
    window_months: [1, 3],
    widen_below: 1 << 56,
    minimum: 1 << 56,
  }

  expect numbers(warning_in_june(late(10, "2026-06-08"), rule, :probation))
    == ((1 << 56) - 10, i128(9_223_372_036_854_775_806) * 10)
}
