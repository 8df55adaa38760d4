import ./policy { Policy, Rule }
import ./tests/fixtures {
  day, late, on_time, policy_of, rated, shop_of, target_of, unshipped, usual_rule,
}

const no_orders = ChosenPaces { orders: 0 }

fn first_margin(entered: Shop, chosen: ChosenPaces) -> Margin {
  Lookahead.of(entered, day("2026-06-15"), 1, chosen).reviews[0].margins[0]
}

test "the reviews are the next ones after today, on the schedule's days" {
  terms = Policy { reviews: [day("2026-06-01"), day("2026-12-31")], dispatch: usual_rule() }
  expect Lookahead.of(shop_of([], terms), day("2026-06-01"), 4).reviews.map(coming => coming.date)
    == [day("2026-12-31"), day("2027-01-31"), day("2027-02-28"), day("2027-03-31")]
}

test "only a review that's asked for can be off the calendar" {
  expect Lookahead.of(shop_of([]), day("9999-10-15"), 2).reviews[1].date == day("9999-12-01")
  expect Lookahead.of(shop_of([]), day("9999-10-15"), 3) fails OffCalendar {}
}

test "open orders end well, and mistakes stay" {
  orders = late(1, "2026-06-14") + on_time(8, "2026-06-05") + [unshipped("2026-06-15")]
  Margin { assessment, spare } = first_margin(shop_of(orders), no_orders)
  expect assessment.tally == Tally { count: 10, points: 9 } and spare == 0
  expect assessment.hurting.map(event => event.source) == [:order("0")]
}

test "new orders can shorten the window, and bring probation" {
  entered = shop_of(on_time(30, "2026-04-10") + late(3, "2026-06-05"))
  slow = first_margin(entered, ChosenPaces { orders: 13 })
  expect slow.assessment.window.months == 3 and slow.assessment.grade == :meets_target

  fast = first_margin(entered, ChosenPaces { orders: 14 })
  expect fast.assessment.window.months == 1 and fast.assessment.grade == :below_probation
  expect fast.spare is none
}

test "a score that's on the line has nothing to spare, and too few have no margin" {
  expect [3, 9, 10, 19, 20].map(good => {
    first_margin(shop_of(on_time(good, "2026-06-05")), no_orders).spare
  }) == [none, 0, 1, 1, 2]
}

test "under a target of nothing, every good order is to spare" {
  terms = policy_of(Rule { badge: target_of("0%"), window_months: [1] })
  entered = shop_of(on_time(3, "2026-06-05") + late(2, "2026-06-05"), terms)
  expect first_margin(entered, no_orders).spare == 3
}

test "ratings have stars to spare, and a pace for a measure with no rule is ignored" {
  terms = Policy {
    reviews: [day("2026-07-01")],
    ratings: Rule { badge: target_of("4.25"), window_months: [1] },
  }

  entered = shop_of([rated(4, "2026-06-05")], terms)
  view = Lookahead.of(entered, day("2026-06-15"), 1, ChosenPaces { orders: 99, ratings: 8 })
  expect view.paces == [Pace { measure: :ratings, count: 8, days: 30 }]
  expect view.reviews[0].margins[0].assessment.tally == Tally { count: 5, points: 24 }
  expect view.reviews[0].margins[0].spare == 2
}

test "the spells are the runs of reviews that give the badge" (standings: List<Standing>) {
  dates = calendar.reviews_after([day("2026-01-31")], day("2026-01-01"), standings.size)
  spells = badge_spells(List.filled_by(dates.size, at => Projection {
    date: dates[at],
    standing: standings[at],
    margins: [],
  }))

  for at, date in dates {
    has_badge = standings[at] is :badge
    expect spells.count(spell => spell.first <= date and date <= spell.last) == Int(has_badge)
    expect spells.any(spell => spell.first == date)
      == (has_badge and standings.get(at - 1) != :badge)
    expect spells.any(spell => spell.last == date)
      == (has_badge and standings.get(at + 1) != :badge)
  }

  expect spells.map(spell => spell.first).is_sorted()
}
