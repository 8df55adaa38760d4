// Edits random shops in ways that must leave an answer as it was.
import random
import ../../calendar
import ../../lookahead { Lookahead }
import ../../outlook { Outlook }
import ../../records { Order, Rating }
import ../../review { Assessment }
import ../fixtures { day }
import ../samples { ahead_question, many, plus, random_question, stretch_of }

test "listing the reviews that would have come next anyway changes no answer" (seed: u64) {
  asked = random_question(seed)
  view = asked.ask()
  ahead = Lookahead.of(asked.shop, asked.today, 14)
  var longer = copy asked
  for _ in 0..13 {
    listed = longer.shop.policy.reviews
    longer.shop.policy.reviews = listed + [calendar.review_after(listed, listed[listed.size - 1])]
    expect longer.ask() == view
    expect Lookahead.of(longer.shop, asked.today, 14) == ahead
  }
}

test "a change of rating alters no review or forecast from before its day" (seed: u64) {
  asked = random_question(seed)
  var changed = copy asked, rng = random.new(seed)
  for _, edit order in changed.shop.records.orders {
    given = max(order.placed, plus(asked.today, 1 + rng.below(3)))
    rating = Rating { given, stars: 1 + rng.below(5) }
    order = Order { ..order, ratings: [rating] + order.ratings }
  }

  expect changed.ask() == asked.ask()
  expect review.replay(changed.shop, day("2027-03-31")).filter(held => held.date <= asked.today)
    == asked.ask().history
}

test "erasing the ratings that were replaced alters no forecast or review ahead" (seed: u64) {
  for asked in many(10, ahead_question, seed) {
    var erased = copy asked
    for _, edit order in erased.shop.records.orders {
      known = order.ratings.filter(rating => rating.given <= asked.today)
      latest = known.sorted_by(rating => rating.given).last_items(1)
      order = Order { ..order, ratings: latest }
    }

    expect Outlook.of(erased.shop, asked.today).forecast.prospects.map(found => found.assessment)
      == Outlook.of(asked.shop, asked.today).forecast.prospects.map(found => found.assessment)
    expect erased.ask() == asked.ask()
  }
}

test "taking more orders changes no score whose windows miss their stretch" (seed: u64) {
  var rng = random.new(seed)
  for asked in many(10, ahead_question, seed) {
    today = asked.today
    order = Order { placed: today, ship_by: plus(today, 1 + rng.below(240)) }
    stretch = stretch_of(order.ship_by, today)
    var busier = copy asked
    for at in 0..=rng.below(40) { busier.shop.records.orders["taken {at}"] = order }

    after = busier.ask().reviews
    for index, before in asked.ask().reviews {
      for at, margin in before.margins {
        Assessment { measure, rule, .. } = margin.assessment
        widest = rule.window_months[rule.window_months.size - 1]
        window = calendar.window_before(before.date, widest, rule.wait_days)
        may_change = measure is :dispatch
          and stretch_of(window.first, today) <= stretch <= stretch_of(window.last, today)
        expect may_change or after[index].margins[at] == margin
      }
    }
  }
}
