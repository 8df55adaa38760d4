// What the report has to show for any shop. The examples are in tests/reports.
import time { Date }
import ./shop { Shop }
import ./tests/fixtures { day, late }
import ./tests/samples

fn expect_need(section: Str, label: Str, need: Need?) {
  line = section.lines().first_where(line => line.starts_with("  {label}: "))
  expect (line is none) == (need is none)
  text = line else return
  match need else return {
    :good_orders(count, first, last) => {
      expect text.contains(": {count} more ") and text.ends_with(" from {first} to {last}")
    }
    :too_late(count) => {
      expect text.contains(": {count} more ") and text.contains("too late")
    }
    :out_of_reach => { expect text.contains(": no number of ") }
  }
}

fn expect_warning(section: Str, missed: Str, warning: Warning?) {
  line = section.lines().first_where(line => line.contains(", {missed}; "))
  expect (line is none) == (warning is none)
  text = line else return
  Warning { count, open, safe_from, .. } = warning else return
  expect text.starts_with("  Take care: {count} new ")
  expect text.contains(", besides {open} still open, ") == (open > 0)
  expect text.contains(safe_from.map(from => "; {from} or more ") else "; no larger number ")
}

test "every standing, number and drop-out date reaches its place in the report" (seed: u64) {
  view = each(samples.random_question(seed), samples.risky_question(seed)).ask()
  sections = render(view).split_text("\n\n").list()
  expect sections.size == 2 + view.forecast.prospects.size
  if view.history.last() is some(latest) {
    expect sections[0].contains(
      ": {standing_text(latest.standing)}, by the review of {latest.date}"
    )
  }

  for at, held in view.history {
    row = sections[1].lines()[1 + at].strip_prefix("{held.date}") else ""
    expect row.trim().starts_with(standing_text(held.standing))
  }

  for at, prospect in view.forecast.prospects {
    section = sections[2 + at]
    expect section.starts_with(
      "{title(prospect.assessment.measure)} at the review of {view.forecast.date}"
    )
    expect_need(section, "To meet the target", prospect.for_badge)
    expect_need(section, "To avoid probation", prospect.to_avoid_probation)
    expect_warning(section, "below the probation line", prospect.probation_warning)
    expect_warning(section, "below target", prospect.badge_warning)

    drop_outs = section.lines().filter(line => line.starts_with("    Drops out on "))
    expect drop_outs.size == prospect.mistakes.size
    for index, mistake in prospect.mistakes {
      dates = drop_outs[index].words().filter_map(word => Date.parse(word.trim_suffix(",")))
      expect dates == mistake.drop_outs.map(drop_out => drop_out.review)
    }
  }
}

test "the first drop-out date is after the forecast unless the mistake is out by then" (seed: u64) {
  view = each(samples.random_question(seed), samples.risky_question(seed)).ask()
  lines = render(view).lines()
  for at, line in lines {
    dates = line.strip_prefix("    Drops out on ") else continue
    is_out = day(dates.cut(',').0) <= view.forecast.date
    expect is_out == lines[at - 1].starts_with("  Out by then: ")
  }
}

// What the records say had become of a late order by this day.
fn late_text(entered: Shop, event: Event, as_of: Date, unsent: Str) -> Text {
  :order(id) = event.source else panic("a parcel has an order")
  order = entered.records.orders.get(id) else panic("an event has its order")
  var ending: Text = unsent
  if order.shipped is some(on) and on <= as_of { ending = "sent {on}" }
  if order.canceled is some(on) and on <= as_of { ending = "canceled {on}" }
  "order {id}, due {event.date}, {ending}"
}

test "each late order is shown as the records had it, at the review or today" (seed: u64) {
  for asked in samples.many(10, samples.random_question, seed) {
    if asked.shop.policy.dispatch is none { continue }
    view = asked.ask()
    sections = render(view).split_text("\n\n").list()
    if view.history.last() is some(latest) and latest.assessments[0].grade is not :meets_target {
      for at, event in latest.assessments[0].hurting {
        expect sections[0].lines()[2 + at].trim()
          == late_text(asked.shop, event, latest.date, "not sent by that review")
      }
    }

    for Mistake { event, effect, .. } in view.forecast.prospects[0].mistakes {
      expected = late_text(asked.shop, event, asked.today, "not sent")
      expect sections[2].contains("  {effect_text(effect)}: {expected}\n")
    }
  }
}

test "an id can't add a line or control the terminal" {
  expect source_text(:inquiry("a\n\u{1b}b")) == "inquiry a\u{fffd}\u{fffd}b"
}
