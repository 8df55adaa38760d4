// Reports that show how numbers and their nouns are written.
import ../../lookahead { Lookahead }
import ../../outlook { Outlook }
import ../../policy { Policy, Rule }
import ../../report
import ../fixtures { day, late, shop_of, target_of }

test "only a window's length has commas, and not in a drop-out line" {
  dispatch = Rule {
    badge: target_of("90%"),
    probation: target_of("85%"),
    window_months: [1200, 1800],
    widen_below: 2000,
    minimum: 2000,
  }

  entered = shop_of(late(400, "2026-06-08"), Policy { reviews: [day("2026-07-01")], dispatch })
  today = day("2026-06-15")
  text = report.render(Outlook.of(entered, today), Lookahead.of(entered, today, 1))
  expect text.contains(" (widened to 1,800 months)\n")
  expect text.contains(": 3600 more on-time orders, ")
  expect text.contains(": 1600 new on-time orders would give 1600/2000 (80.0%) over 1,200 months, ")
  expect text.contains(" if the window is shortened to 1200 months\n")
  expect text.contains("Dispatch: 66/466 (14.1%) over 1,800 months, ")
}
