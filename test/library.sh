#!/bin/sh
# Adds the library to another project, and calls it from there.
set -e

library=$(cd "$(dirname "$0")/.." && pwd)
stet new caller tool empty > /dev/null
cd caller
stet add "$library" pottery/badge_outlook

cat > src/main.stet <<'STET'
import time { Date }
import pottery/badge_outlook {
  ChosenPaces, InvalidShop, Lookahead, Order, Outlook, Policy, Rule, Shop, Target, Warning,
}

fn day(text: Str) -> Date { Date.parse(text) else panic("not a date") }

fn main() {
  line = Target.read("2/3") else panic("not a target")
  dispatch = Rule { badge: line, probation: line, window_months: [3], minimum: 2 }
  var shop = Shop { policy: Policy { reviews: [day("2027-01-01")], dispatch } }
  shop.records.orders["mug"] = Order { placed: day("2026-12-01"), ship_by: day("2026-12-05") }

  view = Outlook.of(shop, day("2027-01-08"))
  prospect = view.forecast.prospects[0]
  :good_orders(count, _, _) = (prospect.for_badge else return) else return
  Console.print("{view.history[0].standing} {count} {prospect.mistakes[0].drop_outs[0].review}")
  warning: Warning = prospect.probation_warning else return
  Console.print("{warning.count} {warning.safe_from else return}")

  ahead = Lookahead.of(shop, day("2027-01-08"), 2, ChosenPaces { orders: 30 })
  spare = ahead.reviews[0].margins[0].spare else return
  Console.print("{ahead.paces[0].count} {spare} {ahead.badge_spells[0].last}")

  _ = Shop.from_json("\{}") catch InvalidShop(invalid) { Console.print(invalid.path) }
}
STET

stet run src/main.stet > out
printf 'no_badge 2 2027-04-01\n1 2\n30 7 2027-03-01\npolicy\n' | diff - out
