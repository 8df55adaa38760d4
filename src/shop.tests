const rule = `"badge": "95%", "window_months": [3]`

fn refusal(source: Str) -> Text {
  _ = Shop.from_json(source) catch e { return "{e}" }
  "accepted"
}

fn with_rules(rules: Str) -> Text { `{"policy": {"reviews": ["2027-01-01"]` + rules + "}}" }

fn with_dispatch(fields: Str) -> Text { with_rules(`, "dispatch": {` + fields + "}") }

fn with_orders(orders: Str) -> Text {
  with_dispatch(rule).trim_suffix("}") + `, "records": {"orders": {` + orders + "}}}"
}

fn mug(fields: Str) -> Text {
  `"mug": {"placed": "2026-12-01", "ship_by": "2026-12-05"` + fields + "}"
}

test "a target that's written as a JSON number is still exact" {
  shop = Shop.from_json(with_rules(`, "ratings": {"badge": 4.8, "window_months": [3]}`))
  expect shop.policy.ratings.map(given => (given.badge.numerator, given.badge.denominator))
    == (48, 10)
}

type Places = Int where 1 <= it <= 16

fn fraction_of(found: policy.Rule?) -> (Int, Int)? {
  found.map(given => (given.badge.numerator, given.badge.denominator))
}

test "every digit of a target gets through the file" (digits: u64, places: Places) {
  scale = Int(10).pow(places)
  part = Int(digits % u64(scale))
  decimals = part.zero_pad(places)

  // A float couldn't hold the longest of these.
  stars = each("4.{decimals}", `"4.` + decimals + `"`)
  rated = Shop.from_json(with_rules(`, "ratings": {"window_months": [3], "badge": ` + stars + "}"))
  expect fraction_of(rated.policy.ratings) == (4 * scale + part, scale)

  sent = Shop.from_json(with_dispatch(`"window_months": [3], "badge": "97.` + decimals + `%"`))
  expect fraction_of(sent.policy.dispatch) == (97 * scale + part, 100 * scale)
}

test "an order can't be entered twice" {
  expect refusal(with_orders(mug(""))) == "accepted"
  expect refusal(with_orders("{mug("")}, {mug("")}")) == "records.orders.mug: appears twice"
}

test "an order that can't be right is refused, by its id" {
  (fields, reason) = each(
    (`, "shiped": "2026-12-02"`, "shiped"),
    (`, "shipped": "2026-02-30"`, "date"),
    (`, "shipped": "2025-12-02"`, "is shipped before it was placed"),
    (`, "canceled": "2025-12-02"`, "is canceled before it was placed"),
    (`, "extended_to": ["2026-01-02"]`, "is due before it was placed"),
    (`, "shipped": "2026-12-02", "canceled": "2026-12-03"`, "can't be both shipped and canceled"),
    (`, "ratings": [{"given": "2026-01-09", "stars": 5}]`, "is rated before it was placed"),
    (`, "ratings": [{"given": "2026-12-09", "stars": 6}]`, "1 to 5"),
    (`, "messages": [{"received": "2026-12-02", "answered": "2026-12-01"}]`, "is answered before"),
  )

  message = refusal(with_orders(mug(fields)))
  expect message.contains("mug") and message.contains(reason)
}

test "a rule that can't be meant is refused" {
  (fields, reason) = each(
    (`"badge": 95, "window_months": [3]`, "above 100%"),
    (`"badge": "most", "window_months": [3]`, "must be a target such as"),
    (`"badge": "95%", "window_months": []`, "at least one number of months"),
    (`"badge": "95%", "window_months": [6, 3], "widen_below": 9`, "from smallest to largest"),
    (`"badge": "95%", "window_months": [3, 6]`, "needs a widen_below"),
    (`"badge": "95%", "window_months": [3], "probation": "96%"`, "has probation above badge"),
    (`"badge": "95%", "window_months": [3], "minimum": 0`, "minimum"),
  )

  expect refusal(with_dispatch(fields)).contains(reason)
}

test "a target for ratings is a number of stars" {
  badge = each(`"95%"`, `"100%"`, "5.1")
  rules = `, "ratings": {"window_months": [3], "badge": ` + badge + "}"
  expect refusal(with_rules(rules)).contains("above 1 star and at most 5")
}

test "a policy needs a rule, and review dates that are in order" {
  expect refusal(with_rules("")).contains("needs a rule")
  reviews = each("", `"2027-02-01", "2027-01-01"`, `"2027-01-01", "2027-01-01"`)
  expect refusal(with_dispatch(rule).replace(`"2027-01-01"`, reviews))
    .contains("earliest to latest")
}
