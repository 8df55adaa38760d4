import ./tests/fixtures { day, shipped, unshipped }

// Returns the date and the outcome of each event that one order gives.
fn judged(measure: Measure, take order: Order, as_of: Str) -> List<(Date, Outcome)> {
  shop = Records { orders: Map.of_pairs([("mug", order)]) }
  of_measure(shop, measure, 1, day(as_of)).map(event => (event.date, event.outcome))
}

const due = day("2026-03-10")

test "an order is open through its agreed date, and late from the next day" {
  order = unshipped("2026-03-10")
  expect judged(:dispatch, order, "2025-12-31") == []
  expect judged(:dispatch, order, "2026-03-10") == [(due, :open(due))]
  expect judged(:dispatch, order, "2026-03-11") == [(due, :late(due, none))]
}

test "a parcel that leaves on its agreed date is on time, and a day later it's late" {
  expect judged(:dispatch, shipped("2026-03-10", "2026-03-10"), "2026-04-01") == [(due, :on_time)]
  expect judged(:dispatch, shipped("2026-03-10", "2026-03-11"), "2026-04-01")
    == [(due, :late(due, :sent(day("2026-03-11"))))]
}

test "the latest agreed date holds, wherever it's listed" {
  extended = Order { ..shipped("2026-03-01", "2026-03-10"), extended_to: [due, day("2026-03-05")] }
  expect judged(:dispatch, extended, "2026-03-06") == [(due, :open(due))]
  expect judged(:dispatch, extended, "2026-04-01") == [(due, :on_time)]

  shortened = Order { ..shipped("2026-03-10", "2026-03-10"), extended_to: [day("2026-03-05")] }
  expect judged(:dispatch, shortened, "2026-04-01") == [(due, :on_time)]
}

test "canceling an order takes it out, unless it was already late" {
  in_time = Order { ..unshipped("2026-03-10"), canceled: due }
  expect judged(:dispatch, in_time, "2026-03-09") == [(due, :open(due))]
  expect judged(:dispatch, in_time, "2026-04-01") == []

  too_late = Order { ..in_time, canceled: day("2026-03-11") }
  expect judged(:dispatch, too_late, each("2026-03-11", "2026-04-01"))
    == [(due, :late(due, :canceled(day("2026-03-11"))))]
}

test "a conversation counts once, from its first message to its first answer" {
  opened = day("2026-03-09")
  messages: List<Message> = [
    Message { received: day("2026-03-20") },
    Message { received: due, answered: due },
    Message { received: opened },
  ]

  order = Order { ..unshipped("2026-03-10"), messages }
  expect judged(:replies, order, "2026-03-08") == []
  expect judged(:replies, order, "2026-03-09") == [(opened, :open(due))]
  expect judged(:replies, order, "2026-04-01") == [(opened, :on_time)]
}

test "canceling an order doesn't end the wait for an answer" {
  message = Message { received: day("2026-03-09") }
  order = Order { ..unshipped("2026-03-10"), canceled: day("2026-03-12"), messages: [message] }
  expect judged(:replies, order, "2026-04-01") == [(message.received, :late(due, none))]
}

test "an inquiry counts in replies alone" {
  message = Message { received: day("2026-03-08"), answered: day("2026-03-11") }
  shop = Records { inquiries: Map.of_pairs([("ann", [message])]) }
  expect of_measure(shop, :replies, 2, day("2026-04-01")) == [
    Event {
      source: :inquiry("ann"),
      date: message.received,
      outcome: :late(due, :sent(day("2026-03-11"))),
    },
  ]
  expect of_measure(shop, each(:dispatch, :ratings), 2, day("2026-04-01")) == []
}

test "a changed rating counts once, with the date and the stars of its latest" {
  ratings: List<Rating> = [
    Rating { given: day("2026-04-05"), stars: 5 },
    Rating { given: day("2026-04-05"), stars: 4 },
    Rating { given: due, stars: 2 },
  ]

  order = Order { ..unshipped("2026-03-10"), ratings }
  expect judged(:ratings, order, "2026-03-09") == []
  expect judged(:ratings, order, "2026-04-04") == [(due, :rated(2))]
  expect judged(:ratings, order, "2026-04-05") == [(day("2026-04-05"), :rated(4))]
}

test "a reply that would be due after the calendar ends is reported" {
  last_day = day("9999-12-31")
  shop = Records { inquiries: Map.of_pairs([("ann", [Message { received: last_day }])]) }
  expect of_measure(shop, :replies, 1, last_day) fails OffCalendar {}
}
