// How fast a measure's events have been coming, and when new ones would come at that pace.
import time { Date }
import ./calendar { Window }
import ./events { Event, Measure }
import ./records { Records }

const fewest_days = 30
const most_days = 90

pub type PaceDays = Int where fewest_days <= it <= most_days

// A number of events in 30 days.
pub type MonthlyCount = Int where 0 <= it <= 1_000_000

// The paces that the seller sets herself. The others are taken from her records.
pub data ChosenPaces {
  orders: MonthlyCount? = none,
  conversations: MonthlyCount? = none,
  ratings: MonthlyCount? = none,
}

fn ChosenPaces.get(self, measure: Measure) -> MonthlyCount? {
  match measure {
    :dispatch => @orders
    :replies => @conversations
    :ratings => @ratings
  }
}

// `count` events come in every `days` days. `in_hand` is how many known orders are due after today.
// They keep their own dates, and take the place of the first new ones.
pub data Pace { measure: Measure, count: Size, days: PaceDays, in_hand: Size }

// `known` has the measure's events as they stand today.
pub fn Pace.of(
  measure: Measure,
  known: [Event],
  records: Records,
  chosen: ChosenPaces,
  today: Date,
) -> Pace {
  in_hand = known.count(event => today < event.date)
  if chosen.get(measure) is some(count) { return Pace { measure, count, days: 30, in_hand } }

  days = days_in_business(records, today)
  count = known.count(event => 0 <= time.days_between(event.date, today) < days)
  Pace { measure, count, days, in_hand }
}

// A record with a later date gives fewer than the fewest days, so it changes nothing.
fn days_in_business(records: Records, today: Date) -> PaceDays {
  placed = records.orders.map((_, order) => order.placed)
  threads = records.orders.map((_, order) => order.messages) + records.inquiries.values()
  received = threads.flat_map(messages => messages.map(message => message.received))
  earliest = (placed + received).min() else today
  (time.days_between(earliest, today) + 1).clamp(fewest_days, most_days)
}

// Returns how many new events belong to the window's days.
pub fn Pace.new_in(self, window: Window, today: Date) -> i128 {
  @new_within(time.days_between(today, window.last))
    - @new_within(time.days_between(today, window.first) - 1)
}

// The k-th event comes k × days / count days after today, rounded up. So it has come within
// `elapsed` days just if k <= elapsed × count / days, and a huge pace takes no longer to count.
fn Pace.new_within(self, elapsed: Int) -> i128 { max(i128(elapsed) * @count / @days - @in_hand, 0) }
