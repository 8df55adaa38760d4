// How fast a measure's events have been coming, and when new ones would come at that pace.
import time { Date }
import ./calendar { Window }
import ./events { Event, Measure, open_dates_of, verdicts_of }
import ./records { Message, Order, Records }
import ./shop { Shop }
import ./suppositions { first_new_dates, new_dates }

const fewest_days = 30
const most_days = 90

pub type PaceDays = Int where fewest_days <= it <= most_days

// A number of events in 30 days.
pub type MonthlyCount = Int where 0 <= it <= 1_000_000

// The paces that the seller sets herself. The others are taken from her records.
pub data ChosenPaces {
  orders: MonthlyCount? = none,
  conversations: MonthlyCount? = none,
  ratings: MonthlyCount? = none,
}

fn ChosenPaces.get(self, measure: Measure) -> MonthlyCount? {
  match measure {
    :dispatch => @orders
    :replies => @conversations
    :ratings => @ratings
  }
}

// `count` events come in every `days` days. `in_hand` is how many known orders are due after today.
// They keep their own dates, and take the place of the first new ones.
pub data Pace { measure: Measure, count: Size, days: PaceDays, in_hand: Size }

pub fn pace_of(shop: Shop, measure: Measure, chosen: ChosenPaces, today: Date) -> Pace {
  claim if succeeds {
    result.measure == measure and suppositions.is_pace(shop, today, chosen, result)
  }

  known = events.of_measure(shop.records, measure, shop.policy.reply_days, today)
  in_hand = known.count(event => today < event.date)
  proof dates_add_up(known, date => today < date)
  if chosen.get(measure) is some(count) { return Pace { measure, count, days: 30, in_hand } }

  days = days_in_business(shop.records, today)
  count = known.count(event => 0 <= time.days_between(event.date, today) < days)
  proof dates_add_up(known, date => 0 <= time.days_between(date, today) < days)
  Pace { measure, count, days, in_hand }
}

// A record with a later date gives fewer than the fewest days, so it changes nothing.
fn days_in_business(records: Records, today: Date) -> PaceDays {
  claim suppositions.are_pace_days(records, today, result)

  in_orders = records.orders.values().map(order => order_age(order, today)).max() else 0
  in_inquiries =
    records.inquiries.values().map(messages => thread_age(messages, today)).max() else 0
  (max(in_orders, in_inquiries) + 1).clamp(fewest_days, most_days)
}

fn order_age(order: Order, today: Date) -> Int {
  max(time.days_between(order.placed, today), thread_age(order.messages, today))
}

// Returns how many days ago the first of these messages came, or 0 if there are none.
fn thread_age(messages: [Message], today: Date) -> Int {
  messages.map(message => time.days_between(message.received, today)).max() else 0
}

// Returns how many new events belong to the window's days.
pub fn Pace.new_in(self, window: Window, today: Date) -> i128 {
  claim every until: Date {
    if window.last <= until {
      result
        == new_dates(self, today, until).count(day => window.first <= day and day <= window.last)
    }
  } by {
    new_dates_add_up(self, window, today, until, time.days_between(today, until) * @count)
  }

  too_old = @come_within(time.days_between(today, window.first) - 1)
  max(@come_within(time.days_between(today, window.last)) - max(too_old, @in_hand), 0)
}

// The k-th event comes k × days / count days after today, rounded up. So it has come within
// `elapsed` days just if k <= elapsed × count / days, and a huge pace takes no longer to count.
fn Pace.come_within(self, elapsed: Int) -> i128 { i128(elapsed) * @count / @days }

proof fn dates_add_up(known: [Event], is_wanted: fn(Date) -> Bool) {
  claim known.count(event => is_wanted(event.date))
    == verdicts_of(known).count(verdict => is_wanted(verdict.date))
      + open_dates_of(known).count(is_wanted)

  if known.size > 0 { dates_add_up(known[..known.size - 1], is_wanted) }
}

proof fn new_dates_add_up(pace: Pace, window: Window, today: Date, until: Date, last: Int) {
  require window.last <= until

  spec too_old = pace.come_within(time.days_between(today, window.first) - 1)
  spec mature = pace.come_within(time.days_between(today, window.last))
  claim first_new_dates(pace, today, until, last)
      .count(day => window.first <= day and day <= window.last)
    == max(min(mature, last) - max(too_old, pace.in_hand), 0)

  decreases last

  if last > pace.in_hand {
    new_dates_add_up(pace, window, today, until, last - 1)
    new_date_is_in(pace, window, today, until, last)
  }
}

proof fn new_date_is_in(pace: Pace, window: Window, today: Date, until: Date, k: Int) {
  require window.last <= until, k >= 1

  spec before = time.days_between(today, window.first) - 1
  spec through = time.days_between(today, window.last)
  claim (suppositions.new_date(pace, today, until, k) is some(day)
      and window.first <= day
      and day <= window.last)
    == (pace.come_within(before) < k and k <= pace.come_within(through))

  if pace.count > 0 {
    comes_within(pace, k, before)
    comes_within(pace, k, through)
  }
}

proof fn comes_within(pace: Pace, k: Int, elapsed: Int) {
  require pace.count > 0, k >= 1, Int.min_value() <= elapsed <= Int.max_value()

  claim ((k * pace.days).ceil_div(pace.count) <= elapsed) == (k <= pace.come_within(elapsed))
}
