// How fast a measure's events have been coming, and when new ones would come at that pace.
part lemmas/pace

import time { Date }
import ./calendar { Window }
import ./events { Event, Measure, open_dates_of, verdicts_of }
import ./records { Message, Order, Records }
import ./shop { Shop }
import ./suppositions { first_new_dates, is_among_first, is_due_in, new_dates }

// A pace that's taken from the records is measured over this range of days.
const fewest_days = 30
const most_days = 90

// A pace that the seller sets is for this many days.
const chosen_days = 30

// An order in hand takes the place of a new one in the same stretch of this many days.
const stretch_days = 30

pub type PaceDays = Int where fewest_days <= it <= most_days

// A number of events in 30 days.
pub type MonthlyCount = Int where 0 <= it <= 1_000_000

// The paces that the seller sets herself. The others are taken from her records.
pub data ChosenPaces {
  orders: MonthlyCount? = none,
  conversations: MonthlyCount? = none,
  ratings: MonthlyCount? = none,
}

fn ChosenPaces.get(self, measure: Measure) -> MonthlyCount? {
  match measure {
    :dispatch => @orders
    :replies => @conversations
    :ratings => @ratings
  }
}

// Days 1 to 30 after today are stretch 1, days 31 to 60 are stretch 2, and so on.
pub type Stretch = Size

// `count` events come in every `days` days. `in_hand` has the number of known orders that are due
// in each stretch that has any. They keep their own dates, and take the place of its first new
// ones.
pub data Pace { measure: Measure, count: Size, days: PaceDays, in_hand: Map<Stretch, Size> = Map() }

pub fn pace_of(shop: Shop, measure: Measure, chosen: ChosenPaces, today: Date) -> Pace {
  claim if succeeds {
    result.measure == measure and suppositions.is_pace(shop, today, chosen, result)
  }

  known = events.of_measure(shop.records, measure, shop.policy.reply_days, today)
  in_hand = count_by_stretch(known, today)
  prove suppositions.are_in_hand(shop, measure, today, in_hand) by {
    prove every stretch: Stretch {
      (in_hand.get(stretch) else 0)
        == verdicts_of(known).count(verdict => is_due_in(stretch, today, verdict.date))
          + open_dates_of(known).count(date => is_due_in(stretch, today, date))
    } by {
      dates_add_up(known, date => is_due_in(stretch, today, date))
    }
  }

  if chosen.get(measure) is some(count) {
    return Pace { measure, count, days: chosen_days, in_hand }
  }

  days = days_in_business(shop.records, today)
  count = known.count(event => 0 <= time.days_between(event.date, today) < days)
  proof dates_add_up(known, date => 0 <= time.days_between(date, today) < days)
  Pace { measure, count, days, in_hand }
}

fn count_by_stretch(known: [Event], today: Date) -> Map<Stretch, Size> {
  claim every stretch: Stretch {
    (result.get(stretch) else 0) == known.count(event => is_due_in(stretch, today, event.date))
  }

  var counts = Map<Stretch, Size>()
  for event in known {
    wait = time.days_between(today, event.date)
    if wait > 0 { counts.get_or_insert(wait.ceil_div(stretch_days), 0) += 1 }
  }

  counts
}

// A record with a later date gives fewer than the fewest days, so it changes nothing.
fn days_in_business(records: Records, today: Date) -> PaceDays {
  claim suppositions.are_pace_days(records, today, result)

  in_orders = records.orders.values().map(order => order_age(order, today)).max() else 0
  in_inquiries =
    records.inquiries.values().map(messages => thread_age(messages, today)).max() else 0
  (max(in_orders, in_inquiries) + 1).clamp(fewest_days, most_days)
}

fn order_age(order: Order, today: Date) -> Int {
  max(time.days_between(order.placed, today), thread_age(order.messages, today))
}

// Returns how many days ago the first of these messages came, or 0 if there are none.
fn thread_age(messages: [Message], today: Date) -> Int {
  messages.map(message => time.days_between(message.received, today)).max() else 0
}

// Returns how many new events belong to the window's days.
pub fn Pace.new_in(self, window: Window, today: Date) -> i128 {
  claim every until: Date {
    if window.last <= until {
      result
        == new_dates(self, today, until).count(day => window.first <= day and day <= window.last)
    }
  } by {
    new_dates_add_up(self, window, today, until, time.days_between(today, until) * @count)
  }

  too_old = max(@come_within(time.days_between(today, window.first) - 1), 0)
  mature = @come_within(time.days_between(today, window.last))
  replaced = @in_hand.entry_list().sum(
    (MapEntry { key: stretch, value: orders }) => @replaced_by(stretch, orders, too_old, mature)
  )
  max(mature - too_old, 0) - replaced
}

// Returns how many of the new events after the `after`-th, and through the `through`-th, give way
// to the orders that are in hand for one stretch.
fn Pace.replaced_by(self, stretch: Stretch, orders: Size, after: i128, through: i128) -> i128 {
  earlier = @come_within((stretch - 1) * stretch_days)
  last_replaced = min(earlier + orders, @come_within(stretch * stretch_days))
  from = max(earlier, after)
  to = min(last_replaced, through)
  if from < to { to - from } else { 0 }
}

// The k-th event comes k × days / count days after today, rounded up. So it has come within
// `elapsed` days just if k <= elapsed × count / days, and a huge pace takes no longer to count.
fn Pace.come_within(self, elapsed: Int) -> i128 { i128(elapsed) * @count / @days }
