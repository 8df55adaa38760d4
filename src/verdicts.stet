// What the records say of each order, for claims to measure the code against. It's written from the
// README's rules, and must share no code with events.stet.
import time { Date }
import ./events { Measure, Source }
import ./records { Message, Order, Rating, Records }

// An order or an inquiry that's been judged. One that's still open has no verdict.
pub spec data Verdict { source: Source, date: Date, points: Int }

// Each order gives one verdict or none, and so does each inquiry.
pub spec fn on_records(
  records: Records,
  measure: Measure,
  reply_days: Int,
  as_of: Date,
) -> [Verdict] {
  orders = on_orders(records.orders.entry_list(), measure, reply_days, as_of)
  if measure is not :replies { return orders }
  orders + on_inquiries(records.inquiries.entry_list(), reply_days, as_of)
}

pub spec fn on_orders(
  orders: [MapEntry<Text, Order>],
  measure: Measure,
  reply_days: Int,
  as_of: Date,
) -> [Verdict] {
  orders.filter_map(entry => on_order(:order(entry.key), entry.value, measure, reply_days, as_of))
}

pub spec fn on_inquiries(
  inquiries: [MapEntry<Text, List<Message>>],
  reply_days: Int,
  as_of: Date,
) -> [Verdict] {
  inquiries.filter_map(entry => on_reply(:inquiry(entry.key), entry.value, reply_days, as_of))
}

pub spec fn on_order(
  source: Source,
  order: Order,
  measure: Measure,
  reply_days: Int,
  as_of: Date,
) -> Verdict? {
  match measure {
    :dispatch => on_dispatch(source, order, as_of)
    :replies => on_reply(source, order.messages, reply_days, as_of)
    :ratings => on_rating(source, order.ratings, as_of)
  }
}

spec fn due_date(order: Order) -> Date {
  order.extended_to.filter(later => order.ship_by < later).max() else order.ship_by
}

pub spec fn on_dispatch(source: Source, order: Order, as_of: Date) -> Verdict? {
  date = due_date(order)
  if order.canceled is some(canceled) and canceled <= date { return none }
  if order.shipped is some(shipped) and shipped <= date and shipped <= as_of {
    return Verdict { source, date, points: 1 }
  }

  if date < as_of { Verdict { source, date, points: 0 } } else { none }
}

pub spec fn on_reply(
  source: Source,
  messages: [Message],
  reply_days: Int,
  as_of: Date,
) -> Verdict? {
  date = (try messages.min_by(message => message.received)).received
  was_prompt = any message in messages {
    message.answered is some(answered)
      and answered <= as_of
      and time.days_between(date, answered) <= reply_days
  }

  if was_prompt { return Verdict { source, date, points: 1 } }
  if time.days_between(date, as_of) > reply_days {
    Verdict { source, date, points: 0 }
  } else {
    none
  }
}

// Of the ratings that were given on one day, the one that's listed last holds.
pub spec fn on_rating(source: Source, ratings: [Rating], as_of: Date) -> Verdict? {
  known = ratings.filter(rating => rating.given <= as_of)
  date = try known.map(rating => rating.given).max()
  latest = try known.last_where(rating => rating.given == date)
  Verdict { source, date, points: latest.stars }
}

// The date of each event that has begun, and that can still end well or badly.
pub spec fn open_dates(records: Records, measure: Measure, reply_days: Int, as_of: Date) -> [Date] {
  orders = open_orders(records.orders.entry_list(), measure, reply_days, as_of)
  if measure is not :replies { return orders }
  orders + open_inquiries(records.inquiries.entry_list(), reply_days, as_of)
}

pub spec fn open_orders(
  orders: [MapEntry<Text, Order>],
  measure: Measure,
  reply_days: Int,
  as_of: Date,
) -> [Date] {
  orders.filter_map(entry => open_order(entry.value, measure, reply_days, as_of))
}

pub spec fn open_inquiries(
  inquiries: [MapEntry<Text, List<Message>>],
  reply_days: Int,
  as_of: Date,
) -> [Date] {
  inquiries.filter_map(entry => open_reply(entry.value, reply_days, as_of))
}

pub spec fn open_order(order: Order, measure: Measure, reply_days: Int, as_of: Date) -> Date? {
  match measure {
    :dispatch => open_dispatch(order, as_of)
    :replies => open_reply(order.messages, reply_days, as_of)
    :ratings => none
  }
}

pub spec fn open_dispatch(order: Order, as_of: Date) -> Date? {
  is_ended = (order.shipped else order.canceled) is some(ended) and ended <= as_of
  date = due_date(order)
  if order.placed <= as_of and as_of <= date and not is_ended { date } else { none }
}

pub spec fn open_reply(messages: [Message], reply_days: Int, as_of: Date) -> Date? {
  date = (try messages.min_by(message => message.received)).received
  is_answered = any message in messages { message.answered is some(answered) and answered <= as_of }
  if 0 <= time.days_between(date, as_of) <= reply_days and not is_answered { date } else { none }
}
