// Turns the records into the events that each measure counts.
import time { Date }
import ./calendar { OffCalendar }
import ./records { Message, Order, Rating, Records, Stars }
import ./target { Points }
import ./verdicts { Verdict }

// `best` is what a good order earns.
pub table Measure | best: Points {
  dispatch        | 1
  replies         | 1
  ratings         | 5
}

pub type Source = order(Text) | inquiry(Text)

pub type Outcome =
  | open(due: Date)  // It isn't done, and there's still time.
  | on_time
  | late(due: Date, ending: Ending?)  // There's no ending while the buyer is still waiting.
  | rated(Stars)

// What became of a late parcel or answer. Only a parcel can be canceled.
pub type Ending = sent(Date) | canceled(Date)

// `date` decides which windows the event is in.
pub data Event { source: Source, date: Date, outcome: Outcome }

// Returns none while the event is open, since it then counts neither for the shop nor against it.
pub fn Event.points(self) -> Points? {
  claim (result is none) == (@outcome is :open(_))
  claim if @outcome is :on_time { result == 1 }
  claim if @outcome is :late(_, _) { result == 0 }
  claim if @outcome is :rated(stars) { result == stars }

  match @outcome {
    :open(_) => none
    :on_time => 1
    :late(_, _) => 0
    :rated(stars) => stars
  }
}

pub spec fn verdict_of(event: Event?) -> Verdict? {
  Event { source, date, outcome } = try event
  match outcome {
    :open(_) => none
    :on_time => Verdict { source, date, points: 1 }
    :late(_, _) => Verdict { source, date, points: 0 }
    :rated(stars) => Verdict { source, date, points: stars }
  }
}

pub spec fn verdicts_of(events: [Event]) -> [Verdict] {
  events.filter_map(event => verdict_of(event))
}

pub spec fn date_if_open(event: Event?) -> Date? {
  if event is some(known) and known.outcome is :open(_) { known.date } else { none }
}

pub spec fn open_dates_of(events: [Event]) -> [Date] {
  events.filter_map(event => date_if_open(event))
}

// Returns the events of one measure as they stood on the day `as_of`.
pub fn of_measure(records: Records, measure: Measure, reply_days: u32, as_of: Date) -> List<Event> {
  // An order counts at most once in each measure.
  claim if succeeds {
    every id: Text { result.count(event => event.source == :order(id)) <= 1 }
  }

  claim if succeeds {
    verdicts_of(result) == verdicts.on_records(records, measure, reply_days, as_of)
  }

  claim if succeeds {
    open_dates_of(result) == verdicts.open_dates(records, measure, reply_days, as_of)
  }

  var events = List<Event>()
  events.reserve(records.orders.size)
  for id, order in records.orders {
    invariant every other: Text {
      events.count(event => event.source == :order(other)) <= Int(not _rest.has(other))
    }

    invariant verdicts_of(events)
        + verdicts.on_orders(_rest.entry_list(), measure, reply_days, as_of)
      == verdicts.on_orders(records.orders.entry_list(), measure, reply_days, as_of)

    invariant open_dates_of(events)
        + verdicts.open_orders(_rest.entry_list(), measure, reply_days, as_of)
      == verdicts.open_orders(records.orders.entry_list(), measure, reply_days, as_of)

    found = match measure {
      :dispatch => dispatch(:order(id), order, as_of)
      :replies => first_reply(:order(id), order.messages, reply_days, as_of)
      :ratings => latest_rating(:order(id), order.ratings, as_of)
    }

    // These take the measure's cases out of the invariants' proofs, which are slow otherwise.
    prove verdict_of(found) == verdicts.on_order(:order(id), order, measure, reply_days, as_of)
    prove date_if_open(found) == verdicts.open_order(order, measure, reply_days, as_of)
    if found is some(event) { events.push(event) }
  }

  if measure is :replies {
    for id, messages in records.inquiries {
      invariant verdicts_of(events) + verdicts.on_inquiries(_rest.entry_list(), reply_days, as_of)
        == verdicts.on_records(records, measure, reply_days, as_of)

      invariant open_dates_of(events)
          + verdicts.open_inquiries(_rest.entry_list(), reply_days, as_of)
        == verdicts.open_dates(records, measure, reply_days, as_of)

      if first_reply(:inquiry(id), messages, reply_days, as_of) is some(event) {
        events.push(event)
      }
    }
  }

  events
}

pub fn oldest_first(listed: [Event]) -> List<Event> { listed.sorted_by(event => event.date) }

// Whether every date that was agreed has gone by, and the parcel hadn't left by any of them.
pub spec fn missed_every_date(order: Order, as_of: Date) -> Bool {
  missed(order, order.ship_by, as_of)
    and every date in order.extended_to { missed(order, date, as_of) }
}

spec fn missed(order: Order, date: Date, as_of: Date) -> Bool {
  date < as_of and not (order.shipped is some(shipped) and shipped <= date)
}

// The event has the agreed date even if the parcel left early. Otherwise the newest orders in a
// window could only be good ones.
fn dispatch(take source: Source, order: Order, as_of: Date) -> Event? {
  spec is_late = result is some(event) and event.outcome is :late(_, _)
  claim if is_late { missed_every_date(order, as_of) }
  claim if missed_every_date(order, as_of) and order.canceled is none { is_late }
  claim verdict_of(result) == verdicts.on_dispatch(old source, order, as_of)
  claim date_if_open(result) == verdicts.open_dispatch(order, as_of)

  if as_of < order.placed { return none }
  due = agreed_date(order)
  if known_on(as_of, order.canceled) is some(canceled) {
    if canceled <= due { return none }
    return Event { source, date: due, outcome: :late(due, :canceled(canceled)) }
  }

  Event { source, date: due, outcome: timeliness(due, order.shipped, as_of) }
}

fn agreed_date(order: Order) -> Date {
  extension = order.extended_to.max() else return order.ship_by
  if order.ship_by < extension { extension } else { order.ship_by }
}

// A conversation is judged once, by the time from its first message to its first answer.
fn first_reply(take source: Source, messages: [Message], reply_days: u32, as_of: Date) -> Event? {
  claim if succeeds {
    verdict_of(result) == verdicts.on_reply(old source, messages, reply_days, as_of)
  }

  claim if succeeds {
    date_if_open(result) == verdicts.open_reply(messages, reply_days, as_of)
  }

  opened = try known_on(as_of, messages.map(message => message.received).min())
  answered = messages.filter_map(message => message.answered).min()
  due = opened.plus_days(reply_days) else fail OffCalendar {}
  Event { source, date: opened, outcome: timeliness(due, answered, as_of) }
}

// A changed rating counts as a fresh one, from the day of the change.
fn latest_rating(take source: Source, ratings: [Rating], as_of: Date) -> Event? {
  claim verdict_of(result) == verdicts.on_rating(old source, ratings, as_of)

  known = ratings.filter(rating => rating.given <= as_of).sorted_by(rating => rating.given)
  latest = try known.last()
  Event { source, date: latest.given, outcome: :rated(latest.stars) }
}

fn timeliness(due: Date, done: Date?, as_of: Date) -> Outcome {
  known = known_on(as_of, done)
  if known is some(day) and day <= due { return :on_time }
  if as_of <= due { :open(due) } else { :late(due, known.map(day => Ending.sent(day))) }
}

fn known_on(as_of: Date, happened: Date?) -> Date? {
  if happened is some(day) and day <= as_of { day } else { none }
}
