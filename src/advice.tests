// Takes a forecast's advice on any day, holds the real review, and sees what comes of it.
import random
import time { Date }
import ./events { Event, Measure }
import ./fixtures { good_order }
import ./outlook { Need, Prospect }
import ./records { Message, Order }
import ./review { Grade }
import ./samples { Question, plus, random_question }
import ./shop { Shop }

// One good order more: an open one that's done today, or a new one with this date.
type Deed = finish(Event) | add(Date)

// One number of a forecast, with the grades that it promises.
data Advice { asked: Question, review: Date, prospect: Prospect, need: Need, wanted: List<Grade> }

// A test gets too few seeds to meet a closed window with open messages, so each gives many shops.
fn advice_from(seed: u64) -> List<Advice> {
  var rng = random.new(seed)
  List.filled_by(40, _ => random_question(u64(rng.below(1 << 48)))).flat_map(advice_for)
}

fn advice_for(asked: Question) -> List<Advice> {
  coming = asked.ask().forecast
  var found = List<Advice>()
  for prospect in coming.prospects {
    if prospect.for_badge is some(need) {
      found.push(Advice { asked, review: coming.date, prospect, need, wanted: [:meets_target] })
    }

    if prospect.to_avoid_probation is some(need) {
      wanted: List<Grade> = [:meets_target, :below_target, :too_few]
      found.push(Advice { asked, review: coming.date, prospect, need, wanted })
    }
  }

  found
}

fn known(date: Date?, today: Date) -> Date? {
  if date is some(on) and on <= today { on } else { none }
}

fn known_messages(messages: [Message], today: Date) -> List<Message> {
  messages
    .filter(message => message.received <= today)
    .map(message => Message { ..message, answered: known(message.answered, today) })
}

// Returns the shop as the seller would have entered it by today.
fn rewound(take entered: Shop, today: Date) -> Shop {
  entered.records.orders.retain((_, order) => order.placed <= today)
  for _, edit order in entered.records.orders {
    order = Order {
      ..order,
      shipped: known(order.shipped, today),
      canceled: known(order.canceled, today),
      messages: known_messages(order.messages, today),
      ratings: order.ratings.filter(rating => rating.given <= today),
    }
  }

  for _, edit messages in entered.records.inquiries { messages = known_messages(messages, today) }
  entered
}

// An open event is either done today, or withdrawn so that it counts neither way.
fn close(edit entered: Shop, event: Event, measure: Measure, today: Date, is_done: Bool) {
  match event.source {
    :inquiry(id) => entered.records.inquiries[id] = closed_messages(event, today, is_done)
    :order(id) => {
      edit order = entered.records.orders.get(id) else panic("an event has its order")
      if measure is :replies {
        order.messages = closed_messages(event, today, is_done)
      } else if is_done {
        order = Order { ..order, shipped: today }
      } else {
        order = Order { ..order, canceled: today }
      }
    }
  }
}

fn closed_messages(event: Event, today: Date, is_done: Bool) -> List<Message> {
  if is_done { [Message { received: event.date, answered: today }] } else { [] }
}

fn Advice.held_after(self, deeds: [Deed]) -> review.Assessment {
  measure = @prospect.assessment.measure
  var entered = rewound(@asked.shop, @asked.today)
  for event in @prospect.open {
    close(edit entered, event, measure, @asked.today, deeds.has(:finish(event)))
  }

  for at, deed in deeds {
    if deed is :add(date) { entered.records.orders["good {at}"] = good_order(date) }
  }

  review.hold(@review, review.gather(entered, @review, @review)).assessments
      .first_where(found => found.measure == measure)
    else panic("the measure has a rule")
}

fn Advice.is_met_by(self, deeds: [Deed]) -> Bool { @wanted.has(@held_after(deeds).grade) }

// Returns what can still be done between two dates, in a random order. That's each open event, and
// `new_orders` new ones unless the dates have passed.
fn Advice.possible(
  self,
  edit rng: random.Rng,
  first: Date,
  last: Date,
  new_orders: Int,
) -> List<Deed> {
  var deeds = @prospect.open
    .filter(event => first <= event.date and event.date <= last)
    .map(event => Deed.finish(event))
  days = max(first, @asked.today).through(last)
  if not days.is_empty() {
    for _ in 0..new_orders { deeds.push(:add(days[rng.below(days.size)])) }
  }

  rng.shuffle(edit deeds)
  deeds
}

test "the stated number can still be done within the stated dates, and works" (seed: u64) {
  var rng = random.new(seed)
  for advice in advice_from(seed) {
    :good_orders(count, first, last) = advice.need else continue
    deeds = advice.possible(edit rng, first, last, Int(count))
    expect deeds.size >= count
    expect advice.is_met_by(deeds[..Int(count)])
  }
}

test "the first and last of the stated dates count, and the days beyond them don't" (seed: u64) {
  for advice in advice_from(seed) {
    :good_orders(count, first, last) = advice.need else continue
    for date in [first, last] {
      expect advice.is_met_by(List.filled(Int(count), Deed.add(date)))
    }

    all_but_one = List.filled(Int(count) - 1, Deed.add(first))
    expect not advice.is_met_by(all_but_one + [Deed.add(plus(last, 1))])

    // An earlier day may be in a wider window.
    if advice.prospect.assessment.rule.window_months.size == 1 {
      expect not advice.is_met_by(all_but_one + [Deed.add(plus(first, -1))])
    }
  }
}

test "nothing less works, and nothing at all once it's too late or out of reach" (seed: u64) {
  var rng = random.new(seed)
  for advice in advice_from(seed) {
    window = advice.prospect.assessment.window
    newest_first = advice.prospect.open.filter(event => event.date <= window.last).reversed()
    plans = [
      advice.possible(edit rng, fixtures.day("2026-01-01"), advice.review, 12),
      newest_first.map(event => Deed.finish(event)) + List.filled(12, Deed.add(advice.asked.today)),
    ]

    for plan in plans {
      for size in 0..=plan.size {
        if advice.need is :good_orders(count, _, _) and size >= count { break }
        expect not advice.is_met_by(plan[..size])
      }
    }
  }
}

// Holds the real review, after every open event is done today and new orders come on these dates.
fn grade_if_faultless(
  asked: Question,
  date: Date,
  prospect: Prospect,
  new_orders: [Date],
) -> Grade {
  measure = prospect.assessment.measure
  var entered = rewound(asked.shop, asked.today)
  for event in prospect.open { close(edit entered, event, measure, asked.today, true) }
  for at, due in new_orders { entered.records.orders["good {at}"] = good_order(due) }
  held = review.hold(date, review.gather(entered, date, date))
  held.assessments.first_where(found => found.measure == measure)?.grade
    else panic("the measure has a rule")
}

// Returns the dates of the new orders that make up the number, or none if nothing was promised.
fn new_orders_for(edit rng: random.Rng, need: Need?, open: [Event], today: Date) -> List<Date>? {
  :good_orders(count, first, last) = (need else return []) else return none
  missing = Int(count) - open.count(event => first <= event.date and event.date <= last)
  days = max(first, today).through(last)
  List.filled_by(max(missing, 0), _ => days[rng.below(days.size)])
}

test "a seller who reaches the number and makes no new mistake gets what it promised" (seed: u64) {
  var rng = random.new(seed)
  for _ in 0..40 {
    asked = random_question(u64(rng.below(1 << 48)))
    coming = asked.ask().forecast
    for prospect in coming.prospects {
      if new_orders_for(edit rng, prospect.for_badge, prospect.open, asked.today) is some(dates) {
        expect grade_if_faultless(asked, coming.date, prospect, dates) == :meets_target
      }

      need = prospect.to_avoid_probation
      if new_orders_for(edit rng, need, prospect.open, asked.today) is some(dates) {
        expect grade_if_faultless(asked, coming.date, prospect, dates) != :below_probation
      }
    }
  }
}
