// Changes a shop's records as its seller would, for the tests that go on to hold a real review.
import time { Date }
import ../../events { Event, Measure }
import ../../records { Message, Order }
import ../../shop { Shop }

fn known(date: Date?, today: Date) -> Date? {
  if date is some(on) and on <= today { on } else { none }
}

fn known_messages(messages: [Message], today: Date) -> List<Message> {
  messages
    .filter(message => message.received <= today)
    .map(message => Message { ..message, answered: known(message.answered, today) })
}

// Returns the shop as the seller would have entered it by today.
pub fn rewound(take entered: Shop, today: Date) -> Shop {
  entered.records.orders.retain((_, order) => order.placed <= today)
  for _, edit order in entered.records.orders {
    order = Order {
      ..order,
      shipped: known(order.shipped, today),
      canceled: known(order.canceled, today),
      messages: known_messages(order.messages, today),
      ratings: order.ratings.filter(rating => rating.given <= today),
    }
  }

  for _, edit messages in entered.records.inquiries { messages = known_messages(messages, today) }
  entered
}

// Ships the parcel or answers the conversation of an open event, today.
pub fn finish(edit entered: Shop, event: Event, measure: Measure, today: Date) {
  match event.source {
    :inquiry(id) => entered.records.inquiries[id] = answered(event, today)
    :order(id) => {
      edit order = entered.records.orders.get(id) else panic("an event has its order")
      if measure is :replies {
        order.messages = answered(event, today)
      } else {
        order = Order { ..order, shipped: today }
      }
    }
  }
}

fn answered(event: Event, today: Date) -> List<Message> {
  [Message { received: event.date, answered: today }]
}
