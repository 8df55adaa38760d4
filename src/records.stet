// What the seller enters about her orders and messages.
import json { Json }
import time { Date }

pub type Stars = Int where 1 <= it <= 5

pub data Rating { given: Date, stars: Stars }

pub data Message { received: Date, answered: Date? = none }
  where received <= (answered else received), "is answered before it was received"

pub data Order {
  placed: Date,
  ship_by: Date,
  extended_to: List<Date> = [],  // Later dates for shipping that the buyer agreed to.
  shipped: Date? = none,
  canceled: Date? = none,
  messages: List<Message> = [],
  ratings: List<Rating> = [],  // There are several if the buyer changed their mind.
}
  where placed <= ship_by and extended_to.all(date => placed <= date),
    "is due before it was placed",
    placed <= (shipped else placed), "is shipped before it was placed",
    placed <= (canceled else placed), "is canceled before it was placed",
    ratings.all(rating => placed <= rating.given), "is rated before it was placed",
    shipped is none or canceled is none, "can't be both shipped and canceled"

// Both maps are keyed by the seller's own ids. An inquiry is a conversation that has no order.
pub data Records { orders: Map<Text, Order> = Map(), inquiries: Map<Text, List<Message>> = Map() }

pub Records is Json
