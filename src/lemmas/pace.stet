// The lemmas behind the claims in pace.stet.
part of pace

proof fn dates_add_up(known: [Event], is_wanted: fn(Date) -> Bool) {
  claim known.count(event => is_wanted(event.date))
    == verdicts_of(known).count(verdict => is_wanted(verdict.date))
      + open_dates_of(known).count(is_wanted)

  if known.size > 0 { dates_add_up(known[..known.size - 1], is_wanted) }
}

spec fn all_replaced(
  pace: Pace,
  in_hand: [MapEntry<Stretch, Size>],
  after: i128,
  through: i128,
) -> Int {
  in_hand.sum(due => pace.replaced_by(due.key, due.value, after, through))
}

proof fn new_dates_add_up(pace: Pace, window: Window, today: Date, until: Date, last: Int) {
  require window.last <= until

  spec too_old = max(pace.come_within(time.days_between(today, window.first) - 1), 0)
  spec through = min(pace.come_within(time.days_between(today, window.last)), max(last, 0))
  spec in_hand = pace.in_hand.entry_list()
  claim first_new_dates(pace, today, until, last)
      .count(day => window.first <= day and day <= window.last)
    == max(through - too_old, 0) - all_replaced(pace, in_hand, too_old, through)

  decreases last

  if last > 0 {
    new_dates_add_up(pace, window, today, until, last - 1)
    new_date_is_in(pace, window, today, until, last)
  }

  if too_old < through { one_more_is_replaced(pace, in_hand, too_old, through) }

  if through - 1 <= too_old {
    none_is_replaced(pace, in_hand, too_old, min(through, too_old))
  }
}

proof fn none_is_replaced(
  pace: Pace,
  in_hand: [MapEntry<Stretch, Size>],
  after: i128,
  through: i128,
) {
  require through <= after

  claim all_replaced(pace, in_hand, after, through) == 0

  if in_hand.size > 0 {
    none_is_replaced(pace, in_hand[..in_hand.size - 1], after, through)
  }
}

// An event is in just one stretch, so it's never replaced twice.
proof fn one_more_is_replaced(
  pace: Pace,
  in_hand: [MapEntry<Stretch, Size>],
  after: i128,
  k: i128,
) {
  require 0 <= after < k
  require every at in 0..in_hand.size {
    every before in 0..at { in_hand[before].key != in_hand[at].key }
  }

  claim all_replaced(pace, in_hand, after, k) - all_replaced(pace, in_hand, after, k - 1)
    == Int(any due in in_hand { is_among_first(pace, due.key, due.value, k) })

  if in_hand.last() is some(due) {
    one_more_is_replaced(pace, in_hand[..in_hand.size - 1], after, k)
    first_ones_are_replaced(pace, due.key, due.value, after, k)
  }
}

proof fn first_ones_are_replaced(pace: Pace, stretch: Stretch, orders: Size, after: i128, k: i128) {
  require 0 <= after < k

  claim pace.replaced_by(stretch, orders, after, k)
      - pace.replaced_by(stretch, orders, after, k - 1)
    == Int(is_among_first(pace, stretch, orders, k))

  if pace.count > 0 {
    comes_within(pace, k, (stretch - 1) * stretch_days)
    comes_within(pace, k, stretch * stretch_days)

    // The event that's `orders` before the k-th is compared with both ends of the stretch too.
    if k > orders {
      comes_within(pace, k - orders, (stretch - 1) * stretch_days)
      comes_within(pace, k - orders, stretch * stretch_days)
    }
  }
}

proof fn new_date_is_in(pace: Pace, window: Window, today: Date, until: Date, k: Int) {
  require window.last <= until, k >= 1

  spec before = time.days_between(today, window.first) - 1
  spec through = time.days_between(today, window.last)
  claim (suppositions.new_date(pace, today, until, k) is some(day)
      and window.first <= day
      and day <= window.last)
    == (pace.come_within(before) < k and k <= pace.come_within(through))

  if pace.count > 0 {
    comes_within(pace, k, before)
    comes_within(pace, k, through)
  }
}

proof fn comes_within(pace: Pace, k: Int, elapsed: Int) {
  require pace.count > 0, k >= 1, Int.min_value() <= elapsed <= Int.max_value()

  claim ((k * pace.days).ceil_div(pace.count) <= elapsed) == (k <= pace.come_within(elapsed))
}
