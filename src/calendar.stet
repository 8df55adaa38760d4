// When reviews are held, and which days each of them looks back on.
import time { Date }

pub type Months = Int where it >= 1

// A review, a window or a deadline would fall on a day that a Date can't hold.
pub data OffCalendar {}

pub OffCalendar is Shown {
  fn text(self) -> LogLine {
    "a review, a window or a deadline falls outside the years 0 to 9999"
  }
}

// The review dates that the marketplace has announced. They go on monthly after the last one.
pub type Schedule = List<Date>
  where it.size > 0 and is_rising(it),
    "must list at least one date, from earliest to latest, with no repeats"

pub fn is_rising<T: Ordered>(items: [T]) -> Bool {
  every at in 1..items.size { items[at - 1] < items[at] }
}

pub spec fn is_review_day(schedule: Schedule, day: Date) -> Bool {
  last = schedule[schedule.size - 1]
  usual = if last.day == time.month_length(last.year, last.month)
      and schedule.get(schedule.size - 2) is some(before)
      and before.day > last.day {
    before.day
  } else {
    last.day
  }

  schedule.has(day)
    or (last < day and day.day == min(usual, time.month_length(day.year, day.month)))
}

// Returns the day of the month that reviews keep after the last announced one. If that one ends its
// month, it may only have been brought forward from the day of the one before.
fn monthly_day(schedule: Schedule) -> Int {
  last = schedule[schedule.size - 1]
  if last.day < time.days_in_month(last.year, last.month) { return last.day }
  before = schedule.get(schedule.size - 2) else last
  max(before.day, last.day)
}

// Returns the date of the first review that's later than `day`.
pub fn review_after(schedule: Schedule, day: Date) -> Date {
  claim if succeeds { day < result and is_review_day(schedule, result) }
  claim every other: Date {
    if day < other and is_review_day(schedule, other) { succeeds and result <= other }
  }

  if schedule.first_where(review => day < review) is some(announced) { return announced }

  // Each month starts again from this day, so that February doesn't pull the 31st back for good.
  day_of_month = monthly_day(schedule)
  this_month = day.with_day(day_of_month)
  if day < this_month { return this_month }
  next_month = day.plus_months(1) else fail OffCalendar {}
  next_month.with_day(day_of_month)
}

// Whether these are all the review days up to and including today, in order.
pub spec fn are_reviews_through(schedule: Schedule, today: Date, dates: [Date]) -> Bool {
  (every at in 1..dates.size { dates[at - 1] < dates[at] }) and every day: Date {
    dates.has(day) == (day <= today and is_review_day(schedule, day))
  }
}

// Returns the dates of the reviews that have been held, including one that's held today.
pub fn reviews_through(schedule: Schedule, today: Date) -> List<Date> {
  claim if succeeds { are_reviews_through(schedule, today, result) }

  var held = List<Date>(), review = schedule[0]
  while review <= today {
    invariant is_review_day(schedule, review) and is_rising(held)
    invariant every day: Date {
      held.has(day) == (day < review and day <= today and is_review_day(schedule, day))
    }

    held.push(review)
    review = review_after(schedule, review)
  }

  held
}

// Whether each of these is the first review after the one before it, starting from today.
pub spec fn are_reviews_after(schedule: Schedule, today: Date, dates: [Date]) -> Bool {
  every at, date in dates {
    previous = dates.get(at - 1) else today
    today < date and previous < date and is_review_day(schedule, date) and every other: Date {
      if previous < other and is_review_day(schedule, other) { date <= other }
    }
  }
}

// Returns the dates of the next `count` reviews after today.
pub fn reviews_after(schedule: Schedule, today: Date, count: Size) -> List<Date> {
  claim if succeeds {
    result.size == count and are_reviews_after(schedule, today, result)
  }

  var coming = List<Date>()
  for done in 0..count {
    invariant coming.size == done and are_reviews_after(schedule, today, coming)

    coming.push(review_after(schedule, coming.last() else today))
  }

  coming
}

// The days whose events count at a review, including `first` and `last`.
pub data Window { months: Months, first: Date, last: Date }

pub fn Window.has(self, day: Date) -> Bool {
  claim result == (time.days_between(@first, day) >= 0 and time.days_between(day, @last) >= 0)

  @first <= day and day <= @last
}

// An event is mature once its own day and `maturity_days` more have ended. The whole window moves
// back by that much, so an event that's too new for one review isn't too old for the next.
pub fn window_before(review: Date, months: Months, maturity_days: Size) -> Window {
  claim if succeeds {
    every day: Date {
      (day <= result.last) == (time.days_between(day, review) > maturity_days)
    }
  }

  claim if succeeds {
    every day: Date {
      (day < result.first) == is_too_old(day, review, months, maturity_days)
    }
  }

  start = review.plus_months(-months) else fail OffCalendar {}
  first = start.plus_days(-maturity_days) else fail OffCalendar {}
  last = review.plus_days(-maturity_days - 1) else fail OffCalendar {}
  Window { months, first, last }
}

// Whether an event of this day was already mature `months` before the review.
pub spec fn is_too_old(day: Date, review: Date, months: Months, maturity_days: Int) -> Bool {
  review.plus_months(-months) is some(start) and time.days_between(day, start) > maturity_days
}

// Whether an event of this day is too old from `review` on, in this window or a shorter one, and
// isn't at any coming review before that.
pub spec fn is_drop_out(
  schedule: Schedule,
  today: Date,
  day: Date,
  months: Months,
  maturity_days: Int,
  review: Date,
) -> Bool {
  never_returns = every later: Date {
    every shorter: Months {
      if review <= later and shorter <= months { is_too_old(day, later, shorter, maturity_days) }
    }
  }

  is_first = every sooner: Date {
    if today < sooner and sooner < review and is_review_day(schedule, sooner) {
      not is_too_old(day, sooner, months, maturity_days)
    }
  }

  today < review and is_review_day(schedule, review) and never_returns and is_first
}

// Returns the first review after today at which an event of this day is too old for the window.
pub fn drop_out(
  schedule: Schedule,
  today: Date,
  day: Date,
  months: Months,
  maturity_days: Size,
) -> Date {
  claim if succeeds {
    is_drop_out(schedule, today, day, months, maturity_days, result)
  }

  var review = review_after(schedule, today)
  while window_before(review, months, maturity_days).first <= day {
    invariant today < review and is_review_day(schedule, review)
    invariant every sooner: Date {
      if today < sooner and sooner < review and is_review_day(schedule, sooner) {
        not is_too_old(day, sooner, months, maturity_days)
      }
    }

    review = review_after(schedule, review)
  }

  review
}
