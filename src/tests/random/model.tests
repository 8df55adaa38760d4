// Compares the library's answers for random shops with a plain model. The model states the rules
// again, and must share no code with what it checks, or with the claims' spec functions.
import time { Date }
import ../../events { Measure, Source }
import ../../outlook { Outlook }
import ../../pace { Pace, Stretch }
import ../../policy { Rule }
import ../../records { Message, Order }
import ../../review { Assessment, Standing }
import ../../shop { Shop }
import ../../target
import ../../warnings { Stake, Warning }
import ../fixtures { day }
import ../samples {
  AheadQuestion, Question, ahead_question, many, plus, random_question, random_shop, risky_question,
}

data Result { source: Source, date: Date, points: Int }

fn model_reply(source: Source, messages: [Message], allowed: Int, as_of: Date) -> Result? {
  date = (try messages.min_by(message => message.received)).received
  due = plus(date, allowed)
  if messages.any(message => message.answered is some(on) and on <= due and on <= as_of) {
    return Result { source, date, points: 1 }
  }

  if due < as_of { Result { source, date, points: 0 } } else { none }
}

fn model_dispatch(source: Source, order: Order, as_of: Date) -> Result? {
  date = try (order.extended_to + [order.ship_by]).max()
  if order.canceled is some(on) and on <= date { return none }
  if order.shipped is some(on) and on <= date and on <= as_of {
    return Result { source, date, points: 1 }
  }

  if date < as_of { Result { source, date, points: 0 } } else { none }
}

fn model_rating(source: Source, order: Order, as_of: Date) -> Result? {
  var found: Result? = none
  for date in order.placed.through(as_of) {
    rating = order.ratings.last_where(rating => rating.given == date) else continue
    found = Result { source, date, points: rating.stars }
  }

  found
}

// Returns all that's been judged by `as_of`, however old or new it is.
fn model_results(entered: Shop, measure: Measure, as_of: Date) -> List<Result> {
  allowed = Int(entered.policy.reply_days)
  var results = entered.records.orders.filter_map((id, order) => match measure {
    :dispatch => model_dispatch(:order(id), order, as_of)
    :replies => model_reply(:order(id), order.messages, allowed, as_of)
    :ratings => model_rating(:order(id), order, as_of)
  })

  if measure is :replies {
    results += entered.records.inquiries.filter_map(
      (id, messages) => model_reply(:inquiry(id), messages, allowed, as_of)
    )
  }

  results
}

fn conversation_begun(source: Source, messages: [Message], as_of: Date) -> (Source, Date)? {
  (source, try messages.map(message => message.received).filter(on => on <= as_of).min())
}

fn dispatch_begun(source: Source, order: Order, as_of: Date) -> (Source, Date)? {
  if as_of < order.placed or (order.canceled is some(on) and on <= as_of) { return none }
  (source, try (order.extended_to + [order.ship_by]).max())
}

// Returns what has begun by `as_of`, and has been neither judged nor called off.
fn model_open(entered: Shop, measure: Measure, as_of: Date) -> List<(Source, Date)> {
  var begun = entered.records.orders.filter_map((id, order) => match measure {
    :dispatch => dispatch_begun(:order(id), order, as_of)
    :replies => conversation_begun(:order(id), order.messages, as_of)
    :ratings => none
  })

  if measure is :replies {
    begun += entered.records.inquiries.filter_map(
      (id, messages) => conversation_begun(:inquiry(id), messages, as_of)
    )
  }

  judged = model_results(entered, measure, as_of).map(one => one.source)
  begun.filter(((source, _)) => not judged.has(source))
}

fn model_wait(entered: Shop, found: Assessment) -> Int {
  Int(found.rule.wait_days) + if found.measure is :replies { entered.policy.reply_days } else { 0 }
}

fn months_before(date: Date, months: Int) -> Date {
  date.plus_months(-months) else panic("off the calendar")
}

// Whether a review on `date` counts an event of this day, in a window of this length.
fn model_covers(entered: Shop, found: Assessment, date: Date, months: Int, dated: Date) -> Bool {
  mature = plus(dated, model_wait(entered, found))
  months_before(date, months) <= mature and mature < date
}

fn is_below(results: [Result], line: target.Target) -> Bool {
  results.sum(one => one.points * line.denominator - line.numerator) < 0
}

fn check_review(entered: Shop, date: Date, as_of: Date, standing: Standing, all: [Assessment]) {
  terms = entered.policy
  rules = [
    (Measure.dispatch, terms.dispatch),
    (Measure.replies, terms.replies),
    (Measure.ratings, terms.ratings),
  ]
  expect all.map(found => (found.measure, some(found.rule)))
    == rules.filter(((_, rule)) => rule is not none)

  var expected = Standing.badge
  for found in all {
    rule = found.rule
    judged = model_results(entered, found.measure, as_of)
    open = model_open(entered, found.measure, as_of)
    var counted = List<Result>(), volume = 0, months_used = 0
    for months in rule.window_months {
      counted = judged.filter(one => model_covers(entered, found, date, months, one.date))
      volume =
        counted.size + open.count(((_, dated)) => model_covers(entered, found, date, months, dated))
      months_used = months
      if volume >= rule.widen_below { break }
    }

    expect found.window.months == months_used
    expect found.tally.count == counted.size
      and found.tally.points == counted.sum(one => one.points)
    expect found.hurting.map(event => event.source)
      == counted.filter(one => is_below([one], rule.badge)).map(one => one.source)

    is_judged = counted.size >= rule.minimum
    is_on_probation =
      volume >= rule.minimum and rule.probation is some(line) and is_below(counted, line)
    expect (found.grade is :too_few) == (not is_judged and not is_on_probation)
    expect (found.grade is :meets_target) == (is_judged and not is_below(counted, rule.badge))
    expect (found.grade is :below_probation) == is_on_probation

    if is_on_probation { expected = :probation }
    if expected is :badge and (not is_judged or is_below(counted, rule.badge)) {
      expected = :no_badge
    }
  }

  expect standing == expected
}

fn check_outlook(entered: Shop, today: Date, view: Outlook) {
  for held in view.history {
    check_review(entered, held.date, held.date, held.standing, held.assessments)
  }

  coming = view.forecast
  check_review(
    entered,
    coming.date,
    today,
    coming.standing,
    coming.prospects.map(prospect => prospect.assessment),
  )
}

test "every review and forecast matches a plain model" (seed: u64, days: u8) {
  entered = random_shop(seed)
  today = plus(day("2026-04-15"), days)
  check_outlook(entered, today, Outlook.of(entered, today))
}

test "so does a later review, on any schedule" (seed: u64) {
  asked = random_question(seed)
  check_outlook(asked.shop, asked.today, asked.ask())
}

test "what's listed as open is all that has begun and isn't judged yet" (seed: u64) {
  asked = random_question(seed)
  for prospect in asked.ask().forecast.prospects {
    expected = model_open(asked.shop, prospect.assessment.measure, asked.today)
    expect prospect.open.map(event => (event.source, event.date))
      == expected.sorted_by(((_, dated)) => dated)
  }
}

fn is_review_day(announced: [Date], date: Date) -> Bool {
  last = announced[announced.size - 1]
  if date <= last { return announced.has(date) }
  deciding = announced.last_items(if plus(last, 1).day == 1 { 2 } else { 1 })
  usual = deciding.map(listed => listed.day).max() else panic("a schedule has a date")
  date.day == usual or (date.day < usual and plus(date, 1).day == 1)
}

test "reviews are held on the schedule's days, and the one asked for is forecast" (seed: u64) {
  asked = random_question(seed)
  view = asked.ask()
  days = day("2026-01-01")
    .through(day("2027-12-31"))
    .filter(date => is_review_day(asked.shop.policy.reviews, date))
  expect view.history.map(held => held.date) == days.filter(date => date <= asked.today)
  expect view.forecast.date
    == days.first_where(date => asked.today < date and (asked.not_before else date) <= date)
}

// What a review would find in one window, once its open events have ended well.
data Trial { months: Int, open: Int, count: Int, points: Int }

// Returns what the forecast review would find with 0, 1, 2 and so on new good events. Nothing
// changes after 500 in a random shop.
fn model_trials(asked: Question, date: Date, found: Assessment) -> List<Trial> {
  best = if found.measure is :ratings { 5 } else { 1 }
  judged = model_results(asked.shop, found.measure, asked.today)
  still_open = model_open(asked.shop, found.measure, asked.today)
  windows = found.rule.window_months.map(months => {
    counted = judged.filter(one => model_covers(asked.shop, found, date, months, one.date))
    open = still_open.count(((_, dated)) => model_covers(asked.shop, found, date, months, dated))
    points = counted.sum(one => one.points) + open * best
    Trial { months, open, count: counted.size + open, points }
  })

  List.filled_by(500, new => {
    used = windows.first_where(window => window.count + new >= found.rule.widen_below)
      else windows[windows.size - 1]
    Trial { ..used, count: used.count + new, points: used.points + new * best }
  })
}

fn Trial.is_safe(self, rule: Rule, stake: Stake) -> Bool {
  line = (if stake is :badge { rule.badge } else { rule.probation }) else return true
  is_under = @points * line.denominator < line.numerator * @count
  if @count < rule.minimum { stake is :probation } else { not is_under }
}

fn check_warning(stated: Warning?, trials: [Trial], rule: Rule, stake: Stake) {
  safe = trials.map(trial => trial.is_safe(rule, stake))
  first_safe = safe.find(true) else safe.size
  dip = safe[first_safe..].find(false)
  expect stated?.count == dip.map(after => first_safe + after)

  Warning { count, window, open, tally, safe_from } = stated else return
  expect Trial { months: window.months, open, count: tally.count, points: tally.points }
    == trials[count]
  last_unsafe = safe.find_last_where(is_safe => not is_safe) else count
  expect safe_from == if last_unsafe == safe.size - 1 { none } else { i128(last_unsafe + 1) }
}

test "the warnings are those that trying each number in turn would give" (seed: u64) {
  for asked in many(20, risky_question, seed) {
    coming = asked.ask().forecast
    for prospect in coming.prospects {
      found = prospect.assessment
      is_closed = plus(asked.today, model_wait(asked.shop, found)) >= coming.date
      trials = if is_closed { [] } else { model_trials(asked, coming.date, found) }
      check_warning(prospect.probation_warning, trials, found.rule, :probation)
      check_warning(prospect.badge_warning, trials, found.rule, :badge)
    }
  }
}

test "every mistake that can still count is listed, and drops out on its date" (seed: u64) {
  asked = random_question(seed)
  view = asked.ask()
  later = review.replay(asked.shop, day("2027-03-31")).filter(held => held.date > asked.today)
  for at, prospect in view.forecast.prospects {
    found = prospect.assessment
    latest = view.history.last().map(held => held.assessments[at].window) else found.window
    widths = found.rule.window_months
    wait = model_wait(asked.shop, found)
    expected = model_results(asked.shop, found.measure, asked.today)
      .filter(one => is_below([one], found.rule.badge))
      .filter(
        one => one.date >= latest.first or later.any(held => {
          widths.any(months => plus(one.date, wait) >= months_before(held.date, months))
        })
      )
      .sorted_by(one => one.date)
    expect prospect.mistakes.map(mistake => mistake.event.source) == expected.map(one => one.source)

    for position, mistake in prospect.mistakes {
      expect mistake.event.date == expected[position].date
      expect (mistake.effect is :counted) == found.hurting.has(mistake.event)
      expect (mistake.effect is :not_mature) == (mistake.event.date > found.window.last)
      expect mistake.drop_outs.map(drop_out => drop_out.months)
        == widths.sorted_by(months => months != found.window.months)
      for drop_out in mistake.drop_outs {
        gone = later.first_where(held => {
          plus(mistake.event.date, wait) < months_before(held.date, drop_out.months)
        })

        expect drop_out.review == gone?.date
      }
    }
  }
}

fn model_pace(asked: AheadQuestion, measure: Measure) -> Pace {
  AheadQuestion { shop: entered, today, chosen, .. } = asked
  dates = model_results(entered, measure, today).map(one => one.date)
    + model_open(entered, measure, today).map(((_, dated)) => dated)
  var in_hand = Map<Stretch, Size>()
  for stretch in 1..=12 {
    its_days = plus(today, 30 * stretch - 29).through(plus(today, 30 * stretch))
    due = dates.count(dated => its_days.has(dated))
    if measure is :dispatch and due > 0 { in_hand[stretch] = due }
  }

  if [chosen.orders, chosen.conversations, chosen.ratings][Int(measure)] is some(count) {
    return Pace { measure, count, days: 30, in_hand }
  }

  var begun = List<Date>()
  for _, order in entered.records.orders {
    begun += [order.placed] + order.messages.map(message => message.received)
  }

  for _, messages in entered.records.inquiries {
    begun += messages.map(message => message.received)
  }

  // This goes back a day at a time, while there's a record from before the days so far.
  var days = plus(today, -29).through(today)
  while days.size < 90 and begun.any(date => date < days[0]) { days.insert(0, plus(days[0], -1)) }
  Pace { measure, count: dates.count(dated => days.has(dated)), days: days.size, in_hand }
}

test "the paces match a plain model, and the reviews ahead are the next ones" (seed: u64) {
  asked = ahead_question(seed)
  view = asked.ask()
  judged = Outlook.of(asked.shop, asked.today).forecast.prospects
  expect view.paces == judged.map(prospect => model_pace(asked, prospect.assessment.measure))

  days = plus(asked.today, 1)
    .through(day("2027-12-31"))
    .filter(date => is_review_day(asked.shop.policy.reviews, date))
  expect view.reviews.map(coming => coming.date) == days[..asked.count]
}
