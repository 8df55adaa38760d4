// Takes a forecast's advice on any day, holds the real review, and sees what comes of it.
import random
import time { Date }
import ../../calendar
import ../../events { Event, Measure }
import ../../outlook { Forecast, Outlook, Prospect }
import ../../recovery { Goal, Need }
import ../../review { Assessment, Grade }
import ../../shop { Shop }
import ../../target { Tally }
import ../../warnings { Stake, Warning }
import ../fixtures { day, good_order }
import ../samples { Question, many, plus, random_question, random_shop, risky_question, settled }
import ./seller { finish, rewound }

// One good order more: an open one that's done today, or a new one with this date.
type Deed = finish(Event) | add(Date)

// One number of a forecast, with what it promises.
data Advice { asked: Question, review: Date, prospect: Prospect, need: Need, goal: Goal }

fn advice_from(seed: u64) -> List<Advice> { many(40, random_question, seed).flat_map(advice_for) }

fn advice_for(asked: Question) -> List<Advice> {
  coming = asked.ask().forecast
  var found = List<Advice>()
  for prospect in coming.prospects {
    rule = prospect.assessment.rule
    if prospect.for_badge is some(need) {
      goal = Goal { line: rule.badge, minimum: rule.minimum }
      found.push(Advice { asked, review: coming.date, prospect, need, goal })
    }

    if prospect.to_avoid_probation is some(need) {
      goal = Goal { line: rule.probation else panic("probation has a line"), minimum: 0 }
      found.push(Advice { asked, review: coming.date, prospect, need, goal })
    }
  }

  found
}

// Holds the real review, after every open event is done today and new orders come on these dates.
fn held_if_faultless(
  asked: Question,
  date: Date,
  prospect: Prospect,
  new_orders: [Date],
) -> Assessment {
  measure = prospect.assessment.measure
  var entered = rewound(asked.shop, asked.today)
  for event in prospect.open { finish(edit entered, event, measure, asked.today) }
  for at, due in new_orders { entered.records.orders["good {at}"] = good_order(due) }
  held = review.held_on(entered, date)
  held.assessments.first_where(found => found.measure == measure)
    else panic("the measure has a rule")
}

// The open events that aren't among the deeds still happen, but are left out of the score.
fn Advice.is_met_by(self, deeds: [Deed]) -> Bool {
  new_orders = deeds.filter_map(deed => if deed is :add(date) { date } else { none })
  found = held_if_faultless(@asked, @review, @prospect, new_orders)
  others =
    @prospect.open.count(event => found.window.has(event.date) and not deeds.has(:finish(event)))
  tally = Tally { count: found.tally.count - others, points: found.tally.points - others }
  tally.count >= @goal.minimum and tally.meets(@goal.line)
}

fn Advice.finishing(self, first: Date, last: Date) -> List<Deed> {
  @prospect.open
    .filter(event => first <= event.date and event.date <= last)
    .map(event => Deed.finish(event))
}

// Returns what can still be done between two dates. That's the open events in a random order, and
// then `new_orders` new ones unless the dates have passed.
fn Advice.possible(
  self,
  edit rng: random.Rng,
  first: Date,
  last: Date,
  new_orders: Int,
) -> List<Deed> {
  var deeds = @finishing(first, last)
  rng.shuffle(edit deeds)
  days = max(first, @asked.today).through(last)
  if not days.is_empty() {
    for _ in 0..new_orders { deeds.push(:add(days[rng.below(days.size)])) }
  }

  deeds
}

test "the stated number can still be done within the stated dates, and works" (seed: u64) {
  var rng = random.new(seed)
  for advice in advice_from(seed) {
    :good_orders(count, first, last) = advice.need else continue
    deeds = advice.possible(edit rng, first, last, Int(count))
    expect deeds.size >= count
    expect advice.is_met_by(deeds[..Int(count)])
  }
}

test "the first and last of the stated dates count, and the days beyond them don't" (seed: u64) {
  for advice in advice_from(seed) {
    :good_orders(count, first, last) = advice.need else continue
    for date in [first, last] {
      deeds = advice.finishing(first, last) + List.filled(Int(count), Deed.add(date))
      expect advice.is_met_by(deeds[..Int(count)])

      all_but_one = copy deeds[..Int(count) - 1]
      expect not advice.is_met_by(all_but_one + [Deed.add(plus(last, 1))])

      // An earlier day may be in a wider window.
      if advice.prospect.assessment.rule.window_months.size == 1 {
        expect not advice.is_met_by(all_but_one + [Deed.add(plus(first, -1))])
      }
    }
  }
}

test "nothing less works, and nothing at all once it's too late or out of reach" (seed: u64) {
  var rng = random.new(seed)
  for advice in advice_from(seed) {
    long_ago = day("2026-01-01")
    newest_first = advice.finishing(long_ago, advice.prospect.assessment.window.last).reversed()
    plans = [
      advice.possible(edit rng, long_ago, advice.review, 12),
      newest_first + List.filled(12, Deed.add(advice.asked.today)),
    ]

    for plan in plans {
      for size in 0..=plan.size {
        if advice.need is :good_orders(count, _, _) and size >= count { break }
        expect not advice.is_met_by(plan[..size])
      }
    }
  }
}

// Enters good orders one at a time, until July's review gives the measure one of the wanted grades.
// No random shop needs 200, unless its target is out of reach.
fn orders_it_took(take entered: Shop, measure: Measure, wanted: [Grade]) -> i128? {
  july = day("2026-07-01")
  for count in 0..200 {
    held = review.held_on(entered, july)
    if wanted.has(held.assessments[Int(measure)].grade) { return count }
    entered.records.orders["good {count}"] = good_order(settled)
  }

  none
}

fn orders_stated(need: Need?) -> i128? {
  match need else return 0 {
    :good_orders(count, _, _) => count
    :too_late(_) => panic("there's still time")
    :out_of_reach => none
  }
}

test "the stated number of good orders is the first that works" (seed: u64, measure: Measure) {
  entered = random_shop(seed)
  prospect = Outlook.of(entered, settled).forecast.prospects[Int(measure)]
  expect orders_stated(prospect.for_badge) == orders_it_took(entered, measure, [:meets_target])
  expect orders_stated(prospect.to_avoid_probation)
    == orders_it_took(entered, measure, [:meets_target, :below_target, :too_few])
}

// Returns the dates of the new orders that make up the number, or none if nothing was promised.
fn new_orders_for(edit rng: random.Rng, need: Need?, open: [Event], today: Date) -> List<Date>? {
  :good_orders(count, first, last) = (need else return []) else return none
  missing = Int(count) - open.count(event => first <= event.date and event.date <= last)
  days = max(first, today).through(last)
  List.filled_by(max(missing, 0), _ => days[rng.below(days.size)])
}

test "a seller who reaches the number and makes no new mistake gets what it promised" (seed: u64) {
  var rng = random.new(seed)
  for asked in many(40, random_question, seed) {
    coming = asked.ask().forecast
    for prospect in coming.prospects {
      if new_orders_for(edit rng, prospect.for_badge, prospect.open, asked.today) is some(dates) {
        expect held_if_faultless(asked, coming.date, prospect, dates).grade == :meets_target
      }

      need = prospect.to_avoid_probation
      if new_orders_for(edit rng, need, prospect.open, asked.today) is some(dates) {
        expect held_if_faultless(asked, coming.date, prospect, dates).grade != :below_probation
      }
    }
  }
}

// One line of one measure, with what the forecast says about it.
data LineForecast {
  asked: Question,
  review: Date,
  prospect: Prospect,
  stake: Stake,
  warning: Warning?,
}

fn lines_from(seed: u64) -> List<LineForecast> {
  many(20, risky_question, seed).flat_map(asked => {
    Forecast { date, prospects, .. } = asked.ask().forecast
    prospects.flat_map(prospect => [
      LineForecast {
        asked,
        review: date,
        prospect,
        stake: :probation,
        warning: prospect.probation_warning,
      },
      LineForecast {
        asked,
        review: date,
        prospect,
        stake: :badge,
        warning: prospect.badge_warning,
      },
    ])
  })
}

// Returns dates in the shortest window for this many new orders, or for none once it has closed.
fn LineForecast.new_orders(self, edit rng: random.Rng, count: Int) -> List<Date> {
  Assessment { measure, rule, .. } = @prospect.assessment
  wait = @asked.shop.policy.maturity_days(measure, rule)
  shortest = calendar.window_before(@review, rule.window_months[0], wait)
  days = max(shortest.first, @asked.today).through(shortest.last)
  if days.is_empty() { [] } else { List.filled_by(count, _ => days[rng.below(days.size)]) }
}

fn LineForecast.held_with(self, new_orders: [Date]) -> Assessment {
  held_if_faultless(@asked, @review, @prospect, new_orders)
}

fn LineForecast.is_safe_with(self, new_orders: [Date]) -> Bool {
  grade = @held_with(new_orders).grade
  if @stake is :badge { grade is :meets_target } else { grade is not :below_probation }
}

test "the real review bears out both numbers of a warning, and its score" (seed: u64) {
  var rng = random.new(seed)
  for line in lines_from(seed) {
    warning = line.warning else continue
    dates = line.new_orders(edit rng, warning.count)
    held = line.held_with(dates)
    expect held.window == warning.window and held.tally == warning.tally
    expect line.is_safe_with(dates[1..]) and not line.is_safe_with(dates)

    if warning.safe_from is some(from) {
      expect not line.is_safe_with(line.new_orders(edit rng, Int(from) - 1))
      for more in [0, 1 + rng.below(40)] {
        expect line.is_safe_with(line.new_orders(edit rng, Int(from) + more))
      }
    } else {
      expect not line.is_safe_with(line.new_orders(edit rng, warning.count + rng.below(100)))
    }
  }
}

// The number may be reached on any of its dates, even those that only a wider window has.
test "a seller who goes past the number is never hurt without a warning" (seed: u64) {
  var rng = random.new(seed)
  for line in lines_from(seed) {
    Prospect { for_badge, to_avoid_probation, open, .. } = line.prospect
    need = if line.stake is :badge { for_badge } else { to_avoid_probation }
    reached = new_orders_for(edit rng, need, open, line.asked.today) else continue
    dates = reached + line.new_orders(edit rng, rng.below(20))
    expect line.is_safe_with(dates) or line.warning is not none
  }
}
