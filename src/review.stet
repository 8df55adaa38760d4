// Holds one review: counts each measure's events, grades them, and decides the shop's standing.
import time { Date }
import ./calendar { Window }
import ./events { Event, Measure }
import ./policy { Rule }
import ./shop { Shop }
import ./target { Tally }

pub type Grade = meets_target | too_few | below_target | below_probation
pub type Standing = badge | no_badge | probation

pub data Review { date: Date, standing: Standing, assessments: List<Assessment> }

// `hurting` has the events that counted, and that earned less than the badge's target.
pub data Assessment {
  measure: Measure,
  rule: Rule,
  window: Window,
  tally: Tally,
  grade: Grade,
  hurting: List<Event>,
}

// A window that a review could use, and what it would count there.
pub data Candidate { window: Window, tally: Tally }

// What a review knows about one measure. The candidates go from the shortest to the widest.
pub data Evidence { measure: Measure, rule: Rule, events: List<Event>, candidates: List<Candidate> }
  where candidates.size > 0, not rule.badge.is_above(measure.best)

// Returns every review that has been held, from the first.
pub fn replay(shop: Shop, today: Date) -> List<Review> {
  calendar.reviews_through(shop.policy.reviews, today)
    .map(date => hold(date, gather(shop, date, date)))
}

// Collects the evidence for a review on `date`, from what had happened by the day `as_of`.
pub fn gather(shop: Shop, date: Date, as_of: Date) -> List<Evidence> {
  var gathered = List<Evidence>()
  for measure in Measure.all {
    rule = shop.policy.rule(measure) else continue
    known = events.of_measure(shop.records, measure, shop.policy.reply_days, as_of)
    candidates = rule.window_months.map(months => {
      window = calendar.window_before(date, months, shop.policy.maturity_days(measure, rule))
      Candidate { window, tally: count_in(window, known) }
    })

    gathered.push(Evidence { measure, rule, events: known, candidates })
  }

  gathered
}

fn count_in(window: Window, known: [Event]) -> Tally {
  claim result.count
    == known.count(event => window.has(event.date) and event.outcome is not :open(_))
  claim result.points
    == known.sum(event => if window.has(event.date) { Int(event.points() else 0) } else { 0 })

  earned = known.filter_map(event => if window.has(event.date) { event.points() } else { none })
  Tally { count: earned.size, points: earned.sum(points => Int(points)) }
}

pub fn hold(date: Date, evidence: [Evidence]) -> Review {
  assessments = evidence.map(assess)
  Review {
    date,
    standing: standing_for(assessments.map(assessment => assessment.grade)),
    assessments,
  }
}

// Whether a review would use the candidate at `at`, if every window had `extra` more events. It
// uses the shortest one that has enough, or else the widest.
pub spec fn is_chosen(candidates: [Candidate], at: Int, enough: Int, extra: Int) -> Bool {
  0 <= at < candidates.size
    and (at == candidates.size - 1 or candidates[at].tally.count + extra >= enough)
    and every shorter in 0..at { candidates[shorter].tally.count + extra < enough }
}

pub spec fn earns_badge(rule: Rule, points: Int, count: Int) -> Bool {
  count >= rule.minimum and target.reaches(points, count, rule.badge)
}

// Nobody is put on probation for having few orders, or for a score that's on the line.
pub spec fn earns_probation(rule: Rule, points: Int, count: Int) -> Bool {
  count >= rule.minimum and rule.probation is some(line) and not target.reaches(points, count, line)
}

pub fn assess(evidence: Evidence) -> Assessment {
  claim every at, candidate in evidence.candidates {
    if is_chosen(evidence.candidates, at, evidence.rule.widen_below, 0) {
      result.window == candidate.window and result.tally == candidate.tally
    }
  }

  claim (result.grade is :meets_target)
    == earns_badge(evidence.rule, result.tally.points, result.tally.count)

  rule = evidence.rule
  chosen = evidence.candidates.find_where(candidate => candidate.tally.count >= rule.widen_below)
    else (evidence.candidates.size - 1)
  Candidate { window, tally } = evidence.candidates[chosen]
  Assessment {
    measure: evidence.measure,
    rule,
    window,
    tally,
    grade: grade_for(tally, rule),
    hurting: evidence.events.filter(event => window.has(event.date) and hurts(event, rule)),
  }
}

pub fn hurts(event: Event, rule: Rule) -> Bool {
  claim result == (event.points() is some(points) and not target.reaches(points, 1, rule.badge))

  event.points() is some(points) and rule.badge.is_above(points)
}

fn grade_for(tally: Tally, rule: Rule) -> Grade {
  claim (result is :too_few) == (tally.count < rule.minimum)
  claim (result is :meets_target) == earns_badge(rule, tally.points, tally.count)
  claim (result is :below_probation) == earns_probation(rule, tally.points, tally.count)

  if tally.count < rule.minimum { return :too_few }
  if tally.meets(rule.badge) { return :meets_target }
  if rule.probation is some(line) and not tally.meets(line) {
    :below_probation
  } else {
    :below_target
  }
}

pub fn standing_for(grades: [Grade]) -> Standing {
  claim (result is :probation) == any grade in grades { grade is :below_probation }
  claim (result is :badge) == every grade in grades { grade is :meets_target }

  if grades.has(:below_probation) { return :probation }
  if grades.all(grade => grade is :meets_target) { :badge } else { :no_badge }
}
