// Holds one review: counts each measure's events, grades them, and decides the shop's standing.
part lemmas/review

import time { Date }
import ./calendar { Window }
import ./events { Event, Measure, open_dates_of, verdicts_of }
import ./policy { Rule }
import ./rules { Case, Score, is_chosen }
import ./shop { Shop }
import ./target { Tally }
import ./verdicts { Verdict }

pub type Grade = meets_target | too_few | below_target | below_probation
pub type Standing = badge | no_badge | probation

pub data Review { date: Date, standing: Standing, assessments: List<Assessment> }

// `hurting` has the events that counted, and that earned less than the badge's target.
pub data Assessment {
  measure: Measure,
  rule: Rule,
  window: Window,
  tally: Tally,
  grade: Grade,
  hurting: List<Event>,
}

// A window that a review could use, what it would count there, and how many more events are open.
pub data Candidate { window: Window, tally: Tally, open: Size }
  where tally.points <= 5 * tally.count

// The review will count the open events too, however they end.
pub fn Candidate.volume(self) -> Int { @tally.count + @open }

// What a review knows about one measure. The candidates go from the shortest to the widest.
pub data Evidence { measure: Measure, rule: Rule, events: List<Event>, candidates: List<Candidate> }
  where candidates.size > 0,
    candidates.size == rule.window_months.size,
    not rule.badge.is_above(measure.best)

// Returns the position of the window that the review would use, if each had `extra` more events.
pub fn Evidence.chosen_with(self, extra: i128) -> Size {
  claim every at: Int {
    is_chosen(scores_of(@candidates), at, @rule.widen_below, extra) == (at == result)
  }

  @candidates.find_where(candidate => extra >= @rule.widen_below - candidate.volume())
    else (@candidates.size - 1)
}

// Whether a new event can still mature in time. The windows all close on the same day.
pub fn Evidence.can_add(self, today: Date) -> Bool { today <= @candidates[0].window.last }

pub spec fn score_in(candidate: Candidate) -> Score {
  Score { count: candidate.tally.count, points: candidate.tally.points, open: candidate.open }
}

pub spec fn scores_of(candidates: [Candidate]) -> [Score] {
  candidates.map(candidate => score_in(candidate))
}

pub spec fn Evidence.case(self, shop: Shop, date: Date, as_of: Date) -> Case {
  Case { shop, measure: @measure, rule: @rule, review: date, as_of }
}

// Whether these are the case's real events, windows and scores.
pub spec fn Evidence.is_for(self, case: Case) -> Bool {
  @measure == case.measure
    and @rule == case.rule
    and verdicts_of(@events) == case.judged()
    and scores_of(@candidates) == case.scores()
    and every at, months in @rule.window_months { case.has_window(months, @candidates[at].window) }
}

pub spec fn is_gathered(gathered: [Evidence], shop: Shop, date: Date, as_of: Date) -> Bool {
  gathered.map(evidence => evidence.measure) == rules.judged_measures(shop.policy)
    and every evidence in gathered {
      rules.rule_for(shop.policy, evidence.measure) == evidence.rule
        and evidence.is_for(evidence.case(shop, date, as_of))
    }
}

// Returns every review that has been held, from the first.
pub fn replay(shop: Shop, today: Date) -> List<Review> {
  claim if succeeds {
    calendar.are_reviews_through(shop.policy.reviews, today, result.map(held => held.date))
  }

  claim if succeeds {
    every held in result {
      rules.is_reviewed(shop, held.date, held.date, held.assessments, held.standing)
    }
  }

  calendar.reviews_through(shop.policy.reviews, today).map(date => held_on(shop, date))
}

// Returns what the review of this day finds, going by what had happened by then.
pub fn held_on(shop: Shop, date: Date) -> Review {
  claim if succeeds {
    result.date == date and rules.is_reviewed(shop, date, date, result.assessments, result.standing)
  }

  hold(date, gather(shop, date, date))
}

// Collects the evidence for a review on `date`, from what had happened by the day `as_of`.
pub fn gather(shop: Shop, date: Date, as_of: Date) -> List<Evidence> {
  claim if succeeds { is_gathered(result, shop, date, as_of) }

  var gathered = List<Evidence>()
  for measure in Measure.all {
    rule = shop.policy.rule(measure) else continue
    gathered.push(gather_one(shop, measure, rule, date, as_of))
  }

  gathered
}

fn gather_one(shop: Shop, measure: Measure, rule: Rule, date: Date, as_of: Date) -> Evidence {
  require not rule.badge.is_above(measure.best)

  claim if succeeds {
    result.is_for(Case { shop, measure, rule, review: date, as_of })
  }

  known = events.of_measure(shop.records, measure, shop.policy.reply_days, as_of)
  candidates = rule.window_months.map(months => {
    window = calendar.window_before(date, months, shop.policy.maturity_days(measure, rule))
    Candidate { window, tally: count_in(window, known), open: open_in(window, known) }
  })

  spec case = Case { shop, measure, rule, review: date, as_of }

  prove every at, months in rule.window_months {
    score_in(candidates[at]) == case.score(months)
  } by {
    window_is_covered(case, months, candidates[at].window)
  }

  Evidence { measure, rule, events: known, candidates }
}

fn count_in(window: Window, known: [Event]) -> Tally {
  spec counted = within(window, verdicts_of(known))
  claim result.count == counted.size
      and result.points == counted.sum(verdict => verdict.points) by {
    events_add_up(window, known)
  }

  earned = known.filter_map(event => if window.has(event.date) { event.points() } else { none })
  Tally { count: earned.size, points: earned.sum(points => Int(points)) }
}

fn open_in(window: Window, known: [Event]) -> Size {
  claim result == open_dates_of(known).count(day => window.first <= day and day <= window.last) by {
    open_events_add_up(window, known)
  }

  known.count(event => window.has(event.date) and event.outcome is :open(_))
}

fn hold(date: Date, evidence: [Evidence]) -> Review {
  assessments = evidence.map(assess)
  Review {
    date,
    standing: standing_for(assessments.map(assessment => assessment.grade)),
    assessments,
  }
}

pub fn assess(evidence: Evidence) -> Assessment {
  claim every at, candidate in evidence.candidates {
    if is_chosen(scores_of(evidence.candidates), at, evidence.rule.widen_below, 0) {
      result.window == candidate.window
        and result.tally == candidate.tally
        and rules.is_graded(evidence.rule, score_in(candidate), result.grade)
    }
  }

  claim every case: Case {
    if evidence.is_for(case) { case.is_assessed(result) }
  }

  rule = evidence.rule
  chosen = evidence.chosen_with(0)
  Candidate { window, tally, .. } = evidence.candidates[chosen]
  proof hurting_is_listed(window, rule, evidence.events)
  prove every case: Case {
    if evidence.is_for(case) { within(window, case.judged()) == case.counted(window.months) }
  }

  Assessment {
    measure: evidence.measure,
    rule,
    window,
    tally,
    grade: grade_for(evidence.candidates[chosen], rule),
    hurting: evidence.events.filter(event => window.has(event.date) and hurts(event, rule)),
  }
}

pub fn hurts(event: Event, rule: Rule) -> Bool {
  claim result == (event.points() is some(points) and not target.reaches(points, 1, rule.badge))

  event.points() is some(points) and rule.badge.is_above(points)
}

// Open events can't earn the badge yet, but they can give the review enough to impose probation.
fn grade_for(candidate: Candidate, rule: Rule) -> Grade {
  claim rules.is_graded(rule, score_in(candidate), result)

  tally = candidate.tally
  if candidate.volume() < rule.minimum { return :too_few }
  if rule.probation is some(line) and not tally.meets(line) { return :below_probation }
  if tally.count < rule.minimum { return :too_few }
  if tally.meets(rule.badge) { :meets_target } else { :below_target }
}

pub fn standing_for(grades: [Grade]) -> Standing {
  claim (result is :probation) == any grade in grades { grade is :below_probation }
  claim (result is :badge) == every grade in grades { grade is :meets_target }

  if grades.has(:below_probation) { return :probation }
  if grades.all(grade => grade is :meets_target) { :badge } else { :no_badge }
}

spec fn within(window: Window, judged: [Verdict]) -> [Verdict] {
  judged.filter(verdict => window.has(verdict.date))
}
