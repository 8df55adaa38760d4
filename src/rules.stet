// What a review has to find, for claims to measure the code against. It starts from the shop as it
// was entered, and must share no code with the modules that it judges.
import time { Date }
import ./calendar { Months, Window }
import ./events { Measure }
import ./mistakes { Mistake }
import ./outlook { Forecast, Prospect }
import ./policy { Policy, Rule }
import ./recovery { Goal, Need }
import ./review { Assessment, Grade, Standing }
import ./shop { Shop }
import ./target
import ./verdicts { Verdict }
import ./warnings { Stake, Warning }

// One measure at one review, going by what had happened by the day `as_of`.
pub spec data Case { shop: Shop, measure: Measure, rule: Rule, review: Date, as_of: Date }

// What a window has: the events that are judged, their points, and the events that are still open.
pub spec data Score { count: Int, points: Int, open: Int }

pub spec fn rule_for(terms: Policy, measure: Measure) -> Rule? {
  match measure {
    :dispatch => terms.dispatch
    :replies => terms.replies
    :ratings => terms.ratings
  }
}

pub spec fn Case.maturity_days(self) -> Int {
  Int(@rule.wait_days) + if @measure is :replies { Int(@shop.policy.reply_days) } else { 0 }
}

// Whether an event of this day is mature, and isn't too old for a window of this length.
pub spec fn Case.covers(self, months: Months, day: Date) -> Bool {
  time.days_between(day, @review) > @maturity_days()
    and not calendar.is_too_old(day, @review, months, @maturity_days())
}

pub spec fn Case.has_window(self, months: Months, window: Window) -> Bool {
  window.months == months
    and time.days_between(window.last, @review) == @maturity_days() + 1
    and every day: Date {
      @covers(months, day) == (window.first <= day and day <= window.last)
    }
}

pub spec fn Case.judged(self) -> [Verdict] {
  verdicts.on_records(@shop.records, @measure, @shop.policy.reply_days, @as_of)
}

pub spec fn Case.counted(self, months: Months) -> [Verdict] {
  @judged().filter(verdict => @covers(months, verdict.date))
}

pub spec fn Case.open_dates(self) -> [Date] {
  verdicts.open_dates(@shop.records, @measure, @shop.policy.reply_days, @as_of)
}

pub spec fn Case.score(self, months: Months) -> Score {
  Score {
    count: @counted(months).size,
    points: @counted(months).sum(verdict => verdict.points),
    open: @open_dates().count(day => @covers(months, day)),
  }
}

// The score in each of the rule's windows, from the shortest to the widest.
pub spec fn Case.scores(self) -> [Score] { @rule.window_months.map(months => @score(months)) }

// By the review, an open event will have been judged one way or the other.
pub spec fn Score.volume(self) -> Int { @count + @open }

// The points that a window's mistakes have lost, where a good event earns `best`.
pub spec fn Score.lost(self, best: Int) -> Int { @count * best - @points }

// What a window would have if these were its only events. Lemmas use it to take one at a time.
pub spec fn Case.score_among(self, months: Months, judged: [Verdict]) -> Score {
  counted = judged.filter(verdict => @covers(months, verdict.date))
  Score { count: counted.size, points: counted.sum(verdict => verdict.points), open: 0 }
}

// Whether a review would use the window at `at`, if every window had `extra` more events. It uses
// the shortest one that has enough, or else the widest.
pub spec fn is_chosen(scores: [Score], at: Int, enough: Int, extra: Int) -> Bool {
  0 <= at < scores.size
    and (at == scores.size - 1 or scores[at].volume() + extra >= enough)
    and every shorter in 0..at { scores[shorter].volume() + extra < enough }
}

pub spec fn earns_badge(rule: Rule, score: Score) -> Bool {
  score.count >= rule.minimum and target.reaches(score.points, score.count, rule.badge)
}

// Nobody is put on probation for having few orders, or for a score that's on the line.
pub spec fn earns_probation(rule: Rule, score: Score) -> Bool {
  score.volume() >= rule.minimum
    and rule.probation is some(line)
    and not target.reaches(score.points, score.count, line)
}

pub spec fn is_graded(rule: Rule, score: Score, grade: Grade) -> Bool {
  (grade is :meets_target) == earns_badge(rule, score)
    and (grade is :below_probation) == earns_probation(rule, score)
    and (grade is :too_few) == (score.count < rule.minimum and not earns_probation(rule, score))
}

// Whether this has the right window, score and grade, and lists just the events that hurt.
pub spec fn Case.is_assessed(self, found: Assessment) -> Bool {
  counted = @counted(found.window.months)
  score = @score(found.window.months)
  is_right_length = any at, months in @rule.window_months {
    is_chosen(@scores(), at, @rule.widen_below, 0) and @has_window(months, found.window)
  }

  is_right_length
    and score.count == found.tally.count
    and score.points == found.tally.points
    and is_graded(@rule, score, found.grade)
    and (every event in found.hurting { event.outcome is not :open(_) })
    and events.verdicts_of(found.hurting)
      == counted.filter(verdict => not target.reaches(verdict.points, 1, @rule.badge))
}

pub spec fn case_of(entered: Shop, found: Assessment, date: Date, as_of: Date) -> Case {
  Case { shop: entered, measure: found.measure, rule: found.rule, review: date, as_of }
}

// Whether every measure that has a rule is assessed by it, and the standing follows from the
// grades.
pub spec fn is_reviewed(
  entered: Shop,
  date: Date,
  as_of: Date,
  all: [Assessment],
  standing: Standing,
) -> Bool {
  is_each_assessed = every found in all {
    rule_for(entered.policy, found.measure) == found.rule
      and case_of(entered, found, date, as_of).is_assessed(found)
  }

  is_each_assessed
    and all.map(found => found.measure) == judged_measures(entered.policy)
    and (standing is :probation) == (any found in all { found.grade is :below_probation })
    and (standing is :badge) == (every found in all { found.grade is :meets_target })
}

pub spec fn judged_measures(terms: Policy) -> [Measure] {
  Measure.all.filter(measure => rule_for(terms, measure) is not none)
}

// Whether the review would use the window at `at` and find the goal met, with `good` more events in
// it that each earn `best`. Its open events come first. The rest are new, which takes `can_add`.
pub spec fn would_meet(
  scores: [Score],
  at: Int,
  widen_below: Int,
  goal: Goal,
  best: Int,
  can_add: Bool,
  good: Int,
) -> Bool {
  score = scores.get(at) else return false
  good >= 0
    and (can_add or good <= score.open)
    and is_chosen(scores, at, widen_below, max(good - score.open, 0))
    and score.count + good >= goal.minimum
    and target.reaches(score.points + good * best, score.count + good, goal.line)
}

pub spec fn Case.best(self) -> Int {
  if @measure is :ratings { 5 } else { 1 }
}

pub spec fn Case.is_met_in(self, at: Int, goal: Goal, can_add: Bool, good: Int) -> Bool {
  would_meet(@scores(), at, @rule.widen_below, goal, @best(), can_add, good)
}

pub spec fn Case.is_met_with(self, goal: Goal, can_add: Bool, good: Int) -> Bool {
  any at in 0..@rule.window_months.size { @is_met_in(at, goal, can_add, good) }
}

pub spec fn Case.takes_at_least(self, goal: Goal, can_add: Bool, count: Int) -> Bool {
  every fewer: i128 {
    if fewer < count { not @is_met_with(goal, can_add, fewer) }
  }
}

pub spec fn Case.is_never_met(self, goal: Goal, can_add: Bool) -> Bool {
  every good: i128 { not @is_met_with(goal, can_add, good) }
}

// Whether these are the days of the window at `at`, which all count in the wider windows too.
pub spec fn Case.spans(self, at: Int, first: Date, last: Date) -> Bool {
  widths = @rule.window_months
  0 <= at < widths.size
    and (every day: Date { @covers(widths[at], day) == (first <= day and day <= last) })
    and every wider in at..widths.size {
      every day: Date {
        if first <= day and day <= last { @covers(widths[wider], day) }
      }
    }
}

// Whether nothing that happens from now on can mature in time.
pub spec fn Case.is_closed(self) -> Bool { time.days_between(@as_of, @review) <= @maturity_days() }

pub spec fn Case.is_needed(self, goal: Goal, need: Need) -> Bool {
  can_add = not @is_closed()
  match need {
    :good_orders(count, first, last) => @takes_at_least(goal, can_add, count)
      and any at in 0..@rule.window_months.size {
        @spans(at, first, last) and @is_met_in(at, goal, can_add, count)
      }
    :too_late(count) => @is_never_met(goal, can_add)
      and @is_met_with(goal, true, count)
      and @takes_at_least(goal, true, count)
    :out_of_reach => @is_never_met(goal, true)
  }
}

// Whether there's a right number for each line that the measure misses, and for no other.
pub spec fn Case.is_advised(self, prospect: Prospect) -> Bool {
  Prospect { assessment, for_badge, to_avoid_probation, .. } = prospect
  badge = Goal { line: @rule.badge, minimum: @rule.minimum }
  (for_badge is none) == (assessment.grade is :meets_target)
    and (to_avoid_probation is none) == (assessment.grade is not :below_probation)
    and (if for_badge is some(need) { @is_needed(badge, need) } else { true })
    and (if to_avoid_probation is some(need) {
      @rule.probation is some(line) and @is_needed(Goal { line, minimum: 0 }, need)
    } else {
      true
    })
}

// What a window would have once its open events had ended well, and `new` good ones had come.
pub spec fn Score.improved(self, best: Int, new: Int) -> Score {
  Score { count: @volume() + new, points: @points + (@open + new) * best, open: 0 }
}

// One line of a rule, and the windows' scores that new good events would be added to.
pub spec data Risk { scores: List<Score>, rule: Rule, best: Int, stake: Stake }

pub spec fn Risk.is_safe_in(self, at: Int, new: Int) -> Bool {
  so_far = @scores.get(at) else return false
  score = so_far.improved(@best, new)
  match @stake {
    :probation => not earns_probation(@rule, score)
    :badge => earns_badge(@rule, score)
  }
}

pub spec fn Risk.is_safe(self, new: Int) -> Bool {
  any at in 0..@scores.size {
    is_chosen(@scores, at, @rule.widen_below, new) and @is_safe_in(at, new)
  }
}

// Whether this is an unsafe number that follows a safe one.
pub spec fn Risk.is_dip(self, new: Int) -> Bool {
  not @is_safe(new) and any fewer in 0..new { @is_safe(fewer) }
}

pub spec fn Risk.is_steady_below(self, end: Int) -> Bool {
  every new in 0..end { not @is_dip(new) }
}

pub spec fn Risk.is_first_dip(self, count: Int) -> Bool {
  count > 0 and @is_safe(count - 1) and not @is_safe(count) and @is_steady_below(count)
}

pub spec fn Risk.stays_from(self, from: Int, is_safe: Bool) -> Bool {
  every new: i128 {
    if from <= new { @is_safe(new) == is_safe }
  }
}

// Whether there's a warning just if one is due, and both of its numbers are right.
pub spec fn Risk.is_warned(self, warning: Warning?) -> Bool {
  Warning { count, safe_from, .. } = warning else return every new: i128 { not @is_dip(new) }
  @is_first_dip(count) and match safe_from {
    some(from) => count < from and not @is_safe(from - 1) and @stays_from(from, true)
    none => @stays_from(count, false)
  }
}

// Whether the review would use the window at `at`, and find there what the warning says.
pub spec fn Risk.is_found_in(self, at: Int, warning: Warning) -> Bool {
  score = @scores.get(at) else return false
  improved = score.improved(@best, warning.count)
  is_chosen(@scores, at, @rule.widen_below, warning.count)
    and score.open == warning.open
    and improved.count == warning.tally.count
    and improved.points == warning.tally.points
}

pub spec fn Case.risk(self, stake: Stake) -> Risk {
  Risk { scores: @scores(), rule: @rule, best: @best(), stake }
}

pub spec fn Case.is_warned(self, stake: Stake, warning: Warning?) -> Bool {
  if @is_closed() { return warning is none }
  @risk(stake).is_warned(warning)
    and if warning is some(given) {
      any at, months in @rule.window_months {
        @has_window(months, given.window) and @risk(stake).is_found_in(at, given)
      }
    } else {
      true
    }
}

pub spec fn Case.has_warnings(self, prospect: Prospect) -> Bool {
  @is_warned(:probation, prospect.probation_warning) and @is_warned(:badge, prospect.badge_warning)
}

// Whether this really is a mistake, and has the right effect and a right date for each window,
// starting with the forecast's. It's opaque because the proof of a forecast only has to pass this
// on, and is unsteady if the prover looks inside for every mistake.
pub spec fn Case.is_explained(self, window: Window, mistake: Mistake) -> Bool {
  opaque

  day = mistake.event.date
  is_real = events.verdict_of(mistake.event) is some(verdict)
    and @judged().has(verdict)
    and not target.reaches(verdict.points, 1, @rule.badge)

  is_real
    and (mistake.effect is :counted) == (window.first <= day and day <= window.last)
    and (mistake.effect is :too_old) == (day < window.first)
    and mistake.drop_outs.map(stated => stated.months)
      == [window.months] + @rule.window_months.filter(months => months != window.months)
    and every stated in mistake.drop_outs {
      calendar.is_drop_out(
        @shop.policy.reviews,
        @as_of,
        day,
        stated.months,
        @maturity_days(),
        stated.review,
      )
    }
}

// Whether some coming review could count an event of this day, in any of the rule's windows.
pub spec fn Case.may_yet_count(self, day: Date) -> Bool {
  any coming: Date {
    @as_of < coming
      and calendar.is_review_day(@shop.policy.reviews, coming)
      and any months in @rule.window_months { Case { ..self, review: coming }.covers(months, day) }
  }
}

pub spec fn Case.lists_all(self, mistakes: [Mistake]) -> Bool {
  every verdict in @judged() {
    if not target.reaches(verdict.points, 1, @rule.badge) and @may_yet_count(verdict.date) {
      any mistake in mistakes { events.verdict_of(mistake.event) == verdict }
    }
  }
}

// Whether all that a forecast tells the seller about this measure is right.
pub spec fn Case.is_prospect(self, prospect: Prospect) -> Bool {
  // Each number of good orders is the smallest that would do, in that review's real windows.
  @is_advised(prospect)
    // There's a warning just where a safe number of new good orders is followed by an unsafe one.
    and @has_warnings(prospect)
    // Each mistake that's listed is a real one, and drops out when it's said to.
    and (every mistake in prospect.mistakes { @is_explained(prospect.assessment.window, mistake) })
    // No mistake is left out while a coming review could count it.
    and @lists_all(prospect.mistakes)
}

// Whether this is its review as the records stand today, with a right prospect for each measure.
pub spec fn is_forecast(entered: Shop, today: Date, forecast: Forecast) -> Bool {
  Forecast { date, standing, prospects } = forecast
  is_reviewed(entered, date, today, prospects.map(prospect => prospect.assessment), standing)
    and every prospect in prospects {
      case_of(entered, prospect.assessment, date, today).is_prospect(prospect)
    }
}
