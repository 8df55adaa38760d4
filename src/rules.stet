// What a review has to find, for claims to measure the code against. It starts from the shop as it
// was entered, and must share no code with the modules that it judges.
import time { Date }
import ./calendar { Months, Window }
import ./events { Event, Measure }
import ./outlook { Mistake, Need, Prospect }
import ./policy { Policy, Rule }
import ./review { Assessment, Grade, Standing }
import ./shop { Shop }
import ./target { Target }
import ./verdicts { Verdict }

// One measure at one review, going by what had happened by the day `as_of`.
pub spec data Case { shop: Shop, measure: Measure, rule: Rule, review: Date, as_of: Date }

pub spec data Score { count: Int, points: Int }

pub spec fn rule_for(terms: Policy, measure: Measure) -> Rule? {
  match measure {
    :dispatch => terms.dispatch
    :replies => terms.replies
    :ratings => terms.ratings
  }
}

pub spec fn Case.maturity_days(self) -> Int {
  Int(@rule.wait_days) + if @measure is :replies { Int(@shop.policy.reply_days) } else { 0 }
}

// Whether an event of this day is mature, and isn't too old for a window of this length.
pub spec fn Case.covers(self, months: Months, day: Date) -> Bool {
  time.days_between(day, @review) > @maturity_days()
    and not calendar.is_too_old(day, @review, months, @maturity_days())
}

pub spec fn Case.has_window(self, months: Months, window: Window) -> Bool {
  window.months == months
    and time.days_between(window.last, @review) == @maturity_days() + 1
    and every day: Date {
      @covers(months, day) == (window.first <= day and day <= window.last)
    }
}

pub spec fn Case.judged(self) -> [Verdict] {
  verdicts.on_records(@shop.records, @measure, @shop.policy.reply_days, @as_of)
}

pub spec fn Case.counted(self, months: Months) -> [Verdict] {
  @judged().filter(verdict => @covers(months, verdict.date))
}

pub spec fn score_of(counted: [Verdict]) -> Score {
  Score { count: counted.size, points: counted.sum(verdict => verdict.points) }
}

// The score in each of the rule's windows, from the shortest to the widest.
pub spec fn Case.scores(self) -> [Score] {
  @rule.window_months.map(months => score_of(@counted(months)))
}

// Whether a review would use the window at `at`, if every window had `extra` more events. It uses
// the shortest one that has enough, or else the widest.
pub spec fn is_chosen(scores: [Score], at: Int, enough: Int, extra: Int) -> Bool {
  0 <= at < scores.size
    and (at == scores.size - 1 or scores[at].count + extra >= enough)
    and every shorter in 0..at { scores[shorter].count + extra < enough }
}

pub spec fn earns_badge(rule: Rule, points: Int, count: Int) -> Bool {
  count >= rule.minimum and target.reaches(points, count, rule.badge)
}

// Nobody is put on probation for having few orders, or for a score that's on the line.
pub spec fn earns_probation(rule: Rule, points: Int, count: Int) -> Bool {
  count >= rule.minimum and rule.probation is some(line) and not target.reaches(points, count, line)
}

pub spec fn is_graded(rule: Rule, points: Int, count: Int, grade: Grade) -> Bool {
  (grade is :too_few) == (count < rule.minimum)
    and (grade is :meets_target) == earns_badge(rule, points, count)
    and (grade is :below_probation) == earns_probation(rule, points, count)
}

// Whether this has the right window, score and grade, and lists just the events that hurt.
pub spec fn Case.is_assessed(self, found: Assessment) -> Bool {
  counted = @counted(found.window.months)
  is_right_length = any at, months in @rule.window_months {
    is_chosen(@scores(), at, @rule.widen_below, 0) and @has_window(months, found.window)
  }

  is_right_length
    and score_of(counted) == Score { count: found.tally.count, points: found.tally.points }
    and is_graded(@rule, found.tally.points, found.tally.count, found.grade)
    and (every event in found.hurting { event.outcome is not :open(_) })
    and events.verdicts_of(found.hurting)
      == counted.filter(verdict => not target.reaches(verdict.points, 1, @rule.badge))
}

pub spec fn case_of(entered: Shop, found: Assessment, date: Date, as_of: Date) -> Case {
  Case { shop: entered, measure: found.measure, rule: found.rule, review: date, as_of }
}

// Whether every measure that has a rule is assessed by it, and the standing follows from the
// grades.
pub spec fn is_reviewed(
  entered: Shop,
  date: Date,
  as_of: Date,
  all: [Assessment],
  standing: Standing,
) -> Bool {
  is_each_assessed = every found in all {
    rule_for(entered.policy, found.measure) == found.rule
      and case_of(entered, found, date, as_of).is_assessed(found)
  }

  is_each_assessed
    and all.map(found => found.measure) == judged_measures(entered.policy)
    and (standing is :probation) == (any found in all { found.grade is :below_probation })
    and (standing is :badge) == (every found in all { found.grade is :meets_target })
}

pub spec fn judged_measures(terms: Policy) -> [Measure] {
  Measure.all.filter(measure => rule_for(terms, measure) is not none)
}

// Whether the review would find the target met, with `extra` more events that each earn `best`.
// They're recent, so they're in every window.
pub spec fn would_meet(scores: [Score], rule: Rule, goal: Target, best: Int, extra: Int) -> Bool {
  any at, score in scores {
    is_chosen(scores, at, rule.widen_below, extra) and suffices(score, rule, goal, best, extra)
  }
}

pub spec fn suffices(score: Score, rule: Rule, goal: Target, best: Int, extra: Int) -> Bool {
  score.count + extra >= rule.minimum
    and target.reaches(score.points + extra * best, score.count + extra, goal)
}

pub spec fn Case.best(self) -> Int {
  if @measure is :ratings { 5 } else { 1 }
}

pub spec fn Case.is_met_with(self, goal: Target, extra: Int) -> Bool {
  extra >= 0 and would_meet(@scores(), @rule, goal, @best(), extra)
}

pub spec fn Case.takes_at_least(self, goal: Target, count: Int) -> Bool {
  every fewer: i128 {
    if fewer < count { not @is_met_with(goal, fewer) }
  }
}

// Whether these are the days of the window at `at`, which all count in the wider windows too.
pub spec fn Case.spans(self, at: Int, first: Date, last: Date) -> Bool {
  widths = @rule.window_months
  0 <= at < widths.size
    and (every day: Date { @covers(widths[at], day) == (first <= day and day <= last) })
    and every wider in at..widths.size {
      every day: Date {
        if first <= day and day <= last { @covers(widths[wider], day) }
      }
    }
}

// Whether nothing that happens from now on can mature in time.
pub spec fn Case.is_closed(self) -> Bool { time.days_between(@as_of, @review) <= @maturity_days() }

pub spec fn Case.open_in(self, at: Int, open: [Event]) -> Int {
  months = @rule.window_months.get(at) else return 0
  open.count(event => @covers(months, event.date))
}

// Whether the shortest window has closed, with too few open events to meet the target.
pub spec fn Case.is_stuck(self, goal: Target, open: [Event]) -> Bool {
  @is_closed() and @takes_at_least(goal, @open_in(0, open) + 1)
}

pub spec fn Case.is_needed(self, goal: Target, open: [Event], need: Need) -> Bool {
  match need {
    :out_of_reach => every extra: i128 { not @is_met_with(goal, extra) }
    :too_late(count) =>
      @is_met_with(goal, count) and @takes_at_least(goal, count) and @is_stuck(goal, open)
    :good_orders(count, first, last) => @is_met_with(goal, count)
      and if @is_stuck(goal, open) {
        // Open messages in a wider window stand in for new ones, and it may take more of them.
        any at in 1..@rule.window_months.size {
          @spans(at, first, last) and count <= @open_in(at, open)
        }
      } else {
        @takes_at_least(goal, count) and @spans(0, first, last)
      }
  }
}

// Whether there's a right number for each line that the measure misses, and for no other.
pub spec fn Case.is_advised(self, prospect: Prospect) -> Bool {
  Prospect { assessment, for_badge, to_avoid_probation, open, .. } = prospect
  (for_badge is none) == (assessment.grade is :meets_target)
    and (to_avoid_probation is none) == (assessment.grade is not :below_probation)
    and (if for_badge is some(need) { @is_needed(@rule.badge, open, need) } else { true })
    and (if to_avoid_probation is some(need) {
      @rule.probation is some(line) and @is_needed(line, open, need)
    } else {
      true
    })
}

// Whether this really is a mistake, and has the right effect and a right date for each window.
pub spec fn Case.is_explained(self, window: Window, mistake: Mistake) -> Bool {
  day = mistake.event.date
  is_real = events.verdict_of(mistake.event) is some(verdict)
    and @judged().has(verdict)
    and not target.reaches(verdict.points, 1, @rule.badge)

  is_real
    and (mistake.effect is :counted) == (window.first <= day and day <= window.last)
    and (mistake.effect is :too_old) == (day < window.first)
    and mistake.drop_outs.size == @rule.window_months.size
    and every at, stated in mistake.drop_outs {
      stated.months == @rule.window_months[at]
        and calendar.is_drop_out(
          @shop.policy.reviews,
          @as_of,
          day,
          stated.months,
          @maturity_days(),
          stated.review,
        )
    }
}
