// What the coming reviews will find, if events keep coming at the seller's pace and all go well.
part lemmas/lookahead

import time { Date }
import ./calendar { Months, OffCalendar, Window }
import ./events { Measure }
import ./pace { ChosenPaces, Pace, pace_of }
import ./review { Assessment, Candidate, Evidence, Standing, score_in }
import ./rules { Case }
import ./shop { Shop }
import ./suppositions { are_paces, is_projected }
import ./target { Tally, Target, Total }

pub type ReviewCount = Int where 1 <= it <= 36

// There's a pace for each judged measure. The reviews and the spells go from the earliest on.
pub data Lookahead { paces: List<Pace>, reviews: List<Projection>, badge_spells: List<Spell> }

// One coming review, with a margin for each judged measure.
pub data Projection { date: Date, standing: Standing, margins: List<Margin> }

// `spare` is the most good events that could be late instead, or for ratings the most stars that
// could be lost in all, with the target still met. It's none unless the measure is on target.
pub data Margin { assessment: Assessment, spare: Total? }

// The first and last of some reviews in a row that all give the badge. They may be the same one.
pub data Spell { first: Date, last: Date }

// Looks at the next `count` reviews after today.
pub fn Lookahead.of(
  shop: Shop,
  today: Date,
  count: ReviewCount,
  chosen: ChosenPaces = ChosenPaces {},
) -> Lookahead fails OffCalendar {
  claim if succeeds { are_paces(shop, today, chosen, result.paces) }
  claim if succeeds {
    result.reviews.size == count
      and calendar.are_reviews_after(
        shop.policy.reviews,
        today,
        result.reviews.map(shown => shown.date),
      )
  }

  claim if succeeds {
    every shown in result.reviews { is_projected(shop, today, result.paces, shown) }
  }

  paces = paces_of(shop, chosen, today)
  reviews = calendar.reviews_after(shop.policy.reviews, today, count)
    .map(date => project(shop, paces, date, today))
  Lookahead { paces, reviews, badge_spells: badge_spells(reviews) }
}

fn paces_of(shop: Shop, chosen: ChosenPaces, today: Date) -> List<Pace> {
  claim if succeeds { are_paces(shop, today, chosen, result) }

  Measure.all
    .filter(measure => shop.policy.rule(measure) is not none)
    .map(measure => pace_of(shop, measure, chosen, today))
}

fn project(shop: Shop, paces: [Pace], date: Date, today: Date) -> Projection {
  proved require paces.map(pace => pace.measure) == rules.judged_measures(shop.policy)

  claim if succeeds {
    result.date == date and is_projected(shop, today, paces, result)
  }

  gathered = review.gather(shop, date, today)
  margins = List.filled_by(gathered.size, at => margin_for(gathered[at], paces[at], today))
  standing = review.standing_for(margins.map(margin => margin.assessment.grade))
  Projection { date, standing, margins }
}

fn margin_for(evidence: Evidence, pace: Pace, today: Date) -> Margin {
  claim result.assessment.measure == evidence.measure and result.assessment.rule == evidence.rule
  claim suppositions.has_exact_spare(result)
  claim every case: Case {
    if evidence.is_for(case) and case.as_of == today and case.measure == pace.measure {
      suppositions.is_supposed(case, pace, result.assessment)
    }
  }

  candidates = evidence.candidates.map(candidate => if_all_goes_well(candidate, pace, today))
  prove every case: Case {
    if evidence.is_for(case) and case.as_of == today and case.measure == pace.measure {
      review.scores_of(candidates) == suppositions.supposed_scores(case, pace)
    }
  } by {
    prove every at, months in case.rule.window_months {
      score_in(candidates[at]) == suppositions.supposed_score(case, pace, months)
    } by {
      window_is_supposed(case, pace, months, evidence.candidates[at].window)
    }
  }

  assessment = review.assess(Evidence { ..evidence, candidates })
  if assessment.grade is not :meets_target { return Margin { assessment, spare: none } }
  Margin { assessment, spare: points_to_spare(assessment.tally, assessment.rule.badge) }
}

// Returns what a window would have once its open events and the new ones had all ended well.
fn if_all_goes_well(candidate: Candidate, pace: Pace, today: Date) -> Candidate {
  claim result.window == candidate.window
  claim score_in(result)
    == score_in(candidate).improved(pace.measure.best, pace.new_in(candidate.window, today))

  Candidate { window, tally, open } = candidate
  good = open + pace.new_in(window, today)
  count = Size.of(tally.count + good) else panic("that takes more records than fit in memory")
  points = Total(tally.points + good * pace.measure.best)
  Candidate { window, tally: Tally { count, points }, open: 0 }
}

// A slip or a lost star costs one point. It leaves the count as it was, and so the window too.
fn points_to_spare(tally: Tally, line: Target) -> Total {
  require tally.meets(line)

  claim result <= tally.points
  claim every lost: Int {
    target.reaches(tally.points - lost, tally.count, line) == (lost <= result)
  }

  surplus = i128(tally.points) * line.denominator - i128(line.numerator) * tally.count
  Total(surplus / line.denominator)
}

fn badge_spells(reviews: [Projection]) -> List<Spell> {
  reviews
    .chunks_by(coming => coming.standing)
    .filter(run => run[0].standing is :badge)
    .map(run => Spell { first: run[0].date, last: run[run.size - 1].date })
}
