// When more good orders would cost the seller her target, or put her on probation.
//
// New orders can shorten the window, which drops older good ones, or bring a poor score up to the
// minimum for being judged. Every open event is taken to end well, and the new ones to be dated in
// the shortest window, so that all of the windows count them.
part lemmas/warnings

import time { Date }
import ./calendar { Months, Window }
import ./recovery
import ./review { Candidate, Evidence, score_in, scores_of }
import ./rules { Case, Risk, is_chosen }
import ./target { Points, Tally, Target }
import ./verdicts { Verdict }

// `count` is the smallest number of new good orders that fails although a smaller one wouldn't.
pub data Warning {
  count: Size,
  window: Window,    // The window that the review would then use.
  open: Size,        // How many events are open in that window, besides the new ones.
  tally: Tally,      // The score that the review would then find.
  safe_from: i128?,  // The smallest number from which every number is safe, if there is one.
}

// What a safe number does: it keeps the shop off probation, or it meets the badge's target.
pub type Stake = probation | badge

// Numbers of new orders that share a window, and are all safe or all unsafe. `end` is the first
// number after them, and is none if they go on for ever.
data Band { candidate: Candidate, is_safe: Bool, end: i128? }

// Returns none once the windows have closed, since no new order can count then.
pub fn warning_on(evidence: Evidence, stake: Stake, today: Date) -> Warning? {
  claim every case: Case {
    if evidence.is_for(case) and case.as_of == today { case.is_warned(stake, result) }
  }

  prove every case: Case {
    if evidence.is_for(case) { is_nested(case.risk(stake)) }
  } by {
    windows_are_nested(case, stake)
  }

  if evidence.can_add(today) { warning_for(evidence, stake) } else { none }
}

// Returns none unless a safe number is followed by a larger one that isn't safe. A policy's numbers
// may be huge, so this goes a band at a time, and a window has at most three.
fn warning_for(evidence: Evidence, stake: Stake) -> Warning? {
  spec risk = risk_of(evidence, stake)
  claim if is_nested(risk) { risk.is_warned(result) }
  claim if result is some(warning) { is_found(evidence, risk, warning) }

  var new: i128 = 0, was_safe = false, found: Warning? = none
  loop {
    invariant if found is none {
      risk.is_steady_below(new)
        and was_safe == (new > 0 and risk.is_safe(new - 1))
        and (was_safe or every fewer in 0..new { not risk.is_safe(fewer) })
    }

    invariant if found is some(warning) {
      was_safe
        and risk.is_first_dip(warning.count)
        and is_found(evidence, risk, warning)
        and warning.safe_from is some(from)
        and warning.count < from <= new
        and not risk.is_safe(from - 1)
        and every more in from..new { risk.is_safe(more) }
    }

    band = band_from(evidence, stake, new)
    if band.is_safe {
      was_safe = true
    } else if was_safe {
      proof if found is none { dip_is_at_a_threshold(risk, evidence.chosen_with(new), new) }
      first = found else warning_at(band.candidate, Size(new), evidence.measure.best)
      found = Warning { ..first, safe_from: band.end }
    }

    proof if band.end is none and not band.is_safe and found is some(warning) and is_nested(risk) {
      stays_unsafe(risk, warning.count)
    }

    new = band.end else return found
  }
}

fn warning_at(candidate: Candidate, count: Size, best: Points) -> Warning {
  proved require candidate.volume() + count <= 1 << 56

  Candidate { window, tally, open } = candidate
  good = open + count
  improved = Tally { count: tally.count + good, points: tally.points + good * best }
  Warning { count, window, open, tally: improved, safe_from: none }
}

// Returns the band that begins with `new` new orders.
fn band_from(evidence: Evidence, stake: Stake, new: i128) -> Band {
  require new >= 0

  spec risk = risk_of(evidence, stake)
  claim result.candidate == evidence.candidates[evidence.chosen_with(new)]
  claim if result.end is some(end) { new < end }
  claim if result.end is none and not result.is_safe { is_hopeless(risk) }
  claim every more: i128 {
    if new <= more and not (result.end is some(end) and end <= more) {
      risk.is_safe(more) == result.is_safe
    }
  }

  Evidence { candidates, rule, measure, .. } = evidence
  at = evidence.chosen_with(new)
  candidate = candidates[at]
  line = match stake {
    :probation => rule.probation else return Band { candidate, is_safe: true, end: none }
    :badge => rule.badge
  }

  // These are the numbers of new orders at which something changes.
  judged_from = i128(rule.minimum - candidate.volume())
  lifted_from = new_needed(candidate, line, measure.best)
  shortened_from = candidates[..at].map(shorter => i128(rule.widen_below - shorter.volume())).min()

  is_judged = judged_from <= new
  is_lifted = lifted_from is some(from) and from <= new
  is_safe = match stake {
    :probation => is_lifted or not is_judged
    :badge => is_lifted and is_judged
  }

  var end = shortened_from
  if not is_judged { end = sooner(end, judged_from) }
  if not is_lifted and lifted_from is some(from) { end = sooner(end, from) }
  prove every more: i128 {
    if new <= more and not (end is some(last) and last <= more) { risk.is_safe(more) == is_safe }
  } by {
    chosen_decides(risk, at, more)
  }

  Band { candidate, is_safe, end }
}

// Returns how many new orders lift this window's score to the line. It's negative if fewer than the
// open ones would.
fn new_needed(candidate: Candidate, line: Target, best: Points) -> i128? {
  require not line.is_above(best)

  claim (result is none)
    == (line.numerator == best * line.denominator
      and candidate.tally.points < candidate.tally.count * best)
  claim every new: i128 {
    score = score_in(candidate).improved(best, new)
    if new >= 0 {
      target.reaches(score.points, score.count, line) == (result is some(needed) and needed <= new)
    }
  }

  recovery.shortfall(candidate.tally, line, best).map(good => good - candidate.open)
}

fn sooner(end: i128?, other: i128) -> i128 { min(end else other, other) }

spec fn risk_of(evidence: Evidence, stake: Stake) -> Risk {
  Evidence { candidates, rule, measure, .. } = evidence
  Risk { scores: scores_of(candidates), rule, best: measure.best, stake }
}

spec fn is_found(evidence: Evidence, risk: Risk, warning: Warning) -> Bool {
  any at, candidate in evidence.candidates {
    warning.window == candidate.window and risk.is_found_in(at, warning)
  }
}

// Whether each window has at least the mistakes of the shortest.
spec fn is_nested(risk: Risk) -> Bool {
  every score in risk.scores { risk.scores[0].lost(risk.best) <= score.lost(risk.best) }
}

// Whether the line asks for a perfect score, and the shortest window has a mistake.
spec fn is_hopeless(risk: Risk) -> Bool {
  line =
    (if risk.stake is :badge { risk.rule.badge } else { risk.rule.probation }) else return false
  shortest = risk.scores.first() else return false
  line.numerator == risk.best * line.denominator and shortest.lost(risk.best) > 0
}
