// When more good orders would cost the seller her target, or put her on probation.
//
// New orders can shorten the window, which drops older good ones, or bring a poor score up to the
// minimum for being judged. Every open event is taken to end well, and the new ones to be dated in
// the shortest window, so that all of the windows count them.
import ./calendar { Window }
import ./recovery
import ./review { Candidate, Evidence }
import ./target { Points, Tally }

// `count` is the smallest number of new good orders that fails although a smaller one wouldn't.
pub data Warning {
  count: Size,
  window: Window,    // The window that the review would then use.
  open: Size,        // How many events are open in that window, besides the new ones.
  tally: Tally,      // The score that the review would then find.
  safe_from: i128?,  // The smallest number from which every number is safe, if there is one.
}

// What a safe number does: it keeps the shop off probation, or it meets the badge's target.
pub type Stake = probation | badge

// Numbers of new orders that share a window, and are all safe or all unsafe. `end` is the first
// number after them, and is none if they go on for ever.
data Stretch { candidate: Candidate, is_safe: Bool, end: i128? }

// Returns none unless a safe number is followed by a larger one that isn't safe. A policy's numbers
// may be huge, so this goes a stretch at a time, and a window has at most three.
pub fn warning_for(evidence: Evidence, stake: Stake) -> Warning? {
  var new: i128 = 0, was_safe = false, found: Warning? = none
  loop {
    stretch = stretch_from(evidence, stake, new)
    if stretch.is_safe {
      was_safe = true
    } else if was_safe {
      first = found else warning_at(stretch.candidate, Size(new), evidence.measure.best)
      found = Warning { ..first, safe_from: stretch.end }
    }

    new = stretch.end else return found
  }
}

fn warning_at(candidate: Candidate, count: Size, best: Points) -> Warning {
  Candidate { window, tally, open } = candidate
  good = open + count
  improved = Tally { count: tally.count + good, points: tally.points + good * best }
  Warning { count, window, open, tally: improved, safe_from: none }
}

// Returns the stretch that begins with `new` new orders.
fn stretch_from(evidence: Evidence, stake: Stake, new: i128) -> Stretch {
  Evidence { candidates, rule, measure, .. } = evidence
  at = evidence.chosen_with(new)
  candidate = candidates[at]
  line = match stake {
    :probation => rule.probation else return Stretch { candidate, is_safe: true, end: none }
    :badge => rule.badge
  }

  // These are the numbers of new orders at which something changes.
  judged_from = i128(rule.minimum - candidate.volume())
  lifted_from =
    recovery.shortfall(candidate.tally, line, measure.best).map(good => good - candidate.open)
  shortened_from = candidates[..at].map(shorter => i128(rule.widen_below - shorter.volume())).min()

  is_judged = judged_from <= new
  is_lifted = lifted_from is some(from) and from <= new
  is_safe = match stake {
    :probation => is_lifted or not is_judged
    :badge => is_lifted and is_judged
  }

  var end = shortened_from
  if not is_judged { end = sooner(end, judged_from) }
  if not is_lifted and lifted_from is some(from) { end = sooner(end, from) }
  Stretch { candidate, is_safe, end }
}

fn sooner(end: i128?, other: i128) -> i128 { min(end else other, other) }
