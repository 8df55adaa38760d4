// The marketplace's targets and review dates.
import json { Json }
import ./calendar { Months, Schedule }
import ./events { Measure }
import ./target { Target }

pub type Widths = List<Months>
  where it.size > 0 and calendar.is_rising(it),
    "must list at least one number of months, from smallest to largest, with no repeats"

pub type Minimum = Size where it >= 1

// How one measure is judged.
pub data Rule {
  badge: Target,  // The score that the badge needs.
  probation: Target? = none,  // A score below this puts the shop on probation.
  window_months: Widths,  // The usual window, and then any wider ones.
  widen_below: Size = 0,  // A window with fewer events gives way to the next.
  minimum: Minimum = 1,  // With fewer events, even in the widest window, nothing is judged.
  wait_days: u32 = 0,  // How long an event takes to mature, after its deadline or its rating.
}
  where (probation else badge).is_at_most(badge), "has probation above badge",
    window_months.size == 1 or widen_below >= minimum,
    "has several windows, so it needs a widen_below that's at least its minimum"

// A measure that has no rule isn't judged.
pub data Policy {
  reviews: Schedule,
  reply_days: u32 = 1,  // An answer is due this many days after the day that a message came.
  dispatch: Rule? = none,
  replies: Rule? = none,
  ratings: Rule? = none,
}
  where dispatch is not none or replies is not none or ratings is not none,
    "needs a rule for dispatch, replies or ratings",
    asks_for_share(dispatch) and asks_for_share(replies),
    "has a target above 100% for dispatch or replies (write 95% and not 95)",
    asks_for_stars(ratings),
    "needs targets for ratings that are above 1 star and at most 5, such as 4.8"

pub Policy is Json

fn asks_for_share(rule: Rule?) -> Bool { not (rule is some(given) and given.badge.is_above(1)) }

// Every shop would meet a target of one star or less, which is what a percentage would mean here.
fn asks_for_stars(rule: Rule?) -> Bool {
  given = rule else return true
  (given.probation else given.badge).is_above(1) and not given.badge.is_above(5)
}

pub fn Policy.rule(self, measure: Measure) -> Rule? {
  match measure {
    :dispatch => @dispatch
    :replies => @replies
    :ratings => @ratings
  }
}

// Returns how many days have to end after an event's date before it counts. A message's date is the
// day that it came, so it waits for its deadline as well, even if it was answered at once.
pub fn Policy.maturity_days(self, measure: Measure, rule: Rule) -> Size {
  match measure {
    :dispatch | :ratings => rule.wait_days
    :replies => Int(@reply_days) + rule.wait_days
  }
}
