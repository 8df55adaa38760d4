// Replays the later reviews of random shops, to see each mistake drop out and stay out.
import ../../events { Event, Measure }
import ../../outlook { Outlook }
import ../../review { Assessment }
import ../fixtures { day }
import ../samples { Question, many, random_question, random_shop, settled }

test "a mistake drops out on the stated date" (seed: u64, measure: Measure) {
  entered = random_shop(seed)
  later = review.replay(entered, day("2026-12-01")).filter(held => held.date > settled)
  for mistake in Outlook.of(entered, settled).forecast.prospects[Int(measure)].mistakes {
    for held in later {
      found = held.assessments[Int(measure)]
      stated = mistake.drop_outs.first_where(drop_out => drop_out.months == found.window.months)
        else panic("every window has a date")
      expect found.hurting.has(mistake.event) == (held.date < stated.review)
    }
  }
}

// Whether a later review holds this mistake's order against the shop, other than for a rating that
// was given after today.
fn is_back(asked: Question, mistake: Event, later: Assessment) -> Bool {
  later.hurting.any(event => {
    is_rated_again = later.measure is :ratings and asked.today < event.date
    event.source == mistake.source and not is_rated_again
  })
}

test "only a new rating brings an order back, once it was to drop out of a window" (seed: u64) {
  for asked in many(10, random_question, seed) {
    history = review.replay(asked.shop, day("2027-03-31"))
    for at, prospect in asked.ask().forecast.prospects {
      for mistake in prospect.mistakes {
        for stated in mistake.drop_outs {
          for held in history.filter(held => held.date >= stated.review) {
            found = held.assessments[at]
            expect not is_back(asked, mistake.event, found) or found.window.months > stated.months
          }
        }

        gone_for_good = mistake.drop_outs.map(drop_out => drop_out.review).max()
          else panic("every window has a date")
        for held in history.filter(held => held.date >= gone_for_good) {
          expect not is_back(asked, mistake.event, held.assessments[at])
        }
      }
    }
  }
}
