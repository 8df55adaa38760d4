// The lemmas behind the claims in events.stet.
part of events

// Whether `found` is the earliest day before this one that the order was listed for, if any.
spec fn is_first_low_day(ratings: [Rating], terms: Policy, before: Date, found: Date?) -> Bool {
  is_real = if found is some(day) {
    day < before and verdicts.was_listed(ratings, terms, day)
  } else {
    true
  }

  is_real and every day: Date {
    if day < before and verdicts.was_listed(ratings, terms, day) {
      found is some(first) and first <= day
    }
  }
}

proof fn rating_is_latest(
  source: Source,
  ratings: [Rating],
  known: [Rating],
  terms: Policy,
  as_of: Date,
  first_listed: Date?,
) {
  require known.size > 0
  require identical(
    known,
    ratings.filter(rating => rating.given <= as_of).sorted_by(rating => rating.given),
  )

  spec latest = known[known.size - 1]

  require if verdicts.is_low(terms, latest.stars) {
    is_first_low_day(known, terms, latest.given, first_listed)
  } else {
    first_listed is none
  }

  claim verdicts.on_rating(source, ratings, terms, as_of)
    == Verdict { source, date: latest.given, points: latest.stars, first_listed }

  spec days = ratings.map(rating => rating.given).filter(day => day <= as_of)
  prove every day: Date {
    if day <= as_of {
      verdicts.stars_on(known, day) == verdicts.stars_on(ratings, day)
    }
  }

  prove days.max() == latest.given
  prove verdicts.stars_on(ratings, latest.given) == Int(latest.stars)
  if verdicts.is_low(terms, latest.stars) {
    prove is_first_low_day(ratings, terms, latest.given, first_listed)
    prove if first_listed is some(day) { days.has(day) }
  }
}
