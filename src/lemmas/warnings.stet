// The lemmas behind the claims in warnings.stet.
part of warnings

proof fn chosen_decides(risk: Risk, at: Int, new: Int) {
  require is_chosen(risk.scores, at, risk.rule.widen_below, new)

  claim risk.is_safe(new) == risk.is_safe_in(at, new)
}

// Within a window, a good order can only hurt by being the one that reaches the minimum.
proof fn dip_is_at_a_threshold(risk: Risk, at: Int, count: Int) {
  require is_chosen(risk.scores, at, risk.rule.widen_below, count)
  require risk.is_safe(count - 1), not risk.is_safe(count)
  require target.reaches(risk.best, 1, risk.rule.badge)

  claim risk.scores[at].volume() + count <= max(risk.rule.widen_below, risk.rule.minimum)
}

proof fn stays_unsafe(risk: Risk, count: Int) {
  require is_nested(risk), is_hopeless(risk), not risk.is_safe(count)
  require risk.scores.size == risk.rule.window_months.size

  claim risk.stays_from(count, false)

  prove every at in 0..risk.scores.size {
    every new: i128 {
      if count <= new and is_chosen(risk.scores, at, risk.rule.widen_below, new) {
        not risk.is_safe_in(at, new)
      }
    }
  } by {
    hopeless_is_safe_until_judged(risk, at, new)
  }
}

proof fn hopeless_is_safe_until_judged(risk: Risk, at: Int, new: Int) {
  require 0 <= at < risk.scores.size, is_nested(risk), is_hopeless(risk)

  claim risk.is_safe_in(at, new)
    == (risk.stake is :probation and risk.scores[at].volume() + new < risk.rule.minimum)
}

proof fn windows_are_nested(case: Case, stake: Stake) {
  claim is_nested(case.risk(stake))

  spec widths = case.rule.window_months
  prove every verdict in case.judged() { verdict.points <= case.best() }
  prove every at in 0..widths.size {
    case.score(widths[0]).lost(case.best()) <= case.score(widths[at]).lost(case.best())
  } by {
    wider_loses_more(case, widths[0], widths[at], case.judged())
  }
}

proof fn wider_loses_more(case: Case, shorter: Months, wider: Months, judged: [Verdict]) {
  require shorter <= wider, every verdict in judged { verdict.points <= case.best() }

  claim case.score_among(shorter, judged).lost(case.best())
    <= case.score_among(wider, judged).lost(case.best())

  if judged.size > 0 {
    wider_loses_more(case, shorter, wider, judged[..judged.size - 1])
  }
}
