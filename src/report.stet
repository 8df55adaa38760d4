// Writes an outlook as text for the seller.
import printf
import unicode
import ./calendar { Window }
import ./events { Event, Measure, Source }
import ./lookahead { Lookahead, Margin, Spell }
import ./mistakes { Effect, Mistake }
import ./outlook { Outlook, Prospect }
import ./pace { Pace }
import ./recovery { Need }
import ./review { Assessment, Grade, Standing }
import ./target { Tally }
import ./warnings { Stake, Warning }

table title(measure: Measure) -> Str {
  :dispatch => "Dispatch"
  :replies  => "Replies"
  :ratings  => "Ratings"
}

table what_counts(measure: Measure) -> Str {
  :dispatch => "orders due"
  :replies  => "conversations begun"
  :ratings  => "ratings given"
}

table good_one(measure: Measure) -> Str {
  :dispatch => "on-time order"
  :replies  => "prompt answer"
  :ratings  => "five-star rating"
}

table dated(measure: Measure) -> Str {
  :dispatch => "due"
  :replies  => "in conversations begun"
  :ratings  => "given"
}

table event_noun(measure: Measure) -> Str {
  :dispatch => "order"
  :replies  => "conversation"
  :ratings  => "rating"
}

table spare_noun(measure: Measure) -> Str {
  :dispatch or :replies => "slip"
  :ratings              => "star"
}

table standing_text(standing: Standing) -> Str {
  :badge     => "badge"
  :no_badge  => "no badge"
  :probation => "probation"
}

table grade_text(grade: Grade) -> Str {
  :meets_target    => "on target"
  :too_few         => "too few to judge"
  :below_target    => "below target"
  :below_probation => "below the probation line"
}

table effect_text(effect: Effect) -> Str {
  :too_old    => "Out by then"
  :counted    => "Hurting"
  :not_mature => "Not mature yet"
}

pub fn render(view: Outlook, ahead: Lookahead? = none) -> Text {
  var sections: List<Text> = [current_standing(view), history_table(view)]
  for prospect in view.forecast.prospects {
    var section = "{title(prospect.assessment.measure)} at the review of {view.forecast.date}\n"
    for line in prospect_lines(prospect) { section.add("  {line}\n") }
    sections.push(section)
  }

  if ahead is some(coming) { sections.push(looking_ahead(coming)) }
  sections.join("\n")
}

fn current_standing(view: Outlook) -> Text {
  latest = view.history.last() else return "Standing on {view.today}: not reviewed yet\n"
  var text =
    "Standing on {view.today}: {standing_text(latest.standing)}, by the review of {latest.date}\n"
  for assessment in latest.assessments {
    if assessment.grade is :meets_target { continue }
    text.add("  {title(assessment.measure)}: {grade_text(assessment.grade)}\n")
    for event in assessment.hurting {
      text.add("    {event_text(event, unsent: "not sent by that review")}\n")
    }
  }

  text
}

fn history_table(view: Outlook) -> Text {
  expected = view.forecast.prospects.map(prospect => prospect.assessment)
  var headings: List<Text> = ["Review", "Standing"]
  for assessment in expected { headings.push(title(assessment.measure)) }

  var rows: List<List<Text>> = [headings]
  for held in view.history {
    rows.push(history_row("{held.date}", held.standing, held.assessments))
  }

  rows.push(history_row("{view.forecast.date} so far", view.forecast.standing, expected))

  has_mark = expected.any(is_widened) or view.history.any(held => held.assessments.any(is_widened))
  footnote = if has_mark { "* The window was widened for low volume.\n" } else { "" }
  unicode.format_table(rows, []) + footnote
}

fn history_row(label: Str, standing: Standing, assessments: [Assessment]) -> List<Text> {
  var cells: List<Text> = [label, standing_text(standing)]
  for assessment in assessments {
    mark = if is_widened(assessment) { "*" } else { "" }
    cells.push(score_text(assessment.tally, assessment.measure) + mark)
  }

  cells
}

fn is_widened(assessment: Assessment) -> Bool {
  assessment.window.months > assessment.rule.window_months[0]
}

// Scores are rounded down, so that a near miss never looks like the target.
fn score_text(tally: Tally, measure: Measure) -> Text {
  count = tally.count
  if count == 0 { return "none" }
  thousandths = i128(tally.points) * 1000 / count
  match measure {
    :dispatch | :replies => "{tally.points}/{count} ({thousandths / 10}.{thousandths % 10}%)"
    :ratings => "{thousandths / 1000}.{thousandths / 100 % 10}{thousandths / 10 % 10} from {count}"
  }
}

fn score_over(tally: Tally, measure: Measure, window: Window) -> Text {
  "{score_text(tally, measure)} over {length_text(window)}"
}

fn prospect_lines(prospect: Prospect) -> List<Text> {
  assessment = prospect.assessment
  var lines: List<Text> = [window_line(assessment), score_line(assessment)]
  if prospect.to_avoid_probation is some(need) {
    lines.push("To avoid probation: {need_text(need, assessment.measure)}")
  }

  if prospect.for_badge is some(need) {
    lines.push("To meet the target: {need_text(need, assessment.measure)}")
  }

  if prospect.probation_warning is some(warning) {
    lines.push("Take care: {warning_text(warning, :probation, assessment.measure)}")
  }

  if prospect.badge_warning is some(warning) {
    lines.push("Take care: {warning_text(warning, :badge, assessment.measure)}")
  }

  for mistake in prospect.mistakes {
    lines.push("{effect_text(mistake.effect)}: {event_text(mistake.event)}")
    lines.push("  {drop_out_text(mistake)}")
  }

  for event in prospect.open { lines.push("Still open: {event_text(event)}") }
  lines
}

fn window_line(assessment: Assessment) -> Text {
  window = assessment.window
  widened = if is_widened(assessment) { "widened to " } else { "" }
  span = "from {window.first} to {window.last} ({widened}{length_text(window)})"
  "Counts {what_counts(assessment.measure)} {span}"
}

fn score_line(assessment: Assessment) -> Text {
  rule = assessment.rule
  var terms = "target {rule.badge}"
  if rule.probation is some(line) { terms.add(", probation below {line}") }
  if assessment.grade is :too_few { terms.add(", minimum {rule.minimum}") }
  score = score_text(assessment.tally, assessment.measure)
  "So far: {score}, {grade_text(assessment.grade)} ({terms})"
}

fn need_text(need: Need, measure: Measure) -> Text {
  match need {
    :good_orders(count, first, last) =>
      "{more_good(count, measure)}, {dated(measure)} from {first} to {last}"
    :too_late(count) => "{more_good(count, measure)}, but it's too late for this review"
    :out_of_reach => "no number of {good_one(measure)}s would do it at this review"
  }
}

fn more_good(count: i128, measure: Measure) -> Text { counted(count, "more {good_one(measure)}") }

fn warning_text(warning: Warning, stake: Stake, measure: Measure) -> Text {
  (grade, verb) = match stake {
    :probation => (Grade.below_probation, "avoid")
    :badge => (Grade.below_target, "meet")
  }

  var cause = counted(warning.count, "new {good_one(measure)}")
  if warning.open > 0 { cause.add(", besides {warning.open} still open,") }
  score = score_over(warning.tally, measure, warning.window)
  way_out = match warning.safe_from {
    some(count) => "{count} or more would {verb} it"
    none => "no larger number would avoid it"
  }

  "{cause} would give {score}, {grade_text(grade)}; {way_out}"
}

fn drop_out_text(mistake: Mistake) -> Text {
  expected = mistake.drop_outs[0]
  var text = "Drops out on {expected.review}"
  for other in mistake.drop_outs[1..] {
    change = if other.months < expected.months { "shortened" } else { "widened" }
    text.add(", or {other.review} if the window is {change} to {counted(other.months, "month")}")
  }

  text
}

fn looking_ahead(ahead: Lookahead) -> Text {
  var text = "Looking ahead, if all goes well\n"
  text.add("  Pace: {ahead.paces.map(pace_text).join(", ")}\n")
  for coming in ahead.reviews {
    text.add("  {coming.date}: {standing_text(coming.standing)}\n")
    for margin in coming.margins { text.add("    {margin_text(margin)}\n") }
  }

  text + "  Badge: {spells_text(ahead.badge_spells)}\n"
}

fn pace_text(pace: Pace) -> Text {
  "{counted(pace.count, event_noun(pace.measure))} in {pace.days} days"
}

fn margin_text(margin: Margin) -> Text {
  Assessment { measure, window, tally, grade, .. } = margin.assessment
  var text = "{title(measure)}: {score_over(tally, measure, window)}, {grade_text(grade)}"
  if margin.spare is some(spare) { text.add(", {counted(spare, spare_noun(measure))} to spare") }
  text
}

fn spells_text(spells: [Spell]) -> Text {
  if spells.is_empty() { return "at none of these reviews" }
  spells
    .map(spell => if spell.first == spell.last {
      "{spell.first}"
    } else {
      "{spell.first} to {spell.last}"
    })
    .join(", ")
}

fn event_text(event: Event, unsent: Str = "not sent") -> Text {
  detail = match event.outcome {
    :open(due) => "due {due}"
    :on_time => "on time"
    :late(due, some(:sent(day))) => "due {due}, sent {day}"
    :late(due, some(:canceled(day))) => "due {due}, canceled {day}"
    :late(due, none) => "due {due}, {unsent}"
    :rated(stars) => "{counted(stars, "star")}, rated {event.date}"
  }

  "{source_text(event.source)}, {detail}"
}

// An id may have been pasted from a buyer's name.
fn source_text(source: Source) -> Text {
  printf.replace_control_chars(match source {
    :order(id) => "order {id}"
    :inquiry(id) => "inquiry {id}"
  })
}

// This is the only number in the report that has commas.
fn length_text(window: Window) -> Text {
  "{window.months.with_commas()} month{plural_ending(window.months)}"
}

fn counted(count: i128, noun: Str) -> Text { "{count} {noun}{plural_ending(count)}" }

fn plural_ending(count: i128) -> Str {
  if count == 1 { "" } else { "s" }
}
