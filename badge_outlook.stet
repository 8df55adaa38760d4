// The library, as other projects import it: a shop goes in, and its outlook comes out.
pub module

import ./src/calendar
import ./src/events
import ./src/lookahead
import ./src/mistakes
import ./src/outlook
import ./src/pace
import ./src/policy
import ./src/records
import ./src/recovery
import ./src/review
import ./src/shop
import ./src/target
import ./src/warnings

// What the seller enters. Read it by `Shop.from_json`, or build it from its parts.
pub type Shop = shop.Shop
pub type Policy = policy.Policy
pub type Schedule = calendar.Schedule
pub type Rule = policy.Rule
pub type Target = target.Target
pub type Records = records.Records
pub type Order = records.Order
pub type Message = records.Message
pub type Rating = records.Rating

// What `Outlook.of` returns.
pub type Outlook = outlook.Outlook
pub type Review = review.Review
pub type Standing = review.Standing
pub type Assessment = review.Assessment
pub type Grade = review.Grade
pub type Window = calendar.Window
pub type Tally = target.Tally
pub type Measure = events.Measure
pub type Event = events.Event
pub type Source = events.Source
pub type Outcome = events.Outcome
pub type Ending = events.Ending
pub type Forecast = outlook.Forecast
pub type Prospect = outlook.Prospect
pub type Need = recovery.Need
pub type Warning = warnings.Warning
pub type Mistake = mistakes.Mistake
pub type Effect = mistakes.Effect
pub type DropOut = mistakes.DropOut

// What `Lookahead.of` takes and returns.
pub type ChosenPaces = pace.ChosenPaces
pub type Lookahead = lookahead.Lookahead
pub type Pace = pace.Pace
pub type Projection = lookahead.Projection
pub type Margin = lookahead.Margin
pub type Spell = lookahead.Spell

// What those calls fail with.
pub type InvalidShop = shop.InvalidShop
pub type OffCalendar = calendar.OffCalendar

// The ranges of their fields.
pub type Months = calendar.Months
pub type Widths = policy.Widths
pub type Minimum = policy.Minimum
pub type Numerator = target.Numerator
pub type Denominator = target.Denominator
pub type Stars = records.Stars
pub type Points = target.Points
pub type Total = target.Total
pub type ReviewCount = lookahead.ReviewCount
pub type MonthlyCount = pace.MonthlyCount
pub type PaceDays = pace.PaceDays
pub type Stretch = pace.Stretch
