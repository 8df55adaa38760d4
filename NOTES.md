# Notes

## Open questions
- **Should an extension that was agreed after a review change that review?** Here it does. The spec
  says "never as late before its agreed date", so an order's latest agreed date holds at every
  review. A marketplace that doesn't reopen its reviews may have been harsher than the replay.
- **Does any target need the time of day?** Everything here is in whole calendar days, so "reply
  within 24 hours" can only be entered as "the same day" or "by the end of the next day".
- **Does one review affect the next?** Here it doesn't: there are no warnings, grace months or
  minimum terms of probation.

## Rules that must always hold
1. An order counts at most once in each measure.
2. An order is never counted as late before its agreed date, nor if I shipped it by then.
3. My score is compared with a target as an exact fraction. Nothing is rounded for or against me.
4. The number of good orders that I'm told I need is the smallest that would meet the target at
   that review.
5. A review counts just the events that are mature and inside its window, and the window is widened
   only when I have too few of them.
6. A mistake never counts again once the date by which I was told it would be gone has come.
