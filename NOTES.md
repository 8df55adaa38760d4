# Notes

## Open questions
- **Should the number allow for open orders that go wrong?** Here it assumes no new mistakes. With one
  late reply, three open messages and a 50% target, I'm told "1 more". If I answer one and ignore the
  other two, I miss the target. The alternative is to count every open event as late until it's done,
  which would say 2, and would show most shops with open orders as falling short.
- **Should the number still hold if more new orders come?** Here it's the smallest, as the spec says.
  In a widened window 1 more may do, while 3 more shorten the window and then it takes 13. The report
  doesn't warn of that. The alternative is a second number, from which on every count is safe.
- **Should an extension that was agreed after a review change that review?** Here it does. The spec
  says "never as late before its agreed date", so an order's latest agreed date holds at every
  review. A marketplace that doesn't reopen its reviews may have been harsher than the replay.
- **May two one-month windows overlap?** Here they can, with reviews at the month's end. February
  28's looks back to January 28, so a parcel due on January 29 counts then and on January 31. The
  alternative is to start each window on the day of the earlier review.
- **Does any target need the time of day?** Everything here is in whole calendar days, so "reply
  within 24 hours" can only be entered as "the same day" or "by the end of the next day".
- **Does one review affect the next?** Here it doesn't: there are no warnings, grace months or
  minimum terms of probation.

## Rules that must always hold
1. An order counts at most once in each measure.
2. An order is never counted as late before its agreed date, nor if I shipped it by then.
3. My score is compared with a target as an exact fraction. Nothing is rounded for or against me.
4. The number of good orders that I'm told I need is the smallest that would meet the target at
   that review. Finishing my other open orders on time never spoils it.
5. A review counts just the events that are mature and inside its window, and the window is widened
   only when I have too few of them.
6. A mistake never counts again once the date by which I was told it would be gone has come.

## Other rules
- A review or a forecast sees what happened up to and including its own day, and ignores records
  with later dates. A review that falls on today has been held.
- The orders under my standing are shown as that review saw them. One that I've sent since then says
  "not sent" there, and has its date in the forecast.
- Of two ratings that an order was given on one day, the one that's listed last holds.
- An "extension" to a date before `ship_by` changes nothing.
- A monthly review on a day that a month lacks is held on that month's last day.
- Ids are compared exactly, and an order and an inquiry may have the same one.
- Once a review's windows have closed, only answers to messages that are still open can help. "Too
  late" means that no answers would do, and its number is what new ones would have taken.
- If two windows need the same number of good orders, I'm given the wider one's dates.
- Scores are shown rounded down.
- I'm shown the mistakes behind my standing, and every one that a coming review could count, even if
  only in a wider window.
- A review, a window or a reply's deadline outside the years 0 to 9999 is an error.
