# Notes

## Open questions
None.

## Rules that must always hold
1. An order counts at most once in each measure.
2. An order is never counted as late before its agreed date, nor if I shipped it by then.
3. My score is compared with a target as an exact fraction. Nothing is rounded for or against me.
4. The number of good orders that I'm told I need is the smallest that would meet the target at
   that review. Finishing my other open orders on time never spoils it.
5. A review counts just the events that are mature and inside its window, and the window is widened
   only when I have too few of them.
6. A mistake never counts again once the date by which I was told it would be gone has come, unless
   its order is rated again or its agreed date is extended.
7. If I'm on target or reach the number needed, and I finish my open events well, further good ones
   in the shortest window never cost me the target without a warning. Nor do they ever bring an
   unannounced probation.
8. Every warning is true: its first number really fails, and every number from its last one on is
   really safe.
9. When I look ahead, and just the supposed events come, and they and my open ones go well, each real
   review finds the window, score and standing that I was shown.
10. What I have to spare is exact: losing that much keeps the target at that review, and losing one
    more misses it. This supposes that no rating moves to a new day.
11. A review finds in an order just the stars and the day of the latest rating given by then, or
    nothing if there's none yet. So a change of rating never alters an earlier review.
12. A mistake that's marked "Hurting" never leads with a drop-out date on or before the review that's
    forecast.
13. Adding to my list the review that would have followed it anyway changes no answer.

## Other rules
- A review or a forecast sees what happened up to and including its own day, and ignores records
  with later dates. A review that falls on today has been held.
- A review, a window or a reply's deadline outside the years 0 to 9999 is an error.
- An "extension" to a date before `ship_by` changes nothing.
- Ids are compared exactly, and an order and an inquiry may have the same one.
- Scores are shown rounded down.
- I'm shown the mistakes behind my standing, and every one that a coming review could count, even if
  only in a wider window.
- The orders under my standing are shown as that review saw them, and those in the forecast as they
  are today. A late order or answer has the day that it was sent, or that the order was canceled. If
  neither had happened by then, it says "not sent by that review" under my standing, and "not sent"
  in the forecast. An unanswered message says so even if its order was canceled.
- If two windows need the same number of good orders, I'm given the wider one's dates.
- Once a review's windows have closed, only answers to messages that are still open can help. "Too
  late" means that no answers would do, and its number is what new ones would have taken.
- A measure has at most one warning for the probation line, and then one for the target. They come
  after the numbers needed and before the mistakes.
- The days of my pace are the same for every measure. They start from any order or message, even a
  canceled order, or a message when replies aren't judged.
- Orders in hand also take the place of new ones at a pace that I set.
- The paces are independent: a supposed order brings no conversation or rating with it.
- A pace without `--ahead` is a wrong option even if its measure has no rule.
- Under a target of 0%, every good event is to spare, and there's no further one to lose.
