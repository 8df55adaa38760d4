# Reviews

## 2027-01-08, at 6b7a743: one bug

### What I tried
- 3,500 random shops through the built program, against a separate model that follows the tickets:
  the standing, history, mistakes, drop-out dates, open events, number for the target, warnings and
  reviews ahead. All 3,000 with at most one rating below five per order agreed. Of the 500 that could
  have several, 62 differed. See the bug.
- Files that are empty, cut short, doubled, nested, linked, piped or not UTF-8; repeated and odd ids;
  odd targets and options; and the calendar's ends. None gave a panic or a wrong score.
- 60,000 orders over ten years, every one a mistake in each measure, with `--ahead 36`: 6 seconds.
- The gaps that README.md and NOTES.md name. I reached the library only through the command.

### Bug: a fresh low rating is left out of the score if its order had a low one before
Run this with `--today 2027-01-08`. The mug's four stars from August become one star in December.

```json
{"policy": {"reviews": ["2026-09-01"],
  "ratings": {"badge": "4.8", "probation": "4", "window_months": [3]}},
 "records": {"orders": {
  "bowl": {"placed": "2026-06-01", "ship_by": "2026-06-01",
    "ratings": [{"given": "2026-11-05", "stars": 5}]},
  "mug": {"placed": "2026-06-01", "ship_by": "2026-06-01",
    "ratings": [{"given": "2026-08-10", "stars": 4}, {"given": "2026-12-10", "stars": 1}]}}}}
```

**The right answer** is probation at the review of 2027-01-01, with 3.00 from 2. The forecast should
say "Hurting: order mug, 1 star, rated 2026-12-10", dropping out on 2027-04-01. The ticket, "Count a
changed rating from the day it was changed", says that a changed rating counts as a fresh one, and
that windows and drop-out dates go by its new day. It makes no exception.

**The program** says "badge", with 5.00 from 1. It says that it counts ratings given from 2026-11-01
to 2027-01-31, and never mentions the mug. With five stars in August it rightly says probation, so
the worse record gets the better standing. I saw the same bug in these forms:
- Two stars on August 10, five on August 11 and one on December 10 also give the badge. README.md
  says that an old five that's lowered counts.
- Four stars on October 10 and one on January 5 give "Out by then: order mug, 1 star, rated
  2027-01-05" for February 1, and a forecast of the badge.
- It can cost the badge too. With four fives in November and a `minimum` of 5, August's two stars
  raised to four in December should give 4.80 from 5. The program says "too few to judge".
- With `reviews` starting at 2026-12-01, the shop above does get probation in January. So a review's
  result depends on how many earlier reviews the file lists.

The exception is deliberate: README.md describes it, and it's the open question in NOTES.md, kept
for rule 6 there. I count it as a bug because the ticket rules it out, neither SPEC.md nor any ticket
asks for rule 6, and the report hides a probation without a warning.

### For the owner to decide
1. **Should "stars to spare" allow for a lowered rating's moving?** Five fives from December 5, with
   a target of 4.8, a `minimum` of 5, `wait_days` of 3 and `--ratings 0`, have "1 star to spare" on
   February 1. If one becomes a four on January 30, it's still maturing, and the badge is lost for too
   few ratings. README.md gives this limit, but the report doesn't, and rule 10 calls the spare exact.
2. **Should a later extension undo what the seller was told?** An unsent order due on August 10
   "Drops out on 2026-12-01". Extended to December 10 and sent a day late, it leaves the autumn's
   reviews and counts until April, though rule 6 has no such exception. An extension past a review
   can also turn a badge that was shown ahead into "too few to judge", with the parcel on time.
3. **Should the number needed say that the other open orders must go well too?** At 1/2, with a
   target of 2/3 and two orders open, it's "1 more on-time order". Sending just one gives 2/4.
4. **Should a later message be shown as waiting?** If November's message was answered at once and
   December's in the same conversation never was, replies are at 100% and nothing is "Still open".
5. **May one slip cost two one-month reviews?** A parcel due on January 29 counts on January 31 and
   on February 28. An earlier ticket accepted this, and the rule behind question 3.
