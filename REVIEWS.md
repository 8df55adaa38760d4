# Reviews

## 2027-01-08, at 6b7a743: one bug

### What I tried
- 3,500 random shops through the built program, against a separate model that follows the tickets:
  the standing, history, mistakes, drop-out dates, open events, number for the target, warnings and
  reviews ahead. All 3,000 with at most one rating below five per order agreed. Of the 500 that could
  have several, 62 differed. See the bug.
- Files that are empty, cut short, doubled, nested, linked, piped or not UTF-8; repeated and odd ids;
  odd targets and options; and the calendar's ends. None gave a panic or a wrong score.
- 60,000 orders over ten years, every one a mistake in each measure, with `--ahead 36`: 6 seconds.
- The gaps that README.md and NOTES.md name. I reached the library only through the command.

### Bug: a fresh low rating is left out of the score if its order had a low one before
Run this with `--today 2027-01-08`. The mug's four stars from August become one star in December.

```json
{"policy": {"reviews": ["2026-09-01"],
  "ratings": {"badge": "4.8", "probation": "4", "window_months": [3]}},
 "records": {"orders": {
  "bowl": {"placed": "2026-06-01", "ship_by": "2026-06-01",
    "ratings": [{"given": "2026-11-05", "stars": 5}]},
  "mug": {"placed": "2026-06-01", "ship_by": "2026-06-01",
    "ratings": [{"given": "2026-08-10", "stars": 4}, {"given": "2026-12-10", "stars": 1}]}}}}
```

**The right answer** is probation at the review of 2027-01-01, with 3.00 from 2. The forecast should
say "Hurting: order mug, 1 star, rated 2026-12-10", dropping out on 2027-04-01. The ticket, "Count a
changed rating from the day it was changed", says that a changed rating counts as a fresh one, and
that windows and drop-out dates go by its new day. It makes no exception.

**The program** says "badge", with 5.00 from 1. It says that it counts ratings given from 2026-11-01
to 2027-01-31, and never mentions the mug. With five stars in August it rightly says probation, so
the worse record gets the better standing. I saw the same bug in these forms:
- Two stars on August 10, five on August 11 and one on December 10 also give the badge. README.md
  says that an old five that's lowered counts.
- Four stars on October 10 and one on January 5 give "Out by then: order mug, 1 star, rated
  2027-01-05" for February 1, and a forecast of the badge.
- It can cost the badge too. With four fives in November and a `minimum` of 5, August's two stars
  raised to four in December should give 4.80 from 5. The program says "too few to judge".
- With `reviews` starting at 2026-12-01, the shop above does get probation in January. So a review's
  result depends on how many earlier reviews the file lists.

The exception is deliberate: README.md describes it, and it's the open question in NOTES.md, kept
for rule 6 there. I count it as a bug because the ticket rules it out, neither SPEC.md nor any ticket
asks for rule 6, and the report hides a probation without a warning.

### For the owner to decide
1. **Should "stars to spare" allow for a lowered rating's moving?** Five fives from December 5, with
   a target of 4.8, a `minimum` of 5, `wait_days` of 3 and `--ratings 0`, have "1 star to spare" on
   February 1. If one becomes a four on January 30, it's still maturing, and the badge is lost for too
   few ratings. README.md gives this limit, but the report doesn't, and rule 10 calls the spare exact.
2. **Should a later extension undo what the seller was told?** An unsent order due on August 10
   "Drops out on 2026-12-01". Extended to December 10 and sent a day late, it leaves the autumn's
   reviews and counts until April, though rule 6 has no such exception. An extension past a review
   can also turn a badge that was shown ahead into "too few to judge", with the parcel on time.
3. **Should the number needed say that the other open orders must go well too?** At 1/2, with a
   target of 2/3 and two orders open, it's "1 more on-time order". Sending just one gives 2/4.
4. **Should a later message be shown as waiting?** If November's message was answered at once and
   December's in the same conversation never was, replies are at 100% and nothing is "Still open".
5. **May one slip cost two one-month reviews?** A parcel due on January 29 counts on January 31 and
   on February 28. An earlier ticket accepted this, and the rule behind question 3.

## 2027-01-08, at b770795: no new bug

The code hasn't changed, so the bug above is still open. I looked where that review didn't.

### What I tried
- The library, from another project: README.md's example, a shop built from its parts, unsorted and
  tied ratings, an order and an inquiry with one id, and saving a shop as JSON and reading it back.
- What's only tested, on 2,000 random shops with three windows and uneven review dates, half of them
  with `--review`. I checked the open events' dates and order, that the mistakes behind the standing
  are listed, and the last line of the look ahead. Shuffling the orders changed no answer, nor did
  removing later messages and ratings. No order was rated twice.
- Taking the advice in 1,101 of those shops, on random days of the stated range. Each got the badge.
  Further good events then cost it in 27, and each of those had been warned.
- The local date, in zones on both sides of the date line; options before the file; and a full disk.
- Targets as bare JSON numbers, dates with times, half stars, nulls, repeats hidden by escapes, a byte
  order mark, and terminal codes in ids. Each was read exactly, shown safely or refused.
- A `minimum` or `widen_below` of up to 2^56, with 19-digit targets and the largest pace. No panic.
- Large inputs: 500,000 orders (95 MB) take 22 seconds, and 60,000 take 13 with weekly reviews or 120
  windows. One order with 100,000 each of ratings, messages and extensions takes under 2. A first
  review mistyped as the year 0027, with 1,500 orders, takes 3.

### For the owner to decide
Each of these follows the written rules, but could mislead a seller.
1. **Should reviews at the month's end stay there once a short month is listed?** With `reviews` of
   2027-01-31, they go on to February 28 and March 31. Add 2027-02-28 to the list, and they all move to
   the 28th. With a late parcel due on March 29, that turned April 1's probation into the badge.
2. **Should far-off orders take the place of next month's?** A shop with an order every three days, a
   one-month window and a `minimum` of 5 is shown the badge from February to May. Add 30 orders placed
   on January 5 for next December, and February to April become "too few to judge". The report still
   says "Pace: 30 orders in 88 days", and doesn't say why March and April have none.
3. **Should "Drops out on" lead with a review that still counts the mistake?** With windows of 1 and
   12 months, February 1's widened forecast is probation, for a parcel due on November 10. Under it
   is "Drops out on 2027-02-01, or 2027-12-01 if the window is widened to 12 months". For a shop that
   never reaches `widen_below`, the first date is ten months early.
4. **May a slip fall between two reviews?** With reviews on January 1 and February 3 and a one-month
   window, a late parcel due on January 2 counts at neither, and February gives the badge. README.md
   says that windows may overlap, but not that they may leave days out.
5. **Should a low rating that's only repeated lift the score?** With `wait_days` of 7, a five and a one
   from December 5 mean probation on February 1. If the buyer gives the one star again on January 29,
   that review gives the badge, with 5.00 from 1. The ticket asks for this, and the report doesn't warn.
6. **Should "not sent" say more?** An order due on December 10 and canceled on the 12th is listed as
   "not sent", as if the buyer were waiting. So is one whose `shipped` is mistyped as 2027-12-30 for
   2026-12-30, which brought probation with no word that a later date was ignored.
