# Shop Badge Outlook

A small shop can lose its marketplace badge over one late parcel. This library, with its small
command, replays the marketplace's monthly reviews from the shop's orders, messages and ratings. It
shows the shop's standing, which orders are hurting it, when they'll drop out of the count, and how
many good ones would meet the target.

## Running it

Build the command, and run it on the example of a potter's shop:

```sh
stet build
tmp/main examples/potter.json --today 2027-01-08
```

Her report begins:

```text
Standing on 2027-01-08: no badge, by the review of 2027-01-01
  Dispatch: below target
    order 1018, due 2026-12-14, sent 2026-12-16

Review             Standing  Dispatch         Replies       Ratings
2026-12-01         badge     12/12 (100.0%)*  2/2 (100.0%)  5.00 from 3*
2027-01-01         no badge  23/24 (95.8%)    4/4 (100.0%)  4.83 from 6
2027-02-01 so far  no badge  26/27 (96.2%)    5/5 (100.0%)  4.83 from 6
* The window was widened for low volume.

Dispatch at the review of 2027-02-01
  Counts orders due from 2026-11-01 to 2027-01-31 (3 months)
  So far: 26/27 (96.2%), below target (target 97%, probation below 85%)
  To meet the target: 7 more on-time orders, due from 2026-11-01 to 2027-01-31
  Hurting: order 1018, due 2026-12-14, sent 2026-12-16
    Drops out on 2027-04-01, or 2027-07-01 if the window is widened to 6 months
  Still open: order 1028, due 2027-01-08
```

Leave out `--today` to use the local date. The report forecasts the next review, or with
`--review 2027-04-01`, the first coming one on or after that day. The command changes no files. It
exits with 2 for a wrong option, and with 1 for any other failure.

## The shop's file

This is [examples/new_shop.json](examples/new_shop.json). A file with an unknown field, a repeated id
or an impossible date is refused.

```json
{
  "policy": {
    "reviews": ["2027-01-01"],
    "dispatch": {"badge": "95%", "probation": "5/6", "window_months": [3], "minimum": 5}
  },
  "records": {
    "orders": {"1001": {"placed": "2026-12-01", "ship_by": "2026-12-05", "shipped": "2026-12-07"}}
  }
}
```

The policy lists the `reviews`, and has a rule for one or more of the measures `dispatch`, `replies`
and `ratings`. Its `reply_days` is how long an answer may take, where 0 is the same day and the
default is 1.

| In a rule | Meaning | Default |
|-|-|-|
| `badge` | The target, as a share such as `"95%"` or `"2/3"`, or as average stars such as `"4.8"` | required |
| `probation` | A score below this line means probation | none |
| `window_months` | How far a review looks back, and then any wider windows | required |
| `widen_below` | A window with fewer events gives way to the next | required with several windows |
| `minimum` | With fewer events, the measure earns neither the badge nor probation | 1 |
| `wait_days` | How many more days an event needs to mature | 0 |

The records have `orders` by id. Each has `placed` and `ship_by`, and may have `extended_to` (a list
of dates that the buyer agreed to), `shipped` or `canceled`, `messages` (each with `received` and
perhaps `answered`) and `ratings` (each with `given` and `stars`). The records' `inquiries` have a
list of messages for each conversation that has no order.

## How things are counted

The badge needs every measure to meet its target, and one below its line is enough for probation.

- Reviews go on monthly after the last listed date, on its day of the month, or on the last day of a
  shorter month. If that date ends its month, and the one listed just before it has a higher day,
  they keep the higher day. So January 31 and February 28 are followed by March 31.
- An order belongs to its latest agreed date, and is on time if it left by then. It isn't counted if
  it was canceled by then, and is late if it was canceled afterward.
- A conversation belongs to the day of its first message, and is judged once, by its first answer.
- An order's rating is its latest one, and is a mistake if it's below the target. Of two on one day,
  the one that's listed last holds. A changed rating counts as a fresh one from the day of the
  change, even if the stars are the same, and the order has none in the score while it matures.
- An event is mature once the day of its deadline or rating, and `wait_days` more, have ended. Good
  ones wait as long as bad ones, and the window moves back to match.
- The forecast uses only what's known today. Open orders and messages aren't in its score, but they
  count toward `widen_below`, and toward the `minimum` for probation.
- Each measure has its own number of good orders needed. The open ones within its dates are the
  first of them.
- A mistake leads with its drop-out date for the forecast's window, and the other windows follow,
  shortest first, as "shortened" or "widened". Once it's out of the widest, it's gone for good.

## When more good orders would hurt

New orders can shorten a widened window and so drop old good ones, or bring a poor score up to the
`minimum`. So `tmp/main examples/new_shop.json --today 2027-01-08` has this warning:

```text
  Take care: 4 new on-time orders would give 4/5 (80.0%) over 3 months, below the probation line; 5 or more would avoid it
```

The forecast supposes that any number of new good events come in the shortest window, besides the
open ones. A number is *safe* for the probation line if the measure wouldn't mean probation, and for
the target if it would be on target. Until the review's windows close, either line has a warning if a
safe number is followed by a larger one that isn't.

The first number is the smallest such unsafe one, and is shown with the score, the months and any
open events of the window that the review would then use. The last is the smallest from which every
number is safe, though some between the two may be safe too. If there's none, the warning ends with
"no larger number would avoid it".

## Looking ahead

The forecast supposes that no more orders come. `--ahead N`, from 1 to 36, adds the next N reviews
after today as they'd be if you kept up your pace, whatever `--review` says. So
`tmp/main examples/potter.json --today 2027-01-08 --ahead 1` ends with:

```text
Looking ahead, if all goes well
  Pace: 28 orders in 72 days, 6 conversations in 72 days, 6 ratings in 72 days
  2027-02-01: badge
    Dispatch: 35/36 (97.2%) over 3 months, on target, 0 slips to spare
    Replies: 7/7 (100.0%) over 3 months, on target, 0 slips to spare
    Ratings: 4.85 from 7 over 3 months, on target, 0 stars to spare
  Badge: 2027-02-01
```

- Each judged measure has its own pace. Its days run from your earliest order or message through
  today, but are at least 30 and at most 90. It counts the good, bad and open events of those days.
- `--orders K`, `--conversations K` and `--ratings K` each set one pace to K in 30
  days, from 0 to 1000000. They need `--ahead`, and one for a measure that has no rule is ignored.
- New on-time orders, prompt answers and five-star ratings come evenly. At C in D days, the k-th
  belongs to the day k × D / C days after today, rounded up. Mistakes stay mistakes, and each review
  goes by the usual rules.
- Orders that count and are due after today are *in hand*, shipped or not, and keep their own dates.
  The days after today are split into *stretches* of 30. A stretch's orders in hand take the place
  of that many of its first new ones, or of all that it has, and never affect another stretch.
- A measure that's on target has something *to spare*. That's how many of its good events, past or
  to come, could be late instead, or how many stars could be lost in all, with the target still met.
- The last line lists the reviews with the badge, and joins those that come in a row.

## Limits

- All that's said of a coming review supposes that no known order is later extended or canceled, and
  that no rating is changed. A mistake can come back if its order is extended or rated again. A
  changed rating leaves its old day, so it can alter a count or a window, and cost the badge even
  with stars to spare.
- The numbers needed, the warnings and the reviews ahead also suppose that open events end well, and
  that there's no new mistake.
- Real orders come unevenly, so a real review may count more or fewer than were shown ahead, or use
  another window.
- What's to spare isn't a monthly allowance, since one slip uses it up at every review that counts
  it.
- An order in hand can replace a new one that's up to 29 days earlier. A review between the two is
  shown with one order fewer than your pace would give.
- An order's latest agreed date holds even at reviews from before it was agreed. A marketplace that
  doesn't reopen its reviews may have been harsher than the replay.
- Each window is counted back from its own review, so windows may overlap or leave days out. With
  one-month windows, a parcel due on January 29 counts on both January 31 and February 28. One due
  on January 2 counts on neither January 1 nor February 3.
- Later messages in a conversation are never judged or shown, even if nobody answers them.
- Time is in whole days, so "reply within 24 hours" is either the same day or the end of the next.
- One review doesn't affect the next, so there are no grace months or minimum terms of probation.

## The library

Another project can run `stet add THIS_FOLDER pottery/badge_outlook`, with any scope, and then import
what [badge_outlook.stet](badge_outlook.stet) lists. The library reads no file and no clock.

```stet
import time { Date }
import pottery/badge_outlook { Outlook, Shop }

pub fn is_on_course(shop_json: [u8], today: Date) -> Bool {
  Outlook.of(Shop.from_json(shop_json), today).forecast.standing is :badge
}
```

A `Shop` can also be built from a `Policy` and `Records`. `Outlook.of` returns the report as plain
data, and `Lookahead.of(shop, today, 3)` returns the next three reviews. To set a pace, add an
argument such as `ChosenPaces { orders: 5 }`. Each type's fields are explained where it's declared.

## What's proved, and what's only tested

`stet prove` proves the following for every shop, day and pace, within the limits above.

- The history has every review so far, and the forecast and the reviews ahead are the ones that were
  asked for. Listing the review that would have come next anyway moves no review.
- Each review has the window, the score, the grades and the standing that the rules above call for.
  Those that are held or forecast also list just the events that hurt.
- A target is read as just the fraction that was written, and scores are compared with it exactly.
  Any well-formed one can be read, unless it needs more than about 18 digits.
- An order counts at most once in each score, and a parcel is late only if it missed every agreed
  date. Only an order's latest rating by the day of a review matters to that review.
- If nothing new comes first, the review finds just as many events in each window as the forecast
  allowed for, however the open ones end.
- The number needed is the smallest that meets the target, and its dates are those of the window
  that the review would then use. Once the windows have closed, it asks only for answers that are
  still open. An answer that it's too late, or that no number would do, is true.
- The warnings are as described above. Once a measure is on the right side of a line, or has the
  number needed, more good events in the shortest window can only put it on the wrong side between a
  warning's two numbers.
- Each listed mistake is a real one, and every known one that a coming review could count is listed.
  Each drop-out date is the first coming review at which it's too old for that window, and it stays
  too old. Its first date is after the forecast review, unless it's out by then.
- The paces are as described above, and if just the supposed events come, each real review has the
  window, the score, the grades and the standing that were shown.
- A measure has something to spare just when it's on target. Losing that much keeps the target, and
  losing any more misses it.
- The project's own code can't overflow or index out of range. One count is checked on every call
  instead: that a window's supposed events fit in a score, which only hundreds of billions of
  records could break.

`stet test --scripts` tries examples, random shops against a plain model, and a shop of 60,000 orders.
These things are only tested:

- A call finishes with an answer, and not with an error about dates outside the years 0 to 9999.
- Entering real orders, slips or stars changes a score by just that much. The proofs of the numbers
  needed, the warnings and the spare add to each window's score, or take from it.
- The open events are listed rightly, and so are the mistakes behind today's standing that can't
  count again. Both lists are in order, and show the right due, sent and canceled dates.
- Listing the next review changes no other part of an answer.
- There's still a warning if the number needed was reached on dates that only a wider window has.
- The last line of the look ahead is right, as are the library's hurting events for a review ahead.
- Neither a policy's huge numbers nor a huge pace slows a run.
- The options and the file are read rightly, apart from a target's text, which is proved, and the
  report says what the library found.

[AGENTS.md](AGENTS.md) tells a programmer where the code, the claims and the tests go, and
[NOTES.md](NOTES.md) has the rules that must always hold, and the finer ones.
