# Shop Badge Outlook

A library, with a small command, that folds orders, messages and ratings into a shop's badge or
probation standing. It replays each monthly review, and shows which orders are hurting the shop,
when they'll drop out of the count, and how many good ones would meet the target. It also warns when
more good orders would cost the target, or bring probation, and it can look ahead to the coming
reviews at the shop's usual pace.

    stet build
    tmp/main examples/potter.json --today 2027-01-08

The report for that potter begins:

```text
Standing on 2027-01-08: no badge, by the review of 2027-01-01
  Dispatch: below target
    order 1018, due 2026-12-14, sent 2026-12-16

Review             Standing  Dispatch         Replies       Ratings
2026-12-01         badge     12/12 (100.0%)*  2/2 (100.0%)  5.00 from 3*
2027-01-01         no badge  23/24 (95.8%)    4/4 (100.0%)  4.83 from 6
2027-02-01 so far  no badge  26/27 (96.2%)    5/5 (100.0%)  4.83 from 6
* The window was widened for low volume.

Dispatch at the review of 2027-02-01
  Counts orders due from 2026-11-01 to 2027-01-31 (3 months)
  So far: 26/27 (96.2%), below target (target 97%, probation below 85%)
  To meet the target: 7 more on-time orders, due from 2026-11-01 to 2027-01-31
  Hurting: order 1018, due 2026-12-14, sent 2026-12-16
    Drops out on 2027-04-01, or 2027-07-01 if the window is widened to 6 months
  Still open: order 1028, due 2027-01-08
```

Leave out `--today` to use the local date. `--review 2027-04-01` forecasts the first coming review
on or after that day, in place of the next one. `--ahead 3` adds the next three reviews
[at your pace](#looking-ahead). The command changes no files. It exits with 2 for a wrong option, and
with 1 for any other failure.

## The shop's file

```json
{
  "policy": {
    "reviews": ["2027-01-01"],
    "dispatch": {"badge": "95%", "probation": "4/5", "window_months": [3, 12], "widen_below": 20}
  },
  "records": {
    "orders": {"1001": {"placed": "2026-12-01", "ship_by": "2026-12-05", "shipped": "2026-12-04"}}
  }
}
```

[examples/potter.json](examples/potter.json) is a fuller one. An unknown field, a repeated id or an
impossible date is refused.

**The policy** lists the `reviews`, which go on monthly after the last date, and has a rule for one
or more of `dispatch`, `replies` and `ratings`. Its `reply_days` is how long an answer may take: 0
is the same day, and the default is 1.

Later reviews keep the last date's day of the month, and a month that lacks it uses its last day. But
if the last date ends its month, and the one listed just before it has a higher day, they keep that
higher day. So January 31 and February 28 are followed by March 31.

| In a rule | Meaning | Default |
|-|-|-|
| `badge` | The score that the badge needs: a share such as `"95%"` or `"2/3"`, or average stars such as `"4.8"` | required |
| `probation` | A score below this means probation | none |
| `window_months` | How far a review looks back, and then any wider windows | required |
| `widen_below` | A window with fewer events gives way to the next | required with several windows |
| `minimum` | With fewer events, the measure earns neither the badge nor probation | 1 |
| `wait_days` | How many more days an event needs to mature, after its deadline or its latest rating | 0 |

The badge needs every measure to meet its target. One measure below its line is enough for probation.

**The records** have `orders` by id. Each has `placed` and `ship_by`, and may have `extended_to` (a
list of dates that the buyer agreed to), `shipped` or `canceled`, `messages` (each with `received`
and perhaps `answered`) and `ratings` (each with `given` and `stars`). `inquiries` has a list of
messages for each conversation that has no order.

## How things are counted

- **Dispatch.** An order belongs to its latest agreed date, and is on time if it left by then. One
  that was canceled by then isn't counted, and one that was canceled later is late, and is
  listed with the day that it was canceled.
- **Replies.** A conversation belongs to the day of its first message, and is judged once, by its
  first answer.
- **Ratings.** An order has its latest stars, and belongs to the day of its latest rating, even if
  the stars are the same. Of two on one day, the one that's listed last holds. It's listed as hurting
  if it's below the badge's target.
- **A changed rating** counts as a fresh one, whatever came before. It matures afresh, and while it
  waits the order has no rating in the score. If it's low, it's a new mistake with its own drop-out
  dates. Reviews from before the change stay as they were.
- **Drop-out dates.** A mistake leads with its date for the window that the forecast uses. The other
  windows follow, shortest first, as "shortened" or "widened".
- **A mistake never comes back** once it has dropped out of the widest window, unless its order is
  rated again or its agreed date is extended.
- **Maturity.** An event counts once the day of its deadline or rating, and `wait_days` more, have
  ended. Good ones wait as long as bad ones, and the window moves back to match.
- **The forecast** uses only what's known today. Open orders and messages aren't in the score yet.
  But the review will count them however they end, so they count toward `widen_below`, and toward
  the `minimum` for probation.
- **The number of good orders** assumes no new mistakes, and the open ones within its dates are the
  first of them. Each measure has its own number.

## When more good orders would hurt

New orders can shorten a widened window and so drop old good ones, or bring a poor score up to the
`minimum` for being judged. So the forecast supposes that every open event ends well, and that any
number of new good ones come, dated in the shortest window. A number is *safe* for the probation
line if the measure wouldn't mean probation, and for the target if it would be on target. If a safe
number is followed by a larger one that isn't, there's a warning for that line:

```text
  Take care: 2 new on-time orders, besides 1 still open, would give 8/10 (80.0%) over 1 month, below the probation line; 6 or more would avoid it
  Take care: 2 new on-time orders, besides 1 still open, would give 8/10 (80.0%) over 1 month, below target; 12 or more would meet it
```

- The first number is the smallest unsafe one that follows a safe one. The score, the months and
  the open events are those of the window that the review would then use.
- The last number is the smallest from which every number is safe. Some between the two may be safe
  as well. If there's none, the line ends with "no larger number would avoid it".
- Both count only new events, while the number needed includes the open ones.
- There are no warnings once the review's windows have closed.

## Looking ahead

The forecast supposes that no more orders come. `--ahead N`, from 1 to 36, ends the report with the
next N reviews after today, whatever `--review` says, as they'd be if you kept up your pace:

```text
Looking ahead, if all goes well
  Pace: 28 orders in 72 days, 6 conversations in 72 days, 6 ratings in 72 days
  2027-02-01: badge
    Dispatch: 35/36 (97.2%) over 3 months, on target, 0 slips to spare
    Replies: 7/7 (100.0%) over 3 months, on target, 0 slips to spare
    Ratings: 4.85 from 7 over 3 months, on target, 0 stars to spare
  2027-03-01: badge
    Dispatch: 34/35 (97.1%) over 3 months, on target, 0 slips to spare
    Replies: 8/8 (100.0%) over 3 months, on target, 0 slips to spare
    Ratings: 4.85 from 7 over 3 months, on target, 0 stars to spare
  Badge: 2027-02-01 to 2027-03-01
```

- **The pace.** Each judged measure has its own. The days run from your earliest order or message
  through today, but are at least 30 and at most 90. The count is of the measure's events, good, bad
  or open, that belong to those days.
- **Setting it.** `--orders K`, `--conversations K` and `--ratings K` each set one pace to K in 30
  days, from 0 to 1000000. They need `--ahead`. One for a measure that has no rule is ignored.
- **What's supposed.** Every open event ends well, and mistakes stay mistakes. New on-time orders,
  prompt answers and five-star ratings come evenly: at C in D days, the k-th belongs to the day
  k × D / C days after today, rounded up. Each review then goes by all of the usual rules.
- **Orders in hand** are part of the pace. Those that count and are due after today, shipped or not,
  keep their own dates. The days after today are split into stretches of 30: days 1 to 30, 31 to 60,
  and so on. The orders in hand that are due in a stretch take the place of that many of its first
  new ones, or of all of them if it has fewer. They never affect another stretch.
- **To spare.** A measure that's on target says how many of its good events, past or to come, could
  be late instead with the target still met at that review. For ratings it's the stars that could be
  lost in all, supposing that no rating moves to a new day.
- **The last line** lists the reviews with the badge, and joins those that come in a row.

Real orders come unevenly, so a real review may count more or fewer, or even use another window.
And the spare isn't a new allowance for each month: one slip uses up the spare at every review that
counts it.

## Limits

- The number needed is the smallest, and assumes no new mistakes. An open order that goes wrong can
  spoil it, and a warning's numbers too.
- The numbers needed, the warnings and the stars to spare suppose that no rating is changed. A change
  takes the rating off its old day, so it can also alter a review's count or its window.
- An order's latest agreed date holds at every review. A marketplace that doesn't reopen its reviews
  for a later extension may have been harsher than the replay.
- A window is counted back from its own review, so two may overlap. With reviews at the month's end,
  a parcel due on January 29 counts on January 31, and in February 28's one-month window too.
- Uneven review dates can leave days out of every window. With reviews on January 1 and February 3
  and a one-month window, a parcel due on January 2 counts at neither.
- Later messages in a conversation are never judged or shown, even if nobody answers them.
- An order in hand can take the place of a new one that's up to 29 days earlier in its stretch. If a
  review falls between the two, it's shown with one order fewer than your pace would give.
- Time is in whole days, so "reply within 24 hours" is either the same day or the end of the next.
- One review doesn't affect the next: there are no grace months or minimum terms of probation.

## The library

`Outlook.of` in [src/outlook.stet](src/outlook.stet) returns the report as plain data, and
`Lookahead.of` in [src/lookahead.stet](src/lookahead.stet) returns the section that looks ahead. Only
src/main.stet reads a file or the clock. [badge_outlook.stet](badge_outlook.stet) lists what another
project can import, once it has run `stet add THIS_FOLDER pottery/badge_outlook` (any scope will do):

```stet
import time { Date }
import pottery/badge_outlook { Outlook, Shop }

pub fn is_on_course(shop_json: [u8], today: Date) -> Bool {
  Outlook.of(Shop.from_json(shop_json), today).forecast.standing is :badge
}
```

A `Shop` can also be built directly, from a `Policy` and `Records`. Each prospect has its
warnings in `probation_warning` and `badge_warning`. A rating's `Event` has the day of its latest
rating in `date`. A `Mistake` has its `drop_outs` in the report's order, so the first is for the
forecast's window. A late outcome has an `Ending`, `sent` or `canceled` with its date, unless the
buyer is still waiting.

`Lookahead.of(shop, today, 3)` gives the `paces`, the next three `reviews` and the `badge_spells`.
To set a pace, add an argument such as `ChosenPaces { orders: 5 }`. A pace's `in_hand` has the number
of orders in hand for each stretch that has any, where days 1 to 30 are stretch 1.

## What's proved, and what's tested

Proved of the history and the forecast (`Outlook.of`), for every shop, day and review:
- The history has every review so far, and the forecast is of the review that was asked for.
- Listing the review that would have come next anyway leaves every review on its day.
- Each review has the window, the score, the hurting events and the grades that the records call
  for, by the rules above. Scores are compared with the target and the probation line as exact
  fractions. The standing follows from the grades.
- An order counts at most once in each score. A parcel is held against the shop only if it missed
  every agreed date.
- Unless an order, an extension, a message, a rating or a cancellation comes first, the review will
  find just as many events in each window as the forecast allowed for, however the open ones end.
- The number of good orders needed, counting open ones first, is the smallest that meets the target,
  even where they'd shorten the window. Its dates are those of the window that the review would then
  use. If it says that no number would do, none would.
- Once the windows have closed, the number asks only for answers to messages that are still open.
  It's "too late for this review" just when those wouldn't be enough, though new ones would have been.
- There's a warning just when the windows haven't closed, and a safe number of new good events is
  followed by an unsafe one. Its numbers, window and score are
  [as described above](#when-more-good-orders-would-hurt).
- Once a measure is on target or has the number needed, more good events in the shortest window never
  cost the target unless a warning covers that many. The same goes for staying off probation.
- Each listed mistake is a real one, and every known mistake that a coming review could count is
  listed. Its drop-out date for a window is the first coming review at which it's too old, and it
  stays too old for that window and any shorter one.
- A mistake's first drop-out date is for the forecast's window. It's after the review that's forecast,
  unless the mistake is out by then.
- What a review finds in an order's ratings is just the stars and the day of the latest one given by
  then. No earlier or later rating affects it.

Proved of looking ahead (`Lookahead.of`), for every shop, day and pace:
- The reviews are the next N after today, and each judged measure has the pace that's described above.
- Each review has the window, the score, the grades and the standing that the usual rules give, once
  the open events have ended well and the supposed ones have come.
- If just the supposed events come, the real review has the window, the score, the grades and the
  standing that were shown.
- A measure has something to spare just when it's on target. Taking up to that many slips or stars
  from its score keeps the target, and taking any more misses it.

Both lists have these limits:
- What's proved of a coming review supposes that no known order is later extended or canceled, and
  that no rating is changed. An extension can move a drop-out date, and a lowered rating can cost the
  badge even with stars to spare.
- The numbers needed, the warnings and the reviews ahead suppose that open events end well, and that
  there's no new mistake.
- The numbers needed, the warnings and the spare are proved by adding to each window's score, or
  taking from it. That entering real orders, slips or stars changes the score by just that much is
  only tested.

It's also proved that a target such as `97.5%`, `4.85` or `2/3` is read as just that fraction, that
any well-formed one can be read unless it needs more than about 18 digits, and that the project's own
code can't overflow or index out of range. One count is checked on every call instead: that a window's
supposed events fit in a score. Only hundreds of billions of records could fail that.

The claims measure the code against [src/verdicts.stet](src/verdicts.stet),
[src/rules.stet](src/rules.stet) and [src/suppositions.stet](src/suppositions.stet), which state the
rules a second time. So a change to a rule has to be made in both places.
[src/harms.stet](src/harms.stet) has what no rule may ever allow, and
[src/come_true.stet](src/come_true.stet) compares the reviews ahead with the real ones.

Only tested:
- That a call finishes with an answer, and not with an error about dates outside the years 0 to 9999.
- That the list of open events is right, that the mistakes behind today's standing are listed even
  when they can't count again, the order of both lists, and the due, sent and canceled dates shown in
  them.
- That listing the next review changes no other part of an answer.
- That there's still a warning if the number needed was reached on dates that only a wider window has.
- Which reviews the last line of the look ahead lists and joins, and the hurting events that the
  library gives for a review ahead.
- That a policy's huge numbers don't slow the warnings, and that a huge pace doesn't slow a run.
- Reading the options and the file, up to a target's text, and writing the report.

Besides examples, the tests ask about random shops on random schedules, days and reviews. They
compare the answers with a plain model and with the report, and replay later reviews to see each
mistake drop out and stay out, unless its order is rated again. They also take the advice, by
finishing open events and entering new ones across the stated dates, and then hold the real review.
They do that with each warning's numbers too, and with the supposed events and what's to spare. A
script runs ten years and 60,000 orders, which takes about a second even with 36 reviews ahead, and
another calls the library from a new project.
