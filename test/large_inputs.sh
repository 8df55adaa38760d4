#!/bin/sh
# Runs the built program on the largest inputs: ten years of a large shop, a great many changed
# ratings, the largest pace, a great many orders in hand, and a policy's largest numbers.
set -e

expect_line() {
  grep -qF -- "$1" out || { echo "expected '$1' in:"; head -n 20 out; exit 1; }
}

# There are 500 orders in each month, and 50 of them are late.
awk 'BEGIN {
  rule = "\"window_months\": [3, 12], \"widen_below\": 20"
  print "{\"policy\": {\"reviews\": [\"2017-02-01\"],"
  print "\"dispatch\": {\"badge\": \"95%\", " rule "},"
  print "\"replies\": {\"badge\": \"95%\", " rule "},"
  print "\"ratings\": {\"badge\": \"4.8\", " rule "}},"
  print "\"records\": {\"orders\": {"
  for (id = 0; id < 60000; id++) {
    month = sprintf("%d-%02d", 2017 + int(id / 6000), 1 + int(id / 500) % 12)
    printf "%s\"%d\": {\"placed\": \"%s-01\", ", (id ? "," : ""), id, month
    printf "\"ship_by\": \"%s-05\", \"shipped\": \"%s-0%d\", ", month, month, (id % 10 ? 5 : 6)
    printf "\"messages\": [{\"received\": \"%s-02\", \"answered\": \"%s-03\"}], ", month, month
    printf "\"ratings\": [{\"given\": \"%s-12\", \"stars\": 5}]}\n", month
  }
  print "}}}"
}' > large.json

"$PROGRAM" large.json --today 2026-12-20 > out
expect_line 'Standing on 2026-12-20: no badge, by the review of 2026-12-01'
expect_line 'So far: 1350/1500 (90.0%), below target'
expect_line 'To meet the target: 1500 more on-time orders'

"$PROGRAM" large.json --today 2026-12-20 --ahead 36 > out
expect_line 'Pace: 1500 orders in 90 days, 1500 conversations in 90 days, 1500 ratings in 90 days'
expect_line 'Dispatch: 1533/1683 (91.0%) over 3 months, below target'
expect_line 'Badge: 2027-03-01 to 2029-12-01'

# Every order is rated again, and the first one's buyer changed their mind 50,000 times in a day.
awk '{
  sub(/"stars": 5}/, "\"stars\": 5}, {\"given\": \"2026-12-15\", \"stars\": 5}")
  if (!sub(/^"0": /, "")) { print; next }
  sub(/]}$/, "")
  printf "\"0\": %s", $0
  for (n = 0; n < 50000; n++) printf ", {\"given\": \"2017-01-13\", \"stars\": %d}", 1 + n % 5
  print ", {\"given\": \"2017-01-14\", \"stars\": 1}]}"
}' large.json > changed.json
"$PROGRAM" changed.json --today 2026-12-20 --ahead 36 > out
expect_line 'So far: 5.00 from 60000, on target'
expect_line '60000 ratings in 90 days'

# At the largest pace, nearly a hundred billion orders come before this review.
echo '{"policy": {"reviews": ["9996-01-01"], "dispatch": {"badge": "99%", "window_months": [100000]}}}' > far.json
"$PROGRAM" far.json --today 2026-12-20 --ahead 36 --orders 1000000 > out
expect_line 'Dispatch: 97020933333/97020933333 (100.0%) over 100,000 months, on target, 970209333 slips to spare'

# Ten orders are in hand for each July until then, and each takes the place of a new one.
awk '{
  sub(/}$/, ", \"records\": {\"orders\": {")
  print
  for (id = 0; id < 79690; id++) {
    printf "%s\"%d\": {\"placed\": \"2026-12-01\", ", (id ? "," : ""), id
    printf "\"ship_by\": \"%d-07-01\"}\n", 2027 + int(id / 10)
  }
  print "}}}"
}' far.json > in_hand.json
"$PROGRAM" in_hand.json --today 2026-12-20 --ahead 36 --orders 1000000 > out
expect_line 'Dispatch: 97020933333/97020933333 (100.0%) over 100,000 months, on target, 970209333 slips to spare'

# A warning that counted up to these numbers would never come.
huge='"window_months": [3, 12], "widen_below": 72057594037927936, "minimum": 72057594037927936'
huge="$huge"', "probation": "0.999999999999999999", "badge": "0.999999999999999999"'
sed "2s/.*/\"dispatch\": {$huge},/" large.json > huge.json
"$PROGRAM" huge.json --today 2026-12-20 > out
expect_line 'Take care: 72057594037921936 new on-time orders would give'
expect_line 'below the probation line; 149999999999999998500 or more would avoid it'
