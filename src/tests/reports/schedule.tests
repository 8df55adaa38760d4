// Reports that show on which days the reviews are held.
import ../../lookahead { Lookahead }
import ../../outlook { Outlook }
import ../../pace { ChosenPaces }
import ../../policy { Policy, Rule }
import ../../report
import ../fixtures { day, on_time, shipped, shop_of, target_of, unshipped }

const today = day("2027-04-01")

fn reviewed_on(dates: [Str]) -> Policy {
  dispatch = Rule { badge: target_of("95%"), probation: target_of("80%"), window_months: [1] }
  Policy { reviews: dates.map(day), dispatch }
}

test "listing February 28 after January 31 leaves March's review on the 31st" {
  var entered = shop_of(on_time(2, "2027-03-10"), reviewed_on(["2027-01-31", "2027-02-28"]))
  entered.records.orders["late1"] = shipped("2027-03-29", "2027-03-30")
  expect report.render(Outlook.of(entered, today)) == """
    Standing on 2027-04-01: probation, by the review of 2027-03-31
      Dispatch: below the probation line
        order late1, due 2027-03-29, sent 2027-03-30

    Review             Standing   Dispatch
    2027-01-31         no badge   none
    2027-02-28         no badge   none
    2027-03-31         probation  2/3 (66.6%)
    2027-04-30 so far  no badge   none

    Dispatch at the review of 2027-04-30
      Counts orders due from 2027-03-30 to 2027-04-29 (1 month)
      So far: none, too few to judge (target 95%, probation below 80%, minimum 1)
      To meet the target: 1 more on-time order, due from 2027-03-30 to 2027-04-29
      Out by then: order late1, due 2027-03-29, sent 2027-03-30
        Drops out on 2027-04-30

    """
}

test "after January 30 and February 28, the reviews are on the 30th" {
  entered = shop_of(on_time(1, "2027-03-29"), reviewed_on(["2027-01-30", "2027-02-28"]))
  ahead = Lookahead.of(entered, today, 2, ChosenPaces { orders: 2 })
  expect report.render(Outlook.of(entered, today), ahead) == """
    Standing on 2027-04-01: badge, by the review of 2027-03-30

    Review             Standing  Dispatch
    2027-01-30         no badge  none
    2027-02-28         no badge  none
    2027-03-30         badge     1/1 (100.0%)
    2027-04-30 so far  no badge  none

    Dispatch at the review of 2027-04-30
      Counts orders due from 2027-03-30 to 2027-04-29 (1 month)
      So far: none, too few to judge (target 95%, probation below 80%, minimum 1)
      To meet the target: 1 more on-time order, due from 2027-03-30 to 2027-04-29

    Looking ahead, if all goes well
      Pace: 2 orders in 30 days
      2027-04-30: badge
        Dispatch: 1/1 (100.0%) over 1 month, on target, 0 slips to spare
      2027-05-30: badge
        Dispatch: 2/2 (100.0%) over 1 month, on target, 0 slips to spare
      Badge: 2027-04-30 to 2027-05-30

    """
}

test "a late parcel can fall between uneven reviews" {
  dispatch = Rule { badge: target_of("95%"), window_months: [1] }
  terms = Policy { reviews: [day("2027-01-01"), day("2027-02-03")], dispatch }
  var entered = shop_of(on_time(1, "2027-01-03"), terms)
  entered.records.orders["late1"] = shipped("2027-01-02", "2027-01-04")
  entered.records.orders["next1"] = unshipped("2027-03-10")
  expect report.render(Outlook.of(entered, day("2027-02-05"), day("2027-03-04"))) == """
    Standing on 2027-02-05: badge, by the review of 2027-02-03

    Review             Standing  Dispatch
    2027-01-01         no badge  none
    2027-02-03         badge     1/1 (100.0%)
    2027-04-03 so far  no badge  none

    Dispatch at the review of 2027-04-03
      Counts orders due from 2027-03-03 to 2027-04-02 (1 month)
      So far: none, too few to judge (target 95%, minimum 1)
      To meet the target: 1 more on-time order, due from 2027-03-03 to 2027-04-02
      Still open: order next1, due 2027-03-10

    """
}
