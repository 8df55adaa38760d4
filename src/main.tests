import server/scenarios { CommandResult, run_command, write_file }

const potter: [u8] = embed "../examples/potter.json"

fn with_tool(scene: fn()) {
  scenarios.run(main, autostart: false, () => {
    write_file("potter.json", potter)
    scene()
  })
}

test "the potter loses her badge over one late parcel, and gets it back" with scenarios {
  with_tool(() => {
    before = run_command("potter.json --today 2026-12-31").stdout
    expect before.starts_with("Standing on 2026-12-31: badge,")

    after = run_command("potter.json --today 2027-01-08").stdout
    expect after.starts_with("Standing on 2027-01-08: no badge,")
    expect after.contains("To meet the target: 7 more on-time orders")

    ahead = run_command("potter.json --today 2027-01-08 --review 2027-07-01").stdout
    expect ahead.contains("Out by then: order 1018")
  })
}

test "a file that's missing or wrong is reported, and nothing is printed" with scenarios {
  with_tool(() => {
    expect run_command("missing.json") == CommandResult {
      exit_code: 1,
      stderr: "badge-outlook: \"missing.json\": no such file or folder\n",
    }

    write_file("typo.json", potter.replace(`"1002"`, `"1001"`))
    expect run_command("typo.json") == CommandResult {
      exit_code: 1,
      stderr: "badge-outlook: records.orders.1001: appears twice\n",
    }
  })
}

test "a day that can't be used is refused" with scenarios {
  with_tool(() => {
    expect run_command("potter.json --today 2027-02-30").exit_code == 2
    expect run_command("potter.json --today 9999-12-31") == CommandResult {
      exit_code: 1,
      stderr: "badge-outlook: a review, a window or a deadline falls outside the years 0 to 9999\n",
    }
  })
}

test "--ahead adds its section to the report, whatever --review says" with scenarios {
  with_tool(() => {
    usual = "potter.json --today 2027-01-08 --review 2027-04-01"
    section = run_command("{usual} --ahead 4 --orders 5").stdout
        .strip_prefix(run_command(usual).stdout + "\n")
      else ""
    expect section.starts_with("""
      Looking ahead, if all goes well
        Pace: 5 orders in 30 days, 6 conversations in 72 days, 6 ratings in 72 days
        2027-02-01: no badge
      """)
    expect section.ends_with("  Badge: 2027-04-01 to 2027-05-01\n")

    expect run_command("{usual} --ahead 36 --conversations 0 --ratings 1000000").stdout.contains(
      "Pace: 28 orders in 72 days, 0 conversations in 30 days, 1000000 ratings in 30 days\n"
    )
  })
}

test "a number that's out of range or not whole is a wrong option" with scenarios {
  with_tool(() => {
    for count in ["0", "37", "-1", "1.5", "three"] {
      expect run_command("potter.json --ahead {count}").exit_code == 2
    }

    for option in ["--orders", "--conversations", "--ratings"] {
      for count in ["-1", "1000001", "2.5"] {
        expect run_command("potter.json --ahead 1 {option} {count}").exit_code == 2
      }
    }
  })
}

test "a pace without --ahead is a wrong option" with scenarios {
  with_tool(() => {
    for option in ["--orders 5", "--conversations 0", "--ratings 5"] {
      refused = run_command("potter.json --today 2026-06-15 {option}")
      expect refused.exit_code == 2 and refused.stdout == "" and refused.stderr.contains("--ahead")
    }
  })
}

test "looking past the calendar's end is an error, and nothing is printed" with scenarios {
  with_tool(() => {
    write_file("last.json", potter.replace(`["2026-12-01"]`, `["9999-11-01"]`))
    expect run_command("last.json --today 9999-10-15 --ahead 2").exit_code == 0
    expect run_command("last.json --today 9999-10-15 --ahead 3") == CommandResult {
      exit_code: 1,
      stderr: "badge-outlook: a review, a window or a deadline falls outside the years 0 to 9999\n",
    }
  })
}

test "an order that's both shipped and canceled is refused, by its id" with scenarios {
  with_tool(() => {
    sent = `"shipped": "2026-12-16"`
    write_file("both.json", potter.replace(sent, sent + `, "canceled": "2026-12-17"`))
    expect run_command("both.json --today 2027-01-08") == CommandResult {
      exit_code: 1,
      stderr: "badge-outlook: records.orders.1018: can't be both shipped and canceled\n",
    }
  })
}
