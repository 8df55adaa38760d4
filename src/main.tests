import server/scenarios { CommandResult, run_command, write_file }

const potter: [u8] = embed "../examples/potter.json"

fn with_tool(scene: fn()) {
  scenarios.run(main, autostart: false, () => {
    write_file("potter.json", potter)
    scene()
  })
}

test "the potter loses her badge over one late parcel, and gets it back" with scenarios {
  with_tool(() => {
    before = run_command("potter.json --today 2026-12-31").stdout
    expect before.starts_with("Standing on 2026-12-31: badge,")

    after = run_command("potter.json --today 2027-01-08").stdout
    expect after.starts_with("Standing on 2027-01-08: no badge,")
    expect after.contains("To meet the target: 7 more on-time orders")

    ahead = run_command("potter.json --today 2027-01-08 --review 2027-07-01").stdout
    expect ahead.contains("Out by then: order 1018")
  })
}

test "a file that's missing or wrong is reported, and nothing is printed" with scenarios {
  with_tool(() => {
    expect run_command("missing.json") == CommandResult {
      exit_code: 1,
      stderr: "badge-outlook: \"missing.json\": no such file or folder\n",
    }

    write_file("typo.json", potter.replace(`"1002"`, `"1001"`))
    expect run_command("typo.json") == CommandResult {
      exit_code: 1,
      stderr: "badge-outlook: records.orders.1001: appears twice\n",
    }
  })
}

test "a day that can't be used is refused" with scenarios {
  with_tool(() => {
    expect run_command("potter.json --today 2027-02-30").exit_code == 2
    expect run_command("potter.json --today 9999-12-31") == CommandResult {
      exit_code: 1,
      stderr: "badge-outlook: a review, a window or a deadline falls outside the years 0 to 9999\n",
    }
  })
}
