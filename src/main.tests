// These tests run the real main on a simulated machine.
import json
import server/scenarios { CommandResult, check_all_or_nothing, read_file, run_command, write_file }
import ./against_model { expect_agreement }
import ./random_tariffs { draw_tariff }
import ./samples { mara, mara_json }
import ./tariff { Tariff }

fn with_tool(scene: fn()) {
  scenarios.run(
    main,
    autostart: false,
    files: [("mara.json", mara_json()), ("rates.csv", "old")],
    scene,
  )
}

fn refusal(exit_code: u8, message: Str) -> CommandResult {
  CommandResult { exit_code, stderr: "lodge-rates: {message}\n" }
}

test "the rate plans are written as CSV" with scenarios {
  with_tool(() => {
    write_file("mara.json", mara_json().replace("Safari Tent", "Tent, river view"))
    expect run_command("mara.json {each("--out", "-o")} rates.csv").exit_code == 0

    sheet = read_file("rates.csv") else panic("there are no rates")
    expect sheet.lines()[..2] == [
      "room,plan,min_stay,from,to,included_guests,currency,room_price,extra_adult,extra_child",
      `"Tent, river view",Standard,1,2027-01-04,2027-03-31,1,USD,590.00,370.00,190.00`,
    ]
  })
}

fn expect_model_agrees(lodge: Tariff, options: Str, examples: Size) {
  with_tool(() => {
    write_file("lodge.json", json.encode(lodge))
    ran = run_command("lodge.json --out rates.csv {options}")
    expect ran.exit_code == 0 and ran.stderr == ""
    sheet = read_file("rates.csv") else panic("there are no rates")
    expect_agreement(lodge, examples, sheet, ran.stdout)
  })
}

test "the example agrees with the slow model, whatever --examples asks for" with scenarios {
  (options, examples) = each(("", 3), ("--examples 0", 0), ("-n 1", 1), ("--examples 99", 99))
  expect_model_agrees(mara(), options, examples)
}

test "any tariff's plans and report agree with the slow model" (seed: u64) with scenarios {
  expect_model_agrees(draw_tariff(seed), "--examples 99", 99)
}

test "a bad tariff leaves the old rates alone" with scenarios {
  with_tool(() => {
    write_file("mara.json", mara_json().replace("2027-06-30", "2027-06-29"))
    expect run_command("mara.json --out rates.csv")
      == refusal(1, "in the tariff, 2027-06-30 has no park fees")
    expect read_file("rates.csv") == "old"
  })
}

test "files that can't be used are reported" with scenarios {
  with_tool(() => {
    expect run_command("x --out rates.csv") == refusal(2, `"x": no such file or folder`)
    expect run_command("mara.json --out ./mara.json")
      == refusal(2, "--out would overwrite the tariff")
    expect run_command("mara.json --out x/rates.csv")
      == refusal(3, `couldn't write the rate plans: "x/rates.csv": no such file or folder`)
  })
}

test "a bad number of examples is refused, and nothing is written" with scenarios {
  with_tool(() => {
    ran = run_command("mara.json --out rates.csv --examples {each("-1", "all")}")
    expect ran.exit_code == 2 and ran.stdout == "" and ran.stderr.contains("--examples")
    expect read_file("rates.csv") == "old"
  })
}

test "whatever fails, the file has the old rates or all of the new ones" with scenarios {
  with_tool(() => {
    // The command runs many times, so the lodge is only open for a few nights.
    write_file(
      "mara.json",
      mara_json().replace("2027-04-19", "2027-01-06").replace("2027-05-16", "2027-12-18"),
    )
    check_all_or_nothing("mara.json --out rates.csv")
  })
}
