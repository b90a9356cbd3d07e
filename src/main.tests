// The command's options, files and exit codes. Its prices and reports are tested in end_to_end/.
import server/scenarios { check_all_or_nothing, read_file, run_command, write_file }
import ./end_to_end/command { refusal, with_tool }
import ./samples { mara_json }

test "the rate plans are written as CSV" with scenarios {
  with_tool(() => {
    write_file("mara.json", mara_json().replace("Safari Tent", "Tent, river view"))
    expect run_command("mara.json {each("--out", "-o")} rates.csv").exit_code == 0

    sheet = read_file("rates.csv") else panic("there are no rates")
    expect sheet.lines()[..2] == [
      "room,plan,min_stay,from,to,included_guests,currency,room_price,extra_adult,extra_child",
      `"Tent, river view",Standard,1,2027-01-04,2027-03-31,1,USD,590.00,370.00,190.00`,
    ]
  })
}

test "a bad tariff leaves the old rates alone" with scenarios {
  with_tool(() => {
    write_file("mara.json", mara_json().replace("2027-06-30", "2027-06-29"))
    expect run_command("mara.json --out rates.csv")
      == refusal(1, "in the tariff, 2027-06-30 has no park fees")
    expect read_file("rates.csv") == "old"
  })
}

test "seasons that overlap are refused, and no file is written" with scenarios {
  with_tool(() => {
    write_file("mara.json", mara_json().replace("2027-03-31", "2027-04-01"))
    expect run_command("mara.json --out new.csv")
      == refusal(1, `in the tariff, 2027-04-01 is in both "Mid" and "Green"`)
    expect read_file("new.csv") is none
  })
}

test "files that can't be used are reported" with scenarios {
  with_tool(() => {
    expect run_command("x --out rates.csv") == refusal(2, `"x": no such file or folder`)
    expect run_command("mara.json --out ./mara.json")
      == refusal(2, "--out would overwrite the tariff")
    expect run_command("mara.json --out x/rates.csv")
      == refusal(3, `couldn't write the rate plans: "x/rates.csv": no such file or folder`)
    expect read_file("mara.json") == mara_json() and read_file("x/rates.csv") is none
  })
}

test "a bad number of examples is refused, and nothing is written" with scenarios {
  with_tool(() => {
    ran = run_command("mara.json --out rates.csv --examples {each("-1", "all")}")
    expect ran.exit_code == 2 and ran.stdout == "" and ran.stderr.contains("--examples")
    expect read_file("rates.csv") == "old"
  })
}

test "whatever fails, the file has the old rates or all of the new ones" with scenarios {
  with_tool(() => {
    // The command runs many times, so the lodge is only open for a few nights.
    write_file(
      "mara.json",
      mara_json().replace("2027-04-19", "2027-01-06").replace("2027-05-16", "2027-12-18"),
    )
    check_all_or_nothing("mara.json --out rates.csv")
  })
}
