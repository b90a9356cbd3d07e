// Runs the real main on a simulated machine, for main.tests and the tests in this folder.
import json
import server/scenarios { CommandResult, read_file, run_command, write_file }
import ../main
import ../samples { mara_json }
import ../tariff { Tariff }

// The machine has the example tariff, and a file of old rates.
pub fn with_tool(scene: fn()) {
  scenarios.run(
    main.main,
    autostart: false,
    files: [("mara.json", mara_json()), ("rates.csv", "old")],
    scene,
  )
}

pub fn refusal(exit_code: u8, message: Str) -> CommandResult {
  CommandResult { exit_code, stderr: "lodge-rates: {message}\n" }
}

// What a run wrote to its file, and what it printed.
pub data Output { csv: Text = "", stdout: Text = "" }

pub fn Output.header(self) -> Str { @csv.lines()[0] }

pub fn Output.rows(self) -> List<Str> { copy @csv.lines()[1..] }

// The last newline is left out, as it is in a string of several lines.
pub fn Output.report(self) -> Str {
  @stdout.strip_suffix("\n") else panic("the report is cut short")
}

pub fn Output.warnings(self) -> Str { @stdout.split_text("\n\n")[1] }

// Runs the command on the tariff, and expects it to succeed.
pub fn output_for(lodge: Tariff, options: Str = "") -> Output {
  var output = Output {}
  with_tool(() => {
    write_file("lodge.json", json.encode(lodge))
    ran = run_command("lodge.json --out rates.csv {options}")
    expect ran.exit_code == 0 and ran.stderr == ""

    csv = read_file("rates.csv") else panic("there are no rates")
    output = Output { csv, stdout: ran.stdout }
  })

  output
}
