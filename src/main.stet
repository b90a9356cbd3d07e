// lodge-rates TARIFF --out RATES [--examples N]
import cli
import io
import system
import ./rate_sheet
import ./report
import ./tariff { BadTariff, parse }
import ./translation { Translation }

// Translates a lodge's per-person tariff into a booking channel's nightly room prices.
data Options {
  tariff: cli.File,    // the lodge's tariff, as JSON
  out: cli.File,       // where to write the rate plans, as CSV
  examples: Size = 3,  // how many of the largest differences to work through
}

Options is cli.Cli {
  tariff as "TARIFF", out as "-o --out RATES", examples as "-n --examples"
}

type Failure = cannot_start(Text) | write_failed(Text)

fn read_tariff(options: Options) -> List<u8> {
  if io.is_same_file(options.tariff.path(), options.out.path()) {
    fail Failure.cannot_start("--out would overwrite the tariff")
  }

  io.read(options.tariff.path())
}

fn run(options: Options) {
  source = read_tariff(options) catch io.Error(e) { fail Failure.cannot_start("{e}") }
  lodge = parse(source)
  rooms = lodge.rooms.map(room => Translation.of(lodge, room))
  io.save_or_print(options.out.path(), add => add(rate_sheet.text(lodge, rooms))) catch e {
    fail Failure.write_failed("couldn't write the rate plans: {e}")
  }

  io.with_stdout(add => add(report.text(lodge, rooms, options.examples))) catch e {
    fail Failure.write_failed("couldn't print the report: {e}")
  }
}

fn report_error(exit_code: u8, message: Str) -> u8 {
  io.report(exit_code, "lodge-rates: {system.unquoted_line(message)}")
}

fn main() -> u8 {
  options = cli.read<Options>("lodge-rates") catch e { return cli.report(e) }
  run(options) catch failure {
    return match failure {
      BadTariff(bad) => report_error(1, "in the tariff, {bad.message}")
      Failure(:cannot_start(message)) => report_error(2, message)
      Failure(:write_failed(message)) => report_error(3, message)
    }
  }

  0
}
