// solar-sizing --weather FILE --household FILE --catalog FILE
//
// Exits with 0 if it recommends a system, 1 if none will do, 2 for bad input, and 3 if it couldn't
// give a quote.
import cli
import io
import system
import ./catalog { Catalog }
import ./darkness
import ./household { Household }
import ./quote { FailedCheck, NoShowers, Request }
import ./report
import ./weather { Weather }

// Simulates a year of showers with each solar water heater on sale, and recommends one.
data Options {
  weather: cli.File,    // a year of hourly sun and air temperatures (CSV)
  household: cli.File,  // the family's showers, comfort target and roof limit (JSON)
  catalog: cli.File,    // the panels and tanks on sale (JSON)
}

Options is cli.Cli {
  weather as "--weather FILE", household as "--household FILE", catalog as "--catalog FILE"
}

data BadInput { message: Text }

fn load<T: Owned, E: Shown>(file: cli.File, parse: fn(Str) -> T fails E) -> T {
  text = io.read_text(file.path()) catch e { fail BadInput { message: e.unquoted() } }
  parse(text) catch e { fail BadInput { message: "{file.text()}: {e}" } }
}

fn read_request(options: Options) -> Request {
  Request {
    weather: load(options.weather, Weather.parse),
    household: load(options.household, Household.parse),
    catalog: load(options.catalog, Catalog.parse),
  }
}

fn stop(exit_code: u8, message: Str) -> u8 {
  io.report(exit_code, "solar-sizing: {system.unquoted_line(message)}")
}

fn main() -> u8 {
  // The only quote that's printed is the one for the files that were read.
  claim io.write_stdout.calls.size <= 1
  claim before io.write_stdout(text) {
    last read_request returned request
      and last Request.quote(asked) returned quoted
      and identical(asked, request)
      and text == report.render(quoted)
  }

  // It comes after a warning just when the weather has three dark days in a row.
  claim before io.write_stdout(_) {
    last read_request returned request
      and (Log.line called) == darkness.has_three_dark_days_in_a_row(request.weather)
  }

  claim never uses Stdout except [io.write_stdout, cli.read, cli.report]

  // Apart from --help, it exits with 0 just when it has printed a recommendation.
  claim result != 0 or cli.read<Options> failed _ or Request.quote returned _
  claim if last Request.quote returned quoted {
    (result == 0) == (quoted.recommendation is not none and io.write_stdout returned _)
  }

  options = cli.read<Options>("solar-sizing") catch e { return cli.report(e) }
  inputs = read_request(options) catch bad { return stop(2, bad.message) }
  offer = inputs.quote() catch e {
    return match e {
      NoShowers(reason) => stop(2, "{options.household.text()}: {reason}")
      FailedCheck(check) => stop(3, "can't quote {check.system_name}: {check.fault.message}")
    }
  }

  if darkness.longest_spell(inputs.weather) is some(spell) {
    file = system.unquoted_line(options.weather.text())
    Log.line("solar-sizing: {file}: warning: {spell.describe(inputs.weather)}")
  }

  io.write_stdout(report.render(offer)) catch e { return stop(3, "the quote is incomplete: {e}") }
  if offer.recommendation is none { 1 } else { 0 }
}
