import cli
import io
import system
import ./station_file { Mistake }

// Checks a station file.
data Options { station: cli.File }

Options is cli.Cli { station as "STATION" }

fn report(exit_code: u8, message: Str) -> u8 {
  io.report(exit_code, "floors: {system.unquoted_line(message)}")
}

fn describe(mistake: Mistake) -> Text {
  if mistake.line is some(line) { "line {line}: {mistake.message}" } else { mistake.message }
}

fn main() -> u8 {
  options = cli.read<Options>("floors") catch e { return cli.report(e) }
  text = io.read_text(options.station.path()) catch e { return report(2, "{e}") }
  _ = station_file.parse(text) catch mistake { return report(1, describe(mistake)) }
  0
}
