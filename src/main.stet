import cli
import io
import printf
import system
import ./file_names
import ./handout { Template, heading }
import ./layout
import ./leftovers
import ./scene { Scene }
import ./station { Station }
import ./station_file { Mistake }

// Draws a station's floors pulled apart, and saves an SVG handout for each of its journeys.
data Options {
  station: cli.File,  // the file that lists the places, links and journeys
  folder: cli.File,   // where to save the handouts
}

Options is cli.Cli { station as "STATION", folder as "FOLDER" }

// Printing to a closed pipe ends the program, which would leave the later handouts out of date.
claim before io.save(_, _, _) { not Console.print called }
claim never uses Stdout except [Console.print, cli.read, cli.report]

// A run removes nothing, and changes files only by saving handouts.
claim never uses files except [files.read, io.make_folders, io.save]
claim never uses io.save except [save_handouts]

// Nothing is saved if the station file's name could be a handout's.
claim before io.save(_, _, _) {
  any cli.read<Options>(_, _, _, _, _) returned options {
    not file_names.is_svg(options.station.text())
  }
}

fn path_in(folder: Path, name: Str) -> Path { "{folder}/{name}" }

// `summary` gets the lines for staff about each handout that's saved, even if a later one fails.
fn save_handouts(station: Station, folder: Path, edit summary: List<Text>) -> List<Text> {
  // It saves only in the folder, and under its journeys' names.
  claim before io.save(path, _, _) {
    any name in file_names.for_journeys(station) { path == path_in(folder, name) }
  }

  // It returns those names.
  claim if succeeds { result == file_names.for_journeys(station) }

  io.make_folders(folder)
  template = Template(Scene(station, layout.arrange(station)))
  names = file_names.for_journeys(station)
  for index, name in names {
    sheet = template.handout(station.journeys[index])
    io.save(path_in(folder, name), sheet.svg)
    summary.push(name)
    for (mode, warning) in sheet.warnings { summary.push("  {heading(mode)}: {warning.text}") }
  }

  names
}

fn leftover_line(name: Str) -> Text {
  "Not from this run, so it may be out of date: {printf.replace_control_chars(name)}"
}

// Returns the exit code.
fn update_folder(station: Station, folder: Path, edit summary: List<Text>) -> u8 {
  saved = save_handouts(station, folder, edit summary) catch e { return report(3, "{e}") }
  others = leftovers.find(folder, saved) catch e {
    return report(3, "can't look for old handouts: {e}")
  }

  summary += others.map(name => leftover_line(name))
  0
}

fn report(exit_code: u8, message: Str) -> u8 {
  io.report(exit_code, "floors: {system.unquoted_line(message)}")
}

fn describe(mistake: Mistake) -> Text {
  if mistake.line is some(line) { "line {line}: {mistake.message}" } else { mistake.message }
}

fn main() -> u8 {
  options = cli.read<Options>("floors") catch e { return cli.report(e) }
  if file_names.is_svg(options.station.text()) {
    return cli.report(
      cli.invalid(
        "floors",
        "the station file's name ends in .svg, as a handout's does, so rename it",
      )
    )
  }

  text = io.read_text(options.station.path()) catch e { return report(2, "{e}") }
  station = station_file.parse(text) catch mistake { return report(1, describe(mistake)) }

  var summary = List<Text>()
  exit_code = update_folder(station, options.folder.path(), edit summary)
  for line in summary { Console.print(line) }
  exit_code
}
