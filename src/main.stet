import cli
import io
import printf
import system
import ./column { heading }
import ./directions { Warning }
import ./file_names
import ./handout { Template }
import ./leftovers
import ./page
import ./paging
import ./paper { Paper }
import ./routes { Mode }
import ./scene { Scene }
import ./station { Station }
import ./station_file { Mistake }

// Draws a station's floors pulled apart, and saves an SVG handout for each of its journeys.
data Options {
  station: cli.File,  // the file that lists the places, links and journeys
  folder: cli.File,   // where to save the handouts
  paper: Paper?,      // save each route as pages to print on this paper
}

Options is cli.Cli { station as "STATION", folder as "FOLDER", paper as "--paper" }

// Printing to a closed pipe ends the program, which would leave the later handouts out of date.
claim before io.save(_, _, _) { not Console.print called }
claim never uses Stdout except [Console.print, cli.read, cli.report]

// A run removes nothing, and changes files only by saving handouts or pages.
claim never uses files except [files.read, io.make_folders, io.save]
claim never uses io.save except [save_handouts, save_pages]

// Nothing is saved if the station file's name could be a handout's.
claim before io.save(_, _, _) {
  any cli.read<Options>(_, _, _, _, _) returned options {
    not file_names.is_svg(options.station.text())
  }
}

fn path_in(folder: Path, name: Str) -> Path { "{folder}/{name}" }

// `summary` gets the lines for staff about each handout that's saved, even if a later one fails.
fn save_handouts(station: Station, folder: Path, edit summary: List<Text>) -> List<Text> {
  // It saves only in the folder, and under its journeys' names.
  claim before io.save(path, _, _) {
    any name in file_names.for_journeys(station) { path == path_in(folder, name) }
  }

  // It returns those names.
  claim if succeeds { result == file_names.for_journeys(station) }

  io.make_folders(folder)
  template = Template(Scene.arranged(station))
  names = file_names.for_journeys(station)
  for index, name in names {
    sheet = template.handout(station.journeys[index])
    io.save(path_in(folder, name), sheet.svg)
    summary.push(name)
    for (mode, warning) in sheet.warnings { summary.push(warning_line(mode, warning)) }
  }

  names
}

// This is like `save_handouts`, with each route's pages in place of a journey's handout.
fn save_pages(
  station: Station,
  paper: Paper,
  folder: Path,
  edit summary: List<Text>,
) -> List<Text> {
  // It saves only in the folder, and under names of its journeys' pages.
  claim before io.save(path, _, _) {
    any handout in file_names.for_journeys(station) {
      any mode: Mode {
        any number: Int {
          path == path_in(folder, file_names.for_page(handout, mode, number))
        }
      }
    }
  }

  // It returns a name for each save, and among them is every name that it saved under.
  claim if succeeds {
    result.size == io.save.calls.size and every io.save(path, _, _) returned _ {
      any name in result { path == path_in(folder, name) }
    }
  }

  io.make_folders(folder)
  scene = Scene.arranged(station)
  var saved = List<Text>()
  for at, handout in file_names.for_journeys(station) {
    for mode in Mode.all {
      booklet = paging.booklet(station, station.journeys[at], mode)
      for index in 0..booklet.pages.size {
        name = file_names.for_page(handout, mode, index + 1)
        sheet = page.draw(scene, booklet, index, paper)
        io.save(path_in(folder, name), sheet.svg)
        saved.push(name)
        summary.push(name)
        if sheet.is_shrunk { summary.push("  Small print: this page had to be shrunk.") }
      }

      if booklet.warning is some(warning) { summary.push(warning_line(mode, warning)) }
    }
  }

  saved
}

fn warning_line(mode: Mode, warning: Warning) -> Text { "  {heading(mode)}: {warning.text}" }

fn leftover_line(name: Str) -> Text {
  "Not from this run, so it may be out of date: {printf.replace_control_chars(name)}"
}

// Returns the exit code.
fn update_folder(station: Station, paper: Paper?, folder: Path, edit summary: List<Text>) -> u8 {
  saved = (if paper is some(size) {
    save_pages(station, size, folder, edit summary)
  } else {
    save_handouts(station, folder, edit summary)
  }) catch e {
    return report(3, "{e}")
  }

  others = leftovers.find(folder, saved) catch e {
    return report(3, "can't look for old handouts: {e}")
  }

  summary += others.map(name => leftover_line(name))
  0
}

fn report(exit_code: u8, message: Str) -> u8 {
  io.report(exit_code, "floors: {system.unquoted_line(message)}")
}

fn describe(mistake: Mistake) -> Text {
  if mistake.line is some(line) { "line {line}: {mistake.message}" } else { mistake.message }
}

fn main() -> u8 {
  options = cli.read<Options>("floors") catch e { return cli.report(e) }
  if file_names.is_svg(options.station.text()) {
    return cli.report(
      cli.invalid(
        "floors",
        "the station file's name ends in .svg, as a handout's does, so rename it",
      )
    )
  }

  text = io.read_text(options.station.path()) catch e { return report(2, "{e}") }
  station = station_file.parse(text) catch mistake { return report(1, describe(mistake)) }

  var summary = List<Text>()
  exit_code = update_folder(station, options.paper, options.folder.path(), edit summary)
  for line in summary { Console.print(line) }
  exit_code
}
