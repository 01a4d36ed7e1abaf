// These tests run the real main on a simulated machine.
import file_details
import random
import server/scenarios {
  CommandResult, check_all_or_nothing, check_concurrent, main_host, read_file, run_command,
  write_file,
}
import shlex
import ./picture
import ./samples

const halt = """
  station Halt
  floor G
    outside Street
  floor B1
    inside Platform
  stairs Street - Platform
  elevator Lift: Street - Platform
  journey Street -> Platform
  """

fn with_station(contents: [u8], scene: fn()) {
  scenarios.run(main, autostart: false, files: [("in", contents)], scene)
}

// Whether this handout or page is in the folder, and has these words.
fn file_says(name: Str, words: Str) -> Bool {
  read_file("out/{name}") is some(svg) and svg.contains(words)
}

// A run that succeeds, and prints just these lines.
fn printed(lines: [Text]) -> CommandResult {
  CommandResult { stdout: lines.map(line => "{line}\n").join("") }
}

// A run that fails with this message, and prints the names of just what it had `saved`.
fn failed(exit_code: u8, message: Str, saved: [Text] = []) -> CommandResult {
  CommandResult { ..printed(saved), exit_code, stderr: "floors: {message}\n" }
}

const no_step_free: Str = "  Step-free route: There is no step-free route."
const leaves_gates: Str = "  Step-free route: This transfer leaves the fare gates."

fn old_file_line(name: Str) -> Text { "Not from this run, so it may be out of date: {name}" }

test "closing the elevator and running again replaces the handout, with a warning" with scenarios {
  with_station(halt, () => {
    expect run_command("in out") == printed(["street-to-platform.svg"])
    expect file_says("street-to-platform.svg", "Take the stairs down")
      and file_says("street-to-platform.svg", "Take Lift down")

    write_file("in", "{halt}\nclosed Lift")
    expect run_command("in out") == printed(["street-to-platform.svg", no_step_free])
    expect file_says("street-to-platform.svg", "There is no step-free route.")
      and not file_says("street-to-platform.svg", "Take Lift")
  })
}

test "journeys whose places are spelled alike get a file each" with scenarios {
  with_station(
    "{halt}\ninside Platform!\npassage Platform - Platform!\njourney Street -> Platform!",
    () => {
      expect run_command("in out")
        == printed(["street-to-platform.svg", "street-to-platform_2.svg"])
      expect file_says("street-to-platform.svg", "Street to Platform</title>")
      expect file_says("street-to-platform_2.svg", "Street to Platform!</title>")
    },
  )
}

test "each failure has its exit code, and a mistake saves nothing" with scenarios {
  with_station(halt, () => {
    write_file("bad", "{halt}\njourney Street -> Cafe")
    expect run_command("bad out") == failed(1, "line 9: there's no place called 'Cafe'")
    expect read_file("out/street-to-platform.svg") is none
    expect run_command("x out") == failed(2, "\"x\": no such file or folder")
    expect run_command("in bad").exit_code == 3
  })
}

test "if one handout can't be saved, those saved before it are still listed" with scenarios {
  with_station("{halt}\njourney Platform -> Street", () => {
    write_file("out/platform-to-street.svg/in-the-way", "")
    write_file("out/old.svg", "")  // A run that fails doesn't name this.
    expect run_command("in out")
      == failed(3, "\"out/platform-to-street.svg\": it's a folder", saved: [
        "street-to-platform.svg",
      ])
  })
}

test "whatever fails, a handout is never left half written" with scenarios {
  set_time_limit(120s)
  with_station(halt, () => check_all_or_nothing("in out"))
}

test "two runs at once act as if one ran after the other" with scenarios {
  set_time_limit(120s)
  with_station(halt, () => {
    write_file("closed", "{halt}\nclosed Lift")
    check_concurrent("in out", "closed out")
  })
}

const quay = """
  station Quay
  floor G
    outside Street
  floor B1
    outside Arcade
  """

test "an elevator with two stops on each side of the gates is refused" with scenarios {
  station = """
    {quay}
    floor B2
      inside Platform 1
    floor B3
      inside Platform 2
    elevator Lift A: Street - Arcade - Platform 1 - Platform 2
    stairs Platform 1 - Platform 2
    journey Platform 1 -> Platform 2
    journey Street -> Platform 2
    """
  with_station(station, () => {
    message = "line 10: an elevator can't have two or more stops on each side of the fare "
      + "gates, so list a lobby and a gate at each landing on one side"
    expect run_command("in out") == failed(1, message)
    expect read_file("out/platform-1-to-platform-2.svg") is none
  })
}

test "an elevator with two stops on each side is refused even if closed and unused" with scenarios {
  station = """
    station Tower
    floor 2F
      inside Platform 1
    floor G
      outside Street
    floor B1
      inside Platform 2
    floor B2
      outside Arcade
    floor B3
      outside Car Park
    stairs Platform 1 - Platform 2
    elevator Lift A: Platform 1 - Street - Platform 2 - Arcade - Car Park
    closed Lift A
    journey Platform 1 -> Platform 2
    """
  with_station(station, () => {
    write_file("out/old.svg", "<svg/>\n")
    run = run_command("in out")
    expect run.exit_code == 1 and run.stdout == ""
    expect run.stderr.starts_with("floors: line 13: ") and run.stderr.contains("lobby")
  })
}

test "an elevator with a stop that's alone on its side is accepted" with scenarios {
  station = """
    {quay}
    floor B2
      inside Platform 1
    floor B3
      inside Platform 2
      inside Platform 3
    elevator Lift A: Arcade - Platform 1 - Platform 2
    elevator Lift B: Street - Arcade - Platform 3
    stairs Platform 1 - Platform 3
    journey Platform 1 -> Platform 2
    journey Street -> Arcade
    journey Platform 1 -> Platform 3
    """
  with_station(station, () => {
    expect run_command("in out") == printed([
      "platform-1-to-platform-2.svg",
      "street-to-arcade.svg",
      "platform-1-to-platform-3.svg",
      leaves_gates,
    ])
  })
}

const quay_with_lobbies = """
  {quay}
  floor B2
    outside Lobby 1
    inside Platform 1
  floor B3
    outside Lobby 2
    inside Platform 2
  elevator Lift A: Street - Arcade - Lobby 1 - Lobby 2
  gate Lobby 1 - Platform 1
  gate Lobby 2 - Platform 2
  stairs Platform 1 - Platform 2
  journey Platform 1 -> Platform 2
  """

test "with lobbies and gates listed, a transfer by the elevator has its warning" with scenarios {
  with_station("{quay_with_lobbies}\njourney Street -> Platform 2", () => {
    expect run_command("in out")
      == printed(["platform-1-to-platform-2.svg", leaves_gates, "street-to-platform-2.svg"])
  })
}

test "a dropped journey's handout stays, and is named as not from this run" with scenarios {
  with_station("{quay_with_lobbies}\njourney Street -> Platform 2", () => {
    expect run_command("in out").exit_code == 0

    write_file("in", "{quay_with_lobbies}\nclosed Lift A")
    expect run_command("in out") == printed([
      "platform-1-to-platform-2.svg",
      no_step_free,
      old_file_line("street-to-platform-2.svg"),
    ])
    expect file_says("street-to-platform-2.svg", "Take Lift A")
  })
}

const mill_road = """
  station Mill Road
  floor G
    inside Hall
  floor B1
    inside Platform 1
    inside Platform 2
  stairs Hall - Platform 1
  elevator Lift A: Hall - Platform 1
  passage Platform 1 - Platform 2
  """

test "just the other SVG files directly in the folder are named, by code point" with scenarios {
  with_station("{mill_road}\njourney Hall -> Platform 1", () => {
    named = ["Zones.svg", "arcade.SVG", "hall-to-platform-1_2.svg"]
    for name in named { write_file("out/{name}", "old\n") }
    for name in ["hall-to-platform-1.svg", "notes.txt", "map.svg.bak", "kept.svg/a-to-b.svg"] {
      write_file("out/{name}", "old\n")
    }

    expect run_command("in out") == printed(["hall-to-platform-1.svg"] + named.map(old_file_line))
  })
}

// How names in the folder may begin, in order of code point, and how each is to be printed.
const stems: List<(Text, Text)> = [
  ("\n", "\u{fffd}"),
  (" ", " "),
  ("", ""),
  ("Street-To-Platform", "Street-To-Platform"),
  ("Z", "Z"),
  ("a\r\nb", "a\u{fffd}\u{fffd}b"),
  ("a\u{1b}[2K", "a\u{fffd}[2K"),
  ("a10", "a10"),
  ("a9", "a9"),
  ("b\u{b}\u{c}\u{85}\u{2028}\u{2029}", "b\u{fffd}\u{fffd}\u{fffd}\u{fffd}\u{fffd}"),
  ("platform-to-street", "platform-to-street"),
  ("street-to-platform_2", "street-to-platform_2"),
  ("é", "é"),
  ("\u{ff21}", "\u{ff21}"),
  ("\u{1f689}", "\u{1f689}"),
]

const svg_endings: List<Text> = [".svg", ".SVG", ".sVg", ".txt.svg"]
const other_endings: List<Text> = [".txt", "svg", ".svgz", ".svg.bak", ".svg ", ".svg.tmp"]

// Something that staff have left in the folder.
type Item { name: Text, shown: Text, is_svg: Bool, is_folder: Bool }

// The file itself, or one that's in it.
fn Item.file(self) -> Text {
  if @is_folder { "out/{@name}/old.svg" } else { "out/{@name}" }
}

fn Item.has_handouts_name(self, ignores_case: Bool) -> Bool {
  name = if ignores_case { @name.lower_ascii() } else { @name }
  name == "street-to-platform.svg" or name == "platform-to-street.svg"
}

const both_ways = "{halt}\njourney Platform -> Street"

// No folder gets the name of a handout of `both_ways`, since that couldn't be saved.
fn fill_folder(seed: u32, ignores_case: Bool) -> List<Item> {
  main_host().edit_disk(disk => { disk.ignores_case = ignores_case })
  endings = svg_endings + other_endings
  var rng = random.new(seed), items = List<Item>()
  for (stem, shown) in stems {
    ending = endings[rng.below(endings.size)]
    item = Item {
      name: stem + ending,
      shown: shown + ending,
      is_svg: svg_endings.has(ending),
      is_folder: rng.chance(0.2),
    }

    if item.is_folder and item.has_handouts_name(ignores_case) { continue }
    write_file(item.file(), "mine")
    items.push(item)
  }

  items
}

test "every SVG file in the folder is either just saved or named as old, and never both" (
  seed: u32,
  ignores_case: Bool,
) with scenarios {
  set_time_limit(120s)
  with_station(both_ways, () => {
    others = fill_folder(seed, ignores_case).filter(item => {
      item.is_svg and not item.is_folder and not item.has_handouts_name(ignores_case)
    })

    expect run_command("in out") == printed(
      ["street-to-platform.svg", "platform-to-street.svg"]
        + others.map(item => old_file_line(item.shown))
    )
  })
}

test "a handout isn't called old if the disk keeps another spelling of its name" with scenarios {
  with_station(halt.replace("Street", "Caf\u{e9}"), () => {
    main_host().edit_disk(disk => { disk.ignores_case = true })
    write_file("out/Cafe\u{301}-to-platform.SVG", "old")
    expect run_command("in out") == printed(["caf\u{e9}-to-platform.svg"])
  })
}

test "a symbolic link is named as an old file, wherever it leads" with scenarios {
  with_station(halt, () => {
    write_file("out/archive/old.svg", "old")
    main_host().run_function(() => {
      file_details.make_symlink("archive/old.svg", "out/file.svg")
      file_details.make_symlink("archive", "out/folder.svg")
      file_details.make_symlink("street-to-platform.svg", "out/latest.svg")
      file_details.make_symlink("loop.svg", "out/loop.svg")
      file_details.make_symlink("missing", "out/nothing.svg")
    })

    links = ["file.svg", "folder.svg", "latest.svg", "loop.svg", "nothing.svg"]
    expect run_command("in out") == printed(["street-to-platform.svg"] + links.map(old_file_line))
  })
}

test "if the folder can't be listed, the handouts are still saved and named" with scenarios {
  with_station(halt, () => {
    write_file("out/old.svg", "old")
    main_host().run_function(() => file_details.chmod("out", 0o300))
    expect run_command("in out")
      == failed(3, "can't look for old handouts: \"out\": access is denied", saved: [
        "street-to-platform.svg",
      ])

    expect file_says("street-to-platform.svg", "Take Lift down")
  })
}

test "two runs at once name an old handout, and not the one that both save" with scenarios {
  set_time_limit(120s)
  with_station(halt, () => {
    write_file("closed", "{halt}\nclosed Lift")
    write_file("out/old.svg", "old")
    check_concurrent("in out", "closed out")
  })
}

test "a station file whose name ends in .svg is refused, and nothing is saved" with scenarios {
  (name, goal) = each(("out/hall-to-platform-1.svg", "Platform 1"), ("Mill.SVG", "Platform 2"))
  station = "{mill_road}\njourney Hall -> {goal}"
  scenarios.run(main, autostart: false, files: [(name, station)], () => {
    message = "the station file's name ends in .svg, as a handout's does, so rename it (see --help)"
    expect run_command("{name} out") == failed(2, message)
    expect read_file(name) == station
    expect read_file("out/hall-to-platform-2.svg") is none
  })
}

test "a run spares the station file, whichever it is, and all that lack a handout's name" (
  seed: u32,
  ignores_case: Bool,
) with scenarios {
  set_time_limit(120s)
  scenarios.run(main, autostart: false, scene: () => {
    var items = fill_folder(seed, ignores_case), rng = random.stream(seed, 1)
    station = items.remove(rng.below(items.size))
    write_file(station.file(), both_ways)

    is_refused = station.is_svg or station.is_folder  // The file in a folder is old.svg.
    expect run_command(shlex.join([station.file(), "out"])).exit_code
      == if is_refused { 2 } else { 0 }
    expect read_file(station.file()) == both_ways
    for item in items {
      is_replaced = item.has_handouts_name(ignores_case) and not is_refused
      expect (read_file(item.file()) == "mine") == not is_replaced
    }
  })
}

test "a link with a handout's name doesn't lead a run to change another file" with scenarios {
  is_symbolic = each(true, false)
  with_station(halt, () => {
    write_file("out/halt.station", halt)
    main_host().run_function(() => if is_symbolic {
      file_details.make_symlink("halt.station", "out/street-to-platform.svg")
    } else {
      file_details.make_hard_link("out/halt.station", "out/street-to-platform.svg")
    })

    expect run_command("out/halt.station out").exit_code == if is_symbolic { 3 } else { 0 }
    expect read_file("out/halt.station") == halt
  })
}

const mill_road_with_gate = """
  station Mill Road
  floor G: Street
    outside Forecourt
    inside Hall
  floor B1: Trains
    inside Platform 1
    inside Platform 2
  gate Wide Gate: Forecourt - Hall
  escalator E1: Hall -> Platform 1
  elevator Lift A: Hall - Platform 1
  stairs Hall - Platform 2
  journey Forecourt -> Platform 1
  journey Platform 1 -> Platform 2
  """

test "with --paper, each route gets pages in place of the journey's handout" with scenarios {
  with_station(mill_road_with_gate, () => {
    write_file("out/forecourt-to-platform-1.svg", "old\n")
    expect run_command("--paper a4 in out") == printed([
      "forecourt-to-platform-1.main-1.svg",
      "forecourt-to-platform-1.step-free-1.svg",
      "platform-1-to-platform-2.main-1.svg",
      "platform-1-to-platform-2.step-free-1.svg",
      no_step_free,
      old_file_line("forecourt-to-platform-1.svg"),
    ])
    expect read_file("out/forecourt-to-platform-1.svg") == "old\n"
    expect file_says("forecourt-to-platform-1.main-1.svg", "Take E1 down")
    expect file_says("forecourt-to-platform-1.step-free-1.svg", "Take Lift A down")
    expect file_says("forecourt-to-platform-1.main-1.svg", "width='210mm'")
  })
}

test "any paper but a4 or letter is a wrong command line" with scenarios {
  option = each("--paper a3", "--paper A4", "--paper=")
  with_station(mill_road_with_gate, () => {
    run = run_command("{option} in out")
    expect run.exit_code == 2 and run.stdout == "" and run.stderr.contains("paper")
    expect read_file("out/forecourt-to-platform-1.main-1.svg") is none
  })
}

test "a ninth step goes on a second page" with scenarios {
  halls = List.filled_by(10, at => "inside Hall {at}\n").join("")
  passages = List.filled_by(9, at => "passage Hall {at} - Hall {at + 1}\n").join("")
  journeys = "journey Hall 0 -> Hall 8\njourney Hall 0 -> Hall 9"
  with_station("station Long Walk\nfloor G\n{halls}{passages}{journeys}", () => {
    expect run_command("--paper letter in out") == printed([
      "hall-0-to-hall-8.main-1.svg",
      "hall-0-to-hall-8.step-free-1.svg",
      "hall-0-to-hall-9.main-1.svg",
      "hall-0-to-hall-9.main-2.svg",
      "hall-0-to-hall-9.step-free-1.svg",
      "hall-0-to-hall-9.step-free-2.svg",
    ])
    expect file_says("hall-0-to-hall-9.main-2.svg", "Continue from Hall 8.")
    expect file_says("hall-0-to-hall-9.main-2.svg", "width='215.9mm'")
  })
}

const deep = """
  station Deep
  floor G
    inside Hall
    inside Annex
  floor B1
    inside Gallery
  floor B2
    inside Landing
    inside Siding
  floor B3
    inside Platform 1
  escalator E1: Hall -> Platform 1
  elevator Lift A: Hall - Gallery
  elevator Lift B: Gallery - Landing
  elevator Lift C: Landing - Platform 1
  elevator Express Lift: Hall - Platform 1
  elevator Lift D: Gallery - Annex
  elevator Lift E: Annex - Siding
  journey Hall -> Platform 1
  journey Hall -> Siding
  """

test "a fourth floor goes on a second page, which is named as old once it's not needed"
    with scenarios {
  with_station("{deep}\nclosed Express Lift", () => {
    expect run_command("--paper a4 in out") == printed([
      "hall-to-platform-1.main-1.svg",
      "hall-to-platform-1.step-free-1.svg",
      "hall-to-platform-1.step-free-2.svg",
      "hall-to-siding.main-1.svg",
      "hall-to-siding.step-free-1.svg",
    ])
    expect file_says("hall-to-platform-1.main-1.svg", ">Not shown: B1, B2<")

    write_file("in", deep)
    expect run_command("--paper a4 in out") == printed([
      "hall-to-platform-1.main-1.svg",
      "hall-to-platform-1.step-free-1.svg",
      "hall-to-siding.main-1.svg",
      "hall-to-siding.step-free-1.svg",
      old_file_line("hall-to-platform-1.step-free-2.svg"),
    ])
  })
}

test "journeys that are spelled alike get their own pages, and their own warnings" with scenarios {
  station = """
    station Twins
    floor G
      inside Hall
      inside Bay 1
      inside Bay #1
    passage Hall - Bay 1
    passage Subway: Hall - Bay #1
    closed Subway
    journey Hall -> Bay 1
    journey Hall -> Bay #1
    """
  with_station(station, () => {
    expect run_command("--paper a4 in out") == printed([
      "hall-to-bay-1.main-1.svg",
      "hall-to-bay-1.step-free-1.svg",
      "hall-to-bay-1_2.main-1.svg",
      "  Main route: There is no open route.",
      "hall-to-bay-1_2.step-free-1.svg",
      no_step_free,
    ])
  })
}

test "a route's warning is printed once, after all its pages" with scenarios {
  set_time_limit(120s)
  with_station(samples.junction_file, () => {
    expect run_command("--paper a4 in out") == printed([
      "platform-3-to-platform-7-coast-line-northbound.main-1.svg",
      "platform-3-to-platform-7-coast-line-northbound.main-2.svg",
      "platform-3-to-platform-7-coast-line-northbound.step-free-1.svg",
      "platform-3-to-platform-7-coast-line-northbound.step-free-2.svg",
      leaves_gates,
      "bus-terminal-to-platform-1.main-1.svg",
      "bus-terminal-to-platform-1.step-free-1.svg",
      "platform-1-to-platform-2.main-1.svg",
      "platform-1-to-platform-2.step-free-1.svg",
    ])
  })
}

test "staff are told of a page that had to be shrunk" with scenarios {
  places = "floor G\ninside Hall\nfloor B1\ninside Platform 1"
  stairs = "stairs {"Wide ".repeat(1600)}Stairs: Hall - Platform 1"
  with_station("station Mill Road\n{places}\n{stairs}\njourney Hall -> Platform 1", () => {
    expect run_command("--paper a4 in out") == printed([
      "hall-to-platform-1.main-1.svg",
      "  Small print: this page had to be shrunk.",
      "hall-to-platform-1.step-free-1.svg",
      no_step_free,
    ])
    expect read_file("out/hall-to-platform-1.main-1.svg")?.count("Wide") == 2 * 1600
  })
}

const halt_pages: List<Text> = [
  "out/street-to-platform.main-1.svg", "out/street-to-platform.step-free-1.svg",
]

test "whatever fails, a page is never left half written" with scenarios {
  set_time_limit(120s)
  other = each(halt_pages)  // Pages are saved one at a time, so they're judged one at a time.
  with_station(halt, () => check_all_or_nothing("--paper a4 in out", ignored_files: [other]))
}

test "two runs at once both save whole pages, and name neither's as old" with scenarios {
  set_time_limit(120s)
  with_station(halt, () => {
    write_file("out/old.svg", "old")
    check_concurrent("--paper a4 in out", "--paper a4 in out")
  })
}

test "if one page can't be saved, those saved before it are still listed" with scenarios {
  with_station(halt, () => {
    write_file("{halt_pages[1]}/in-the-way", "")
    expect run_command("--paper a4 in out")
      == failed(3, "\"{halt_pages[1]}\": it's a folder", saved: ["street-to-platform.main-1.svg"])
  })
}

test "a run without --paper names the pages as old, and leaves them" with scenarios {
  with_station(halt, () => {
    expect run_command("--paper letter in out").exit_code == 0
    expect run_command("in out") == printed(
      ["street-to-platform.svg"] + halt_pages.map(path => old_file_line(path.trim_prefix("out/")))
    )
    expect file_says("street-to-platform.main-1.svg", "Page 1 of 1")
  })
}

const two_flights = """
  station Mill Road
  floor G
    outside Street
  floor B1
    outside East Landing
    outside West Landing
    outside Hall
  stairs East Stairs: Street - East Landing
  passage East Landing - Hall
  passage West Landing - Hall
  stairs West Stairs: Street - West Landing
  """

test "a round trip comes back by the stairs that it went by" with scenarios {
  with_station("{two_flights}\nroundtrip Street -> Hall", () => {
    expect run_command("in out")
      == printed(["street-to-hall.svg", no_step_free, "hall-to-street.svg", no_step_free])
    for words in [
      "Mill Road: Hall to Street</title>",
      "Go to East Landing.",
      "Take East Stairs up to Street (G).",
    ] {
      expect file_says("hall-to-street.svg", words)
    }

    // Two journey lines give the same way out, and come back by the other stairs.
    write_file("journeys", "{two_flights}\njourney Street -> Hall\njourney Hall -> Street")
    expect run_command("journeys planned").exit_code == 0
    expect read_file("planned/street-to-hall.svg") == read_file("out/street-to-hall.svg")
    expect read_file("planned/hall-to-street.svg")?.contains("Take West Stairs up") == true
  })
}

test "a mistake in a roundtrip line is reported, and nothing is saved" with scenarios {
  (lines, message) = each(
    ("journey Street -> Hall\nroundtrip Hall -> Hall", "'Hall' is named twice"),
    (
      "roundtrip Street -> Hall\nroundtrip Street -> Car Park",
      "there's no place called 'Car Park'",
    ),
  )
  with_station("{two_flights}\n{lines}", () => {
    expect run_command("in out") == failed(1, "line 13: {message}")
    expect read_file("out/street-to-hall.svg") is none
  })
}

const linked_platforms = """
  station Quay
  floor G
    outside Street
  floor B1
    outside Lobby 1
    inside Platform 1
  floor B2
    outside Lobby 2
    inside Platform 2
  elevator Lift A: Street - Lobby 1 - Lobby 2
  gate Lobby 1 - Platform 1
  gate Lobby 2 - Platform 2
  stairs Link Stairs: Platform 1 - Platform 2
  """

test "a way back is listed at the line that first asks for it, with its warning" with scenarios {
  station = """
    {linked_platforms}
    journey Street -> Platform 1
    roundtrip Platform 1 -> Platform 2
    journey Street -> Platform 2
    roundtrip Street -> Platform 1
    """
  with_station(station, () => {
    expect run_command("in out") == printed([
      "street-to-platform-1.svg",
      "platform-1-to-platform-2.svg",
      leaves_gates,
      "platform-2-to-platform-1.svg",
      leaves_gates,
      "street-to-platform-2.svg",
      "platform-1-to-street.svg",
    ])
  })
}

test "a round trip with no route still gets both handouts" with scenarios {
  trips = "roundtrip Street -> Platform 2\nroundtrip Platform 2 -> Platform 1"
  with_station("{linked_platforms}\nclosed Lift A\n{trips}", () => {
    expect run_command("in out") == printed([
      "street-to-platform-2.svg",
      "  Main route: There is no open route.",
      no_step_free,
      "platform-2-to-street.svg",
      "  Main route: There is no open route.",
      no_step_free,
      "platform-2-to-platform-1.svg",
      no_step_free,
      "platform-1-to-platform-2.svg",
      no_step_free,
    ])
  })
}

const deep_lane = """
  station Deep Lane
  floor G
    inside Hall
    inside Gallery
    inside Bridge
  floor B1
    inside Upper Landing
  floor B2
    inside Lower Landing
  floor B3
    inside Tunnel
    inside Platform 1
  stairs Hall - Upper Landing
  stairs Upper Landing - Lower Landing
  stairs Lower Landing - Platform 1
  passage Tunnel - Platform 1
  stairs Long Stairs: Bridge - Tunnel
  passage Gallery - Bridge
  passage Hall - Gallery
  """

// The floors on a main route's page, and then its directions.
fn page_outline(name: Str) -> List<Text> {
  body = picture.open(read_file("out/{name}") else "").only("sheet").only("main")
  parts = body.only("map").parts(["heading"]) + body.only("foot").parts(["direction"])
  parts.map(part => part.words())
}

test "a way back is split into pages from its own start" with scenarios {
  with_station("{deep_lane}\nroundtrip Hall -> Platform 1", () => {
    expect run_command("--paper a4 in out") == printed([
      "hall-to-platform-1.main-1.svg",
      "hall-to-platform-1.main-2.svg",
      "hall-to-platform-1.step-free-1.svg",
      no_step_free,
      "platform-1-to-hall.main-1.svg",
      "platform-1-to-hall.main-2.svg",
      "platform-1-to-hall.step-free-1.svg",
      no_step_free,
    ])
    expect page_outline("platform-1-to-hall.main-1.svg") == [
      "B1",
      "B2",
      "B3",
      "Start at Platform 1.",
      "1 Take the stairs up to Lower Landing (B2).",
      "2 Take the stairs up to Upper Landing (B1).",
    ]
    expect page_outline("platform-1-to-hall.main-2.svg")
      == ["G", "B1", "Continue from Upper Landing.", "3 Take the stairs up to Hall (G)."]
  })
}

test "an earlier journey line keeps its own route from a later way back" with scenarios {
  with_station("{deep_lane}\nroundtrip Hall -> Platform 1", () => {
    expect run_command("--paper a4 in out").exit_code == 0

    trips = "roundtrip Hall -> Platform 1\nroundtrip Platform 1 -> Hall"
    write_file("in", "{deep_lane}\njourney Platform 1 -> Hall\n{trips}")
    expect run_command("--paper a4 in out") == printed([
      "platform-1-to-hall.main-1.svg",
      "platform-1-to-hall.step-free-1.svg",
      no_step_free,
      "hall-to-platform-1.main-1.svg",
      "hall-to-platform-1.main-2.svg",
      "hall-to-platform-1.step-free-1.svg",
      no_step_free,
      old_file_line("platform-1-to-hall.main-2.svg"),
    ])
  })
}

test "an earlier way back keeps its route from a later journey line" with scenarios {
  with_station("{deep_lane}\nroundtrip platform 1 - HALL\njourney Hall -> Platform 1", () => {
    expect run_command("--paper letter in out") == printed([
      "platform-1-to-hall.main-1.svg",
      "platform-1-to-hall.step-free-1.svg",
      no_step_free,
      "hall-to-platform-1.main-1.svg",
      "hall-to-platform-1.step-free-1.svg",
      no_step_free,
    ])
    expect file_says("hall-to-platform-1.main-1.svg", "Take Long Stairs down")
  })
}

const enters_gates: Str = "This route passes inside the fare gates."

// The directions under one heading of a handout, after the one that says where to start.
fn steps_in(name: Str, class: Str) -> List<Text> {
  column = picture.open(read_file("out/{name}") else "").only(class)
  column.parts(["body"])[1..].map(step => step.words())
}

test "a way back keeps out of the paid area if it can, and else retraces" with scenarios {
  station = """
    station Mill Road
    floor G: Street
    outside North Street
    inside Hall
    floor B1: Subway
    outside South Street
    inside Lower Hall
    gate South Street - Lower Hall
    stairs Lower Hall - Hall
    elevator Lift: Hall - Lower Hall
    gate Hall - North Street
    escalator Down Escalator: North Street -> South Street
    roundtrip South Street -> North Street
    """
  with_station(station, () => {
    expect run_command("in out") == printed([
      "south-street-to-north-street.svg",
      "  Main route: {enters_gates}",
      "  Step-free route: {enters_gates}",
      "north-street-to-south-street.svg",
      "  Step-free route: {enters_gates}",
    ])
    expect steps_in("north-street-to-south-street.svg", "main")
      == ["Take Down Escalator down to South Street (B1)."]
    expect steps_in("north-street-to-south-street.svg", "step_free") == [
      "Go in through the fare gates to Hall.",
      "Take Lift down to Lower Hall (B1).",
      "Go out through the fare gates to South Street.",
    ]
  })
}

test "a way back takes a one-way link that spares it a fare" with scenarios {
  station = """
    station Gaps
    floor G
    outside North
    outside South
    inside Paid
    inside Platform
    gate North - Paid
    gate Paid - South
    gate South - Platform
    passage Lane: South -> North
    gate Exit Only: Platform -> North
    roundtrip North -> Platform
    roundtrip North -> South
    """
  with_station(station, () => {
    expect run_command("in out") == printed([
      "north-to-platform.svg",
      "  Main route: This route passes the fare gates more than once.",
      "  Step-free route: This route passes the fare gates more than once.",
      "platform-to-north.svg",
      "north-to-south.svg",
      "  Main route: {enters_gates}",
      "  Step-free route: {enters_gates}",
      "south-to-north.svg",
    ])
    for class in ["main", "step_free"] {
      expect steps_in("platform-to-north.svg", class) == ["Go out through Exit Only to North."]
      expect steps_in("south-to-north.svg", class) == ["Follow Lane to North."]
    }
  })
}
