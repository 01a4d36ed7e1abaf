// These tests run the real main on a simulated machine.
import file_details
import random
import server/scenarios {
  CommandResult, check_all_or_nothing, check_concurrent, main_host, read_file, run_command,
  write_file,
}
import shlex
import ./picture
import ./samples

const halt = """
  station Halt
  floor G
    outside Street
  floor B1
    inside Platform
  stairs Street - Platform
  elevator Lift: Street - Platform
  journey Street -> Platform
  """

fn with_station(contents: [u8], scene: fn()) {
  scenarios.run(main, autostart: false, files: [("in", contents)], scene)
}

fn handout_says(words: Str) -> Bool {
  read_file("out/street-to-platform.svg") is some(svg) and svg.contains(words)
}

test "closing the elevator and running again replaces the handout, with a warning" with scenarios {
  with_station(halt, () => {
    expect run_command("in out") == CommandResult { stdout: "street-to-platform.svg\n" }
    expect handout_says("Take the stairs down") and handout_says("Take Lift down")

    write_file("in", "{halt}\nclosed Lift")
    stdout = "street-to-platform.svg\n  Step-free route: There is no step-free route.\n"
    expect run_command("in out") == CommandResult { stdout }
    expect handout_says("There is no step-free route.") and not handout_says("Take Lift")
  })
}

test "journeys whose places are spelled alike get a file each" with scenarios {
  with_station(
    "{halt}\ninside Platform!\npassage Platform - Platform!\njourney Street -> Platform!",
    () => {
      expect run_command("in out").stdout == "street-to-platform.svg\nstreet-to-platform_2.svg\n"
      expect handout_says("Street to Platform</title>")
      expect read_file("out/street-to-platform_2.svg") is some(svg)
        and svg.contains("Street to Platform!</title>")
    },
  )
}

test "each failure has its exit code, and a mistake saves nothing" with scenarios {
  with_station(halt, () => {
    write_file("bad", "{halt}\njourney Street -> Cafe")
    expect run_command("bad out")
      == CommandResult { exit_code: 1, stderr: "floors: line 9: there's no place called 'Cafe'\n" }
    expect read_file("out/street-to-platform.svg") is none
    expect run_command("x out")
      == CommandResult { exit_code: 2, stderr: "floors: \"x\": no such file or folder\n" }
    expect run_command("in bad").exit_code == 3
  })
}

test "if one handout can't be saved, those saved before it are still listed" with scenarios {
  with_station("{halt}\njourney Platform -> Street", () => {
    write_file("out/platform-to-street.svg/in-the-way", "")
    write_file("out/old.svg", "")  // A run that fails doesn't name this.
    expect run_command("in out") == CommandResult {
      exit_code: 3,
      stdout: "street-to-platform.svg\n",
      stderr: "floors: \"out/platform-to-street.svg\": it's a folder\n",
    }
  })
}

test "whatever fails, a handout is never left half written" with scenarios {
  set_time_limit(120s)
  with_station(halt, () => check_all_or_nothing("in out"))
}

test "two runs at once act as if one ran after the other" with scenarios {
  set_time_limit(120s)
  with_station(halt, () => {
    write_file("closed", "{halt}\nclosed Lift")
    check_concurrent("in out", "closed out")
  })
}

const quay = """
  station Quay
  floor G
    outside Street
  floor B1
    outside Arcade
  """

test "an elevator with two stops on each side of the gates is refused" with scenarios {
  station = """
    {quay}
    floor B2
      inside Platform 1
    floor B3
      inside Platform 2
    elevator Lift A: Street - Arcade - Platform 1 - Platform 2
    stairs Platform 1 - Platform 2
    journey Platform 1 -> Platform 2
    journey Street -> Platform 2
    """
  with_station(station, () => {
    stderr = "floors: line 10: an elevator can't have two or more stops on each side of the fare "
      + "gates, so list a lobby and a gate at each landing on one side\n"
    expect run_command("in out") == CommandResult { exit_code: 1, stderr }
    expect read_file("out/platform-1-to-platform-2.svg") is none
  })
}

test "it's refused even if it's closed, and no journey needs it" with scenarios {
  station = """
    station Tower
    floor 2F
      inside Platform 1
    floor G
      outside Street
    floor B1
      inside Platform 2
    floor B2
      outside Arcade
    floor B3
      outside Car Park
    stairs Platform 1 - Platform 2
    elevator Lift A: Platform 1 - Street - Platform 2 - Arcade - Car Park
    closed Lift A
    journey Platform 1 -> Platform 2
    """
  with_station(station, () => {
    write_file("out/old.svg", "<svg/>\n")
    run = run_command("in out")
    expect run.exit_code == 1 and run.stdout == ""
    expect run.stderr.starts_with("floors: line 13: ") and run.stderr.contains("lobby")
  })
}

test "an elevator with a stop that's alone on its side is accepted" with scenarios {
  station = """
    {quay}
    floor B2
      inside Platform 1
    floor B3
      inside Platform 2
      inside Platform 3
    elevator Lift A: Arcade - Platform 1 - Platform 2
    elevator Lift B: Street - Arcade - Platform 3
    stairs Platform 1 - Platform 3
    journey Platform 1 -> Platform 2
    journey Street -> Arcade
    journey Platform 1 -> Platform 3
    """
  with_station(station, () => {
    stdout = "platform-1-to-platform-2.svg\nstreet-to-arcade.svg\nplatform-1-to-platform-3.svg\n"
      + "  Step-free route: This transfer leaves the fare gates.\n"
    expect run_command("in out") == CommandResult { stdout }
  })
}

const quay_with_lobbies = """
  {quay}
  floor B2
    outside Lobby 1
    inside Platform 1
  floor B3
    outside Lobby 2
    inside Platform 2
  elevator Lift A: Street - Arcade - Lobby 1 - Lobby 2
  gate Lobby 1 - Platform 1
  gate Lobby 2 - Platform 2
  stairs Platform 1 - Platform 2
  journey Platform 1 -> Platform 2
  """

test "with lobbies and gates listed, a transfer by the elevator has its warning" with scenarios {
  with_station("{quay_with_lobbies}\njourney Street -> Platform 2", () => {
    stdout = "platform-1-to-platform-2.svg\n"
      + "  Step-free route: This transfer leaves the fare gates.\nstreet-to-platform-2.svg\n"
    expect run_command("in out") == CommandResult { stdout }
  })
}

fn not_from_this_run(names: [Str]) -> Text {
  names.map(name => "Not from this run, so it may be out of date: {name}\n").join("")
}

test "a dropped journey's handout stays, and is named as not from this run" with scenarios {
  with_station("{quay_with_lobbies}\njourney Street -> Platform 2", () => {
    expect run_command("in out").exit_code == 0

    write_file("in", "{quay_with_lobbies}\nclosed Lift A")
    stdout = "platform-1-to-platform-2.svg\n  Step-free route: There is no step-free route.\n"
      + not_from_this_run(["street-to-platform-2.svg"])
    expect run_command("in out") == CommandResult { stdout }
    expect read_file("out/street-to-platform-2.svg") is some(svg) and svg.contains("Take Lift A")
  })
}

const mill_road = """
  station Mill Road
  floor G
    inside Hall
  floor B1
    inside Platform 1
    inside Platform 2
  stairs Hall - Platform 1
  elevator Lift A: Hall - Platform 1
  passage Platform 1 - Platform 2
  """

test "just the other SVG files directly in the folder are named, by code point" with scenarios {
  with_station("{mill_road}\njourney Hall -> Platform 1", () => {
    named = ["Zones.svg", "arcade.SVG", "hall-to-platform-1_2.svg"]
    for name in named { write_file("out/{name}", "old\n") }
    for name in ["hall-to-platform-1.svg", "notes.txt", "map.svg.bak", "kept.svg/a-to-b.svg"] {
      write_file("out/{name}", "old\n")
    }

    stdout = "hall-to-platform-1.svg\n" + not_from_this_run(named)
    expect run_command("in out") == CommandResult { stdout }
  })
}

// How names in the folder may begin, in order of code point, and how each is to be printed.
const stems: List<(Text, Text)> = [
  ("\n", "\u{fffd}"),
  (" ", " "),
  ("", ""),
  ("Street-To-Platform", "Street-To-Platform"),
  ("Z", "Z"),
  ("a\r\nb", "a\u{fffd}\u{fffd}b"),
  ("a\u{1b}[2K", "a\u{fffd}[2K"),
  ("a10", "a10"),
  ("a9", "a9"),
  ("b\u{b}\u{c}\u{85}\u{2028}\u{2029}", "b\u{fffd}\u{fffd}\u{fffd}\u{fffd}\u{fffd}"),
  ("platform-to-street", "platform-to-street"),
  ("street-to-platform_2", "street-to-platform_2"),
  ("é", "é"),
  ("\u{ff21}", "\u{ff21}"),
  ("\u{1f689}", "\u{1f689}"),
]

const svg_endings: List<Text> = [".svg", ".SVG", ".sVg", ".txt.svg"]
const other_endings: List<Text> = [".txt", "svg", ".svgz", ".svg.bak", ".svg ", ".svg.tmp"]

// Something that staff have left in the folder.
type Item { name: Text, shown: Text, is_svg: Bool, is_folder: Bool }

// The file itself, or one that's in it.
fn Item.file(self) -> Text {
  if @is_folder { "out/{@name}/old.svg" } else { "out/{@name}" }
}

fn Item.has_handouts_name(self, ignores_case: Bool) -> Bool {
  name = if ignores_case { @name.lower_ascii() } else { @name }
  name == "street-to-platform.svg" or name == "platform-to-street.svg"
}

const both_ways = "{halt}\njourney Platform -> Street"

// No folder gets the name of a handout of `both_ways`, since that couldn't be saved.
fn fill_folder(seed: u32, ignores_case: Bool) -> List<Item> {
  main_host().edit_disk(disk => { disk.ignores_case = ignores_case })
  endings = svg_endings + other_endings
  var rng = random.new(seed), items = List<Item>()
  for (stem, shown) in stems {
    ending = endings[rng.below(endings.size)]
    item = Item {
      name: stem + ending,
      shown: shown + ending,
      is_svg: svg_endings.has(ending),
      is_folder: rng.chance(0.2),
    }

    if item.is_folder and item.has_handouts_name(ignores_case) { continue }
    write_file(item.file(), "mine")
    items.push(item)
  }

  items
}

test "every SVG file in the folder is either just saved or named as old, and never both" (
  seed: u32,
  ignores_case: Bool,
) with scenarios {
  set_time_limit(120s)
  with_station(both_ways, () => {
    others = fill_folder(seed, ignores_case).filter(item => {
      item.is_svg and not item.is_folder and not item.has_handouts_name(ignores_case)
    })

    stdout = "street-to-platform.svg\nplatform-to-street.svg\n"
      + not_from_this_run(others.map(item => item.shown[..]))
    expect run_command("in out") == CommandResult { stdout }
  })
}

test "a handout isn't called old if the disk keeps another spelling of its name" with scenarios {
  with_station(halt.replace("Street", "Caf\u{e9}"), () => {
    main_host().edit_disk(disk => { disk.ignores_case = true })
    write_file("out/Cafe\u{301}-to-platform.SVG", "old")
    expect run_command("in out") == CommandResult { stdout: "caf\u{e9}-to-platform.svg\n" }
  })
}

test "a link is named too, wherever it leads" with scenarios {
  with_station(halt, () => {
    write_file("out/archive/old.svg", "old")
    main_host().run_function(() => {
      file_details.make_symlink("archive/old.svg", "out/file.svg")
      file_details.make_symlink("archive", "out/folder.svg")
      file_details.make_symlink("street-to-platform.svg", "out/latest.svg")
      file_details.make_symlink("loop.svg", "out/loop.svg")
      file_details.make_symlink("missing", "out/nothing.svg")
    })

    stdout = "street-to-platform.svg\n"
      + not_from_this_run(["file.svg", "folder.svg", "latest.svg", "loop.svg", "nothing.svg"])
    expect run_command("in out") == CommandResult { stdout }
  })
}

test "if the folder can't be listed, the handouts are still saved and named" with scenarios {
  with_station(halt, () => {
    write_file("out/old.svg", "old")
    main_host().run_function(() => file_details.chmod("out", 0o300))
    expect run_command("in out") == CommandResult {
      exit_code: 3,
      stdout: "street-to-platform.svg\n",
      stderr: "floors: can't look for old handouts: \"out\": access is denied\n",
    }

    expect handout_says("Take Lift down")
  })
}

test "two runs at once name an old handout, and not the one that both save" with scenarios {
  set_time_limit(120s)
  with_station(halt, () => {
    write_file("closed", "{halt}\nclosed Lift")
    write_file("out/old.svg", "old")
    check_concurrent("in out", "closed out")
  })
}

test "a station file whose name ends in .svg is refused, and nothing is saved" with scenarios {
  (name, goal) = each(("out/hall-to-platform-1.svg", "Platform 1"), ("Mill.SVG", "Platform 2"))
  station = "{mill_road}\njourney Hall -> {goal}"
  scenarios.run(main, autostart: false, files: [(name, station)], () => {
    stderr = "floors: the station file's name ends in .svg, as a handout's does, so rename it"
      + " (see --help)\n"
    expect run_command("{name} out") == CommandResult { exit_code: 2, stderr }
    expect read_file(name) == station
    expect read_file("out/hall-to-platform-2.svg") is none
  })
}

test "a run spares the station file, whichever it is, and all that lack a handout's name" (
  seed: u32,
  ignores_case: Bool,
) with scenarios {
  set_time_limit(120s)
  scenarios.run(main, autostart: false, scene: () => {
    var items = fill_folder(seed, ignores_case), rng = random.stream(seed, 1)
    station = items.remove(rng.below(items.size))
    write_file(station.file(), both_ways)

    is_refused = station.is_svg or station.is_folder  // The file in a folder is old.svg.
    expect run_command(shlex.join([station.file(), "out"])).exit_code
      == if is_refused { 2 } else { 0 }
    expect read_file(station.file()) == both_ways
    for item in items {
      is_replaced = item.has_handouts_name(ignores_case) and not is_refused
      expect (read_file(item.file()) == "mine") == not is_replaced
    }
  })
}

test "a link with a handout's name doesn't lead a run to change another file" with scenarios {
  is_symbolic = each(true, false)
  with_station(halt, () => {
    write_file("out/halt.station", halt)
    main_host().run_function(() => if is_symbolic {
      file_details.make_symlink("halt.station", "out/street-to-platform.svg")
    } else {
      file_details.make_hard_link("out/halt.station", "out/street-to-platform.svg")
    })

    expect run_command("out/halt.station out").exit_code == if is_symbolic { 3 } else { 0 }
    expect read_file("out/halt.station") == halt
  })
}

fn printed(lines: [Str]) -> CommandResult {
  CommandResult { stdout: lines.map(line => "{line}\n").join("") }
}

const mill_road_with_gate = """
  station Mill Road
  floor G: Street
    outside Forecourt
    inside Hall
  floor B1: Trains
    inside Platform 1
    inside Platform 2
  gate Wide Gate: Forecourt - Hall
  escalator E1: Hall -> Platform 1
  elevator Lift A: Hall - Platform 1
  stairs Hall - Platform 2
  journey Forecourt -> Platform 1
  journey Platform 1 -> Platform 2
  """

test "with --paper, each route gets pages in place of the journey's handout" with scenarios {
  with_station(mill_road_with_gate, () => {
    write_file("out/forecourt-to-platform-1.svg", "old\n")
    expect run_command("--paper a4 in out") == printed([
      "forecourt-to-platform-1.main-1.svg",
      "forecourt-to-platform-1.step-free-1.svg",
      "platform-1-to-platform-2.main-1.svg",
      "platform-1-to-platform-2.step-free-1.svg",
      "  Step-free route: There is no step-free route.",
      "Not from this run, so it may be out of date: forecourt-to-platform-1.svg",
    ])
    expect read_file("out/forecourt-to-platform-1.svg") == "old\n"
    expect page_says("forecourt-to-platform-1.main-1", "Take E1 down")
    expect page_says("forecourt-to-platform-1.step-free-1", "Take Lift A down")
    expect page_says("forecourt-to-platform-1.main-1", "width='210mm'")
  })
}

fn page_says(name: Str, words: Str) -> Bool {
  read_file("out/{name}.svg") is some(svg) and svg.contains(words)
}

test "any other paper is a wrong command line" with scenarios {
  option = each("--paper a3", "--paper A4", "--paper=")
  with_station(mill_road_with_gate, () => {
    run = run_command("{option} in out")
    expect run.exit_code == 2 and run.stdout == "" and run.stderr.contains("paper")
    expect read_file("out/forecourt-to-platform-1.main-1.svg") is none
  })
}

test "a ninth step goes on a second page" with scenarios {
  halls = List.filled_by(10, at => "inside Hall {at}\n").join("")
  passages = List.filled_by(9, at => "passage Hall {at} - Hall {at + 1}\n").join("")
  journeys = "journey Hall 0 -> Hall 8\njourney Hall 0 -> Hall 9"
  with_station("station Long Walk\nfloor G\n{halls}{passages}{journeys}", () => {
    expect run_command("--paper letter in out") == printed([
      "hall-0-to-hall-8.main-1.svg",
      "hall-0-to-hall-8.step-free-1.svg",
      "hall-0-to-hall-9.main-1.svg",
      "hall-0-to-hall-9.main-2.svg",
      "hall-0-to-hall-9.step-free-1.svg",
      "hall-0-to-hall-9.step-free-2.svg",
    ])
    expect page_says("hall-0-to-hall-9.main-2", "Continue from Hall 8.")
    expect page_says("hall-0-to-hall-9.main-2", "width='215.9mm'")
  })
}

const deep = """
  station Deep
  floor G
    inside Hall
    inside Annex
  floor B1
    inside Gallery
  floor B2
    inside Landing
    inside Siding
  floor B3
    inside Platform 1
  escalator E1: Hall -> Platform 1
  elevator Lift A: Hall - Gallery
  elevator Lift B: Gallery - Landing
  elevator Lift C: Landing - Platform 1
  elevator Express Lift: Hall - Platform 1
  elevator Lift D: Gallery - Annex
  elevator Lift E: Annex - Siding
  journey Hall -> Platform 1
  journey Hall -> Siding
  """

test "so does a fourth floor, and that page is named once it's no longer needed" with scenarios {
  with_station("{deep}\nclosed Express Lift", () => {
    expect run_command("--paper a4 in out") == printed([
      "hall-to-platform-1.main-1.svg",
      "hall-to-platform-1.step-free-1.svg",
      "hall-to-platform-1.step-free-2.svg",
      "hall-to-siding.main-1.svg",
      "hall-to-siding.step-free-1.svg",
    ])
    expect page_says("hall-to-platform-1.main-1", ">Not shown: B1, B2<")

    write_file("in", deep)
    expect run_command("--paper a4 in out") == printed([
      "hall-to-platform-1.main-1.svg",
      "hall-to-platform-1.step-free-1.svg",
      "hall-to-siding.main-1.svg",
      "hall-to-siding.step-free-1.svg",
      "Not from this run, so it may be out of date: hall-to-platform-1.step-free-2.svg",
    ])
  })
}

test "journeys that are spelled alike get their own pages, and their own warnings" with scenarios {
  station = """
    station Twins
    floor G
      inside Hall
      inside Bay 1
      inside Bay #1
    passage Hall - Bay 1
    passage Subway: Hall - Bay #1
    closed Subway
    journey Hall -> Bay 1
    journey Hall -> Bay #1
    """
  with_station(station, () => {
    expect run_command("--paper a4 in out") == printed([
      "hall-to-bay-1.main-1.svg",
      "hall-to-bay-1.step-free-1.svg",
      "hall-to-bay-1_2.main-1.svg",
      "  Main route: There is no open route.",
      "hall-to-bay-1_2.step-free-1.svg",
      "  Step-free route: There is no step-free route.",
    ])
  })
}

test "a route's warning is printed once, after all its pages" with scenarios {
  set_time_limit(120s)
  with_station(samples.junction_file, () => {
    expect run_command("--paper a4 in out") == printed([
      "platform-3-to-platform-7-coast-line-northbound.main-1.svg",
      "platform-3-to-platform-7-coast-line-northbound.main-2.svg",
      "platform-3-to-platform-7-coast-line-northbound.step-free-1.svg",
      "platform-3-to-platform-7-coast-line-northbound.step-free-2.svg",
      "  Step-free route: This transfer leaves the fare gates.",
      "bus-terminal-to-platform-1.main-1.svg",
      "bus-terminal-to-platform-1.step-free-1.svg",
      "platform-1-to-platform-2.main-1.svg",
      "platform-1-to-platform-2.step-free-1.svg",
    ])
  })
}

test "staff are told of a page that had to be shrunk" with scenarios {
  places = "floor G\ninside Hall\nfloor B1\ninside Platform 1"
  stairs = "stairs {"Wide ".repeat(1600)}Stairs: Hall - Platform 1"
  with_station("station Mill Road\n{places}\n{stairs}\njourney Hall -> Platform 1", () => {
    expect run_command("--paper a4 in out") == printed([
      "hall-to-platform-1.main-1.svg",
      "  Small print: this page had to be shrunk.",
      "hall-to-platform-1.step-free-1.svg",
      "  Step-free route: There is no step-free route.",
    ])
    expect read_file("out/hall-to-platform-1.main-1.svg")?.count("Wide") == 2 * 1600
  })
}

const halt_pages: List<Text> = [
  "out/street-to-platform.main-1.svg", "out/street-to-platform.step-free-1.svg",
]

test "whatever fails, a page is never left half written" with scenarios {
  set_time_limit(120s)
  other = each(halt_pages)  // Pages are saved one at a time, so they're judged one at a time.
  with_station(halt, () => check_all_or_nothing("--paper a4 in out", ignored_files: [other]))
}

test "two runs at once both save whole pages, and name neither's as old" with scenarios {
  set_time_limit(120s)
  with_station(halt, () => {
    write_file("out/old.svg", "old")
    check_concurrent("--paper a4 in out", "--paper a4 in out")
  })
}

test "if one page can't be saved, those saved before it are still listed" with scenarios {
  with_station(halt, () => {
    write_file("{halt_pages[1]}/in-the-way", "")
    expect run_command("--paper a4 in out") == CommandResult {
      exit_code: 3,
      stdout: "street-to-platform.main-1.svg\n",
      stderr: "floors: \"{halt_pages[1]}\": it's a folder\n",
    }
  })
}

test "a run without --paper names the pages as old, and leaves them" with scenarios {
  with_station(halt, () => {
    expect run_command("--paper letter in out").exit_code == 0
    stdout = "street-to-platform.svg\n"
      + not_from_this_run(halt_pages.map(path => path.trim_prefix("out/")))
    expect run_command("in out") == CommandResult { stdout }
    expect page_says("street-to-platform.main-1", "Page 1 of 1")
  })
}

const two_flights = """
  station Mill Road
  floor G
    outside Street
  floor B1
    outside East Landing
    outside West Landing
    outside Hall
  stairs East Stairs: Street - East Landing
  passage East Landing - Hall
  passage West Landing - Hall
  stairs West Stairs: Street - West Landing
  """

const no_step_free: Str = "  Step-free route: There is no step-free route."

test "a round trip comes back by the stairs that it went by" with scenarios {
  with_station("{two_flights}\nroundtrip Street -> Hall", () => {
    expect run_command("in out")
      == printed(["street-to-hall.svg", no_step_free, "hall-to-street.svg", no_step_free])
    for words in [
      "Mill Road: Hall to Street</title>",
      "Go to East Landing.",
      "Take East Stairs up to Street (G).",
    ] {
      expect page_says("hall-to-street", words)
    }

    // Two journey lines give the same way out, and come back by the other stairs.
    write_file("journeys", "{two_flights}\njourney Street -> Hall\njourney Hall -> Street")
    expect run_command("journeys planned").exit_code == 0
    expect read_file("planned/street-to-hall.svg") == read_file("out/street-to-hall.svg")
    expect read_file("planned/hall-to-street.svg")?.contains("Take West Stairs up") == true
  })
}

test "a mistake in a roundtrip line is reported, and nothing is saved" with scenarios {
  (lines, message) = each(
    ("journey Street -> Hall\nroundtrip Hall -> Hall", "'Hall' is named twice"),
    (
      "roundtrip Street -> Hall\nroundtrip Street -> Car Park",
      "there's no place called 'Car Park'",
    ),
  )
  with_station("{two_flights}\n{lines}", () => {
    expect run_command("in out")
      == CommandResult { exit_code: 1, stderr: "floors: line 13: {message}\n" }
    expect read_file("out/street-to-hall.svg") is none
  })
}

const linked_platforms = """
  station Quay
  floor G
    outside Street
  floor B1
    outside Lobby 1
    inside Platform 1
  floor B2
    outside Lobby 2
    inside Platform 2
  elevator Lift A: Street - Lobby 1 - Lobby 2
  gate Lobby 1 - Platform 1
  gate Lobby 2 - Platform 2
  stairs Link Stairs: Platform 1 - Platform 2
  """

test "a way back is listed at the line that first asks for it, with its warning" with scenarios {
  station = """
    {linked_platforms}
    journey Street -> Platform 1
    roundtrip Platform 1 -> Platform 2
    journey Street -> Platform 2
    roundtrip Street -> Platform 1
    """
  with_station(station, () => {
    expect run_command("in out") == printed([
      "street-to-platform-1.svg",
      "platform-1-to-platform-2.svg",
      "  Step-free route: This transfer leaves the fare gates.",
      "platform-2-to-platform-1.svg",
      "  Step-free route: This transfer leaves the fare gates.",
      "street-to-platform-2.svg",
      "platform-1-to-street.svg",
    ])
  })
}

test "a round trip with no route still gets both handouts" with scenarios {
  trips = "roundtrip Street -> Platform 2\nroundtrip Platform 2 -> Platform 1"
  with_station("{linked_platforms}\nclosed Lift A\n{trips}", () => {
    expect run_command("in out") == printed([
      "street-to-platform-2.svg",
      "  Main route: There is no open route.",
      no_step_free,
      "platform-2-to-street.svg",
      "  Main route: There is no open route.",
      no_step_free,
      "platform-2-to-platform-1.svg",
      no_step_free,
      "platform-1-to-platform-2.svg",
      no_step_free,
    ])
  })
}

const deep_lane = """
  station Deep Lane
  floor G
    inside Hall
    inside Gallery
    inside Bridge
  floor B1
    inside Upper Landing
  floor B2
    inside Lower Landing
  floor B3
    inside Tunnel
    inside Platform 1
  stairs Hall - Upper Landing
  stairs Upper Landing - Lower Landing
  stairs Lower Landing - Platform 1
  passage Tunnel - Platform 1
  stairs Long Stairs: Bridge - Tunnel
  passage Gallery - Bridge
  passage Hall - Gallery
  """

// The floors on a main route's page, and then its directions.
fn page_outline(name: Str) -> List<Text> {
  body = picture.open(read_file("out/{name}.svg") else "").only("sheet").only("main")
  parts = body.only("map").parts(["heading"]) + body.only("foot").parts(["direction"])
  parts.map(part => part.words())
}

test "a way back is split into pages from its own start" with scenarios {
  with_station("{deep_lane}\nroundtrip Hall -> Platform 1", () => {
    expect run_command("--paper a4 in out") == printed([
      "hall-to-platform-1.main-1.svg",
      "hall-to-platform-1.main-2.svg",
      "hall-to-platform-1.step-free-1.svg",
      no_step_free,
      "platform-1-to-hall.main-1.svg",
      "platform-1-to-hall.main-2.svg",
      "platform-1-to-hall.step-free-1.svg",
      no_step_free,
    ])
    expect page_outline("platform-1-to-hall.main-1") == [
      "B1",
      "B2",
      "B3",
      "Start at Platform 1.",
      "1 Take the stairs up to Lower Landing (B2).",
      "2 Take the stairs up to Upper Landing (B1).",
    ]
    expect page_outline("platform-1-to-hall.main-2")
      == ["G", "B1", "Continue from Upper Landing.", "3 Take the stairs up to Hall (G)."]
  })
}

test "an earlier journey line keeps its own route from a later way back" with scenarios {
  with_station("{deep_lane}\nroundtrip Hall -> Platform 1", () => {
    expect run_command("--paper a4 in out").exit_code == 0

    trips = "roundtrip Hall -> Platform 1\nroundtrip Platform 1 -> Hall"
    write_file("in", "{deep_lane}\njourney Platform 1 -> Hall\n{trips}")
    expect run_command("--paper a4 in out") == printed([
      "platform-1-to-hall.main-1.svg",
      "platform-1-to-hall.step-free-1.svg",
      no_step_free,
      "hall-to-platform-1.main-1.svg",
      "hall-to-platform-1.main-2.svg",
      "hall-to-platform-1.step-free-1.svg",
      no_step_free,
      "Not from this run, so it may be out of date: platform-1-to-hall.main-2.svg",
    ])
  })
}

test "and an earlier way back keeps its route from a later journey line" with scenarios {
  with_station("{deep_lane}\nroundtrip platform 1 - HALL\njourney Hall -> Platform 1", () => {
    expect run_command("--paper letter in out") == printed([
      "platform-1-to-hall.main-1.svg",
      "platform-1-to-hall.step-free-1.svg",
      no_step_free,
      "hall-to-platform-1.main-1.svg",
      "hall-to-platform-1.step-free-1.svg",
      no_step_free,
    ])
    expect page_says("hall-to-platform-1.main-1", "Take Long Stairs down")
  })
}

const enters_gates: Str = "This route passes inside the fare gates."

// The directions under one heading of a handout, after the one that says where to start.
fn steps_in(name: Str, class: Str) -> List<Text> {
  column = picture.open(read_file("out/{name}.svg") else "").only(class)
  column.parts(["body"])[1..].map(step => step.words())
}

test "a way back keeps out of the paid area if it can, and else retraces" with scenarios {
  station = """
    station Mill Road
    floor G: Street
    outside North Street
    inside Hall
    floor B1: Subway
    outside South Street
    inside Lower Hall
    gate South Street - Lower Hall
    stairs Lower Hall - Hall
    elevator Lift: Hall - Lower Hall
    gate Hall - North Street
    escalator Down Escalator: North Street -> South Street
    roundtrip South Street -> North Street
    """
  with_station(station, () => {
    expect run_command("in out") == printed([
      "south-street-to-north-street.svg",
      "  Main route: {enters_gates}",
      "  Step-free route: {enters_gates}",
      "north-street-to-south-street.svg",
      "  Step-free route: {enters_gates}",
    ])
    expect steps_in("north-street-to-south-street", "main")
      == ["Take Down Escalator down to South Street (B1)."]
    expect steps_in("north-street-to-south-street", "step_free") == [
      "Go in through the fare gates to Hall.",
      "Take Lift down to Lower Hall (B1).",
      "Go out through the fare gates to South Street.",
    ]
  })
}

test "a way back takes a one-way link that spares it a fare" with scenarios {
  station = """
    station Gaps
    floor G
    outside North
    outside South
    inside Paid
    inside Platform
    gate North - Paid
    gate Paid - South
    gate South - Platform
    passage Lane: South -> North
    gate Exit Only: Platform -> North
    roundtrip North -> Platform
    roundtrip North -> South
    """
  with_station(station, () => {
    expect run_command("in out") == printed([
      "north-to-platform.svg",
      "  Main route: This route passes the fare gates more than once.",
      "  Step-free route: This route passes the fare gates more than once.",
      "platform-to-north.svg",
      "north-to-south.svg",
      "  Main route: {enters_gates}",
      "  Step-free route: {enters_gates}",
      "south-to-north.svg",
    ])
    for class in ["main", "step_free"] {
      expect steps_in("platform-to-north", class) == ["Go out through Exit Only to North."]
      expect steps_in("south-to-north", class) == ["Follow Lane to North."]
    }
  })
}
