// Runs of main with --paper: which pages are saved, and what staff are told of them.
import server/scenarios {
  check_all_or_nothing, check_concurrent, read_file, run_command, write_file,
}
import ./main {
  failed, file_says, halt, leaves_gates, no_step_free, old_file_line, printed, with_station,
}
import ./samples

const mill_road_with_gate = """
  station Mill Road
  floor G: Street
    outside Forecourt
    inside Hall
  floor B1: Trains
    inside Platform 1
    inside Platform 2
  gate Wide Gate: Forecourt - Hall
  escalator E1: Hall -> Platform 1
  elevator Lift A: Hall - Platform 1
  stairs Hall - Platform 2
  journey Forecourt -> Platform 1
  journey Platform 1 -> Platform 2
  """

test "with --paper, each route gets pages in place of the journey's handout" with scenarios {
  with_station(mill_road_with_gate, () => {
    write_file("out/forecourt-to-platform-1.svg", "old\n")
    expect run_command("--paper a4 in out") == printed([
      "forecourt-to-platform-1.main-1.svg",
      "forecourt-to-platform-1.step-free-1.svg",
      "platform-1-to-platform-2.main-1.svg",
      "platform-1-to-platform-2.step-free-1.svg",
      no_step_free,
      old_file_line("forecourt-to-platform-1.svg"),
    ])
    expect read_file("out/forecourt-to-platform-1.svg") == "old\n"
    expect file_says("forecourt-to-platform-1.main-1.svg", "Take E1 down")
    expect file_says("forecourt-to-platform-1.step-free-1.svg", "Take Lift A down")
    expect file_says("forecourt-to-platform-1.main-1.svg", "width='210mm'")
  })
}

test "any paper but a4 or letter is a wrong command line" with scenarios {
  option = each("--paper a3", "--paper A4", "--paper=")
  with_station(mill_road_with_gate, () => {
    run = run_command("{option} in out")
    expect run.exit_code == 2 and run.stdout == "" and run.stderr.contains("paper")
    expect read_file("out/forecourt-to-platform-1.main-1.svg") is none
  })
}

test "a ninth step goes on a second page" with scenarios {
  halls = List.filled_by(10, at => "inside Hall {at}\n").join("")
  passages = List.filled_by(9, at => "passage Hall {at} - Hall {at + 1}\n").join("")
  journeys = "journey Hall 0 -> Hall 8\njourney Hall 0 -> Hall 9"
  with_station("station Long Walk\nfloor G\n{halls}{passages}{journeys}", () => {
    expect run_command("--paper letter in out") == printed([
      "hall-0-to-hall-8.main-1.svg",
      "hall-0-to-hall-8.step-free-1.svg",
      "hall-0-to-hall-9.main-1.svg",
      "hall-0-to-hall-9.main-2.svg",
      "hall-0-to-hall-9.step-free-1.svg",
      "hall-0-to-hall-9.step-free-2.svg",
    ])
    expect file_says("hall-0-to-hall-9.main-2.svg", "Continue from Hall 8.")
    expect file_says("hall-0-to-hall-9.main-2.svg", "width='215.9mm'")
  })
}

const deep = """
  station Deep
  floor G
    inside Hall
    inside Annex
  floor B1
    inside Gallery
  floor B2
    inside Landing
    inside Siding
  floor B3
    inside Platform 1
  escalator E1: Hall -> Platform 1
  elevator Lift A: Hall - Gallery
  elevator Lift B: Gallery - Landing
  elevator Lift C: Landing - Platform 1
  elevator Express Lift: Hall - Platform 1
  elevator Lift D: Gallery - Annex
  elevator Lift E: Annex - Siding
  journey Hall -> Platform 1
  journey Hall -> Siding
  """

test "a fourth floor goes on a second page, which is named as old once it's not needed"
    with scenarios {
  with_station("{deep}\nclosed Express Lift", () => {
    expect run_command("--paper a4 in out") == printed([
      "hall-to-platform-1.main-1.svg",
      "hall-to-platform-1.step-free-1.svg",
      "hall-to-platform-1.step-free-2.svg",
      "hall-to-siding.main-1.svg",
      "hall-to-siding.step-free-1.svg",
    ])
    expect file_says("hall-to-platform-1.main-1.svg", ">Not shown: B1, B2<")

    write_file("in", deep)
    expect run_command("--paper a4 in out") == printed([
      "hall-to-platform-1.main-1.svg",
      "hall-to-platform-1.step-free-1.svg",
      "hall-to-siding.main-1.svg",
      "hall-to-siding.step-free-1.svg",
      old_file_line("hall-to-platform-1.step-free-2.svg"),
    ])
  })
}

test "journeys that are spelled alike get their own pages, and their own warnings" with scenarios {
  station = """
    station Twins
    floor G
      inside Hall
      inside Bay 1
      inside Bay #1
    passage Hall - Bay 1
    passage Subway: Hall - Bay #1
    closed Subway
    journey Hall -> Bay 1
    journey Hall -> Bay #1
    """
  with_station(station, () => {
    expect run_command("--paper a4 in out") == printed([
      "hall-to-bay-1.main-1.svg",
      "hall-to-bay-1.step-free-1.svg",
      "hall-to-bay-1_2.main-1.svg",
      "  Main route: There is no open route.",
      "hall-to-bay-1_2.step-free-1.svg",
      no_step_free,
    ])
  })
}

test "a route's warning is printed once, after all its pages" with scenarios {
  set_time_limit(120s)
  with_station(samples.junction_file, () => {
    expect run_command("--paper a4 in out") == printed([
      "platform-3-to-platform-7-coast-line-northbound.main-1.svg",
      "platform-3-to-platform-7-coast-line-northbound.main-2.svg",
      "platform-3-to-platform-7-coast-line-northbound.step-free-1.svg",
      "platform-3-to-platform-7-coast-line-northbound.step-free-2.svg",
      leaves_gates,
      "bus-terminal-to-platform-1.main-1.svg",
      "bus-terminal-to-platform-1.step-free-1.svg",
      "platform-1-to-platform-2.main-1.svg",
      "platform-1-to-platform-2.step-free-1.svg",
    ])
  })
}

test "staff are told of a page that had to be shrunk" with scenarios {
  places = "floor G\ninside Hall\nfloor B1\ninside Platform 1"
  stairs = "stairs {"Wide ".repeat(1600)}Stairs: Hall - Platform 1"
  with_station("station Mill Road\n{places}\n{stairs}\njourney Hall -> Platform 1", () => {
    expect run_command("--paper a4 in out") == printed([
      "hall-to-platform-1.main-1.svg",
      "  Small print: this page had to be shrunk.",
      "hall-to-platform-1.step-free-1.svg",
      no_step_free,
    ])
    expect read_file("out/hall-to-platform-1.main-1.svg")?.count("Wide") == 2 * 1600
  })
}

const halt_pages: List<Text> = [
  "out/street-to-platform.main-1.svg", "out/street-to-platform.step-free-1.svg",
]

test "whatever fails, a page is never left half written" with scenarios {
  set_time_limit(120s)
  other = each(halt_pages)  // Pages are saved one at a time, so they're judged one at a time.
  with_station(halt, () => check_all_or_nothing("--paper a4 in out", ignored_files: [other]))
}

test "two runs at once both save whole pages, and name neither's as old" with scenarios {
  set_time_limit(120s)
  with_station(halt, () => {
    write_file("out/old.svg", "old")
    check_concurrent("--paper a4 in out", "--paper a4 in out")
  })
}

test "if one page can't be saved, those saved before it are still listed" with scenarios {
  with_station(halt, () => {
    write_file("{halt_pages[1]}/in-the-way", "")
    expect run_command("--paper a4 in out")
      == failed(3, "\"{halt_pages[1]}\": it's a folder", saved: ["street-to-platform.main-1.svg"])
  })
}

test "a run without --paper names the pages as old, and leaves them" with scenarios {
  with_station(halt, () => {
    expect run_command("--paper letter in out").exit_code == 0
    expect run_command("in out") == printed(
      ["street-to-platform.svg"] + halt_pages.map(path => old_file_line(path.trim_prefix("out/")))
    )
    expect file_says("street-to-platform.main-1.svg", "Page 1 of 1")
  })
}
