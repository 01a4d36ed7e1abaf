// These tests run the real main on a simulated machine. This file has the helpers for that, and the
// tests of reading a station and of mistakes. The others are beside it, by subject:
// main_saving.tests, main_old_files.tests, main_paper.tests and main_round_trips.tests.
import server/scenarios { CommandResult, main_host, read_file, run_command, write_file }
import ./picture

pub fn with_station(contents: [u8], scene: fn()) {
  scenarios.run(main, autostart: false, files: [("in", contents)], scene)
}

// Whether this handout or page is in the folder, and has these words.
pub fn file_says(name: Str, words: Str) -> Bool {
  read_file("out/{name}") is some(svg) and svg.contains(words)
}

// The directions under one heading of a handout, after the one that says where to start.
pub fn steps_in(name: Str, class: Str) -> List<Text> {
  column = picture.open(read_file("out/{name}") else "").only(class)
  column.parts(["body"])[1..].map(step => step.words())
}

// A run that succeeds, and prints just these lines.
pub fn printed(lines: [Text]) -> CommandResult {
  CommandResult { stdout: lines.map(line => "{line}\n").join("") }
}

// A run that fails with this message, and prints the names of just what it had `saved`.
pub fn failed(exit_code: u8, message: Str, saved: [Text] = []) -> CommandResult {
  CommandResult { ..printed(saved), exit_code, stderr: "floors: {message}\n" }
}

pub const no_step_free: Str = "  Step-free route: There is no step-free route."
pub const leaves_gates: Str = "  Step-free route: This transfer leaves the fare gates."

pub fn old_file_line(name: Str) -> Text { "Not from this run, so it may be out of date: {name}" }

pub const halt = """
  station Halt
  floor G
    outside Street
  floor B1
    inside Platform
  stairs Street - Platform
  elevator Lift: Street - Platform
  journey Street -> Platform
  """

test "README.md's example saves one handout, whose step-free route takes the elevator"
    with scenarios {
  station = """
    station Mill Road

    # List floors from the top down. Each place is inside or outside the fare gates.
    floor G: Street
      outside Forecourt
      inside Hall
    floor B1: Trains
      inside Platform 1
      inside Platform 2

    turnstile Forecourt - Hall
    gate Wide Gate: Forecourt - Hall
    stairs Hall - Platform 1
    escalator Escalator 1: Hall -> Platform 2
    elevator Elevator A: Hall - Platform 1
    passage Platform 1 - Platform 2

    closed Escalator 1
    journey Forecourt -> Platform 2
    """
  with_station(station, () => {
    expect run_command("in out") == printed(["forecourt-to-platform-2.svg"])
    expect steps_in("forecourt-to-platform-2.svg", "step_free") == [
      "Go in through Wide Gate to Hall.",
      "Take Elevator A down to Platform 1 (B1).",
      "Go to Platform 2.",
    ]
  })
}

test "a file is read whatever its case, spacing, line ends and order of lines" with scenarios {
  station = "\u{feff}# Today\r\nCLOSED lift a\r\nJourney  café (north)  -  PLATFORM #1\r\n"
    + "stairs Café (North) - Platform #1\relevator Lift A: Café (North) - Platform #1\r\n"
    + "Station Quay\r\nfloor G\r\n\tinside Café (North)\r\nfloor B1\r\n\tinside Platform #1\r\n"
    + "journey Café (North) -> Platform #1"
  with_station(station, () => {
    expect run_command("in out") == printed(["café-north-to-platform-1.svg", no_step_free])
  })
}

pub const halt_with_lift = """
  station Halt
  floor G
  outside Street
  floor B1
  inside Platform
  elevator Lift A: Street - Platform
  """

test "an unknown closure, no journey or a missing station file saves nothing" with scenarios {
  journey = "journey Street -> Platform\n"
  (lines, name, expected) = each(
    (
      "closed Lift B\n{journey}",
      "in",
      failed(1, "line 7: there's no passage, gate or equipment called 'Lift B'"),
    ),
    ("", "in", failed(1, "add a line 'journey PLACE -> PLACE'")),
    (journey, "missing.station", failed(2, "\"missing.station\": no such file or folder")),
  )
  with_station("{halt_with_lift}\n{lines}", () => {
    expect run_command("{name} out") == expected
    main_host().run_function(() => { expect not io.exists("out") })
  })
}

test "each failure has its exit code, and a mistake saves nothing" with scenarios {
  with_station(halt, () => {
    write_file("bad", "{halt}\njourney Street -> Cafe")
    expect run_command("bad out") == failed(1, "line 9: there's no place called 'Cafe'")
    expect read_file("out/street-to-platform.svg") is none
    expect run_command("x out") == failed(2, "\"x\": no such file or folder")
    expect run_command("in bad").exit_code == 3
  })
}

const quay = """
  station Quay
  floor G
    outside Street
  floor B1
    outside Arcade
  """

test "an elevator with two stops on each side of the gates is refused" with scenarios {
  station = """
    {quay}
    floor B2
      inside Platform 1
    floor B3
      inside Platform 2
    elevator Lift A: Street - Arcade - Platform 1 - Platform 2
    stairs Platform 1 - Platform 2
    journey Platform 1 -> Platform 2
    journey Street -> Platform 2
    """
  with_station(station, () => {
    message = "line 10: an elevator can't have two or more stops on each side of the fare "
      + "gates, so list a lobby and a gate at each landing on one side"
    expect run_command("in out") == failed(1, message)
    expect read_file("out/platform-1-to-platform-2.svg") is none
  })
}

test "an elevator with two stops on each side is refused even if closed and unused" with scenarios {
  station = """
    station Tower
    floor 2F
      inside Platform 1
    floor G
      outside Street
    floor B1
      inside Platform 2
    floor B2
      outside Arcade
    floor B3
      outside Car Park
    stairs Platform 1 - Platform 2
    elevator Lift A: Platform 1 - Street - Platform 2 - Arcade - Car Park
    closed Lift A
    journey Platform 1 -> Platform 2
    """
  with_station(station, () => {
    write_file("out/old.svg", "<svg/>\n")
    run = run_command("in out")
    expect run.exit_code == 1 and run.stdout == ""
    expect run.stderr.starts_with("floors: line 13: ") and run.stderr.contains("lobby")
  })
}

test "an elevator with a stop that's alone on its side is accepted" with scenarios {
  station = """
    {quay}
    floor B2
      inside Platform 1
    floor B3
      inside Platform 2
      inside Platform 3
    elevator Lift A: Arcade - Platform 1 - Platform 2
    elevator Lift B: Street - Arcade - Platform 3
    stairs Platform 1 - Platform 3
    journey Platform 1 -> Platform 2
    journey Street -> Arcade
    journey Platform 1 -> Platform 3
    """
  with_station(station, () => {
    expect run_command("in out") == printed([
      "platform-1-to-platform-2.svg",
      "street-to-arcade.svg",
      "platform-1-to-platform-3.svg",
      leaves_gates,
    ])
  })
}

pub const quay_with_lobbies = """
  {quay}
  floor B2
    outside Lobby 1
    inside Platform 1
  floor B3
    outside Lobby 2
    inside Platform 2
  elevator Lift A: Street - Arcade - Lobby 1 - Lobby 2
  gate Lobby 1 - Platform 1
  gate Lobby 2 - Platform 2
  stairs Platform 1 - Platform 2
  journey Platform 1 -> Platform 2
  """

test "with lobbies and gates listed, a transfer by the elevator has its warning" with scenarios {
  with_station("{quay_with_lobbies}\njourney Street -> Platform 2", () => {
    expect run_command("in out")
      == printed(["platform-1-to-platform-2.svg", leaves_gates, "street-to-platform-2.svg"])
  })
}
