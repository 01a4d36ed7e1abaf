// These tests run the real main on a simulated machine. This file has the helpers for that, and the
// tests of reading a station and of mistakes. The others are beside it, by subject:
// main_saving.tests, main_old_files.tests, main_paper.tests and main_round_trips.tests.
import server/scenarios { CommandResult, read_file, run_command, write_file }

pub fn with_station(contents: [u8], scene: fn()) {
  scenarios.run(main, autostart: false, files: [("in", contents)], scene)
}

// Whether this handout or page is in the folder, and has these words.
pub fn file_says(name: Str, words: Str) -> Bool {
  read_file("out/{name}") is some(svg) and svg.contains(words)
}

// A run that succeeds, and prints just these lines.
pub fn printed(lines: [Text]) -> CommandResult {
  CommandResult { stdout: lines.map(line => "{line}\n").join("") }
}

// A run that fails with this message, and prints the names of just what it had `saved`.
pub fn failed(exit_code: u8, message: Str, saved: [Text] = []) -> CommandResult {
  CommandResult { ..printed(saved), exit_code, stderr: "floors: {message}\n" }
}

pub const no_step_free: Str = "  Step-free route: There is no step-free route."
pub const leaves_gates: Str = "  Step-free route: This transfer leaves the fare gates."

pub fn old_file_line(name: Str) -> Text { "Not from this run, so it may be out of date: {name}" }

pub const halt = """
  station Halt
  floor G
    outside Street
  floor B1
    inside Platform
  stairs Street - Platform
  elevator Lift: Street - Platform
  journey Street -> Platform
  """

test "each failure has its exit code, and a mistake saves nothing" with scenarios {
  with_station(halt, () => {
    write_file("bad", "{halt}\njourney Street -> Cafe")
    expect run_command("bad out") == failed(1, "line 9: there's no place called 'Cafe'")
    expect read_file("out/street-to-platform.svg") is none
    expect run_command("x out") == failed(2, "\"x\": no such file or folder")
    expect run_command("in bad").exit_code == 3
  })
}

const quay = """
  station Quay
  floor G
    outside Street
  floor B1
    outside Arcade
  """

test "an elevator with two stops on each side of the gates is refused" with scenarios {
  station = """
    {quay}
    floor B2
      inside Platform 1
    floor B3
      inside Platform 2
    elevator Lift A: Street - Arcade - Platform 1 - Platform 2
    stairs Platform 1 - Platform 2
    journey Platform 1 -> Platform 2
    journey Street -> Platform 2
    """
  with_station(station, () => {
    message = "line 10: an elevator can't have two or more stops on each side of the fare "
      + "gates, so list a lobby and a gate at each landing on one side"
    expect run_command("in out") == failed(1, message)
    expect read_file("out/platform-1-to-platform-2.svg") is none
  })
}

test "an elevator with two stops on each side is refused even if closed and unused" with scenarios {
  station = """
    station Tower
    floor 2F
      inside Platform 1
    floor G
      outside Street
    floor B1
      inside Platform 2
    floor B2
      outside Arcade
    floor B3
      outside Car Park
    stairs Platform 1 - Platform 2
    elevator Lift A: Platform 1 - Street - Platform 2 - Arcade - Car Park
    closed Lift A
    journey Platform 1 -> Platform 2
    """
  with_station(station, () => {
    write_file("out/old.svg", "<svg/>\n")
    run = run_command("in out")
    expect run.exit_code == 1 and run.stdout == ""
    expect run.stderr.starts_with("floors: line 13: ") and run.stderr.contains("lobby")
  })
}

test "an elevator with a stop that's alone on its side is accepted" with scenarios {
  station = """
    {quay}
    floor B2
      inside Platform 1
    floor B3
      inside Platform 2
      inside Platform 3
    elevator Lift A: Arcade - Platform 1 - Platform 2
    elevator Lift B: Street - Arcade - Platform 3
    stairs Platform 1 - Platform 3
    journey Platform 1 -> Platform 2
    journey Street -> Arcade
    journey Platform 1 -> Platform 3
    """
  with_station(station, () => {
    expect run_command("in out") == printed([
      "platform-1-to-platform-2.svg",
      "street-to-arcade.svg",
      "platform-1-to-platform-3.svg",
      leaves_gates,
    ])
  })
}

pub const quay_with_lobbies = """
  {quay}
  floor B2
    outside Lobby 1
    inside Platform 1
  floor B3
    outside Lobby 2
    inside Platform 2
  elevator Lift A: Street - Arcade - Lobby 1 - Lobby 2
  gate Lobby 1 - Platform 1
  gate Lobby 2 - Platform 2
  stairs Platform 1 - Platform 2
  journey Platform 1 -> Platform 2
  """

test "with lobbies and gates listed, a transfer by the elevator has its warning" with scenarios {
  with_station("{quay_with_lobbies}\njourney Street -> Platform 2", () => {
    expect run_command("in out")
      == printed(["platform-1-to-platform-2.svg", leaves_gates, "street-to-platform-2.svg"])
  })
}
