// These tests run the real main on a simulated machine.
import server/scenarios {
  CommandResult, check_all_or_nothing, check_concurrent, read_file, run_command, write_file,
}

const halt = """
  station Halt
  floor G
    outside Street
  floor B1
    inside Platform
  stairs Street - Platform
  elevator Lift: Street - Platform
  journey Street -> Platform
  """

fn with_station(contents: [u8], scene: fn()) {
  scenarios.run(main, autostart: false, files: [("in", contents)], scene)
}

fn handout_says(words: Str) -> Bool {
  read_file("out/street-to-platform.svg") is some(svg) and svg.contains(words)
}

test "closing the elevator and running again replaces the handout, with a warning" with scenarios {
  with_station(halt, () => {
    expect run_command("in out") == CommandResult { stdout: "street-to-platform.svg\n" }
    expect handout_says("Take the stairs down") and handout_says("Take Lift down")

    write_file("in", "{halt}\nclosed Lift")
    stdout = "street-to-platform.svg\n  Step-free route: There is no step-free route.\n"
    expect run_command("in out") == CommandResult { stdout }
    expect handout_says("There is no step-free route.") and not handout_says("Take Lift")
  })
}

test "journeys whose places are spelled alike get a file each" with scenarios {
  with_station(
    "{halt}\ninside Platform!\npassage Platform - Platform!\njourney Street -> Platform!",
    () => {
      expect run_command("in out").stdout == "street-to-platform.svg\nstreet-to-platform_2.svg\n"
      expect handout_says("Street to Platform</title>")
      expect read_file("out/street-to-platform_2.svg") is some(svg)
        and svg.contains("Street to Platform!</title>")
    },
  )
}

test "each failure has its exit code, and a mistake saves nothing" with scenarios {
  with_station(halt, () => {
    write_file("bad", "{halt}\njourney Street -> Cafe")
    expect run_command("bad out")
      == CommandResult { exit_code: 1, stderr: "floors: line 9: there's no place called 'Cafe'\n" }
    expect read_file("out/street-to-platform.svg") is none
    expect run_command("x out")
      == CommandResult { exit_code: 2, stderr: "floors: \"x\": no such file or folder\n" }
    expect run_command("in bad").exit_code == 3
  })
}

test "if one handout can't be saved, those saved before it are still listed" with scenarios {
  with_station("{halt}\njourney Platform -> Street", () => {
    write_file("out/platform-to-street.svg/in-the-way", "")
    expect run_command("in out") == CommandResult {
      exit_code: 3,
      stdout: "street-to-platform.svg\n",
      stderr: "floors: \"out/platform-to-street.svg\": it's a folder\n",
    }
  })
}

test "whatever fails, a handout is never left half written" with scenarios {
  set_time_limit(120s)
  with_station(halt, () => check_all_or_nothing("in out"))
}

test "two runs at once act as if one ran after the other" with scenarios {
  set_time_limit(120s)
  with_station(halt, () => {
    write_file("closed", "{halt}\nclosed Lift")
    check_concurrent("in out", "closed out")
  })
}
