// These tests run the real main on a simulated machine.
import server/scenarios { CommandResult, run_command }

const example: [u8] = embed "../examples/harbour-cross.station"

fn with_station(contents: [u8], scene: fn()) {
  scenarios.run(main, autostart: false, files: [("in", contents)], scene)
}

test "accepts the example" with scenarios {
  with_station(example, () => { expect run_command("in") == CommandResult {} })
}

test "reports a mistake or a missing file" with scenarios {
  with_station("station A\njourney B -> C", () => {
    expect run_command("in")
      == CommandResult { exit_code: 1, stderr: "floors: line 2: there's no place called 'B'\n" }
    expect run_command("x")
      == CommandResult { exit_code: 2, stderr: "floors: \"x\": no such file or folder\n" }
  })
}
