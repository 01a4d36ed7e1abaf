// Runs of main that save handouts: their names, and what's left if a save fails or two runs meet.
import server/scenarios {
  check_all_or_nothing, check_concurrent, read_file, run_command, write_file,
}
import ./main { failed, file_says, halt, halt_with_lift, no_step_free, printed, with_station }

test "closing the elevator and running again replaces the handout, with a warning" with scenarios {
  with_station(halt, () => {
    expect run_command("in out") == printed(["street-to-platform.svg"])
    expect file_says("street-to-platform.svg", "Take the stairs down")
      and file_says("street-to-platform.svg", "Take Lift down")

    write_file("in", "{halt}\nclosed Lift")
    expect run_command("in out") == printed(["street-to-platform.svg", no_step_free])
    expect file_says("street-to-platform.svg", "There is no step-free route.")
      and not file_says("street-to-platform.svg", "Take Lift")
  })
}

test "journeys whose places are spelled alike get a file each" with scenarios {
  with_station(
    "{halt}\ninside Platform!\npassage Platform - Platform!\njourney Street -> Platform!",
    () => {
      expect run_command("in out")
        == printed(["street-to-platform.svg", "street-to-platform_2.svg"])
      expect file_says("street-to-platform.svg", "Street to Platform</title>")
      expect file_says("street-to-platform_2.svg", "Street to Platform!</title>")
    },
  )
}

test "if one handout can't be saved, those saved before it are still listed" with scenarios {
  with_station("{halt}\njourney Platform -> Street", () => {
    write_file("out/platform-to-street.svg/in-the-way", "")
    write_file("out/old.svg", "")  // A run that fails doesn't name this.
    message = "\"out/platform-to-street.svg\": it's a folder"
    expect run_command("in out") == failed(3, message, saved: ["street-to-platform.svg"])
  })
}

test "if a way back can't be saved, the way out is, and the folder in its way is spared"
    with scenarios {
  with_station("{halt_with_lift}\nroundtrip Street -> Platform\n", () => {
    write_file("out/platform-to-street.svg/kept.txt", "mine\n")
    write_file("out/old.svg", "old\n")
    message = "\"out/platform-to-street.svg\": it's a folder"
    expect run_command("in out") == failed(3, message, saved: ["street-to-platform.svg"])
    expect file_says("street-to-platform.svg", "Take Lift A down")
    expect read_file("out/platform-to-street.svg/kept.txt") == "mine\n"
  })
}

test "whatever fails, a handout is never left half written" with scenarios {
  set_time_limit(120s)
  with_station(halt, () => check_all_or_nothing("in out"))
}

test "two runs at once act as if one ran after the other" with scenarios {
  set_time_limit(120s)
  with_station(halt, () => {
    write_file("closed", "{halt}\nclosed Lift")
    check_concurrent("in out", "closed out")
  })
}
