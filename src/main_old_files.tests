// Runs of main on a folder that already has files: which are named as old, and which are spared.
import file_details
import random
import shlex
import server/scenarios { check_concurrent, main_host, read_file, run_command, write_file }
import ./main {
  failed, file_says, halt, no_step_free, old_file_line, printed, quay_with_lobbies, with_station,
}

test "a dropped journey's handout stays, and is named as not from this run" with scenarios {
  with_station("{quay_with_lobbies}\njourney Street -> Platform 2", () => {
    expect run_command("in out").exit_code == 0

    write_file("in", "{quay_with_lobbies}\nclosed Lift A")
    expect run_command("in out") == printed([
      "platform-1-to-platform-2.svg",
      no_step_free,
      old_file_line("street-to-platform-2.svg"),
    ])
    expect file_says("street-to-platform-2.svg", "Take Lift A")
  })
}

const mill_road = """
  station Mill Road
  floor G
    inside Hall
  floor B1
    inside Platform 1
    inside Platform 2
  stairs Hall - Platform 1
  elevator Lift A: Hall - Platform 1
  passage Platform 1 - Platform 2
  """

test "just the other SVG files directly in the folder are named, by code point" with scenarios {
  with_station("{mill_road}\njourney Hall -> Platform 1", () => {
    named = ["Zones.svg", "arcade.SVG", "hall-to-platform-1_2.svg"]
    for name in named { write_file("out/{name}", "old\n") }
    for name in ["hall-to-platform-1.svg", "notes.txt", "map.svg.bak", "kept.svg/a-to-b.svg"] {
      write_file("out/{name}", "old\n")
    }

    expect run_command("in out") == printed(["hall-to-platform-1.svg"] + named.map(old_file_line))
  })
}

test "an old page is named and left, beside three handouts that are spelled alike" with scenarios {
  station = """
    station Triplets
    floor G
    inside Hall
    inside Bay 1
    inside Bay #1
    inside Bay (1)
    passage Hall - Bay 1
    stairs Hall - Bay #1
    passage Hall - Bay (1)
    journey Hall -> Bay 1
    journey Hall -> Bay #1
    journey Hall -> Bay (1)
    """
  with_station(station, () => {
    write_file("out/hall-to-bay-1.main-1.svg", "old\n")
    expect run_command("in out") == printed([
      "hall-to-bay-1.svg",
      "hall-to-bay-1_2.svg",
      no_step_free,
      "hall-to-bay-1_3.svg",
      old_file_line("hall-to-bay-1.main-1.svg"),
    ])
    expect read_file("out/hall-to-bay-1.main-1.svg") == "old\n"
  })
}

// How names in the folder may begin, in order of code point, and how each is to be printed.
const stems: List<(Text, Text)> = [
  ("\n", "\u{fffd}"),
  (" ", " "),
  ("", ""),
  ("Street-To-Platform", "Street-To-Platform"),
  ("Z", "Z"),
  ("a\r\nb", "a\u{fffd}\u{fffd}b"),
  ("a\u{1b}[2K", "a\u{fffd}[2K"),
  ("a10", "a10"),
  ("a9", "a9"),
  ("b\u{b}\u{c}\u{85}\u{2028}\u{2029}", "b\u{fffd}\u{fffd}\u{fffd}\u{fffd}\u{fffd}"),
  ("platform-to-street", "platform-to-street"),
  ("street-to-platform_2", "street-to-platform_2"),
  ("é", "é"),
  ("\u{ff21}", "\u{ff21}"),
  ("\u{1f689}", "\u{1f689}"),
]

const svg_endings: List<Text> = [".svg", ".SVG", ".sVg", ".txt.svg"]
const other_endings: List<Text> = [".txt", "svg", ".svgz", ".svg.bak", ".svg ", ".svg.tmp"]

// Something that staff have left in the folder.
type Item { name: Text, shown: Text, is_svg: Bool, is_folder: Bool }

// The file itself, or one that's in it.
fn Item.file(self) -> Text {
  if @is_folder { "out/{@name}/old.svg" } else { "out/{@name}" }
}

fn Item.has_handouts_name(self, ignores_case: Bool) -> Bool {
  name = if ignores_case { @name.lower_ascii() } else { @name }
  name == "street-to-platform.svg" or name == "platform-to-street.svg"
}

const both_ways = "{halt}\njourney Platform -> Street"

// No folder gets the name of a handout of `both_ways`, since that couldn't be saved.
fn fill_folder(seed: u32, ignores_case: Bool) -> List<Item> {
  main_host().edit_disk(disk => { disk.ignores_case = ignores_case })
  endings = svg_endings + other_endings
  var rng = random.new(seed), items = List<Item>()
  for (stem, shown) in stems {
    ending = endings[rng.below(endings.size)]
    item = Item {
      name: stem + ending,
      shown: shown + ending,
      is_svg: svg_endings.has(ending),
      is_folder: rng.chance(0.2),
    }

    if item.is_folder and item.has_handouts_name(ignores_case) { continue }
    write_file(item.file(), "mine")
    items.push(item)
  }

  items
}

test "every SVG file in the folder is either just saved or named as old, and never both" (
  seed: u32,
  ignores_case: Bool,
) with scenarios {
  set_time_limit(120s)
  with_station(both_ways, () => {
    others = fill_folder(seed, ignores_case).filter(item => {
      item.is_svg and not item.is_folder and not item.has_handouts_name(ignores_case)
    })

    expect run_command("in out") == printed(
      ["street-to-platform.svg", "platform-to-street.svg"]
        + others.map(item => old_file_line(item.shown))
    )
  })
}

test "a handout isn't called old if the disk keeps another spelling of its name" with scenarios {
  with_station(halt.replace("Street", "Caf\u{e9}"), () => {
    main_host().edit_disk(disk => { disk.ignores_case = true })
    write_file("out/Cafe\u{301}-to-platform.SVG", "old")
    expect run_command("in out") == printed(["caf\u{e9}-to-platform.svg"])
  })
}

test "a symbolic link is named as an old file, wherever it leads" with scenarios {
  with_station(halt, () => {
    write_file("out/archive/old.svg", "old")
    main_host().run_function(() => {
      file_details.make_symlink("archive/old.svg", "out/file.svg")
      file_details.make_symlink("archive", "out/folder.svg")
      file_details.make_symlink("street-to-platform.svg", "out/latest.svg")
      file_details.make_symlink("loop.svg", "out/loop.svg")
      file_details.make_symlink("missing", "out/nothing.svg")
    })

    links = ["file.svg", "folder.svg", "latest.svg", "loop.svg", "nothing.svg"]
    expect run_command("in out") == printed(["street-to-platform.svg"] + links.map(old_file_line))
  })
}

test "if the folder can't be listed, the handouts are still saved and named" with scenarios {
  with_station(halt, () => {
    write_file("out/old.svg", "old")
    main_host().run_function(() => file_details.chmod("out", 0o300))
    expect run_command("in out")
      == failed(3, "can't look for old handouts: \"out\": access is denied", saved: [
        "street-to-platform.svg",
      ])

    expect file_says("street-to-platform.svg", "Take Lift down")
  })
}

test "two runs at once name an old handout, and not the one that both save" with scenarios {
  set_time_limit(120s)
  with_station(halt, () => {
    write_file("closed", "{halt}\nclosed Lift")
    write_file("out/old.svg", "old")
    check_concurrent("in out", "closed out")
  })
}

test "a station file whose name ends in .svg is refused, and nothing is saved" with scenarios {
  (name, goal) = each(("out/hall-to-platform-1.svg", "Platform 1"), ("Mill.SVG", "Platform 2"))
  station = "{mill_road}\njourney Hall -> {goal}"
  scenarios.run(main.main, autostart: false, files: [(name, station)], () => {
    message = "the station file's name ends in .svg, as a handout's does, so rename it (see --help)"
    expect run_command("{name} out") == failed(2, message)
    expect read_file(name) == station
    expect read_file("out/hall-to-platform-2.svg") is none
  })
}

test "a run spares the station file, whichever it is, and all that lack a handout's name" (
  seed: u32,
  ignores_case: Bool,
) with scenarios {
  set_time_limit(120s)
  scenarios.run(main.main, autostart: false, scene: () => {
    var items = fill_folder(seed, ignores_case), rng = random.stream(seed, 1)
    station = items.remove(rng.below(items.size))
    write_file(station.file(), both_ways)

    is_refused = station.is_svg or station.is_folder  // The file in a folder is old.svg.
    expect run_command(shlex.join([station.file(), "out"])).exit_code
      == if is_refused { 2 } else { 0 }
    expect read_file(station.file()) == both_ways
    for item in items {
      is_replaced = item.has_handouts_name(ignores_case) and not is_refused
      expect (read_file(item.file()) == "mine") == not is_replaced
    }
  })
}

test "a link with a handout's name doesn't lead a run to change another file" with scenarios {
  is_symbolic = each(true, false)
  with_station(halt, () => {
    write_file("out/halt.station", halt)
    main_host().run_function(() => if is_symbolic {
      file_details.make_symlink("halt.station", "out/street-to-platform.svg")
    } else {
      file_details.make_hard_link("out/halt.station", "out/street-to-platform.svg")
    })

    expect run_command("out/halt.station out").exit_code == if is_symbolic { 3 } else { 0 }
    expect read_file("out/halt.station") == halt
  })
}
