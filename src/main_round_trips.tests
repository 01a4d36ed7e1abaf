// Runs of main on roundtrip lines: which way a passenger comes back, and where that is listed.
import server/scenarios { read_file, run_command, write_file }
import ./main {
  failed, file_says, leaves_gates, no_step_free, old_file_line, printed, steps_in, with_station,
}
import ./picture

const two_flights = """
  station Mill Road
  floor G
    outside Street
  floor B1
    outside East Landing
    outside West Landing
    outside Hall
  stairs East Stairs: Street - East Landing
  passage East Landing - Hall
  passage West Landing - Hall
  stairs West Stairs: Street - West Landing
  """

test "a round trip comes back by the stairs that it went by" with scenarios {
  with_station("{two_flights}\nroundtrip Street -> Hall", () => {
    expect run_command("in out")
      == printed(["street-to-hall.svg", no_step_free, "hall-to-street.svg", no_step_free])
    for words in [
      "Mill Road: Hall to Street</title>",
      "Go to East Landing.",
      "Take East Stairs up to Street (G).",
    ] {
      expect file_says("hall-to-street.svg", words)
    }

    // Two journey lines give the same way out, and come back by the other stairs.
    write_file("journeys", "{two_flights}\njourney Street -> Hall\njourney Hall -> Street")
    expect run_command("journeys planned").exit_code == 0
    expect read_file("planned/street-to-hall.svg") == read_file("out/street-to-hall.svg")
    expect read_file("planned/hall-to-street.svg")?.contains("Take West Stairs up") == true
  })
}

test "a mistake in a roundtrip line is reported, and nothing is saved" with scenarios {
  (lines, message) = each(
    ("journey Street -> Hall\nroundtrip Hall -> Hall", "'Hall' is named twice"),
    (
      "roundtrip Street -> Hall\nroundtrip Street -> Car Park",
      "there's no place called 'Car Park'",
    ),
  )
  with_station("{two_flights}\n{lines}", () => {
    expect run_command("in out") == failed(1, "line 13: {message}")
    expect read_file("out/street-to-hall.svg") is none
  })
}

const linked_platforms = """
  station Quay
  floor G
    outside Street
  floor B1
    outside Lobby 1
    inside Platform 1
  floor B2
    outside Lobby 2
    inside Platform 2
  elevator Lift A: Street - Lobby 1 - Lobby 2
  gate Lobby 1 - Platform 1
  gate Lobby 2 - Platform 2
  stairs Link Stairs: Platform 1 - Platform 2
  """

test "a way back is listed at the line that first asks for it, with its warning" with scenarios {
  station = """
    {linked_platforms}
    journey Street -> Platform 1
    roundtrip Platform 1 -> Platform 2
    journey Street -> Platform 2
    roundtrip Street -> Platform 1
    """
  with_station(station, () => {
    expect run_command("in out") == printed([
      "street-to-platform-1.svg",
      "platform-1-to-platform-2.svg",
      leaves_gates,
      "platform-2-to-platform-1.svg",
      leaves_gates,
      "street-to-platform-2.svg",
      "platform-1-to-street.svg",
    ])
  })
}

test "a round trip with no route still gets both handouts" with scenarios {
  trips = "roundtrip Street -> Platform 2\nroundtrip Platform 2 -> Platform 1"
  with_station("{linked_platforms}\nclosed Lift A\n{trips}", () => {
    expect run_command("in out") == printed([
      "street-to-platform-2.svg",
      "  Main route: There is no open route.",
      no_step_free,
      "platform-2-to-street.svg",
      "  Main route: There is no open route.",
      no_step_free,
      "platform-2-to-platform-1.svg",
      no_step_free,
      "platform-1-to-platform-2.svg",
      no_step_free,
    ])
  })
}

const deep_lane = """
  station Deep Lane
  floor G
    inside Hall
    inside Gallery
    inside Bridge
  floor B1
    inside Upper Landing
  floor B2
    inside Lower Landing
  floor B3
    inside Tunnel
    inside Platform 1
  stairs Hall - Upper Landing
  stairs Upper Landing - Lower Landing
  stairs Lower Landing - Platform 1
  passage Tunnel - Platform 1
  stairs Long Stairs: Bridge - Tunnel
  passage Gallery - Bridge
  passage Hall - Gallery
  """

// The floors on a main route's page, and then its directions.
fn page_outline(name: Str) -> List<Text> {
  body = picture.open(read_file("out/{name}") else "").only("sheet").only("main")
  parts = body.only("map").parts(["heading"]) + body.only("foot").parts(["direction"])
  parts.map(part => part.words())
}

test "a way back is split into pages from its own start" with scenarios {
  with_station("{deep_lane}\nroundtrip Hall -> Platform 1", () => {
    expect run_command("--paper a4 in out") == printed([
      "hall-to-platform-1.main-1.svg",
      "hall-to-platform-1.main-2.svg",
      "hall-to-platform-1.step-free-1.svg",
      no_step_free,
      "platform-1-to-hall.main-1.svg",
      "platform-1-to-hall.main-2.svg",
      "platform-1-to-hall.step-free-1.svg",
      no_step_free,
    ])
    expect page_outline("platform-1-to-hall.main-1.svg") == [
      "B1",
      "B2",
      "B3",
      "Start at Platform 1.",
      "1 Take the stairs up to Lower Landing (B2).",
      "2 Take the stairs up to Upper Landing (B1).",
    ]
    expect page_outline("platform-1-to-hall.main-2.svg")
      == ["G", "B1", "Continue from Upper Landing.", "3 Take the stairs up to Hall (G)."]
  })
}

test "an earlier journey line keeps its own route from a later way back" with scenarios {
  with_station("{deep_lane}\nroundtrip Hall -> Platform 1", () => {
    expect run_command("--paper a4 in out").exit_code == 0

    trips = "roundtrip Hall -> Platform 1\nroundtrip Platform 1 -> Hall"
    write_file("in", "{deep_lane}\njourney Platform 1 -> Hall\n{trips}")
    expect run_command("--paper a4 in out") == printed([
      "platform-1-to-hall.main-1.svg",
      "platform-1-to-hall.step-free-1.svg",
      no_step_free,
      "hall-to-platform-1.main-1.svg",
      "hall-to-platform-1.main-2.svg",
      "hall-to-platform-1.step-free-1.svg",
      no_step_free,
      old_file_line("platform-1-to-hall.main-2.svg"),
    ])
  })
}

test "an earlier way back keeps its route from a later journey line" with scenarios {
  with_station("{deep_lane}\nroundtrip platform 1 - HALL\njourney Hall -> Platform 1", () => {
    expect run_command("--paper letter in out") == printed([
      "platform-1-to-hall.main-1.svg",
      "platform-1-to-hall.step-free-1.svg",
      no_step_free,
      "hall-to-platform-1.main-1.svg",
      "hall-to-platform-1.step-free-1.svg",
      no_step_free,
    ])
    expect file_says("hall-to-platform-1.main-1.svg", "Take Long Stairs down")
  })
}

const enters_gates: Str = "This route passes inside the fare gates."

test "a way back that has no route still gets its pages, each with its warning" with scenarios {
  station = """
    station Down Only
    floor G
    outside North Street
    inside Hall
    floor B1
    outside South Street
    passage North Street - Hall
    escalator Hall -> South Street
    roundtrip North Street -> South Street
    """
  with_station(station, () => {
    expect run_command("--paper letter in out") == printed([
      "north-street-to-south-street.main-1.svg",
      "  Main route: {enters_gates}",
      "north-street-to-south-street.step-free-1.svg",
      no_step_free,
      "south-street-to-north-street.main-1.svg",
      "  Main route: There is no open route.",
      "south-street-to-north-street.step-free-1.svg",
      no_step_free,
    ])
  })
}

test "a way back keeps out of the paid area if it can, and else retraces" with scenarios {
  station = """
    station Mill Road
    floor G: Street
    outside North Street
    inside Hall
    floor B1: Subway
    outside South Street
    inside Lower Hall
    gate South Street - Lower Hall
    stairs Lower Hall - Hall
    elevator Lift: Hall - Lower Hall
    gate Hall - North Street
    escalator Down Escalator: North Street -> South Street
    roundtrip South Street -> North Street
    """
  with_station(station, () => {
    expect run_command("in out") == printed([
      "south-street-to-north-street.svg",
      "  Main route: {enters_gates}",
      "  Step-free route: {enters_gates}",
      "north-street-to-south-street.svg",
      "  Step-free route: {enters_gates}",
    ])
    expect steps_in("north-street-to-south-street.svg", "main")
      == ["Take Down Escalator down to South Street (B1)."]
    expect steps_in("north-street-to-south-street.svg", "step_free") == [
      "Go in through the fare gates to Hall.",
      "Take Lift down to Lower Hall (B1).",
      "Go out through the fare gates to South Street.",
    ]
  })
}

test "a way back takes a one-way link that spares it a fare" with scenarios {
  station = """
    station Gaps
    floor G
    outside North
    outside South
    inside Paid
    inside Platform
    gate North - Paid
    gate Paid - South
    gate South - Platform
    passage Lane: South -> North
    gate Exit Only: Platform -> North
    roundtrip North -> Platform
    roundtrip North -> South
    """
  with_station(station, () => {
    expect run_command("in out") == printed([
      "north-to-platform.svg",
      "  Main route: This route passes the fare gates more than once.",
      "  Step-free route: This route passes the fare gates more than once.",
      "platform-to-north.svg",
      "north-to-south.svg",
      "  Main route: {enters_gates}",
      "  Step-free route: {enters_gates}",
      "south-to-north.svg",
    ])
    for class in ["main", "step_free"] {
      expect steps_in("platform-to-north.svg", class) == ["Go out through Exit Only to North."]
      expect steps_in("south-to-north.svg", class) == ["Follow Lane to North."]
    }
  })
}
