// These tests run the real main on a simulated machine.
import server/scenarios { CommandResult, read_file, run_command, start_command, write_file }
import ./helpers { forecast_of }

// The river is on the left, and the low ground on the right is behind a diagonal embankment.
const village = """
  river 1,1 1,3
  bank 300 4,1 2,3
  path 2,1 5,1 5,3
  house 2,1 250 Ferry house
  house 4,1 450 On the bank
  house 5,2 120 In the hollow
  house 4,3 301 Hermit
  0 90 100 100 60
  0 90 100  50 60
  0 90  40  50 400
  """

const example: Str = embed "../examples/heron-bend.txt"

fn with_tool(scene: fn()) {
  scenarios.run(main, autostart: false, files: [("village.txt", village)], scene)
}

// What `houses` lists for a good survey, without the headings or the padding.
fn houses_of(text: Str) -> List<Text> {
  write_file("s.txt", text)
  result = run_command("houses s.txt")
  expect result.exit_code == 0 and result.stderr == ""
  result.stdout.lines()[2..].map(line => line.words().list().join(" "))
}

test "levels prints when each cell gets wet" with scenarios {
  with_tool(() => {
    expect run_command("levels village.txt") == CommandResult {
      stdout: """
        # The lowest river level, in cm on the gauge, at which water reaches each cell.
        # The whole map is under water from 401 cm.
        1   91  301  301  301
        1  301  301  301  301
        1  301  301  301  401

        """,
    }
  })
}

test "houses lists each house once" with scenarios {
  with_tool(() => {
    expect run_command("houses village.txt") == CommandResult {
      stdout: """
        # Each floor's height, and the lowest river level at which each thing happens, in cm on the gauge.
        No.  House          Floor  Water beneath  Path lost  Floor wet
          1  Ferry house      250             91         91        251
          2  On the bank      450            301        301        451
          3  In the hollow    120            301        301        301
          4  Hermit           301            301    no path        302

        """,
    }
  })
}

const readme: Str = embed "../README.md"

test "the README's first example prints what it shows" with scenarios {
  with_tool(() => {
    write_file("example.txt", example)
    printed = run_command("houses example.txt").stdout
    expect readme.contains("prints:\n\n{printed.lines().map(line => "    {line}\n").join("")}\n")
  })
}

test "the example's rice barn is dry until its bank of 320 cm is topped" with scenarios {
  with_tool(() => {
    write_file("example.txt", example)
    expect run_command("houses example.txt").stdout
      .contains("Rice barn        240            321        294        321")
  })
}

test "maps saves a picture for each level" with scenarios {
  with_tool(() => {
    expect run_command("maps village.txt -20 300 301 300 --out new/maps") == CommandResult {}
    for (level, wet) in [(-20, 0), (300, 4), (301, 14)] {
      svg = read_file("new/maps/depth-{level}.svg") else panic("no map for {level}")
      expect svg.contains("river at {level} cm") and svg.contains("Water covers {wet} of 15 cells.")
    }
  })
}

test "maps replaces an earlier map with the whole of the new one" with scenarios {
  with_tool(() => {
    write_file("depth-301.svg", "an earlier map")
    expect run_command("maps village.txt 301 --out .") == CommandResult {}
    expect read_file("depth-301.svg") == picture.depth_map(forecast_of(village), 301)
  })
}

test "maps never saves over the survey" with scenarios {
  with_tool(() => {
    write_file("depth-301.svg", village)
    result = run_command("maps depth-301.svg 100 301 --out .")
    expect read_file("depth-301.svg") == village and read_file("depth-100.svg") is none
    expect result == CommandResult {
      exit_code: 3,
      stderr: "floodwater: the map for 301 cm would replace the survey\n",
    }
  })
}

test "maps saves no map at all if a later one would replace the survey" with scenarios {
  with_tool(() => {
    write_file("depth-200.svg", "river 1,1\n0 50 150\n")
    result = run_command("maps depth-200.svg 100 200 --out .")
    expect result.exit_code == 3 and result.stdout == "" and result.stderr.contains("replace")
    expect read_file("depth-200.svg") == "river 1,1\n0 50 150\n"
    expect read_file("depth-100.svg") is none
  })
}

test "maps needs levels in whole centimeters, and a folder that it can write" with scenarios {
  with_tool(() => {
    expect run_command("maps village.txt {each("", "2.5", "1000000001")} --out maps").exit_code == 2
    expect run_command("maps village.txt 100 --out village.txt").exit_code == 3
    expect read_file("village.txt") == village
  })
}

test "a mistake in the survey is reported with its line" with scenarios {
  with_tool(() => {
    write_file("bad.txt", "1 2\n3 4.5\n")
    expect run_command("levels bad.txt") == CommandResult {
      exit_code: 1,
      stderr: "floodwater: bad.txt:2: `4.5` isn't a height in whole centimeters\n",
    }

    write_file("bad.txt", "1 2\n")
    expect run_command(
      each("levels bad.txt", "houses bad.txt", "gauge bad.txt", "maps bad.txt 5 --out maps")
    )
      == CommandResult {
        exit_code: 1,
        stderr: "floodwater: bad.txt: there's no river: add a line such as `river 1,5 20,7`\n",
      }
  })
}

test "a floor under an embankment is refused, with no list and no map" with scenarios {
  with_tool(() => {
    write_file("s.txt", "river 1,1\nhouse 3,1 150 Ferry house\nbank 300 3,1\n0 50 100 100\n")
    expect run_command(
      each("levels s.txt", "houses s.txt", "gauge s.txt", "maps s.txt 200 --out .")
    )
      == CommandResult {
        exit_code: 1,
        stderr: "floodwater: s.txt:2: the floor at 150 is under the embankment's crest at 300: "
          + "move the house off the embankment, or measure its floor from the gauge's zero\n",
      }

    expect read_file("depth-200.svg") is none
  })
}

test "a floor may be level with a crest, or lower on either side of it" with scenarios {
  text = """
    river 1,1
    bank 300 3,1
    house 2,1 150 Outside
    house 3,1 300 On the crest
    house 4,1 150 Inside
    0 50 100 100
    """
  with_tool(() => {
    expect houses_of(text) == [
      "1 Outside 150 51 no path 151",
      "2 On the crest 300 301 no path 301",
      "3 Inside 150 301 no path 301",
    ]
  })
}

const bridge = """
  river 1,1 1,2
  boardwalk 500 1,1 2,1
  path 2,1 5,1
  house 2,1 400 Bridge keeper
  house 5,1 400 Hilltop
  0 50 100 200 300
  0 50 100 200 300
  """

test "paths lead to high ground, and to a bridge only if it's named" with scenarios {
  with_tool(() => {
    expect houses_of(bridge) == ["1 Bridge keeper 400 51 101 401", "2 Hilltop 400 301 301 401"]
    expect houses_of("refuge 1,1\n" + bridge)
      == ["1 Bridge keeper 400 51 501 401", "2 Hilltop 400 301 101 401"]
  })
}

test "hills that tie are both refuges, and a deck keeps one open longer" with scenarios {
  text = """
    river 1,2 5,2
    path 1,1 5,1
    boardwalk 450 3,1
    boardwalk 260 5,1
    house 1,1 400 West hill
    house 3,1 460 Platform
    house 5,1 400 East hill
    200 80 50 120 200
    0 0 0 0 0
    """
  with_tool(() => {
    expect houses_of(text)
      == ["1 West hill 400 201 201 401", "2 Platform 460 51 121 461", "3 East hill 400 201 261 401"]
  })
}

test "an empty row in a sheet that's saved with tabs is refused" with scenarios {
  with_tool(() => {
    write_file(
      "s.txt",
      "river 1,1 3,1\nhouse 2,2 150 Weaver\n0\t0\t0\n\t\t\n100\t100\t100\n40\t40\t40\n",
    )

    expect run_command(
      each("levels s.txt", "houses s.txt", "gauge s.txt", "maps s.txt 200 --out .")
    ) == CommandResult { exit_code: 1, stderr: "floodwater: s.txt:4: a height is missing\n" }
    expect read_file("depth-200.svg") is none
  })
}

test "a row that starts with a spreadsheet's error is refused, whatever follows" with scenarios {
  (rows, line) = each(
    ("0\t0\t0\n#N/A\t50\t\n40\t40\t40\n300\t300\t300\n", 4),
    ("0\t0\t0\n\t#N/A\t50\n40\t40\t40\n300\t300\t300\n", 4),
    ("###,0,0\n50,50,50\n40,40,40\n300,300,300\n", 3),
  )
  with_tool(() => {
    write_file("s.txt", "river 1,1 3,1\nhouse 2,3 320 Weaver\n{rows}")
    result = run_command("houses s.txt")
    expect result.exit_code == 1 and result.stdout == ""
    expect result.stderr.starts_with("floodwater: s.txt:{line}: ")
  })
}

test "a # and a space start a comment, whatever else it says" with scenarios {
  text = "#\n# NORTH, MIDDLE, SOUTH\nriver 1,1 3,1\nhouse 2,3 320 Weaver #2\n0\t0\t0\n"
    + "\t# #N/A was measured again\n50\t50\t50\n  # 7 8 9\n40\t40\t40\n300\t300\t300\n# The end\t\t\n"
  with_tool(() => { expect houses_of(text) == ["1 Weaver #2 320 51 no path 321"] })
}

test "tabs above or below a sheet are blank, and so is an empty line in it" with scenarios {
  features = "river 4,1\npath 1,1 4,4\nrefuge 4,4\nhouse 1,1 400 Ridge house\nbank 300 1,1 4,4\n"
  sheet = "\t\t\t\n300\t0\t0\t0\n0\t300\t0\t0\n\n0\t0\t300\t0\n0\t0\t0\t300\n\t\t\t\n"
  with_tool(() => {
    expect houses_of(features + sheet) == ["1 Ridge house 400 301 301 401"]
  })
}

test "a path along a diagonal ridge is lost early, unless that's an embankment" with scenarios {
  ridge = """
    river 3,1
    path 1,1 3,3
    refuge 3,3
    house 1,1 400 Ridge house
    300   0   0
      0 300   0
      0   0 300
    """
  with_tool(() => {
    expect houses_of(ridge) == ["1 Ridge house 400 301 1 401"]
    expect houses_of("bank 300 1,1 3,3\n" + ridge) == ["1 Ridge house 400 301 301 401"]
  })
}

test "a diagonal ditch carries no water, unless it's drawn as a river" with scenarios {
  (ditch, rows) = each(
    ("", "  1  301  301\n301  301  301\n301  301  301\n"),
    ("river 1,1 3,3\n", "  1  301  301\n301   11  301\n301  301   21\n"),
  )
  with_tool(() => {
    write_file("s.txt", "river 1,1\n{ditch}0 300 300\n300 10 300\n300 300 20\n")
    expect run_command("levels s.txt") == CommandResult {
      stdout: "# The lowest river level, in cm on the gauge, at which water reaches each cell.\n"
        + "# The whole map is under water from 301 cm.\n{rows}",
    }
  })
}

test "the river is a source even inside a ring of embankment" with scenarios {
  text = """
    river 1,3 3,3
    bank 300 2,1 5,1 5,5 2,5 2,1
    house 4,2 120 Rice barn
    house 6,3 120 Beyond the ring
    """
  with_tool(() => {
    expect houses_of(text + "\n9 9 9 9 9 9".repeat(5))
      == ["1 Rice barn 120 10 no path 121", "2 Beyond the ring 120 301 no path 301"]
  })
}

test "of two mistakes, a floor under the ground comes before one under a crest" with scenarios {
  with_tool(() => {
    write_file(
      "s.txt",
      "river 1,1\nhouse 2,1 250 Weaver\nbank 300 2,1\npath 2,1 3,1\nrefuge 3,1 90\n0 50 100\n",
    )

    result = run_command("houses s.txt")
    expect result.exit_code == 1 and result.stdout == ""
    expect result.stderr.starts_with("floodwater: s.txt:5: the floor at 90 is under the ground")
  })
}

test "under a crest, a house is reported before a refuge on an earlier line" with scenarios {
  with_tool(() => {
    write_file(
      "s.txt",
      "river 1,1\nrefuge 2,1 250\npath 2,1 3,1\nhouse 3,1 280 Weaver\nbank 300 2,1 3,1\n0 50 100\n",
    )

    result = run_command("houses s.txt")
    expect result.exit_code == 1 and result.stdout == ""
    expect result.stderr.starts_with("floodwater: s.txt:4: the floor at 280 is under the embank")
  })
}

test "a missing file or a wrong command exits with 2" with scenarios {
  with_tool(() => {
    expect run_command("levels x")
      == CommandResult { exit_code: 2, stderr: "floodwater: \"x\": no such file or folder\n" }
    expect run_command("drain village.txt").exit_code == 2
    expect run_command("--help").stdout.contains("usage")
  })
}

test "a reader that goes away ends the tool with 141" with scenarios {
  with_tool(() => {
    process = start_command("levels village.txt")
    process.close_output()
    expect process.wait_for_exit(1m) == 141
  })
}

fn expect_marks(text: Str, expected: [Str]) {
  write_file("s.txt", text)
  stdout = "# What happens at each mark on the gauge.\n" + expected.map(line => "{line}\n").join("")
  expect run_command("gauge s.txt") == CommandResult { stdout }
  expect read_file("gauge.svg") is none

  forecast = forecast_of(text)
  expect run_command("gauge s.txt --out posters/new") == CommandResult { stdout }
  expect read_file("posters/new/gauge.svg") == poster.draw(forecast, marks.find(forecast))
}

test "gauge reads the small plain mark by mark" with scenarios {
  text = """
    # The river is on the left, and there's a hollow behind a diagonal bank.
    title A small plain
    river 1,1 1,4
    bank 300 6,1 3,4
    path 2,1 7,1 7,4
    boardwalk 150 2,1 4,1
    refuge 7,4
    house 2,1 250 Ferry house
    house 7,2 120 Rice barn

    0 90 100 110 120 120  60
    0 90 100 110 100  50  60
    0 90 100 100  40  50 200
    0 80  90  60  40 150 400
    """
  with_tool(() => {
    expect_marks(text, [
      "91 cm: wet cells 8, houses with no dry path 0, wet floors 0",
      "  Water beneath: Ferry house",
      "151 cm: wet cells 11, houses with no dry path 1, wet floors 0",
      "  Path lost: Ferry house, cut at 2,1",
      "251 cm: wet cells 11, houses with no dry path 1, wet floors 1",
      "  Floor wet: Ferry house",
      "301 cm: wet cells 27, houses with no dry path 2, wet floors 2",
      "  Sudden flood: 16 cells, up to 261 cm deep, entering at 5,1 4,2 3,3 and 1 more",
      "  Water beneath: Rice barn",
      "  Path lost: Rice barn, cut at 7,2",
      "  Floor wet: Rice barn",
      "401 cm: wet cells 28, houses with no dry path 2, wet floors 2",
      "  Refuge lost: 7,4",
    ])
  })
}

test "gauge blames both ways out, but no dead end, and names a refuge once" with scenarios {
  text = """
    river 1,3 7,3
    path 1,1 7,1
    path 4,1 4,2
    refuge 7,1
    refuge 1,1
    refuge 7,1
    house 4,1 250 Weaver
    house 3,1 250 Potter
    300 100 200 200 200 100 300
    50 50 50 100 50 50 50
    0 0 0 0 0 0 0
    """
  with_tool(() => {
    expect_marks(text, [
      "101 cm: wet cells 16, houses with no dry path 2, wet floors 0",
      "  Path lost: Weaver, cut at 2,1 6,1",
      "  Path lost: Potter, cut at 2,1 6,1",
      "201 cm: wet cells 19, houses with no dry path 2, wet floors 0",
      "  Water beneath: Weaver",
      "  Water beneath: Potter",
      "251 cm: wet cells 19, houses with no dry path 2, wet floors 2",
      "  Floor wet: Weaver",
      "  Floor wet: Potter",
      "301 cm: wet cells 21, houses with no dry path 2, wet floors 2",
      "  Refuge lost: 1,1 7,1",
    ])
  })
}

test "gauge doesn't blame a dip in a loop that the family can walk around" with scenarios {
  text = """
    river 1,1 6,1
    river 1,5 6,5
    path 1,2 3,2 3,4 1,4 1,2
    path 3,4 6,4
    refuge 6,4
    house 1,3 260 Midwife
    house 5,4 260 Eel fisher
    0 0 0 0 0 0
    200 100 200 20 20 20
    200 200 200 20 20 20
    200 200 200 100 100 300
    0 0 0 0 0 0
    """
  with_tool(() => {
    expect_marks(text, [
      "101 cm: wet cells 21, houses with no dry path 2, wet floors 0",
      "  Water beneath: Eel fisher",
      "  Path lost: Midwife, cut at 4,4",
      "  Path lost: Eel fisher, cut at 5,4",
      "201 cm: wet cells 29, houses with no dry path 2, wet floors 0",
      "  Water beneath: Midwife",
      "261 cm: wet cells 29, houses with no dry path 2, wet floors 2",
      "  Floor wet: Midwife",
      "  Floor wet: Eel fisher",
      "301 cm: wet cells 30, houses with no dry path 2, wet floors 2",
      "  Refuge lost: 6,4",
    ])
  })
}

test "gauge reports each stretch that's suddenly more than 50 cm deep" with scenarios {
  text = """
    river 3,1
    river 7,1
    river 10,1
    51 100 0 100 50 500 100 -20 500 0 80 10 80 40
    """
  with_tool(() => {
    expect_marks(text, [
      "81 cm: wet cells 6, houses with no dry path 0, wet floors 0",
      "  Sudden flood: 4 cells, up to 71 cm deep, entering at 11,1",
      "101 cm: wet cells 12, houses with no dry path 0, wet floors 0",
      "  Sudden flood: 2 cells, up to 51 cm deep, entering at 4,1",
      "  Sudden flood: 2 cells, up to 121 cm deep, entering at 7,1",
    ])
  })
}

test "gauge names houses with no path, and loses guessed refuges one by one" with scenarios {
  text = """
    river 1,2 5,2
    path 1,1 5,1
    boardwalk 450 3,1
    boardwalk 260 5,1
    house 5,1 400 East hill
    house 3,1 460 Platform
    house 2,2 120 Fish trap
    house 1,1 400 West hill
    200 80 50 120 200
    -30 -30 -30 -30 -30
    """
  with_tool(() => {
    expect_marks(text, [
      "No path: Fish trap",
      "-29 cm: wet cells 5, houses with no dry path 1, wet floors 0",
      "  Water beneath: Fish trap",
      "51 cm: wet cells 6, houses with no dry path 1, wet floors 0",
      "  Water beneath: Platform",
      "121 cm: wet cells 8, houses with no dry path 2, wet floors 1",
      "  Path lost: Platform, cut at 4,1",
      "  Floor wet: Fish trap",
      "201 cm: wet cells 10, houses with no dry path 3, wet floors 1",
      "  Refuge lost: 1,1",
      "  Water beneath: East hill",
      "  Water beneath: West hill",
      "  Path lost: West hill, cut at 1,1",
      "261 cm: wet cells 10, houses with no dry path 4, wet floors 1",
      "  Refuge lost: 5,1",
      "  Path lost: East hill, cut at 5,1",
      "401 cm: wet cells 10, houses with no dry path 4, wet floors 3",
      "  Floor wet: East hill",
      "  Floor wet: West hill",
      "461 cm: wet cells 10, houses with no dry path 4, wet floors 4",
      "  Floor wet: Platform",
    ])
  })
}

test "gauge cuts a path at its refuge, if that's what goes under" with scenarios {
  text = """
    river 1,1
    bank 300 2,1
    boardwalk 350 3,1 4,1
    boardwalk 120 5,1
    refuge 5,1
    house 3,1 360 Duck keeper
    0 50 40 40 60
    """
  with_tool(() => {
    expect_marks(text, [
      "301 cm: wet cells 5, houses with no dry path 1, wet floors 0",
      "  Sudden flood: 4 cells, up to 261 cm deep, entering at 2,1",
      "  Refuge lost: 5,1",
      "  Water beneath: Duck keeper",
      "  Path lost: Duck keeper, cut at 5,1",
      "361 cm: wet cells 5, houses with no dry path 1, wet floors 1",
      "  Floor wet: Duck keeper",
    ])
  })
}

test "a crest or a deck that's under the ground raises nothing" with scenarios {
  text = """
    river 1,1
    bank 150 2,1
    boardwalk 120 2,1 4,1
    refuge 4,1
    house 3,1 260 Potter
    0 200 180 400
    """
  with_tool(() => {
    expect_marks(text, [
      "201 cm: wet cells 3, houses with no dry path 1, wet floors 0",
      "  Water beneath: Potter",
      "  Path lost: Potter, cut at 3,1",
      "261 cm: wet cells 3, houses with no dry path 1, wet floors 1",
      "  Floor wet: Potter",
      "401 cm: wet cells 4, houses with no dry path 1, wet floors 1",
      "  Refuge lost: 4,1",
    ])
  })
}

test "gauge names three of the refuges that it guessed from a spreadsheet's file" with scenarios {
  text = "\u{feff}-30,-30,-30,-30,-30,-30,-30\r\n120,40,120,40,120,40,120\r\n"
    + "river 1,1\r\npath 1,2 7,2\r\nhouse 4,2 120 Net mender\r\n"
  with_tool(() => {
    expect_marks(text, [
      "41 cm: wet cells 10, houses with no dry path 1, wet floors 0",
      "  Water beneath: Net mender",
      "  Path lost: Net mender, cut at 4,2",
      "121 cm: wet cells 14, houses with no dry path 1, wet floors 1",
      "  Refuge lost: 1,2 3,2 5,2 and 1 more",
      "  Floor wet: Net mender",
    ])
  })
}

test "gauge prints just its heading if nothing happens" with scenarios {
  text = """
    river 1,1
    0 10 20
    """
  with_tool(() => { expect_marks(text, []) })
}

test "gauge replaces an earlier poster" with scenarios {
  with_tool(() => {
    forecast = forecast_of(village)
    write_file("gauge.svg", "an earlier poster")
    expect run_command("gauge village.txt -o .").exit_code == 0
    expect read_file("gauge.svg") == poster.draw(forecast, marks.find(forecast))
  })
}

test "gauge never saves over the survey, and needs a folder that it can write" with scenarios {
  with_tool(() => {
    write_file("gauge.svg", village)
    expect run_command("gauge gauge.svg --out .")
      == CommandResult { exit_code: 3, stderr: "floodwater: the poster would replace the survey\n" }

    result = run_command("gauge gauge.svg --out gauge.svg")
    expect result.exit_code == 3 and result.stdout == ""
    expect read_file("gauge.svg") == village
  })
}

test "only the way to the steps of a refuge on stilts has to be dry" with scenarios {
  text = """
    river 1,1
    path 2,1 5,1
    refuge 2,1 400
    house 2,1 400 Caretaker
    house 4,1 300 Weaver
    house 5,1 520 Potter
    0 50 150 200 220
    """
  with_tool(() => {
    expect houses_of(text)
      == ["1 Caretaker 400 51 401 401", "2 Weaver 300 201 151 301", "3 Potter 520 221 151 521"]
  })
}

test "a refuge on stilts is lost a centimeter above its floor" with scenarios {
  text = """
    river 1,1
    path 2,1 4,1
    boardwalk 450 3,1 4,1
    refuge 2,1 400
    house 4,1 500 Weaver
    0 50 150 200
    """
  with_tool(() => {
    expect_marks(text, [
      "201 cm: wet cells 4, houses with no dry path 0, wet floors 0",
      "  Water beneath: Weaver",
      "401 cm: wet cells 4, houses with no dry path 1, wet floors 0",
      "  Refuge lost: 2,1",
      "  Path lost: Weaver, cut at 2,1",
      "501 cm: wet cells 4, houses with no dry path 1, wet floors 1",
      "  Floor wet: Weaver",
    ])
  })
}

test "a refuge on stilts outlasts one on higher ground" with scenarios {
  text = """
    river 1,2 5,2
    path 1,1 5,1
    refuge 1,1 260
    refuge 5,1
    house 2,1 350 Midwife
    house 4,1 350 Eel fisher
    40 300 100 240 180
    0 0 0 0 0
    """
  with_tool(() => {
    expect_marks(text, [
      "181 cm: wet cells 8, houses with no dry path 1, wet floors 0",
      "  Refuge lost: 5,1",
      "  Path lost: Eel fisher, cut at 5,1",
      "241 cm: wet cells 9, houses with no dry path 1, wet floors 0",
      "  Water beneath: Eel fisher",
      "261 cm: wet cells 9, houses with no dry path 2, wet floors 0",
      "  Refuge lost: 1,1",
      "  Path lost: Midwife, cut at 1,1",
      "301 cm: wet cells 10, houses with no dry path 2, wet floors 0",
      "  Water beneath: Midwife",
      "351 cm: wet cells 10, houses with no dry path 2, wet floors 2",
      "  Floor wet: Midwife",
      "  Floor wet: Eel fisher",
    ])
  })
}

test "the highest of a refuge's floors counts" with scenarios {
  text = """
    river 1,1
    path 2,1 3,1
    refuge 2,1 120
    refuge 2,1 250
    refuge 2,1 180
    refuge 2,1
    house 3,1 320 Potter
    0 50 300
    """
  with_tool(() => {
    expect_marks(text, [
      "251 cm: wet cells 2, houses with no dry path 1, wet floors 0",
      "  Refuge lost: 2,1",
      "  Path lost: Potter, cut at 2,1",
      "301 cm: wet cells 3, houses with no dry path 1, wet floors 0",
      "  Water beneath: Potter",
      "321 cm: wet cells 3, houses with no dry path 1, wet floors 1",
      "  Floor wet: Potter",
    ])
  })
}

test "a refuge is kept open by the higher of its floor and a deck" with scenarios {
  text = """
    river 1,2 3,2
    boardwalk 200 1,1
    boardwalk 100 3,1
    refuge 1,1 150
    refuge 3,1 200
    house 1,1 150 West
    house 3,1 200 East
    10 20 30
    0 0 0
    """
  with_tool(() => {
    expect_marks(text, [
      "11 cm: wet cells 4, houses with no dry path 0, wet floors 0",
      "  Water beneath: West",
      "31 cm: wet cells 6, houses with no dry path 0, wet floors 0",
      "  Water beneath: East",
      "151 cm: wet cells 6, houses with no dry path 0, wet floors 1",
      "  Floor wet: West",
      "201 cm: wet cells 6, houses with no dry path 2, wet floors 2",
      "  Refuge lost: 1,1 3,1",
      "  Path lost: West, cut at 1,1",
      "  Path lost: East, cut at 3,1",
      "  Floor wet: East",
    ])
  })
}

test "a refuge's floor may be below zero, or level with the ground" with scenarios {
  text = """
    refuge 2,1 -10
    refuge 4,1 70
    river 1,1
    path 2,1
    path 4,1
    house 3,1 90 Heron watcher
    -80 -40 20 70
    """
  with_tool(() => {
    expect_marks(text, [
      "No path: Heron watcher",
      "-9 cm: wet cells 2, houses with no dry path 1, wet floors 0",
      "  Refuge lost: 2,1",
      "21 cm: wet cells 3, houses with no dry path 1, wet floors 0",
      "  Water beneath: Heron watcher",
      "71 cm: wet cells 4, houses with no dry path 1, wet floors 0",
      "  Refuge lost: 4,1",
      "91 cm: wet cells 4, houses with no dry path 1, wet floors 1",
      "  Floor wet: Heron watcher",
    ])
  })
}

test "a mistake in a refuge on stilts is reported with its line" with scenarios {
  with_tool(() => {
    write_file("s.txt", "river 1,1\npath 2,1 3,1\nrefuge 2,1 400.5\n0 50 150\n")
    expect run_command("houses s.txt") == CommandResult {
      exit_code: 1,
      stderr: "floodwater: s.txt:3: `400.5` isn't a height in whole centimeters\n",
    }

    write_file("s.txt", "river 1,1\npath 2,1\nhouse 2,1 300 Weaver\nrefuge 3,1 400\n0 50 150\n")
    expect run_command("houses s.txt") == CommandResult {
      exit_code: 1,
      stderr: "floodwater: s.txt:4: no path or boardwalk goes through 3,1, so nobody could get there\n",
    }
  })
}
