// These tests run the real main on a simulated machine.
import server/scenarios { CommandResult, read_file, read_file_bytes, run_command, write_file }
import ./cases

// From the front, at 10 by 10, each pixel is a millimetre wide. The pin is 0.25 mm too long.
const pinned = """
  part plate brass
    add block -4.5,0,-4.5 4.5,3,4.5
    subtract block -1,2,-1 1,4,1
  part pin steel
    add block -1,1.75,-1 1,6,1
  """

const ball = "part ball steel\n  add sphere 0,0,0 diameter 8\n"

fn with_tool(scene: fn()) { scenarios.run(main, autostart: false, scene) }

const no_overlaps = CommandResult { stdout: "no overlaps on any line of sight\n" }
const tiny = "--width 8 --height 8"
const from_the_front = "--azimuth -90 --elevation 0"

fn run_on(text: Str, options: Str) -> CommandResult {
  write_file("scene", text)
  run_command("scene -o a.png {options}")
}

fn refusal(message: Str) -> CommandResult {
  CommandResult { exit_code: 2, stderr: "cutaway: scene:{message}\n" }
}

fn water_report(exit_code: Int, lines: [Str]) -> CommandResult {
  CommandResult {
    exit_code,
    stdout: no_overlaps.stdout + lines.map(line => "water {line}\n").join(""),
  }
}

test "the example valve has no overlaps" with scenarios {
  with_tool(() => {
    expect run_on(cases.valve(), "--width 64 --height 48") == no_overlaps
  })
}

test "a hidden overlap is reported" with scenarios {
  line = "overlap: plate and pin, behind 4 pixels; "
    + "longest 0.2500 mm, at pixel 4,4, around -0.497,1.875,0.503\n"
  with_tool(() => {
    expect run_on(pinned, "--width 10 --height 10 {from_the_front}")
      == CommandResult { exit_code: 1, stdout: line }
    expect read_file_bytes("a.png") is some(file) and file[1..4] == "PNG".bytes
  })
}

test "each pair that overlaps has a line, in the order of the parts" with scenarios {
  with_tool(() => {
    balls = [("c", 9), ("b", 0), ("a", 6), ("d", 3)]
    chain = balls.map(((name, x)) => "part {name} brass\nadd sphere {x},0,0 diameter 5\n")
    done = run_on(chain.join(""), "--width 40 --height 40")
    expect done.exit_code == 1
    expect done.stdout.lines().map(line => line.cut(',').0)
      == ["overlap: c and a", "overlap: b and d", "overlap: a and d"]
  })
}

test "a wrong scene or option" with scenarios {
  with_tool(() => {
    expect run_on("part a brass\nadd cone\n", "")
      == refusal("2: expected block, cylinder or sphere")
    expect run_command("x -o a.png")
      == CommandResult { exit_code: 2, stderr: "cutaway: \"x\": no such file or folder\n" }
    for option in ["--width 0", "--height 8193", "--elevation 91", "--azimuth nan"] {
      expect run_on(pinned, "{option}").exit_code == 2
    }
  })
}

test "a wrong hatch line is refused by its number" with scenarios {
  body = "wedge z through 0,0,0 from -90 to 0\npart body brass\n  add block -10,-10,0 10,10,8\n"
  mistakes: List<(Text, Text)> = [
    (
      "{body}hatch brass dotted\n",
      "4: the weave must be rising, falling, crossed, steep, shallow or grid",
    ),
    (
      "hatch iron rising\n{body}",
      "1: the material must be brass, bronze, copper, steel, rubber or ptfe",
    ),
    ("hatch brass steep\n{body}hatch brass steep\n", "5: this material already has a hatch line"),
    ("hatch steel steep\n{body}\nhatch brass\n", "6: expected: hatch MATERIAL WEAVE"),
  ]
  with_tool(() => {
    for (text, message) in mistakes { expect run_on(text, "") == refusal(message) }
  })
}

test "the picture never replaces the scene, and one that isn't saved is an error" with scenarios {
  with_tool(() => {
    write_file("own", ball)
    expect run_command("own -o ./own")
      == CommandResult { exit_code: 2, stderr: "cutaway: the picture would replace the scene\n" }
    expect read_file("own") == ball

    lost = run_command("own -o nowhere/lost.png {tiny}")
    expect lost.exit_code == 3 and lost.stdout == ""
    expect lost.stderr.starts_with("cutaway: the picture wasn't saved")
  })
}

test "the first mistake is reported, unless the file isn't text" with scenarios {
  with_tool(() => {
    expect run_on("drill\npart a\n", "")
      == refusal("1: expected part, add, subtract, wedge, stopper, water or hatch")
    write_file("binary", concat(["drill\n", [0xff]]))
    expect run_command("binary -o a.png")
      == CommandResult { exit_code: 2, stderr: "cutaway: \"binary\": it isn't UTF-8 text\n" }
  })
}

test "a pin that's too long is reported in a plate that's domed from a 2 m sphere" with scenarios {
  set_time_limit(120s)
  with_tool(() => {
    expect run_on(cases.dome("3"), from_the_front) == no_overlaps
    done = run_on(cases.dome("2.75"), from_the_front)
    expect done.exit_code == 1 and done.stdout.starts_with("overlap: plate and pin, ")
  })
}

test "shortening a bar a little, or to a stub and a shim, leaves the report as it was"
    with scenarios {
  line = "overlap: ball and seat, behind 362 pixels; "
    + "longest 10.8006 mm, at pixel 29,47, around 10.835,2.434,1.390\n"
  with_tool(() => {
    for text in [cases.bar("95", "101"), cases.bar("20", "99.999")] {
      expect run_on(text, "{from_the_front} --width 200 --height 100")
        == CommandResult { exit_code: 1, stdout: line }
    }
  })
}

test "the workshop's other scenes have no overlaps" with scenarios {
  set_time_limit(120s)
  with_tool(() => {
    for text in [cases.tubes(), cases.plugs()] {
      expect run_on(text, from_the_front) == no_overlaps
    }

    for text in [cases.cap, cases.gone] { expect run_on(text, "") == no_overlaps }
  })
}

test "a point in metal or a stopper is refused, even if it's cut away" with scenarios {
  blocks = """
    stopper block -5,0,0 1,9,9
    part a brass
      add block 0,0,0 4,9,9
    part b steel
      add block 4,0,0 9,9,9
    """
  with_tool(() => {
    expect run_on(cases.buried, "")
      == refusal("5: the point 7.000,-7.000,10.000 is in the part housing")
    for (point, problem) in [
      ("-0.010,5.000,5.000", "in a stopper"),
      ("0.500,5.000,5.000", "in the part a"),
      ("4.001,5.000,5.000", "in the part b"),
      ("9.100,5.000,5.000", "within 0.125 mm of the part b"),
    ] {
      expect run_on("water w from {point}\n{blocks}", "")
        == refusal("1: the point {point} is {problem}")
    }

    expect read_file_bytes("a.png") is none
    expect run_on("water w from 9.125,5,5 to -5.125,5,5\n{blocks}", "--width 4 --height 4").stderr
      == ""
  })
}

test "the workshop's bench tests, with any wedge, view or size of picture" with scenarios {
  set_time_limit(120s)
  tests: List<(Text, CommandResult)> = [
    (cases.open_valve(), water_report(0, ["supply: holds 3.8 ml, no leak found"])),
    (cases.tapping(), water_report(1, ["supply: leaks"])),
    (
      cases.blind_valve(),
      water_report(1, [
        "supply: holds 1.1 ml, no leak found",
        "supply: doesn't reach 0.000,-38.000,24.000",
      ]),
    ),
    (
      cases.shut_valve(),
      water_report(0, ["supply: holds 1.5 ml, no leak found", "wand: holds 2.3 ml, no leak found"]),
    ),
    (
      cases.jet,
      water_report(1, [
        "steam: holds 1.5 ml, no leak found",
        "brew: holds 1.5 ml, no leak found",
        "brew: mixes with steam",
      ]),
    ),
    (
      cases.foil,
      water_report(1, [
        "boiler: holds 0.5 ml, no leak found",
        "boiler: doesn't reach 1.000,-1.000,25.000",
        "boiler: doesn't reach 0.000,0.000,17.900",
      ]),
    ),
  ]
  with_tool(() => {
    for (text, expected) in tests {
      expect run_on(text, "") == expected
      expect run_on(text, "{from_the_front} {tiny}") == expected
      expect run_on(text.replace("wedge z", "# z"), "--elevation 90 --width 1 --height 30")
        == expected
    }
  })
}

test "a stopper isn't framed, and overlaps nothing" with scenarios {
  stdout = "overlap: body and ball, behind 3,401 pixels; "
    + "longest 1.3617 mm, at pixel 151,140, around -4.386,-2.512,11.048\n"
    + "water supply: holds 0.5 ml, no leak found\n"
  with_tool(() => {
    expect run_on(cases.pressed, "--azimuth -60 --elevation 20 --width 400 --height 300")
      == CommandResult { exit_code: 1, stdout }
  })
}

test "a water mixes with each earlier one in its space, and leaks never mix" with scenarios {
  text = """
    part ball brass
      add sphere 0,0,0 diameter 12
      subtract sphere 0,0,0 diameter 10
    water a from 0,0,1
    water b from 9,0,0 to 0,0,0
    water c from 0,0,2
    water d from 9,0,0
    water e from 0,0,3 to 9,0,-0.001 0,0,0 -10000,10000,10000
    """
  with_tool(() => {
    expect run_on(text, tiny) == water_report(1, [
      "a: holds 0.5 ml, no leak found",
      "b: leaks",
      "c: holds 0.5 ml, no leak found",
      "c: mixes with a",
      "d: leaks",
      "e: holds 0.5 ml, no leak found",
      "e: doesn't reach 9.000,0.000,-0.001",
      "e: doesn't reach -10000.000,10000.000,10000.000",
      "e: mixes with a",
      "e: mixes with c",
    ])
  })
}

test "the workshop's scenes with hatch lines keep their reports" with scenarios {
  set_time_limit(120s)
  overlap = "overlap: plate and pin, behind 24,573 pixels; "
    + "longest 0.6093 mm, at pixel 769,729, around -2.544,0.982,2.875\n"
  small = "--width 160 --height 120"
  with_tool(() => {
    expect run_on(cases.sheet(), small) == water_report(0, ["supply: holds 3.8 ml, no leak found"])
    expect run_on(cases.six_weaves(), "") == no_overlaps
    expect run_on(cases.apart, small) == water_report(0, ["pocket: holds 1.0 ml, no leak found"])
    expect run_on(cases.hatched_pin(), "") == CommandResult { exit_code: 1, stdout: overlap }
  })
}

test "a water that starts in a 2 m capillary is refused" with scenarios {
  with_tool(() => {
    for more in ["", " to 5,0,0"] {
      expect run_on(cases.capillary + more, tiny)
        == refusal("4: the point 5.000,0.000,0.000 is within 0.625 mm of the part tube")
    }
  })
}

test "beside a 2 m rail, the valve's report says how fine a leak it rules out" with scenarios {
  with_tool(() => {
    expect run_on(cases.open_valve() + cases.rail, tiny)
      == water_report(0, ["supply: holds 3.8 ml, no leak found down to 1.3 mm"])
  })
}

test "a 23-digit diameter is refused for its size" with scenarios {
  with_tool(() => {
    expect run_on("part ball steel\nadd sphere 0,0,0 diameter 99999999999999999999999\n", "")
      == refusal("2: a diameter must be from 0.001 to 10000 mm")
  })
}

test "an option that's too large has one message, however many digits it has" with scenarios {
  with_tool(() => {
    for option in ["--width ", "--height=", "--width -", "--azimuth ", "--elevation=-"] {
      usual = run_on(pinned, "{option}99999")
      for count in [19, 23, 400] {
        expect run_on(pinned, "{option}{"9".repeat(count)}") == usual
      }
    }
  })
}

test "a baffle that's added back into a tank keeps two waters apart" with scenarios {
  baffle = """
    wedge y through 10,0,15 from 0 to 90
    part tank brass
      add block 0,0,0 30,30,30
      subtract block 5,5,5 25,25,25
      add block 10,5,5 15,25,25
    water cold from 7,15,15
    water hot from 20,15,15 to 24,24,24
    """
  with_tool(() => {
    expect run_on(baffle, tiny)
      == water_report(0, ["cold: holds 2.0 ml, no leak found", "hot: holds 4.0 ml, no leak found"])
  })
}

test "overlaps that are behind each other are each counted and measured" with scenarios {
  stack = """
    part cap bronze
      add block 10,19.998,10 40,25,30
    part base brass
      add block 0,0,0 90,10,90
    part gasket rubber
      add block 20,9.5,20 70,20,60
    part dowel steel
      add block 60,4,50 80,12,55
    """
  stdout = "overlap: cap and gasket, behind 200 pixels; "
    + "longest 0.0020 mm, at pixel 25,65, around 20.503,19.999,29.503\n"
    + "overlap: base and gasket, behind 2,000 pixels; "
    + "longest 0.5000 mm, at pixel 25,35, around 20.503,9.750,59.503\n"
    + "overlap: base and dowel, behind 100 pixels; "
    + "longest 6.0000 mm, at pixel 65,40, around 60.503,7.000,54.503\n"
    + "overlap: gasket and dowel, behind 50 pixels; "
    + "longest 2.5000 mm, at pixel 65,40, around 60.503,10.750,54.503\n"
  with_tool(() => {
    expect run_on(stack, "{from_the_front} --width 100 --height 100")
      == CommandResult { exit_code: 1, stdout }
  })
}

test "a water may have a part's name, and its missed points come before its mixing" with scenarios {
  five = """
    part tank copper
      add block 0,0,0 12,12,12
      subtract block 1,1,1 11,11,11
    water feed from 3,3,3
    water drip from 20,6,6 to 6,6,6
    water brew from 6,6,6
    water spill from 20,6,6
    water tank from 9,9,9 to -0.5,6,6
    """
  with_tool(() => {
    expect run_on(five, tiny) == water_report(1, [
      "feed: holds 1.0 ml, no leak found",
      "drip: leaks",
      "brew: holds 1.0 ml, no leak found",
      "brew: mixes with feed",
      "spill: leaks",
      "tank: holds 1.0 ml, no leak found",
      "tank: doesn't reach -0.500,6.000,6.000",
      "tank: mixes with feed",
      "tank: mixes with brew",
    ])
  })
}

test "a scene may have a byte-order mark, tabs and Windows line ends" with scenarios {
  text = "\u{feff}part bar brass\r\n\tadd block 400.001,20,20 0,0,0\r\n"
    + "\tsubtract block 1,1,1 11,11,11  # a pocket\r\n\r\nwater pocket from 6,6,6\r\n"
  with_tool(() => {
    expect run_on(text, tiny)
      == water_report(0, ["pocket: holds 1.0 ml, no leak found down to 0.3 mm"])
  })
}

test "a point in a stopper that's clear of the metal is refused" with scenarios {
  with_tool(() => {
    expect run_on("{ball}stopper block 10,0,0 20,10,10\nwater supply from 15,5,5\n", "")
      == refusal("4: the point 15.000,5.000,5.000 is in a stopper")
  })
}

test "a fourth decimal place is refused" with scenarios {
  with_tool(() => {
    expect run_on("part stem steel\n  add cylinder 0,0,0 0,0,30 diameter 4.7625\n", "")
      == refusal("2: expected a number with at most three decimal places")
  })
}
