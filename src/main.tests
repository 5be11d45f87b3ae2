// These tests run the real main on a simulated machine.
import server/scenarios { CommandResult, run_command }

const valve: [u8] = embed "../examples/valve.scene"

// From the front, at 10 by 10, each pixel is a millimetre wide. The pin is 0.25 mm too long.
const pinned = """
  part plate brass
    add block -4.5,0,-4.5 4.5,3,4.5
    subtract block -1,2,-1 1,4,1
  part pin steel
    add block -1,1.75,-1 1,6,1
  """

fn with_tool(scene: fn()) {
  files: List<(Str, [u8])> = [
    ("valve", valve),
    ("pinned", pinned.bytes),
    ("wrong", "part a brass\nadd cone\n".bytes),
  ]
  scenarios.run(main, autostart: false, files: files, scene)
}

test "the example valve has no overlaps" with scenarios {
  with_tool(() => {
    expect run_command("valve --width 64 --height 48")
      == CommandResult { stdout: "no overlaps on any line of sight\n" }
  })
}

test "a hidden overlap is reported" with scenarios {
  line = "overlap: plate and pin, behind 4 pixels; "
    + "longest 0.2500 mm, at pixel 4,4, around -0.497,1.875,0.503\n"
  with_tool(() => {
    expect run_command("pinned --width 10 --height 10 --azimuth -90 --elevation 0")
      == CommandResult { exit_code: 1, stdout: line }
  })
}

test "a wrong scene or option" with scenarios {
  with_tool(() => {
    expect run_command("wrong") == CommandResult {
      exit_code: 2,
      stderr: "cutaway: wrong:2: expected block, cylinder or sphere\n",
    }

    expect run_command("x")
      == CommandResult { exit_code: 2, stderr: "cutaway: \"x\": no such file or folder\n" }
    for option in ["--width 0", "--height 8193", "--elevation 91", "--azimuth nan"] {
      expect run_command("pinned {option}").exit_code == 2
    }
  })
}
