// Scenes that the workshop sent in.

// Six like tubes, with 0.8 mm walls.
pub fn tubes() -> Text {
  var text = "wedge z through 0,0,0 from -180 to 0\n"
  for n in 0..6 {
    text.add("part tube{n + 1} copper\n")
    text.add("add cylinder {30 * n},0,0 {30 * n},0,150 diameter 8\n")
    text.add("subtract cylinder {30 * n},0,-1 {30 * n},0,151 diameter 6.4\n")
  }

  text
}

// The body comes after six plugs that touch only it.
pub fn plugs() -> Text {
  var text = "wedge z through 0,0,0 from -180 to 0\n"
  for n in 0..6 {
    text.add("part plug{n + 1} brass\nadd block {10 * n + 2},-5,12 {10 * n + 8},5,20\n")
  }

  text + "part body brass\nadd block 0,-10,0 62,10,12\n"
}

// It's 40 mm across.
pub const cap = """
  wedge z through 0,0,0 from -90 to 0
  part cap brass
    add sphere 0,0,-90 diameter 200
    subtract block -101,-101,-191 101,101,8
    add cylinder 0,0,0 0,0,8 diameter 40
    subtract cylinder 0,0,-1 0,0,6 diameter 30
  """

// A plate with a shallow dome, and a pin whose hole begins at a height of 3 mm.
pub fn dome(pin_start: Str) -> Text {
  """
    wedge z through 0,0,0 from -90 to 0
    part plate brass
      add sphere 0,0,-991.9 diameter 2000
      subtract block -1001,-1001,-1993 1001,1001,8.05
      add block -10,-10,0 10,10,8.05
      subtract cylinder 0,0,9 0,0,3 diameter 6
    part pin steel
      add cylinder 0,0,{pin_start} 0,0,14 diameter 6
    """
}

// A 100 mm bar with a stretch cut out of it, beside two balls that overlap.
pub fn bar(cut_from: Str, cut_to: Str) -> Text {
  """
    part bar brass
      add block 0,20,-5 100,30,5
      subtract block {cut_from},19,-6 {cut_to},31,6
    part ball steel
      add sphere 10,0,0 diameter 16
    part seat ptfe
      add sphere 11,3,2 diameter 12
    """
}

pub const gone = """
  part bar brass
    add block 0,0,0 10,10,10
    subtract sphere 5,5,5 diameter 30
  """

// The water's second point is in the housing's wall, where the wedge cuts it away.
pub const buried = """
  wedge z through 0,0,0 from -90 to 0
  part housing brass
    add block -10,-10,0 10,10,20
    subtract sphere 0,0,10 diameter 10
  water supply from 0,0,10 to 7,-7,10
  """

const dry_valve: [u8] = embed "../examples/valve.scene"
const wet_valve: [u8] = embed "../examples/wet-valve.scene"

pub fn valve() -> Text { dry_valve.utf8_lossy() }

pub fn open_valve() -> Text { wet_valve.utf8_lossy() }

// The gauge tapping isn't stopped.
pub fn tapping() -> Text { open_valve().replace("stopper block", "# block") }

// The inlet is drilled 4 mm short.
pub fn blind_valve() -> Text { open_valve().replace("31,0,9 0,0,9", "31,0,9 4,0,9") }

// The ball is in its seat, with a water on each side.
pub fn shut_valve() -> Text {
  open_valve().replace("0,0,23.5", "0,0,21.5").replace("to 0,-38,24", "to 0,0,9")
    + "\nwater wand from 0,-38,24 to 11,0,25.5"
}

// A slanted hole of 0.3 mm joins two bores.
pub const jet = """
  water steam from 30,6,6
  water brew from 3,18,6
  part manifold brass
    add block 0,0,0 40,24,12
    subtract cylinder -1,6,6 35.4,6,6 diameter 6
    subtract cylinder -1,18,6 17.7,18,6 diameter 6
    stopper block -2,0,0 0,24,12
    subtract cylinder 5,6,5 14,18,7 diameter 0.3
  """

// Two bores meet end to end, and a foil of 0.001 mm shuts the upper one.
pub const foil = """
  wedge z through 0,0,0 from -180 to 0
  part tube copper
    add cylinder 0,0,0 0,0,30 diameter 10
    subtract cylinder 0,0,0 0,0,10 diameter 6
    subtract cylinder 0,0,30 0,0,10 diameter 6
  part foil steel
    add cylinder 0,0,17.7 0,0,17.701 diameter 6
  stopper cylinder 0,0,-1 0,0,0 diameter 10
  water boiler from 0,0,5 to 1,-1,25 0,0,17.5 0,0,17.9
  """

// A ball is pressed into a bore, which stands on a far larger stopper.
pub const pressed = """
  wedge z through 0,0,0 from -90 to 0
  part body brass
    add block -10,-10,0 10,10,20
    subtract cylinder 0,0,-1 0,0,21 diameter 10
  part ball steel
    add sphere 0,0,11 diameter 10.2
  stopper block -60,-60,-30 60,60,1
  water supply from 0,0,3
  """

// Three of the valve's six materials have a hatch line.
pub fn sheet() -> Text {
  "hatch rubber crossed\nhatch copper steep\n{open_valve()}hatch brass falling\n"
}

pub fn six_weaves() -> Text {
  valve() + """
    hatch brass shallow
    hatch bronze grid
    hatch copper rising
    hatch steel falling
    hatch rubber steep
    hatch ptfe crossed  # the seat
    """
}

// Two materials have one weave, and their parts don't touch.
pub const apart = """
  wedge x through 0,0,0 from 90 to 270
  part left brass
    add block 0,-10,-10 20,10,10
    hatch brass grid
    subtract block 5,-5,-5 15,5,5
  hatch ptfe rising
  hatch steel grid
  part right steel
    add block 30,-10,-10 50,10,10
  water pocket from 10,0,0
  """

const long_pin: [u8] = embed "../examples/long-pin.scene"

pub fn hatched_pin() -> Text {
  "hatch steel shallow\n{long_pin.utf8_lossy()}hatch brass crossed\n"
}

// It's open at both ends.
pub const capillary = """
  part tube copper
  add cylinder 0,0,0 2000,0,0 diameter 2
  subtract cylinder -1,0,0 2001,0,0 diameter 0.6
  water gauge from 5,0,0
  """

// It's 2 m long, and clear of the valve.
pub const rail = "part rail steel\nadd block -1000,100,0 1000,110,10\n"

// A domed shower screen with 100 holes. It's 20 mm clear of its cup.
pub fn screen() -> Text {
  var text = """
    hatch steel crossed
    wedge z through 0,0,0 from -180 to 0
    part cup steel
    add cylinder 0,0,-32 0,0,20 diameter 102
    subtract cylinder 0,0,-30 0,0,21 diameter 98
    part screen steel
    add sphere 0,0,-40 diameter 98.8
    subtract sphere 0,0,-40 diameter 92.8
    subtract block -60,-60,-100 60,60,0
    """
  for x in -18..=18 by 4 {
    for y in -18..=18 by 4 {
      text.add("\nsubtract cylinder {x},{y},-1 {x},{y},12 diameter 1")
    }
  }

  text
}

// Six domes, with 144 holes each, are 20 mm apart on a body.
pub fn domes() -> Text {
  var text = "wedge z through 0,0,0 from -180 to 0\n"
  for (left, front) in [(60, 0), (30, 52), (-30, 52), (-60, 0), (-30, -52), (30, -52)] {
    text.add("part dome{left},{front} steel\nadd sphere {left},{front},-132 diameter 267\n")
    text.add("subtract block -400,-400,-500 400,400,0\n")
    for x in left - 11..=left + 11 by 2 {
      for y in front - 11..=front + 11 by 2 {
        text.add("subtract cylinder {x},{y},-1 {x},{y},9 diameter 0.5\n")
      }
    }
  }

  text + "part body brass\nadd block -90,-90,-10 90,90,0\n"
}

// A steam wand at 45 degrees, with 1 mm walls.
pub const wand = """
  wedge z through 0,0,0 from -180 to 0
  part wand copper
  add cylinder 0,0,0 150,0,150 diameter 8
  subtract cylinder 0,0,0 150,0,150 diameter 6
  """
