// Scenes that the workshop sent in.

// Six like tubes, with 0.8 mm walls.
pub fn tubes() -> Text {
  var text = "wedge z through 0,0,0 from -180 to 0\n"
  for n in 0..6 {
    text.add("part tube{n + 1} copper\n")
    text.add("add cylinder {30 * n},0,0 {30 * n},0,150 diameter 8\n")
    text.add("subtract cylinder {30 * n},0,-1 {30 * n},0,151 diameter 6.4\n")
  }

  text
}

// The body comes after six plugs that touch only it.
pub fn plugs() -> Text {
  var text = "wedge z through 0,0,0 from -180 to 0\n"
  for n in 0..6 {
    text.add("part plug{n + 1} brass\nadd block {10 * n + 2},-5,12 {10 * n + 8},5,20\n")
  }

  text + "part body brass\nadd block 0,-10,0 62,10,12\n"
}

// It's 40 mm across.
pub const cap = """
  wedge z through 0,0,0 from -90 to 0
  part cap brass
    add sphere 0,0,-90 diameter 200
    subtract block -101,-101,-191 101,101,8
    add cylinder 0,0,0 0,0,8 diameter 40
    subtract cylinder 0,0,-1 0,0,6 diameter 30
  """

// A plate with a shallow dome, and a pin whose hole begins at a height of 3 mm.
pub fn dome(pin_start: Str) -> Text {
  """
    wedge z through 0,0,0 from -90 to 0
    part plate brass
      add sphere 0,0,-991.9 diameter 2000
      subtract block -1001,-1001,-1993 1001,1001,8.05
      add block -10,-10,0 10,10,8.05
      subtract cylinder 0,0,9 0,0,3 diameter 6
    part pin steel
      add cylinder 0,0,{pin_start} 0,0,14 diameter 6
    """
}

// A 100 mm bar with a stretch cut out of it, beside two balls that overlap.
pub fn bar(cut_from: Str, cut_to: Str) -> Text {
  """
    part bar brass
      add block 0,20,-5 100,30,5
      subtract block {cut_from},19,-6 {cut_to},31,6
    part ball steel
      add sphere 10,0,0 diameter 16
    part seat ptfe
      add sphere 11,3,2 diameter 12
    """
}

pub const gone = """
  part bar brass
    add block 0,0,0 10,10,10
    subtract sphere 5,5,5 diameter 30
  """

// The water's second point is in the housing's wall, where the wedge cuts it away.
pub const buried = """
  wedge z through 0,0,0 from -90 to 0
  part housing brass
    add block -10,-10,0 10,10,20
    subtract sphere 0,0,10 diameter 10
  water supply from 0,0,10 to 7,-7,10
  """
