// Scenes that the workshop sent in.

// Six like tubes, with 0.8 mm walls.
pub fn tubes() -> Text {
  var text = "wedge z through 0,0,0 from -180 to 0\n"
  for n in 0..6 {
    text.add("part tube{n + 1} copper\n")
    text.add("add cylinder {30 * n},0,0 {30 * n},0,150 diameter 8\n")
    text.add("subtract cylinder {30 * n},0,-1 {30 * n},0,151 diameter 6.4\n")
  }

  text
}

// The body comes after six plugs that touch only it.
pub fn plugs() -> Text {
  var text = "wedge z through 0,0,0 from -180 to 0\n"
  for n in 0..6 {
    text.add("part plug{n + 1} brass\nadd block {10 * n + 2},-5,12 {10 * n + 8},5,20\n")
  }

  text + "part body brass\nadd block 0,-10,0 62,10,12\n"
}
