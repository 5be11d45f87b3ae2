# Reviews

## 2027-01-08, at d426e4f
I found two bugs. Both are in the hatching of scenes with perforated domes.

### Bug 1: a part that touches nothing loses its named weave
This is a domed shower screen with 100 holes, inside a cup. It's 20 mm from the cup's wall, and 30 mm
from its floor.

    {
      echo "hatch steel crossed"
      echo "wedge z through 0,0,0 from -180 to 0"
      echo "part cup steel"
      echo "add cylinder 0,0,-32 0,0,20 diameter 102"
      echo "subtract cylinder 0,0,-30 0,0,21 diameter 98"
      echo "part screen steel"
      echo "add sphere 0,0,-40 diameter 98.8"
      echo "subtract sphere 0,0,-40 diameter 92.8"
      echo "subtract block -60,-60,-100 60,60,0"
      for x in $(seq -18 4 18); do for y in $(seq -18 4 18); do
        echo "subtract cylinder $x,$y,-1 $x,$y,12 diameter 1"
      done; done
    } > tmp/screen.scene
    tmp/main tmp/screen.scene -o tmp/screen.png

**Right answer:** both parts are crossed. NOTES.md says that a part has its named weave unless it has
to give way to one that it touches. README.md only lets a narrow gap count as touching.

**What it did:** the cup is crossed, and the screen has falling lines, so on paper it's another
material. There's no warning, and the exit code is 0. Without the 100 holes, the screen is crossed.
With 1,600 holes and a deeper cup, it lost its weave across a gap of 50 mm.

### Bug 2: a body has the same weave as a dome that touches only it
These are six domes on a plate, each 40 mm across with 144 holes. They're 20 mm from each other, and
there's no `hatch` line.

    {
      echo "wedge z through 0,0,0 from -180 to 0"
      for at in 60,0 30,52 -30,52 -60,0 -30,-52 30,-52; do
        echo "part dome$at steel"
        echo "add sphere $at,-132 diameter 267"
        echo "subtract block -400,-400,-500 400,400,0"
        for x in $(seq -11 2 11); do for y in $(seq -11 2 11); do
          p=$((${at%,*} + x)),$((${at#*,} + y))
          echo "subtract cylinder $p,-1 $p,9 diameter 0.5"
        done; done
      done
      echo "part body brass"
      echo "add block -90,-90,-10 90,90,0"
    } > tmp/domes.scene
    tmp/main tmp/domes.scene -o tmp/domes.png --azimuth -90 --elevation 10 --height 400

**Right answer:** the body's lines run other ways than each dome's. That's rule 4, and README.md says
that a body with any number of plugs that touch only it isn't a crowd.

**What it did:** the body and the dome on the right both have rising lines, and differ only in their
gaps. Without the holes, their weaves differ.

### For the owner to decide
README.md or NOTES.md allows each of these, but they could mislead. None gives a warning.
- **A part that gives way can take another material's weave** (NOTES.md's open question). Add the six
  `hatch` lines of the ticket's case 2 to the brew groups. Of the three like steel baskets, one is then
  hatched as copper, and two as ptfe. Should the report say when a part gives way?
- **A part with no cut face can take the weave from one that has.** With `hatch brass rising`, list a
  small brass plug before its brass body, on the side that the wedge misses. The body comes out
  falling, and nothing in the picture is rising.
- **How wide is a "narrow" gap?** One round-ended steel tank inside another loses its named weave
  across 2 mm if they're 60 mm wide, and across 5 mm if they're 200 mm wide.
- **The search can miss in a small scene.** It did in 6 of 200,000 packs of blocks, the smallest with
  14 parts. All six also had touching parts of one named material.
- **"No leak found" doesn't say how large a leak it could miss.** The valve gets it with an open gauge
  tapping of 0.2 mm. Add a 2 m rail that touches nothing, and it gets it with one of 0.8 mm. A 2 m tube
  with a 0.6 mm bore that's open at both ends "holds 0.0 ml, no leak found", and exits with 0. Should
  the line give the ball's size when it's over 0.25 mm?
- **A square view can hide an overlap.** Start the pin of examples/long-pin.scene at 2.999, and
  `--elevation 0` says "no overlaps". The default view reports it.
- **A hole that's cut away, but just grazes the cut, draws a line like a crack** down a solid cut face.
  Try `add block -10,-10,0 10,10,20` and `subtract cylinder 0,-3,-1 0,-3,21 diameter 6`, with
  `wedge z through 0,0,0 from -180 to 0`.

### What else I tried, and found right
- All 23 given cases.
- Water, against exact answers, out to 10,000 mm from the origin: 2,000 random scenes of blocks, 3,000
  of turned parts on slanted axes, and 1,800 of seated balls, grazing holes and 0.25 mm ways.
- Cut faces and overlaps' pixel counts in 700 random scenes, against a ray caster of my own. Only
  grazing holes, as above, made a difference.
- Rule 4 in those 200,000 packs of blocks, which had random `hatch` lines. I read the choices from a
  copy of the program that prints them.
- Odd numbers, line ends and bytes, wrong `hatch` lines, pictures one pixel high, a scene from a pipe,
  a picture that's a link to the scene, a full disk, and closed output.
- Heavy scenes: 50 foil baffles, 10,000 fine holes, 8,000 touching balls, springs of 8,000 shapes, a
  2 m boiler and an 18 m room of stoppers. The slowest took 7 s.
