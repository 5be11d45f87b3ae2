# Reviews

## 2027-01-08, at d426e4f
I found two bugs. Both are in the hatching of scenes with perforated domes.

### Bug 1: a part that touches nothing loses its named weave
This is a domed shower screen with 100 holes, inside a cup. It's 20 mm from the cup's wall, and 30 mm
from its floor.

    {
      echo "hatch steel crossed"
      echo "wedge z through 0,0,0 from -180 to 0"
      echo "part cup steel"
      echo "add cylinder 0,0,-32 0,0,20 diameter 102"
      echo "subtract cylinder 0,0,-30 0,0,21 diameter 98"
      echo "part screen steel"
      echo "add sphere 0,0,-40 diameter 98.8"
      echo "subtract sphere 0,0,-40 diameter 92.8"
      echo "subtract block -60,-60,-100 60,60,0"
      for x in $(seq -18 4 18); do for y in $(seq -18 4 18); do
        echo "subtract cylinder $x,$y,-1 $x,$y,12 diameter 1"
      done; done
    } > tmp/screen.scene
    tmp/main tmp/screen.scene -o tmp/screen.png

**Right answer:** both parts are crossed. NOTES.md says that a part has its named weave unless it has
to give way to one that it touches. README.md only lets a narrow gap count as touching.

**What it did:** the cup is crossed, and the screen has falling lines, so on paper it's another
material. There's no warning, and the exit code is 0. Without the 100 holes, the screen is crossed.
With 1,600 holes and a deeper cup, it lost its weave across a gap of 50 mm.

### Bug 2: a body has the same weave as a dome that touches only it
These are six domes on a plate, each 40 mm across with 144 holes. They're 20 mm from each other, and
there's no `hatch` line.

    {
      echo "wedge z through 0,0,0 from -180 to 0"
      for at in 60,0 30,52 -30,52 -60,0 -30,-52 30,-52; do
        echo "part dome$at steel"
        echo "add sphere $at,-132 diameter 267"
        echo "subtract block -400,-400,-500 400,400,0"
        for x in $(seq -11 2 11); do for y in $(seq -11 2 11); do
          p=$((${at%,*} + x)),$((${at#*,} + y))
          echo "subtract cylinder $p,-1 $p,9 diameter 0.5"
        done; done
      done
      echo "part body brass"
      echo "add block -90,-90,-10 90,90,0"
    } > tmp/domes.scene
    tmp/main tmp/domes.scene -o tmp/domes.png --azimuth -90 --elevation 10 --height 400

**Right answer:** the body's lines run other ways than each dome's. That's rule 4, and README.md says
that a body with any number of plugs that touch only it isn't a crowd.

**What it did:** the body and the dome on the right both have rising lines, and differ only in their
gaps. Without the holes, their weaves differ.

### For the owner to decide
README.md or NOTES.md allows each of these, but they could mislead. None gives a warning.
- **A part that gives way can take another material's weave** (NOTES.md's open question). Add the six
  `hatch` lines of the ticket's case 2 to the brew groups. Of the three like steel baskets, one is then
  hatched as copper, and two as ptfe. Should the report say when a part gives way?
- **A part with no cut face can take the weave from one that has.** With `hatch brass rising`, list a
  small brass plug before its brass body, on the side that the wedge misses. The body comes out
  falling, and nothing in the picture is rising.
- **How wide is a "narrow" gap?** One round-ended steel tank inside another loses its named weave
  across 2 mm if they're 60 mm wide, and across 5 mm if they're 200 mm wide.
- **The search can miss in a small scene.** It did in 6 of 200,000 packs of blocks, the smallest with
  14 parts. All six also had touching parts of one named material.
- **"No leak found" doesn't say how large a leak it could miss.** The valve gets it with an open gauge
  tapping of 0.2 mm. Add a 2 m rail that touches nothing, and it gets it with one of 0.8 mm. A 2 m tube
  with a 0.6 mm bore that's open at both ends "holds 0.0 ml, no leak found", and exits with 0. Should
  the line give the ball's size when it's over 0.25 mm?
- **A square view can hide an overlap.** Start the pin of examples/long-pin.scene at 2.999, and
  `--elevation 0` says "no overlaps". The default view reports it.
- **A hole that's cut away, but just grazes the cut, draws a line like a crack** down a solid cut face.
  Try `add block -10,-10,0 10,10,20` and `subtract cylinder 0,-3,-1 0,-3,21 diameter 6`, with
  `wedge z through 0,0,0 from -180 to 0`.

### What else I tried, and found right
- All 23 given cases.
- Water, against exact answers, out to 10,000 mm from the origin: 2,000 random scenes of blocks, 3,000
  of turned parts on slanted axes, and 1,800 of seated balls, grazing holes and 0.25 mm ways.
- Cut faces and overlaps' pixel counts in 700 random scenes, against a ray caster of my own. Only
  grazing holes, as above, made a difference.
- Rule 4 in those 200,000 packs of blocks, which had random `hatch` lines. I read the choices from a
  copy of the program that prints them.
- Odd numbers, line ends and bytes, wrong `hatch` lines, pictures one pixel high, a scene from a pipe,
  a picture that's a link to the scene, a full disk, and closed output.
- Heavy scenes: 50 foil baffles, 10,000 fine holes, 8,000 touching balls, springs of 8,000 shapes, a
  2 m boiler and an 18 m room of stoppers. The slowest took 7 s.

## 2027-01-08, a second review, at 2d4eb5e
I looked where the first didn't: water's tint, leak lines, the frame, slanted walls, and other heavy
scenes. I found two more bugs.

### Bug 3: water around level plates takes two minutes and nearly 6 GB
This is a boiler on its side, 380 mm long, with 50 flat fins in it. It has 52 shapes.

    {
      echo "wedge z through 0,0,0 from -90 to 0"
      echo "part shell steel"
      echo "add cylinder -190,0,0 190,0,0 diameter 250"
      echo "subtract cylinder -188,0,0 188,0,0 diameter 246"
      for z in $(seq -75 3 72); do
        echo "part fin$z copper"
        echo "add block -170,-80,$z 170,80,$((z + 1))"
      done
      echo "water w from 0,0,100"
    } > tmp/fins.scene
    tmp/main tmp/fins.scene -o tmp/fins.png

**Right answer:** a few seconds. With y and z swapped in every point, so that the fins stand upright,
the same boiler takes 4 s and 480 MB, which is about what it takes with no fins. README.md says that
water's time and memory go mostly by the curved and slanted faces that it wets. The fins have none.

**What it did:** it took 128 s and 5.7 GB. The volume was right.

It happens even where water wets no curved face. Make the shell `add block -190,-125,-125 190,125,125`
and `subtract block -188,-123,-123 188,123,123`, and it takes 4 s and 230 MB. Then put this dry cover
on top, and it takes 150 s and 5.7 GB:

    part cover steel
    add cylinder -190,0,125 190,0,125 diameter 250
    subtract block -200,-130,-10 200,130,125

### Bug 4: a cut tube at 45 degrees shows no hatching
This is a steam wand, 8 mm across with 1 mm walls, cut along its length and seen from the front.

    {
      echo "wedge z through 0,0,0 from -180 to 0"
      echo "part wand copper"
      echo "add cylinder 0,0,0 150,0,150 diameter 8"
      echo "subtract cylinder 0,0,0 150,0,150 diameter 6"
    } > tmp/wand.scene
    tmp/main tmp/wand.scene -o tmp/wand.png --azimuth -90 --elevation 0

**Right answer:** both walls are hatched. Rule 3 says that every face that the cutaway made is. Its
"however thin" only covers upright and level walls, but these are ordinary ones, and the program was
free to choose any weave.

**What it did:** of the 12,462 pixels between the walls' outlines, none is inked, so the wand doesn't
look cut. With `hatch copper falling`, 2,076 are. Of 32 sizes of tube that I tried, four were blank.

### For the owner to decide
None of these gives a warning.
- **A level wall can be blank for long stretches in the default view,** which slants it. Try a copper
  `add cylinder 0,0,0 60,0,0 diameter 100` and `subtract cylinder -1,0,0 61,0,0 diameter 99`, with
  `hatch copper shallow` and `wedge x through 0,0,0 from 90 to 180`. Its weave can't be made out.
- **A leak can leave next to no mark on the picture.** In examples/wet-valve.scene, take out the outlet's
  stopper, and start the water at 0,-38,24. From the front, its way out is a dot of 14 pixels. Or
  mistype its start as 400,0,9. The sound valve then "leaks", and no line is drawn. Should the report
  say where a water gets out?
- **A part that's trimmed by several blocks is still drawn tiny,** as README.md allows. Take
  `add cylinder 0,-20,-200 0,20,-200 diameter 400`, bore it to 394, and trim it with three blocks to
  the 40 mm at its top. It's 218 pixels wide, at the top of a 1600-pixel picture.

### What else I tried, and found right
I read the frames and the leaks' corners from a copy of the program that prints them.
- Every pixel's shading and red, and each overlap's count and length, in 400 random scenes, against a
  ray caster of my own. Some had 30 parts, or up to 300 shapes in a part. I didn't check where outlines
  and hatching fall. The few differences that I followed up came from the 0.0001 mm steps.
- Each pixel's tint, against exact answers, in 640 scenes of blocks or turned parts, with stoppers and
  up to six waters that mix or leak.
- 3,000 leaks along winding bores. Each line ran from the source to the outside, through no metal.
- The frame's size, and that it holds all the metal, for 2,000 shapes with one block subtracted.
- Options in any order, odd file names, a link to nowhere, other spellings of the scene as the picture,
  20 runs saving one picture at once, and a wet picture of 8192 by 8192.
- Heavy scenes: the wet brew groups turned three ways, two dry copies of them in one place, a coil of
  2,900 shapes in a boiler, wire mesh, a bed of beads, a strainer with 10,000 holes, and a dry part with
  300 fins. The slowest took 9 s.
