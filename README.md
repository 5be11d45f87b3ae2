# cutaway

cutaway shows the inside of a valve, or of any other assembly of drilled metal parts. You describe the
parts in a text file, and it draws them with a wedge cut away, as a shaded PNG with hatched cut faces.
It reports where parts overlap, even out of sight. It can also fill the passages with water, and say
whether they leak.

## A first picture
This is examples/long-pin.scene:

    # A pin that's 0.25 mm too long for its hole.
    wedge z through 0,0,0 from -90 to 0

    part plate brass
      add block -10,-10,0 10,10,8
      subtract cylinder 0,0,9 0,0,3 diameter 6

    part pin steel
      add cylinder 0,0,2.75 0,0,14 diameter 6
      add sphere 0,0,16 diameter 9

Build the program with `stet build`, and then draw the scene:

    $ tmp/main examples/long-pin.scene -o pin.png
    overlap: plate and pin, behind 24,573 pixels; longest 0.6093 mm, at pixel 769,729, around -2.544,0.982,2.875

The picture is now in pin.png, with the overlap in red. This draws a whole valve that's full of water:

    $ tmp/main examples/wet-valve.scene -o wet.png
    no overlaps on any line of sight
    water supply: holds 3.8 ml, no leak found

The picture is 1600 by 1200 unless you choose, and up to 8192 a side. The view is orthographic, with
z up, and by default looks into the wedge. `--azimuth` is in degrees around z from the x axis, and
`--elevation` in degrees above the horizon. This is the dry valve from the front:

    $ tmp/main examples/valve.scene -o front.png --azimuth -90 --elevation 0 --width 900 --height 900
    no overlaps on any line of sight

The exit code is 0 if all is well, 1 for an overlap or for a water that leaks, misses a point or
mixes, 2 for a wrong scene or option, and 3 if the picture or the report couldn't be written.

The next sections cover [scenes](#scenes), [overlaps](#overlaps), [water](#water) and
[hatching](#hatching). After them come [the limits](#limits), [what's proved](#whats-proved),
[what's only tested](#whats-only-tested), [how it works](#how-it-works) and [its speed](#speed).

## Scenes
A scene is a text file with these lines.

| Line | Meaning |
|-|-|
| `part NAME MATERIAL` | Begins a part, of brass, bronze, copper, steel, rubber or ptfe. |
| `add SHAPE`, `subtract SHAPE` | Changes that part alone. Lines apply in order, so an `add` can fill an earlier hole. |
| `wedge AXIS through X,Y,Z from A to B` | Cuts away the angles A to B, at most 180 degrees, around a line along x, y or z. Around z, 0 is +x and 90 is +y. Around x they're +y and +z, and around y, +z and +x. |
| `stopper SHAPE` | A solid that stops water. It isn't drawn or framed, and never overlaps or touches a part. |
| `water NAME from X,Y,Z` | Fills all the space that it can reach from there. It may go on with `to` and one or more points that it should reach. |
| `hatch MATERIAL WEAVE` | Gives that weave to the cut faces of that material's parts: `rising`, `falling`, `crossed`, `steep`, `shallow` or `grid`. |

A shape is `block CORNER CORNER`, `cylinder END END diameter D` or `sphere CENTER diameter D`.
Lengths are in millimetres, to three decimal places, and up to 10,000. `#` begins a comment.

## Overlaps
Each pair of parts that overlap gets a line, with the longest stretch that they share on any line of
sight, and the point in the middle of it. For the pin, that's over 0.25 mm because the view is slanted.
In the picture, an overlap is red where it's exposed, and tinted where it's hidden or cut away.

Parts that fit exactly don't overlap. Each pixel has one line of sight, measured in steps of
0.0001 mm, so an overlap that falls between lines or steps is missed. That's likeliest in a square
view, which sees a thin overlap edge-on, so check fits from a slanted one, such as the default.

## Water
Stoppers and waters may come anywhere in a scene, and don't end a part. examples/wet-valve.scene is
the valve with these lines added:

    # The two pipes and the gauge tapping
    stopper cylinder 44,0,9 48,0,9 diameter 6
    stopper cylinder 0,-41,24 0,-45,24 diameter 6
    stopper block 13,-3,24 15,3,30

    water supply from 40,0,9 to 0,-38,24

Its passages come out blue, from one stopper to the others, and the report says what they hold.
"No leak found" means that a ball 0.25 mm across couldn't get out. It doesn't rule out a finer leak.

| The report may also say | When |
|-|-|
| `water supply: holds 3.8 ml, no leak found down to 1.3 mm` | The metal is so large that the ball has [grown](#how-fine-a-leak-is-found). This is its size, rounded up to 0.1 mm. |
| `water supply: doesn't reach 0.000,-38.000,24.000` | For each point that it misses, as it would if the inlet were drilled 4 mm short. |
| `water supply: mixes with steam` | For each earlier water that fills the same space. |
| `water supply: leaks` | It can get away from all the parts and stoppers. This is then its only line. |

The wedge lets nothing out, and the view and the picture's size make no difference. A point that's in
metal or a stopper is refused as a wrong scene. One that's within half the ball's width of either may
be, which is usually 0.125 mm. A water that isn't refused always reaches its own start.

The faces that a water wets are tinted blue, green, violet or turquoise, in the scene's order, and
then the colours repeat. Mixed waters take the earliest one's. A water that leaks tints nothing, and
one way out is drawn as a line in its colour, in front of everything.

## Hatching
There are six weaves, whose lines run different ways: rising, falling, crossed, steep, shallow and a
tilted grid. Parts that touch get different weaves, in whatever order they're listed, unless
they're in a [crowd](#crowds-and-parts-that-count-as-touching).

The program chooses the weaves, unless you name one for a material:

    hatch rubber crossed
    hatch copper steep

With these lines, the valve's packing and knob are both crossed, and both its pipes are steep. They
may come anywhere in a scene, and don't end a part. A material can have only one, and two materials
may have the same weave. A line does nothing if no part has its material. The program chooses for the
other materials, and prefers weaves that aren't named for any part, if they suit a part's
[slanted walls](#slanted-walls).

**Parts that touch still get different weaves,** so a part may have to give up the one that you named.
Nothing is printed when it does.

## Limits
### How fine a leak is found
Water never crosses metal, however thin, or an exact fit. It always gets wherever a ball 0.25 mm across
could. A narrower way may count as shut, so "no leak found" doesn't rule out a finer leak, and corners
that the ball can't get into may stay plain. Before it's rounded, a volume is within 1% for bores and
chambers that are 5 mm or more across.
- If the metal won't fit in a 400 mm cube that's square to the axes, those sizes grow in proportion:
  at 800 mm, the ball is 0.5 mm. It may grow less where holes have trimmed the metal's furthest ends.
- The stoppers' size doesn't count, except for ways that are over 200 mm outside the box around the
  metal. There, the ball goes by the size of the metal and the stoppers together. "Down to" gives
  only the ball that the metal sets, so the report doesn't show this larger one.

### The frame
The picture is framed so that the added shapes fill 90% of its width or its height. If the metal that
the holes leave would then fill under 80% of both, the frame is centred on that metal, which fills
85%. What the wedge cuts away counts as metal, and no metal is outside the frame, however thin.

**The limit** is that each hole is measured against each shape by itself. That's exact, from any
view, for a block, a cylinder or a sphere that's trimmed by one block. The frame can be looser, though
never looser than the added shapes':
- where it takes several holes together to trim a shape back
- where a round hole trims a shape, unless it's clearly wide enough to go all the way around it
- around a speck that's under 0.0001 mm across

### Crowds, and parts that count as touching
A crowd is a group of parts in which every one touches six or more of the others. If the weaves run out
there, they're used again with wider gaps, so two parts of a crowd may differ only in their gaps. A
body with any number of plugs that touch only it isn't a crowd. Parts count as touching unless they're
found to be apart, which can fail for a gap of a few thousandths of a millimetre, or a narrow one
between curved or trimmed faces, as with one cup just inside another. Parts that are found to be apart
still are, however many holes you add to them.

### When a part gives up its named weave
This can happen in two ways.
- If two parts that touch are named the same weave, as a brass plug in a brass body would be, the
  earlier in the file has it, and the program chooses for the later. It can be the other way round
  where a part touches six or more others.
- Your weaves may leave too few for the other parts, as when two bodies touch each other and each has
  plugs in the same five weaves. The program searches for a way to keep all of yours, and a part gives
  way if it finds none. The search is limited, so it can miss a way in a large tangle, or in a scene
  with a crowd.

### Slanted walls
Lines that run along a thin wall can miss it. So **the program doesn't choose a weave that has lines
within 18 degrees of one of the part's thin walls,** as the picture shows them. If no other will do, it
takes `crossed`, since half of those lines still cross. At the default size, such a wall is then inked
at least once in every 40 pixels of its length, if there's a pixel between its outlines. So a part with no
`hatch` line may get another weave from another view, or at another size.

**The limit** is a straight wall between two parallel sides, each of which belongs to a block, or to a
cylinder that the wedge cuts from end to end. That takes in any straight tube that's cut along its
axis, round or square, at any slant and from any view. It's thin if it's under 40 pixels thick at the
default size, and a thicker one has room for lines that run along it. A curved wall, or that of a tube
that's cut across, can be blank where it runs with the lines.

Named weaves, and different weaves for touching parts, come first. So a wall can still be blank if:
- you named its weave
- the parts that touch it have all the weaves that would do, and a limited search can't move them
- it's in a crowd where the weaves have run out

## What's proved
These are proved of the code that the command runs, for calls that return. Each covers one stage, and
no proof runs all the way from the scene to the picture or the report. The rules are NOTES.md's.

**What a pixel shows** (src/trace.stet). Choosing a tile's shapes, and finding where a line of sight
crosses them and the wedge, are only tested. So are tiles that are painted as a single face.
- A part's metal is what its own lines add and subtract, in order, with no seam inside it. No other
  part's holes affect it (rule 1).
- Each line of sight sees the nearest metal outside the wedge, as a part that has metal there. That's
  a cut face exactly when the wedge took that part's metal from just in front. Otherwise it's a face
  of one of the part's own shapes (rule 2).
- Hatching is chosen for a flat face exactly when it's a cut face, and it's that part's own hatching
  (rule 2, src/paint.stet). Painting it is only tested.

**Overlaps** (rules 4 to 6). The program only looks for them where it can't rule them out.
- Two shapes are never taken for a fit if their parts share metal there (src/fits.stet). That's in
  exact geometry, on a grid of picometres, at every size and position.
- A region of the picture only passes over a suspected overlap if the bounds on the shapes' depths
  rule it out (src/culling.stet). Those bounds are only tested.
- Wherever it looks, it finds any two parts that share a depth behind a pixel, even if that's hidden
  or cut away. It never counts two that only touch. The depths are only tested, as above.
- The report has one line for each pair that was found, with both names, or says "no overlaps" if
  there's none. Once it's printed, the exit code that's chosen is 0 exactly when no overlap was found,
  and no water was found to leak, miss a point or mix.

**Which hatching a part gets** (src/hatching.stet). These speak of *neighbours*: parts that the program
hasn't found to be apart. Parts that touch are proved to be neighbours. That other parts aren't is
only tested, with up to 1,000 holes in each. So the proofs don't stop a part that touches nothing from
losing its named weave, or a body and its plugs from being taken for a crowd.
- Parts that touch get different weaves or different gaps, whatever the `hatch` lines say. They get
  different weaves unless both are in a group where each is a neighbour of six others in it (rule 3).
- A part only gets wider gaps if each closer hatching is on a neighbour, or has a weave that's named
  for one.
- A part has its named weave, with the closest gaps, unless an earlier neighbour is named that weave
  and has it. For a scene where any part has six neighbours or more, this is only proved if each such
  part has a named weave that none of its earlier neighbours is named.

**One straight step of a water** (rules 8 and 9, src/barriers.stet). Finding where the step crosses
each shape is only tested, and so is that water takes all the clear steps and no others.
- Only a stopper, or what a part's own lines add and subtract, can block it.
- All of that does block it, however thin, unless it's taken for a seam with no thickness, as where two
  holes meet end to end. That real metal is never taken for a seam is only tested.

**The frame and the file.**
- In deciding which sides of a hole a shape sticks out of, no metal is overlooked, however thin
  (rule 7, src/remains.stet). Measuring that metal and fitting the frame to it are only tested.
- Each band of the PNG is compressed as the right number of rows, at the picture's width. That its
  bytes unpack to those pixels is only tested.

src/reference has a plain version for one line of sight, with proofs of its own. Only tests run it.

## What's checked as it runs
The command panics if one of these is false.
- A region's shapes, and a tile's, come in the scene's order.
- The bands add up to width times height pixels. This is checked before the PNG is written.

## What's only tested
Everything in this section is tested, and none of it is proved. The random scenes include some from
micrometres to metres across, anywhere out to 10,000 mm, with fits that miss by 0.001 mm and faces that
are seen all but edge-on.

**The picture and the overlaps.**
- Leaving out hidden shapes and taking shortcuts in painting change no pixel (rule 6), and each stage
  hands the next its shapes, its suspects and its overlaps (src/stage.stet, src/tiles.stet,
  src/draw.stet). The pixels and overlaps of random scenes are compared with those of a plain program
  that has no tiles (src/reference/picture.tests).
- The places where a line of sight crosses a shape or the wedge are worked out in floats. Every pixel
  of scenes near the origin, and the overlaps of all sizes of scene, are compared with a slow model
  (src/plain.tests). Other tests check that a region's bounds hold those crossings.
- The frame holds all the metal (rule 7), and fits what one block leaves of a shape. It's compared with
  a slow search along the metal's edges (src/edges.tests).
- Exact fits get equal depths, so they aren't reported from any side. A fit that's 0.001 mm too tight is
  reported, where a line of sight meets it.
- The usual fits are cleared before the drawing begins, which only matters for speed.

**The hatching.**
- The weaves' lines run different ways and cross every row and column, and different hatching numbers
  look different. The hatching and the red are painted in the right places.
- Slanted walls are found, and get weaves that cross them (rule 2). The proofs above still hold after
  that: each change of weave is checked against them as it's made, and dropped if it fails.
- Holes never make parts count as touching (rule 13).
- In any scene, a part only lacks its named weave if a neighbour has that weave. The search keeps all
  the named weaves if it can, and is compared in small scenes with trying every choice.
- `hatch` lines change nothing but the hatching (rule 11). Only the choice of hatching reads them.

**The water.**
- The places where a water's step crosses a shape are worked out in floats, with a margin on the side
  of the metal. Steps, cells and ways out are compared with the slow model.
- Water is stopped by foils and exact fits, and gets through 0.25 mm holes, in pipes that run many ways.
  In random assemblies, it gets wherever a ball wanders (rules 8 and 9).
- Water in an open tube or slot of any size leaks or is refused. A water reaches its own start, and the
  report gives the ball's size when that has grown (rule 12).
- A gap that's taken to be open all over a plot of columns has no metal, and level fins cost little.
- The report is the same for any wedge, view or size (rule 10). The water's code isn't given them.
- Volumes are sampled, and are within 0.6% in the tests.
- The right points are refused or missed, the right waters mix, and the report has the right words for
  all that. The tint and the leaks' lines are painted in the right places.

Reading scenes, the shading, the report's order and numbers, the choice of its stream, and the PNG file
are only tested too.

## How it works
The picture is drawn in bands of 60 rows, on all cores, and is never in memory uncompressed
(src/draw.stet).

1. Pairs of shapes that are apart, or where one sits in a hole that was drilled for it, are cleared.
   The rest are suspected of overlapping (src/fits.stet). This is all in whole numbers
   (src/measure.stet).
2. Shapes are sorted into tiles of 14 by 15 pixels (src/tiles.stet). A tile leaves out those that
   are sure to be hidden, unless they're near a suspected overlap (src/bounds.stet,
   src/culling.stet). If that leaves a single face, the tile is painted with it.
3. In the other tiles, shapes are crossed by 16 lines of sight at a time (src/solids.stet). From
   there on depths are integers: each pixel builds a short list of spans for each part
   (src/spans.stet), and then finds what's seen and what overlaps (src/lines.stet, src/sight.stet).
   Surfaces that coincide get identical depths (src/surfaces.stet), so there's no tolerance to tune.
4. Only the pixels that differ from those above them go on to be compressed (src/paint.stet,
   src/png.stet).

The hatching is chosen before the bands are drawn, in stages that src/hatching.stet lists. src/ink.stet
says what each hatching looks like.

Water is poured before all of that (src/filling.stet).

1. It moves between the nodes of a lattice, 0.14 mm apart, so that the ball always holds one
   (src/lattice.stet). Each step is crossed with the shapes themselves, so there's no wall too thin
   to stop it (src/barriers.stet).
2. An upright run of open nodes is one cell. A run that's the same in a whole plot of 16 by 16 columns
   is one cell for them all, whatever is above or below it. Cells are only found where water comes
   (src/survey.stet, src/flood.stet).
3. A point is wet if it has a clear line to a wet node beside it. That decides each pixel's tint, and
   corrects the volume along the walls (src/volume.stet).

## Speed
These are for one picture, on four cores with AVX-512. With only AVX2 it takes a quarter longer.

| Scene | Size | Time | Memory |
|-|-|-|-|
| The valve | 1600 by 1200 | 5 ms | 5 MB |
| The valve | 7016 by 4961 | 11 ms | 6 MB |
| Three brew groups, of 93 parts and 10,000 shapes | 7016 by 4961 | 15 ms | 9 MB |

`python3 bench/manual.py tmp/main` times the last two from eight viewpoints, and compares builds if
you name several. The compression is chosen for speed, and those files are about 1.2 MB each.
Choosing the hatching compares every pair of parts, which takes 8 s for 100,000 of them. It takes
longer where the weaves are hard to share out: 5 s for 2,500 domes that are cut from overlapping
spheres. With `hatch` lines, large scenes can take about three times as long. Parts that have to give
way cost more: 4 s for 10,000 brass pins in a brass plate. Finding thin walls compares the cut edges
of each part, which takes 1 s for a part with 8,000 shapes that are all cut.
Where a tile has more than 48 added shapes of one part, none of them is left out. At 7016 by 4961, a
part with 48 wide fins takes 0.03 s, one with 49 takes 0.9 s, and one with 100 takes 3.5 s.

Water spreads on one core. Its time and memory go mostly by the area of the curved and slanted faces
that it wets, and by the length of the level faces' edges. These are at 1600 by 1200, and 7016 by 4961
adds about a second.

| With water | Time | Memory |
|-|-|-|
| The valve | 0.1 s | 13 MB |
| Three brew groups, each in a box of stoppers | 1 s | 70 MB |
| A square tank, 380 mm long, with 50 level fins and a dry round cover | 1.5 s | 220 MB |
| The same fins in a round boiler on its side | 5 s | 750 MB |
| A round boiler, 400 mm across | 8 s | 600 MB |
| A 400 mm tank with 100 rods across it, each 20 mm thick | 20 s | 2 GB |
