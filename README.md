# cutaway

Draws drilled and assembled metal parts with a wedge cut away, as a shaded PNG with hatched cut
faces, and reports where parts overlap.

    stet build
    tmp/main examples/valve.scene -o valve.png
    tmp/main examples/valve.scene -o front.png --azimuth -90 --elevation 0 --width 900 --height 900

The picture is 1600 by 1200 unless you choose, and up to 8192 a side. The view is orthographic, with
z up, and by default looks into the wedge. `--azimuth` is in degrees around z from the x axis, and
`--elevation` in degrees above the horizon.

## Scenes
This is examples/long-pin.scene:

    # A pin that's 0.25 mm too long for its hole.
    wedge z through 0,0,0 from -90 to 0

    part plate brass
      add block -10,-10,0 10,10,8
      subtract cylinder 0,0,9 0,0,3 diameter 6

    part pin steel
      add cylinder 0,0,2.75 0,0,14 diameter 6
      add sphere 0,0,16 diameter 9

| Line | Meaning |
|-|-|
| `part NAME MATERIAL` | Begins a part, of brass, bronze, copper, steel, rubber or ptfe. |
| `add SHAPE`, `subtract SHAPE` | Changes that part alone. Lines apply in order, so an `add` can fill an earlier hole. |
| `wedge AXIS through X,Y,Z from A to B` | Cuts away the angles A to B, at most 180 degrees, around a line along x, y or z. Around z, 0 is +x and 90 is +y. Around x they're +y and +z, and around y, +z and +x. |

A shape is `block CORNER CORNER`, `cylinder END END diameter D` or `sphere CENTER diameter D`.
Lengths are in millimetres, to three decimal places, and up to 10,000. `#` begins a comment.

## Overlaps
    $ tmp/main examples/long-pin.scene -o pin.png
    overlap: plate and pin, behind 24,573 pixels; longest 0.6093 mm, at pixel 769,729, around -2.544,0.982,2.875

Each pair of parts gets a line, with the longest stretch that they share on any line of sight, and
the point in the middle of it. That's over 0.25 mm here because the view is slanted. In the picture,
an overlap is red where it's exposed, and tinted where it's hidden or cut away.

Parts that fit exactly don't overlap. Each pixel has one line of sight, measured in steps of
0.0001 mm, so an overlap that falls between lines or steps is missed.

The exit code is 0 if there are no overlaps, 1 if there are, 2 for a wrong scene or option, and 3 if
the picture or the report couldn't be written.

## How it works
The picture is drawn in bands of 60 rows, on all cores, and is never in memory uncompressed
(src/draw.stet).

1. Pairs of shapes that are apart, or where one sits in a hole that was drilled for it, are cleared.
   The rest are suspected of overlapping (src/fits.stet).
2. Shapes are sorted into tiles of 14 by 15 pixels (src/tiles.stet). A tile leaves out those that
   are sure to be hidden, unless they're near a suspected overlap (src/bounds.stet,
   src/culling.stet). If that leaves a single face, the tile is painted with it.
3. In the other tiles, shapes are crossed by 16 lines of sight at a time (src/solids.stet). From
   there on depths are integers: each pixel builds a short list of spans for each part
   (src/spans.stet), and then finds what's seen and what overlaps (src/sight.stet). Surfaces that
   coincide get identical depths (src/surfaces.stet), so there's no tolerance to tune.
4. Only the pixels that differ from those above them go on to be compressed (src/paint.stet,
   src/png.stet).

## Speed
These are for one picture, on four cores with AVX-512. With only AVX2 it takes a quarter longer.

| Scene | Size | Time | Memory |
|-|-|-|-|
| The valve | 1600 by 1200 | 5 ms | 5 MB |
| The valve | 7016 by 4961 | 11 ms | 6 MB |
| Three brew groups, of 93 parts and 10,000 shapes | 7016 by 4961 | 15 ms | 9 MB |

`python3 bench/manual.py tmp/main` times the last two from eight viewpoints, and compares builds if
you name several. The compression is chosen for speed, and those files are about 1.2 MB each.
Choosing the hatching compares every pair of parts, which takes 8 s for 100,000 of them.

## What's proved
- On each line of sight, a span replaces what's been seen so far exactly when it begins nearer and
  reaches outside the wedge. What's seen in the end is never inside the wedge, and only a span that
  began inside it is marked as cut.
- Collecting the clashes that were found loses no pair of parts, and makes none up.
- Two parts whose bounding boxes meet get different hatching numbers.

src/reference has a plain version for one line of sight, which only the tests run. Of that version,
more is proved:
- Adding or subtracting a shape changes exactly that shape's depths in a part's list, and leaves no
  seam inside the metal.
- What's seen is the nearest metal outside the wedge. It counts as a cut face exactly when the wedge
  took the same span's metal from just in front of it.
- Any two spans that share a depth are found, and spans that only touch aren't.

## What's only tested
- That the command's own span lists, what it sees and the clashes that it finds are the plain
  version's. They're compared lane by lane.
- That clearing fits, leaving shapes out of tiles and the shortcuts in painting change nothing. The
  pixels and overlaps of random scenes are compared with those of a plain program that has none of
  them (src/reference/picture.tests).
- The geometry, and that a hole stays in its own part. Every pixel of random scenes is compared with
  a slow model (src/plain.tests).
- That exact fits aren't reported from any side, and that 0.001 mm more is.
- That a bounding box holds its part, that different hatching numbers look different, and that the
  hatching is painted on cut faces alone.
- Reading scenes, the shading, the report's wording and numbers, and the PNG file.
