# cutaway

Draws drilled and assembled metal parts with a wedge cut away, as a shaded PNG with hatched cut
faces, and reports where parts overlap.

    stet build
    tmp/main examples/valve.scene -o valve.png
    tmp/main examples/valve.scene -o front.png --azimuth -90 --elevation 0 --width 900 --height 900

The picture is 1600 by 1200 unless you choose, and up to 8192 a side. The view is orthographic, with
z up, and by default looks into the wedge. `--azimuth` is in degrees around z from the x axis, and
`--elevation` in degrees above the horizon.

## Scenes
This is examples/long-pin.scene:

    # A pin that's 0.25 mm too long for its hole.
    wedge z through 0,0,0 from -90 to 0

    part plate brass
      add block -10,-10,0 10,10,8
      subtract cylinder 0,0,9 0,0,3 diameter 6

    part pin steel
      add cylinder 0,0,2.75 0,0,14 diameter 6
      add sphere 0,0,16 diameter 9

| Line | Meaning |
|-|-|
| `part NAME MATERIAL` | Begins a part, of brass, bronze, copper, steel, rubber or ptfe. |
| `add SHAPE`, `subtract SHAPE` | Changes that part alone. Lines apply in order, so an `add` can fill an earlier hole. |
| `wedge AXIS through X,Y,Z from A to B` | Cuts away the angles A to B, at most 180 degrees, around a line along x, y or z. Around z, 0 is +x and 90 is +y. Around x they're +y and +z, and around y, +z and +x. |

A shape is `block CORNER CORNER`, `cylinder END END diameter D` or `sphere CENTER diameter D`.
Lengths are in millimetres, to three decimal places, and up to 10,000. `#` begins a comment.

## Overlaps
    $ tmp/main examples/long-pin.scene -o pin.png
    overlap: plate and pin, behind 24,573 pixels; longest 0.6093 mm, at pixel 769,729, around -2.544,0.982,2.875

Each pair of parts gets a line, with the longest stretch that they share on any line of sight, and
the point in the middle of it. That's over 0.25 mm here because the view is slanted. In the picture,
an overlap is red where it's exposed, and tinted where it's hidden or cut away.

Parts that fit exactly don't overlap. Each pixel has one line of sight, measured in steps of
0.0001 mm, so an overlap that falls between lines or steps is missed.

The exit code is 0 if there are no overlaps, 1 if there are, 2 for a wrong scene or option, and 3 if
the picture or the report couldn't be written.

## How it works
Shapes are sorted into tiles of 16 by 16 pixels (src/tiles.stet), and crossed by 16 lines of sight
at a time (src/solids.stet). From there on depths are integers: each pixel builds a short list of
spans for each part (src/spans.stet), and then finds what's seen and what overlaps (src/sight.stet).
Surfaces that coincide get identical depths (src/surfaces.stet), so there's no tolerance to tune.

On four cores, the valve takes 0.03 s, and a plate with 10,000 holes 0.15 s. The largest picture
takes about a second and 1.3 GB. Choosing the hatching compares every pair of parts, which takes
8 s for 100,000 of them.

## What's proved
These are about one line of sight, once its depths are integers:
- Adding or subtracting a shape changes exactly that shape's depths in a part's list, and leaves no
  seam inside the metal.
- What's seen is the nearest metal outside the wedge. It counts as a cut face exactly when the wedge
  took the same span's metal from just in front of it.
- Any two spans that share a depth are found, and spans that only touch aren't. Collecting those
  loses no pair of parts, and makes none up.

And for a whole scene, two parts whose bounding boxes meet get different hatching numbers.

## What's only tested
- The geometry, the tiles and the loop that joins the proved steps, including that a hole stays in
  its own part. Every pixel of random scenes is compared with a slow model (src/plain.tests).
- That exact fits aren't reported from any side, and that 0.001 mm more is.
- That a bounding box holds its part, that different hatching numbers look different, and that the
  hatching is painted on cut faces alone.
- Reading scenes, the shading, the report's wording and numbers, and the PNG file.
