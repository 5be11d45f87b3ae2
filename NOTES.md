# Notes

## Open questions
- Should "down to" also count vast stoppers? It gives the ball that the metal's size sets, as the
  ticket says. Over 200 mm outside the metal, stoppers can grow the ball further (README.md), and the
  report doesn't say so.
- Should a slanted tube in a crowd be hatched at any cost? Where the weaves have run out, I took
  "different weaves for touching parts come first" to apply. A tube that has wider gaps, or whose weave
  is why a neighbour has them, keeps its weave, and so can be blank.

## Rules that must always hold
1. A part is the metal that I added, less what I subtracted, in the order that I wrote.
2. A hole that I drill in one part never takes metal from another.
3. Only a face that the cutaway made is hatched, and every such face is. An upright or level cut
   wall shows hatching along its length, however thin, if there's a pixel between its outlines.
4. Two parts that touch never have the same hatching. Within README.md's limit, they never have lines
   that run just the same ways.
5. Every overlap on a pixel's line of sight is reported, even if it's hidden or cut away.
6. Parts that fit exactly aren't reported as overlapping.
7. Sorting shapes into tiles changes nothing that I see.
8. All the metal that my holes leave is inside the frame.
9. Water never passes through metal, a stopper or an exact fit.
10. Within README.md's limit, water gets through every open way, even if it's hidden or cut away.
11. What's reported of the water doesn't depend on the wedge, the view or the picture's size.
12. A `hatch` line changes only the hatching on cut faces: never a colour, an outline, the frame, or
    what's reported of overlaps and water.
13. "No leak found" is never said of a water that had no room to start, and gives the ball's size
    whenever the metal's size has grown it. A water that isn't refused reaches its own start.
14. Perforating a part never makes it count as touching one that's plainly clear of it.
15. Within README.md's limit, a slanted cut wall shows hatching along its length.

## Other rules
- Blocks are square to the axes, and needn't turn.
- A press fit is an overlap. There's no allowance, and 0.001 mm too much counts.
- An overlap that no line of sight meets needn't be reported, so long as README.md warns of it.
- A tile may skip its pixels' lists of depths, so long as nothing that I see changes.
- A face that a part already had isn't hatched, even if it lies exactly on the wedge's plane. Where
  two shapes of one part meet on that plane, the metal is solid, so the cut is hatched.
- A scene needn't have a wedge, and can't have two. Without one, the whole assembly is drawn.
- If the holes leave nothing, the picture is blank.
- Where overlapping parts are both seen at one depth, the pixel shows the one whose metal began
  nearer the viewer, or else the one that's earlier in the file.
- No hatching is upright or level. At the default size, each of the closest weaves inks an upright or
  level wall at least once in every 40 pixels.
- A part only gets wider gaps if each closer hatching is on a part that may touch it, or has the
  weave that's named for such a part. Parts that are near each other, but plainly apart, can share a
  weave.
- A part has the weave that's named for its material, except where it has to give way for rule 4.
  Of two touching parts that are named one weave, the later gets another, with no warning.
- If no part's material has a `hatch` line, the materials make no difference to the hatching.
- A part needs a name of its own, and must begin with an `add`.
- A fourth decimal place is refused and never rounded, since that could make or hide an overlap.
- A number that's too large is refused for its size, however many digits it has, in an option too.
- The picture is saved even if there are overlaps. It may replace any file but the scene.
- If the picture goes to standard output's file or pipe, the report goes to standard error.
- Two holes that meet end to end, or a hole that's flush with a face, are open to water. Two holes
  that only graze each other aren't.
- A dry face or a cut face is never tinted. A face that a stopper covers is dry.
- Two waters that leak from one chamber aren't mixed, and each keeps its colour.
- A water may have the name of a part.
- A water's colour goes by its place in the scene, even if earlier ones mix or leak.
- A point that's in both a part and a stopper is refused in the part's name. No picture is saved.
