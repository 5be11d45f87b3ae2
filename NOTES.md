# Notes

## Rules that must always hold
1. A part is the metal that I added, less what I subtracted, in the order that I wrote. A hole that I
   drill in one part never takes metal from another.
2. Only a face that the cutaway made is hatched, and every such face is. A cut wall shows hatching
   along its length, however thin, if there's a pixel between its outlines. That holds for every
   upright or level wall, and for a slanted one within README.md's limit.
3. Two parts that touch never have the same hatching. Within README.md's limit, they never have lines
   that run just the same ways.
4. Every overlap on a pixel's line of sight is reported, even if it's hidden or cut away.
5. Parts that fit exactly aren't reported as overlapping.
6. Sorting shapes into tiles changes nothing that I see, even where a tile skips its pixels' lists of
   depths.
7. All the metal that my holes leave is inside the frame.
8. Water never passes through metal, a stopper or an exact fit.
9. Within README.md's limit, water gets through every open way, even if it's hidden or cut away.
10. What's reported of the water doesn't depend on the wedge, the view or the picture's size.
11. A `hatch` line changes only the hatching on cut faces: never a colour, an outline, the frame, or
    what's reported of overlaps and water.
12. "No leak found" is never said of a water that had no room to start, and gives the ball's size
    whenever the metal's size has grown it. A water that isn't refused reaches its own start.
13. Perforating a part never makes it count as touching one that's plainly clear of it.

## Other rules
### Scenes
- Blocks are square to the axes.
- A scene needn't have a wedge, and can't have two. Without one, the whole assembly is drawn.
- A part needs a name of its own, and must begin with an `add`. A water may have the name of a part.
- A fourth decimal place is refused and never rounded, since that could make or hide an overlap.
- A number that's too large is refused for its size, however many digits it has, in an option too.

### The picture
- If the holes leave nothing, the picture is blank.
- A face that a part already had isn't hatched, even if it lies exactly on the wedge's plane. Where
  two shapes of one part meet on that plane, the metal is solid, so the cut is hatched.
- No hatching is upright or level. At the default size, each of the closest weaves inks an upright or
  level wall at least once in every 40 pixels.
- Parts that are near each other, but plainly apart, can share a weave.
- The picture is saved even if there are overlaps. It may replace any file but the scene.
- If the picture goes to standard output's file or pipe, the report goes to standard error.

### Overlaps
- A press fit is an overlap. There's no allowance, and 0.001 mm too much counts.
- Where overlapping parts are both seen at one depth, the pixel shows the one whose metal began
  nearer the viewer, or else the one that's earlier in the file.

### Water
- Two holes that meet end to end, or a hole that's flush with a face, are open to water. Two holes
  that only graze each other aren't.
- A dry face or a cut face is never tinted. A face that a stopper covers is dry.
- A water's colour goes by its place in the scene, even if earlier ones mix or leak. Two waters that
  leak from one chamber aren't mixed, so each keeps its colour.
- A point that's in both a part and a stopper is refused in the part's name. No picture is saved.
