# Notes

## Open questions
- SPEC.md gives no file format, so README.md defines one. Its blocks are square to the axes, while
  a cylinder can point any way. Do blocks need to be turned too?
- Is a press fit an overlap? Here it is: there's no allowance, and 0.001 mm too much is reported.

## Rules that must always hold
1. A part is the metal that I added, less what I subtracted, in the order that I wrote.
2. A hole that I drill in one part never takes metal from another.
3. Only a face that the cutaway made is hatched, and every such face is.
4. Two parts that touch never have the same hatching.
5. Every overlap on a pixel's line of sight is reported, even if it's hidden or cut away.
6. Parts that fit exactly aren't reported as overlapping.
7. Sorting shapes into tiles changes nothing that I see.
