# Notes

## Open questions
- **Does a locked piece have to match the detail of pieces that are as important?** It can't, once
  they shrink. So a piece has either an importance or a locked size, and never both.
- **What does an importance of 2 buy?** Here it's twice the pixels for each unit of surface area,
  which is 1.41 times as many along a side.
- **Is padding wanted at a sheet's edge?** The spec asks for it only between pieces, so a piece may
  touch the edge. A texture that repeats can bleed across it.
- **What if twins differ in importance, or only one is locked?** They couldn't share their pixels
  and keep their own sizes, so the job is refused.
- **What if twins don't quite match, in outline or in surface area?** Even detail comes first, so
  each keeps its own scale. They're centered on each other by their bounding boxes, room is kept for
  both, and the mismatch isn't reported. That includes a twin that was flattened at another angle,
  which isn't turned to match.
- **Should a job be refused when its detail is useless?** There's no least detail. A sliver that has
  a real surface is stretched until that surface gets its share, and the rest shrink with it. One
  line that was rounded to 32-bit floats left its neighbor 0.04 pixels wide, and `pack` succeeded.
  A `min_detail` setting could refuse that.
- **May a locked piece overhang by a hair of rounding?** It may not, since the padding is "at least".
  So a tile that's 7.55 wide, locked at 500 / 7.55, takes 501 pixels, and four are refused on a sheet
  of 1,000. Up to three in ten such exact fits are. Forgiving a billionth of a pixel would let them
  in, and would loosen rules 1, 2 and 5 by as much.
- **Are twins' angles the same if only rounding parts them?** They aren't. As floats, 0.1 and -359.9
  don't differ by just a whole turn, so twins that list only those are refused. Forgiving that would
  loosen rule 6.

## Rules that must always hold
1. **No overlap.** Two pieces never share a pixel, unless I marked them as twins.
2. **Padding.** There are at least as many pixels between two pieces as I asked for.
3. **Even detail.** Pieces of equal importance get the same detail per unit of surface.
4. **Locks.** A piece whose size I locked is never shrunk.
5. **Nothing is lost.** Every piece lies wholly on one of the sheets that my client allows, or else
   I'm told why not.
6. **Rotations.** A piece is only turned by an angle that I permitted.
7. **Twins.** Mirrored twins lie on top of each other, so that I paint them once.

## Other rules
- A piece takes every pixel that it covers at all, and always at least one. Padding is whole rows
  or columns between those pixels, so across a diagonal the gap is up to 1.41 times as wide.
- Without a maximum detail, pieces grow as well as shrink. A locked piece does neither, and the
  maximum doesn't apply to it.
- All sheets share one detail, and a piece is never cut. So one very long piece shrinks the rest.
- A sheet is only begun for a piece that fits on none of the earlier ones.
- The same job always gets the same layout. It's a good one, and seldom the best, so locked pieces
  may be refused though some arrangement of them would fit.
- A job is refused for lack of room only when it still doesn't fit with every piece that isn't locked
  shrunk to one pixel. Short of that, the detail that's returned shows how far they shrank.
- A refusal for lack of room names the original, even if it's a twin of it that's too large.
- A piece may have several twins, but a twin can't be an original. They have to permit a common
  angle, where angles that differ by whole turns are the same. It's reported as the original lists it.
- A piece's flat area is what's inside its outline and outside its holes, wherever those lie. An
  outline may cross itself. Then nothing is put on any part that it goes around, and a part counts
  each time that it's gone around, whichever way. Each hole over it takes one of those times off.
- A piece with no flat area or no surface area is refused. So is one whose flat area could be mere
  rounding: no more than the length of its border times 1e-15 of its largest coordinate.
- A sheet is 1 to 65,536 pixels wide, and the padding is 0 to 65,536. Coordinates are within 1e30 of
  0. Surface areas, importances, locked scales and the maximum detail are from 1e-30 to 1e30, and a
  flat area is at least 1e-30.
