# Notes

## Open questions
- **Does a locked piece have to match the detail of pieces that are as important?** It can't, once
  they shrink. So a piece has either an importance or a locked size, and never both.
- **What does an importance of 2 buy?** Here it's twice the pixels for each unit of surface area,
  which is 1.41 times as many along a side.
- **Is padding wanted at a sheet's edge?** The spec asks for it only between pieces, so a piece may
  touch the edge. A texture that repeats can bleed across it.
- **What if twins differ in importance, or only one is locked?** They couldn't share their pixels
  and keep their own sizes, so the job is refused.

## Rules that must always hold
1. **No overlap.** Two pieces never share a pixel, unless I marked them as twins.
2. **Padding.** There are at least as many pixels between two pieces as I asked for.
3. **Even detail.** Pieces of equal importance get the same detail per unit of surface.
4. **Locks.** A piece whose size I locked is never shrunk.
5. **Nothing is lost.** Every piece lies wholly on one of the sheets that my client allows, or else
   I'm told why not.
6. **Rotations.** A piece is only turned by an angle that I permitted.
7. **Twins.** Mirrored twins lie on top of each other, so that I paint them once.
