# Notes

## Rules that must always hold
1. **No overlap.** Two pieces never share a pixel, unless I marked them as twins.
2. **Padding.** There are at least as many pixels between two pieces as I asked for.
3. **Even detail.** Pieces of equal importance get the same detail per unit of surface.
4. **Least detail.** If I set one, no piece that isn't locked ever comes back with less than that
   times its importance.
5. **Locks.** A piece whose size I locked is never shrunk.
6. **Nothing is lost.** Every piece lies wholly on one of the sheets that my client allows, or else
   I'm told why not.
7. **Margin.** No part of any piece lies in the margin, along any edge of any sheet.
8. **Rotations.** A piece is only turned by an angle that I permitted.
9. **Twins.** Mirrored twins lie on top of each other, so that I paint them once. One that's off its
   original always tells me by how much.
10. **Pins stay.** A pinned piece never moves, turns or changes size. One that's pinned from a layout
    has every point just where it was, whatever became of its twins. If it can't stay, I'm told why.
11. **Any layout can be pinned,** in whole or in part, if its pieces and settings are the same, and
    those that lie on each other are still marked as twins, with the flip that's between them.
    Rounding never turns its pins away. But a scale below 1e-30 makes a bad pin, and pieces that are
    left without a pin aren't sure of room.
12. **Pins excuse nothing:** no overlap, too little padding, forbidden angle or place in the margin.
    For pinned pieces and their twins alone, a billionth of a pixel may be put down to rounding.
13. **Locked pieces aren't blamed for the rest.** Lack of room is only blamed on a locked piece if the
    locked and pinned ones, in the same order, get no layout by themselves. It's never blamed on a
    pinned one.

## Other rules

### Pixels
- A piece takes every pixel that it covers at all, and always at least one. Padding is whole rows or
  columns between those pixels, so across a diagonal the gap is up to 1.41 times as wide.
- A sheet's size includes its margin, and places are measured from the corner of the whole sheet. A
  piece may lie right against the margin or the sheet's edge, with no padding there.
- Rounding can cost a pixel, unless a piece or its original is pinned.
  - Without a pin, a locked piece may not overhang even by rounding, so leave a pixel spare in an
    exact fit. A tile of 7.55 that's locked at 500 / 7.55 takes 501 pixels. With a margin, any piece
    that's a whole number of pixels wide only to within rounding may take one more, so that no corner
    is rounded into the margin.
  - With a pin, it doesn't take a pixel that it reaches into by less than its share of rule 12's
    billionth, which is just under half. A speck or a hairline that's that near to the line between
    two pixels may count as being in either, and only clashes if both would. At the margin, it counts
    as being in the pixel that's inside.

### Sizes and sheets
- A piece's flat area is what's inside its outline and outside its holes, wherever those lie. An
  outline may cross itself. Then nothing is put on any part that it goes around, and a part counts
  each time that it's gone around, whichever way. Each hole over it takes one of those times off.
- A locked piece isn't grown, and the maximum and the least detail don't apply to it. A pinned piece
  counts as locked at its pin's scale. If no piece has an importance, a layout reports no detail.
- All sheets share one detail, and a piece is never cut. So one very long piece shrinks the rest.
- Sheets that have a pin are filled first, holes included. Another is only begun for a piece that fits
  on none of those in use, and it's the lowest that's empty. The sheets used run up to the last that
  has a piece, even if an earlier one is empty.
- The same job always gets the same layout.
- A job that falls short of its least detail is tried at exactly that, and gets that layout if it
  fits. A job that's refused without a least detail keeps that refusal.
- Hundreds of narrow pieces that nearly fill their sheets are tried in just one order, which saves
  time and costs about 1% of their detail. The try at a least detail still gets the other orders.

### Twins and pins
- A piece may have several twins, but a twin can't be an original. Twins need the same importance, or
  all to be locked, and are refused otherwise.
- Twins have to permit a common angle, which is reported as the original lists it. Angles that differ
  by whole turns are the same, unless rounding parts them, as it does 0.1 and -359.9.
- Twins that don't match each keep their own scale, and room is kept for both. A piece's center is
  that of its bounding box, so a locked twin moves if its pinned original is extended on one side.
  Without a pin, that center is also the piece's pivot.
- A twin's mismatch is the farthest that any corner of it or of its original, as placed, lies from the
  other one's border, holes included. It's right to a millionth of a pixel. Twins with the same
  corners, joined in another order, report 0, and so does a piece that isn't marked as a twin.
- A pin puts its `pivot`, in the outline's units, at its `target` on the sheet. It may hold a flip, and
  one from a layout always does. The piece comes back with that flip, twin or not. A twin that's
  locked, or whose pin has no flip, gets its original's flip on top of its own mark. Any other piece
  whose pin has no flip is unflipped.

### Refusals
Each name here follows `sheet_packer_Problem_` in `refusal.kind`.
- Bad settings are reported before anything that's wrong with a piece, and name no piece. A sheet is 1
  to 65,536 pixels wide, and the padding is 0 to 65,536. The least detail may equal the maximum, but
  not exceed it. The margin is checked last, and is `bad_margin` if it's negative or leaves no pixel
  in the middle.
- Coordinates, a pin's too, are within 1e30 of 0. Surface areas, importances, locked and pinned scales
  and the least and maximum detail are from 1e-30 to 1e30. A flat area is at least 1e-30, and more
  than mere rounding, which is the length of its border times 1e-15 of its largest coordinate.
- Pins are checked after the rest of a job, shared rotations included, and before any packing. The
  first of these reasons that applies to any piece names the first piece that it applies to.
  - `bad_pin`: Its pin has a negative sheet, or a number that's outside the limits.
  - `forbidden_angle`: It, or one of its twins, doesn't permit its pin's rotation.
  - `parted_twins`: It's a pinned twin, and its original isn't pinned on the same sheet at the same
    angle, with their centers within a millionth of a pixel. Or its pin holds a flip other than the
    one that it would get anyway. Flipping both ways isn't taken for half a turn.
  - `off_sheet`: It isn't wholly on a sheet that's allowed, or it reaches into the margin.
  - `clash`: It overlaps an earlier pinned piece, or lacks the padding from it. The message also names
    the earliest such piece.
- There are three reasons for lack of room.
  - `no_room`: The job still doesn't fit with every piece that isn't locked shrunk to one pixel.
  - `too_large`: At the least detail, some piece doesn't fit inside the margin of an empty sheet at
    any angle that it and its twins permit. It names the first such piece.
  - `too_crowded`: At the least detail, each piece would fit alone. It names one that found no room,
    and that isn't locked.
- For those three, `off_sheet` and `clash`, a piece counts together with its twins, and the original is
  named. In finding the first, a twin counts at its own place in the list for `too_large`, and at its
  original's place for `off_sheet` and `clash`.
