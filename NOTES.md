# Notes

## Open questions
None.

## Rules that must always hold
1. **No overlap.** Two pieces never share a pixel, unless I marked them as twins.
2. **Padding.** There are at least as many pixels between two pieces as I asked for.
3. **Even detail.** Pieces of equal importance get the same detail per unit of surface.
4. **Locks.** A piece whose size I locked is never shrunk.
5. **Nothing is lost.** Every piece lies wholly on one of the sheets that my client allows, or else
   I'm told why not.
6. **Rotations.** A piece is only turned by an angle that I permitted.
7. **Twins.** Mirrored twins lie on top of each other, so that I paint them once.
8. **Least detail.** If I set one, no piece that isn't locked ever comes back with less than that
   times its importance.
9. **Mismatch.** A twin that's off its original always tells me by how much.
10. **Pins stay.** A pinned piece never moves, turns or changes size. One that's pinned from a layout
    has every point just where it was, whatever became of its twins. If it can't stay, I'm told why.
11. **Any layout can be pinned,** in whole or in part, if pieces that lie on each other are still
    marked as twins, with the flip that's between them. Rounding never turns its pins away, if those
    pieces and the settings are the same. Two things limit this:
    - A placement with a scale below 1e-30 is outside the usual limits, and so is a bad pin. It takes
      numbers near those limits to get one, such as importances of 1e-30 and 1e30 in one job.
    - Pieces that are left without a pin aren't sure of room, since they're packed afresh. They may
      get less detail than before, and if they're locked or held to the old detail, the job may be
      refused though it fitted once. Pinning them too avoids that.
12. **Pins excuse nothing:** no overlap, too little padding, forbidden angle or place in the margin.
    For pinned pieces and their twins alone, a billionth of a pixel may be put down to rounding.
13. **Margin.** No part of any piece lies in the margin, along any edge of any sheet.
14. **Locked pieces aren't blamed for the rest.** If the locked and pinned pieces get a layout by
    themselves, adding pieces that can shrink never gets a locked one blamed for lack of room.

## Other rules
- A piece has just one of an importance, a lock and a pin. Importance is by area, so twice as much
  gets 1.41 times the pixels along a side.
- A piece takes every pixel that it covers at all, and always at least one. Padding is whole rows
  or columns between those pixels, so across a diagonal the gap is up to 1.41 times as wide.
- Padding lies between pieces, and not at a sheet's edge or its margin.
- The margin is 0 unless it's set. Places are measured from the corner of the whole sheet, whose size
  includes the margin. Not even rounding puts a corner in it, unless rule 12 allows that. So with
  a margin, a piece that's a whole number of pixels wide only to within rounding may take one more.
- A locked piece may not overhang, even by rounding, unless it or its original is pinned.
- Without a maximum detail, pieces grow as well as shrink. A locked piece does neither, and the
  maximum and the least detail don't apply to it.
- All sheets share one detail, and a piece is never cut. So one very long piece shrinks the rest.
- Sheets that have a pin are filled first. Another is only begun for a piece that fits on none of
  those in use, and it's the lowest that's empty. The sheets used run up to the last that has a
  piece, even if an earlier one is empty.
- The same job always gets the same layout. It's a good one, and seldom the best, so locked pieces
  may be refused though some arrangement of them would fit.
- Hundreds of narrow pieces that nearly fill their sheets are tried in just one order, which saves
  time and costs about 1% of their detail. The try at a least detail still gets the other orders.
- A job is refused for lack of room (`no_room`) only when it still doesn't fit with every piece that
  isn't locked shrunk to one pixel. It names a locked piece only if the locked and pinned ones, in
  the same order, would be refused by themselves.
- A least detail changes nothing for a job that gets enough without it, or is refused without it.
  Any other job is tried at exactly the least detail, and gets that layout if it fits.
- If it doesn't fit, it's `too_large` when some piece, with its twins, doesn't fit inside the margin
  of an empty sheet at any angle that they permit. That names the first such piece in the list, where
  a twin counts at its own place. Otherwise it's `too_crowded`, which names a piece that found no
  room, and that isn't locked.
- Each of those three refusals names the original, even if it's a twin of it that's too large. None
  of them names a pinned piece.
- A piece may have several twins, but a twin can't be an original. They have to permit a common
  angle, where angles that differ by whole turns are the same. It's reported as the original lists it.
  Angles that rounding parts, such as 0.1 and -359.9, are different angles.
- Twins that are sized unlike are refused: they need the same importance, or all to be locked.
- Twins that don't match each keep their own scale. They're centered on each other by their bounding
  boxes, and room is kept for both.
- A twin's mismatch is the farthest that any corner of it or of its original, as placed, lies from
  the other one's border. Holes count, as corners and as borders. It's in pixels of the sheet, and
  right to a millionth of one. A piece that isn't marked as a twin reports 0. It's only measured
  from the corners, so twins with the same corners, joined in another order, report 0.
- A pinned piece comes back with exactly its pin's numbers. For every other rule it counts as locked
  at that scale.
- A pin may hold a flip, and one from a layout always does, even if that's `unflipped`. The piece
  comes back with that flip, twin or not. A twin gets its original's flip on top of its own mark,
  whether it's locked or has a pin without a flip. Any other piece with such a pin is unflipped.
- A twin without a pin follows its pinned original, flipped and centered on it, and has to be locked.
  A twin may be pinned if its original is, on the same sheet at the same angle, with their centers
  within a millionth of a pixel. If its pin holds a flip, that has to be the one that it would get
  anyway. Flipping both ways isn't taken for half a turn.
- Pins are checked after the rest of a job, shared rotations included, and before any packing. The
  reasons go in the order `bad_pin`, `forbidden_angle`, `parted_twins`, `off_sheet` and `clash`, and
  the first that applies to any piece names the first piece that it applies to. For `off_sheet` and
  `clash` that's limited: a twin counts at its original's place, even if it's listed before it, so
  that a clash always names the later original first.
- A pinned piece that reaches into the margin, or whose twin does, is `off_sheet`.
- `forbidden_angle` names the piece that has the pin, even if it's a twin of it that forbids the
  angle. `parted_twins` names the twin. `off_sheet` names the original. `clash` names the original,
  and then the earliest original that it clashes with, twins included.
- Each of two pieces gets just under half of the billionth of a pixel, so a pinned piece or its twin
  doesn't take a pixel that it reaches less far into. A speck or a hairline that's that near to the
  line between two pixels may count as being in either, and only clashes with a piece if both would.
  At the margin, it counts as being in the pixel that's inside.
- A layout reports the detail that it gave an importance of 1, or none if no piece has an importance.
- A piece's flat area is what's inside its outline and outside its holes, wherever those lie. An
  outline may cross itself. Then nothing is put on any part that it goes around, and a part counts
  each time that it's gone around, whichever way. Each hole over it takes one of those times off.
- A piece with no flat area or no surface area is refused. So is one whose flat area could be mere
  rounding: no more than the length of its border times 1e-15 of its largest coordinate.
- A sheet is 1 to 65,536 pixels wide, and the padding is 0 to 65,536. Coordinates, a pin's too, are
  within 1e30 of 0. Surface areas, importances, locked and pinned scales and the least and maximum
  detail are from 1e-30 to 1e30, and a flat area is at least 1e-30. The least detail may equal the
  maximum, but not exceed it. Bad settings are reported before anything that's wrong with a piece.
- A margin that's negative, or that leaves no pixel in the middle, is `bad_margin`, which names no
  piece. It's checked after the other settings.
