# Reviews

## 2027-01-07, of cf9bcd7
I read all of the library, and called its release build from C++. I tried:
- 3,300 generated jobs with crossings, holes, hairlines, specks, twins and corners a hair off the
  grid, with margins from 0 to 32,000. Each was pinned whole, pinned in part and nudged, for up to
  three rounds, and checked by its pixels. None had an overlap, too little padding, a corner in the
  margin, a layout's pin turned away or a panic.
- 2,700 small jobs with one argument changed. A margin always gave the detail of a sheet that's
  smaller by that much.
- Empty holes, huge angles, the largest margin and sheet number, and eight threads with small stacks.
- For time: 50,000 equal pieces, 20,000 twins, 10,000 holes, 360 rotations, unlimited sheets, large
  second passes, locked pieces that don't fit, and thin pieces.

### Bug: a few thin, slanted pieces take minutes
These are 30 strips, like hair cards or straps that were flattened at any angle.
```cpp
std::vector<Piece> pieces;
for (int i = 0; i < 30; i++) {
  double length = 50 + i % 50, c = std::cos(i), s = std::sin(i);
  Ring outline{{0, 0}, {length * c, length * s},
               {length * c - s / 2, length * s + c / 2}, {-s / 2, c / 2}};
  pieces.push_back({outline, length / 2, Importance{1}, {0, 90, 180, 270}});
}
pack(pieces, Settings{8192, 1, 8});  // One sheet of 8,192, with a padding of 8.
```
**Right:** a layout in seconds. README.md gives 23 s for 10,000 pieces on four such sheets, and none
of its warnings about time applies. The same job takes 2 s on a sheet of 1,024 with a padding of 1,
and that layout, enlarged eight times, has 98.7% of the detail.

**Seen:** 109 s, for a detail of 10,543. With 300 strips it's 201 s. On a sheet of 4,096 with a
padding of 4, the 30 take 30 s. Curved strips are slow too: 300 thin arcs took 46 s on 8,192. The 30
strips take 0.2 s if they all lie level.

### For the owner to decide
README.md or NOTES.md allows each of these, but they could hurt.
1. **A pin doesn't keep a twin's flip.** Pack the ears of README.md's first example, unturned, at a
   detail of 10,000. Then drop the left ear, so that the right one has to lose its `twin`, and give
   that its `pin_of`. It comes back mirrored under its paint, with no warning: its corner (0, 0) goes
   from (0, 0) to (200, 0). Rule 11 leaves this out, but rule 10 says that a pinned piece never moves.
2. **Asking for less detail can be refused where asking for more succeeds.** On two sheets of 256
   with a padding of 2, pack a triangle (0, 0), (6, 0), (0, 11), rectangles of 12 by 6 and 10 by 11
   that are locked at 16, and one of 4 by 8. Nothing may turn, and surface areas are flat areas. It
   gets a detail of 389. A least detail of 400 or 450 is refused as too crowded, but one of 525 fits.
3. **A margin turns away some exact fits.** A square from (0.1, 0) to (0.2, 0.1) that's locked at
   10,000 fits a sheet of 1,000. On 1,024 with a margin of 12 it's refused for lack of room, though
   the ticket lets a piece lie right against the margin. So were 57 of 234 such tiles, with corners
   at tenths.
4. **Pinning half of a full sheet costs the other half its room.** With every other ten of
   test_large's 2,000 pieces pinned, on one sheet of 8,192 with a padding of 8, the unchanged rest
   got 21% less detail. At their old detail they were refused.
5. **A margin can't be added to a painted model.** The pinned knight is refused as `off_sheet` with a
   margin of 4. This is the open question in NOTES.md.
6. **A symmetric twin that's flipped the wrong way reports a mismatch of 0,** so its paint would be
   upside down with no warning. I saw it with rectangles of 4 by 2 and `top_bottom`.
7. **Without a least detail, one sliver ruins a layout silently.** Beside a strip of 1,000 by 0.0001,
   a unit square gets about one pixel of a sheet of 1,024.
