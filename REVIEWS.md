# Reviews

## 2027-01-07, of cf9bcd7
I read all of the library, and called its release build from C++. I tried:
- 3,300 generated jobs with crossings, holes, hairlines, specks, twins and corners a hair off the
  grid, with margins from 0 to 32,000. Each was pinned whole, pinned in part and nudged, for up to
  three rounds, and checked by its pixels. None had an overlap, too little padding, a corner in the
  margin, a layout's pin turned away or a panic.
- 2,700 small jobs with one argument changed. A margin always gave the detail of a sheet that's
  smaller by that much.
- Empty holes, huge angles, the largest margin and sheet number, and eight threads with small stacks.
- For time: 50,000 equal pieces, 20,000 twins, 10,000 holes, 360 rotations, unlimited sheets, large
  second passes, locked pieces that don't fit, and thin pieces.

### Bug: a few thin, slanted pieces take minutes
These are 30 strips, like hair cards or straps that were flattened at any angle.
```cpp
std::vector<Piece> pieces;
for (int i = 0; i < 30; i++) {
  double length = 50 + i % 50, c = std::cos(i), s = std::sin(i);
  Ring outline{{0, 0}, {length * c, length * s},
               {length * c - s / 2, length * s + c / 2}, {-s / 2, c / 2}};
  pieces.push_back({outline, length / 2, Importance{1}, {0, 90, 180, 270}});
}
pack(pieces, Settings{8192, 1, 8});  // One sheet of 8,192, with a padding of 8.
```
**Right:** a layout in seconds. README.md gives 23 s for 10,000 pieces on four such sheets, and none
of its warnings about time applies. The same job takes 2 s on a sheet of 1,024 with a padding of 1,
and that layout, enlarged eight times, has 98.7% of the detail.

**Seen:** 109 s, for a detail of 10,543. With 300 strips it's 201 s. On a sheet of 4,096 with a
padding of 4, the 30 take 30 s. Curved strips are slow too: 300 thin arcs took 46 s on 8,192. The 30
strips take 0.2 s if they all lie level.

### For the owner to decide
README.md or NOTES.md allows each of these, but they could hurt.
1. **A pin doesn't keep a twin's flip.** Pack the ears of README.md's first example, unturned, at a
   detail of 10,000. Then drop the left ear, so that the right one has to lose its `twin`, and give
   that its `pin_of`. It comes back mirrored under its paint, with no warning: its corner (0, 0) goes
   from (0, 0) to (200, 0). Rule 11 leaves this out, but rule 10 says that a pinned piece never moves.
2. **Asking for less detail can be refused where asking for more succeeds.** On two sheets of 256
   with a padding of 2, pack a triangle (0, 0), (6, 0), (0, 11), rectangles of 12 by 6 and 10 by 11
   that are locked at 16, and one of 4 by 8. Nothing may turn, and surface areas are flat areas. It
   gets a detail of 389. A least detail of 400 or 450 is refused as too crowded, but one of 525 fits.
3. **A margin turns away some exact fits.** A square from (0.1, 0) to (0.2, 0.1) that's locked at
   10,000 fits a sheet of 1,000. On 1,024 with a margin of 12 it's refused for lack of room, though
   the ticket lets a piece lie right against the margin. So were 57 of 234 such tiles, with corners
   at tenths.
4. **Pinning half of a full sheet costs the other half its room.** With every other ten of
   test_large's 2,000 pieces pinned, on one sheet of 8,192 with a padding of 8, the unchanged rest
   got 21% less detail. At their old detail they were refused.
5. **A margin can't be added to a painted model.** The pinned knight is refused as `off_sheet` with a
   margin of 4. This is the open question in NOTES.md.
6. **A symmetric twin that's flipped the wrong way reports a mismatch of 0,** so its paint would be
   upside down with no warning. I saw it with rectangles of 4 by 2 and `top_bottom`.
7. **Without a least detail, one sliver ruins a layout silently.** Beside a strip of 1,000 by 0.0001,
   a unit square gets about one pixel of a sheet of 1,024.

## 2027-01-07, of 5840e92
The code is as it was for the review above, so I looked where that didn't. I read the library, and
called its release build from C++. I found no wrong answer or panic in:
- 200,000 flat areas and 44,000 mismatches, of outlines and holes on a small grid with many ties,
  each compared with a plain measurement.
- 200,000 jobs of rectangles pinned by hand, with each refusal's reason and pieces worked out apart.
- 3,000 jobs without a margin, packed and then partly pinned. Each got the same answer as at f6cdc2d,
  before there were margins, in about the same time.
- Known answers: grids of equal squares, which get within 0.5% of the best detail, and 1,500 locked
  jigsaws with room to spare, which all fit.
- 3,900 small jobs with one thing changed: the rotations, sheets, sheet size, padding, maximum detail,
  order, winding or origin, or a piece dropped.
- The host: 1,200 calls with no growth in memory, a call after memory ran out, other rounding modes,
  and loading it as a plugin.

For time, I tried frames, combs, stars, grilles, hair cards, loose triangles and dense outlines.

### Bug: a few hollow or tall pieces take minutes, though none is slanted
This may be the bug above again, but a cure for slanted strips alone would miss it. These are 30
upright window frames.
```cpp
std::vector<Piece> pieces;
for (int i = 0; i < 30; i++) {
  double w = 20 + i * 37 % 80, h = 20 + i * 53 % 80;
  Piece frame{{{0, 0}, {w, 0}, {w, h}, {0, h}}, 2 * (w + h) - 4, Importance{1}, {0, 90, 180, 270}};
  frame.holes = {{{1, 1}, {w - 1, 1}, {w - 1, h - 1}, {1, h - 1}}};
  pieces.push_back(frame);
}
pack(pieces, Settings{8192, 1, 8});
```
**Right:** a layout in seconds. README.md gives 23 s for 10,000 pieces on four such sheets, and none
of its warnings about time applies. The same job takes 1.4 s on a sheet of 1,024 with a padding of 1,
and that layout, enlarged eight times, has 99.6% of the detail.

**Seen:** 69 s, for a detail of 1,307. On a sheet of 16,384 with a padding of 16 it's 262 s. The
frames needn't be thin: with borders four times as wide, they take 48 s on 8,192.

These are 500 tapered hair cards that stand upright.
```cpp
std::vector<Piece> pieces;
for (int i = 0; i < 500; i++) {
  double w = 1 + i % 7 / 6.0, h = 20 + i * 37 % 80;
  pieces.push_back({{{0, 0}, {w, 0}, {w / 2, h}}, w * h / 2, Importance{1}, {0, 180}});
}
pack(pieces, Settings{8192, 1, 4});
```
**Right:** about as fast as the same job with x and y swapped, which takes 0.3 s for a detail of 2,160.

**Seen:** 100 s, for a detail of 2,141. Pinning doesn't avoid it. With a pin on every card but those
where `i % 10 == 5`, the second pass takes 82 s, and 0.1 s with x and y swapped.

On a sheet of 8,192, 100 upright L shapes took 55 s, and 10,000 random triangles took 100 s.

### For the owner to decide
README.md or NOTES.md allows each of these, but they could hurt.
1. **Adding tiny pieces can get the locked ones refused.** On a sheet of 256 with no padding, lock
   rectangles of 192 by 64, 160 by 192 and 64 by 224 at a scale of 1, unturned. Add unit squares that
   permit the four quarter turns. With 749 it fits, and each square gets 9 pixels. With 750 it's
   "no room was found for piece 0, however far the others were shrunk", though 7,000 pixels are spare.
   The 750 fit if they may not turn, or if the three rectangles are pinned where they go alone.
2. **Outlines have to be kept in full precision too,** and README.md only says that of pins. Pack the
   knight on its usual settings, pin all of it, and round its outlines to `float`, as a mesh file
   would. No corner moves by a hundred-thousandth of a pixel, but piece 8 clashes with piece 1.
3. **Permitting more rotations can cost detail.** On a sheet of 256 with no padding, rectangles of 5 by
   3, 4 by 4, 2 by 8 and 2 by 4 get a detail of 1,023 unturned, and 828 with the four quarter turns.
   About 1 small job in 100 lost more than a tenth this way, and the worst lost 27%.
