# Texture Sheet Packer
A library for C++ that arranges the flattened pieces of a 3D model on square texture sheets. It
scales the pieces to an even detail, stacks mirrored twins, and packs the rest by their true
outlines, with padding, shrinking them until they fit. Meshes and painting stay with you.

## Using it
Put this in example.cpp.
```cpp
#include <cstdio>

#include "sheet_packer.hpp"

int main() {
  using namespace sheet_packer;

  // A piece has an outline, a surface area, a size, its permitted rotations, and perhaps a twin.
  Piece face{{{0, 0}, {3, 0}, {3, 4}, {0, 4}}, 12, Importance{2}};
  Piece left_ear{{{0, 0}, {2, 0}, {0, 4}}, 4, Importance{1}, {0, 90, 180, 270}};
  Piece right_ear{{{0, 0}, {-2, 0}, {0, 4}}, 4, Importance{1}, {0, 90}, Twin{1, Mirror::left_right}};
  Piece logo{{{0, 0}, {1, 0}, {1, 1}, {0, 1}}, 1, LockedScale{256}};
  std::vector<Piece> pieces{face, left_ear, right_ear, logo};

  Settings settings;
  settings.sheet_size = 1024;
  settings.max_sheets = 1;
  settings.padding = 8;
  settings.margin = 4;          // The texture repeats, so keep half the padding from each edge.
  settings.min_detail = 10000;  // At least 100 pixels for each unit of length on the model.

  try {
    Layout layout = pack(pieces, settings);
    for (std::size_t i = 0; i < pieces.size(); i++) {
      const Placement &placement = layout.placements[i];
      Point pixel = to_sheet(placement, pieces[i].outline[0]);  // Do this for each of its vertices.
      std::printf("sheet %d, u %.3f, v %.3f, detail %.0f\n", int(placement.sheet),
                  pixel.x / settings.sheet_size, pixel.y / settings.sheet_size, placement.detail);
    }
  } catch (const Refusal &refusal) {
    std::fprintf(stderr, "%s\n", refusal.what());  // refusal.piece has the index, if there is one.
    return 1;
  }
}
```
Build the library, and then your program:
```sh
stet release sheet_packer.stet --lib c -o dist/c
(cd dist/c && cc -O2 -c sheet_packer_rt.c sheet_packer_try.c)
c++ -std=c++17 -O2 -Idist/c -Ihosts/cpp example.cpp dist/c/*.o dist/c/libsheet_packer.a -pthread -o dist/example
dist/example
```

- **Detail** is pixels for each unit of surface area. Its square root is the usual texel density.
  Pieces get as much as will fit, up to `settings.max_detail` times their importance if you set that.
- **Set `settings.min_detail`.** Without it, one sliver can shrink everything, and `pack` still
  succeeds. With it, each piece that isn't locked gets at least that times its importance, or the
  job is refused. Then `refusal.kind` is `sheet_packer_Problem_too_large` if `refusal.piece` doesn't
  fit inside the margin of an empty sheet at that detail, or `sheet_packer_Problem_too_crowded` if
  each piece would fit alone.
- **A refusal only blames a locked piece for lack of room** if the locked and pinned pieces get no
  layout by themselves. Otherwise it names one of those that can shrink.
- **`settings.margin`** is the pixels to leave empty along all four edges of every sheet, and is 0
  unless you set it. When a texture repeats, paint at one edge bleeds into pieces at the opposite one,
  and shows as a seam. Half the padding, rounded up, is a good choice for such a texture, since two
  margins meet there. The padding isn't added to it. `sheet_size` includes it, and places are still
  measured from the whole sheet's corner. If it's negative or leaves no pixel in the middle, the job
  is refused as `sheet_packer_Problem_bad_margin`.
- **`Importance{2}`** gets twice the detail of `Importance{1}`. **`LockedScale{256}`** gets just 256
  pixels for each unit of length in its outline. A locked piece may not overhang, even by rounding,
  so leave a pixel spare in an exact fit. A tile of 7.55 that's locked at 500 / 7.55 takes 501 pixels.
- **Rotations** are any angles, in degrees from the x axis toward the y axis. None means unturned.
- **A twin** is flipped as you say, centered on its original, and turned with it.
- **`placement.mismatch`** says how far off a twin is, in pixels: the farthest that a corner of it or
  of its original lies from the other one's border, holes included. It's 0 for any other piece.
  Check it before you paint, since twins aren't turned to match, and are stacked however far off
  they are. It only sees outlines, so a symmetric shape that's flipped the wrong way reports 0. So do
  twins with the same corners, joined in another order.
- **`piece.holes`** are rings inside the outline, where smaller pieces may go.

hosts/cpp/export_knight.cpp is a fuller caller, which warns of any twin that's more than a pixel off.
`test/hosts.sh` builds and runs it with the C++ tests, and leaves a picture of its sheets in
dist/knight.svg. NOTES.md has the finer rules.

## Pinning what you've painted
Give a piece a `Pin` in place of an importance or a lock, and it comes back with exactly that sheet,
rotation, scale, flip and place. The rest are packed around it, and in its holes. This second pass
extends a painted piece, and adds a new one to match. Build it like the first example.
```cpp
#include <cstdio>

#include "sheet_packer.hpp"

int main() {
  using namespace sheet_packer;

  Piece face{{{0, 0}, {3, 0}, {3, 4}, {0, 4}}, 12, Importance{4}};
  Piece belt{{{0, 0}, {5, 0}, {5, 1}, {0, 1}}, 5, Importance{1}};
  Settings settings;
  settings.sheet_size = 1024;
  settings.padding = 8;
  settings.max_detail = 10000;  // This leaves some room for changes.
  Layout first = pack({face, belt}, settings);

  // You paint both. Then the client wants a wider face, and a patch.
  face.sizing = pin_of(first.placements[0]);
  belt.sizing = pin_of(first.placements[1]);
  face.outline = {{0, 0}, {3.5, 0}, {3.5, 4}, {0, 4}};
  face.surface_area = 14;
  Piece patch{{{0, 0}, {1, 0}, {1, 1}, {0, 1}}, 1, Importance{1}};
  settings.max_detail = settings.min_detail = first.detail;

  try {
    Layout second = pack({face, belt, patch}, settings);
    Point was = to_sheet(first.placements[0], {0, 0}), now = to_sheet(second.placements[0], {0, 0});
    std::printf("the face's corner was at (%g, %g), and is at (%g, %g)\n", was.x, was.y, now.x, now.y);
    std::printf("the patch has a detail of %g, like the %g of the belt\n",
                second.placements[2].detail, second.placements[1].detail);
  } catch (const Refusal &refusal) {
    std::fprintf(stderr, "%s\n", refusal.what());  // As when the wider face runs into the belt.
    return 1;
  }
}
```

- **A pin is plain numbers:** `sheet`, `rotation`, `scale`, a `pivot` in the outline's units, the
  `target` on the sheet where that lies, and a `flip`. **Save them in full precision,** as with
  `%.17g`. Pieces lie right up to their padding, so a pin that's been rounded may be refused.
- **Outlines and holes need the same care.** Pass the second pass just the numbers that the first one
  got. If they've been rounded in between, as by a mesh file in single precision, the pins are
  likely to be refused. So do any rounding before the first pass.
- **Save the `flip` too.** A pin from `pin_of` always has one, and the piece comes back with it, twin
  or not. Its twins get that flip on top of their own. A pin without one only flips a twin, so a
  piece that was painted as a twin would come back mirrored once it lost or changed its mark.
- **Without a maximum detail, new pieces grow to fill what's left.** `layout.detail` is the detail
  that an importance of 1 got, or none if no piece has an importance. Save it with the pins, and pass
  it as both `max_detail` and `min_detail`, so that new pieces match the painted ones.
- **Pieces without a pin are packed afresh.** On a full sheet they may not find their old places, and
  so may shrink or be refused. Pin all that hasn't changed, and leave room in the first pass.
- **A pinned piece's twins** have to be pinned too, or locked. A locked one follows its original's
  center, which moves if you extend the original's outline on one side.
- **Set the margin before you paint.** A pinned piece doesn't move in to make way for one, so a job is
  refused if a new margin reaches it.
- **A pin is never nudged.** If it can't be kept, `refusal.kind` is `sheet_packer_Problem_` followed
  by the first of these that applies. Lack of room is never blamed on a pinned piece.

| Reason | What's wrong with `refusal.piece` |
|-|-|
| `bad_pin` | Its pin has a negative sheet, or a number that's outside the limits in NOTES.md. A layout's own pin only does if its scale is below 1e-30. |
| `forbidden_angle` | It, or one of its twins, doesn't permit its pin's rotation. |
| `parted_twins` | It's a pinned twin, and its original isn't pinned at the same sheet, angle and center, or its pin's flip isn't its mark on top of its original's flip. |
| `off_sheet` | It, with its twins, isn't wholly on a sheet that you allow, or reaches into the margin. |
| `clash` | It, with its twins, overlaps an earlier pinned piece or lacks the padding from it. The message names that one too. |

## Speed
These are generated models of blobs, strips and triangles, with up to four rotations, on one core.

| Pieces | Sheets | Padding | Filled | Time |
|-:|-|-:|-:|-:|
| 200 | 1 of 2048 | 4 | 83% | 0.2 s |
| 2,000 | 2 of 4096 | 8 | 79% | 1 s |
| 10,000 | 4 of 8192 | 8 | 82% | 10 s, in 35 MB |
| 100,000 | 1 of 4096 | 1 | 69% | 30 s |

Thin, hollow and tall pieces take longer. These are each on one sheet of 8192.

| Pieces | Padding | Time |
|-|-:|-:|
| 30 slanted strips | 8 | 1.5 s |
| 300 slanted strips | 8 | 5 s |
| 300 thin arcs | 8 | 7 s |
| 30 window frames | 8 | 2 s |
| 100 L shapes | 8 | 4 s |
| 500 upright hair cards | 4 | 4 s |
| The same, with all but 50 pinned | 4 | 2 s |

**Some shapes are still slow** on such a sheet.
- Slanted hairlines that come out about a pixel wide: 30 take 13 s, or two minutes with no padding.
- Pieces with many teeth or spikes: 30 combs take 12 s, and 60 thin stars take 14 s.
- Arcs that curl halfway round: 300 take 12 s.
- Thousands of thin pieces: 3,000 hair cards take 9 s, and 10,000 loose triangles take 30 s.

On a sheet of 65,536, the 30 strips take 12 s, the frames 26 s and the cards 83 s.

The time also grows with the number of rotations, and with the padding. Thousands of pixels of
padding on the largest sheet take minutes. Measuring a piece takes time for each of its corners and
each edge that's level with it, so a jagged outline of a million corners takes half a minute.
Measuring a twin's mismatch takes about a tenth of a second for 50,000 corners, and 3 s for a
million. A least detail costs one more try at packing, and only if the job falls short of it.

With all but ten pieces pinned, the three larger models take 0.1 s, 0.7 s (in 210 MB) and 1.3 s.
Before a job with pins is refused for lack of room, it's searched more closely, which takes several
times as long. A pinned piece with a part that's thinner than a billionth of a pixel may be compared
with every other, so 100,000 such specks take 20 s.

## What's proved
These hold for every layout that `pack` returns. src/promises.stet has the exact words.

`pack` draws each piece in pixels, and keeps those pixels for it. The first three rules are proved of
the pixels that are kept. That they cover the whole piece is only tested, so for the outlines
themselves, those three rules rest on tests too.
- **No overlap, and padding.** Two pieces' pixels have your padding between them, and so never
  overlap, unless the pieces are twins.
- **Sheets and margin.** A piece's pixels are all on one of the sheets that you allow, and none is in
  the margin.
- **Where a piece lies.** Its pixels were drawn from its own outline and holes, at the size, angle and
  place of the transform that you get.
- **Pins.** A pinned piece has exactly its pin's sheet, rotation, scale, pivot, target and any flip.
  If the pin is `pin_of` a placement from `pack`, each point is just where it was, on the same sheet,
  however the rest of the job has changed. No corner of it or its twins is more than a billionth of a
  pixel off the sheet or into the margin. It counts as locked below.
- **Locks.** A locked piece's `scale` is the one that was locked.
- **Detail.** Any other piece's `detail` is its importance times `layout.detail`. So equal importance
  gets equal detail, and less importance never gets more. It's never above `max_detail` times the
  importance, nor below `min_detail` times it. Each `scale` and `detail` agree, given the piece's flat
  area, though measuring that is only tested. `layout.detail` is none just when no piece has an
  importance.
- **Rotations.** Each `rotation` is one that the piece permits.
- **Transforms.** The axes are those of the reported `scale`, `rotation` and `flip`. A piece that
  isn't a twin is only flipped by its pin. Unless the piece is pinned, the pivot is the center of its
  bounding box. `to_sheet` applies just those.
- **Twins.** A twin has its original's sheet and rotation, and their centers go to the same point.
  Their flips differ by just its mark. A pinned twin has a pinned original, and may differ from it by
  whole turns and a millionth of a pixel.
- **Mismatch.** No corner of a twin or of its original, as placed, is farther from the other one's
  border than the twin's `mismatch`. Any other piece's is 0. This only covers corners, so a mismatch
  of 0 doesn't prove that twins match.

A job outside the limits in NOTES.md is always refused. One inside them can only be refused:
- for lack of room, or of a rotation that its twins share
- as too large or too crowded, if you set a least detail
- for one of the five reasons for pins, if it has a pin

A refusal for lack of room, or as too large or too crowded, never names a pinned piece. That a
refusal's reason is true is only tested, and a job may be refused though some layout of it would fit.

The formulas are proved as floats work them out, with their rounding. Nothing is proved about whether
a call returns, or how soon.

## What's only tested
- **That the drawing has every pixel which a shape covers** (src/mask.stet). The proofs of no overlap,
  the padding and the margin stop here. It's compared with a plain version, on generated shapes.
- **That rounding moves a point by no more than a billionth of a pixel** from where it was drawn.
  This and the drawing are also tested through `pack`, by measuring the placed outlines and their
  pixels. The generated jobs have crossings, deep hollows, many holes and twins that don't match,
  and some fill every free pixel with specks.
- **That not even rounding puts a corner in a margin,** unless the piece or its original is pinned.
  The corners from `to_sheet` are measured with no tolerance.
- **That a pinned piece's drawing has every pixel that it reaches half a billionth of a pixel into**
  (src/stamp.stet), and the same for its twins. The proofs stop there too. A speck or a hairline
  that lies on the line between two pixels isn't in its set, so keeping that clear is only tested.
- **That rounding never turns a layout's pins away.** The knight and generated jobs are pinned again
  in whole, in part, in reverse and without twins. The generated ones are also pinned without their
  originals, and have specks, and twins that don't match.
- That the sheets used end at the last that has a piece.
- That a turn keeps an axis's length, to one part in 1e14, since that rests on `cos` and `sin`.
- Measuring flat areas (src/area.stet), which the proofs take as given. So the detail that a piece
  really gets is tested too, by measuring it in a plain way. So is refusing a piece whose area is
  only rounding.
- That true twins meet corner for corner, holes included.
- That a mismatch is no larger than it should be and is never NaN, and the formula for the distance
  from a corner to an edge, which the proof takes as given (src/border.stet). It's compared with
  measuring every corner to every edge, to a billionth of a pixel.
- That a least detail changes nothing for a job that has enough or is refused without it, and that
  any other job is tried at exactly that detail.
- That a piece may lie right against the margin, and that with no margin the knight is placed exactly
  as it was before there were margins.
- That a piece that's alone grows to span its sheet, that thin straps don't shrink the rest, and
  that a detail is never 0 or NaN. The detail isn't always the most that could fit.
- **That locked pieces which fit by themselves aren't blamed for lack of room** when pieces that can
  shrink are added. It's tested on tight, generated jobs, with pins and a least detail.
- That skipping bands of rows misses no room. The search is compared with trying every place.
- That thin, hollow and tall pieces take seconds, which `test/speed.sh` times.
- That a job gets a layout if it has room to spare and its twins share a rotation. Also how well the
  sheets are filled, and which reason and piece a refusal gives.
- That a call ends without a panic. Indexes and sums are checked as it runs, as is that no piece was
  left unplaced. If a check fails or memory runs out, C++ gets a `std::runtime_error`.
- The C++ header.
