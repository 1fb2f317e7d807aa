# Texture Sheet Packer
This is a library for C++ that arranges the flattened pieces of a 3D model on square texture sheets.
It scales the pieces to an even detail, stacks mirrored twins so that you paint them once, and packs
the rest by their true outlines, shrinking them until they fit. Meshes and painting stay with you.

## Packing a model
Put this in example.cpp.
```cpp
#include <cstdio>

#include "sheet_packer.hpp"

int main() {
  using namespace sheet_packer;

  // A piece has an outline, a surface area, a size, its permitted rotations, and perhaps a twin.
  Piece face{{{0, 0}, {3, 0}, {3, 4}, {0, 4}}, 12, Importance{2}};
  Piece left_ear{{{0, 0}, {2, 0}, {0, 4}}, 4, Importance{1}, {0, 90, 180, 270}};
  Piece right_ear{{{0, 0}, {-2, 0}, {0, 4}}, 4, Importance{1}, {0, 90}, Twin{1, Mirror::left_right}};
  Piece logo{{{0, 0}, {1, 0}, {1, 1}, {0, 1}}, 1, LockedScale{256}};
  std::vector<Piece> pieces{face, left_ear, right_ear, logo};

  Settings settings;
  settings.sheet_size = 1024;
  settings.max_sheets = 1;
  settings.padding = 8;
  settings.margin = 4;          // The texture repeats, so keep half the padding from each edge.
  settings.min_detail = 10000;  // At least 100 pixels for each unit of length on the model.

  try {
    Layout layout = pack(pieces, settings);
    for (std::size_t i = 0; i < pieces.size(); i++) {
      const Placement &placement = layout.placements[i];
      Point pixel = to_sheet(placement, pieces[i].outline[0]);  // Do this for each of its vertices.
      std::printf("sheet %d, u %.3f, v %.3f, detail %.0f\n", int(placement.sheet),
                  pixel.x / settings.sheet_size, pixel.y / settings.sheet_size, placement.detail);
    }
  } catch (const Refusal &refusal) {
    std::fprintf(stderr, "%s\n", refusal.what());  // refusal.piece has the index, if there is one.
    return 1;
  }
}
```
Build the library, and then your program.
```sh
stet release sheet_packer.stet --lib c -o dist/c
(cd dist/c && cc -O2 -c sheet_packer_rt.c sheet_packer_try.c)
c++ -std=c++17 -O2 -Idist/c -Ihosts/cpp example.cpp dist/c/*.o dist/c/libsheet_packer.a -pthread -o dist/example
dist/example
```
It prints where each piece's first corner went. The two ears share a place.
```text
sheet 0, u 0.004, v 0.004, detail 51927
sheet 0, u 0.680, v 0.004, detail 25963
sheet 0, u 0.680, v 0.004, detail 25963
sheet 0, u 0.746, v 0.524, detail 65536
```

- **Detail** is the number of pixels for each unit of surface area. Pieces get as much as the search
  finds room for, up to `max_detail` times their importance if you set that. `Importance{2}` gets
  twice the detail of `Importance{1}`, and `LockedScale{256}` gets just 256 pixels for each unit of
  length in its outline.
- **Set `min_detail`.** Without it, one sliver can shrink everything, and `pack` still succeeds. With
  it, each piece that isn't locked gets at least that times its importance, or the job is refused.
  A job that's refused at one least detail may still fit at a higher one.
- **Rotations** are in degrees from the x axis toward the y axis, and a piece with none isn't turned.
  Permitting more rotations can cost detail, since the search doesn't try every arrangement.
- **A twin** is flipped as you say, centered on its original, and turned with it. It's stacked even if
  it doesn't match, so check `placement.mismatch`, which is how many pixels off it is. A symmetric
  shape that's flipped the wrong way still reports 0.
- **The margin** is left empty along each edge of every sheet, and is 0 unless you set it. If a texture
  repeats, use half the padding, rounded up, so that paint doesn't bleed across the seam.
- **Smaller pieces may go in a piece's `holes`,** which are rings inside its outline.

hosts/cpp/export_knight.cpp is a fuller caller, which `test/hosts.sh` runs to draw dist/knight.svg.
NOTES.md has the finer rules, the limits and the reasons for a refusal.

## Pinning what you've painted
Give a piece a `Pin` in place of an importance or a lock, and it comes back exactly where it was. The
rest are packed around it. This example widens a painted piece, and adds a new one to match. Build
it like the first.
```cpp
#include <cstdio>

#include "sheet_packer.hpp"

int main() {
  using namespace sheet_packer;

  Piece face{{{0, 0}, {3, 0}, {3, 4}, {0, 4}}, 12, Importance{4}};
  Piece belt{{{0, 0}, {5, 0}, {5, 1}, {0, 1}}, 5, Importance{1}};
  Settings settings;
  settings.sheet_size = 1024;
  settings.padding = 8;
  settings.max_detail = 10000;  // This leaves some room for changes.
  Layout first = pack({face, belt}, settings);

  // You paint both. Then the client wants a wider face, and a patch.
  face.sizing = pin_of(first.placements[0]);
  belt.sizing = pin_of(first.placements[1]);
  face.outline = {{0, 0}, {3.5, 0}, {3.5, 4}, {0, 4}};
  face.surface_area = 14;
  Piece patch{{{0, 0}, {1, 0}, {1, 1}, {0, 1}}, 1, Importance{1}};
  settings.max_detail = settings.min_detail = first.detail;

  try {
    Layout second = pack({face, belt, patch}, settings);
    Point was = to_sheet(first.placements[0], {0, 0}), now = to_sheet(second.placements[0], {0, 0});
    std::printf("the face's corner was at (%g, %g), and is at (%g, %g)\n", was.x, was.y, now.x, now.y);
    std::printf("the patch has a detail of %g, like the %g of the belt\n",
                second.placements[2].detail, second.placements[1].detail);
  } catch (const Refusal &refusal) {
    std::fprintf(stderr, "%s\n", refusal.what());  // As when the wider face runs into the belt.
    return 1;
  }
}
```
It prints this.
```text
the face's corner was at (0, 0), and is at (0, 0)
the patch has a detail of 10000, like the 10000 of the belt
```

- **Save each pin in full precision,** as with `%.17g`. That means its `sheet`, `rotation`, `scale`,
  `pivot`, `target` and `flip`. Pieces lie right up to their padding, so a rounded pin may be refused,
  and a twin that loses its flip may come back mirrored.
- **Keep outlines and holes in full precision too.** If a mesh file rounds them between the passes,
  the pins are likely to be refused. So do any rounding before the first pass.
- **Save `layout.detail`,** which is the detail that an importance of 1 got. Pass it as both
  `max_detail` and `min_detail`, so that new pieces match the painted ones.
- **Pin all that hasn't changed, and leave room in the first pass.** Pieces without a pin are packed
  afresh, so on a full sheet they may shrink or be refused. A pinned piece's twins have to be pinned
  too, or locked.
- **Set the margin before you paint.** A pin is never nudged, so a job is refused if a new margin or
  another pinned piece reaches it.

## Speed
These times are for one core. The first four models are made of blobs, strips and triangles, with up
to four rotations. They fill 83%, 79%, 82% and 69% of their sheets.

| Pieces | Sheets | Padding | Time | With nearly all pinned |
|-|-|-:|-:|-:|
| 200 | 1 of 2,048 | 4 | 0.2 s | |
| 2,000 | 2 of 4,096 | 8 | 1 s | 0.1 s |
| 10,000 | 4 of 8,192 | 8 | 10 s, in 35 MB | 0.7 s, in 210 MB |
| 100,000 | 1 of 4,096 | 1 | 30 s | 1.3 s |
| 30 slanted strips | 1 of 8,192 | 8 | 1.5 s | |
| 300 slanted strips | 1 of 8,192 | 8 | 5 s | |
| 300 thin arcs | 1 of 8,192 | 8 | 7 s | |
| 30 window frames | 1 of 8,192 | 8 | 2 s | |
| 100 L shapes | 1 of 8,192 | 8 | 4 s | |
| 500 upright hair cards | 1 of 8,192 | 4 | 4 s | 2 s |

Some jobs are slow.
- On a sheet of 8,192, 30 combs or 300 deep arcs take 12 s, and 60 thin stars take 14 s. 3,000 hair
  cards take 9 s, and 10,000 loose triangles take 30 s. 30 slanted hairlines that are about a pixel
  wide take 13 s, or two minutes with no padding.
- On a sheet of 65,536, the 30 strips take 12 s, the frames 26 s and the cards 83 s. The time also
  grows with the rotations and the padding, and thousands of pixels of padding take minutes there.
- A jagged outline of a million corners takes half a minute to measure. A twin's mismatch takes a
  tenth of a second for 50,000 corners, and 3 s for a million.
- A job that falls short of its least detail costs one more try. A job with pins takes several times
  as long if it's about to be refused for lack of room, and 100,000 pinned specks that are thinner
  than a billionth of a pixel take 20 s.

## What's proved
These hold for every layout that `pack` returns, with the rounding of floats. src/promises.stet has
the exact words.
- **Pieces keep apart.** `pack` draws each piece in pixels, at the place that it reports, and keeps
  those pixels for it. They're on a sheet that you allow, out of the margin, and have your padding
  from those of any piece but its twins. That a drawing covers its whole piece is only tested.
- **Detail is even.** A locked piece keeps its scale. Any other gets `layout.detail` times its
  importance, and never less than `min_detail` or more than `max_detail` times it. Its scale agrees
  with its detail, given its flat area.
- **A piece moves as reported.** `to_sheet` applies just its scale, flip, rotation and place. The
  rotation is one that it permits, and only a twin or a pinned piece is flipped.
- **Twins are stacked.** They share a sheet, an angle and a center, which is to a millionth of a pixel
  for a pinned twin, and their flips differ by just the mark. No corner of either is farther from the
  other's border than the `mismatch`, though a mismatch of 0 doesn't prove that they match.
- **Pins stay.** A pinned piece has exactly its pin's numbers. If the pin is `pin_of` a placement,
  every point is just where it was, however the rest of the job has changed. No corner of it or its
  twins is more than a billionth of a pixel off the sheet or into the margin.

It's also proved that a job outside the limits in NOTES.md is refused. One inside them can only be
refused for lack of room or of a shared rotation, for its least detail, or for a pin. Lack of room is
never blamed on a pinned piece.

## What's only tested
- **Paint stays on its own piece.** A drawing has every pixel that its piece covers, even if that's a
  speck or a hairline. Rounding moves no point by more than a billionth of a pixel, and only a pin
  lets it put a corner in the margin. So for the outlines themselves, no overlap, the padding and the
  margin rest on these tests.
- **A piece really has the detail that's reported.** Its flat area is measured rightly, and turning it
  doesn't change its size.
- **Twins can share paint.** True twins meet corner for corner, and a mismatch is the true distance.
- **Painted work can be pinned.** A layout's own pins are accepted, in whole or in part.
- **The sheets are well used.** A job with room to spare gets a layout, a lone piece grows to span its
  sheet, and thin straps don't shrink the rest. A least detail changes nothing for a job that has
  enough, and the knight gets just the layout that was recorded for it. The detail isn't always the
  most that could fit, and a job may be refused though some layout of it would fit.
- **A refusal sends you to the right piece.** Its reason is true, and locked pieces that fit by
  themselves aren't blamed for the rest.
- **Your tool gets an answer.** Calls end without a panic, and thin, hollow and tall pieces take
  seconds. The C++ header passes each value through. If a check inside the library does fail, or
  memory runs out, C++ gets a `std::runtime_error`.
