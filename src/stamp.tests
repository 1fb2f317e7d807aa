import ./geometry { Ring }
import /tests/coverage { covered_pixels }
import /tests/pixels { Pixel, are_apart, pixels_of }
import /tests/shapes { rectangle, ring }

const whole_sheet = Span { left: 0, right: 8 }

// The outline comes first, and then the holes.
fn stamp_of(rings: [Ring], usable: Span = whole_sheet) -> Stamp {
  Stamp.of([Shape { outline: rings[0], holes: rings[1..] }], usable)
}

fn Stamp.pixels(self) -> List<Pixel> { pixels_of(@mask(), @offset().x, @offset().y) }

fn Stamp.choices(self) -> List<List<Pixel>> {
  @ties.map(tie => tie.map(pixel => (pixel.x, pixel.y)))
}

fn moved(points: Ring, x: F64, y: F64) -> Ring {
  points.map(point => Point { x: point.x + x, y: point.y + y })
}

fn hair() -> F64 { each(-1e-10, 0.0, 1e-10) }

test "rounding adds no pixel, along an edge or at a corner" {
  stamp = stamp_of([moved(ring([(1, 1), (3, 1), (1, 3)]), hair(), hair())])
  expect stamp.pixels() == [(1, 1), (2, 1), (1, 2)] and stamp.ties.is_empty()
}

test "a billionth of a pixel is more than rounding" {
  expect stamp_of([moved(rectangle(1, 1, 1, 1), 1e-9, 0.0)]).pixels() == [(1, 1), (2, 1)]
}

test "a hole is left free in either lobe of an outline that crosses itself" {
  bow = ring([(0, 0), (8, 8), (8, 0), (0, 8)])
  pixels = stamp_of([bow, rectangle(1, 3, 1, 2), rectangle(6, 3, 1, 2)]).pixels()
  expect pixels.has((0, 3)) and not pixels.has((1, 3)) and not pixels.has((6, 3))
}

fn speck(x: F64, y: F64) -> Stamp { stamp_of([[Point { x, y }]]) }

test "a speck takes a pixel, or one of those that it's between" {
  expect speck(2.5, 3.5).pixels() == [(2, 3)]
  expect speck(hair(), 8.0 + hair()).pixels() == [(0, 7)]
  expect speck(2.0 + hair(), 3.5).choices() == [[(2, 3), (1, 3)]]
  expect speck(2.0, 3.0 + hair()).choices() == [[(2, 3), (1, 3), (2, 2), (1, 2)]]
}

test "a speck on the margin's line takes the pixel that's inside it" {
  usable = Span { left: 2, right: 6 }
  expect stamp_of([[Point { x: 2.0 + hair(), y: 6.0 + hair() }]], usable).pixels() == [(2, 5)]
  expect stamp_of([[Point { x: 6.0 + hair(), y: 3.0 }]], usable).choices() == [[(5, 3), (5, 2)]]
}

test "a hairline on a line takes a pixel all along it, and rather inside its piece's box" {
  stamp = stamp_of([ring([(1, 1), (2, 1), (2, 2), (4, 2), (1, 2)])])
  expect stamp.pixels() == [(1, 1)] and stamp.choices() == [[(2, 1), (2, 2)], [(3, 1), (3, 2)]]
}

// A coordinate is on half of a pixel, or to one side of that by rounding or by a little more.
type Halves = Int where 0 <= it <= 16
type Nudge = Int where 0 <= it <= 4
type Corners = List<(Halves, Nudge, Halves, Nudge)> where 1 <= it.size <= 7
type Rings = List<Corners> where 1 <= it.size <= 3

fn ring_of(corners: Corners) -> Ring {
  nudges = [0.0, -1e-11, 1e-11, -1e-7, 1e-7]
  corners.map(((x, x_nudge, y, y_nudge)) => Point {
    x: (F64(x) / 2.0 + nudges[x_nudge]).clamp(0.0, 8.0),
    y: (F64(y) / 2.0 + nudges[y_nudge]).clamp(0.0, 8.0),
  })
}

// The proofs of no overlap and of the padding rest on this.
test "a stamp has every pixel that any of its shapes reaches into" (first: Rings, second: Rings) {
  shapes = [first, second].map(rings => rings.map(corners => ring_of(corners)))
  stamp = Stamp.of(shapes.map(rings => Shape { outline: rings[0], holes: rings[1..] }), whole_sheet)
  pixels = stamp.pixels()
  expect shapes.all(rings => covered_pixels(rings, 5e-10).all(pixel => pixels.has(pixel)))
  expect not (pixels.is_empty() and stamp.ties.is_empty())
}

test "a stamp needs no more than a shape's mask, however it's rounded" (drawn: Rings) {
  rings = drawn.map(corners => ring_of(corners))
  masked = pixels_of(Mask.of([Shape { outline: rings[0], holes: rings[1..] }], 8, 8), 0, 0)
  (x, y) = (hair(), hair())
  stamp = stamp_of(rings.map(points => moved(points, x, y)))
  expect stamp.pixels().all(pixel => masked.has(pixel))
  expect stamp.choices().all(tie => tie.any(pixel => masked.has(pixel)))
}

test "a speck clashes with a piece only if it would in any pixel that it may be in" {
  square = stamp_of([rectangle(4, 0, 4, 8)])
  clashes = [(5.0, 0), (4.0, 0), (4.0, 1), (2.0, 2), (2.5, 2)].map(((x, padding)) => {
    speck(x + hair(), 4.0).clashes_with(square, padding)
  })

  expect clashes == [true, false, true, false, true]
}

test "two specks may be at one corner, unless there's padding or just one pixel there" {
  expect not speck(3.0, 3.0).clashes_with(speck(3.0, 3.0), 0)
  expect speck(3.0, 3.0).clashes_with(speck(3.0, 3.0), 1)
  expect speck(0.0, 0.0).clashes_with(speck(0.0, 0.0), 0)
}

type Padding = Int where 0 <= it <= 3

// A stamp takes one pixel of each of these lists.
fn Stamp.parts(self) -> List<List<Pixel>> { @pixels().map(pixel => [pixel]) + @choices() }

// Whether one stamp has a part with no pixel that could be clear of all of the other's parts.
fn is_shut_out(stamp: Stamp, other: Stamp, padding: Int) -> Bool {
  parts = other.parts()
  stamp.parts().any(part => part.all(pixel => {
    parts.any(theirs => theirs.all(each => not are_apart([pixel], [each], padding)))
  }))
}

test "stamps clash just when the plain model says so" (
  first: Corners,
  second: Corners,
  padding: Padding,
) {
  // They may be squeezed to opposite sides, and the first may be flattened onto a line.
  (width, height) = (each(1.0, 0.5), each(1.0, 0.0))
  a = stamp_of([ring_of(first).map(p => Point { x: p.x * width, y: 4.0 + (p.y - 4.0) * height })])
  b = stamp_of([ring_of(second).map(p => Point { x: 8.0 - p.x * width, y: p.y })])
  clash = is_shut_out(a, b, padding) or is_shut_out(b, a, padding)
  expect a.clashes_with(b, padding) == clash and b.clashes_with(a, padding) == clash
}
