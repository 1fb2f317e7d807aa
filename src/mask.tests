import ./geometry { Ring }
import /tests/coverage { covered_pixels }
import /tests/shapes { rectangle, ring }

fn Mask.has(self, x: Int, y: Int) -> Bool {
  @rows.get(y) is some(row) and row.any(span => span.left <= x < span.right)
}

// Draws a mask from y = 0 on, with a space between rows.
fn picture(shapes: [Shape], width: Int, height: Int) -> Text {
  mask = Mask.of(shapes, width, height)
  var text = ""
  for y in 0..height {
    if y > 0 { text.add(" ") }
    for x in 0..width {
      text.add(if mask.has(x, y) { "#" } else { "." })
    }
  }

  text
}

fn solid(outline: Ring) -> Shape { Shape { outline, holes: [] } }

fn either_way(points: Ring) -> Ring {
  if each(false, true) { points.reversed() } else { points }
}

test "a rectangle on the grid takes no extra pixels" {
  expect picture([solid(either_way(rectangle(1, 1, 2, 1)))], 4, 3) == ".... .##. ...."
}

test "a slanted edge takes each pixel that it passes through" {
  expect picture([solid(either_way(ring([(0, 0), (6, 0), (0, 3)])))], 6, 3)
    == "###### ####.. ##...."
}

test "a hole is left free" {
  frame = Shape {
    outline: either_way(rectangle(0, 0, 4, 3)),
    holes: [either_way(rectangle(1, 1, 2, 1))],
  }

  expect picture([frame], 4, 3) == "#### #..# ####"
}

test "a part that an outline covers twice isn't a hole" {
  twice = rectangle(0, 0, 5, 5) + [Point { x: 0.0, y: 0.0 }] + rectangle(0, 0, 4, 4)
  expect picture([solid(twice)], 5, 5) == "##### ##### ##### ##### #####"
}

test "a spike with no width still takes pixels" {
  spiked = ring([(0, 0), (2, 0), (2, 1), (4, 1), (2, 1), (2, 2), (0, 2)])
  expect picture([solid(spiked)], 4, 2) == "#### ####"
}

test "a shape that has shrunk to a point still takes a pixel" {
  expect picture([solid(List.filled(3, Point { x: 1.5, y: 0.5 }))], 3, 2) == ".#. ..."
}

test "a repeated corner takes no extra pixel" {
  expect picture([solid(rectangle(0, 0, 1, 1).flat_map(corner => [corner, corner]))], 2, 2)
    == "#. .."
}

test "several shapes make one mask" {
  expect picture([solid(rectangle(0, 0, 2, 2)), solid(rectangle(1, 1, 3, 1))], 4, 2) == "##.. ####"
}

// Corners are in quarters of a pixel, so that they often fall on the grid.
type Quarters = Int where 0 <= it <= 32

fn winding_around(outline: [Point], point: Point) -> Int {
  var angle = 0.0
  for i, a in outline {
    b = outline[(i + 1) % outline.size]
    (ax, ay, bx, by) = (a.x - point.x, a.y - point.y, b.x - point.x, b.y - point.y)
    angle += (ax * by - ay * bx).atan2(ax * bx + ay * by)
  }

  (angle.to_degrees() / 360.0).round().to_int() else panic("the angle is finite")
}

test "every point inside any outlines is in a pixel of their mask" (
  first: List<(Quarters, Quarters)>,
  second: List<(Quarters, Quarters)>,
) {
  outlines = [first, second].map(corners => corners.map(((x, y)) => {
    Point { x: F64(x) / 4.0, y: F64(y) / 4.0 }
  }))

  mask = Mask.of(outlines.map(outline => solid(outline)), 8, 8)
  for y in 0..24 {
    for x in 0..24 {
      point = Point { x: (F64(x) + 0.4142) / 3.0, y: (F64(y) + 0.7321) / 3.0 }
      if outlines.any(outline => winding_around(outline, point) != 0) {
        expect mask.has(x / 3, y / 3)
      }
    }
  }
}

// A coordinate is on a quarter of a pixel, a hair to one side of that, or well past it.
type Nudge = exact | hair_below | hair_above | past
type Corners = List<(Quarters, Nudge, Quarters, Nudge)> where 1 <= it.size <= 9
type Rings = List<Corners> where 1 <= it.size <= 4

fn coordinate(quarters: Quarters, nudge: Nudge) -> F64 {
  nudged = F64(quarters) / 4.0 + match nudge {
    :exact => 0.0
    :hair_below => -1e-7
    :hair_above => 1e-7
    :past => 0.1371
  }

  nudged.clamp(0.0, 8.0)
}

fn ring_of(corners: Corners) -> Ring {
  corners.map(((x, x_nudge, y, y_nudge)) => {
    Point { x: coordinate(x, x_nudge), y: coordinate(y, y_nudge) }
  })
}

// The proofs of no overlap and of the padding rest on this.
test "a mask has every pixel that any of its shapes reaches into" (first: Rings, second: Rings) {
  shapes = [first, second].map(rings => rings.map(corners => ring_of(corners)))
  mask = Mask.of(shapes.map(rings => Shape { outline: rings[0], holes: rings[1..] }), 8, 8)
  for rings in shapes {
    expect covered_pixels(rings, 1e-9).all(((x, y)) => mask.has(x, y))
  }
}

test "a mask has no pixel that its outlines don't touch" (first: Corners, second: Corners) {
  outlines = [ring_of(first), ring_of(second)]
  mask = Mask.of(outlines.map(outline => solid(outline)), 8, 8)
  touched = outlines.flat_map(outline => covered_pixels([outline], -1e-9))
  for y, row in mask.rows {
    for span in row {
      expect every x in span.left..span.right { touched.has((x, y)) }
    }
  }
}
