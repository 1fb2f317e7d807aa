import ./geometry { Ring }
import /tests/shapes { rectangle, ring }

fn Mask.has(self, x: Int, y: Int) -> Bool {
  @rows.get(y) is some(row) and row.any(span => span.left <= x < span.right)
}

// Draws a mask from y = 0 on, with a space between rows.
fn picture(shapes: [Shape], width: Int, height: Int) -> Text {
  mask = Mask.of(shapes, width, height)
  var text = ""
  for y in 0..height {
    if y > 0 { text.add(" ") }
    for x in 0..width {
      text.add(if mask.has(x, y) { "#" } else { "." })
    }
  }

  text
}

fn solid(outline: Ring) -> Shape { Shape { outline, holes: [] } }

fn either_way(points: Ring) -> Ring {
  if each(false, true) { points.reversed() } else { points }
}

test "a rectangle on the grid takes no extra pixels" {
  expect picture([solid(either_way(rectangle(1, 1, 2, 1)))], 4, 3) == ".... .##. ...."
}

test "a slanted edge takes each pixel that it passes through" {
  expect picture([solid(either_way(ring([(0, 0), (6, 0), (0, 3)])))], 6, 3)
    == "###### ####.. ##...."
}

test "a hole is left free" {
  frame = Shape {
    outline: either_way(rectangle(0, 0, 4, 3)),
    holes: [either_way(rectangle(1, 1, 2, 1))],
  }

  expect picture([frame], 4, 3) == "#### #..# ####"
}

test "a part that an outline covers twice isn't a hole" {
  twice = rectangle(0, 0, 5, 5) + [Point { x: 0.0, y: 0.0 }] + rectangle(0, 0, 4, 4)
  expect picture([solid(twice)], 5, 5) == "##### ##### ##### ##### #####"
}

test "a spike with no width still takes pixels" {
  spiked = ring([(0, 0), (2, 0), (2, 1), (4, 1), (2, 1), (2, 2), (0, 2)])
  expect picture([solid(spiked)], 4, 2) == "#### ####"
}

test "a shape that has shrunk to a point still takes a pixel" {
  expect picture([solid(List.filled(3, Point { x: 1.5, y: 0.5 }))], 3, 2) == ".#. ..."
}

test "a repeated corner takes no extra pixel" {
  expect picture([solid(rectangle(0, 0, 1, 1).flat_map(corner => [corner, corner]))], 2, 2)
    == "#. .."
}

test "several shapes make one mask" {
  expect picture([solid(rectangle(0, 0, 2, 2)), solid(rectangle(1, 1, 3, 1))], 4, 2) == "##.. ####"
}

// Corners are in quarters of a pixel, so that they often fall on the grid.
type Quarters = Int where 0 <= it <= 32

fn winding_around(outline: [Point], point: Point) -> Int {
  var angle = 0.0
  for i, a in outline {
    b = outline[(i + 1) % outline.size]
    (ax, ay, bx, by) = (a.x - point.x, a.y - point.y, b.x - point.x, b.y - point.y)
    angle += (ax * by - ay * bx).atan2(ax * bx + ay * by)
  }

  (angle.to_degrees() / 360.0).round().to_int() else panic("the angle is finite")
}

test "every point inside any outlines is in a pixel of their mask" (
  first: List<(Quarters, Quarters)>,
  second: List<(Quarters, Quarters)>,
) {
  outlines = [first, second].map(corners => corners.map(((x, y)) => {
    Point { x: F64(x) / 4.0, y: F64(y) / 4.0 }
  }))

  mask = Mask.of(outlines.map(outline => solid(outline)), 8, 8)
  for y in 0..24 {
    for x in 0..24 {
      point = Point { x: (F64(x) + 0.4142) / 3.0, y: (F64(y) + 0.7321) / 3.0 }
      if outlines.any(outline => winding_around(outline, point) != 0) {
        expect mask.has(x / 3, y / 3)
      }
    }
  }
}
