// Finds what a placed piece covers, in a slow and plain way that shares nothing with src/mask.stet.
// A piece is given as its rings, with the outline first and then the holes.

import /src/geometry { Point, Ring }
import ./pixels { Pixel }
import ./shapes { rectangle, ring }

pub fn edges(rings: [Ring]) -> List<(Point, Point)> {
  rings.flat_map(each => List.filled_by(each.size, i => (each[i], each[(i + 1) % each.size])))
}

// A part that the outline goes around is inside, however often and whichever way.
pub fn is_inside(point: Point, rings: [Ring]) -> Bool {
  winding(rings[0], point) != 0 and rings[1..].all(hole => winding(hole, point) == 0)
}

fn winding(corners: Ring, point: Point) -> Int {
  var turns = 0
  for i, a in corners {
    b = corners[(i + 1) % corners.size]
    if (a.y > point.y) == (b.y > point.y) { continue }
    if point.x < a.x + (point.y - a.y) / (b.y - a.y) * (b.x - a.x) {
      turns += if b.y > a.y { 1 } else { -1 }
    }
  }

  turns
}

// Returns the area that a piece has to be painted on. A part counts each time that the outline goes
// around it, whichever way, and once less for each hole over it.
pub fn painted_area(rings: [Ring]) -> F64 {
  // Between two of these levels no edges end or cross, so the width halfway up is the mean.
  borders = edges(rings)
  crossings = borders.flat_map(((a, b)) => borders.filter_map(((c, d)) => crossing_y(a, b, c, d)))
  levels = (borders.map(((a, _)) => a.y) + crossings).sorted()

  var area = 0.0
  for i in 1..levels.size {
    (bottom, top) = (levels[i - 1], levels[i])
    if bottom < top {
      area += (top - bottom) * painted_width(rings, (bottom + top) / 2.0)
    }
  }

  area
}

fn crossing_y(a: Point, b: Point, c: Point, d: Point) -> F64? {
  sides = [a, b].map(p => (d.x - c.x) * (p.y - c.y) - (d.y - c.y) * (p.x - c.x))
  if sides[0] < 0.0 < sides[1] {
    a.y + (b.y - a.y) * sides[0] / (sides[0] - sides[1])
  } else {
    none
  }
}

fn painted_width(rings: [Ring], y: F64) -> F64 {
  met = edges(rings).filter(((a, b)) => (a.y > y) != (b.y > y))
  xs = met.map(((a, b)) => a.x + (y - a.y) / (b.y - a.y) * (b.x - a.x)).sorted()

  var width = 0.0
  for i in 1..xs.size {
    turns = rings.map(each => winding(each, Point { x: (xs[i - 1] + xs[i]) / 2.0, y }).abs())
    width += (xs[i] - xs[i - 1]) * F64(max(turns[0] - turns[1..].sum(), 0))
  }

  width
}

// Returns the pixels that a piece reaches `depth` into. With a negative depth, coming that near to
// a pixel is enough.
pub fn covered_pixels(rings: [Ring], depth: F64) -> List<Pixel> {
  (corners, borders) = (rings.flatten(), edges(rings))
  (left, right) = pixel_range(corners.map(corner => corner.x))
  (bottom, top) = pixel_range(corners.map(corner => corner.y))

  var pixels = List<Pixel>()
  for y in bottom..=top {
    row = borders.filter(((a, b)) => min(a.y, b.y) <= F64(y + 2) and max(a.y, b.y) >= F64(y - 1))
    for x in left..=right {
      middle = Point { x: F64(x) + 0.5, y: F64(y) + 0.5 }
      if is_inside(middle, rings) or row.any(((a, b)) => meets_square(a, b, middle, 0.5 - depth)) {
        pixels.push((x, y))
      }
    }
  }

  pixels
}

// Returns the first and last pixel around some coordinates, with one to spare at each end.
fn pixel_range(coordinates: [F64]) -> (Int, Int) {
  pixels = coordinates.map(each => each.floor().to_int() else panic("it's on a sheet")).sorted()
  (pixels[0] - 1, pixels[pixels.size - 1] + 1)
}

// An edge misses a square if it's wholly to one side of it, or if its line passes all four corners.
fn meets_square(a: Point, b: Point, middle: Point, half: F64) -> Bool {
  if min(a.x, b.x) > middle.x + half or max(a.x, b.x) < middle.x - half { return false }
  if min(a.y, b.y) > middle.y + half or max(a.y, b.y) < middle.y - half { return false }
  (across, up) = (b.x - a.x, b.y - a.y)
  (across * (middle.y - a.y) - up * (middle.x - a.x)).abs() <= half * (across.abs() + up.abs())
}

test "the plain way finds the pixels that were counted by hand" {
  expect covered_pixels([ring([(0, 0), (4, 0), (0, 2)])], 1e-9)
    == [(0, 0), (1, 0), (2, 0), (3, 0), (0, 1), (1, 1)]
  expect covered_pixels([rectangle(0, 0, 3, 3), rectangle(1, 1, 1, 1)], 1e-9).size == 8
  expect covered_pixels([rectangle(0, 0, 3, 3) + rectangle(0, 0, 3, 3)], 1e-9).size == 9
  expect covered_pixels([rectangle(0, 0, 1, 1)], -1e-9).size == 9
}

test "the plain way finds the areas that were worked out by hand" {
  expect painted_area([ring([(0, 0), (4, 4), (4, 0), (0, 4)])]) == 8.0
  expect painted_area([rectangle(0, 0, 3, 3) + rectangle(0, 0, 2, 2)]) == 13.0
  expect painted_area([rectangle(0, 0, 3, 3), rectangle(1, 1, 5, 1)]) == 7.0
}
