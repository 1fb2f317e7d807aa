import /tests/coverage { painted_area }
import /tests/shapes { rectangle, ring }

test "a small shape far from the origin keeps its area" {
  far = 1_000_000_000_000
  expect area_inside(ring([(far, far), (far + 1, far + 1), (far + 1, far + 3)]), [])
    .is_near(1.0, 1e-15)
}

test "a hole takes one layer off a part that's gone around twice" {
  expect area_inside(rectangle(0, 0, 3, 3) + rectangle(0, 0, 3, 3), [rectangle(1, 1, 1, 1)]) == 17.0
}

// On so coarse a grid, edges often coincide, or meet three at a time.
type Coordinate = Int where 0 <= it <= 6
type Corners = List<(Coordinate, Coordinate)> where it.size <= 12
type Holes = List<Corners> where it.size <= 3

test "any rings have the area that the plain way finds" (outline: Corners, holes: Holes) {
  // Once they're turned, rounding decides the order of those edges.
  angle = each(0.0, 0.7)
  (cos, sin) = (angle.cos(), angle.sin())
  rings = ([outline] + holes).map(corners => corners.map(((x, y)) => {
    Point { x: F64(x) * cos - F64(y) * sin, y: F64(x) * sin + F64(y) * cos }
  }))

  expect area_inside(rings[0], rings[1..]).is_near(painted_area(rings), 1e-12)
}
