// Points, rings of points, and the transforms that carry them onto a sheet.

pub data Point { x: F64, y: F64 }

// A closed loop of points. The last one joins the first, and needn't repeat it.
pub type Ring = List<Point>

// Returns the area inside a ring, which is positive if it runs from the x axis toward the y axis.
pub fn signed_area(ring: [Point]) -> F64 {
  // Measuring from the first point keeps a small ring accurate when it's far from the origin.
  var doubled = 0.0
  for i in 2..ring.size {
    (origin, a, b) = (ring[0], ring[i - 1], ring[i])
    doubled += (a.x - origin.x) * (b.y - origin.y) - (b.x - origin.x) * (a.y - origin.y)
  }

  doubled / 2.0
}

// The smallest upright rectangle around some points.
pub data Bounds { low: Point, high: Point }

// Returns bounds that have no point in them yet.
pub fn Bounds.empty() -> Bounds {
  far = F64.infinity()
  Bounds { low: Point { x: far, y: far }, high: Point { x: -far, y: -far } }
}

pub fn Bounds.include(edit self, points: [Point]) {
  for point in points {
    @low = Point { x: min(@low.x, point.x), y: min(@low.y, point.y) }
    @high = Point { x: max(@high.x, point.x), y: max(@high.y, point.y) }
  }
}

pub fn Bounds.width(self) -> F64 { @high.x - @low.x }
pub fn Bounds.height(self) -> F64 { @high.y - @low.y }

pub fn Bounds.center(self) -> Point {
  Point { x: (@low.x + @high.x) / 2.0, y: (@low.y + @high.y) / 2.0 }
}

// An area with holes in it. Its rings may run either way round, and may cross themselves.
pub data Shape { outline: Ring, holes: List<Ring> }

pub fn Shape.move_points(edit self, move: fn(Point) -> Point) {
  for edit point in @outline { point = move(point) }
  for edit hole in @holes {
    for edit point in hole { point = move(point) }
  }
}

// A way to flip a shape, with the factor for each coordinate.
pub table Mirror | x_sign: F64 | y_sign: F64 {
  unflipped      | 1.0         | 1.0
  left_right     | -1.0        | 1.0
  top_bottom     | 1.0         | -1.0
  both           | -1.0        | -1.0
}

// Takes a point p to `target + x_axis * (p.x - pivot.x) + y_axis * (p.y - pivot.y)`.
pub data Transform { pivot: Point, x_axis: Point, y_axis: Point, target: Point }

// Returns the transform that flips, scales and then turns about `pivot`, and moves that to the
// origin.
pub fn Transform.about(pivot: Point, scale: F64, degrees: F64, mirror: Mirror) -> Transform {
  (cos, sin) = cos_and_sin(degrees)
  (x_scale, y_scale) = (scale * mirror.x_sign, scale * mirror.y_sign)
  Transform {
    pivot,
    x_axis: Point { x: x_scale * cos, y: x_scale * sin },
    y_axis: Point { x: -y_scale * sin, y: y_scale * cos },
    target: Point { x: 0.0, y: 0.0 },
  }
}

pub fn Transform.apply(self, point: Point) -> Point {
  (x, y) = (point.x - @pivot.x, point.y - @pivot.y)
  Point {
    x: @target.x + (@x_axis.x * x + @y_axis.x * y),
    y: @target.y + (@x_axis.y * x + @y_axis.y * y),
  }
}

// Quarter turns are exact, so that a piece that's a whole number of pixels wide stays so.
fn cos_and_sin(degrees: F64) -> (F64, F64) {
  angle = degrees.floor_mod(360.0)
  if angle == 90.0 { return (0.0, 1.0) }
  if angle == 180.0 { return (-1.0, 0.0) }
  if angle == 270.0 { return (0.0, -1.0) }
  (angle.to_radians().cos(), angle.to_radians().sin())
}
