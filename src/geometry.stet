// Points, rings of points, and the transforms that carry them onto a sheet.

pub data Point { x: F64, y: F64 }

// A closed loop of points. The last one joins the first, and needn't repeat it.
pub type Ring = List<Point>

// Returns the area inside a ring, which is positive if it runs from the x axis toward the y axis.
pub fn signed_area(ring: [Point]) -> F64 {
  // Measuring from the first point keeps a small ring accurate when it's far from the origin.
  var doubled = 0.0
  for i in 2..ring.size {
    (origin, a, b) = (ring[0], ring[i - 1], ring[i])
    doubled += (a.x - origin.x) * (b.y - origin.y) - (b.x - origin.x) * (a.y - origin.y)
  }

  doubled / 2.0
}

// Returns where an edge is at a height between those of its ends.
pub fn x_at(low: Point, high: Point, y: F64) -> F64 {
  low.x + (high.x - low.x) * ((y - low.y) / (high.y - low.y))
}

// The smallest upright rectangle around some points.
pub data Bounds { low: Point, high: Point }

// Returns bounds that have no point in them yet.
pub fn Bounds.empty() -> Bounds {
  far = F64.infinity()
  Bounds { low: Point { x: far, y: far }, high: Point { x: -far, y: -far } }
}

pub fn Bounds.include(edit self, points: [Point]) {
  claim @has_no_nan() == ((old self).has_no_nan() and are_numbers(points))
  claim if @has_no_nan() { @has_grown(old self, points) }

  for at, point in points {
    invariant if @has_no_nan() { @has_grown(old self, points[..at]) }

    @low = Point { x: min(@low.x, point.x), y: min(@low.y, point.y) }
    @high = Point { x: max(@high.x, point.x), y: max(@high.y, point.y) }
  }
}

pub fn Bounds.width(self) -> F64 { @high.x - @low.x }
pub fn Bounds.height(self) -> F64 { @high.y - @low.y }

pub spec fn Bounds.holds(self, points: [Point]) -> Bool {
  every point in points {
    @low.x <= point.x <= @high.x and @low.y <= point.y <= @high.y
  }
}

pub type Side = left | right | bottom | top

pub spec fn Bounds.touches(self, side: Side, points: [Point]) -> Bool {
  any point in points { @is_on(side, point) }
}

spec fn Bounds.is_on(self, side: Side, point: Point) -> Bool {
  match side {
    :left => point.x == @low.x
    :right => point.x == @high.x
    :bottom => point.y == @low.y
    :top => point.y == @high.y
  }
}

spec fn are_numbers(points: [Point]) -> Bool {
  every point in points { not point.x.is_nan() and not point.y.is_nan() }
}

pub spec fn Bounds.has_no_nan(self) -> Bool {
  not (@low.x.is_nan() or @low.y.is_nan() or @high.x.is_nan() or @high.y.is_nan())
}

// Whether these are the smallest bounds around some others and some points.
spec fn Bounds.has_grown(self, before: Bounds, points: [Point]) -> Bool {
  @holds(points)
    and @low.x <= before.low.x
    and @low.y <= before.low.y
    and @high.x >= before.high.x
    and @high.y >= before.high.y
    and (@low.x == before.low.x or @touches(:left, points))
    and (@high.x == before.high.x or @touches(:right, points))
    and (@low.y == before.low.y or @touches(:bottom, points))
    and (@high.y == before.high.y or @touches(:top, points))
}

pub spec fn is_center_of(box: Bounds, point: Point) -> Bool {
  identical(point.x, (box.low.x + box.high.x) / 2.0)
    and identical(point.y, (box.low.y + box.high.y) / 2.0)
}

pub fn Bounds.center(self) -> Point {
  Point { x: (@low.x + @high.x) / 2.0, y: (@low.y + @high.y) / 2.0 }
}

// An area with holes in it. Its rings may run either way round, and may cross themselves.
pub data Shape { outline: Ring, holes: List<Ring> }

pub spec fn Shape.is_within(self, box: Bounds) -> Bool {
  box.holds(@outline) and every hole in @holes { box.holds(hole) }
}

// A way to flip a shape, with the factor for each coordinate.
pub table Mirror | x_sign: F64 | y_sign: F64 {
  unflipped      | 1.0         | 1.0
  left_right     | -1.0        | 1.0
  top_bottom     | 1.0         | -1.0
  both           | -1.0        | -1.0
}

// Returns the one flip that does as much as these two.
pub fn Mirror.on_top_of(self, other: Mirror) -> Mirror {
  match (@x_sign == other.x_sign, @y_sign == other.y_sign) {
    (true, true) => :unflipped
    (false, true) => :left_right
    (true, false) => :top_bottom
    (false, false) => :both
  }
}

// Takes a point p to `target + x_axis * (p.x - pivot.x) + y_axis * (p.y - pivot.y)`.
pub data Transform { pivot: Point, x_axis: Point, y_axis: Point, target: Point }

// Whether a transform flips, scales and then turns by just these amounts.
pub spec fn has_axes(transform: Transform, scale: F64, degrees: F64, mirror: Mirror) -> Bool {
  (cos, sin) = direction(degrees)
  x_scale = scale * if mirror is :left_right | :both { -1.0 } else { 1.0 }
  y_scale = scale * if mirror is :top_bottom | :both { -1.0 } else { 1.0 }
  identical(transform.x_axis, Point { x: x_scale * cos, y: x_scale * sin })
    and identical(transform.y_axis, Point { x: -y_scale * sin, y: y_scale * cos })
}

// Where a turn takes the point (1, 0).
spec fn direction(degrees: F64) -> (F64, F64) {
  angle = degrees.floor_mod(360.0)
  if angle == 90.0 {
    (0.0, 1.0)
  } else if angle == 180.0 {
    (-1.0, 0.0)
  } else if angle == 270.0 {
    (0.0, -1.0)
  } else {
    (angle.to_radians().cos(), angle.to_radians().sin())
  }
}

// Returns the transform that flips, scales and then turns about `pivot`, and moves that to the
// origin.
pub fn Transform.about(pivot: Point, scale: F64, degrees: F64, mirror: Mirror) -> Transform {
  claim has_axes(result, scale, degrees, mirror) and identical(result.pivot, pivot)

  // No turn or flip makes a piece larger or smaller. The prover can't follow `cos` and `sin`.
  tested claim if 1e-30 <= scale <= 1e30 and degrees.is_finite() {
    every axis in [result.x_axis, result.y_axis] {
      (axis.x.hypot(axis.y) / scale).is_near(1.0, 1e-14)
    }
  }

  (cos, sin) = cos_and_sin(degrees)
  (x_scale, y_scale) = (scale * mirror.x_sign, scale * mirror.y_sign)
  Transform {
    pivot,
    x_axis: Point { x: x_scale * cos, y: x_scale * sin },
    y_axis: Point { x: -y_scale * sin, y: y_scale * cos },
    target: Point { x: 0.0, y: 0.0 },
  }
}

pub fn Transform.apply(self, point: Point) -> Point {
  (x, y) = (point.x - @pivot.x, point.y - @pivot.y)
  Point {
    x: @target.x + (@x_axis.x * x + @y_axis.x * y),
    y: @target.y + (@x_axis.y * x + @y_axis.y * y),
  }
}

// Quarter turns are exact, so that a piece that's a whole number of pixels wide stays so.
fn cos_and_sin(degrees: F64) -> (F64, F64) {
  claim identical(result, direction(degrees))

  angle = degrees.floor_mod(360.0)
  if angle == 90.0 { return (0.0, 1.0) }
  if angle == 180.0 { return (-1.0, 0.0) }
  if angle == 270.0 { return (0.0, -1.0) }
  (angle.to_radians().cos(), angle.to_radians().sin())
}
