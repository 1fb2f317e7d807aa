// Measures how far the borders of two shapes are from each other.
//
// Trying each corner against each edge would take too long, so edges that lie together are bundled,
// and a bundle that's too far from a corner is passed over whole.

import ./geometry { Bounds, Point, Shape }

data Edge { from: Point, to: Point }

// The edges of a shape's outline and holes. Each corner is where one of them starts.
pub type Border { edges: List<Edge>, all: Bundle }

// Some edges, none of which strays more than `radius` from `spine`. That hugs a curve or a run of
// slanted spikes, where an upright box would be mostly empty.
data Bundle { spine: Edge, radius: F64, contents: Contents }

// A few edges are listed by their indexes, and more are split in two.
type Contents = few(List<Size>) | halves(Box<Bundle>, Box<Bundle>)

const max_unsplit_edges = 8

// Whether no corner of a shape is more than `reach` from the border of another.
pub spec fn stays_near(shape: Shape, other: Shape, reach: F64) -> Bool {
  opaque
  every corner: Point {
    if has_corner(shape, corner) {
      any edge: Edge {
        has_edge(other, edge) and not edge.distance_to(corner) > reach
      }
    }
  }
}

spec fn has_corner(shape: Shape, point: Point) -> Bool {
  (any corner in shape.outline { identical(corner, point) }) or any hole in shape.holes {
    any corner in hole { identical(corner, point) }
  }
}

spec fn has_edge(shape: Shape, edge: Edge) -> Bool {
  is_edge_of(shape.outline, edge) or any hole in shape.holes { is_edge_of(hole, edge) }
}

spec fn is_edge_of(ring: [Point], edge: Edge) -> Bool {
  any i in 0..ring.size {
    identical(edge.from, ring[i]) and identical(edge.to, ring[(i + 1) % ring.size])
  }
}

// Whether a border has all of a shape's corners, and no edges but the shape's.
pub spec fn Border.is_of(self, shape: Shape) -> Bool {
  opaque
  (every edge in @edges { has_edge(shape, edge) }) and every corner: Point {
    if has_corner(shape, corner) { has_start(@edges, corner) }
  }
}

spec fn has_start(edges: [Edge], corner: Point) -> Bool {
  any edge in edges { identical(edge.from, corner) }
}

// The shape has to have a corner.
pub fn Border.of(shape: Shape) -> Border {
  claim result.is_of(shape)

  var edges = edges_of(shape.outline)
  for hole in shape.holes { edges.append(edges_of(hole)) }

  var indexes = List<Size>.filled_by(edges.size, index => index)
  all = Bundle.of(edges, edit indexes)
  Border { edges, all }
}

// Returns the farthest that a corner of either border lies from the other border.
pub fn mismatch_between(a: Border, b: Border) -> F64 {
  claim every first: Shape, second: Shape {
    if a.is_of(first) and b.is_of(second) {
      stays_near(first, second, result) and stays_near(second, first, result)
    }
  }

  // The larger usually has the farthest corner, and knowing that cuts the other's searches short.
  if a.all.radius >= b.all.radius {
    farthest_corner(b, a, farthest_corner(a, b, 0.0))
  } else {
    farthest_corner(a, b, farthest_corner(b, a, 0.0))
  }
}

// Returns the farthest that a corner of `border` lies from `other`, or `known` if that's more.
fn farthest_corner(border: Border, other: Border, known: F64) -> F64 {
  claim result.is_nan() or result >= known
  claim every edge in border.edges { has_edge_near(other.edges, edge.from, result) }

  var farthest = known, nearest = 0
  for edge in border.edges {
    // The edge that was nearest to the last corner is often near enough to this one.
    var found = Found { index: nearest, distance: other.edges[nearest].distance_to(edge.from) }
    other.all.search(other.edges, edge.from, farthest, edit found)
    (farthest, nearest) = (max(farthest, found.distance), found.index)
  }

  farthest
}

spec fn has_edge_near(edges: [Edge], point: Point, reach: F64) -> Bool {
  any edge in edges { not edge.distance_to(point) > reach }
}

// An edge, and how far it is from a point.
data Found { index: Size, distance: F64 }

spec fn Found.is_true(self, edges: [Edge], point: Point) -> Bool {
  @index < edges.size and identical(@distance, edges[@index].distance_to(point))
}

// Looks for the bundle's nearest edge to a point, if that's nearer than the one that's been found.
// It may stop at any that's `near_enough`.
fn Bundle.search(self, edges: [Edge], point: Point, near_enough: F64, edit found: Found) {
  claim if (old found).is_true(edges, point) { found.is_true(edges, point) }

  match @contents {
    :few(indexes) => for index in indexes {
      distance = edges[index].distance_to(point)
      if distance < found.distance { found = Found { index, distance } }
    }
    :halves(first, second) => {
      gaps = [first.gap_to(point), second.gap_to(point)]
      for side in if gaps[0] <= gaps[1] { [0, 1] } else { [1, 0] } {
        if found.distance <= near_enough or found.distance <= gaps[side] { return }
        half = if side == 0 { first } else { second }
        half.search(edges, point, near_enough, edit found)
      }
    }
  }
}

// None of the bundle's edges is nearer to the point than this.
fn Bundle.gap_to(self, point: Point) -> F64 { @spine.distance_to(point) - @radius }

// Bundles the edges that have these indexes, and leaves those in another order.
fn Bundle.of(edges: [Edge], edit indexes: [Size]) -> Bundle {
  var ends = List<Point>(), middles = Bounds.empty()
  for index in indexes {
    ends.extend([edges[index].from, edges[index].to])
    middles.include([edges[index].middle()])
  }

  start = farthest_from(ends[0], ends)
  spine = Edge { from: start, to: farthest_from(start, ends) }
  var radius = 0.0
  for end in ends { radius = max(radius, spine.distance_to(end)) }
  if indexes.size <= max_unsplit_edges { return Bundle { spine, radius, contents: :few(indexes) } }

  is_wide = middles.width() > middles.height()
  indexes.sort_by(index => if is_wide { edges[index].middle().x } else { edges[index].middle().y })
  half = indexes.size / 2
  first = Bundle.of(edges, edit indexes[..half])
  second = Bundle.of(edges, edit indexes[half..])
  Bundle { spine, radius, contents: :halves(Box.of(first), Box.of(second)) }
}

fn farthest_from(start: Point, points: [Point]) -> Point {
  points.max_by(point => distance_between(start, point)) else panic("a bundle has an edge")
}

fn edges_of(ring: [Point]) -> List<Edge> {
  claim every edge in result { is_edge_of(ring, edge) }
  claim every corner in ring { has_start(result, corner) }

  List.filled_by(ring.size, i => Edge { from: ring[i], to: ring[(i + 1) % ring.size] })
}

fn Edge.middle(self) -> Point {
  Point { x: (@from.x + @to.x) / 2.0, y: (@from.y + @to.y) / 2.0 }
}

// Returns the distance to the edge's nearest point. An edge with no length is never divided by.
fn Edge.distance_to(self, point: Point) -> F64 {
  (across, up) = (@to.x - @from.x, @to.y - @from.y)
  (x, y) = (point.x - @from.x, point.y - @from.y)
  (along, squared_length) = (x * across + y * up, across * across + up * up)
  if along <= 0.0 { return distance_between(@from, point) }
  if along >= squared_length { return distance_between(@to, point) }
  (x * up - y * across).abs() / squared_length.sqrt()
}

// The points are on a sheet, so the squares can't overflow, and `hypot` would only be slower.
fn distance_between(a: Point, b: Point) -> F64 {
  (x, y) = (a.x - b.x, a.y - b.y)
  (x * x + y * y).sqrt()
}
