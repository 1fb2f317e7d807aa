// Measures the area that a shape has to be painted on.
//
// The shape is cut into level bands at its corners, so that any edge in a band runs right through
// it. The time goes by the number of corners times the edges in a band, plus the crossings.

import ./geometry { Point, Ring, x_at }

// An edge that isn't level. Ring 0 is the outline, and the rest are holes. `winding` is 1 if the
// edge runs up, and -1 if it runs down.
data Edge { low: Point, high: Point, ring: Size, winding: Int }

// An edge in one band.
data Strand {
  edge: Edge,
  // Its x at the bottom and the top of the band.
  bottom: F64,
  top: F64,
  // How often its own ring goes around the part on its left, and which way.
  turns: Int = 0,
  // How often the outline goes around that part, less how often the holes do, whichever way.
  layers: Int = 0,
}

// The strand at `left` and the next one cross, at this fraction of the band's height.
data Crossing { height: F64, left: Size }

// Returns the area inside an outline and outside its holes. Where an outline crosses itself, the
// surface has folded over, so a part counts each time that it's gone around, whichever way. It's 0
// if rounding alone could account for it.
pub fn area_inside(outline: [Point], holes: [Ring]) -> F64 {
  claim if result > 0.0 { not outline.is_empty() }

  // Measuring from the first point keeps a small shape accurate when it's far from the origin.
  origin = outline.first() else return 0.0
  var edges = edges_of(outline, 0, origin.x)
  for at, hole in holes { edges.append(edges_of(hole, at + 1, origin.x)) }
  edges.sort_by(edge => edge.low.y)

  var levels = (edges.map(edge => edge.low.y) + edges.map(edge => edge.high.y)).sorted()
  levels.dedup()

  var area = 0.0, strands = List<Strand>(), next = 0, turns = List.filled(holes.size + 1, 0)
  for i in 1..levels.size {
    (bottom, top) = (levels[i - 1], levels[i])
    strands.retain(strand => strand.edge.high.y > bottom)
    while edges.get(next) is some(edge) and edge.low.y == bottom {
      strands.push(Strand { edge, bottom: edge.low.x, top: edge.low.x })
      next += 1
    }

    for edit strand in strands {
      (strand.bottom, strand.top) = (strand.top, x_at(strand.edge.low, strand.edge.high, top))
    }

    line_up(edit strands, edit turns)
    width = mean_width(strands)
    area += (top - bottom) * (width + uncross(edit strands))
  }

  blur = blur_of(outline) + holes.sum(hole => blur_of(hole))
  if area > blur { area } else { 0.0 }
}

// How far a few roundings may have moved a corner, as a share of its ring's largest coordinate.
const rounding = 1e-15

// Returns the area that rounding could give a ring that has none. Scaling that up to hold a real
// surface would leave no room for any other piece.
fn blur_of(points: [Point]) -> F64 {
  var length = 0.0, largest = 0.0
  for i, point in points {
    next = points[(i + 1) % points.size]
    length += (next.x - point.x).hypot(next.y - point.y)
    largest = max(largest, max(point.x.abs(), point.y.abs()))
  }

  length * largest * rounding
}

fn edges_of(points: [Point], ring: Size, origin_x: F64) -> List<Edge> {
  var edges = List<Edge>()
  for i, point in points {
    next = points[(i + 1) % points.size]
    (from, to) = (Point { ..point, x: point.x - origin_x }, Point { ..next, x: next.x - origin_x })
    if from.y < to.y { edges.push(Edge { low: from, high: to, ring, winding: 1 }) }
    if from.y > to.y { edges.push(Edge { low: to, high: from, ring, winding: -1 }) }
  }

  edges
}

fn Strand.layers_on_right(self) -> Int {
  added = (@turns + @edge.winding).abs() - @turns.abs()
  if @edge.ring == 0 { @layers + added } else { @layers - added }
}

// A hole can't take away more than the outline has there.
fn painted(layers: Int) -> F64 { F64(max(layers, 0)) }

// Puts the strands in their order at the bottom of the band, and counts what's between them.
// `turns` has a 0 for each ring, and ends that way too, since a ring runs down as often as up.
fn line_up(edit strands: List<Strand>, edit turns: [Int]) {
  strands.sort_by(strand => (strand.bottom, strand.top))

  var layers = 0
  for edit strand in strands {
    (strand.turns, strand.layers) = (turns[strand.edge.ring], layers)
    turns[strand.edge.ring] += strand.edge.winding
    layers = strand.layers_on_right()
  }
}

// Returns the mean width of what's painted in a band, if none of its strands cross.
fn mean_width(strands: [Strand]) -> F64 {
  var doubled = 0.0
  for i in 1..strands.size {
    (left, right) = (strands[i - 1], strands[i])
    doubled += painted(right.layers) * ((right.bottom - left.bottom) + (right.top - left.top))
  }

  doubled / 2.0
}

// Swaps the strands that cross, from the lowest crossing up, and returns what that adds to the mean
// width. Only neighbors are swapped, so the counts stay right where rounding blurs the order.
fn uncross(edit strands: [Strand]) -> F64 {
  var added = 0.0, crossings = Heap<Crossing>()
  for left in 0..strands.size {
    if crossing_at(strands, left) is some(crossing) { crossings.push(crossing, is_lower) }
  }

  while crossings.pop(is_lower) is some(crossing) {
    // One of the two may have been swapped away since.
    if crossing_at(strands, crossing.left) != crossing { continue }

    added += swap_at(edit strands, crossing)
    for left in [crossing.left - 1, crossing.left + 1] {
      if crossing_at(strands, left) is some(next) { crossings.push(next, is_lower) }
    }
  }

  added
}

fn is_lower(a: Crossing, b: Crossing) -> Bool { a.height < b.height }

fn crossing_at(strands: [Strand], left: Int) -> Crossing? {
  (a, b) = (try strands.get(left), try strands.get(left + 1))
  if a.top <= b.top { return none }
  Crossing { height: (b.bottom - a.bottom) / ((b.bottom - a.bottom) + (a.top - b.top)), left }
}

// Returns what one crossing adds to the mean width.
fn swap_at(edit strands: [Strand], crossing: Crossing) -> F64 {
  (a, b) = (strands[crossing.left], strands[crossing.left + 1])
  same_ring = a.edge.ring == b.edge.ring
  first = Strand { ..b, turns: if same_ring { a.turns } else { b.turns }, layers: a.layers }
  second = Strand {
    ..a,
    turns: if same_ring { a.turns + b.edge.winding } else { a.turns },
    layers: first.layers_on_right(),
  }

  (strands[crossing.left], strands[crossing.left + 1]) = (first, second)

  // The triangle above the crossing had been counted with the parts on both sides of it, and taken
  // off with the part below it.
  triangle = (1.0 - crossing.height) * (a.top - b.top) / 2.0
  sides = painted(a.layers) + painted(b.layers_on_right())
  triangle * (painted(second.layers) + painted(b.layers) - sides)
}
