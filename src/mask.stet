// Finds the pixels that a shape touches. Pixel (x, y) is the square from there to (x + 1, y + 1).

import ./geometry { Point, Shape, signed_area, x_at }

// The pixels along one axis from `left` up to, but not including, `right`.
pub data Span { left: Int, right: Int }

pub fn Span.length(self) -> Int { @right - @left }

// A set of pixels, as the spans of each row from y = 0 up.
pub data Mask { width: Int, rows: List<List<Span>> }

// The pixels that an edge passes through in one row. `winding` is 1 or -1 if the edge crosses the
// middle of the row, going up or down, and otherwise 0.
data Cut { left: Int, right: Int, winding: Int }

// Returns every pixel that any of the shapes covers, however slightly. They have to lie between the
// origin and (width, height).
pub fn Mask.of(shapes: [Shape], width: Int, height: Int) -> Mask {
  require width >= 1, height >= 1

  var cuts = List.filled(height, List<Cut>())
  for shape in shapes {
    trace_ring(edit cuts, shape.outline, signed_area(shape.outline) < 0.0, width)
    for hole in shape.holes { trace_ring(edit cuts, hole, signed_area(hole) > 0.0, width) }

    // Each shape is filled before the next is traced, so that their windings can't cancel out.
    for edit row in cuts { fill_between(edit row) }
  }

  Mask { width, rows: cuts.map(row => row.map(cut => Span { left: cut.left, right: cut.right })) }
}

// Returns the index of the row that has the most pixels, which is the hardest to find room for.
pub fn Mask.fullest_row(self) -> Int {
  @rows.find_max_by(row => row.sum(span => span.length())) else panic("a mask has a row")
}

// Halving fewer rows would leave a core of three or less. That keeps so little of a mask's shape
// that trying it saves no time. Any limit finds the same room.
const min_rows_to_halve = 8

// Returns ever shorter masks, down to a few rows. A row of the first has the pixels that two rows
// of this one share, a row of the next has those that four share, and so on.
pub fn Mask.cores(self) -> List<Mask> {
  var cores = List<Mask>()
  loop {
    rows = if cores.last() is some(core) { core.rows[..] } else { @rows[..] }
    if rows.size < min_rows_to_halve { return cores }
    halved = List.filled_by(rows.size / 2, y => shared_by(rows[2 * y], rows[2 * y + 1]))
    cores.push(Mask { width: @width, rows: halved })
  }
}

fn shared_by(first: [Span], second: [Span]) -> List<Span> {
  var spans = List<Span>(), i = 0, j = 0
  while first.get(i) is some(a) and second.get(j) is some(b) {
    both = Span { left: max(a.left, b.left), right: min(a.right, b.right) }
    if both.left < both.right { spans.push(both) }
    if a.right < b.right { i += 1 } else { j += 1 }
  }

  spans
}

// Traces a ring in the direction that has the shape's inside on the left of each edge.
fn trace_ring(edit cuts: [List<Cut>], ring: [Point], backward: Bool, width: Int) {
  var previous = ring.last() else return

  // Rounding can shrink a tiny ring to one point, which has no edges but still takes a pixel.
  if ring.all(point => point == previous) { trace_edge(edit cuts, previous, previous, width) }

  for point in ring {
    (from, to) = if backward { (point, previous) } else { (previous, point) }
    if from != to { trace_edge(edit cuts, from, to, width) }
    previous = point
  }
}

fn trace_edge(edit cuts: [List<Cut>], from: Point, to: Point, width: Int) {
  rises = from.y < to.y
  (low, high) = if rises { (from, to) } else { (to, from) }
  rows = pixels_between(low.y, high.y, to.x < from.x, cuts.size)

  var enters = low.x
  for y in rows.left..rows.right {
    leaves = if y + 1 == rows.right { high.x } else { x_at(low, high, F64(y + 1)) }
    columns = pixels_between(min(enters, leaves), max(enters, leaves), rises, width)
    winding = if not low.y <= F64(y) + 0.5 < high.y { 0 } else if rises { 1 } else { -1 }
    cuts[y].push(Cut { left: columns.left, right: columns.right, winding })
    enters = leaves
  }
}

// Returns the pixels along one axis that hold `low` to `high`. An edge that lies just on the line
// between two pixels gets the one on the shape's inside, so a square of 8 by 8 takes 64 pixels.
fn pixels_between(low: F64, high: F64, inside_is_lower: Bool, count: Int) -> Span {
  // The clamps only undo rounding at the mask's borders.
  left = low.floor().to_int_clamped(0, count)
  right = high.ceil().to_int_clamped(0, count)
  if left < right { return Span { left, right } }

  only = (if inside_is_lower { left - 1 } else { left }).clamp(0, count - 1)
  Span { left: only, right: only + 1 }
}

// Joins the cuts of a row that touch, or that have the shape's inside between them. Inside is where
// the winding isn't 0, so a part that an outline covers twice isn't taken for a hole.
fn fill_between(edit row: List<Cut>) {
  row.sort_by(cut => cut.left)

  var kept = 0
  for i in 0..row.size {
    cut = row[i]
    if kept > 0 and (row[kept - 1].winding != 0 or cut.left <= row[kept - 1].right) {
      row[kept - 1].right = max(row[kept - 1].right, cut.right)
      row[kept - 1].winding += cut.winding
    } else {
      row[kept] = cut
      kept += 1
    }
  }

  row.truncate(kept)
}
