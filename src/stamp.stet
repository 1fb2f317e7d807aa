// Finds the pixels that some shapes take, when they lie at a fixed place on a sheet.
//
// A layout puts edges just on the lines between pixels, and rounding then leaves them a hair to
// either side. So a stamp only takes the pixels that its shapes reach more than `slack` into.
// What's nearer to a line than that is on the line, and could be in the pixel on either side of it.
//
// To tell those apart, the sheet is cut into bands: 2y is the line below row y, and 2y + 1 is the
// rest of that row. Along a band, a span with no pixels in it stands for the line at its `left`.

import ./geometry { Bounds, Point, Shape, x_at }
import ./mask { Mask, Span }
import ./sheet { Offset }

// Two pieces may each be off by this much, which makes just under a billionth of a pixel. Rounding
// on the largest sheet is under a tenth of it. As a power of two, it's added without more rounding.
pub const slack = 1.0 / 2_147_483_648.0

pub type Stamp {
  // How far it reaches.
  columns: Span,
  rows: Span,
  // What's covered of each band, from the line below the first row to the line above the last.
  bands: List<List<Span>>,
  // Each is a part of a speck or a hairline that lies on a line. It takes one of the pixels that
  // are listed, and the likeliest is first.
  pub readonly ties: List<List<Offset>>,
}

// What an edge passes through in one band. Ring 0 is the outline, and the rest are holes. `winding`
// is 1 or -1 if the edge crosses the middle of a row, going up or down, and otherwise 0.
data Cut { span: Span, ring: Size, winding: Int }

// Whether a mask and its offset are those of a stamp, which was made from `shape` and perhaps
// others.
// The proofs stop here: that a stamp covers what it's given is only tested.
pub spec fn is_stamped(mask: Mask, offset: Offset, shape: Shape, usable: Span) -> Bool {
  opaque
  any shapes: List<Shape> {
    is_stamp_of(mask, offset, shapes, usable) and any each in shapes { identical(each, shape) }
  }
}

pub spec fn is_stamp_of(mask: Mask, offset: Offset, shapes: [Shape], usable: Span) -> Bool {
  opaque
  Stamp.of(shapes, usable) returns _
    and Stamp.of(shapes, usable).mask() returns _
    and Stamp.of(shapes, usable).mask() == mask
    and Stamp.of(shapes, usable).offset() == offset
}

// `usable` is the sheet's pixels along either axis, without its margin. The shapes have to lie
// within those, give or take `slack`.
pub fn Stamp.of(shapes: [Shape], usable: Span) -> Stamp {
  var bounds = Bounds.empty()
  for shape in shapes {
    bounds.include(shape.outline)
    for hole in shape.holes { bounds.include(hole) }
  }

  columns = reached(bounds.low.x, bounds.high.x, usable)
  rows = reached(bounds.low.y, bounds.high.y, usable)
  var bands = List.filled(2 * (rows.right - rows.left) + 1, List<Span>())
  for shape in shapes { draw(edit bands, 2 * rows.left, shape, usable) }
  for edit band in bands { join(edit band) }
  Stamp { columns, rows, ties: ties_of(bands, columns, rows), bands }
}

// Returns the pixels that it's sure to take, when they're put at `offset`.
pub fn Stamp.mask(self) -> Mask {
  Mask {
    width: @columns.right,
    rows: List.filled_by(@bands.size / 2, y => @bands[2 * y + 1].filter(span => not is_line(span))),
  }
}

pub fn Stamp.offset(self) -> Offset { Offset { x: 0, y: @rows.left } }

// Whether two stamps overlap or lack the padding, whichever pixels their ties take.
pub fn Stamp.clashes_with(self, other: Stamp, padding: Int) -> Bool {
  if not (are_near(@columns, other.columns, padding) and are_near(@rows, other.rows, padding)) {
    return false
  }

  (bottom, top) = (other.rows.left - padding, other.rows.right + padding)
  for y in max(@rows.left, bottom)..min(@rows.right, top) {
    spans = @bands[2 * (y - @rows.left) + 1]
    if spans.any(span => not is_line(span) and other.fences(span, y, padding)) { return true }
  }

  @fences_a_tie_of(other, padding) or other.fences_a_tie_of(self, padding)
}

fn Stamp.fences_a_tie_of(self, other: Stamp, padding: Int) -> Bool {
  other.ties.any(tie => {
    tie.all(pixel => @fences(Span { left: pixel.x, right: pixel.x + 1 }, pixel.y, padding))
  })
}

// Whether some pixel of a span in row y is sure to be under the stamp, or in its padding.
fn Stamp.fences(self, span: Span, y: Int, padding: Int) -> Bool {
  own = 2 * (y - @rows.left) + 1
  for at in max(own - 2 * padding, 0)..min(own + 2 * padding + 1, @bands.size) {
    spans = @bands[at]
    next = spans.get(spans.partition_point(each => each.right + padding <= span.left)) else continue
    if are_near(next, span, padding) { return true }
  }

  false
}

fn are_near(a: Span, b: Span, padding: Int) -> Bool {
  a.left < b.right + padding and b.left < a.right + padding
}

fn is_line(span: Span) -> Bool { span.left == span.right }

// Returns the pixels along one axis that `low` to `high` reaches into, or else the line that it's
// on. A line at the sheet's edge or its margin only has a usable pixel on one side, and so counts
// as that pixel.
fn reached(low: F64, high: F64, usable: Span) -> Span {
  Span {
    left: (low + slack).floor().to_int_clamped(usable.left, usable.right - 1),
    right: (high - slack).ceil().to_int_clamped(usable.left + 1, usable.right),
  }
}

fn band_at(y: F64, usable: Span) -> Int {
  rows = reached(y, y, usable)
  rows.left + rows.right
}

fn top_of(band: Int) -> F64 {
  if band % 2 == 0 { F64(band / 2) + slack } else { F64(band / 2 + 1) - slack }
}

// Adds a shape's edges and its inside. That has to be no more than `Mask.of` took for it, which
// goes by a ring's signed area. Rounding can flip the sign of that, so here each ring is counted by
// itself.
fn draw(edit bands: [List<Span>], first_band: Int, shape: Shape, usable: Span) {
  var cuts = List.filled(bands.size, List<Cut>())
  trace_ring(edit cuts, first_band, shape.outline, 0, usable)
  for at, hole in shape.holes { trace_ring(edit cuts, first_band, hole, at + 1, usable) }

  // These are back at 0 after each band, since a ring runs down as often as up.
  var turns = List.filled(shape.holes.size + 1, 0), layers = 0
  for at, edit band in cuts {
    band.sort_by(cut => cut.span.left)
    for i, cut in band {
      left = if layers > 0 { band[i - 1].span.left } else { cut.span.left }
      bands[at].push(Span { left, right: cut.span.right })

      added = (turns[cut.ring] + cut.winding).abs() - turns[cut.ring].abs()
      turns[cut.ring] += cut.winding
      layers += if cut.ring == 0 { added } else { -added }
    }
  }
}

fn trace_ring(edit cuts: [List<Cut>], first_band: Int, points: [Point], ring: Size, usable: Span) {
  for i, from in points {
    to = points[(i + 1) % points.size]
    (low, high, direction) = if from.y < to.y { (from, to, 1) } else { (to, from, -1) }
    last = band_at(high.y, usable)

    var enters = low.x
    for band in band_at(low.y, usable)..=last {
      leaves = if band == last { high.x } else { x_at(low, high, top_of(band)) }
      span = reached(min(enters, leaves), max(enters, leaves), usable)
      winding = if band % 2 == 1 and low.y <= F64(band) / 2.0 < high.y { direction } else { 0 }
      cuts[band - first_band].push(Cut { span, ring, winding })
      enters = leaves
    }
  }
}

// Sorts some spans, and joins those that touch.
fn join(edit spans: List<Span>) {
  spans.sort_by(span => span.left)

  var kept = 0
  for i in 0..spans.size {
    if kept > 0 and spans[i].left <= spans[kept - 1].right {
      spans[kept - 1].right = max(spans[kept - 1].right, spans[i].right)
    } else {
      spans[kept] = spans[i]
      kept += 1
    }
  }

  spans.truncate(kept)
}

// Most of what's on a line is just the border of a pixel that's taken anyway, and isn't a tie.
fn ties_of(bands: [List<Span>], columns: Span, rows: Span) -> List<List<Offset>> {
  var ties = List<List<Offset>>()
  for at, spans in bands {
    up = Span { left: rows.left + at / 2, right: rows.left + (at + 1) / 2 }
    for span in spans {
      if not (is_line(up) or is_line(span)) { continue }

      for x in span.left..max(span.right, span.left + 1) {
        across = Span { left: x, right: min(x + 1, span.right) }
        if is_line(up) and (holds(bands, at - 1, across) or holds(bands, at + 1, across)) {
          continue
        }

        ties.push(beside(up, rows)
          .flat_map(y => beside(across, columns).map(each => Offset { x: each, y })))
      }
    }
  }

  ties
}

// Whether the band at an index has all of a span.
fn holds(bands: [List<Span>], at: Int, part: Span) -> Bool {
  spans = bands.get(at) else return false
  spans.get(spans.partition_point(span => span.right < part.right)) is some(span)
    and span.left <= part.left
}

// Returns a span's one pixel, or the two beside its line. A layout starts a piece at the start of a
// pixel, and keeps it inside its box, so that's the order.
fn beside(span: Span, box: Span) -> List<Int> {
  if not is_line(span) { return [span.left] }
  if box.left < span.left == box.right {
    [span.left - 1, span.left]
  } else {
    [span.left, span.left - 1]
  }
}
