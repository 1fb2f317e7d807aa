// Checks a layout against the rules in NOTES.md. It measures the placed outlines themselves, and
// uses none of the library's pixels, areas or scales.

import /sheet_packer { pack, pin_of, to_sheet }
import /src/geometry { Point, Ring }
import /src/job { Piece, Pin, Settings }
import /src/layout { Layout, Placement }
import ./coverage { covered_pixels, edges, is_inside, painted_area }

// How far a point may be from its true place through rounding, in pixels.
pub const rounding = 1e-9

// Packs the pieces, and checks every rule.
pub fn packed(pieces: [Piece], settings: Settings) -> Layout {
  layout = pack(pieces, settings)
  expect_rules(pieces, settings, layout)
  layout
}

pub fn expect_rules(pieces: [Piece], settings: Settings, layout: Layout) {
  placements = layout.placements
  expect placements.size == pieces.size and layout.sheets_used <= settings.max_sheets
  expect layout.sheets_used == (placements.map(placement => placement.sheet + 1).max() else 0)
  expect (layout.detail is not none) == pieces.any(piece => piece.sizing is :importance(_))

  placed = List.filled_by(pieces.size, i => placed_rings(pieces[i], placements[i]))
  for i, piece in pieces {
    expect_placed_as_reported(piece, pieces[piece.twin?.original else i], placements[i])
    expect 0 <= placements[i].sheet < layout.sheets_used
    expect_clear_of_margin(placed[i], settings, pieces[piece.twin?.original else i])
    if piece.twin is some(twin) {
      (own, other) = (placements[i], placements[twin.original])
      gap = distance(placed_center(piece, own), placed_center(pieces[twin.original], other))
      expect gap <= if piece.sizing is :pinned(_) { 1e-6 } else { 0.0 }
      expect (own.rotation - other.rotation).floor_mod(360.0) == 0.0
      expect placements[i].mismatch.is_near(
        plain_mismatch(placed[i], placed[twin.original]),
        rounding,
      )
    } else {
      expect placements[i].mismatch == 0.0
    }

    if piece.sizing is :importance(importance) and layout.detail is some(base) {
      expect placements[i].detail == base * importance
    }

    if piece.sizing is :importance(importance) and settings.max_detail is some(max_detail) {
      expect placements[i].detail <= max_detail * importance
    }

    if piece.sizing is :importance(importance) and settings.min_detail is some(min_detail) {
      expect placements[i].detail >= min_detail * importance
    }

    for j in 0..i {
      if piece.sizing is :importance(_) and piece.sizing == pieces[j].sizing {
        expect placements[i].detail == placements[j].detail
      }

      // Making a piece more important never costs it detail, and it gains in proportion.
      if piece.sizing is :importance(mine) and pieces[j].sizing is :importance(other) {
        expect (mine > other) == (placements[i].detail > placements[j].detail)
        expect (placements[i].detail / placements[j].detail / (mine / other)).is_near(1.0, 1e-14)
      }

      if (piece.twin?.original else i) == (pieces[j].twin?.original else j) {
        expect placements[i].sheet == placements[j].sheet
        if pieces[piece.twin?.original else i].sizing is not :pinned(_) {
          expect placements[i].transform.target == placements[j].transform.target
        }
      } else if placements[i].sheet == placements[j].sheet {
        expect_apart(placed[i], placed[j], F64(settings.padding))
      }
    }
  }

  expect_pixels_apart(pieces, settings, layout)
}

// Only a pin lets rounding put a corner in a margin.
fn expect_clear_of_margin(rings: [Ring], settings: Settings, original: Piece) {
  leeway = if settings.margin == 0 or original.sizing is :pinned(_) { rounding } else { 0.0 }
  (low, high) = (F64(settings.margin) - leeway, F64(settings.sheet_size - settings.margin) + leeway)
  expect rings.flatten().all(p => low <= p.x <= high and low <= p.y <= high)
}

// Outlines that are apart could still share a pixel, or have too few whole pixels between them.
pub fn expect_pixels_apart(pieces: [Piece], settings: Settings, layout: Layout) {
  (size, padding) = (settings.sheet_size, settings.padding)

  // Each pixel of each sheet, with the original of the pieces that cover it.
  var owners = List.filled(layout.sheets_used, List<Int?>.filled(size * size, none))
  for i, piece in pieces {
    (placement, original) = (layout.placements[i], piece.twin?.original else i)
    edit sheet = owners[placement.sheet]
    for (x, y) in covered_pixels(placed_rings(piece, placement), rounding) {
      (left, right) = (max(x - padding, 0), min(x + padding + 1, size))
      expect every row in max(y - padding, 0)..min(y + padding + 1, size) {
        sheet[row * size + left..row * size + right].all(owner => (owner else original) == original)
      }

      sheet[y * size + x] = original
    }
  }
}

// The outline comes first, and then the holes.
pub fn placed_rings(piece: Piece, placement: Placement) -> List<Ring> {
  ([piece.outline] + piece.holes).map(ring => ring.map(point => to_sheet(placement, point)))
}

fn placed_center(piece: Piece, placement: Placement) -> Point {
  corners = piece.outline + piece.holes.flatten()
  (xs, ys) = (corners.map(p => p.x).sorted(), corners.map(p => p.y).sorted())
  last = corners.size - 1
  to_sheet(placement, Point { x: (xs[0] + xs[last]) / 2.0, y: (ys[0] + ys[last]) / 2.0 })
}

fn expect_placed_as_reported(piece: Piece, original: Piece, placement: Placement) {
  expect piece.rotations.any(angle => (angle - placement.rotation).floor_mod(360.0) == 0.0)
    or (piece.rotations.is_empty() and placement.rotation.floor_mod(360.0) == 0.0)

  scale = placement.scale
  if piece.sizing is :locked_scale(locked) { expect scale == locked }
  if piece.sizing is :pinned(pin) {
    expect pin_of(placement) == Pin { ..pin, flip: pin.flip else placement.flip }
  }

  (cos, sin) = (placement.rotation.to_radians().cos(), placement.rotation.to_radians().sin())
  (x_axis, y_axis) = (placement.transform.x_axis, placement.transform.y_axis)
  var x_scale = scale, y_scale = scale
  for mirror in [piece.twin?.mirror, original.pin()?.flip] {
    if mirror is some(:left_right | :both) { x_scale = -x_scale }
    if mirror is some(:top_bottom | :both) { y_scale = -y_scale }
  }

  expect (placement.flip.x_sign * scale, placement.flip.y_sign * scale) == (x_scale, y_scale)
  expect distance(x_axis, Point { x: x_scale * cos, y: x_scale * sin }) <= scale * 1e-12
  expect distance(y_axis, Point { x: -y_scale * sin, y: y_scale * cos }) <= scale * 1e-12

  pixels = painted_area([piece.outline] + piece.holes) * scale * scale
  expect (pixels / piece.surface_area / placement.detail).is_near(1.0, 1e-9)
}

fn expect_apart(first: [Ring], second: [Ring], padding: F64) {
  for (a, b) in edges(first) {
    for (c, d) in edges(second) {
      expect not (separates(a, b, c, d) and separates(c, d, a, b))
      expect min(distance_to_edge(a, c, d), distance_to_edge(c, a, b)) >= padding - rounding
    }
  }

  expect not has_a_part_inside(first, second) and not has_a_part_inside(second, first)
}

// Tries the points just beside each edge, which finds outlines that nest or coincide.
fn has_a_part_inside(first: [Ring], second: [Ring]) -> Bool {
  edges(first).any(((a, b)) => [1e-6, -1e-6].any(side => {
    reach = side / distance(a, b)
    beside = Point {
      x: a.x + (b.x - a.x) * 0.37 + (b.y - a.y) * reach,
      y: a.y + (b.y - a.y) * 0.37 - (b.x - a.x) * reach,
    }

    is_inside(beside, first) and is_inside(beside, second)
  }))
}

// Whether c and d are clearly on opposite sides of the line through a and b.
fn separates(a: Point, b: Point, c: Point, d: Point) -> Bool {
  sides = [c, d].map(p => ((b.x - a.x) * (p.y - a.y) - (b.y - a.y) * (p.x - a.x)) / distance(a, b))
  min(sides[0], sides[1]) < -rounding and max(sides[0], sides[1]) > rounding
}

pub fn distance(a: Point, b: Point) -> F64 { (a.x - b.x).hypot(a.y - b.y) }

fn distance_to_edge(point: Point, a: Point, b: Point) -> F64 {
  if a == b { return distance(point, a) }
  along = ((point.x - a.x) * (b.x - a.x) + (point.y - a.y) * (b.y - a.y)) / distance(a, b).powi(2)
  part = along.clamp(0.0, 1.0)
  distance(point, Point { x: a.x + (b.x - a.x) * part, y: a.y + (b.y - a.y) * part })
}

// Measures every corner of each piece to every edge of the other.
pub fn plain_mismatch(first: [Ring], second: [Ring]) -> F64 {
  distances = [(first, second), (second, first)].flat_map(((rings, other)) => {
    borders = edges(other)
    rings.flatten()
      .filter_map(corner => borders.map(((a, b)) => distance_to_edge(corner, a, b)).min())
  })

  distances.max() else panic("a piece has corners")
}
