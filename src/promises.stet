// The rules in NOTES.md, as they apply to a layout, for claims to use.

import ./atlas { Placed, keep_apart }
import ./border { stays_near }
import ./geometry { Bounds, Mirror, Point, Shape, Transform, has_axes, is_center_of }
import ./job { Piece, Pin, Settings, is_box_of, is_pinned, is_valid_job }
import ./layout { Layout, Placement }
import ./mask { Span }
import ./sheet { covers }
import ./sizing { is_allowed_base }
import ./stack { holds_piece, is_transformed }
import ./stamp { is_stamped }

pub spec fn keeps_promises(pieces: [Piece], settings: Settings, layout: Layout) -> Bool {
  placements = layout.placements
  placements.size == pieces.size
    and layout.sheets_used <= max(settings.max_sheets, 0)
    and (any rooms: List<Placed> { have_own_rooms(pieces, settings, placements, rooms) })
    and has_fair_detail(pieces, settings, placements)
    and reports_detail(pieces, layout)
    and every i, piece in pieces {
      0 <= placements[i].sheet < layout.sheets_used
        and is_placed_as_asked(piece, placements[i])
        and if piece.twin is some(twin) {
          0 <= twin.original < placements.size
            and are_stacked(piece, placements[i], pieces[twin.original], placements[twin.original])
        }
    }
}

pub spec fn is_placed_as_asked(piece: Piece, placement: Placement) -> Bool {
  has_its_size(piece, placement)
    and may_turn(piece, placement.rotation)
    and moves_as_reported(piece, placement)
    and (if piece.twin is none and piece.pin()?.flip is none { placement.flip == :unflipped })
    and if piece.sizing is :pinned(pin) { is_pinned_at(placement, pin) }
}

// **No overlap,** **Padding,** **Nothing is lost** and **Margin.** A piece's room is the pixels
// that are kept for it. Those are inside the margin of the caller's sheet, and her padding away
// from the room of any but its twins.
pub spec fn have_own_rooms(
  pieces: [Piece],
  settings: Settings,
  placements: [Placement],
  rooms: [Placed],
) -> Bool {
  opaque
  placements.size == pieces.size and rooms.size == pieces.size and every i, piece in pieces {
    has_room(
      piece,
      is_pinned(pieces, piece.twin?.original else i),
      placements[i],
      rooms[i],
      settings,
    )
      and has_pixels_inside_margin(rooms[i], settings)
      and every j, other in pieces {
        if (piece.twin?.original else i) != (other.twin?.original else j) {
          keep_apart(rooms[i], rooms[j], settings.padding)
        }
      }
  }
}

// Whether all of a room is on the sheet, and none is in its margin. The promises go by the caller's
// own settings, and not by the `Measures` that are worked out from them.
spec fn has_pixels_inside_margin(room: Placed, settings: Settings) -> Bool {
  (low, high) = (settings.margin, settings.sheet_size - settings.margin)
  every x: Int, y: Int {
    if covers(room.mask, room.offset, x, y) { low <= x < high and low <= y < high }
  }
}

pub spec fn has_room(
  piece: Piece,
  is_held: Bool,
  placement: Placement,
  room: Placed,
  settings: Settings,
) -> Bool {
  if not is_held { return lies_in(piece, placement, room) }
  placement.sheet == room.sheet and is_stamped_in(piece, placement.transform, room, settings)
}

// A pinned piece or its twin is drawn just where its transform puts it, which is inside the margin.
pub spec fn is_stamped_in(
  piece: Piece,
  transform: Transform,
  room: Placed,
  settings: Settings,
) -> Bool {
  opaque
  if not 0 <= settings.margin < settings.sheet_size { return false }
  usable = Span { left: settings.margin, right: settings.sheet_size - settings.margin }
  any shape: Shape {
    is_transformed(shape, piece, transform)
      and has_corners_inside_margin(shape, settings)
      and is_stamped(room.mask, room.offset, shape, usable)
  }
}

// A billionth of a pixel may be put down to rounding.
pub spec fn has_corners_inside_margin(shape: Shape, settings: Settings) -> Bool {
  opaque
  (low, high) = (F64(settings.margin) - 1e-9, F64(settings.sheet_size - settings.margin) + 1e-9)
  shape.is_within(Bounds { low: Point { x: low, y: low }, high: Point { x: high, y: high } })
}

// Whether a placement takes a piece to where it was drawn in its room.
pub spec fn lies_in(piece: Piece, placement: Placement, room: Placed) -> Bool {
  opaque
  about_origin = Transform { ..placement.transform, target: Point { x: 0.0, y: 0.0 } }
  placement.sheet == room.sheet and any center: Point {
    holds_piece(room.mask, piece, about_origin, center)
      and is_at(placement.transform.target, room, center)
  }
}

// Whether a point of a sheet is at `inner` among a room's pixels.
pub spec fn is_at(point: Point, room: Placed, inner: Point) -> Bool {
  identical(point, Point { x: F64(room.offset.x) + inner.x, y: F64(room.offset.y) + inner.y })
}

// **Locks.** For every piece, the scale and the detail that are reported agree.
spec fn has_its_size(piece: Piece, placement: Placement) -> Bool {
  (scale, detail) = (placement.scale, placement.detail)
  match piece.sizing {
    :locked_scale(locked) | :pinned(Pin { scale: locked, .. }) => identical(scale, locked)
      and identical(detail, scale * scale * piece.flat_area() / piece.surface_area)
    :importance(_) => identical(scale, (detail * piece.surface_area / piece.flat_area()).sqrt())
  }
}

// **Even detail,** in proportion to importance, and no more than is wanted.
spec fn has_fair_detail(pieces: [Piece], settings: Settings, placements: [Placement]) -> Bool {
  opaque
  placements.size == pieces.size
    and (any base: F64 { follow_importance(pieces, placements, base) })
    and every i, piece in pieces {
      keeps_to_maximum(piece, placements[i], settings) and every j, other in pieces {
        have_even_detail(piece, placements[i], other, placements[j])
      }
    }
}

pub proof fn one_base_is_fair(
  pieces: [Piece],
  settings: Settings,
  placements: [Placement],
  base: F64,
) {
  require is_valid_job(pieces, settings), is_allowed_base(pieces, settings, base)
  require follow_importance(pieces, placements, base)
  claim has_fair_detail(pieces, settings, placements)
}

// Equal importance gets equal detail, and less importance never gets more.
spec fn have_even_detail(a: Piece, a_placed: Placement, b: Piece, b_placed: Placement) -> Bool {
  if a.sizing is :importance(a_importance) and b.sizing is :importance(b_importance) {
    (if a_importance == b_importance { identical(a_placed.detail, b_placed.detail) })
      and if a_importance < b_importance { not a_placed.detail > b_placed.detail }
  }
}

// Whether the detail of each piece that isn't locked is `base` times its importance.
pub spec fn follow_importance(pieces: [Piece], placements: [Placement], base: F64) -> Bool {
  placements.size == pieces.size and every i, piece in pieces {
    if piece.sizing is :importance(importance) {
      identical(placements[i].detail, base * importance)
    }
  }
}

// The layout's detail is that of an importance of 1, and it has one just if a piece has an
// importance.
spec fn reports_detail(pieces: [Piece], layout: Layout) -> Bool {
  has_importance = any piece in pieces { piece.sizing is :importance(_) }
  base = layout.detail else return not has_importance
  has_importance and follow_importance(pieces, layout.placements, base)
}

spec fn keeps_to_maximum(piece: Piece, placement: Placement, settings: Settings) -> Bool {
  if piece.sizing is :importance(importance) and settings.max_detail is some(max_detail) {
    not placement.detail > max_detail * importance
  }
}

// **Least detail.** It's no part of `keeps_promises`, which the search's drafts keep too.
pub spec fn keeps_to_minimum(pieces: [Piece], settings: Settings, layout: Layout) -> Bool {
  layout.placements.size == pieces.size and every i, piece in pieces {
    if piece.sizing is :importance(importance) and settings.min_detail is some(min_detail) {
      layout.placements[i].detail >= min_detail * importance
    }
  }
}

// **Rotations.**
pub spec fn may_turn(piece: Piece, degrees: F64) -> Bool {
  if piece.rotations.is_empty() { return is_same_angle(0.0, degrees) }
  any angle in piece.rotations { is_same_angle(angle, degrees) }
}

spec fn is_same_angle(a: F64, b: F64) -> Bool {
  identical(a, b) or a.floor_mod(360.0) == b.floor_mod(360.0)
}

// The transform is what the caller applies, so it has to have the reported scale, rotation and
// flip. Unless a piece is pinned, it turns it about its center, which is what lines twins up.
pub spec fn moves_as_reported(piece: Piece, placement: Placement) -> Bool {
  opaque
  has_axes(placement.transform, placement.scale, placement.rotation, placement.flip)
    and (piece.sizing is :pinned(_) or is_middle_of(piece, placement.transform.pivot))
}

pub spec fn is_middle_of(piece: Piece, point: Point) -> Bool {
  opaque
  any box: Bounds { is_box_of(piece, box) and is_center_of(box, point) }
}

// **Pins stay.**
pub spec fn is_pinned_at(placement: Placement, pin: Pin) -> Bool {
  placement.sheet == pin.sheet
    and identical(placement.rotation, pin.rotation)
    and identical(placement.scale, pin.scale)
    and identical(placement.transform.pivot, pin.pivot)
    and identical(placement.transform.target, pin.target)
    and if pin.flip is some(flip) { placement.flip == flip }
}

// **Twins.**
pub spec fn are_stacked(twin: Piece, a: Placement, original: Piece, b: Placement) -> Bool {
  a.sheet == b.sheet
    and differ_by(a.flip, b.flip, twin.twin?.mirror else :unflipped)
    and if twin.sizing is :pinned(_) {
      original.sizing is :pinned(_)
        and is_same_angle(a.rotation, b.rotation)
        and have_close_centers(twin, a.transform, original, b.transform)
    } else if original.sizing is :pinned(_) {
      identical(a.rotation, b.rotation) and is_center(original, b.transform, a.transform.target)
    } else {
      identical(a.rotation, b.rotation) and identical(a.transform.target, b.transform.target)
    }
}

// Whether two flips differ along just the axes that a twin's mark names.
spec fn differ_by(a: Mirror, b: Mirror, mark: Mirror) -> Bool {
  (a.x_sign != b.x_sign) == (mark is :left_right | :both)
    and (a.y_sign != b.y_sign) == (mark is :top_bottom | :both)
}

pub spec fn have_close_centers(a: Piece, a_moved: Transform, b: Piece, b_moved: Transform) -> Bool {
  opaque
  any first: Point, second: Point {
    is_center(a, a_moved, first)
      and is_center(b, b_moved, second)
      and (first.x - second.x).hypot(first.y - second.y) <= 1e-6
  }
}

// Whether a transform takes the center of a piece to a point.
pub spec fn is_center(piece: Piece, transform: Transform, point: Point) -> Bool {
  opaque
  any middle: Point {
    is_middle_of(piece, middle) and identical(transform.apply(middle), point)
  }
}

// **Mismatch.** No twin is farther off its original than it reports, and other pieces report 0.
pub spec fn reports_mismatch(pieces: [Piece], placements: [Placement], index: Int) -> Bool {
  if not (0 <= index < pieces.size and placements.size == pieces.size) { return false }
  (piece, placement) = (pieces[index], placements[index])
  twin = piece.twin else return placement.mismatch == 0.0
  if not 0 <= twin.original < pieces.size { return false }
  (original, original_moved) = (pieces[twin.original], placements[twin.original].transform)
  are_within(piece, placement.transform, original, original_moved, placement.mismatch)
}

// Whether each corner of two pieces, once they're moved, is within `reach` of the other's border.
spec fn are_within(a: Piece, a_moved: Transform, b: Piece, b_moved: Transform, reach: F64) -> Bool {
  opaque
  any first: Shape, second: Shape {
    is_transformed(first, a, a_moved)
      and is_transformed(second, b, b_moved)
      and stays_near(first, second, reach)
      and stays_near(second, first, reach)
  }
}

// Whether two lists of placements differ in nothing but their mismatches.
pub spec fn are_placed_alike(a: [Placement], b: [Placement]) -> Bool {
  a.size == b.size and every i, placement in a {
    identical(placement, Placement { ..b[i], mismatch: placement.mismatch })
  }
}

pub proof fn mismatches_break_no_promise(
  pieces: [Piece],
  settings: Settings,
  before: Layout,
  after: Layout,
) {
  require keeps_promises(pieces, settings, before), after.sheets_used == before.sheets_used
  require are_placed_alike(after.placements, before.placements),
    identical(after.detail, before.detail)
  claim keeps_promises(pieces, settings, after)

  prove every base: F64 {
    if follow_importance(pieces, before.placements, base) {
      follow_importance(pieces, after.placements, base)
    }
  }

  prove has_fair_detail(pieces, settings, after.placements)
}
