// What the caller asks for, and the reasons that it may be refused.
//
// The numbers here are plain Ints and floats and not ranged types, so that a bad one in a model
// comes back as a Problem that names the piece, and doesn't stop the call.

import ./area { area_inside }
import ./geometry { Bounds, Mirror, Point, Ring, Side }

// One flattened piece of the model.
pub data Piece {
  // Its border, in any unit, and running either way round.
  outline: Ring,
  // The borders of any holes in it, where other pieces may be put.
  holes: List<Ring> = [],
  // The area that it has on the model, in the same unit for every piece.
  surface_area: F64,
  sizing: Sizing = :importance(1.0),
  // The angles that it may be turned by, in degrees from the x axis toward the y axis. If there are
  // none, it isn't turned.
  rotations: List<F64> = [],
  twin: Twin? = none,
}

// Marks a piece as sharing another's pixels. It's flipped, and the two are centered on each other.
pub data Twin {
  // The index of the other piece, which can't be marked as a twin itself.
  original: Int,
  // The flip that makes this piece's outline look like the original's.
  mirror: Mirror,
}

pub type Sizing =
  // Twice the importance gets twice the pixels for each unit of surface area.
  | importance(F64)
  // It gets just this many pixels for each unit of length in its outline.
  | locked_scale(F64)
  // It stays just where it's put, and otherwise counts as locked at the pin's scale.
  | pinned(Pin)

// A fixed place for a piece. Keep the numbers in full precision.
pub data Pin {
  sheet: Int,
  // In degrees. A piece is flipped before it's turned.
  rotation: F64,
  // The pixels for each unit of length in its outline.
  scale: F64,
  // Any point, in the outline's units.
  pivot: Point,
  // Where on the sheet that point lies, in pixels.
  target: Point,
  // How the piece is flipped, twin or not. Without this, only a twin is, to lie on its original.
  flip: Mirror? = none,
}

// The sheets that may be used.
pub data Settings {
  // The side of each sheet, in pixels.
  sheet_size: Int,
  max_sheets: Int = 1,
  // The fewest pixels that may lie between two pieces.
  padding: Int = 0,
  // The most pixels that are wanted for each unit of surface area, at an importance of 1. Without
  // it, the pieces are made as large as will fit.
  max_detail: F64? = none,
  // The fewest pixels that will do for each unit of surface area, at an importance of 1. Without
  // it, the pieces are shrunk as far as it takes.
  min_detail: F64? = none,
  // The pixels to leave empty along each edge of every sheet. `sheet_size` includes them.
  margin: Int = 0,
}

// Why a job was refused. Where a case has a number, it's the index of the piece at fault.
pub type Problem =
  | bad_sheet_size
  | bad_sheet_count
  | bad_padding
  | bad_max_detail
  | bad_point(Int)
  | flat_outline(Int)
  | bad_surface_area(Int)
  | bad_sizing(Int)
  | bad_rotation(Int)
  | bad_original(Int)
  | sized_unlike_original(Int)
  | no_shared_rotation(Int)
  // No room was found for this piece, even with all but the locked ones shrunk to a pixel. It's
  // only a locked one if those get no layout by themselves.
  | no_room(Int)
  | bad_min_detail
  // At the least detail, this piece and its twins don't fit inside the margin of an empty sheet, at
  // any angle that they permit.
  | too_large(Int)
  // At the least detail each piece would fit alone, but no room was found for this one, which isn't
  // locked.
  | too_crowded(Int)
  | bad_pin(Int)
  // This piece, or one of its twins, doesn't permit its pin's rotation.
  | forbidden_angle(Int)
  // This twin's pin doesn't put it on a pinned original.
  | parted_twins(Int)
  // This pinned piece, with its twins, isn't wholly inside the margin of a sheet that's allowed.
  | off_sheet(Int)
  // This pinned piece, with its twins, overlaps the second or lacks the padding from it. That's the
  // earliest such piece.
  | clash(Int, Int)
  | bad_margin

Problem is Shown {
  fn text(self) -> Text {
    range = "from 1e-30 to 1e30"
    match self {
      :bad_sheet_size => "a sheet's size has to be from 1 to {max_sheet_size} pixels"
      :bad_sheet_count => "there has to be at least one sheet"
      :bad_padding => "the padding has to be from 0 to {max_sheet_size} pixels"
      :bad_max_detail => "the maximum detail has to be {range}"
      :bad_point(piece) => "piece {piece} has a coordinate that isn't from -1e30 to 1e30"
      :flat_outline(piece) => "piece {piece} has no area inside its outline"
      :bad_surface_area(piece) => "piece {piece} needs a surface area {range}"
      :bad_sizing(piece) => "piece {piece} needs an importance or a locked scale {range}"
      :bad_rotation(piece) => "piece {piece} has a rotation that isn't finite"
      :bad_original(piece) => "piece {piece} has to be the twin of a piece that isn't a twin itself"
      :sized_unlike_original(piece) =>
        "piece {piece} and its twin need the same importance, or both to be locked"
      :no_shared_rotation(piece) => "piece {piece} permits no rotation that all of its twins do"
      :no_room(piece) => "no room was found for piece {piece}, however far the others were shrunk"
      :bad_min_detail => "the least detail has to be {range}, and no more than the maximum"
      :too_large(piece) => "piece {piece} is too large for a sheet at the least detail"
      :too_crowded(piece) => "the sheets are too crowded for piece {piece} at the least detail"
      :bad_pin(piece) =>
        "piece {piece} needs a pin with a sheet from 0 up, a finite rotation, a scale {range} "
          + "and coordinates from -1e30 to 1e30"
      :forbidden_angle(piece) =>
        "piece {piece} is pinned at an angle that it or one of its twins doesn't permit"
      :parted_twins(piece) =>
        "piece {piece} is pinned, so its original has to be, at the same sheet, angle and center, "
          + "and with a flip that agrees with their mark"
      :off_sheet(piece) =>
        "piece {piece} is pinned where it or a twin isn't wholly on a sheet, or is in its margin"
      :clash(piece, earlier) =>
        "piece {piece} is pinned where it overlaps piece {earlier}, or lacks the padding from it"
      :bad_margin => "the margin has to be 0 or more, and leave a pixel in the middle of a sheet"
    }
  }
}

// A sheet takes memory for each of its rows. This is larger than a graphics card's textures.
export const max_sheet_size = 65_536

// A scale is worked out from several of the caller's numbers. Within these limits, it can neither
// overflow nor round to 0.
const min_amount = 1e-30
const max_amount = 1e30

pub fn is_amount(number: F64) -> Bool { min_amount <= number <= max_amount }

pub fn is_in_range(point: Point) -> Bool {
  point.x.abs() <= max_amount and point.y.abs() <= max_amount
}

// Returns the area inside a piece's outline and outside its holes, in the outline's unit. That's
// too slow to repeat at each size, so the layout is given a list of them.
pub fn Piece.flat_area(self) -> F64 {
  claim if result > 0.0 { not @outline.is_empty() }

  area_inside(@outline, @holes)
}

pub spec fn are_flat_areas_of(flat_areas: [F64], pieces: [Piece]) -> Bool {
  flat_areas.size == pieces.size
    and every i, piece in pieces { identical(flat_areas[i], piece.flat_area()) }
}

pub fn Piece.is_locked(self) -> Bool { @sizing is :locked_scale(_) | :pinned(_) }

pub fn Piece.pin(self) -> Pin? {
  if @sizing is :pinned(pin) { pin } else { none }
}

pub fn Piece.mirror(self) -> Mirror { @twin?.mirror else :unflipped }

pub fn Piece.permitted_rotations(self) -> List<F64> {
  if @rotations.is_empty() { [0.0] } else { @rotations }
}

// Angles that differ by whole turns are the same.
pub fn Piece.permits(self, degrees: F64) -> Bool {
  @permitted_rotations().any(angle => angle.floor_mod(360.0) == degrees.floor_mod(360.0))
}

// Returns the index of the piece that this one is stacked on, or its own if it isn't a twin.
pub fn original_of(pieces: [Piece], index: Int) -> Int { pieces[index].twin?.original else index }

// Whether a box holds all of a piece's points, and has one of them on each of its sides.
pub spec fn is_box_of(piece: Piece, box: Bounds) -> Bool {
  box.holds(piece.outline)
    and (every hole in piece.holes { box.holds(hole) })
    and every side: Side {
      box.touches(side, piece.outline) or any hole in piece.holes { box.touches(side, hole) }
    }
}

pub fn Piece.bounds(self) -> Bounds {
  claim if is_valid_piece(self) { is_box_of(self, result) }

  var bounds = Bounds.empty()
  bounds.include(@outline)
  for at, hole in @holes {
    invariant if is_valid_piece(self) {
      bounds.holds(@outline) and every done in 0..at { bounds.holds(@holes[done]) }
    }

    invariant if is_valid_piece(self) {
      every side: Side {
        bounds.touches(side, @outline) or any done in 0..at { bounds.touches(side, @holes[done]) }
      }
    }

    bounds.include(hole)
  }

  bounds
}

// Whether each twin names a piece that isn't a twin.
pub spec fn has_originals(pieces: [Piece]) -> Bool {
  every piece in pieces {
    if piece.twin is some(twin) {
      0 <= twin.original < pieces.size and pieces[twin.original].twin is none
    }
  }
}

// Whether a job keeps to the limits in NOTES.md, apart from those on its pins.
pub spec fn is_valid_job(pieces: [Piece], settings: Settings) -> Bool {
  1 <= settings.sheet_size <= 65_536
    and settings.max_sheets >= 1
    and 0 <= settings.padding <= 65_536
    and (if settings.max_detail is some(detail) { 1e-30 <= detail <= 1e30 })
    and (if settings.min_detail is some(least) {
      1e-30 <= least <= 1e30 and if settings.max_detail is some(most) { least <= most }
    })
    and 0 <= 2 * settings.margin < settings.sheet_size
    and (every piece in pieces { is_valid_piece(piece) })
    and has_originals(pieces)
    and every piece in pieces {
      if piece.twin is some(twin) { are_sized_alike(piece, pieces[twin.original]) }
    }
}

pub spec fn is_valid_piece(piece: Piece) -> Bool {
  is_valid_ring(piece.outline)
    and (every hole in piece.holes { is_valid_ring(hole) })
    and piece.flat_area() >= 1e-30
    and 1e-30 <= piece.surface_area <= 1e30
    and (every angle in piece.rotations { angle.is_finite() })
    and match piece.sizing {
      :importance(amount) | :locked_scale(amount) => 1e-30 <= amount <= 1e30
      :pinned(_) => true
    }
}

// Whether a pin keeps to the limits in NOTES.md.
pub spec fn is_valid_pin(pin: Pin) -> Bool {
  pin.sheet >= 0
    and pin.rotation.is_finite()
    and 1e-30 <= pin.scale <= 1e30
    and is_valid_ring([pin.pivot, pin.target])
}

pub spec fn has_valid_pins(pieces: [Piece]) -> Bool {
  every piece in pieces {
    if piece.sizing is :pinned(pin) { is_valid_pin(pin) }
  }
}

// Whether there's a piece at an index, and it has a pin.
pub spec fn is_pinned(pieces: [Piece], index: Int) -> Bool {
  0 <= index < pieces.size and pieces[index].sizing is :pinned(_)
}

spec fn is_valid_ring(ring: [Point]) -> Bool {
  every point in ring { -1e30 <= point.x <= 1e30 and -1e30 <= point.y <= 1e30 }
}

spec fn are_sized_alike(a: Piece, b: Piece) -> Bool {
  match a.sizing {
    :importance(importance) => b.sizing is :importance(other) and other == importance
    :locked_scale(_) | :pinned(_) => b.sizing is :locked_scale(_) | :pinned(_)
  }
}

// Fails with the first thing that's wrong with a job.
pub fn check_job(pieces: [Piece], settings: Settings) fails Problem {
  claim succeeds == is_valid_job(pieces, settings)

  if not 1 <= settings.sheet_size <= max_sheet_size { fail :bad_sheet_size }
  if settings.max_sheets < 1 { fail :bad_sheet_count }
  if not 0 <= settings.padding <= max_sheet_size { fail :bad_padding }
  if settings.max_detail is some(detail) and not is_amount(detail) { fail :bad_max_detail }
  if settings.min_detail is some(least) {
    if not is_amount(least) { fail :bad_min_detail }
    if settings.max_detail is some(most) and least > most { fail :bad_min_detail }
  }

  if not 0 <= settings.margin <= (settings.sheet_size - 1) / 2 { fail :bad_margin }

  for index, piece in pieces { check_piece(piece, index) }
  for index in 0..pieces.size { check_twin(pieces, index) }
}

fn check_twin(pieces: [Piece], index: Int) fails Problem {
  piece = pieces[index]
  twin = piece.twin else return
  original = pieces.get(twin.original) else fail :bad_original(index)
  if original.twin is not none { fail :bad_original(index) }

  // Locked scales may differ, since two outlines needn't be in the same unit.
  if piece.sizing != original.sizing and not (piece.is_locked() and original.is_locked()) {
    fail :sized_unlike_original(index)
  }
}

fn check_piece(piece: Piece, index: Int) fails Problem {
  if not (piece.outline.all(is_in_range) and piece.holes.all(hole => hole.all(is_in_range))) {
    fail :bad_point(index)
  }

  if not piece.flat_area() >= min_amount { fail :flat_outline(index) }
  if not is_amount(piece.surface_area) { fail :bad_surface_area(index) }
  match piece.sizing {
    :importance(amount) | :locked_scale(amount) => if not is_amount(amount) {
      fail :bad_sizing(index)
    }
    :pinned(_) => {}  // Pins are checked after all else.
  }

  if not piece.rotations.all(angle => angle.is_finite()) { fail :bad_rotation(index) }
}
