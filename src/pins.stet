// Checks the pins of a job.

import ./geometry { Point, Transform }
import ./job { Piece, Pin, Problem, is_amount, is_in_range, original_of }

// How far apart the centers of a pinned twin and its original may be, in pixels.
const max_twin_gap = 1e-6

// Fails with the first thing that's wrong with the pins, wherever the other pieces lie. The job has
// to have been checked.
pub fn check_pins(pieces: [Piece]) fails Problem {
  if pieces.find_where(piece => piece.pin() is some(pin) and not is_valid(pin)) is some(index) {
    fail :bad_pin(index)
  }

  var is_forbidden = List.filled(pieces.size, false)
  for index, piece in pieces {
    for holder in [index, original_of(pieces, index)] {
      pin = pieces[holder].pin() else continue
      if not piece.permits(pin.rotation) { is_forbidden[holder] = true }
    }
  }

  if is_forbidden.find(true) is some(index) { fail :forbidden_angle(index) }
  for index, piece in pieces {
    if piece.twin is some(twin) and is_parted(piece, pieces[twin.original]) {
      fail :parted_twins(index)
    }
  }
}

fn is_valid(pin: Pin) -> Bool {
  pin.sheet >= 0
    and pin.rotation.is_finite()
    and is_amount(pin.scale)
    and is_in_range(pin.pivot)
    and is_in_range(pin.target)
}

fn is_parted(twin: Piece, original: Piece) -> Bool {
  own = twin.pin() else return false
  other = original.pin() else return true
  (a, b) = (center_of(twin, own), center_of(original, other))
  own.sheet != other.sheet
    or own.rotation.floor_mod(360.0) != other.rotation.floor_mod(360.0)
    or not (a.x - b.x).hypot(a.y - b.y) <= max_twin_gap
}

fn transform_of(piece: Piece, pin: Pin) -> Transform {
  Transform {
    ..Transform.about(pin.pivot, pin.scale, pin.rotation, piece.mirror()),
    target: pin.target,
  }
}

// Returns where a pin puts the center of a piece's bounding box.
fn center_of(piece: Piece, pin: Pin) -> Point {
  transform_of(piece, pin).apply(piece.bounds().center())
}
