// Packs jobs that have pins, and checks where each piece went or why the job was refused.

import /sheet_packer { pack }
import /src/geometry { Point }
import /src/job { Piece, Pin, Settings, Twin }
import ./shapes { rectangle, ring }

fn point(x: F64, y: F64) -> Point { Point { x, y } }

fn block(width: Int, height: Int) -> Piece {
  Piece { outline: rectangle(0, 0, width, height), surface_area: F64(width * height) }
}

// Puts the outline's point (0, 0) at (x, y).
fn pin_at(x: F64, y: F64, scale: F64 = 1.0, sheet: Int = 0, rotation: F64 = 0.0) -> Pin {
  Pin { sheet, rotation, scale, pivot: point(0.0, 0.0), target: point(x, y) }
}

fn pinned(piece: Piece, pin: Pin) -> Piece { Piece { ..piece, sizing: :pinned(pin) } }

fn locked(piece: Piece, scale: F64 = 1.0) -> Piece {
  Piece { ..piece, sizing: :locked_scale(scale) }
}

fn square_at(x: F64, y: F64) -> Piece { pinned(block(10, 10), pin_at(x, y)) }

fn twin_of(original: Int, piece: Piece) -> Piece {
  Piece { ..piece, twin: Twin { original, mirror: :unflipped } }
}

const small = Settings { sheet_size: 100, padding: 4 }
const large = Settings { sheet_size: 1024 }

fn three_squares(third: Pin) -> List<Piece> {
  [square_at(0.0, 0.0), square_at(50.0, 0.0), pinned(block(10, 10), third)]
}

test "a pin with a number outside its limits is refused" {
  far = each(F64.nan(), F64.infinity(), -1e31)
  bad = each(
    pin_at(14.0, 0.0, sheet: -1),
    pin_at(far, 0.0),
    pin_at(14.0, far),
    Pin { ..pin_at(14.0, 0.0), pivot: point(0.0, far) },
    pin_at(14.0, 0.0, scale: each(0.0, 1e-31, 1e31, far)),
    pin_at(14.0, 0.0, rotation: each(F64.nan(), F64.infinity())),
  )

  expect pack(three_squares(bad), small) fails :bad_pin(2)
}

test "a pin's angle has to be one that the piece and its twins permit" {
  upright = pinned(block(10, 10), pin_at(50.0, 50.0, rotation: 90.0))
  expect pack([upright], small) fails :forbidden_angle(0)

  turning = Piece { ..upright, rotations: [0.0, -270.0] }
  expect pack([turning], small).sheets_used == 1
  expect pack([twin_of(1, locked(block(10, 10))), turning], small) fails :forbidden_angle(1)
  expect pack([twin_of(1, upright), turning], small) fails :forbidden_angle(0)
}

fn left_triangle() -> Piece {
  Piece { outline: ring([(0, 0), (4, 0), (0, 3)]), surface_area: 6.0 }
}

fn right_triangle() -> Piece {
  Piece {
    outline: ring([(0, 0), (-4, 0), (0, 3)]),
    surface_area: 6.0,
    twin: Twin { original: 0, mirror: :left_right },
  }
}

test "a twin's pin has to agree with its original's" {
  pin = pin_at(100.0, 100.0, scale: 100.0)
  (original, twin) = (pinned(left_triangle(), pin), right_triangle())
  expect pack([locked(left_triangle(), 100.0), pinned(twin, pin)], large) fails :parted_twins(1)
  expect pack([original, twin], large) fails :sized_unlike_original(1)
  expect pack([left_triangle(), pinned(twin, pin)], large) fails :sized_unlike_original(1)

  parted = each(
    Pin { ..pin, target: point(101.0, 100.0) },
    Pin { ..pin, target: point(100.000_000_8, 100.000_000_8) },
    Pin { ..pin, sheet: 1 },
    Pin { ..pin, rotation: 180.0, target: point(500.0, 400.0) },
  )

  turning = Piece { ..twin, rotations: [0.0, 180.0] }
  expect pack([original, pinned(turning, parted)], large) fails :parted_twins(1)
}
