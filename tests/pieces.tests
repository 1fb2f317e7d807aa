// Builds the pieces that tests pack.

import /src/geometry { Mirror, Point }
import /src/job { Piece, Pin, Twin }
import ./shapes { rectangle }

// Returns a rectangle that starts at (0, 0), and has as much surface as it has flat area.
pub fn block(width: Int, height: Int) -> Piece {
  Piece { outline: rectangle(0, 0, width, height), surface_area: F64(width * height) }
}

pub fn locked(piece: Piece, scale: F64 = 1.0) -> Piece {
  Piece { ..piece, sizing: :locked_scale(scale) }
}

pub fn pinned(piece: Piece, pin: Pin) -> Piece { Piece { ..piece, sizing: :pinned(pin) } }

// Puts the outline's point (0, 0) at (x, y).
pub fn pin_at(x: F64, y: F64, scale: F64 = 1.0, sheet: Int = 0, rotation: F64 = 0.0) -> Pin {
  Pin { sheet, rotation, scale, pivot: Point { x: 0.0, y: 0.0 }, target: Point { x, y } }
}

pub fn twin_of(original: Int, piece: Piece, mirror: Mirror = :unflipped) -> Piece {
  Piece { ..piece, twin: Twin { original, mirror } }
}
