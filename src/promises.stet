// The rules in NOTES.md that can be read from a layout's numbers, for claims to use.

import ./job { Piece, Settings }
import ./layout { Layout, Placement }

pub spec fn keeps_promises(pieces: [Piece], settings: Settings, layout: Layout) -> Bool {
  placements = layout.placements
  placements.size == pieces.size
    and layout.sheets_used <= max(settings.max_sheets, 0)
    and every i, piece in pieces {
      0 <= placements[i].sheet < layout.sheets_used
        and has_its_size(piece, placements[i])
        and may_turn(piece, placements[i].rotation)
        and every j, other in pieces {
          have_even_detail(piece, placements[i], other, placements[j])
            and if piece.twin is some(twin) and twin.original == j {
              are_stacked(placements[i], placements[j])
            }
        }
    }
}

// **Locks.** Any other piece has the scale that gives it the detail that's reported.
spec fn has_its_size(piece: Piece, placement: Placement) -> Bool {
  identical(placement.scale, match piece.sizing {
    :locked_scale(scale) => scale
    :importance(_) => (placement.detail * piece.surface_area / piece.flat_area()).sqrt()
  })
}

// **Even detail.**
spec fn have_even_detail(a: Piece, a_placed: Placement, b: Piece, b_placed: Placement) -> Bool {
  if a.sizing is :importance(_) and identical(a.sizing, b.sizing) {
    identical(a_placed.detail, b_placed.detail)
  }
}

// **Rotations.**
pub spec fn may_turn(piece: Piece, degrees: F64) -> Bool {
  if piece.rotations.is_empty() { return is_same_angle(0.0, degrees) }
  any angle in piece.rotations { is_same_angle(angle, degrees) }
}

spec fn is_same_angle(a: F64, b: F64) -> Bool {
  identical(a, b) or a.floor_mod(360.0) == b.floor_mod(360.0)
}

// **Twins.**
spec fn are_stacked(a: Placement, b: Placement) -> Bool {
  a.sheet == b.sheet
    and identical(a.rotation, b.rotation)
    and identical(a.transform.target, b.transform.target)
}
