// Measures how far each twin of a layout is off its original.

import ./border { Border, mismatch_between }
import ./geometry { Shape, Transform }
import ./job { Piece }
import ./layout { Layout }
import ./promises { are_placed_alike, reports_mismatch }
import ./stack { is_transformed, transformed }

// Fills in each twin's mismatch. That's too slow to repeat at each size, so placing leaves it at 0.
pub fn measure_twins(edit layout: Layout, pieces: [Piece]) {
  proved require layout.placements.size == pieces.size
  claim every i in 0..pieces.size { reports_mismatch(pieces, layout.placements, i) }
  claim are_placed_alike(layout.placements, old layout.placements)
    and layout.sheets_used == old layout.sheets_used
  claim identical(layout.detail, old layout.detail)

  var originals = Map<Int, Border>()
  for i, piece in pieces {
    invariant every index, border in originals {
      0 <= index < pieces.size
        and is_placed_border(border, pieces[index], layout.placements[index].transform)
    }

    twin = piece.twin else {
      layout.placements[i].mismatch = 0.0
      continue
    }

    original = originals.get_or_insert_by(twin.original, () => {
      placed_border(pieces[twin.original], layout.placements[twin.original].transform)
    })

    layout.placements[i].mismatch =
      mismatch_between(placed_border(piece, layout.placements[i].transform), original)
  }
}

spec fn is_placed_border(border: Border, piece: Piece, transform: Transform) -> Bool {
  any shape: Shape {
    is_transformed(shape, piece, transform) and border.is_of(shape)
  }
}

fn placed_border(piece: Piece, transform: Transform) -> Border {
  claim is_placed_border(result, piece, transform)

  Border.of(transformed(piece, transform))
}
