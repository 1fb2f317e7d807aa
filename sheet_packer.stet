// Arranges the flattened pieces of a model on square texture sheets.

import ./src/detail { best_layout }
import ./src/geometry { Point }
import ./src/job {
  Piece, Pin, Problem, Settings, check_job, has_valid_pins, is_pinned, is_valid_job,
}
import ./src/layout { Layout, Placement }
import ./src/mismatch { measure_twins }
import ./src/prepared { PreparedJob }
import ./src/promises {
  is_pinned_at, keeps_promises, keeps_to_minimum, mismatches_break_no_promise, reports_mismatch,
}

// Scales the pieces, stacks the twins and packs them around any that are pinned, with as much
// detail as it finds room for.
export fn pack(pieces: [Piece], settings: Settings) -> Layout fails Problem {
  claim if succeeds { keeps_promises(pieces, settings, result) }
  claim if succeeds { keeps_to_minimum(pieces, settings, result) }
  claim if succeeds {
    every i in 0..pieces.size { reports_mismatch(pieces, result.placements, i) }
  }

  claim if fails :no_room(piece) | :too_large(piece) | :too_crowded(piece) {
    not is_pinned(pieces, piece)
  }

  claim if succeeds { has_valid_pins(pieces) }
  claim if is_valid_job(pieces, settings) {
    succeeds
      or fails :no_shared_rotation(_)
      or fails :no_room(_)
      or (settings.min_detail is not none and (fails :too_large(_) or fails :too_crowded(_)))
      or (pieces.any(piece => piece.sizing is :pinned(_))
        and fails :bad_pin(_)
          | :forbidden_angle(_)
          | :parted_twins(_)
          | :off_sheet(_)
          | :clash(_, _))
  } else {
    fails
  }

  check_job(pieces, settings)
  if pieces.is_empty() {
    return Layout { placements: [], sheets_used: 0, detail: none }
  }

  var layout = best_layout(PreparedJob.of(pieces, settings))
  spec unmeasured = layout
  measure_twins(edit layout, pieces)
  proof mismatches_break_no_promise(pieces, settings, unmeasured, layout)
  layout
}

// Returns where a point of a flattened piece lies on its sheet, in pixels.
export fn to_sheet(placement: Placement, point: Point) -> Point {
  spec transform = placement.transform
  spec x = point.x - transform.pivot.x
  spec y = point.y - transform.pivot.y
  claim identical(result.x, transform.target.x + (transform.x_axis.x * x + transform.y_axis.x * y))
  claim identical(result.y, transform.target.y + (transform.x_axis.y * x + transform.y_axis.y * y))

  placement.transform.apply(point)
}

// Returns the pin that keeps a piece just where it was placed.
export fn pin_of(placement: Placement) -> Pin {
  claim is_pinned_at(placement, result) and result.flip is not none

  Pin {
    sheet: placement.sheet,
    rotation: placement.rotation,
    scale: placement.scale,
    pivot: placement.transform.pivot,
    target: placement.transform.target,
    flip: placement.flip,
  }
}

// **Pins stay.** A piece that's pinned from a layout has every point just where it was, on the same
// sheet, however the rest of its job has changed.
pub proof fn a_pin_keeps_every_point(
  pieces: [Piece],
  settings: Settings,
  i: Int,
  later_pieces: [Piece],
  later_settings: Settings,
  j: Int,
) {
  require 0 <= i < pieces.size, 0 <= j < later_pieces.size
  claim if pack(pieces, settings) returns first
      and pack(later_pieces, later_settings) returns second
      and later_pieces[j].sizing is :pinned(pin)
      and identical(pin, pin_of(first.placements[i])) {
    (was, now) = (first.placements[i], second.placements[j])
    now.sheet == was.sheet
      and every point: Point { identical(to_sheet(now, point), to_sheet(was, point)) }
  }
}

// Says in a sentence why a job was refused.
export fn describe(problem: Problem) -> Text { "{problem}" }

// Returns the index of the piece that a job was refused for, or none if it was for its settings.
export fn piece_at_fault(problem: Problem) -> Int? {
  match problem {
    :bad_sheet_size | :bad_sheet_count | :bad_padding | :bad_max_detail | :bad_min_detail => none
    :bad_margin => none
    :bad_point(piece) | :flat_outline(piece) | :bad_surface_area(piece) | :bad_sizing(piece) =>
      piece
    :bad_rotation(piece) | :bad_original(piece) | :sized_unlike_original(piece) => piece
    :no_shared_rotation(piece) | :no_room(piece) | :too_large(piece) | :too_crowded(piece) => piece
    :bad_pin(piece) | :forbidden_angle(piece) | :parted_twins(piece) => piece
    :off_sheet(piece) | :clash(piece, _) => piece
  }
}
