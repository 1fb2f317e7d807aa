// Works out once what every attempt at a job's layout needs.

import ./job { Piece, Problem, Settings, are_flat_areas_of, has_valid_pins, is_valid_job }
import ./layout { Layout }
import ./measures { Measures }
import ./pins { Pinned }
import ./promises { follow_importance, keeps_promises }
import ./sizing { is_allowed_base }
import ./stack { Stack, are_stacks_of, are_unpinned, stacks_of }

// A job that has been checked, with its twins stacked and its pinned pieces on their sheets.
pub type PreparedJob {
  pub readonly pieces: [Piece],
  pub readonly settings: Settings,
  // One for each piece.
  pub readonly flat_areas: List<F64>,
  pub readonly pinned: Pinned,
  // Those that are left to place.
  pub readonly stacks: List<Stack>,
}
  claim is_valid_job(@pieces, @settings) and are_flat_areas_of(@flat_areas, @pieces)
  claim @pinned.is_of(@pieces, @settings)
  claim are_stacks_of(@stacks, @pieces) and are_unpinned(@stacks, @pieces)

// Fails if twins share no rotation, or a pin can't be kept.
pub fn PreparedJob.of(pieces: [Piece], settings: Settings) -> PreparedJob fails Problem {
  proved require is_valid_job(pieces, settings)
  claim if succeeds {
    identical(result.pieces, pieces)
      and identical(result.settings, settings)
      and has_valid_pins(pieces)
  } else {
    fails :no_shared_rotation(_)
      or (pieces.any(piece => piece.sizing is :pinned(_))
        and fails :bad_pin(_)
          | :forbidden_angle(_)
          | :parted_twins(_)
          | :off_sheet(_)
          | :clash(_, _))
  }

  flat_areas = pieces.map(piece => piece.flat_area())
  var stacks = stacks_of(pieces)
  pinned = Pinned.of(pieces, flat_areas, stacks, settings)
  stacks.retain(stack => not stack.is_pinned(pieces))
  PreparedJob { pieces, settings, flat_areas, pinned, stacks }
}

pub fn PreparedJob.measures(self) -> Measures { @pinned.atlas.measures }

pub fn PreparedJob.has_pins(self) -> Bool { @pinned.atlas.sheets_used > 0 }

pub fn PreparedJob.is_locked(self, piece: Size) -> Bool { @pieces[piece].is_locked() }

// Whether the pieces may be laid out at a base detail.
pub spec fn PreparedJob.allows(self, base: F64) -> Bool {
  is_allowed_base(@pieces, @settings, base)
}

// Whether a layout keeps the job's promises, at a base detail.
pub spec fn PreparedJob.is_laid_out(self, layout: Layout, base: F64) -> Bool {
  keeps_promises(@pieces, @settings, layout) and follow_importance(@pieces, layout.placements, base)
}
