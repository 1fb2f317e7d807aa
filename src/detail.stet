// Searches for the most detail at which a job fits.

import ./effort { lay_out }
import ./job { Piece, Problem, Settings, are_flat_areas_of, is_pinned, is_valid_job }
import ./layout { Layout }
import ./pins { Pinned }
import ./promises { keeps_promises, keeps_to_minimum }
import ./sheet { Search }
import ./sizing { DetailRange, first_guess, is_allowed_base, is_allowed_range }
import ./stack { Stack, are_stacks_of, are_unpinned }

// The search ends when a detail that fits is this close to one that doesn't.
const close_enough = 1.005

pub fn shrink_to_fit(
  pieces: [Piece],
  flat_areas: [F64],
  pinned: Pinned,
  stacks: [Stack],
  settings: Settings,
  range: DetailRange,
) -> Layout fails Problem {
  proved require is_valid_job(pieces, settings), are_stacks_of(stacks, pieces)
  proved require pinned.is_of(pieces, settings), are_unpinned(stacks, pieces)
  proved require are_flat_areas_of(flat_areas, pieces), is_allowed_range(pieces, settings, range)
  claim if succeeds {
    keeps_promises(pieces, settings, result)
  } else {
    fails :no_room(piece) and not is_pinned(pieces, piece)
  }

  // Shrink in ever larger steps, until the pieces fit.
  var fitting = first_guess(pieces, flat_areas, settings, range)
  var too_large = range.high, step = 0.75
  loop {
    invariant is_allowed_base(pieces, settings, fitting) and 0.0 <= step <= 1.0
    invariant is_allowed_base(pieces, settings, too_large)

    match take lay_out(pieces, flat_areas, pinned, stacks, settings, fitting) {
      :done(layout) => {
        return grow_back(pieces, flat_areas, pinned, stacks, settings, layout, DetailRange {
          low: fitting,
          high: too_large,
        })
      }
      :stuck_at(piece) => if fitting <= range.low { fail :no_room(piece) }
    }

    (too_large, fitting, step) = (fitting, max(fitting * step, range.low), step * step)
  }
}

// Looks for more detail than a layout has. That's the low end of `range`, and the high end won't
// fit.
fn grow_back(
  pieces: [Piece],
  flat_areas: [F64],
  pinned: Pinned,
  stacks: [Stack],
  settings: Settings,
  take layout: Layout,
  range: DetailRange,
) -> Layout {
  proved require is_valid_job(pieces, settings), are_stacks_of(stacks, pieces)
  proved require pinned.is_of(pieces, settings), are_unpinned(stacks, pieces)
  proved require are_flat_areas_of(flat_areas, pieces), is_allowed_range(pieces, settings, range)
  proved require keeps_promises(pieces, settings, layout)
  claim keeps_promises(pieces, settings, result)

  var best = layout, low = range.low, high = range.high
  while high > low * close_enough {
    invariant is_allowed_base(pieces, settings, low) and is_allowed_base(pieces, settings, high)

    middle = low.sqrt() * high.sqrt()
    match take lay_out(pieces, flat_areas, pinned, stacks, settings, middle) {
      :done(larger) => (best, low) = (larger, middle)
      :stuck_at(_) => high = middle
    }
  }

  best
}

pub fn has_enough_detail(pieces: [Piece], layout: Layout, least: F64) -> Bool {
  for i, piece in pieces {
    :importance(importance) = piece.sizing else continue
    if not layout.placements[i].detail >= least * importance { return false }
  }

  true
}

// The search may stop short of a detail that fits, so the least is tried before a job is refused.
pub fn lay_out_at_least_detail(
  pieces: [Piece],
  flat_areas: [F64],
  pinned: Pinned,
  stacks: [Stack],
  settings: Settings,
  least: F64,
) -> Layout fails Problem {
  proved require is_valid_job(pieces, settings), are_stacks_of(stacks, pieces)
  proved require pinned.is_of(pieces, settings), are_unpinned(stacks, pieces)
  proved require are_flat_areas_of(flat_areas, pieces), settings.min_detail == least
  claim if succeeds {
    keeps_promises(pieces, settings, result) and keeps_to_minimum(pieces, settings, result)
  } else {
    fails :too_large(piece) | :too_crowded(piece) and not is_pinned(pieces, piece)
  }

  search: Search = if pinned.is_empty() { :quick } else { :close }
  var attempt = lay_out(pieces, flat_areas, pinned, stacks, settings, least, search, true)

  // The locked pieces are known to fit the usual search, but a close one puts them elsewhere.
  if attempt.blames_a_lock(pieces) {
    attempt = lay_out(pieces, flat_areas, pinned, stacks, settings, least, :quick, true)
  }

  match take attempt {
    :done(layout) => layout
    :stuck_at(stuck) => {
      usable = pinned.atlas.measures.usable
      too_large = stacks.filter(stack => not stack.fits_alone(pieces, flat_areas, least, usable))

      // A twin may be listed before its original.
      first = too_large.min_by(stack => stack.members.min() else panic("it has its original"))
      fail if first is some(stack) { :too_large(stack.original) } else { :too_crowded(stuck) }
    }
  }
}
