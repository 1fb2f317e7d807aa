// Searches for the most detail at which a job fits.

import ./effort { lay_out }
import ./job { Piece, Problem, is_pinned }
import ./layout { Layout }
import ./prepared { PreparedJob }
import ./promises { keeps_promises, keeps_to_minimum }
import ./sizing { DetailRange, detail_range, first_guess }

// Returns a layout with as much detail as the search finds room for, unless that's too little.
pub fn best_layout(job: PreparedJob) -> Layout fails Problem {
  claim if succeeds {
    keeps_promises(job.pieces, job.settings, result)
      and keeps_to_minimum(job.pieces, job.settings, result)
  } else {
    fails :no_room(piece) | :too_large(piece) | :too_crowded(piece)
      and not is_pinned(job.pieces, piece)
  }

  claim succeeds or fails :no_room(_) or job.settings.min_detail is not none

  // The search ignores the least detail, so that setting one can't change a layout that has enough.
  layout = shrink_to_fit(job)
  least = job.settings.min_detail else return layout
  if has_enough_detail(job.pieces, layout, least) { return layout }
  lay_out_at_least_detail(job, least)
}

fn shrink_to_fit(job: PreparedJob) -> Layout fails Problem {
  claim if succeeds {
    keeps_promises(job.pieces, job.settings, result)
  } else {
    fails :no_room(piece) and not is_pinned(job.pieces, piece)
  }

  // Shrink in ever larger steps, until the pieces fit.
  range = detail_range(job.pieces, job.flat_areas, job.settings)
  var fitting = first_guess(job.pieces, job.flat_areas, job.settings, range)
  var too_large = range.high, step = 0.75
  loop {
    invariant job.allows(fitting) and job.allows(too_large) and 0.0 <= step <= 1.0

    match take lay_out(job, fitting, :draft) {
      :done(layout) => return grow_back(job, layout, DetailRange { low: fitting, high: too_large })
      :stuck_at(piece) => if fitting <= range.low { fail :no_room(piece) }
    }

    (too_large, fitting, step) = (fitting, max(fitting * step, range.low), step * step)
  }
}

// The search ends when a detail that fits is this close to one that doesn't.
const close_enough = 1.005

// Looks for more detail than a layout has. That's the low end of `range`, and the high end won't
// fit.
fn grow_back(job: PreparedJob, take layout: Layout, range: DetailRange) -> Layout {
  proved require job.allows(range.low), job.allows(range.high)
  proved require keeps_promises(job.pieces, job.settings, layout)
  claim keeps_promises(job.pieces, job.settings, result)

  var best = layout, low = range.low, high = range.high
  while high > low * close_enough {
    invariant job.allows(low) and job.allows(high)

    middle = low.sqrt() * high.sqrt()
    match take lay_out(job, middle, :draft) {
      :done(larger) => (best, low) = (larger, middle)
      :stuck_at(_) => high = middle
    }
  }

  best
}

fn has_enough_detail(pieces: [Piece], layout: Layout, least: F64) -> Bool {
  for i, piece in pieces {
    :importance(importance) = piece.sizing else continue
    if not layout.placements[i].detail >= least * importance { return false }
  }

  true
}

// The search may stop short of a detail that fits, so the least is tried before a job is refused.
fn lay_out_at_least_detail(job: PreparedJob, least: F64) -> Layout fails Problem {
  proved require job.settings.min_detail == least
  claim if succeeds {
    keeps_promises(job.pieces, job.settings, result)
      and keeps_to_minimum(job.pieces, job.settings, result)
  } else {
    fails :too_large(piece) | :too_crowded(piece) and not is_pinned(job.pieces, piece)
  }

  match take lay_out(job, least, :last_try) {
    :done(layout) => layout
    :stuck_at(stuck) => {
      usable = job.measures().usable
      too_large =
        job.stacks.filter(stack => not stack.fits_alone(job.pieces, job.flat_areas, least, usable))

      // A twin may be listed before its original.
      first = too_large.min_by(stack => stack.members.min() else panic("it has its original"))
      fail if first is some(stack) { :too_large(stack.original) } else { :too_crowded(stuck) }
    }
  }
}
