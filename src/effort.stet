// Decides how hard to try at one base detail.

import ./job { Piece, Settings, are_flat_areas_of, is_pinned, is_valid_job }
import ./measures { Measures }
import ./pins { Pinned }
import ./placing { Attempt, lay_out_in_order }
import ./promises { follow_importance, keeps_promises }
import ./sheet { Search }
import ./sizing { is_allowed_base, length_of, pixel_area_of }
import ./stack { Stack, are_stacks_of, are_unpinned }

// With few stacks, their order matters most and trying another costs least. So the retries of one
// layout are limited both in number and in the masks that they try between them.
const max_retries = 12
const max_retried_masks = 3000

// Packs the stacks around what's pinned, in whichever order it finds room for them. It's only stuck
// at a locked stack if the locked ones don't fit by themselves. `is_last_try` says that the job
// will be refused if they don't fit, and not just shrunk.
pub fn lay_out(
  pieces: [Piece],
  flat_areas: [F64],
  pinned: Pinned,
  stacks: [Stack],
  settings: Settings,
  base: F64,
  search: Search = :quick,
  is_last_try: Bool = false,
) -> Attempt {
  proved require is_valid_job(pieces, settings), are_stacks_of(stacks, pieces)
  proved require are_flat_areas_of(flat_areas, pieces), is_allowed_base(pieces, settings, base)
  proved require pinned.is_of(pieces, settings), are_unpinned(stacks, pieces)
  claim if result is :stuck_at(piece) { not is_pinned(pieces, piece) }
  claim if result is :done(layout) { keeps_promises(pieces, settings, layout) }
  claim if result is :done(layout) { follow_importance(pieces, layout.placements, base) }

  // A strap or a frame has little area, but wouldn't fit in the gaps that are left at the end.
  by_length = stacks.sorted_by(stack => packing_order(stack, pieces, flat_areas, base, length_of))
  var crowded_out: Size? = none
  var attempt = lay_out_with_retries(
    pieces,
    flat_areas,
    pinned,
    by_length,
    settings,
    base,
    search,
    is_last_try,
    edit crowded_out,
  )
  if not attempt.blames_a_lock(pieces) { return attempt }

  // Shrinking won't help a locked piece, and another order may.
  by_area = stacks.sorted_by(stack => packing_order(stack, pieces, flat_areas, base, pixel_area_of))
  attempt = lay_out_with_retries(
    pieces,
    flat_areas,
    pinned,
    by_area,
    settings,
    base,
    search,
    is_last_try,
    edit crowded_out,
  )
  if attempt is :stuck_at(_) and not pinned.is_empty() {
    // Pins from an earlier layout leave gaps that its other pieces just fit.
    attempt = lay_out_with_retries(
      pieces,
      flat_areas,
      pinned,
      by_length,
      settings,
      base,
      :close,
      is_last_try,
      edit crowded_out,
    )
  }

  :stuck_at(stuck) = attempt else return attempt
  :stuck_at(crowded_out else stuck)
}

// When a stack finds no room, this starts again with that one first. If the locked stacks all fit
// at some point, it sets `crowded_out` to the one that found no room after them.
fn lay_out_with_retries(
  pieces: [Piece],
  flat_areas: [F64],
  pinned: Pinned,
  stacks: [Stack],
  settings: Settings,
  base: F64,
  search: Search,
  is_last_try: Bool,
  edit crowded_out: Size?,
) -> Attempt {
  proved require is_valid_job(pieces, settings), are_stacks_of(stacks, pieces)
  proved require are_flat_areas_of(flat_areas, pieces), is_allowed_base(pieces, settings, base)
  proved require pinned.is_of(pieces, settings), are_unpinned(stacks, pieces)
  claim if result is :stuck_at(piece) { not is_pinned(pieces, piece) }
  claim if result is :done(layout) { keeps_promises(pieces, settings, layout) }
  claim if result is :done(layout) { follow_importance(pieces, layout.placements, base) }
  claim crowded_out == old crowded_out
    or crowded_out is some(piece) and not is_pinned(pieces, piece)

  var order = copy stacks
  first_attempt = lay_out_in_order(pieces, flat_areas, pinned, order, settings, base, search)
  :stuck_at(first_stuck) = first_attempt else return first_attempt

  // Until the locked stacks all fit, no other is reached. So they get just the retries that they
  // would by themselves, and the others' are counted afresh.
  var retries = retries_for(stacks.filter(stack => pieces[stack.original].is_locked()))
  var stuck = first_stuck, have_locks_fitted = false
  loop {
    if not have_locks_fitted and not pieces[stuck].is_locked() {
      (have_locks_fitted, crowded_out) = (true, stuck)
      is_hurried =
        not is_last_try and are_fine_and_dense(pieces, flat_areas, stacks, settings, base)
      retries = if is_hurried { 0 } else { retries_for(stacks) }
    }

    at = order.find_where(stack => stack.original == stuck) else panic("it was in the order")
    if at == 0 or retries == 0 { break }
    retries -= 1
    promoted = order.remove(at)
    order.insert(0, promoted)
    match take lay_out_in_order(pieces, flat_areas, pinned, order, settings, base, search) {
      :done(layout) => return :done(layout)
      :stuck_at(piece) => stuck = piece
    }
  }

  // In a later attempt, a locked piece may only be stuck because another was put ahead of it.
  :stuck_at(first_stuck)
}

fn retries_for(stacks: [Stack]) -> Int {
  mask_count = stacks.sum(stack => stack.rotations.size)
  if mask_count == 0 { 0 } else { min(max_retries, max_retried_masks / mask_count) }
}

// Whether the stacks that can shrink would cover most of the sheets, and 200 of them would fit side
// by side, as with hundreds of hair cards. Trying other orders then doubles the time, for about 1%
// of the detail. With wider or sparser stacks, it can gain a third.
fn are_fine_and_dense(
  pieces: [Piece],
  flat_areas: [F64],
  stacks: [Stack],
  settings: Settings,
  base: F64,
) -> Bool {
  shrinking = stacks.map(stack => stack.original).filter(i => not pieces[i].is_locked())
  area = shrinking.sum(i => pixel_area_of(pieces[i], flat_areas[i], base))
  length = shrinking.sum(i => length_of(pieces[i], flat_areas[i], base))
  side = F64(Measures.of(settings).usable.length())
  area < length * side / 200.0
    and area + length * F64(settings.padding) > 0.7 * F64(settings.max_sheets) * side * side
}

// Locked pieces go first, since they can't give way. Then the largest do, by some measure, so that
// the small ones can fill the gaps between them.
fn packing_order(
  stack: Stack,
  pieces: [Piece],
  flat_areas: [F64],
  base: F64,
  measure: fn(Piece, F64, F64) -> F64,
) -> (Bool, F64) {
  sizes = stack.members.map(member => measure(pieces[member], flat_areas[member], base))
  (not pieces[stack.original].is_locked(), -(sizes.max() else panic("it has its original")))
}
