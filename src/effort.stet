// Decides how hard to try at one base detail.

import ./job { Piece, is_pinned }
import ./placing { Attempt, lay_out_in_order }
import ./prepared { PreparedJob }
import ./sheet { Search }
import ./sizing { length_of, pixel_area_of }
import ./stack { Stack }

// With few stacks, their order matters most and trying another costs least. So the retries of one
// layout are limited both in number and in the masks that they try between them.
const max_retries = 12
const max_retried_masks = 3000

// Packs the stacks around what's pinned, in whichever order it finds room for them. It's only stuck
// at a locked stack if the locked ones don't fit by themselves. `is_last_try` says that the job
// will be refused if they don't fit, and not just shrunk.
pub fn lay_out(
  job: PreparedJob,
  base: F64,
  search: Search = :quick,
  is_last_try: Bool = false,
) -> Attempt {
  proved require job.allows(base)
  claim if result is :stuck_at(piece) { not is_pinned(job.pieces, piece) }
  claim if result is :done(layout) { job.is_laid_out(layout, base) }

  // A strap or a frame has little area, but wouldn't fit in the gaps that are left at the end.
  by_length = packing_order(job, base, length_of)
  var crowded_out: Size? = none
  var attempt = lay_out_with_retries(job, base, by_length, search, is_last_try, edit crowded_out)
  if not attempt.blames_a_lock(job) { return attempt }

  // Shrinking won't help a locked piece, and another order may.
  by_area = packing_order(job, base, pixel_area_of)
  attempt = lay_out_with_retries(job, base, by_area, search, is_last_try, edit crowded_out)
  if attempt is :stuck_at(_) and job.has_pins() {
    // Pins from an earlier layout leave gaps that its other pieces just fit.
    attempt = lay_out_with_retries(job, base, by_length, :close, is_last_try, edit crowded_out)
  }

  :stuck_at(stuck) = attempt else return attempt
  :stuck_at(crowded_out else stuck)
}

// When a stack finds no room, this starts again with that one first. If the locked stacks all fit
// at some point, it sets `crowded_out` to the one that found no room after them.
fn lay_out_with_retries(
  job: PreparedJob,
  base: F64,
  stacks: [Size],
  search: Search,
  is_last_try: Bool,
  edit crowded_out: Size?,
) -> Attempt {
  proved require job.allows(base)
  claim if result is :stuck_at(piece) { not is_pinned(job.pieces, piece) }
  claim if result is :done(layout) { job.is_laid_out(layout, base) }
  claim crowded_out == old crowded_out
    or crowded_out is some(piece) and not is_pinned(job.pieces, piece)

  var order = copy stacks
  first_attempt = lay_out_in_order(job, base, order, search)
  :stuck_at(first_stuck) = first_attempt else return first_attempt

  // Until the locked stacks all fit, no other is reached. So they get just the retries that they
  // would by themselves, and the others' are counted afresh.
  var retries = retries_for(job.stacks.filter(stack => job.is_locked(stack.original)))
  var stuck = first_stuck, have_locks_fitted = false
  loop {
    if not have_locks_fitted and not job.is_locked(stuck) {
      (have_locks_fitted, crowded_out) = (true, stuck)
      is_hurried = not is_last_try and are_fine_and_dense(job, base, stacks)
      retries = if is_hurried { 0 } else { retries_for(job.stacks) }
    }

    at = order.find_where(index => job.stacks[index].original == stuck)
      else panic("it was in the order")
    if at == 0 or retries == 0 { break }
    retries -= 1
    promoted = order.remove(at)
    order.insert(0, promoted)
    match take lay_out_in_order(job, base, order, search) {
      :done(layout) => return :done(layout)
      :stuck_at(piece) => stuck = piece
    }
  }

  // In a later attempt, a locked piece may only be stuck because another was put ahead of it.
  :stuck_at(first_stuck)
}

fn retries_for(stacks: [Stack]) -> Int {
  mask_count = stacks.sum(stack => stack.rotations.size)
  if mask_count == 0 { 0 } else { min(max_retries, max_retried_masks / mask_count) }
}

// Whether the stacks that can shrink would cover most of the sheets, and 200 of them would fit side
// by side, as with hundreds of hair cards. Trying other orders then doubles the time, for about 1%
// of the detail. With wider or sparser stacks, it can gain a third.
fn are_fine_and_dense(job: PreparedJob, base: F64, order: [Size]) -> Bool {
  shrinking = order.map(index => job.stacks[index].original).filter(i => not job.is_locked(i))
  area = shrinking.sum(i => pixel_area_of(job.pieces[i], job.flat_areas[i], base))
  length = shrinking.sum(i => length_of(job.pieces[i], job.flat_areas[i], base))
  measures = job.measures()
  side = F64(measures.usable.length())
  area < length * side / 200.0
    and area + length * F64(measures.padding) > 0.7 * F64(measures.max_sheets) * side * side
}

// Returns the indexes of a job's stacks. Locked pieces go first, since they can't give way. Then
// the largest do, by some measure, so that the small ones can fill the gaps between them.
fn packing_order(job: PreparedJob, base: F64, size_of: fn(Piece, F64, F64) -> F64) -> List<Size> {
  List<Size>.filled_by(job.stacks.size, index => index).sorted_by(index => {
    stack = job.stacks[index]
    sizes = stack.members.map(i => size_of(job.pieces[i], job.flat_areas[i], base))
    (not job.is_locked(stack.original), -(sizes.max() else panic("it has its original")))
  })
}
