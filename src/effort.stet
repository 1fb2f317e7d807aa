// Decides how hard to try at one base detail: which orders are tried, when, and who's blamed if the
// pieces fit in none of them.

import ./job { Piece, is_pinned }
import ./layout { Layout }
import ./placing { Attempt, lay_out_in_order }
import ./prepared { PreparedJob }
import ./sheet { Search }
import ./sizing { length_of, pixel_area_of }
import ./stack { Stack }

pub type Effort =
  // If the pieces don't fit, they'll just be shrunk.
  | draft
  // If they don't fit, the job will be refused.
  | last_try

// What makes one stack go before another. A strap or a frame has little area, but wouldn't fit in
// the gaps that are left at the end, so length is tried first.
type SortKey = length | area

// A round sorts the stacks, places them, and retries a few times if one finds no room. When rounds
// blame different pieces, a later row outranks an earlier one.
table Round         | sort_key: SortKey | search: Search {
  by_length         | :length           | :quick
  by_area           | :area             | :quick
  by_area_closely   | :area             | :close
  by_length_closely | :length           | :close
}

const rounds_without_pins: List<Round> = [:by_length, :by_area]

// Pins from an earlier layout leave gaps that its other pieces just fit, and a quick search skips
// those. A close one is slow, so a draft leaves it until last, but a last try begins with it.
const rounds_around_pins: List<Round> = [:by_length, :by_area, :by_length_closely]
const close_rounds: List<Round> = [:by_length_closely, :by_area_closely]

// Packs the stacks around what's pinned, in whichever order it finds room for them. It's only stuck
// at a locked stack if the locked ones don't fit by themselves.
pub fn lay_out(job: PreparedJob, base: F64, effort: Effort) -> Attempt {
  proved require job.allows(base)
  claim if result is :stuck_at(piece) { not is_pinned(job.pieces, piece) }
  claim if result is :done(layout) { job.is_laid_out(layout, base) }

  if not job.has_pins() { return try_rounds(job, base, effort, rounds_without_pins) }
  if effort is :last_try {
    // A close search puts the locked pieces elsewhere, so it can fail them where a draft didn't.
    attempt = try_rounds(job, base, effort, close_rounds)
    if not attempt.blames_a_lock(job) { return attempt }
  }

  try_rounds(job, base, effort, rounds_around_pins)
}

// How a round failed.
data Setback {
  round: Round,
  // The piece that found no room before any retry.
  first_stuck: Size,
  // The first piece that found no room once the locked ones had all fitted, if they ever did.
  crowded_out: Size?,
}

spec fn Setback.spares_pins(self, pieces: [Piece]) -> Bool {
  not is_pinned(pieces, @first_stuck)
    and if @crowded_out is some(piece) { not is_pinned(pieces, piece) }
}

type Outcome = done(Layout) | failed(Setback)

fn try_rounds(job: PreparedJob, base: F64, effort: Effort, rounds: [Round]) -> Attempt {
  proved require job.allows(base)
  claim if result is :stuck_at(piece) { not is_pinned(job.pieces, piece) }
  claim if result is :done(layout) { job.is_laid_out(layout, base) }

  var setbacks = List<Setback>()
  for round in rounds {
    match take try_round(job, base, effort, round) {
      :done(layout) => return :done(layout)
      :failed(setback) => setbacks.push(setback)
    }

    // The later rounds are for a locked piece that's stuck in the first, since it can't be shrunk.
    if not job.is_locked(setbacks[0].first_stuck) { break }
  }

  :stuck_at(piece_to_blame(setbacks))
}

// Blames the piece that was crowded out in the round of highest rank. Only if no round fitted the
// locked pieces is it one of those. That's one that was stuck before any retry, since after one it
// may only be stuck because another was put ahead of it.
fn piece_to_blame(setbacks: [Setback]) -> Size {
  setback = setbacks.max_by(each => (each.crowded_out is not none, Int(each.round)))
    else panic("a round was tried")
  setback.crowded_out else setback.first_stuck
}

// Each retry starts again with the stack that found no room at the front.
fn try_round(job: PreparedJob, base: F64, effort: Effort, round: Round) -> Outcome {
  proved require job.allows(base)
  claim if result is :failed(setback) { setback.spares_pins(job.pieces) }
  claim if result is :done(layout) { job.is_laid_out(layout, base) }

  sorted = packing_order(job, base, round.sort_key)
  var order = copy sorted
  var stuck = match take lay_out_in_order(job, base, order, round.search) {
    :done(layout) => return :done(layout)
    :stuck_at(piece) => piece
  }

  // Until the locked stacks all fit, no other is reached. So they get just the retries that they
  // would by themselves.
  first_stuck = stuck
  for _ in 0..retries_for(job.stacks.filter(stack => job.is_locked(stack.original))) {
    if not (job.is_locked(stuck) and move_to_front(edit order, job, stuck)) { break }
    match take lay_out_in_order(job, base, order, round.search) {
      :done(layout) => return :done(layout)
      :stuck_at(piece) => stuck = piece
    }
  }

  if job.is_locked(stuck) {
    return :failed(Setback { round, first_stuck, crowded_out: none })
  }

  // The locked stacks fit, and the rest have retries of their own.
  setback = Setback { round, first_stuck, crowded_out: stuck }
  if effort is :draft and are_fine_and_dense(job, base, sorted) { return :failed(setback) }
  for _ in 0..retries_for(job.stacks) {
    if not move_to_front(edit order, job, stuck) { break }
    match take lay_out_in_order(job, base, order, round.search) {
      :done(layout) => return :done(layout)
      :stuck_at(piece) => stuck = piece
    }
  }

  :failed(setback)
}

// Returns the indexes of a job's stacks. Locked pieces go first, since they can't give way. Then
// the largest do, so that the small ones can fill the gaps between them.
fn packing_order(job: PreparedJob, base: F64, sort_key: SortKey) -> List<Size> {
  List<Size>.filled_by(job.stacks.size, index => index).sorted_by(index => {
    stack = job.stacks[index]
    sizes = stack.members.map(i => match sort_key {
      :length => length_of(job.pieces[i], job.flat_areas[i], base)
      :area => pixel_area_of(job.pieces[i], job.flat_areas[i], base)
    })

    (not job.is_locked(stack.original), -(sizes.max() else panic("it has its original")))
  })
}

// Returns false if an original's stack was at the front already.
fn move_to_front(edit order: List<Size>, job: PreparedJob, original: Size) -> Bool {
  at = order.find_where(index => job.stacks[index].original == original)
    else panic("it's in the order")
  moved = order.remove(at)
  order.insert(0, moved)
  at > 0
}

// With few stacks, their order matters most and trying another costs least. So retries are limited
// both in number and in the masks that they try between them.
const max_retries = 12
const max_retried_masks = 3000

fn retries_for(stacks: [Stack]) -> Int {
  mask_count = stacks.sum(stack => stack.rotations.size)
  if mask_count == 0 { 0 } else { min(max_retries, max_retried_masks / mask_count) }
}

// Stacks are fine if this many of them would fit side by side on a sheet.
const fine_stacks_across = 200.0

// They're dense if, with their padding, they would cover more than this part of the sheets.
const dense_coverage = 0.7

// Whether the stacks that can shrink are both, as hundreds of hair cards are. Retrying then doubles
// the time, for about 1% of the detail. With wider or sparser stacks, it can gain a third.
fn are_fine_and_dense(job: PreparedJob, base: F64, order: [Size]) -> Bool {
  shrinking = order.map(index => job.stacks[index].original).filter(i => not job.is_locked(i))
  area = shrinking.sum(i => pixel_area_of(job.pieces[i], job.flat_areas[i], base))
  length = shrinking.sum(i => length_of(job.pieces[i], job.flat_areas[i], base))
  measures = job.measures()
  side = F64(measures.usable.length())
  area < length * side / fine_stacks_across
    and area + length * F64(measures.padding)
      > dense_coverage * F64(measures.max_sheets) * side * side
}
