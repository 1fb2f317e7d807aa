// Lays the pieces out at one base detail.

import ./atlas { Atlas, Placed }
import ./border { Border, mismatch_between }
import ./geometry { Mirror, Point, Shape, Transform }
import ./job {
  Piece, Settings, are_flat_areas_of, is_pinned, is_valid_job, is_valid_piece, original_of,
}
import ./mask { Mask }
import ./measures { Measures }
import ./pins { Pinned }
import ./promises {
  are_placed_alike, follow_importance, has_room, have_own_rooms, is_at, keeps_promises,
  moves_as_reported, one_base_is_fair, reports_mismatch,
}
import ./sizing { detail_of, is_allowed_base, length_of, pixel_area_of, scale_of }
import ./stack {
  Stack, are_stacks_of, are_unpinned, centered, holds_piece, is_transformed, suits_stack,
  transformed,
}

// Where a piece went, and how large it is.
pub data Placement {
  // The sheets are numbered from 0.
  sheet: Int,
  // One of the piece's permitted angles, in degrees. It's flipped before it's turned.
  rotation: F64,
  // The pixels for each unit of length in its outline.
  scale: F64,
  // The pixels for each unit of its surface area.
  detail: F64,
  // Takes a point of the flattened piece to its place on the sheet, in pixels.
  transform: Transform,
  // For a twin, the farthest that a corner of it or of its original lies from the other one's
  // border, in pixels. It's 0 for any other piece.
  mismatch: F64,
  // The flip that's part of the transform. Only a twin or a pinned piece can have one.
  flip: Mirror,
}

pub data Layout {
  // One for each piece, in the order that they were given.
  placements: List<Placement>,
  sheets_used: Int,
  // The detail that an importance of 1 was given, or none if no piece has an importance.
  detail: F64?,
}

pub type Attempt = done(Layout) | stuck_at(Size)

pub fn Attempt.blames_a_lock(self, pieces: [Piece]) -> Bool {
  self is :stuck_at(piece) and pieces[piece].is_locked()
}

// Where a stack's center went, and how it was turned.
data Position { sheet: Int, rotation: F64, center: Point }

// Whether a position puts a piece and all of its twins where they were drawn in a room.
spec fn Position.is_in(self, room: Placed, pieces: [Piece], original: Int, base: F64) -> Bool {
  opaque
  @sheet == room.sheet and any inner: Point {
    is_at(@center, room, inner) and holds_stack(room.mask, inner, pieces, original, base, @rotation)
  }
}

spec fn holds_stack(
  mask: Mask,
  center: Point,
  pieces: [Piece],
  original: Int,
  base: F64,
  rotation: F64,
) -> Bool {
  opaque
  every i, piece in pieces {
    if (piece.twin?.original else i) == original {
      holds_piece(mask, piece, centered(piece, piece.flat_area(), base, rotation), center)
    }
  }
}

// With few stacks, their order matters most and trying another costs least. So the retries of one
// layout are limited both in number and in the masks that they try between them.
const max_retries = 12
const max_retried_masks = 3000

// Packs the stacks around what's pinned, in whichever order it finds room for them. It's only stuck
// at a locked stack if the locked ones don't fit by themselves. `is_last_try` says that the job
// will be refused if they don't fit, and not just shrunk.
pub fn lay_out(
  pieces: [Piece],
  flat_areas: [F64],
  pinned: Pinned,
  stacks: [Stack],
  settings: Settings,
  base: F64,
  is_last_try: Bool = false,
) -> Attempt {
  proved require is_valid_job(pieces, settings), are_stacks_of(stacks, pieces)
  proved require are_flat_areas_of(flat_areas, pieces), is_allowed_base(pieces, settings, base)
  proved require pinned.is_of(pieces, settings), are_unpinned(stacks, pieces)
  claim if result is :stuck_at(piece) { not is_pinned(pieces, piece) }
  claim if result is :done(layout) { keeps_promises(pieces, settings, layout) }
  claim if result is :done(layout) { follow_importance(pieces, layout.placements, base) }

  // A strap or a frame has little area, but wouldn't fit in the gaps that are left at the end.
  by_length = stacks.sorted_by(stack => packing_order(stack, pieces, flat_areas, base, length_of))
  var crowded_out: Size? = none
  var attempt = lay_out_with_retries(
    pieces,
    flat_areas,
    pinned,
    by_length,
    settings,
    base,
    is_last_try,
    edit crowded_out,
  )
  if not attempt.blames_a_lock(pieces) { return attempt }

  // Shrinking won't help a locked piece, and another order may.
  by_area = stacks.sorted_by(stack => packing_order(stack, pieces, flat_areas, base, pixel_area_of))
  attempt = lay_out_with_retries(
    pieces,
    flat_areas,
    pinned,
    by_area,
    settings,
    base,
    is_last_try,
    edit crowded_out,
  )
  if attempt is :stuck_at(_) and not pinned.is_empty() {
    closely = pinned.searched_closely()
    attempt = lay_out_with_retries(
      pieces,
      flat_areas,
      closely,
      by_length,
      settings,
      base,
      is_last_try,
      edit crowded_out,
    )
  }

  :stuck_at(stuck) = attempt else return attempt
  :stuck_at(crowded_out else stuck)
}

// When a stack finds no room, this starts again with that one first. If the locked stacks all fit
// at some point, it sets `crowded_out` to the one that found no room after them.
fn lay_out_with_retries(
  pieces: [Piece],
  flat_areas: [F64],
  pinned: Pinned,
  stacks: [Stack],
  settings: Settings,
  base: F64,
  is_last_try: Bool,
  edit crowded_out: Size?,
) -> Attempt {
  proved require is_valid_job(pieces, settings), are_stacks_of(stacks, pieces)
  proved require are_flat_areas_of(flat_areas, pieces), is_allowed_base(pieces, settings, base)
  proved require pinned.is_of(pieces, settings), are_unpinned(stacks, pieces)
  claim if result is :stuck_at(piece) { not is_pinned(pieces, piece) }
  claim if result is :done(layout) { keeps_promises(pieces, settings, layout) }
  claim if result is :done(layout) { follow_importance(pieces, layout.placements, base) }
  claim crowded_out == old crowded_out
    or crowded_out is some(piece) and not is_pinned(pieces, piece)

  var order = copy stacks
  first_attempt = lay_out_in_order(pieces, flat_areas, pinned, order, settings, base)
  :stuck_at(first_stuck) = first_attempt else return first_attempt

  // Until the locked stacks all fit, no other is reached. So they get just the retries that they
  // would by themselves, and the others' are counted afresh.
  var retries = retries_for(stacks.filter(stack => pieces[stack.original].is_locked()))
  var stuck = first_stuck, have_locks_fitted = false
  loop {
    if not have_locks_fitted and not pieces[stuck].is_locked() {
      (have_locks_fitted, crowded_out) = (true, stuck)
      is_hurried =
        not is_last_try and are_fine_and_dense(pieces, flat_areas, stacks, settings, base)
      retries = if is_hurried { 0 } else { retries_for(stacks) }
    }

    at = order.find_where(stack => stack.original == stuck) else panic("it was in the order")
    if at == 0 or retries == 0 { break }
    retries -= 1
    promoted = order.remove(at)
    order.insert(0, promoted)
    match take lay_out_in_order(pieces, flat_areas, pinned, order, settings, base) {
      :done(layout) => return :done(layout)
      :stuck_at(piece) => stuck = piece
    }
  }

  // In a later attempt, a locked piece may only be stuck because another was put ahead of it.
  :stuck_at(first_stuck)
}

fn retries_for(stacks: [Stack]) -> Int {
  mask_count = stacks.sum(stack => stack.rotations.size)
  if mask_count == 0 { 0 } else { min(max_retries, max_retried_masks / mask_count) }
}

// Whether the stacks that can shrink would cover most of the sheets, and 200 of them would fit side
// by side, as with hundreds of hair cards. Trying other orders then doubles the time, for about 1%
// of the detail. With wider or sparser stacks, it can gain a third.
fn are_fine_and_dense(
  pieces: [Piece],
  flat_areas: [F64],
  stacks: [Stack],
  settings: Settings,
  base: F64,
) -> Bool {
  shrinking = stacks.map(stack => stack.original).filter(i => not pieces[i].is_locked())
  area = shrinking.sum(i => pixel_area_of(pieces[i], flat_areas[i], base))
  length = shrinking.sum(i => length_of(pieces[i], flat_areas[i], base))
  side = F64(Measures.of(settings).usable.length())
  area < length * side / 200.0
    and area + length * F64(settings.padding) > 0.7 * F64(settings.max_sheets) * side * side
}

fn lay_out_in_order(
  pieces: [Piece],
  flat_areas: [F64],
  pinned: Pinned,
  stacks: [Stack],
  settings: Settings,
  base: F64,
) -> Attempt {
  proved require is_valid_job(pieces, settings), are_stacks_of(stacks, pieces)
  proved require are_flat_areas_of(flat_areas, pieces), is_allowed_base(pieces, settings, base)
  proved require pinned.is_of(pieces, settings), are_unpinned(stacks, pieces)
  claim if result is :stuck_at(piece) { not is_pinned(pieces, piece) }
  claim if result is :done(layout) { keeps_promises(pieces, settings, layout) }
  claim if result is :done(layout) { follow_importance(pieces, layout.placements, base) }

  var atlas = copy pinned.atlas
  var positions = List<Position?>.filled(pieces.size, none)

  // For each original that has a position, which of the atlas's masks is its own.
  spec var slots = pieces.map(_ => 0)
  for stack in stacks {
    invariant atlas.measures == pinned.atlas.measures
    invariant slots.size == pieces.size and pinned.atlas.placed.is_prefix_of(atlas.placed)
    invariant every original, each in positions {
      if each is some(position) {
        pinned.atlas.placed.size <= slots[original] < atlas.placed.size
          and position.is_in(atlas.placed[slots[original]], pieces, original, base)
      }
    }

    invariant every a, first in positions {
      every b, second in positions {
        if first is not none and second is not none and a != b { slots[a] != slots[b] }
      }
    }

    invariant every original, each in positions {
      if each is some(position) {
        0 <= position.sheet < atlas.sheets_used and suits_stack(pieces, original, position.rotation)
      }
    }

    positions[stack.original] =
      add_stack(edit atlas, pieces, flat_areas, stack, base) else return :stuck_at(stack.original)
    spec slots = slots.with_item_at(stack.original, atlas.placed.size - 1)
  }

  placements = List.filled_by(pieces.size, index => {
    if pinned.placements[index] is some(placement) { return placement }
    position = positions[original_of(pieces, index)] else panic("every original has a stack")
    placement_at(position, pieces[index], flat_areas[index], base)
  })

  spec rooms = range_list(0, pieces.size).map(i => {
    original = pieces[i].twin?.original else i
    atlas.placed[if is_pinned(pieces, original) { pinned.slots[original] } else { slots[original] }]
  })

  prove every i, piece in pieces {
    has_room(
      piece,
      is_pinned(pieces, piece.twin?.original else i),
      placements[i],
      rooms[i],
      settings,
    )
  }

  prove have_own_rooms(pieces, settings, placements, rooms)
  proof one_base_is_fair(pieces, settings, placements, base)
  detail = if pieces.all(piece => piece.is_locked()) { none } else { some(base) }
  :done(Layout { placements, sheets_used: atlas.sheets_used, detail })
}

// Locked pieces go first, since they can't give way. Then the largest do, by some measure, so that
// the small ones can fill the gaps between them.
fn packing_order(
  stack: Stack,
  pieces: [Piece],
  flat_areas: [F64],
  base: F64,
  measure: fn(Piece, F64, F64) -> F64,
) -> (Bool, F64) {
  sizes = stack.members.map(member => measure(pieces[member], flat_areas[member], base))
  (not pieces[stack.original].is_locked(), -(sizes.max() else panic("it has its original")))
}

fn add_stack(
  edit atlas: Atlas,
  pieces: [Piece],
  flat_areas: [F64],
  stack: Stack,
  base: F64,
) -> Position? {
  proved require are_flat_areas_of(flat_areas, pieces)
  claim atlas.measures == old atlas.measures and atlas.sheets_used >= old atlas.sheets_used
  claim if result is some(position) {
    0 <= position.sheet < atlas.sheets_used
      and any angle in stack.rotations { identical(angle, position.rotation) }
  }

  claim if result is some(position) and stack.is_complete(pieces) {
    atlas.placed.size == (old atlas.placed).size + 1
      and (old atlas.placed).is_prefix_of(atlas.placed)
      and position.is_in(atlas.placed[atlas.placed.size - 1], pieces, stack.original, base)
  }

  var masks = List<Mask>(), turns = List<(F64, Point)>()
  for rotation in stack.rotations {
    invariant masks.size == turns.size
    invariant if stack.is_complete(pieces) {
      every i, turn in turns {
        holds_stack(masks[i], turn.1, pieces, stack.original, base, turn.0)
      }
    }

    footprint =
      stack.footprint(pieces, flat_areas, base, rotation, atlas.measures.usable) else continue
    turns.push((rotation, footprint.center))
    masks.push(footprint.mask)
  }

  spot = try atlas.add(masks)
  (rotation, center) = turns[spot.choice]
  Position {
    sheet: spot.sheet,
    rotation,
    center: Point { x: F64(spot.offset.x) + center.x, y: F64(spot.offset.y) + center.y },
  }
}

fn placement_at(position: Position, piece: Piece, flat_area: F64, base: F64) -> Placement {
  claim if is_valid_piece(piece) { moves_as_reported(piece, result) }

  Placement {
    sheet: position.sheet,
    rotation: position.rotation,
    scale: scale_of(piece, flat_area, base),
    detail: detail_of(piece, flat_area, base),
    transform: Transform {
      ..centered(piece, flat_area, base, position.rotation),
      target: position.center,
    },
    mismatch: 0.0,
    flip: piece.mirror(),
  }
}

// Fills in each twin's mismatch. That's too slow to repeat at each size, so `lay_out` leaves it
// at 0.
pub fn Layout.measure_twins(edit self, pieces: [Piece]) {
  proved require @placements.size == pieces.size
  claim every i in 0..pieces.size { reports_mismatch(pieces, @placements, i) }
  claim are_placed_alike(@placements, old @placements) and @sheets_used == old @sheets_used
  claim identical(@detail, old @detail)

  var originals = Map<Int, Border>()
  for i, piece in pieces {
    invariant every index, border in originals {
      0 <= index < pieces.size
        and is_placed_border(border, pieces[index], @placements[index].transform)
    }

    twin = piece.twin else {
      @placements[i].mismatch = 0.0
      continue
    }

    original = originals.get_or_insert_by(twin.original, () => {
      placed_border(pieces[twin.original], @placements[twin.original].transform)
    })

    @placements[i].mismatch =
      mismatch_between(placed_border(piece, @placements[i].transform), original)
  }
}

spec fn is_placed_border(border: Border, piece: Piece, transform: Transform) -> Bool {
  any shape: Shape {
    is_transformed(shape, piece, transform) and border.is_of(shape)
  }
}

fn placed_border(piece: Piece, transform: Transform) -> Border {
  claim is_placed_border(result, piece, transform)

  Border.of(transformed(piece, transform))
}
