// Places the stacks in one order, at one base detail.

import ./atlas { Atlas, Placed }
import ./geometry { Point, Transform }
import ./job { Piece, is_pinned, is_valid_piece, original_of }
import ./layout { Layout, Placement }
import ./mask { Mask }
import ./prepared { PreparedJob }
import ./promises { has_room, have_own_rooms, is_at, moves_as_reported, one_base_is_fair }
import ./sheet { Search }
import ./sizing { detail_of, scale_of }
import ./stack { Stack, centered, holds_piece, suits_stack }

pub type Attempt = done(Layout) | stuck_at(Size)

pub fn Attempt.blames_a_lock(self, job: PreparedJob) -> Bool {
  self is :stuck_at(piece) and job.is_locked(piece)
}

// Where a stack's center went, and how it was turned.
data Position { sheet: Int, rotation: F64, center: Point }

// Whether a position puts a piece and all of its twins where they were drawn in a room.
spec fn Position.is_in(self, room: Placed, pieces: [Piece], original: Int, base: F64) -> Bool {
  opaque
  @sheet == room.sheet and any inner: Point {
    is_at(@center, room, inner) and holds_stack(room.mask, inner, pieces, original, base, @rotation)
  }
}

spec fn holds_stack(
  mask: Mask,
  center: Point,
  pieces: [Piece],
  original: Int,
  base: F64,
  rotation: F64,
) -> Bool {
  opaque
  every i, piece in pieces {
    if (piece.twin?.original else i) == original {
      holds_piece(mask, piece, centered(piece, piece.flat_area(), base, rotation), center)
    }
  }
}

// Places the stacks around what's pinned, until one finds no room. `order` has their indexes.
pub fn lay_out_in_order(job: PreparedJob, base: F64, order: [Size], search: Search) -> Attempt {
  proved require job.allows(base)
  claim if result is :stuck_at(piece) { not is_pinned(job.pieces, piece) }
  claim if result is :done(layout) { job.is_laid_out(layout, base) }

  pieces = job.pieces
  pinned = job.pinned
  var atlas = copy pinned.atlas
  var positions = List<Position?>.filled(pieces.size, none)

  // For each original that has a position, which of the atlas's masks is its own.
  spec var slots = pieces.map(_ => 0)
  for index in order {
    invariant slots.size == pieces.size and pinned.atlas.placed.is_prefix_of(atlas.placed)
    invariant every original, each in positions {
      if each is some(position) {
        pinned.atlas.placed.size <= slots[original] < atlas.placed.size
          and position.is_in(atlas.placed[slots[original]], pieces, original, base)
      }
    }

    invariant every a, first in positions {
      every b, second in positions {
        if first is not none and second is not none and a != b { slots[a] != slots[b] }
      }
    }

    invariant every original, each in positions {
      if each is some(position) {
        0 <= position.sheet < atlas.sheets_used and suits_stack(pieces, original, position.rotation)
      }
    }

    stack = job.stacks[index]
    positions[stack.original] =
      add_stack(edit atlas, job, stack, base, search) else return :stuck_at(stack.original)
    spec slots = slots.with_item_at(stack.original, atlas.placed.size - 1)
  }

  placements = List.filled_by(pieces.size, index => {
    if pinned.placements[index] is some(placement) { return placement }
    position = positions[original_of(pieces, index)] else panic("every original has a stack")
    placement_at(position, pieces[index], job.flat_areas[index], base)
  })

  spec rooms = range_list(0, pieces.size).map(i => {
    original = pieces[i].twin?.original else i
    atlas.placed[if is_pinned(pieces, original) { pinned.slots[original] } else { slots[original] }]
  })

  prove every i, piece in pieces {
    has_room(
      piece,
      is_pinned(pieces, piece.twin?.original else i),
      placements[i],
      rooms[i],
      job.settings,
    )
  }

  prove have_own_rooms(pieces, job.settings, placements, rooms)
  proof one_base_is_fair(pieces, job.settings, placements, base)
  detail = if pieces.all(piece => piece.is_locked()) { none } else { some(base) }
  :done(Layout { placements, sheets_used: atlas.sheets_used, detail })
}

fn add_stack(
  edit atlas: Atlas,
  job: PreparedJob,
  stack: Stack,
  base: F64,
  search: Search,
) -> Position? {
  claim atlas.measures == old atlas.measures and atlas.sheets_used >= old atlas.sheets_used
  claim if result is some(position) {
    0 <= position.sheet < atlas.sheets_used
      and any angle in stack.rotations { identical(angle, position.rotation) }
  }

  claim if result is some(position) and stack.is_complete(job.pieces) {
    atlas.placed.size == (old atlas.placed).size + 1
      and (old atlas.placed).is_prefix_of(atlas.placed)
      and position.is_in(atlas.placed[atlas.placed.size - 1], job.pieces, stack.original, base)
  }

  var masks = List<Mask>(), turns = List<(F64, Point)>()
  for rotation in stack.rotations {
    invariant masks.size == turns.size
    invariant if stack.is_complete(job.pieces) {
      every i, turn in turns {
        holds_stack(masks[i], turn.1, job.pieces, stack.original, base, turn.0)
      }
    }

    footprint = stack.footprint(job.pieces, job.flat_areas, base, rotation, atlas.measures.usable)
      else continue
    turns.push((rotation, footprint.center))
    masks.push(footprint.mask)
  }

  spot = try atlas.add(masks, search)
  (rotation, center) = turns[spot.choice]
  Position {
    sheet: spot.sheet,
    rotation,
    center: Point { x: F64(spot.offset.x) + center.x, y: F64(spot.offset.y) + center.y },
  }
}

fn placement_at(position: Position, piece: Piece, flat_area: F64, base: F64) -> Placement {
  claim if is_valid_piece(piece) { moves_as_reported(piece, result) }

  Placement {
    sheet: position.sheet,
    rotation: position.rotation,
    scale: scale_of(piece, flat_area, base),
    detail: detail_of(piece, flat_area, base),
    transform: Transform {
      ..centered(piece, flat_area, base, position.rotation),
      target: position.center,
    },
    mismatch: 0.0,
    flip: piece.mirror(),
  }
}
