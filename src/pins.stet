// Checks the pins of a job, and puts the pinned pieces and their twins on their sheets.

import ./atlas { Atlas, Placed }
import ./geometry { Mirror, Point, Shape, Transform }
import ./job {
  Piece, Pin, Problem, Settings, are_flat_areas_of, has_originals, has_valid_pins, is_amount,
  is_in_range, is_pinned, is_valid_job, is_valid_piece, original_of,
}
import ./layout { Placement }
import ./measures { Measures }
import ./promises {
  are_stacked, has_room, is_center, is_placed_as_asked, has_corners_inside_margin, may_turn,
}
import ./sizing { locked_detail }
import ./stack { Stack, are_stacks_of, is_transformed, leave_none_out, transformed }
import ./stamp { Stamp, is_stamp_of, slack }

// What every attempt at a layout starts from.
pub data Pinned {
  // One for each piece, which is none unless it or its original has a pin.
  placements: List<Placement?>,
  // The sheets, with just those pieces on them.
  atlas: Atlas,
  // For each pinned original, which of the atlas's masks is its own.
  slots: ProofOnly<List<Int>>,
}

// Whether it has each pinned piece and its twins where they were asked for, in a room of their own.
pub spec fn Pinned.is_of(self, pieces: [Piece], settings: Settings) -> Bool {
  @atlas.measures.are_of(settings)
    and follow_pins(@placements, pieces)
    and @slots.size == pieces.size
    and (every i, piece in pieces {
      original = piece.twin?.original else i
      if is_pinned(pieces, original) {
        0 <= @slots[original] < @atlas.placed.size
          and holds_pinned_stack(
            @atlas.placed[@slots[original]],
            original,
            pieces,
            @placements,
            settings,
          )
      }
    })
    and every a, first in pieces {
      every b, second in pieces {
        if a != b
            and is_pinned(pieces, a)
            and is_pinned(pieces, b)
            and first.twin is none
            and second.twin is none {
          @slots[a] != @slots[b]
        }
      }
    }
}

pub spec fn follow_pins(placements: [Placement?], pieces: [Piece]) -> Bool {
  placements.size == pieces.size and every i, piece in pieces {
    original = piece.twin?.original else i
    if is_pinned(pieces, original) {
      placements[i] is some(placement)
        and placements[original] is some(other)
        and is_placed_as_asked(piece, placement)
        and (piece.twin is none or are_stacked(piece, placement, pieces[original], other))
    } else {
      placements[i] is none and piece.sizing is not :pinned(_)
    }
  }
}

pub spec fn holds_pinned_stack(
  room: Placed,
  original: Int,
  pieces: [Piece],
  placements: [Placement?],
  settings: Settings,
) -> Bool {
  opaque
  placements.size == pieces.size and every i, piece in pieces {
    if (piece.twin?.original else i) == original {
      placements[i] is some(placement) and has_room(piece, true, placement, room, settings)
    }
  }
}

// Fails with the first reason why a pin can't be kept.
pub fn Pinned.of(pieces: [Piece], flat_areas: [F64], stacks: [Stack], settings: Settings) -> Pinned
    fails Problem {
  proved require is_valid_job(pieces, settings), are_flat_areas_of(flat_areas, pieces)
  proved require are_stacks_of(stacks, pieces), leave_none_out(stacks, pieces)
  claim if succeeds { has_valid_pins(pieces) and result.is_of(pieces, settings) }
  claim succeeds
    or (pieces.any(piece => piece.sizing is :pinned(_))
      and fails :bad_pin(_) | :forbidden_angle(_) | :parted_twins(_) | :off_sheet(_) | :clash(_, _))

  check_pins(pieces)
  placements = placements_of(pieces, flat_areas, settings)
  held = stacks.filter(stack => stack.is_pinned(pieces))
  for stack in held {
    is_allowed = sheet_of(stack, pieces) < settings.max_sheets
    shapes = shapes_of(stack, pieces, placements)
    if not (is_allowed and shapes.all(shape => is_inside_margin(shape, settings))) {
      fail :off_sheet(stack.original)
    }
  }

  atlas = atlas_of(held, pieces, placements, settings)
  Pinned {
    placements,
    atlas,
    slots: proof_only(range_list(0, pieces.size).map(i => slot_of(i, held))),
  }
}

spec fn slot_of(original: Int, stacks: [Stack]) -> Int {
  claim if any stack in stacks { stack.original == original } {
    0 <= result < stacks.size and stacks[result].original == original
  }

  stacks.find_where(stack => stack.original == original) else 0
}

// A stack that has been put on its sheet.
data Stamped { original: Size, sheet: Int, stamp: Stamp }

fn atlas_of(stacks: [Stack], pieces: [Piece], placements: [Placement?], settings: Settings) -> Atlas
    fails Problem {
  proved require is_valid_job(pieces, settings),
    are_stacks_of(stacks, pieces),
    follow_pins(placements, pieces)
  proved require every stack in stacks { stays_inside_margin(stack, pieces, placements, settings) }

  claim if succeeds {
    result.measures.are_of(settings)
      and result.placed.size == stacks.size
      and every at, stack in stacks {
        holds_pinned_stack(result.placed[at], stack.original, pieces, placements, settings)
      }
  } else {
    not stacks.is_empty() and fails :clash(_, _)
  }

  var atlas = Atlas.new(Measures.of(settings))
  usable = atlas.measures.usable
  var done = List<Stamped>(), tied = List<Stamped>()
  for at, stack in stacks {
    // Each stack so far has one mask, in the same order.
    invariant atlas.placed.size == at and every i in 0..at {
      holds_pinned_stack(atlas.placed[i], stacks[i].original, pieces, placements, settings)
    }

    shapes = shapes_of(stack, pieces, placements)
    (stamp, sheet) = (Stamp.of(shapes, usable), sheet_of(stack, pieces))
    mask = stamp.mask()
    prove is_stamp_of(mask, stamp.offset(), shapes, usable)
    prove holds_pinned_stack(
      Placed { mask, sheet, offset: stamp.offset() },
      stack.original,
      pieces,
      placements,
      settings,
    )
    is_clear = atlas.add_at(mask, sheet, stamp.offset())

    // Comparing every two would be slow. The atlas finds any clash but one with a tie, and those
    // are rare.
    has_ties = not stamp.ties.is_empty()
    for earlier in if is_clear and not has_ties { tied[..] } else { done[..] } {
      if earlier.sheet == sheet and earlier.stamp.clashes_with(stamp, settings.padding) {
        fail :clash(stack.original, earlier.original)
      }
    }

    if not is_clear { panic("only an earlier stack can be in the way") }
    stamped = Stamped { original: stack.original, sheet, stamp }
    if has_ties { tied.push(stamped) }
    done.push(stamped)
  }

  // This comes last, since a later pin may need the pixel that a tie would have taken.
  for each in tied {
    for tie in each.stamp.ties { atlas.reserve_one_of(tie, each.sheet) }
  }

  atlas
}

fn sheet_of(stack: Stack, pieces: [Piece]) -> Int {
  pieces[stack.original].pin()?.sheet else panic("the stack is pinned")
}

fn shapes_of(stack: Stack, pieces: [Piece], placements: [Placement?]) -> List<Shape> {
  claim result.size == stack.members.size and every at, member in stack.members {
    0 <= member < pieces.size
      and member < placements.size
      and placements[member] is some(placement)
      and is_transformed(result[at], pieces[member], placement.transform)
  }

  stack.members.map(member => {
    transformed(pieces[member], placements[member]?.transform else panic("the stack is pinned"))
  })
}

spec fn stays_inside_margin(
  stack: Stack,
  pieces: [Piece],
  placements: [Placement?],
  settings: Settings,
) -> Bool {
  opaque
  shapes_of(stack, pieces, placements) returns _
    and every shape in shapes_of(stack, pieces, placements) {
      has_corners_inside_margin(shape, settings)
    }
}

// Whether a shape is on the sheet and out of its margin, give or take rounding.
fn is_inside_margin(shape: Shape, settings: Settings) -> Bool {
  claim if result and 0 <= 2 * settings.margin < settings.sheet_size <= 65_536 {
    has_corners_inside_margin(shape, settings)
  }

  usable = Measures.of(settings).usable
  (low, high) = (F64(usable.left) - slack, F64(usable.right) + slack)
  is_between(shape.outline, low, high) and shape.holes.all(hole => is_between(hole, low, high))
}

fn is_between(ring: [Point], low: F64, high: F64) -> Bool {
  ring.all(point => low <= point.x <= high and low <= point.y <= high)
}

fn placements_of(pieces: [Piece], flat_areas: [F64], settings: Settings) -> List<Placement?> {
  proved require is_valid_job(pieces, settings),
    are_flat_areas_of(flat_areas, pieces),
    pins_agree(pieces)
  claim follow_pins(result, pieces)

  List.filled_by(pieces.size, index => {
    flip = flip_of(pieces[index], pieces[original_of(pieces, index)])
    pin_for(pieces, index).map(pin => placement_by(pin, flip, pieces[index], flat_areas[index]))
  })
}

// A twin gets its original's flip on top of its own. Any other piece is its own original.
fn flip_of(piece: Piece, original: Piece) -> Mirror {
  (original.pin()?.flip else :unflipped).on_top_of(piece.mirror())
}

// Returns a piece's own pin, or else one that centers it on its pinned original.
fn pin_for(pieces: [Piece], index: Int) -> Pin? {
  piece = pieces[index]
  :locked_scale(scale) = piece.sizing else return piece.pin()
  original = pieces[try piece.twin?.original]
  pin = try original.pin()
  target = center_of(original, pin, flip_of(original, original))
  Pin { sheet: pin.sheet, rotation: pin.rotation, scale, pivot: piece.bounds().center(), target }
}

fn placement_by(pin: Pin, flip: Mirror, piece: Piece, flat_area: F64) -> Placement {
  Placement {
    sheet: pin.sheet,
    rotation: pin.rotation,
    scale: pin.scale,
    detail: locked_detail(piece, flat_area, pin.scale),
    transform: transform_of(pin, flip),
    mismatch: 0.0,
    flip,
  }
}

// How far apart the centers of a pinned twin and its original may be, in pixels.
const max_twin_gap = 1e-6

// Whether each piece permits its own pin's angle and its original's, and each pinned twin is on its
// original.
spec fn pins_agree(pieces: [Piece]) -> Bool {
  every piece in pieces {
    may_follow(piece, piece)
      and if piece.twin is some(twin) {
        0 <= twin.original < pieces.size
          and may_follow(piece, pieces[twin.original])
          and not is_parted(piece, pieces[twin.original])
      }
  }
}

spec fn may_follow(piece: Piece, holder: Piece) -> Bool {
  if holder.sizing is :pinned(pin) { may_turn(piece, pin.rotation) }
}

// Fails with the first thing that's wrong with the pins, whatever sheets there are.
fn check_pins(pieces: [Piece]) fails Problem {
  proved require has_originals(pieces)
  claim if succeeds {
    has_valid_pins(pieces) and pins_agree(pieces)
  } else {
    pieces.any(piece => piece.sizing is :pinned(_))
      and fails :bad_pin(_) | :forbidden_angle(_) | :parted_twins(_)
  }

  if pieces.find_where(piece => piece.pin() is some(pin) and not is_valid(pin)) is some(index) {
    fail :bad_pin(index)
  }

  var is_forbidden = List.filled(pieces.size, false)
  for index, piece in pieces {
    invariant is_forbidden.size == pieces.size and every i in 0..index {
      original = pieces[i].twin?.original else i
      (is_forbidden[i] or may_follow(pieces[i], pieces[i]))
        and (is_forbidden[original] or may_follow(pieces[i], pieces[original]))
    }

    original = original_of(pieces, index)
    if forbids_pin_of(piece, piece) { is_forbidden[index] = true }
    if forbids_pin_of(piece, pieces[original]) { is_forbidden[original] = true }
  }

  if is_forbidden.find(true) is some(index) { fail :forbidden_angle(index) }
  for index, piece in pieces {
    if piece.twin is some(twin) and is_parted(piece, pieces[twin.original]) {
      fail :parted_twins(index)
    }
  }
}

fn is_valid(pin: Pin) -> Bool {
  pin.sheet >= 0
    and pin.rotation.is_finite()
    and is_amount(pin.scale)
    and is_in_range(pin.pivot)
    and is_in_range(pin.target)
}

fn forbids_pin_of(piece: Piece, holder: Piece) -> Bool {
  claim result or may_follow(piece, holder)

  holder.pin() is some(pin) and not piece.permits(pin.rotation)
}

fn is_parted(twin: Piece, original: Piece) -> Bool {
  own = twin.pin() else return false
  other = original.pin() else return true
  flip = flip_of(twin, original)
  (a, b) = (center_of(twin, own, flip), center_of(original, other, flip_of(original, original)))
  own.sheet != other.sheet
    or (own.flip else flip) != flip
    or own.rotation.floor_mod(360.0) != other.rotation.floor_mod(360.0)
    or not (a.x - b.x).hypot(a.y - b.y) <= max_twin_gap
}

fn transform_of(pin: Pin, flip: Mirror) -> Transform {
  Transform { ..Transform.about(pin.pivot, pin.scale, pin.rotation, flip), target: pin.target }
}

// Returns where a pin puts the center of a piece's bounding box.
fn center_of(piece: Piece, pin: Pin, flip: Mirror) -> Point {
  claim if is_valid_piece(piece) { is_center(piece, transform_of(pin, flip), result) }

  transform_of(pin, flip).apply(piece.bounds().center())
}
