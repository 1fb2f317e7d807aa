// Checks the pins of a job, and puts the pinned pieces and their twins on their sheets.

import ./atlas { Atlas }
import ./geometry { Point, Shape, Transform }
import ./job { Piece, Pin, Problem, Settings, is_amount, is_in_range, original_of }
import ./layout { Placement }
import ./sizing { locked_detail }
import ./stack { Stack, transformed }
import ./stamp { Stamp, slack }

// What every attempt at a layout starts from.
pub data Pinned {
  // One for each piece, which is none unless it or its original has a pin.
  placements: List<Placement?>,
  // The sheets, with just those pieces on them.
  atlas: Atlas,
}

// Fails with the first reason why a pin can't be kept. The job has to have been checked.
pub fn Pinned.of(pieces: [Piece], flat_areas: [F64], stacks: [Stack], settings: Settings) -> Pinned
    fails Problem {
  check_pins(pieces)
  placements = List.filled_by(pieces.size, index => {
    pin_for(pieces, index).map(pin => placement_by(pin, pieces[index], flat_areas[index]))
  })

  held = stacks.filter(stack => stack.is_pinned(pieces))
  for stack in held {
    if sheet_of(stack, pieces) >= settings.max_sheets
        or not shapes_of(stack, pieces, placements)
          .all(shape => is_on_sheet(shape, settings.sheet_size)) {
      fail :off_sheet(stack.original)
    }
  }

  Pinned { atlas: atlas_of(held, pieces, placements, settings), placements }
}

// A stack that has been put on its sheet.
data Stamped { original: Size, sheet: Int, stamp: Stamp }

fn atlas_of(stacks: [Stack], pieces: [Piece], placements: [Placement?], settings: Settings) -> Atlas
    fails Problem {
  var atlas = Atlas.new(settings.sheet_size, settings.max_sheets, settings.padding)
  var done = List<Stamped>(), tied = List<Stamped>()
  for stack in stacks {
    stamp = Stamp.of(shapes_of(stack, pieces, placements), settings.sheet_size)
    next = Stamped { original: stack.original, sheet: sheet_of(stack, pieces), stamp }
    is_clear = atlas.add_at(next.stamp.mask(), next.sheet, next.stamp.offset())

    // Comparing every two would be slow. The atlas finds any clash but one with a tie, and those
    // are rare.
    has_ties = not next.stamp.ties.is_empty()
    suspects = if is_clear and not has_ties { tied[..] } else { done[..] }
    for earlier in suspects {
      if earlier.sheet == next.sheet and earlier.stamp.clashes_with(next.stamp, settings.padding) {
        fail :clash(next.original, earlier.original)
      }
    }

    if not is_clear { panic("only an earlier stack can be in the way") }
    if has_ties { tied.push(next) }
    done.push(next)
  }

  // This comes last, since a later pin may need the pixel that a tie would have taken.
  for each in tied {
    for tie in each.stamp.ties { atlas.reserve_one_of(tie, each.sheet) }
  }

  atlas
}

fn sheet_of(stack: Stack, pieces: [Piece]) -> Int {
  pieces[stack.original].pin()?.sheet else panic("the stack is pinned")
}

fn shapes_of(stack: Stack, pieces: [Piece], placements: [Placement?]) -> List<Shape> {
  stack.members.map(member => {
    transformed(pieces[member], placements[member]?.transform else panic("the stack is pinned"))
  })
}

fn is_on_sheet(shape: Shape, sheet_size: Int) -> Bool {
  far = F64(sheet_size) + slack
  ([shape.outline] + shape.holes).all(
    ring => ring.all(p => -slack <= p.x <= far and -slack <= p.y <= far)
  )
}

// Returns a piece's own pin, or else one that centers it on its pinned original.
fn pin_for(pieces: [Piece], index: Int) -> Pin? {
  piece = pieces[index]
  :locked_scale(scale) = piece.sizing else return piece.pin()
  original = pieces[try piece.twin?.original]
  pin = try original.pin()
  Pin { ..pin, scale, pivot: piece.bounds().center(), target: center_of(original, pin) }
}

fn placement_by(pin: Pin, piece: Piece, flat_area: F64) -> Placement {
  Placement {
    sheet: pin.sheet,
    rotation: pin.rotation,
    scale: pin.scale,
    detail: locked_detail(piece, flat_area, pin.scale),
    transform: transform_of(piece, pin),
    mismatch: 0.0,
  }
}

// How far apart the centers of a pinned twin and its original may be, in pixels.
const max_twin_gap = 1e-6

// Fails with the first thing that's wrong with the pins, whatever sheets there are.
fn check_pins(pieces: [Piece]) fails Problem {
  if pieces.find_where(piece => piece.pin() is some(pin) and not is_valid(pin)) is some(index) {
    fail :bad_pin(index)
  }

  var is_forbidden = List.filled(pieces.size, false)
  for index, piece in pieces {
    for holder in [index, original_of(pieces, index)] {
      pin = pieces[holder].pin() else continue
      if not piece.permits(pin.rotation) { is_forbidden[holder] = true }
    }
  }

  if is_forbidden.find(true) is some(index) { fail :forbidden_angle(index) }
  for index, piece in pieces {
    if piece.twin is some(twin) and is_parted(piece, pieces[twin.original]) {
      fail :parted_twins(index)
    }
  }
}

fn is_valid(pin: Pin) -> Bool {
  pin.sheet >= 0
    and pin.rotation.is_finite()
    and is_amount(pin.scale)
    and is_in_range(pin.pivot)
    and is_in_range(pin.target)
}

fn is_parted(twin: Piece, original: Piece) -> Bool {
  own = twin.pin() else return false
  other = original.pin() else return true
  (a, b) = (center_of(twin, own), center_of(original, other))
  own.sheet != other.sheet
    or own.rotation.floor_mod(360.0) != other.rotation.floor_mod(360.0)
    or not (a.x - b.x).hypot(a.y - b.y) <= max_twin_gap
}

fn transform_of(piece: Piece, pin: Pin) -> Transform {
  Transform {
    ..Transform.about(pin.pivot, pin.scale, pin.rotation, piece.mirror()),
    target: pin.target,
  }
}

// Returns where a pin puts the center of a piece's bounding box.
fn center_of(piece: Piece, pin: Pin) -> Point {
  transform_of(piece, pin).apply(piece.bounds().center())
}
