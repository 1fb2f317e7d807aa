// Groups each piece with its twins, and finds the pixels that such a stack takes.

import ./footprint { Footprint, is_drawn }
import ./geometry { Point, Shape, Transform }
import ./job { Piece, Problem, is_pinned }
import ./mask { Mask, Span }
import ./promises { may_turn }
import ./sizing { scale_of }

// Pieces that lie on top of each other, and so are moved and turned as one.
pub data Stack {
  // The index of the piece that isn't marked as a twin.
  original: Size,
  // The indexes of that piece and its twins.
  members: List<Size>,
  // The angles that all of them permit.
  rotations: List<F64>,
}

// Whether an angle suits a piece and all of its twins.
pub spec fn suits_stack(pieces: [Piece], original: Int, degrees: F64) -> Bool {
  every i, piece in pieces {
    if (piece.twin?.original else i) == original { may_turn(piece, degrees) }
  }
}

// Whether each stack has all of its pieces, and only angles that they permit.
pub spec fn are_stacks_of(stacks: [Stack], pieces: [Piece]) -> Bool {
  every stack in stacks {
    stack.is_complete(pieces)
      and every angle in stack.rotations { suits_stack(pieces, stack.original, angle) }
  }
}

// Whether each piece that isn't a twin has a stack.
pub spec fn leave_none_out(stacks: [Stack], pieces: [Piece]) -> Bool {
  every i, piece in pieces {
    if piece.twin is none {
      any stack in stacks { stack.original == i }
    }
  }
}

pub spec fn are_unpinned(stacks: [Stack], pieces: [Piece]) -> Bool {
  every stack in stacks { not is_pinned(pieces, stack.original) }
}

// Whether a stack has its original and all of that piece's twins.
pub spec fn Stack.is_complete(self, pieces: [Piece]) -> Bool {
  every i, piece in pieces {
    if (piece.twin?.original else i) == @original { @members.has(i) }
  }
}

// Returns a stack for each piece that isn't a twin. The job has to have been checked.
pub fn stacks_of(pieces: [Piece]) -> List<Stack> fails Problem {
  claim if succeeds { are_stacks_of(result, pieces) } else { fails :no_shared_rotation(_) }
  claim if succeeds { leave_none_out(result, pieces) }

  // Each piece begins with a stack of its own, and the twins' are dropped at the end.
  var stacks = List.filled_by(pieces.size, index => {
    Stack { original: index, members: [index], rotations: pieces[index].permitted_rotations() }
  })

  for index, piece in pieces {
    invariant every i, stack in stacks {
      every angle in stack.rotations { may_turn(pieces[i], angle) }
    }

    invariant every i in 0..index {
      if pieces[i].twin is some(twin) {
        0 <= twin.original < stacks.size
          and every angle in stacks[twin.original].rotations { may_turn(pieces[i], angle) }
      }
    }

    invariant every i, stack in stacks { stack.original == i and stack.members.has(i) }
    invariant every i in 0..index {
      if pieces[i].twin is some(twin) { stacks[twin.original].members.has(i) }
    }

    twin = piece.twin else continue
    edit stack = stacks[twin.original]
    stack.members.push(index)
    stack.rotations.retain(angle => piece.permits(angle))
    if stack.rotations.is_empty() { fail :no_shared_rotation(index) }
  }

  stacks.retain(stack => pieces[stack.original].twin is none)
  stacks
}

pub fn Stack.is_pinned(self, pieces: [Piece]) -> Bool { pieces[@original].sizing is :pinned(_) }

// Returns the transform that flips, scales and turns a piece, and puts its center at the origin.
pub fn centered(piece: Piece, flat_area: F64, base: F64, rotation: F64) -> Transform {
  Transform.about(
    piece.bounds().center(),
    scale_of(piece, flat_area, base),
    rotation,
    piece.mirror(),
  )
}

// Whether a mask was drawn around a piece, which was moved by `transform` and then by `shift`.
pub spec fn holds_piece(mask: Mask, piece: Piece, transform: Transform, shift: Point) -> Bool {
  opaque
  any shape: Shape {
    is_transformed(shape, piece, transform) and is_drawn(mask, shape, shift)
  }
}

pub spec fn is_transformed(shape: Shape, piece: Piece, transform: Transform) -> Bool {
  opaque
  identical(shape.outline, piece.outline.map(point => transform.apply(point)))
    and shape.holes.size == piece.holes.size
    and every i, hole in piece.holes {
      identical(shape.holes[i], hole.map(point => transform.apply(point)))
    }
}

pub fn transformed(piece: Piece, transform: Transform) -> Shape {
  claim is_transformed(result, piece, transform)

  Shape {
    outline: piece.outline.map(point => transform.apply(point)),
    holes: piece.holes.map(hole => hole.map(point => transform.apply(point))),
  }
}

// Covers every member, since twins needn't match exactly. Returns none if that wouldn't fit inside
// a sheet's margin.
pub fn Stack.footprint(
  self,
  pieces: [Piece],
  flat_areas: [F64],
  base: F64,
  rotation: F64,
  usable: Span,
) -> Footprint? {
  proved require flat_areas.size == pieces.size
  claim if result is some(footprint) {
    every i, piece in pieces {
      if @members.has(i) {
        holds_piece(
          footprint.mask,
          piece,
          centered(piece, flat_areas[i], base, rotation),
          footprint.center,
        )
      }
    }
  }

  shapes = @members.map(member => {
    transformed(pieces[member], centered(pieces[member], flat_areas[member], base, rotation))
  })

  Footprint.of(shapes, usable)
}

// Whether a stack fits inside the margin of an empty sheet, at one of its angles.
pub fn Stack.fits_alone(self, pieces: [Piece], flat_areas: [F64], base: F64, usable: Span) -> Bool {
  proved require flat_areas.size == pieces.size

  @rotations.any(angle => @footprint(pieces, flat_areas, base, angle, usable) is not none)
}
