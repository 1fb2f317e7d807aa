// Groups each piece with its twins, and finds the pixels that such a stack takes.

import ./geometry { Bounds, Point, Shape, Transform }
import ./job { Piece, Problem }
import ./mask { Mask }
import ./promises { may_turn }
import ./sizing { scale_of }

// Pieces that lie on top of each other, and so are moved and turned as one.
pub data Stack {
  // The index of the piece that isn't marked as a twin.
  original: Size,
  // The indexes of that piece and its twins.
  members: List<Size>,
  // The angles that all of them permit.
  rotations: List<F64>,
}

// Whether an angle suits a piece and all of its twins.
pub spec fn suits_stack(pieces: [Piece], original: Int, degrees: F64) -> Bool {
  every i, piece in pieces {
    if (piece.twin?.original else i) == original { may_turn(piece, degrees) }
  }
}

pub spec fn turn_as_permitted(stacks: [Stack], pieces: [Piece]) -> Bool {
  every stack in stacks {
    every angle in stack.rotations { suits_stack(pieces, stack.original, angle) }
  }
}

// Returns a stack for each piece that isn't a twin. The job has to have been checked.
pub fn stacks_of(pieces: [Piece]) -> List<Stack> fails Problem {
  claim if succeeds { turn_as_permitted(result, pieces) }

  // Each piece begins with a stack of its own, and the twins' are dropped at the end.
  var stacks = List.filled_by(pieces.size, index => {
    Stack { original: index, members: [index], rotations: pieces[index].permitted_rotations() }
  })

  for index, piece in pieces {
    invariant every i, stack in stacks {
      every angle in stack.rotations { may_turn(pieces[i], angle) }
    }

    invariant every i in 0..index {
      if pieces[i].twin is some(twin) {
        0 <= twin.original < stacks.size
          and every angle in stacks[twin.original].rotations { may_turn(pieces[i], angle) }
      }
    }

    twin = piece.twin else continue
    edit stack = stacks[twin.original]
    stack.members.push(index)
    stack.rotations.retain(angle => piece.permits(angle))
    if stack.rotations.is_empty() { fail :no_shared_rotation(index) }
  }

  stacks.retain(stack => pieces[stack.original].twin is none)
  stacks
}

// Returns the transform that flips, scales and turns a piece, and puts its center at the origin.
pub fn centered(piece: Piece, base: F64, rotation: F64) -> Transform {
  Transform.about(piece.bounds().center(), scale_of(piece, base), rotation, piece.mirror())
}

// The pixels that a stack takes when it's turned one way, and where its center is among them.
pub data Footprint { mask: Mask, center: Point }

// Covers every member, since twins needn't match exactly. Returns none if that's larger than a
// sheet.
pub fn Stack.footprint(
  self,
  pieces: [Piece],
  base: F64,
  rotation: F64,
  sheet_size: Int,
) -> Footprint? {
  var shapes = List<Shape>(), bounds = Bounds.empty()
  for member in @members {
    piece = pieces[member]
    transform = centered(piece, base, rotation)
    var shape = Shape { outline: piece.outline, holes: piece.holes }
    shape.move_points(point => transform.apply(point))
    bounds.include(shape.outline)
    for hole in shape.holes { bounds.include(hole) }
    shapes.push(shape)
  }

  // A piece that's too thin for a float to tell its sides apart still takes a pixel.
  width = max(try bounds.width().ceil().to_int(0, sheet_size), 1)
  height = max(try bounds.height().ceil().to_int(0, sheet_size), 1)
  center = Point { x: -bounds.low.x, y: -bounds.low.y }
  for edit shape in shapes {
    shape.move_points(point => Point { x: point.x + center.x, y: point.y + center.y })
  }

  Footprint { mask: Mask.of(shapes, width, height), center }
}
