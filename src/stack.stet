// Groups each piece with its twins, and finds the pixels that such a stack takes.

import ./geometry { Bounds, Point, Shape, Transform }
import ./job { Piece, Problem }
import ./mask { Mask }
import ./sizing { scale_of }

// Pieces that lie on top of each other, and so are moved and turned as one.
pub data Stack {
  // The index of the piece that isn't marked as a twin.
  original: Size,
  // The indexes of that piece and its twins.
  members: List<Size>,
  // The angles that all of them permit.
  rotations: List<F64>,
}

// Returns a stack for each piece that isn't a twin. The job has to have been checked.
pub fn stacks_of(pieces: [Piece]) -> List<Stack> fails Problem {
  var stacks = List<Stack>(), stack_number = Map<Int, Size>()
  for index, piece in pieces {
    if piece.twin is not none { continue }
    stack_number[index] = stacks.size
    stacks.push(Stack { original: index, members: [index], rotations: piece.permitted_rotations() })
  }

  for index, piece in pieces {
    twin = piece.twin else continue
    edit stack = stacks[stack_number.get(twin.original) else panic("an original isn't a twin")]
    stack.members.push(index)
    stack.rotations.retain(angle => piece.permits(angle))
    if stack.rotations.is_empty() { fail :no_shared_rotation(index) }
  }

  stacks
}

// Returns the transform that flips, scales and turns a piece, and puts its center at the origin.
pub fn centered(piece: Piece, base: F64, rotation: F64) -> Transform {
  Transform.about(piece.bounds().center(), scale_of(piece, base), rotation, piece.mirror())
}

// The pixels that a stack takes when it's turned one way, and where its center is among them.
pub data Footprint { mask: Mask, center: Point }

// Covers every member, since twins needn't match exactly. Returns none if that's larger than a
// sheet.
pub fn Stack.footprint(
  self,
  pieces: [Piece],
  base: F64,
  rotation: F64,
  sheet_size: Int,
) -> Footprint? {
  var shapes = List<Shape>(), bounds = Bounds.empty()
  for member in @members {
    piece = pieces[member]
    transform = centered(piece, base, rotation)
    var shape = Shape { outline: piece.outline, holes: piece.holes }
    shape.move_points(point => transform.apply(point))
    bounds.include(shape.outline)
    for hole in shape.holes { bounds.include(hole) }
    shapes.push(shape)
  }

  // A piece that's too thin for a float to tell its sides apart still takes a pixel.
  width = max(try bounds.width().ceil().to_int(0, sheet_size), 1)
  height = max(try bounds.height().ceil().to_int(0, sheet_size), 1)
  center = Point { x: -bounds.low.x, y: -bounds.low.y }
  for edit shape in shapes {
    shape.move_points(point => Point { x: point.x + center.x, y: point.y + center.y })
  }

  Footprint { mask: Mask.of(shapes, width, height), center }
}
