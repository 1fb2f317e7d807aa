// Finds the pixels that some shapes take, when they lie on top of each other around the origin.

import ./geometry { Bounds, Point, Shape }
import ./mask { Mask }

// `center` is where the shapes' origin is among the pixels.
pub data Footprint { mask: Mask, center: Point }

// Whether `Mask.of` made a mask from some shapes, and one of them was `shape` moved by `shift`.
// The proofs stop here: that `Mask.of` covers what it's given is only tested.
pub spec fn is_drawn(mask: Mask, shape: Shape, shift: Point) -> Bool {
  opaque
  any shapes: List<Shape>, width: Int, height: Int {
    is_mask_of(mask, shapes, width, height)
      and any each in shapes { is_shifted(each, shape, shift) }
  }
}

spec fn is_mask_of(mask: Mask, shapes: [Shape], width: Int, height: Int) -> Bool {
  opaque
  width >= 1
    and height >= 1
    and Mask.of(shapes, width, height) returns _
    and Mask.of(shapes, width, height) == mask
}

spec fn is_shifted(shifted: Shape, shape: Shape, shift: Point) -> Bool {
  opaque
  is_shifted_ring(shifted.outline, shape.outline, shift)
    and shifted.holes.size == shape.holes.size
    and every i, hole in shape.holes { is_shifted_ring(shifted.holes[i], hole, shift) }
}

spec fn is_shifted_ring(shifted: [Point], ring: [Point], shift: Point) -> Bool {
  shifted.size == ring.size and every i, point in ring {
    identical(shifted[i], Point { x: point.x + shift.x, y: point.y + shift.y })
  }
}

// Returns none if the shapes are larger than a sheet.
pub fn Footprint.of(shapes: [Shape], sheet_size: Int) -> Footprint? {
  claim if result is some(footprint) {
    every shape in shapes { is_drawn(footprint.mask, shape, footprint.center) }
  }

  var bounds = Bounds.empty()
  for shape in shapes {
    bounds.include(shape.outline)
    for hole in shape.holes { bounds.include(hole) }
  }

  // A piece that's too thin for a float to tell its sides apart still takes a pixel.
  width = max(try bounds.width().ceil().to_int(0, sheet_size), 1)
  height = max(try bounds.height().ceil().to_int(0, sheet_size), 1)
  center = Point { x: -bounds.low.x, y: -bounds.low.y }
  moved = shapes.map(shape => shifted(shape, center))
  mask = Mask.of(moved, width, height)
  prove is_mask_of(mask, moved, width, height)
  prove every i, shape in shapes { is_shifted(moved[i], shape, center) }
  Footprint { mask, center }
}

fn shifted(shape: Shape, shift: Point) -> Shape {
  claim is_shifted(result, shape, shift)

  shape.moved(point => Point { x: point.x + shift.x, y: point.y + shift.y })
}
