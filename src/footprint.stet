// Finds the pixels that some shapes take, when they lie on top of each other around the origin.

import ./geometry { Bounds, Point, Shape }
import ./mask { Mask, Span }

// `center` is where the shapes' origin is among the pixels.
pub data Footprint { mask: Mask, center: Point }

// Whether `Mask.of` made a mask from some shapes, and one of them was `shape` moved by `shift`.
// The proofs stop here: that `Mask.of` covers what it's given is only tested.
pub spec fn is_drawn(mask: Mask, shape: Shape, shift: Point) -> Bool {
  opaque
  any shapes: List<Shape>, width: Int, height: Int {
    is_mask_of(mask, shapes, width, height)
      and any each in shapes { is_shifted(each, shape, shift) }
  }
}

spec fn is_mask_of(mask: Mask, shapes: [Shape], width: Int, height: Int) -> Bool {
  opaque
  width >= 1
    and height >= 1
    and (every shape in shapes { shape.is_within(box_of(width, height)) })
    and Mask.of(shapes, width, height) returns _
    and Mask.of(shapes, width, height) == mask
}

spec fn box_of(width: Int, height: Int) -> Bounds {
  Bounds { low: Point { x: 0.0, y: 0.0 }, high: Point { x: F64(width), y: F64(height) } }
}

spec fn is_shifted(shifted: Shape, shape: Shape, shift: Point) -> Bool {
  opaque
  is_shifted_ring(shifted.outline, shape.outline, shift)
    and shifted.holes.size == shape.holes.size
    and every i, hole in shape.holes { is_shifted_ring(shifted.holes[i], hole, shift) }
}

spec fn is_shifted_ring(shifted: [Point], ring: [Point], shift: Point) -> Bool {
  shifted.size == ring.size and every i, point in ring {
    identical(shifted[i], Point { x: point.x + shift.x, y: point.y + shift.y })
  }
}

// Returns none if the shapes wouldn't fit on a sheet's usable pixels.
pub fn Footprint.of(take shapes: List<Shape>, usable: Span) -> Footprint? {
  claim if result is some(footprint) {
    every shape in old shapes { is_drawn(footprint.mask, shape, footprint.center) }
  }

  bounds = if needs_exact_center(usable) { aligned_bounds_of(shapes) } else { bounds_of(shapes) }

  // A piece that's too thin for a float to tell its sides apart still takes a pixel.
  width = max(try bounds.width().ceil().to_int(0, usable.length()), 1)
  height = max(try bounds.height().ceil().to_int(0, usable.length()), 1)
  prove bounds.has_no_nan()
  prove every shape in shapes { shape.is_within(bounds) }
  prove bounds.width() <= F64(width) and bounds.height() <= F64(height)
  center = Point { x: -bounds.low.x, y: -bounds.low.y }
  for edit shape in shapes { shift_shape(edit shape, center) }
  mask = Mask.of(shapes, width, height)
  prove every i, shape in old shapes { shapes[i].is_within(box_of(width, height)) } by {
    lands_in_box(shape, shapes[i], bounds, width, height)
  }

  prove is_mask_of(mask, shapes, width, height)
  Footprint { mask, center }
}

// Moving the center into place can round it, which could put a corner a hair into a margin.
// Aligning the bounds prevents that, but can cost a pixel to a piece that only fits to within
// rounding, such as a tile that's locked to span the sheet. So a sheet with no margin to guard
// keeps that fit.
fn needs_exact_center(usable: Span) -> Bool { usable.left > 0 }

proof fn lands_in_box(shape: Shape, moved: Shape, bounds: Bounds, width: Int, height: Int) {
  require shape.is_within(bounds),
    is_shifted(moved, shape, Point { x: -bounds.low.x, y: -bounds.low.y })
  require 1 <= width <= Int.max_value(), 1 <= height <= Int.max_value()
  require bounds.high.x - bounds.low.x <= F64(width), bounds.high.y - bounds.low.y <= F64(height)
  claim moved.is_within(box_of(width, height))

  prove every point: Point {
    if bounds.low.x <= point.x <= bounds.high.x { 0.0 <= point.x + -bounds.low.x <= F64(width) }
  } by {
    lands_between(point.x, bounds.low.x, bounds.high.x, F64(width))
  }

  prove every point: Point {
    if bounds.low.y <= point.y <= bounds.high.y { 0.0 <= point.y + -bounds.low.y <= F64(height) }
  } by {
    lands_between(point.y, bounds.low.y, bounds.high.y, F64(height))
  }
}

proof fn lands_between(x: F64, low: F64, high: F64, length: F64) {
  require low <= x <= high, high - low <= length, length <= 1e19
  claim 0.0 <= x + -low <= length

  prove identical(x + -low, x - low)
  prove 0.0 <= x - low <= length
}

fn bounds_of(shapes: [Shape]) -> Bounds {
  claim if result.has_no_nan() {
    every shape in shapes { shape.is_within(result) }
  }

  var bounds = Bounds.empty()
  for at, shape in shapes {
    invariant if bounds.has_no_nan() {
      every done in 0..at { shapes[done].is_within(bounds) }
    }

    bounds.include(shape.outline)
    for i, hole in shape.holes {
      invariant if bounds.has_no_nan() {
        (every done in 0..at { shapes[done].is_within(bounds) })
          and bounds.holds(shape.outline)
          and every done in 0..i { bounds.holds(shape.holes[done]) }
      }

      bounds.include(hole)
    }
  }

  bounds
}

// A multiple of this can be added to any place on a sheet with no rounding.
const grain = 1.0 / 68_719_476_736.0

// Is like `bounds_of`, but the low corner is rounded down to a multiple of `grain`.
fn aligned_bounds_of(shapes: [Shape]) -> Bounds {
  claim if result.has_no_nan() {
    every shape in shapes { shape.is_within(result) }
  }

  var bounds = bounds_of(shapes)
  (x, y) = ((bounds.low.x / grain).floor() * grain, (bounds.low.y / grain).floor() * grain)
  bounds.include([Point { x, y }])
  bounds
}

fn shift_shape(edit shape: Shape, shift: Point) {
  claim is_shifted(shape, old shape, shift)

  shift_ring(edit shape.outline, shift)
  for edit hole in shape.holes { shift_ring(edit hole, shift) }
}

fn shift_ring(edit ring: [Point], shift: Point) {
  claim is_shifted_ring(ring, old ring, shift)

  for edit point in ring { point = Point { x: point.x + shift.x, y: point.y + shift.y } }
}
