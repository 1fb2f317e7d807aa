// Outlines that several tests use.

import /src/geometry { Point, Ring }

pub fn ring(corners: [(Int, Int)]) -> Ring {
  corners.map(((x, y)) => Point { x: F64(x), y: F64(y) })
}

pub fn rectangle(left: Int, bottom: Int, width: Int, height: Int) -> Ring {
  (right, top) = (left + width, bottom + height)
  ring([(left, bottom), (right, bottom), (right, top), (left, top)])
}
