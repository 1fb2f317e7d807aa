// What the caller gets back.

import ./geometry { Mirror, Transform }

// Where a piece went, and how large it is.
pub data Placement {
  // The sheets are numbered from 0.
  sheet: Int,
  // One of the piece's permitted angles, in degrees. It's flipped before it's turned.
  rotation: F64,
  // The pixels for each unit of length in its outline.
  scale: F64,
  // The pixels for each unit of its surface area.
  detail: F64,
  // Takes a point of the flattened piece to its place on the sheet, in pixels.
  transform: Transform,
  // For a twin, the farthest that a corner of it or of its original lies from the other one's
  // border, in pixels. It's 0 for any other piece.
  mismatch: F64,
  // The flip that's part of the transform. Only a twin or a pinned piece can have one.
  flip: Mirror,
}

pub data Layout {
  // One for each piece, in the order that they were given.
  placements: List<Placement>,
  sheets_used: Int,
  // The detail that an importance of 1 was given, or none if no piece has an importance.
  detail: F64?,
}
