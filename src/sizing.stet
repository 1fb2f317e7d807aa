// How large a piece is at a given base detail, which is the detail of an importance of 1.
// Detail is the number of pixels for each unit of surface area.

import ./job { Piece, Pin, Settings, are_flat_areas_of, is_valid_job }
import ./measures { Measures }

pub fn detail_of(piece: Piece, flat_area: F64, base: F64) -> F64 {
  match piece.sizing {
    :importance(importance) => base * importance
    :locked_scale(scale) | :pinned(Pin { scale, .. }) => locked_detail(piece, flat_area, scale)
  }
}

pub fn locked_detail(piece: Piece, flat_area: F64, scale: F64) -> F64 {
  scale * scale * flat_area / piece.surface_area
}

// Returns the pixels for each unit of length in the piece's outline.
pub fn scale_of(piece: Piece, flat_area: F64, base: F64) -> F64 {
  match piece.sizing {
    :importance(importance) => (base * importance * piece.surface_area / flat_area).sqrt()
    :locked_scale(scale) | :pinned(Pin { scale, .. }) => scale
  }
}

// Returns the diagonal of the piece's bounding box, in pixels.
pub fn length_of(piece: Piece, flat_area: F64, base: F64) -> F64 {
  bounds = piece.bounds()
  bounds.width().hypot(bounds.height()) * scale_of(piece, flat_area, base)
}

// Returns the number of pixels that the piece covers.
pub fn pixel_area_of(piece: Piece, flat_area: F64, base: F64) -> F64 {
  detail_of(piece, flat_area, base) * piece.surface_area
}

// Whether the pieces may be laid out at a base detail. It makes no difference to locked ones.
pub spec fn is_allowed_base(pieces: [Piece], settings: Settings, base: F64) -> Bool {
  not base < 0.0
    and if settings.max_detail is some(max_detail) and base > max_detail {
      every piece in pieces { piece.sizing is :locked_scale(_) | :pinned(_) }
    }
}

// The base details that are worth trying.
pub data DetailRange { low: F64, high: F64 }

pub spec fn is_allowed_range(pieces: [Piece], settings: Settings, range: DetailRange) -> Bool {
  is_allowed_base(pieces, settings, range.low) and is_allowed_base(pieces, settings, range.high)
}

// Above the range, a piece is too long for a sheet however it's turned, or has more detail than is
// wanted. At its low end each that isn't locked takes a single pixel, so shrinking further wouldn't
// make room.
pub fn detail_range(pieces: [Piece], flat_areas: [F64], settings: Settings) -> DetailRange {
  proved require are_flat_areas_of(flat_areas, pieces)
  claim if is_valid_job(pieces, settings) { is_allowed_range(pieces, settings, result) }

  if pieces.all(piece => piece.is_locked()) { return DetailRange { low: 1.0, high: 1.0 } }

  var low = F64.infinity()
  for i, piece in pieces {
    invariant not low < 0.0

    if piece.is_locked() { continue }
    half_a_pixel = 0.5 / length_of(piece, flat_areas[i], 1.0)
    low = min(low, half_a_pixel * half_a_pixel)
  }

  // The longest piece goes from half a pixel to twice the side of what's inside the margin.
  growth = 4.0 * F64(Measures.of(settings).usable.length())
  high = min(low * (growth * growth), settings.max_detail else F64.infinity())
  DetailRange { low: min(low, high), high }
}

// Returns the base detail at which the pieces have as much area as the sheets. More can still fit
// if they overlap themselves.
pub fn first_guess(
  pieces: [Piece],
  flat_areas: [F64],
  settings: Settings,
  range: DetailRange,
) -> F64 {
  proved require are_flat_areas_of(flat_areas, pieces), is_allowed_range(pieces, settings, range)
  claim is_allowed_base(pieces, settings, result)

  var wanted_area = 0.0
  for i, piece in pieces {
    if piece.is_locked() or piece.twin is not none { continue }
    wanted_area += pixel_area_of(piece, flat_areas[i], 1.0)
  }

  side = F64(Measures.of(settings).usable.length())
  room = F64(min(settings.max_sheets, pieces.size)) * side.powi(2)
  min(max(room / wanted_area, range.low), range.high)
}
