// Lays the pieces out at one base detail.

import ./atlas { Atlas }
import ./geometry { Bounds, Point, Shape, Transform }
import ./job { Piece, Settings }
import ./mask { Mask }
import ./sizing { detail_of, pixel_area_of, scale_of }

// Where a piece went, and how large it is.
pub data Placement {
  // The sheets are numbered from 0.
  sheet: Int,
  // One of the piece's permitted angles, in degrees.
  rotation: F64,
  // The pixels for each unit of length in its outline.
  scale: F64,
  // The pixels for each unit of its surface area.
  detail: F64,
  // Takes a point of the flattened piece to its place on the sheet, in pixels.
  transform: Transform,
}

pub data Layout {
  // One for each piece, in the order that they were given.
  placements: List<Placement>,
  sheets_used: Int,
}

pub type Attempt = done(Layout) | stuck_at(Size)

// The pixels that a piece takes when it's turned one way, and where its center is among them.
data Footprint { mask: Mask, center: Point }

pub fn lay_out(pieces: [Piece], settings: Settings, base: F64) -> Attempt {
  var atlas = Atlas.new(settings.sheet_size, settings.max_sheets, settings.padding)
  var placements = List<Placement?>.filled(pieces.size, none), sheets_used = 0

  // Locked pieces go first, since they can't give way. Then the largest do, so that the small ones
  // can fill the gaps between them.
  order = List
    .filled_by(pieces.size, i => i)
    .sorted_by(i => (not pieces[i].is_locked(), -pixel_area_of(pieces[i], base)))
  for index in order {
    piece = pieces[index]
    var masks = List<Mask>(), turns = List<(F64, Point)>()
    for rotation in if piece.rotations.is_empty() { [0.0] } else { piece.rotations } {
      Footprint { mask, center } =
        footprint(piece, base, rotation, settings.sheet_size) else continue
      masks.push(mask)
      turns.push((rotation, center))
    }

    spot = atlas.add(masks) else return :stuck_at(index)
    (rotation, center) = turns[spot.choice]
    target = Point { x: F64(spot.offset.x) + center.x, y: F64(spot.offset.y) + center.y }
    placements[index] = Placement {
      sheet: spot.sheet,
      rotation,
      scale: scale_of(piece, base),
      detail: detail_of(piece, base),
      transform: Transform { ..centered(piece, base, rotation), target },
    }

    sheets_used = max(sheets_used, spot.sheet + 1)
  }

  :done(Layout {
    placements: placements.map(each => each else panic("all are placed")),
    sheets_used,
  })
}

fn centered(piece: Piece, base: F64, rotation: F64) -> Transform {
  Transform.about(piece.bounds().center(), scale_of(piece, base), rotation)
}

// Returns none if the piece is larger than a sheet.
fn footprint(piece: Piece, base: F64, rotation: F64, sheet_size: Int) -> Footprint? {
  transform = centered(piece, base, rotation)
  var shape = Shape { outline: piece.outline, holes: piece.holes }, bounds = Bounds.empty()
  shape.move_points(point => transform.apply(point))
  bounds.include(shape.outline)
  for hole in shape.holes { bounds.include(hole) }

  // A piece that's too thin for a float to tell its sides apart still takes a pixel.
  width = max(try bounds.width().ceil().to_int(0, sheet_size), 1)
  height = max(try bounds.height().ceil().to_int(0, sheet_size), 1)
  center = Point { x: -bounds.low.x, y: -bounds.low.y }
  shape.move_points(point => Point { x: point.x + center.x, y: point.y + center.y })
  Footprint { mask: Mask.of([shape], width, height), center }
}
