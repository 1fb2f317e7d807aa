// Packs generated jobs, and checks every rule on each layout.

import /sheet_packer { pack }
import /src/geometry { Mirror, Point }
import /src/job { Piece, Settings, Sizing, Twin }
import ./rules { expect_rules }
import ./shapes { rectangle }

type Radius = Int where 2 <= it <= 9
type Level = Int where 1 <= it <= 3
type Degrees = Int where -360 <= it <= 360

// A star with a corner at each radius. If it has a mirror, it's a twin of the last original.
data Star {
  radii: [Radius; 7],
  has_hole: Bool,
  surface: Radius,
  level: Level,
  is_locked: Bool,
  rotations: [Degrees; 2],
  mirror: Mirror?,
}

fn pieces_of(stars: [Star]) -> List<Piece> {
  var pieces = List<Piece>(), last_original: Int? = none
  for index, star in stars {
    var piece = Piece {
      outline: List.filled_by(7, i => {
        (radius, angle) = (F64(star.radii[i]), (F64(i) * 360.0 / 7.0).to_radians())
        Point { x: 100.0 + radius * angle.cos(), y: radius * angle.sin() }
      }),
      holes: if star.has_hole { [rectangle(99, -1, 2, 2)] } else { [] },
      surface_area: F64(star.surface),
      sizing: if star.is_locked {
        :locked_scale(F64(star.level) / 3.0)
      } else {
        :importance(F64(star.level))
      },
      rotations: star.rotations.map(angle => F64(angle)),
    }

    if star.mirror is some(mirror) and last_original is some(original) {
      piece.twin = Twin { original, mirror }
      piece.sizing = pieces[original].sizing
      piece.rotations.push(pieces[original].rotations[0])
    } else {
      last_original = index
    }

    pieces.push(piece)
  }

  pieces
}

type Side = Int where 8 <= it <= 90
type Padding = Int where 0 <= it <= 5
type Stars = List<Star> where it.size <= 12

test "every layout keeps the rules" (
  stars: Stars,
  sheet_size: Side,
  max_sheets: Level,
  padding: Padding,
) {
  set_time_limit(120s)
  pieces = pieces_of(stars)
  settings = Settings { sheet_size, max_sheets, padding }
  layout = pack(pieces, settings) catch e {
    // Any of these pieces fits in a square of 19 pixels, so a grid of those would have had room.
    expect e is :no_room(_)
    expect pieces.size > max_sheets * ((sheet_size + padding) / (19 + padding)).pow(2)
    return
  }

  expect_rules(pieces, settings, layout)
}

fn extreme() -> F64 { each(1e-30, 1e30) }

test "numbers at their limits still give a layout" {
  (width, height) = each((1e30, 1e30), (2e-15, 1e-15), (1e30, 2e-60))
  odd = Piece {
    outline: rectangle(0, 0, 1, 1)
      .map(corner => Point { x: corner.x * width, y: corner.y * height }),
    surface_area: extreme(),
    sizing: :importance(extreme()),
  }

  plain = Piece {
    outline: rectangle(0, 0, 1, 1),
    surface_area: extreme(),
    sizing: :importance(extreme()),
  }

  settings = Settings {
    sheet_size: 32,
    padding: 1,
    max_detail: each(none, some(1e-30), some(1e30)),
  }

  expect_rules([odd, plain], settings, pack([odd, plain], settings))
}
