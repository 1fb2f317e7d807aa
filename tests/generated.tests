// Packs generated jobs, and checks every rule on each layout.

import /sheet_packer { pack }
import /src/geometry { Mirror, Point, Ring }
import /src/job { Piece, Settings, Sizing, Twin }
import /src/layout { Layout }
import ./coverage { covered_pixels, edges }
import ./forms { Coordinate, Form, Hole, hole_at, shape_of }
import ./generators { Degrees, Design, Level, Padding, Radius, Side, with_and_without_margin }
import ./pieces { block, locked }
import ./rules {
  distance, expect_pixels_apart, expect_rules, packed, placed_rings, plain_mismatch, rounding,
}
import ./shapes { rectangle }

// A star with a corner at each radius. If it has a mirror, it's a twin of the last original.
data Star {
  radii: [Radius; 7],
  has_hole: Bool,
  surface: Radius,
  level: Level,
  is_locked: Bool,
  rotations: [Degrees; 2],
  mirror: Mirror?,
}

fn pieces_of(stars: [Star]) -> List<Piece> {
  var pieces = List<Piece>(), last_original: Int? = none
  for index, star in stars {
    var piece = Piece {
      outline: List.filled_by(7, i => {
        (radius, angle) = (F64(star.radii[i]), (F64(i) * 360.0 / 7.0).to_radians())
        Point { x: 100.0 + radius * angle.cos(), y: radius * angle.sin() }
      }),
      holes: if star.has_hole { [rectangle(99, -1, 2, 2)] } else { [] },
      surface_area: F64(star.surface),
      sizing: if star.is_locked {
        :locked_scale(F64(star.level) / 3.0)
      } else {
        :importance(F64(star.level))
      },
      rotations: star.rotations.map(angle => F64(angle)),
    }

    if star.mirror is some(mirror) and last_original is some(original) {
      piece.twin = Twin { original, mirror }
      piece.sizing = pieces[original].sizing
      piece.rotations.push(pieces[original].rotations[0])
    } else {
      last_original = index
    }

    pieces.push(piece)
  }

  pieces
}

type Stars = List<Star> where it.size <= 12

test "every layout keeps the rules" (
  stars: Stars,
  sheet_size: Side,
  max_sheets: Level,
  padding: Padding,
) {
  set_time_limit(120s)
  settings = with_and_without_margin(Settings { sheet_size, max_sheets, padding })
  _ = packed_if_room(pieces_of(stars), settings)
}

// Packs the pieces and checks every rule, unless they're refused for a fair lack of room.
fn packed_if_room(pieces: [Piece], settings: Settings) -> Layout? {
  layout = pack(pieces, settings) catch e {
    // Any of these pieces fits in a square of 19 pixels, so a grid of those would have had room.
    expect e is :no_room(_)
    room = settings.sheet_size - 2 * settings.margin
    across = (room + settings.padding) / (19 + settings.padding)
    expect pieces.size > settings.max_sheets * across.pow(2)
    return none
  }

  expect_rules(pieces, settings, layout)
  layout
}

type Designs = List<Design> where it.size <= 10

test "pieces with crossings, hollows and holes keep the rules" (
  designs: Designs,
  sheet_size: Side,
  max_sheets: Level,
  padding: Padding,
) {
  set_time_limit(120s)
  pieces = designs.map(design => design.piece())
  _ = packed_if_room(pieces, with_and_without_margin(Settings { sheet_size, max_sheets, padding }))
}

type Strays = List<(Coordinate, Coordinate, Hole)> where it.size <= 4

test "holes that overlap or stick out of the outline keep the rules" (
  strays: Strays,
  other: Design,
  sheet_size: Side,
) {
  set_time_limit(120s)
  holes = strays.map(((left, bottom, hole)) => hole_at(left, bottom, hole))
  piece = Piece { outline: rectangle(3, 3, 9, 9), holes, surface_area: 81.0 }
  _ = packed_if_room([piece, other.piece()], Settings { sheet_size })
}

// From a thousandth to a thousand, and seldom a round number.
type Exponent = Int where -30 <= it <= 30
fn amount(exponent: Exponent) -> F64 { 10.0.pow(F64(exponent) / 10.0) }

type Weighted = List<(Design, Exponent)> where it.size <= 6

test "detail is in proportion to any importance, and reaches the maximum if there's room" (
  weighted: Weighted,
  wanted: Exponent,
  sheet_size: Side,
  padding: Padding,
) {
  set_time_limit(120s)
  pieces = weighted.map(((design, weight)) => {
    Piece { ..design.piece(), sizing: :importance(amount(weight)) }
  })

  // With a sheet for each piece, only one that's larger than a sheet can hold the others back.
  max_detail = amount(wanted) / 100.0
  settings = Settings { sheet_size, max_sheets: pieces.size + 1, padding, max_detail }
  layout = packed(pieces, settings)

  wanted_details = weighted.map(((_, weight)) => max_detail * amount(weight))
  details = layout.placements.map(placement => placement.detail)
  if details != wanted_details {
    // Any of these pieces fits in a square of 19 of its units.
    expect layout.placements.any(placement => placement.scale * 19.0 > F64(sheet_size))
  }
}

// Whether a piece and its twins, at a base detail, are no larger than a sheet at one of their
// angles. `layout` is at any other detail, and only says where their centers are.
fn fits_alone(pieces: [Piece], layout: Layout, original: Int, base: F64, size: Int) -> Bool {
  :importance(importance) = pieces[original].sizing else return true
  var corners = List<Point>(), angles = copy pieces[original].rotations
  for i, piece in pieces {
    if (piece.twin?.original else i) != original { continue }
    angles.retain(angle => piece.rotations.any(own => (own - angle).floor_mod(360.0) == 0.0))
    placement = layout.placements[i]
    (zoom, center) = ((base * importance / placement.detail).sqrt(), placement.transform.target)
    for p in placed_rings(piece, placement).flatten() {
      corners.push(Point { x: (p.x - center.x) * zoom, y: (p.y - center.y) * zoom })
    }
  }

  angles.any(angle => [0.0, 90.0].all(axis => {
    turn = (angle + axis - layout.placements[original].rotation).to_radians()
    along = corners.map(p => p.x * turn.cos() - p.y * turn.sin()).sorted()
    along[along.size - 1] - along[0] <= F64(size)
  }))
}

test "a least detail only changes a job that falls short of it, and a refusal's reason is true" (
  stars: Stars,
  sheet_size: Side,
  max_sheets: Level,
  padding: Padding,
) {
  set_time_limit(120s)
  pieces = pieces_of(stars)
  without = with_and_without_margin(Settings { sheet_size, max_sheets, padding })
  usual = pack(pieces, without) catch e {
    _ = pack(pieces, Settings { ..without, min_detail: 1.0 }) catch again {
      expect again == e
      return
    }

    panic("a least detail got a refused job through")
  }

  // Each importance is 1, 2 or 3, so this is within rounding of the base detail.
  free = pieces.find_where(piece => not piece.is_locked()) else return
  :importance(importance) = pieces[free].sizing else panic("it isn't locked")
  reached = usual.placements[free].detail / importance
  expect pack(pieces, Settings { ..without, min_detail: reached * (1.0 - 1e-15) }) == usual

  for least in [reached * 1.001, reached * 1.3, reached * 4.1] {
    settings = Settings { ..without, min_detail: least }
    originals = List.filled_by(pieces.size, i => pieces[i].twin?.original else i)
    too_large = originals.first_where(i => not fits_alone(pieces, usual, i, least, sheet_size))
    layout = pack(pieces, settings) catch e {
      if too_large is some(first) {
        expect e == :too_large(first)
      } else {
        expect e is :too_crowded(stuck)
          and originals.has(stuck)
          and Set.of(originals).size > max_sheets
      }

      continue
    }

    expect_rules(pieces, settings, layout)
    expect layout.placements[free].detail == least * importance
  }
}

test "a piece that's alone grows until it spans the sheet" (design: Design, sheet_size: Side) {
  piece = Piece { ..design.piece(), sizing: :importance(F64(design.level)) }
  corners = placed_rings(piece, pack([piece], Settings { sheet_size }).placements[0])[0]
  span = F64(sheet_size) * 0.997
  expect corners.any(a => corners.any(b => a.x - b.x > span or a.y - b.y > span))
}

type Straps = Int where 1 <= it <= 40
type Length = Int where 32 <= it <= 96
type Tile = Int where 3 <= it <= 12

// The straps lie side by side along one edge, and a grid of tiles has the rest of the sheet. One
// tile in each row is left out, since the end of a strap can push the others out of line.
test "straps and tiles that were cut from a sheet go back on it at their full size" (
  straps: Straps,
  length: Length,
  is_upright: Bool,
  tile: Tile,
  is_locked: Bool,
) {
  set_time_limit(120s)
  (width, height) = if is_upright { (1, length) } else { (length, 1) }
  outlines = List.filled((96 - straps) / tile * (96 / tile - 1), rectangle(0, 0, tile, tile))
    + List.filled(straps, rectangle(0, 0, width, height))

  pieces = outlines.map(outline => Piece {
    outline,
    surface_area: outline[2].x * outline[2].y,
    sizing: if is_locked { :locked_scale(1.0) } else { :importance(1.0) },
  })

  layout = pack(pieces, Settings { sheet_size: 96, max_detail: 1.0 })
  expect layout.placements.all(placement => placement.scale == 1.0)
}

// A job seldom puts anything in a given gap. Here every pixel that's thought to be free gets a
// speck.
fn expect_specks_keep_clear(stack: [Piece], padding: Int) -> Layout {
  speck = locked(block(1, 1), 0.01)
  pieces = stack + List.filled((19 + padding).ceil_div(padding + 1).pow(2), speck)
  settings = Settings { sheet_size: 19, max_sheets: 3, padding }
  layout = pack(pieces, settings)
  expect_pixels_apart(pieces, settings, layout)
  layout
}

test "specks keep off a piece, wherever they're let in" (design: Design) {
  set_time_limit(120s)
  piece = locked(design.piece(), F64(design.level + 2) / 5.0)
  _ = expect_specks_keep_clear([piece], each(0, 1))
}

test "specks fill every hole and hollow" (design: Design) {
  set_time_limit(120s)
  piece = locked(design.piece())
  placements = expect_specks_keep_clear([piece], 0).placements

  // What's left of a hole that crosses itself, or that's in a backward lobe, needn't be used.
  if design.form is :figure_of_eight(_, _) { return }
  if design.form is :sieve(holes) and holes.has(:crossed) { return }

  touched = covered_pixels(placed_rings(piece, placements[0]), -rounding)
  expect placements[1..].count(speck => speck.sheet == 0) >= 19 * 19 - touched.size
}

type Shift = Int where -1000 <= it <= 1000

// How a twin was flattened: flipped, at another size, somewhere else, and perhaps the other way
// round.
data Likeness { mirror: Mirror, zoom: Radius, shift: (Shift, Shift), runs_backward: Bool }

fn Likeness.of_ring(self, ring: Ring) -> Ring {
  zoom = F64(@zoom) / 4.0
  x_zoom = if @mirror is :left_right | :both { -zoom } else { zoom }
  y_zoom = if @mirror is :top_bottom | :both { -zoom } else { zoom }
  moved = ring.map(p => Point { x: p.x * x_zoom + F64(@shift.0), y: p.y * y_zoom + F64(@shift.1) })
  if @runs_backward { moved.reversed() } else { moved }
}

fn Likeness.of_piece(self, piece: Piece, original: Int) -> Piece {
  Piece {
    outline: @of_ring(piece.outline),
    holes: piece.holes.map(hole => @of_ring(hole)),
    surface_area: piece.surface_area,
    sizing: match piece.sizing {
      :locked_scale(scale) => :locked_scale(scale * 4.0 / F64(@zoom))
      :importance(importance) => :importance(importance)
      :pinned(_) => panic("a design has no pin")
    },
    rotations: [7.5] + piece.rotations.map(angle => angle - 360.0),
    twin: Twin { original, mirror: @mirror },
  }
}

type Pairs = List<(Design, Likeness, Likeness?)> where it.size <= 5

test "true twins meet at every corner of their outlines and holes" (
  pairs: Pairs,
  sheet_size: Side,
  max_sheets: Level,
  padding: Padding,
) {
  set_time_limit(120s)

  // One twin comes before its original, and any other comes after it.
  var pieces = List<Piece>(), twins = List<(Int, Int, Likeness)>()
  for (design, first, second) in pairs {
    (piece, original) = (design.piece(), pieces.size + 1)
    pieces.extend([first.of_piece(piece, original), piece])
    twins.push((original - 1, original, first))
    likeness = second else continue
    pieces.push(likeness.of_piece(piece, original))
    twins.push((original + 1, original, likeness))
  }

  layout = packed_if_room(pieces, Settings { sheet_size, max_sheets, padding }) else return
  for (twin, original, likeness) in twins {
    expect layout.placements[twin].mismatch <= rounding
    twin_rings = placed_rings(pieces[twin], layout.placements[twin])
    for i, ring in placed_rings(pieces[original], layout.placements[original]) {
      met = if likeness.runs_backward { twin_rings[i].reversed() } else { twin_rings[i] }
      expect every at, corner in ring { distance(corner, met[at]) <= rounding }
    }
  }
}

test "specks keep off both twins, however little those match" (
  first: Design,
  second: Design,
  mirror: Mirror,
) {
  set_time_limit(120s)
  original = locked(first.piece(), F64(first.level) / 3.0)
  twin = Piece {
    ..second.piece(),
    sizing: :locked_scale(each(F64(second.level) / 3.0, 1e-30)),
    rotations: original.rotations,
    twin: Twin { original: 0, mirror },
  }

  _ = expect_specks_keep_clear([original, twin], each(0, 1))
}

test "twins report how far off they are, however little they match" (
  first: Design,
  second: Design,
  mirror: Mirror,
) {
  set_time_limit(120s)
  original = locked(first.piece(), each(30.0, 1e-30))
  twin = Piece {
    ..second.piece(),
    sizing: :locked_scale(each(F64(second.level) * 10.0, 1e-30)),
    rotations: original.rotations,
    twin: Twin { original: 1, mirror },
  }

  placements = pack([twin, original], Settings { sheet_size: 1024 }).placements
  plain = plain_mismatch(placed_rings(twin, placements[0]), placed_rings(original, placements[1]))
  expect placements[0].mismatch.is_near(plain, rounding) and placements[1].mismatch == 0.0
}

// Where a piece happened to be flattened, which rounds its corners.
data Pose { degrees: Degrees, zoom: Exponent, shift: (Shift, Shift)? }

fn Pose.of_ring(self, ring: Ring) -> Ring {
  (zoom, angle) = (amount(@zoom), F64(@degrees).to_radians())
  (x, y) = @shift else (0, 0)
  ring.map(p => Point {
    x: (p.x * angle.cos() - p.y * angle.sin()) * zoom + F64(x),
    y: (p.x * angle.sin() + p.y * angle.cos()) * zoom + F64(y),
  })
}

// Returns the same ring, with another corner part of the way along each edge.
fn subdivided(ring: Ring) -> Ring {
  edges([ring]).flat_map(((a, b)) => {
    [a, Point { x: a.x + (b.x - a.x) / 4.0, y: a.y + (b.y - a.y) / 4.0 }]
  })
}

test "a piece with nothing inside it is refused, wherever it lies" (form: Form, pose: Pose) {
  path = shape_of(form).outline
  on_a_line = path.map(p => Point { x: p.x, y: p.x })
  there_and_back = path + [path[0]] + subdivided(path).reversed()
  rings: List<Ring> = each([on_a_line], [there_and_back], [path, subdivided(path)])
  posed = rings.map(ring => pose.of_ring(ring))
  piece = Piece { outline: posed[0], holes: posed[1..], surface_area: 1.0 }
  expect pack([piece], Settings { sheet_size: 8 }) fails :flat_outline(0)
}

test "a sliver is still packed, wherever it lies" (pose: Pose) {
  sliver = [Point { x: 0.0, y: 0.0 }, Point { x: 13.0, y: 0.0 }, Point { x: 5.0, y: 1e-7 }]
  piece = Piece { outline: pose.of_ring(sliver), surface_area: 1.0 }
  expect pack([piece], Settings { sheet_size: 8 }).sheets_used == 1
}

fn extreme() -> F64 { each(1e-30, 1e30) }

test "numbers at their limits still give a layout" {
  (width, height) = each((1e30, 1e30), (2e-15, 1e-15), (1e30, 2.1e15))
  odd = Piece {
    outline: rectangle(0, 0, 1, 1)
      .map(corner => Point { x: corner.x * width, y: corner.y * height }),
    surface_area: extreme(),
    sizing: :importance(extreme()),
  }

  plain = Piece {
    outline: rectangle(0, 0, 1, 1),
    surface_area: extreme(),
    sizing: :importance(extreme()),
  }

  settings = Settings {
    sheet_size: 32,
    padding: 1,
    max_detail: each(none, some(1e-30), some(1e30)),
  }

  _ = packed([odd, plain], settings)
}
