// Adds pieces that can shrink to locked ones that fit, which must never get those blamed.

import /sheet_packer { pack, piece_at_fault }
import /src/job { Piece, Settings }
import ./pieces { block, locked, pin_at, pinned }
import ./rules { expect_pixels_apart }

const quarter_turns: List<F64> = [0.0, 90.0, 180.0, 270.0]
const sheet = Settings { sheet_size: 256 }

// The rectangles don't fit with the longest first, and leave 8,192 pixels.
fn rectangles_and_squares(count: Size, rotations: [F64] = quarter_turns) -> List<Piece> {
  [locked(block(192, 64)), locked(block(160, 192)), locked(block(64, 224))]
    + List.filled(count, Piece { ..block(1, 1), rotations })
}

test "one more tiny square doesn't get the locked pieces refused" {
  set_time_limit(120s)
  pieces = rectangles_and_squares(each(749, 750))
  layout = pack(pieces, sheet)
  expect layout.detail is some(detail) and detail > 8.0
  expect_pixels_apart(pieces, sheet, layout)
}

test "squares may take every pixel that the locked pieces leave" {
  set_time_limit(120s)
  pieces = rectangles_and_squares(each(3000, 8192), each(quarter_turns, []))
  expect_pixels_apart(pieces, sheet, pack(pieces, sheet))
}

test "a square is blamed when there's no pixel left for it" {
  set_time_limit(120s)
  expect pack(rectangles_and_squares(8193), sheet) fails :no_room(8195)
}

test "a square is blamed when there's no room for it at the least detail" {
  set_time_limit(120s)
  pieces = rectangles_and_squares(each(40, 750))
  expect pack(pieces, Settings { ..sheet, min_detail: 256.0 }) fails :too_crowded(3..=752)
}

test "locked pieces aren't blamed when only the usual search around a pin fits them" {
  pieces = [pinned(locked(block(19, 4)), pin_at(15.0, 2.0))]
    + [(13, 24), (19, 20), (27, 33), (26, 34), (38, 16)].map(((w, h)) => locked(block(w, h)))
    + [block(1, 1)]
  expect pack(pieces, Settings { sheet_size: 64, min_detail: 3600.0 }) fails :too_crowded(6)
}

// In these two jobs, the locked pieces fit in several orders, and each crowds out another piece.
test "the piece that's crowded out with the largest first is blamed, over that with the longest" {
  fixed = [block(15, 14), block(10, 15), block(15, 21), block(20, 10), block(13, 2)]
  pieces = [block(16, 2)] + fixed.map(piece => locked(piece)) + [block(4, 9), block(2, 9)]
  expect pack(pieces, Settings { sheet_size: 32, min_detail: 1.0 }) fails :too_crowded(6)
}

test "around a pin, the piece that's crowded out with the longest first is blamed" {
  fixed = [block(16, 5), block(13, 13), block(18, 9), block(9, 12), block(4, 12)]
  pieces = [pinned(block(3, 1), pin_at(9.0, 3.0)), block(7, 9), block(8, 6)]
    + fixed.map(piece => locked(piece))
  expect pack(pieces, Settings { sheet_size: 28, min_detail: 1.0 }) fails :too_crowded(2)
}

type Length = Int where 1 <= it <= 14
type Place = Int where 0 <= it <= 19
type Count = Int where 1 <= it <= 40

// Keeps each tile that still gets a layout, which makes for a tight fit. The first may be pinned.
fn jigsaw(
  tiles: [(Length, Length, Bool)],
  pin_place: (Place, Place)?,
  settings: Settings,
) -> List<Piece> {
  var pieces = List<Piece>()
  for i, (width, height, may_turn) in tiles {
    var piece = Piece {
      ..locked(block(width, height)),
      rotations: if may_turn { [0.0, 90.0] } else { [] },
    }

    if i == 0 and pin_place is some((x, y)) { piece = pinned(piece, pin_at(F64(x), F64(y))) }
    _ = pack(pieces + [piece], settings) catch _ { continue }
    pieces.push(piece)
  }

  pieces
}

test "locked pieces that fit by themselves are never blamed for pieces that can shrink" (
  tiles: [(Length, Length, Bool); 8],
  pin_place: (Place, Place)?,
  count: Count,
  is_padded: Bool,
  has_many_angles: Bool,
  least: Count?,
) {
  set_time_limit(120s)
  settings = Settings { sheet_size: 20, padding: Int(is_padded) }
  fixed = jigsaw(tiles, pin_place, settings)

  // A piece with thousands of angles is as much work as thousands of pieces.
  var added = List.filled(count, block(1, 1))
  if has_many_angles { added[0].rotations = List.filled(3000, 0.0) }
  pieces = added[..count / 2] + fixed + added[count / 2..]

  detail = least.map(each => F64(each))
  _ = pack(pieces, Settings {
    ..settings,
    min_detail: detail,
    max_detail: detail else 1.0,
  }) catch e {
    expect piece_at_fault(e) is some(blamed) and not pieces[blamed].is_locked()

    // Without padding, any pixel that's left will do for a piece.
    spare = 400.0 - fixed.sum(piece => piece.surface_area)
    expect if e is :no_room(_) { is_padded or F64(count) > spare } else { least is not none }
    return
  }
}
