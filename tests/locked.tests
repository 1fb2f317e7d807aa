// Adds pieces that can shrink to locked ones that fit, which must never get those blamed.

import /sheet_packer { pack }
import /src/job { Piece, Settings }
import ./rules { expect_pixels_apart }
import ./shapes { rectangle }

fn block(width: Int, height: Int) -> Piece {
  Piece { outline: rectangle(0, 0, width, height), surface_area: F64(width * height) }
}

fn locked(width: Int, height: Int) -> Piece {
  Piece { ..block(width, height), sizing: :locked_scale(1.0) }
}

const quarter_turns: List<F64> = [0.0, 90.0, 180.0, 270.0]
const sheet = Settings { sheet_size: 256 }

// The rectangles don't fit with the longest first, and leave 8,192 pixels.
fn rectangles_and_squares(count: Size, rotations: [F64] = quarter_turns) -> List<Piece> {
  [locked(192, 64), locked(160, 192), locked(64, 224)]
    + List.filled(count, Piece { ..block(1, 1), rotations })
}

test "one more tiny square doesn't get the locked pieces refused" {
  set_time_limit(120s)
  pieces = rectangles_and_squares(each(749, 750))
  layout = pack(pieces, sheet)
  expect layout.detail is some(detail) and detail > 8.0
  expect_pixels_apart(pieces, sheet, layout)
}

test "squares may take every pixel that the locked pieces leave" {
  set_time_limit(120s)
  pieces = rectangles_and_squares(each(3000, 8192), each(quarter_turns, []))
  expect_pixels_apart(pieces, sheet, pack(pieces, sheet))
}

test "a square is blamed when there's no pixel left for it" {
  set_time_limit(120s)
  expect pack(rectangles_and_squares(8193), sheet) fails :no_room(8195)
}

test "a square is blamed when there's no room for it at the least detail" {
  set_time_limit(120s)
  pieces = rectangles_and_squares(each(40, 750))
  expect pack(pieces, Settings { ..sheet, min_detail: 256.0 }) fails :too_crowded(3..=752)
}
