// Packs jobs that have pins, and checks where each piece went or why the job was refused.

import /sheet_packer { describe, pack, pin_of, to_sheet }
import /src/geometry { Mirror, Point }
import /src/job { Piece, Pin, Settings, Sizing, Twin }
import /src/layout { Layout }
import ./pieces { block, locked, pin_at, pinned, twin_of }
import ./rules { packed, placed_rings }
import ./shapes { rectangle, ring }

fn point(x: F64, y: F64) -> Point { Point { x, y } }

fn square_at(x: F64, y: F64) -> Piece { pinned(block(10, 10), pin_at(x, y)) }

const small = Settings { sheet_size: 100, padding: 4 }
const large = Settings { sheet_size: 1024 }

fn three_squares(third: Pin) -> List<Piece> {
  [square_at(0.0, 0.0), square_at(50.0, 0.0), pinned(block(10, 10), third)]
}

test "a pin with a number outside its limits is refused" {
  far = each(F64.nan(), F64.infinity(), -1e31)
  bad = each(
    pin_at(14.0, 0.0, sheet: -1),
    pin_at(far, 0.0),
    pin_at(14.0, far),
    Pin { ..pin_at(14.0, 0.0), pivot: point(0.0, far) },
    pin_at(14.0, 0.0, scale: each(0.0, 1e-31, 1e31, far)),
    pin_at(14.0, 0.0, rotation: each(F64.nan(), F64.infinity())),
  )

  expect pack(three_squares(bad), small) fails :bad_pin(2)
}

test "a pin's angle has to be one that the piece and its twins permit" {
  upright = pinned(block(10, 10), pin_at(50.0, 50.0, rotation: 90.0))
  expect pack([upright], small) fails :forbidden_angle(0)

  turning = Piece { ..upright, rotations: [0.0, -270.0] }
  expect packed([turning], small).placements[0].rotation == 90.0
  expect pack([twin_of(1, locked(block(10, 10))), turning], small) fails :forbidden_angle(1)
  expect pack([twin_of(1, upright), turning], small) fails :forbidden_angle(0)
}

fn left_triangle() -> Piece {
  Piece { outline: ring([(0, 0), (4, 0), (0, 3)]), surface_area: 6.0 }
}

fn right_triangle() -> Piece {
  Piece {
    outline: ring([(0, 0), (-4, 0), (0, 3)]),
    surface_area: 6.0,
    twin: Twin { original: 0, mirror: :left_right },
  }
}

test "a twin's pin has to agree with its original's" {
  pin = pin_at(100.0, 100.0, scale: 100.0)
  (original, twin) = (pinned(left_triangle(), pin), right_triangle())
  expect pack([locked(left_triangle(), 100.0), pinned(twin, pin)], large) fails :parted_twins(1)
  expect pack([original, twin], large) fails :sized_unlike_original(1)
  expect pack([left_triangle(), pinned(twin, pin)], large) fails :sized_unlike_original(1)

  parted = each(
    Pin { ..pin, target: point(101.0, 100.0) },
    Pin { ..pin, target: point(100.000_000_8, 100.000_000_8) },
    Pin { ..pin, sheet: 1 },
    Pin { ..pin, rotation: 180.0, target: point(500.0, 400.0) },
  )

  turning = Piece { ..twin, rotations: [0.0, 180.0] }
  expect pack([original, pinned(turning, parted)], large) fails :parted_twins(1)
}

test "a twin lies on its pinned original, whether it's locked or pinned" {
  pin = pin_at(100.0, 100.0, scale: 100.0)
  twin = each(locked(right_triangle(), 100.0), pinned(right_triangle(), pin))
  placement = pack([pinned(left_triangle(), pin), twin], large).placements[1]
  expect to_sheet(placement, point(-4.0, 0.0)) == point(500.0, 100.0) and placement.mismatch == 0.0
}

test "a locked twin follows the center of a pinned original that was extended" {
  pieces = [pinned(block(14, 10), pin_at(20.0, 20.0)), twin_of(0, locked(block(10, 10)))]
  placement = packed(pieces, Settings { sheet_size: 100 }).placements[1]
  expect placed_rings(pieces[1], placement) == [rectangle(22, 20, 10, 10)]
  expect placement.mismatch == 2.0
}

test "a pinned twin keeps its own numbers, if they're near enough to its original's" {
  twin = twin_of(0, pinned(block(10, 10), pin_at(5.000_000_9, 5.0, rotation: 360.0)))
  expect packed([square_at(5.0, 5.0), twin], small).placements[1].mismatch.is_near(9e-7, 1e-9)
}

test "the other pieces are sized to what's left" {
  pieces = [pinned(block(1, 1), pin_at(0.0, 0.0, scale: 600.0)), block(1, 1)]
  settings = Settings { ..large, padding: 8 }
  expect 414.0 <= pack(pieces, settings).placements[1].scale <= 416.0
  expect pack(pieces, Settings { ..settings, min_detail: 173_056.0 }).placements[1].scale == 416.0
  expect pack(pieces, Settings { ..settings, min_detail: 173_057.0 }) fails :too_crowded(1)
}

test "what was painted stays put when an outline is extended" {
  pin = Pin { ..pin_at(500.0, 500.0, scale: 10.0, rotation: 90.0), pivot: point(5.0, 5.0) }
  piece = Piece { ..pinned(block(each(10, 14), 10), pin), rotations: [0.0, 90.0] }
  placement = packed([piece], large).placements[0]
  expect to_sheet(placement, point(0.0, 0.0)) == point(550.0, 450.0)
  expect to_sheet(placement, point(14.0, 10.0)) == point(450.0, 590.0)
  expect pack([Piece { ..piece, rotations: [] }], large) fails :forbidden_angle(0)
}

test "a pin may be just the padding from another, or just at the sheet's edge" {
  _ = packed(three_squares(pin_at(each(14.0, 90.0) + each(0.0, -1e-10, 1e-10), 0.0)), small)
}

test "the padding is whole rows or columns, even across a diagonal" {
  pieces = [square_at(0.0, 0.0), square_at(14.0, 13.0)]
  placements = packed(pieces, small).placements
  expect placed_rings(pieces[0], placements[0]) == [rectangle(0, 0, 10, 10)]
  expect placed_rings(pieces[1], placements[1]) == [rectangle(14, 13, 10, 10)]
  expect pack([square_at(0.0, 0.0), square_at(13.0, 13.0)], small) fails :clash(1, 0)
}

test "a pin that's off the sheet is refused" {
  off = each(
    pin_at(90.001, 0.0),
    pin_at(14.0, -2e-9),
    pin_at(14.0, 0.0, sheet: 1),
    pin_at(1e30, 0.0),
  )
  expect pack(three_squares(off), small) fails :off_sheet(2)
  expect pack([twin_of(1, locked(block(12, 1))), square_at(0.0, 0.0)], small) fails :off_sheet(1)
}

test "a clash names the earliest piece that's in the way" {
  expect pack(three_squares(pin_at(each(13.5, 14.0 - 2e-9), 0.0)), small) fails :clash(2, 0)
  expect pack(three_squares(pin_at(45.0, 0.0)), small) fails :clash(2, 1)
  expect pack(three_squares(pin_at(0.0, 0.0, scale: 10.0)), small) fails :clash(2, 0)
  expect describe(:clash(2, 0)).contains("piece 0")

  wide = twin_of(2, locked(block(70, 1)))
  expect pack([wide, square_at(0.0, 0.0), square_at(40.0, 0.0)], small) fails :clash(2, 1)
}

test "a twin that's off the sheet or clashes counts at its original's place" {
  wide = twin_of(2, locked(block(70, 1)))
  expect pack([wide, square_at(95.0, 50.0), square_at(0.0, 0.0)], small) fails :off_sheet(1)

  pieces = [twin_of(3, locked(block(70, 1)))] + [0.0, 5.0, 40.0].map(x => square_at(x, 0.0))
  expect pack(pieces, small) fails :clash(2, 1)
}

test "a placement with a scale below the limit is a bad pin" {
  speck = Piece { ..block(1, 1), surface_area: 1e-30, sizing: :importance(1e-30) }
  placement = pack([speck, Piece { ..block(1, 1), sizing: :importance(1e30) }], small).placements[0]
  expect placement.scale < 1e-30
  expect pack([pinned(speck, pin_of(placement))], small) fails :bad_pin(0)
}

test "an earlier reason comes before an earlier piece" {
  var pieces = List.filled(2, square_at(0.0, 0.0)) + [square_at(95.0, 0.0)]
  expect pack(pieces, small) fails :off_sheet(2)
  pieces.push(twin_of(0, square_at(1.0, 0.0)))
  expect pack(pieces, small) fails :parted_twins(3)
  pieces.push(pinned(block(1, 1), pin_at(0.0, 0.0, rotation: 1.0)))
  expect pack(pieces, small) fails :forbidden_angle(4)
  pieces.push(square_at(F64.nan(), 0.0))
  expect pack(pieces, small) fails :bad_pin(5)
  pieces.push(twin_of(0, Piece { ..locked(block(1, 1)), rotations: [1.0] }))
  expect pack(pieces, small) fails :no_shared_rotation(6)
}

fn frame(sheet: Int) -> Piece {
  Piece {
    ..pinned(block(100, 100), pin_at(0.0, 0.0, sheet: sheet)),
    holes: [rectangle(40, 40, 20, 20)],
    surface_area: 9600.0,
  }
}

test "a piece goes in a pinned one's hole, or else is the one that's blamed" {
  settings = Settings { sheet_size: 100, padding: 2 }
  placement = packed([frame(0), locked(block(16, 16))], settings).placements[1]
  expect to_sheet(placement, point(0.0, 0.0)) == point(42.0, 42.0)
  expect pack([frame(0), locked(block(17, 17))], settings) fails :no_room(1)
}

test "the sheets used run up to the last that has a piece" {
  max_sheets = each(3, Int.max_value())
  settings = Settings { sheet_size: 100, max_sheets, padding: 2 }
  layout = pack([frame(max_sheets - 1), locked(block(17, 17))], settings)
  expect layout.placements[1].sheet == 0 and layout.sheets_used == max_sheets
}

test "the detail of the first pass makes a new piece match the painted ones" {
  square = Piece { ..block(1, 1), sizing: :importance(4.0) }
  first = pack(List.filled(4, square), large)
  painted = first.placements.map(placement => pinned(square, pin_of(placement)))
  expect pack(painted, large) == Layout { ..first, detail: none }

  outline = square.outline.map(p => point(p.x / 2.0, p.y / 2.0))
  pieces = painted[..3] + [Piece { ..square, outline, surface_area: 0.25 }]
  second = pack(pieces, Settings { ..large, max_detail: first.detail, min_detail: first.detail })
  expect second.placements[3].scale == 512.0 and second.detail == 65_536.0
}

// The long piece just fits the lower hole. A quick search would skip that, and put it in the upper
// one, which the squares need.
test "pieces find the gaps that just fit them, before a job is refused" {
  holes = [rectangle(1, 3, 60, 32), rectangle(1, 38, 60, 60)]
  slotted = Piece { ..pinned(block(100, 100), pin_at(0.0, 0.0)), holes }
  sizing = each(Sizing.locked_scale(1.0), Sizing.importance(1.0))
  rest = [block(60, 32)] + List.filled(4, block(30, 30))
  settings = Settings { sheet_size: 100, max_detail: 1.0, min_detail: 1.0 }
  expect pack([slotted] + rest.map(piece => Piece { ..piece, sizing }), settings).sheets_used == 1
}

fn speck_at(x: F64, y: F64) -> Piece { pinned(block(1, 1), pin_at(x, y, scale: 1e-30)) }

test "a pinned speck takes a pixel, though it's on the lines between them" {
  settings = Settings { sheet_size: 2 }
  pieces = [speck_at(1.0, 1.0)] + List.filled(3, locked(block(1, 1)))
  expect pack(pieces, settings).sheets_used == 1
  expect pack(pieces + [locked(block(1, 1))], settings) fails :no_room(4)

  pair = [speck_at(5.0, 5.0), square_at(0.0, 0.0)]
  expect pack(each(pair, pair.reversed()), Settings { sheet_size: 100 }) fails :clash(1, 0)
}

const framed = Settings { ..small, margin: 10 }

test "a pin may lie right against the margin, and is measured from the whole sheet's corner" {
  hair = each(0.0, -1e-10, 1e-10)
  pieces = [square_at(10.0 + hair, 10.0 + hair), square_at(80.0 + hair, 80.0 + hair)]
  placement = packed(pieces + [locked(block(10, 10))], framed).placements[2]
  expect to_sheet(placement, point(0.0, 0.0)) == point(24.0, 10.0)
}

test "a pinned piece or its twin that's in the margin is refused, and not moved" {
  within = each(0.0, 10.0 - 2e-9, 80.0 + 2e-9)
  piece = each(square_at(within, 50.0), square_at(50.0, within))
  expect pack([square_at(30.0, 30.0), piece], framed) fails :off_sheet(1)
  expect pack([twin_of(1, locked(block(12, 1))), square_at(10.0, 10.0)], framed) fails :off_sheet(1)
  expect describe(:off_sheet(1)).contains("margin")
}

test "a pinned speck on the margin's line takes the pixel that's inside it" {
  speck = speck_at(each(1.0, 2.0), each(1.0, 2.0))
  settings = Settings { sheet_size: 3, margin: 1 }
  expect pack([speck], settings).sheets_used == 1
  expect pack([speck, locked(block(1, 1))], settings) fails :no_room(1)
  expect pack([speck, speck_at(1.0, 1.0)], settings) fails :clash(1, 0)
}

const ear_sheet = Settings {
  sheet_size: 1024,
  padding: 8,
  max_detail: 10_000.0,
  min_detail: 10_000.0,
}

fn left_ear() -> Piece {
  Piece { outline: ring([(0, 0), (2, 0), (0, 4)]), surface_area: 4.0 }
}

fn right_ear() -> Piece {
  Piece { outline: ring([(0, 0), (-2, 0), (0, 4)]), surface_area: 4.0 }
}

// Packs the ears as twins, and returns the left one's pin and the right one's.
fn ear_pins() -> (Pin, Pin) {
  pieces = [left_ear(), twin_of(0, right_ear(), :left_right)]
  layout = expect_ears_on_their_paint(pieces)
  (pin_of(layout.placements[0]), pin_of(layout.placements[1]))
}

fn expect_ears_on_their_paint(ears: [Piece]) -> Layout {
  layout = packed(ears, ear_sheet)
  for i, placement in layout.placements {
    expect placed_rings(ears[i], placement) == [ring([(0, 0), (200, 0), (0, 400)])]
    expect placement.mismatch == 0.0
  }

  layout
}

test "a pinned piece keeps its flip when it's no longer a twin" {
  _ = expect_ears_on_their_paint([pinned(right_ear(), ear_pins().1)])
}

test "a pin without a flip leaves that to the twin's mark" {
  pin = Pin { ..pin_at(100.0, 200.0, scale: 100.0), pivot: point(-1.0, 2.0) }
  ear = pinned(right_ear(), pin)
  expect placed_rings(ear, packed([ear], ear_sheet).placements[0])
    == [ring([(200, 0), (0, 0), (200, 400)])]

  _ = expect_ears_on_their_paint([pinned(left_ear(), ear_pins().0), twin_of(0, ear, :left_right)])
}

test "a pinned twin whose mark has changed is refused, and not flipped" {
  (left, right) = (pinned(left_ear(), ear_pins().0), pinned(right_ear(), ear_pins().1))
  _ = expect_ears_on_their_paint([left, twin_of(0, right, :left_right)])

  changed = each(Mirror.top_bottom, Mirror.both, Mirror.unflipped)
  expect pack([left, twin_of(0, right, changed)], ear_sheet) fails :parted_twins(1)
}

test "the twin of a flipped original lies on it" {
  (left_pin, right_pin) = ear_pins()
  left = each(locked(left_ear(), 100.0), pinned(left_ear(), left_pin))
  _ = expect_ears_on_their_paint([pinned(right_ear(), right_pin), twin_of(0, left, :left_right)])
}

test "a twin gets its original's flip on top of its own, before they're turned" {
  pin = Pin { ..pin_at(100.0, 100.0, scale: 100.0, rotation: 90.0), flip: Mirror.top_bottom }
  ears = [pinned(left_ear(), pin), twin_of(0, locked(right_ear(), 100.0), :left_right)].map(
    ear => Piece { ..ear, rotations: [90.0] }
  )

  placements = packed(ears, large).placements
  expect placements[1].flip == :both and placements[1].mismatch == 0.0
  for i, ear in ears {
    expect placed_rings(ear, placements[i]) == [ring([(100, 100), (100, 300), (500, 100)])]
  }
}

test "flipping both ways isn't taken for half a turn" {
  pin = Pin { ..pin_at(100.0, 100.0, scale: 100.0), flip: Mirror.unflipped }
  original = Piece { ..pinned(left_ear(), pin), rotations: [0.0, 180.0] }
  twin = twin_of(0, Piece { ..original, outline: ring([(0, 0), (-2, 0), (0, -4)]) }, :both)

  ears = [original, pinned(twin, Pin { ..pin, flip: Mirror.both })]
  for i, placement in packed(ears, large).placements {
    expect placed_rings(ears[i], placement) == [ring([(100, 100), (300, 100), (100, 500)])]
  }

  turned = pinned(twin, Pin { ..pin, rotation: 180.0 })
  expect pack([original, turned], large) fails :parted_twins(1)
}
