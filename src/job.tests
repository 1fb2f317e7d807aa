import /tests/pieces { twin_of }
import /tests/shapes { rectangle, ring }

const settings = Settings { sheet_size: 64 }

fn square() -> Piece { Piece { outline: rectangle(0, 0, 4, 4), surface_area: 1.0 } }
fn check_second(piece: Piece) { check_job([square(), piece], settings) }
fn bad_amount() -> F64 { each(0.0, -1.0, 1e-31, 1e31, F64.infinity(), F64.nan()) }

test "holes are taken off a piece's area, whichever way they run" {
  holes = [rectangle(1, 1, 1, 1), rectangle(2, 2, 1, 1).reversed()]
  expect Piece { ..square(), holes }.flat_area() == 14.0
}

test "a part counts each time that an outline goes around it, whichever way" {
  twice = rectangle(0, 0, 4, 4) + rectangle(0, 0, 2, 2)
  expect Piece { ..square(), outline: twice }.flat_area() == 20.0
  lobes = ring([(0, 0), (3, 0), (3, 5), (5, 5), (5, 3), (0, 3)])
  expect Piece { ..square(), outline: lobes }.flat_area() == 13.0
}

test "settings at their limits are accepted" {
  check_job([square()], Settings {
    sheet_size: each(1, 65_536),
    max_sheets: each(1, Int.max_value()),
    padding: each(0, 65_536),
    max_detail: each(1e-30, 1e30),
  })
}

test "bad settings are refused" {
  expect check_job([], Settings { sheet_size: each(0, 65_537) }) fails :bad_sheet_size
  expect check_job([], Settings { ..settings, max_sheets: 0 }) fails :bad_sheet_count
  expect check_job([], Settings { ..settings, padding: each(-1, 65_537) }) fails :bad_padding
  expect check_job([], Settings { ..settings, max_detail: bad_amount() }) fails :bad_max_detail
}

test "a least detail has the maximum's limits, and may equal it but not exceed it" {
  limit = each(1e-30, 1e30)
  check_job([], Settings { ..settings, min_detail: limit, max_detail: each(none, some(limit)) })
  expect check_job([], Settings { ..settings, min_detail: bad_amount() }) fails :bad_min_detail
  expect check_job([], Settings {
    ..settings,
    min_detail: 101.0,
    max_detail: 100.0,
  }) fails :bad_min_detail
}

test "a bad point is refused, in an outline or a hole" {
  bad = [Point { x: 0.0, y: each(F64.nan(), F64.infinity(), -1e31) }]
  expect check_second(Piece { ..square(), outline: square().outline + bad }) fails :bad_point(1)
  expect check_second(Piece { ..square(), holes: [bad] }) fails :bad_point(1)
}

test "a piece with no area is refused" {
  line = ring([(0, 0), (1, 1), (2, 2)])
  expect check_second(Piece { ..square(), outline: [] }) fails :flat_outline(1)
  expect check_second(Piece { ..square(), outline: line }) fails :flat_outline(1)
  expect check_second(Piece { ..square(), holes: [square().outline] }) fails :flat_outline(1)
}

test "a piece that's no thicker than the rounding of its corners is refused" {
  height = each(2e-60, 1.9e15)
  outline = rectangle(0, 0, 1, 1).map(corner => Point { x: corner.x * 1e30, y: corner.y * height })
  expect check_second(Piece { ..square(), outline }) fails :flat_outline(1)
}

test "a bad surface area, importance, locked scale or rotation is refused" {
  amount = bad_amount()
  expect check_second(Piece { ..square(), surface_area: amount }) fails :bad_surface_area(1)
  expect check_second(Piece { ..square(), sizing: :importance(amount) }) fails :bad_sizing(1)
  expect check_second(Piece { ..square(), sizing: :locked_scale(amount) }) fails :bad_sizing(1)
  expect check_second(Piece { ..square(), rotations: [0.0, F64.nan()] }) fails :bad_rotation(1)
}

test "a twin has to name a piece that isn't a twin" {
  twin = twin_of(1, square(), :left_right)
  check_job([twin, square(), twin], settings)
  expect check_second(twin_of(each(-1, 1, 2), square(), :left_right)) fails :bad_original(1)

  chain = [square(), twin_of(0, square(), :left_right), twin]
  expect check_job(chain, settings) fails :bad_original(2)
}

test "twins have to be sized alike" {
  sizing = each(Sizing.importance(2.0), Sizing.locked_scale(1.0))
  (sized, twin) = (Piece { ..square(), sizing }, twin_of(0, square(), :left_right))
  expect check_second(Piece { ..twin, sizing }) fails :sized_unlike_original(1)
  expect check_job([sized, twin], settings) fails :sized_unlike_original(1)
  check_job([sized, Piece { ..twin, sizing }], settings)
}

expect "{Problem.flat_outline(3)}" == "piece 3 has no area inside its outline"
