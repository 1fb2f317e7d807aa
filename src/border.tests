import random
import ./geometry { Ring }
import /tests/rules { plain_mismatch, rounding }
import /tests/shapes { rectangle, ring }

// The outline comes first, and then the holes.
fn mismatch(a: [Ring], b: [Ring]) -> F64 {
  borders = [a, b].map(rings => Border.of(Shape { outline: rings[0], holes: rings[1..] }))
  mismatch_between(borders[0], borders[1])
}

test "a corner is measured to the nearest point of an edge, from either shape" {
  square = rectangle(0, 0, 10, 10)
  dented = ring([(0, 0), (5, 3), (10, 0), (10, 10), (0, 10)])
  expect mismatch([square], [dented]) == 3.0 and mismatch([dented], [square]) == 3.0
  expect mismatch([square], [rectangle(0, 0, 13, 14)]) == 5.0
}

test "a hole may be a mere point, or have no corners" {
  square = rectangle(0, 0, 10, 10)
  expect mismatch([square], [square, ring([(4, 5)])]) == 4.0
  expect mismatch([square, ring([(4, 6)])], [square, ring([(4, 5)])]) == 1.0
  expect mismatch([square], [square, ring([])]) == 0.0
}

test "the same corners, joined in another order, have no mismatch" {
  expect mismatch([rectangle(0, 0, 4, 4)], [ring([(0, 0), (4, 4), (4, 0), (0, 4)])]) == 0.0
}

// On so coarse a grid, corners often repeat and distances often tie.
type Coordinate = Int where 0 <= it <= 9
type Corners = List<(Coordinate, Coordinate)> where 1 <= it.size <= 30
type Rings = List<Corners> where 1 <= it.size <= 3

fn on_grid(corners: Corners) -> Ring { corners.map(((x, y)) => Point { x: F64(x), y: F64(y) }) }

test "any rings have the mismatch that the plain way finds" (first: Rings, second: Rings) {
  (a, b) = (first.map(on_grid), second.map(on_grid))
  expect mismatch(a, b).is_near(plain_mismatch(a, b), rounding)
  expect mismatch(a, a) == 0.0
}

type Count = Int where 3 <= it <= 150
type Digits = Int where 0 <= it <= 8

// Returns a ring on the largest sheet, whose corners are up to `roughness` pixels off an ellipse.
fn rough_ellipse(count: Count, roughness: F64, edit rng: random.Rng) -> Ring {
  List.filled_by(count, i => {
    angle = (F64(i) * 360.0 / F64(count)).to_radians()
    Point {
      x: 32_768.0 + 20_000.0 * angle.cos() + roughness * rng.float(),
      y: 32_768.0 + 9_000.0 * angle.sin() + roughness * rng.float(),
    }
  })
}

test "long borders that nearly match have the mismatch that the plain way finds" (
  count: Count,
  other_count: Count?,
  digits: Digits,
  seed: u32,
) {
  set_time_limit(120s)
  var rng = random.new(seed)
  roughness = 10_000.0 / 10.0.powi(digits)
  a = rough_ellipse(count, roughness, edit rng)
  b = rough_ellipse(other_count else count, roughness, edit rng).reversed()
  expect mismatch([a], [b]).is_near(plain_mismatch([a], [b]), rounding)
}
