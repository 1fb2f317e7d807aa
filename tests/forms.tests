// Awkward outlines, for tests to generate. Each has whole coordinates from 0 to 13.

import /src/geometry { Ring, Shape }
import ./shapes { rectangle, ring }

pub type Coordinate = Int where 0 <= it <= 13
type Depth = Int where 1 <= it <= 12
type Few = Int where 1 <= it <= 3
pub type Hole = square | triangle | backward_square | crossed

pub type Form =
  // It joins any corners, so it nearly always crosses itself.
  | scribble([(Coordinate, Coordinate); 8])
  // Two lobes that run opposite ways, each with a hole.
  | figure_of_eight(Hole, Hole)
  // It goes around its middle again this many times.
  | coil(Few)
  // Four slots, with this depth each.
  | comb([Depth; 4])
  // A hollow that winds inward, with this width at its mouth.
  | hook(Few)
  // Up to nine holes.
  | sieve([Hole?; 9])

pub fn shape_of(form: Form) -> Shape {
  match form {
    :scribble(corners) => solid(with_area(corners))
    :figure_of_eight(left, right) => Shape {
      outline: ring([(0, 0), (8, 0), (8, 13), (13, 13), (13, 8), (0, 8)]),
      holes: [hole_at(2, 3, left), hole_at(9, 9, right)],
    }
    :coil(turns) => solid(coil(turns))
    :comb(depths) => solid(comb(depths))
    :hook(mouth) => solid(
      [(0, 0), (13, 0), (13, 13), (0, 13), (0, mouth + 1), (9, mouth + 1), (9, 9), (8, 9)]
        + [(8, mouth + 2), (1, mouth + 2), (1, 12), (12, 12), (12, 1), (0, 1)]
    )
    :sieve(holes) => Shape {
      outline: rectangle(0, 0, 13, 13),
      holes: List
        .filled_by(9, i => {
          holes[i].map(hole => hole_at(i % 3 * 4 + 1, i / 3 * 4 + 1, hole))
        })
        .filter_map(hole => hole),
    }
  }
}

fn solid(corners: [(Int, Int)]) -> Shape { Shape { outline: ring(corners), holes: [] } }

fn coil(turns: Int) -> List<(Int, Int)> {
  var corners = List<(Int, Int)>()
  for turn in 0..=turns {
    (low, high) = (2 * turn, 13 - 2 * turn)
    corners.extend([(low, low), (high, low), (high, high), (low + 1, high)])
  }

  corners
}

fn comb(depths: [Depth]) -> List<(Int, Int)> {
  var corners: List<(Int, Int)> = [(13, 13), (13, 0), (0, 0), (0, 13)]
  for i, depth in depths {
    (left, floor) = (3 * i + 1, 13 - depth)
    corners.extend([(left, 13), (left, floor), (left + 2, floor), (left + 2, 13)])
  }

  corners
}

// A piece with no flat area is refused, so such an outline is given a loop at its first corner.
fn with_area(corners: [(Coordinate, Coordinate)]) -> List<(Int, Int)> {
  var doubled = 0, all = List<(Int, Int)>()
  for i, (x, y) in corners {
    (next_x, next_y) = corners[(i + 1) % corners.size]
    doubled += x * next_y - next_x * y
    all.push((x, y))
  }

  if doubled != 0 { return all }
  (x, y) = all[0]
  all + [(x, y), (13 - x, y), (x, 13 - y)]
}

// Returns a hole in the square of 3 by 3 that starts at (left, bottom).
pub fn hole_at(left: Int, bottom: Int, hole: Hole) -> Ring {
  corners: List<(Int, Int)> = match hole {
    :square => [(0, 0), (3, 0), (3, 3), (0, 3)]
    :triangle => [(0, 0), (3, 1), (1, 3)]
    :backward_square => [(0, 0), (0, 3), (3, 3), (3, 0)]
    :crossed => [(0, 0), (3, 0), (1, 3), (2, 3)]
  }

  ring(corners.map(((x, y)) => (left + x, bottom + y)))
}
