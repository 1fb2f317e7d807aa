// Packs jobs that have a margin, and checks where each piece went or why the job was refused.

import /sheet_packer { pack, piece_at_fault }
import /src/geometry { Point }
import /src/job { Piece, Settings, Twin }
import /src/layout { Layout, Placement }
import ./generators { Design, Side }
import ./pieces { block, locked, twin_of }
import ./rules { packed, placed_rings }
import ./shapes { rectangle }

fn at_detail(settings: Settings, detail: F64) -> Settings {
  Settings { ..settings, max_detail: detail, min_detail: detail }
}

fn lies_between(piece: Piece, placement: Placement, low: F64, high: F64) -> Bool {
  placed_rings(piece, placement)[0].all(p => low <= p.x <= high and low <= p.y <= high)
}

test "a piece grows until it spans what's inside the margin" {
  (square, settings) = (block(1, 1), Settings { sheet_size: 1024, margin: 12 })
  grown = packed([square], settings).placements[0]
  expect 997.0 <= grown.scale <= 1000.0 and lies_between(square, grown, 12.0, 1012.0)

  exact = packed([square], Settings { ..settings, min_detail: 1_000_000.0 }).placements[0]
  expect placed_rings(square, exact) == [rectangle(12, 12, 1000, 1000)]
  expect pack([square], Settings { ..settings, min_detail: 1_000_001.0 }) fails :too_large(0)
}

test "the padding isn't added to the margin, and every sheet has one" {
  (square, squares) = (block(1, 1), List.filled(4, block(1, 1)))
  settings = at_detail(Settings { sheet_size: 1024, padding: 8, margin: 8 }, 250_000.0)
  placements = packed(squares, settings).placements
  expect placements.all(placement => placement.scale == 500.0)
  corners = placements.map(placement => placed_rings(square, placement)[0][0])
  expect corners.map(p => (p.x, p.y)).sorted_by(corner => corner)
    == [(8.0, 8.0), (8.0, 516.0), (516.0, 8.0), (516.0, 516.0)]

  expect pack(squares, Settings { ..settings, margin: 9 }) fails :too_crowded(_)
  apart = packed(squares, Settings { ..settings, margin: 9, max_sheets: 4 }).placements
  expect apart.map(placement => placement.sheet).sorted() == [0, 1, 2, 3]
  expect apart.all(placement => lies_between(square, placement, 9.0, 1015.0))
}

const small = Settings { sheet_size: 100, margin: 10 }

test "a twin stays out of the margin too" {
  (square, settings) = (block(20, 20), at_detail(small, 1.0))
  twin = twin_of(0, block(80, 20))
  placements = packed([square, twin], settings).placements
  expect placed_rings(square, placements[0]) == [rectangle(40, 10, 20, 20)]
  expect placed_rings(twin, placements[1]) == [rectangle(10, 10, 80, 20)]
  expect pack([square, twin_of(0, block(81, 20))], settings) fails :too_large(0)
}

test "a piece is turned to fit inside the margin" {
  (strip, settings) = (Piece { ..block(100, 10), rotations: [0.0, 45.0] }, at_detail(small, 1.0))
  placement = packed([strip], settings).placements[0]
  expect placement.rotation == 45.0 and lies_between(strip, placement, 10.0, 90.0)
  expect pack([strip], Settings { ..settings, margin: 12 }) fails :too_large(0)
}

test "a locked piece isn't shrunk to make way for the margin" {
  piece = locked(block(81, 1))
  expect pack([block(1, 1), piece], small) fails :no_room(1)
}

test "a margin may leave just one pixel" {
  (square, settings) = (block(1, 1), Settings { sheet_size: 101, margin: 50 })
  expect lies_between(square, packed([square], settings).placements[0], 50.0, 51.0)
  expect pack([square, square], settings) fails :no_room(1)
}

test "a bad margin is reported after the other settings, and before any piece" {
  settings = Settings { ..small, margin: each(50, -1, Int.max_value(), Int.min_value()) }
  pieces: List<Piece> = each([block(1, 1)], [], [block(1, 0)])
  expect pack(pieces, settings) fails :bad_margin
  expect piece_at_fault(:bad_margin) is none
  expect pack(pieces, Settings { ..settings, padding: -1 }) fails :bad_padding
  expect pack(pieces, Settings { ..settings, min_detail: 0.0 }) fails :bad_min_detail
}

type Margin = Int where 1 <= it <= 32_000

test "not even rounding puts a corner in the margin" (design: Design, inner: Side, margin: Margin) {
  piece = Piece { ..design.piece(), sizing: :importance(1.0) }
  placement = pack([piece], Settings { sheet_size: inner + 2 * margin, margin }).placements[0]
  expect lies_between(piece, placement, F64(margin), F64(margin + inner))
}

test "a tile lies against the margin and not in it, however its size is rounded" {
  tile = locked(block(1, 1), F64(each(1..=100)) / 7.0)
  placement = packed([tile], small).placements[0]
  expect 10.0 <= placed_rings(tile, placement)[0][0].x <= 10.0 + 1e-10
}

test "with a margin, a tile that only fits to within rounding takes one more pixel" {
  corners = [(0.59, 0.78), (0.69, 0.78), (0.69, 0.88), (0.59, 0.88)]
  outline = corners.map(((x, y)) => Point { x, y })
  tile = locked(Piece { outline, surface_area: 0.01, rotations: [180.0] }, 10_000.0)
  expect packed([tile], Settings { sheet_size: 1000 }).sheets_used == 1
  expect pack([tile], Settings { sheet_size: 1024, margin: 12 }) fails :no_room(0)
  expect packed([tile], Settings { sheet_size: 1025, margin: 12 }).sheets_used == 1
}
