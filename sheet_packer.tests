import ./src/geometry { Mirror }
import ./tests/pieces { block, locked, twin_of }
import ./tests/rules { distance, packed, placed_rings }
import ./tests/shapes { rectangle, ring }

test "no pieces need no sheets" {
  expect packed([], Settings { sheet_size: 64 })
    == Layout { placements: [], sheets_used: 0, detail: none }
}

test "pieces grow to fill the sheet" {
  layout = packed(List.filled(4, block(1, 1)), Settings { sheet_size: 64 })
  expect layout.placements.all(placement => placement.scale == 32.0 and placement.detail == 1024.0)
}

test "pieces shrink to make room for the padding" {
  layout = packed(List.filled(4, block(1, 1)), Settings { sheet_size: 64, padding: 4 })
  expect 29.9 < layout.placements[0].scale <= 30.0
}

test "detail goes by the real surface and the importance, and not by the outline's size" {
  pieces = [
    block(1, 1),
    Piece { ..block(100, 100), surface_area: 1.0 },
    Piece { ..block(1, 1), sizing: :importance(4.0) },
  ]

  layout = packed(pieces, Settings { sheet_size: 64, max_detail: 100.0 })
  expect layout.placements.map(each => (each.scale, each.detail))
    == [(10.0, 100.0), (0.1, 100.0), (20.0, 400.0)]
}

test "at the wanted detail, only the sheets that are needed are used" {
  settings = Settings { sheet_size: 64, max_sheets: Int.max_value(), max_detail: 1024.0 }
  expect packed(List.filled(5, block(1, 1)), settings).sheets_used == 2
}

test "triangles that may be turned share a square" {
  half = Piece { outline: ring([(0, 0), (1, 0), (0, 1)]), surface_area: 0.5 }
  settings = Settings { sheet_size: 100, padding: 1 }
  expect packed([half, half], settings).placements[0].scale < 67.0
  turning = Piece { ..half, rotations: [0.0, 180.0] }
  expect packed([turning, turning], settings).placements[0].scale > 95.0
}

test "a small piece goes in a large one's hole" {
  frame = Piece { ..block(8, 8), holes: [rectangle(2, 2, 4, 4)], surface_area: 48.0 }
  expect packed([frame, block(3, 3)], Settings { sheet_size: 64, padding: 2 }).placements[0].scale
    > 7.9
}

test "a job is refused if there isn't even a pixel for each piece" {
  settings = Settings { sheet_size: 4, padding: 2 }
  expect packed(List.filled(4, block(1, 1)), settings).sheets_used == 1
  expect pack(List.filled(5, block(1, 1)), settings) fails :no_room(4)
}

test "a job with a bad number is refused" {
  expect pack([block(1, 1), block(1, 0)], Settings { sheet_size: 64 }) fails :flat_outline(1)
}

test "a refusal names a piece just when its message does" (problem: Problem) {
  if piece_at_fault(problem) is some(piece) {
    expect describe(problem).contains("piece {piece}")
  } else {
    expect not describe(problem).contains("piece")
  }
}

test "a locked piece keeps its size while the others shrink" {
  layout = packed([block(1, 1), locked(block(64, 40))], Settings { sheet_size: 64, padding: 4 })
  expect 19.9 < layout.placements[0].scale <= 20.0
  expect layout.placements[1].scale == 1.0 and layout.placements[1].detail == 1.0
}

test "a locked piece goes first, though it's shorter and listed later" {
  pieces = [block(80, 10), locked(block(10, 10))]
  placements = packed(pieces, Settings { sheet_size: 100, max_detail: 1.0 }).placements
  expect placed_rings(pieces[1], placements[1]) == [rectangle(0, 0, 10, 10)]
  expect placed_rings(pieces[0], placements[0]) == [rectangle(10, 0, 80, 10)]
}

test "a locked piece may not overhang, even by rounding" {
  outline = rectangle(0, 0, 1, 1).map(corner => Point { x: corner.x * 7.55, y: corner.y * 7.55 })
  tile = locked(Piece { outline, surface_area: 7.55 * 7.55 }, 500.0 / 7.55)
  expect pack([tile], Settings { sheet_size: 500 }) fails :no_room(0)
  expect packed([tile], Settings { sheet_size: 501 }).sheets_used == 1
}

test "a locked piece isn't grown, nor held to the maximum detail" {
  settings = Settings { sheet_size: 64, max_detail: each(none, some(0.01)) }
  expect packed([locked(block(8, 8))], settings).placements[0].scale == 1.0
}

test "locked pieces may fill a sheet exactly" {
  expect packed(List.filled(16, locked(block(13, 13))), Settings {
    sheet_size: 64,
    padding: 4,
  }).sheets_used == 1
}

test "a locked piece that only fits on the diagonal is turned, if it may be" {
  pole = locked(block(80, 2))
  settings = Settings { sheet_size: 64 }
  expect pack([block(1, 1), pole], settings) fails :no_room(1)
  expect packed([Piece { ..pole, rotations: [0.0, 45.0] }], settings).placements[0].rotation == 45.0
}

test "locked pieces that don't fit are refused, and not shrunk" {
  pieces = [locked(block(32, 64)), block(1, 1), locked(block(32, 64))]
  expect pack(pieces, Settings { sheet_size: 64, padding: 1 }) fails :no_room(2)
  expect pack(pieces, Settings { sheet_size: 64 }) fails :no_room(1)
  expect packed(pieces, Settings { sheet_size: 64, max_sheets: 2 }).sheets_used == 2
}

test "a mirrored twin lands on its original, corner for corner, and costs no detail" {
  (mirror, x_sign, y_sign) = each(
    (Mirror.left_right, -1, 1),
    (Mirror.top_bottom, 1, -1),
    (Mirror.both, -1, -1),
    (Mirror.unflipped, 1, 1),
  )

  corners = [(0, 0), (5, 0), (5, 1), (1, 2), (0, 3)]
  original = Piece { outline: ring(corners), surface_area: 3.0, rotations: [each(0.0, 30.0, 90.0)] }

  // The twin was flattened somewhere else, and at twice the size.
  outline = ring(corners.map(((x, y)) => (2 * x * x_sign + 70, 2 * y * y_sign - 9)))
  twin = twin_of(1, Piece { ..original, outline }, mirror)
  settings = Settings { sheet_size: 64, padding: 2 }
  placements = packed([twin, original], settings).placements

  twin_corners = placed_rings(twin, placements[0])[0]
  for i, corner in placed_rings(original, placements[1])[0] {
    expect distance(corner, twin_corners[i]) < 1e-9
  }

  expect placements[1].detail == packed([original], settings).placements[0].detail
}

test "other pieces keep clear of both twins, if those don't match" {
  pieces = [locked(block(20, 4)), twin_of(0, locked(block(4, 20)), :left_right)]
    + List.filled(12, block(1, 1))
  expect packed(pieces, Settings { sheet_size: 24, padding: 1 }).sheets_used == 1
}

test "other pieces keep clear of a twin that's a mere point in its original's hole" {
  frame = Piece { ..locked(block(9, 9)), holes: [rectangle(3, 3, 3, 3)] }
  point = twin_of(0, locked(block(1, 1), 1e-30), :left_right)
  settings = Settings { sheet_size: 9, max_sheets: 2 }
  expect packed([frame, point, locked(block(3, 3))], settings).sheets_used == 2
}

test "twins are turned by an angle that both permit" {
  settings = Settings { sheet_size: 64 }
  original = Piece { ..block(2, 1), rotations: [0.0, 270.0] }
  twin = twin_of(0, Piece { ..original, rotations: [-90.0, 180.0] }, :left_right)
  expect packed([original, twin], settings).placements.map(each => each.rotation) == [270.0, 270.0]

  unturned = twin_of(0, block(2, 1), :left_right)
  expect pack([original, twin, unturned], settings) fails :no_shared_rotation(2)
}

fn twins_that_permit(angle: F64, twin_angle: F64) -> List<Piece> {
  [
    Piece { ..block(1, 1), rotations: [angle] },
    twin_of(0, Piece { ..block(1, 1), rotations: [twin_angle] }),
  ]
}

test "angles that are a whole turn apart are the same, unless rounding parts them" {
  settings = Settings { sheet_size: 100 }
  placements = packed(twins_that_permit(0.5, -359.5), settings).placements
  expect placements.map(placement => placement.rotation) == [0.5, 0.5]
  expect pack(twins_that_permit(0.1, -359.9), settings) fails :no_shared_rotation(1)
}

test "pieces that don't fit with the largest first are tried in another order" {
  pieces = [locked(block(6, 6)), locked(block(10, 3)), locked(block(4, 7))]
  expect packed(pieces, Settings { sheet_size: 10 }).sheets_used == 1
}

// Each of these has as much surface as it has flat area, so at a detail of 4 its scale has to be 2.
test "a piece gets no extra detail for a backward lobe or a misplaced hole" {
  hole = rectangle(1, 1, 2, 2)
  piece = each(
    Piece { outline: ring([(0, 0), (3, 0), (3, 5), (5, 5), (5, 3), (0, 3)]), surface_area: 13.0 },
    Piece { outline: ring([(0, 0), (4, 4), (4, 0), (0, 4)]), surface_area: 8.0 },
    Piece { ..block(4, 4), holes: [rectangle(3, 1, 3, 2)], surface_area: 14.0 },
    Piece { ..block(4, 4), holes: [hole, hole], surface_area: 12.0 },
  )

  layout = pack([block(1, 1), piece], Settings { sheet_size: 64, max_detail: 4.0 })
  expect layout.placements.map(placement => placement.scale) == [2.0, 2.0]
}

test "a piece that's a mere line is refused, and doesn't shrink the rest to nothing" {
  outline = [Point { x: 0.1, y: 0.2 }, Point { x: 0.2, y: 0.5 }, Point { x: 0.4, y: 1.1 }]
  pieces = [block(1, 1), Piece { outline, surface_area: 1.0 }]
  expect pack(pieces, Settings { sheet_size: 1024 }) fails :flat_outline(1)
}

test "one thin strap doesn't cost a large model its detail" {
  set_time_limit(120s)
  plates = List.filled(800, Piece { ..block(8, 8), rotations: [0.0, 90.0, 180.0, 270.0] })

  // At this detail there's room for 31 plates across beside the strap, and 32 down.
  settings = Settings { sheet_size: 256, max_detail: 1.0 }
  strap = Piece { ..block(1, 1000), surface_area: 62.5 }
  expect pack(plates + [strap], settings).placements[0].detail == 1.0
}

test "locked pieces that don't fit with the longest first are tried by their area" {
  pieces = [block(68, 45), block(84, 24), block(86, 39), block(54, 68)].map(piece => Piece {
    ..locked(piece),
    rotations: [0.0, 90.0],
  })

  expect packed(pieces, Settings { sheet_size: 128 }).sheets_used == 1
}

test "a piece that overlaps itself still grows to fill the sheet" {
  twice = Piece { outline: rectangle(0, 0, 4, 4) + rectangle(0, 0, 4, 4), surface_area: 32.0 }
  expect packed([twice], Settings { sheet_size: 64 }).placements[0].scale > 15.9
}

test "a sliver shrinks the rest, unless a least detail has it refused" {
  outline = [(0.1, 0.2), (0.2, 0.5), (0.4, 1.1)].map(((x, y)) => {
    Point { x: F64(F32(x)), y: F64(F32(y)) }
  })

  pieces = [block(1, 1), Piece { outline, surface_area: 1.0 }]
  expect pack(pieces, Settings { sheet_size: 1024 }).placements[0].scale.is_near(0.04, 0.005)
  expect pack(pieces, Settings { sheet_size: 1024, min_detail: 10_000.0 }) fails :too_large(1)
}

test "pieces that each fit alone at the least detail, but not together, are too crowded" {
  pieces = List.filled(4, block(1, 1))
  layout = pack(pieces, Settings { sheet_size: 1024, min_detail: 262_144.0 })
  expect layout.placements.all(placement => placement.scale == 512.0)
  expect pack(pieces, Settings { sheet_size: 1024, min_detail: 262_145.0 }) fails :too_crowded(1)
}

test "the least detail is tried exactly, and only if the search falls short of it" {
  pieces = [block(10, 10), block(1000, 1)]
  settings = Settings { sheet_size: 1000 }
  usual = pack(pieces, settings)
  expect usual.placements.all(placement => placement.detail.is_near(0.997, 0.001))
  expect pack(pieces, Settings { ..settings, min_detail: 0.5 }) == usual

  exact = packed(pieces, Settings { ..settings, min_detail: 1.0 })
  expect exact.placements.map(placement => placement.detail) == [1.0, 1.0]
  expect pack(pieces, Settings { ..settings, min_detail: 1.1 }) fails :too_large(1)
}

test "the least detail goes by importance, and doesn't apply to a locked piece" {
  pieces = [
    Piece { ..block(10, 10), sizing: :importance(0.25) },
    Piece { ..block(10, 10), sizing: :importance(4.0) },
    locked(block(1, 1), 2.0),
  ]

  settings = Settings { sheet_size: 1000, max_detail: 100.0, min_detail: 100.0 }
  expect pack(pieces, settings).placements.map(each => each.detail) == [25.0, 400.0, 4.0]
  expect pack(pieces, Settings {
    ..settings,
    min_detail: each(101.0, 0.0, F64.nan()),
  }) fails :bad_min_detail

  expect packed([locked(block(8, 8))], Settings { sheet_size: 8, min_detail: 1e30 }).sheets_used
    == 1
}

test "a job that's refused without a least detail keeps that refusal" {
  pieces = [block(1, 1), locked(block(1, 1), 2000.0)]
  expect pack(pieces, Settings { sheet_size: 1024, min_detail: each(1.0, 1e30) }) fails :no_room(1)
}

test "the first piece that's too large is named, and not the largest or one that's crowded out" {
  pieces = [locked(block(60, 60)), locked(block(1, 1)), block(60, 60), block(65, 1), block(99, 99)]
  expect pack(pieces, Settings { sheet_size: 64, min_detail: 1.0 }) fails :too_large(3)
}

test "a piece isn't too large if it fits at an angle that it and its twins permit" {
  settings = Settings { sheet_size: 64, min_detail: 1.0 }
  pole = Piece { ..block(80, 2), rotations: [0.0, 45.0] }
  expect pack([pole, block(60, 60)], settings) fails :too_crowded(0)
  expect pack([pole, twin_of(0, block(80, 2), :left_right)], settings) fails :too_large(0)
}

test "twins that are too large are named by their original, from wherever the first is listed" {
  settings = Settings { sheet_size: 64, min_detail: 1.0 }
  (small, long) = (block(1, 1), block(65, 1))
  expect pack([small, small, twin_of(1, long, :left_right)], settings) fails :too_large(1)
  expect pack([twin_of(2, long, :left_right), long, long], settings) fails :too_large(2)
}

fn mismatches(pieces: [Piece]) -> List<F64> {
  pack(pieces, Settings { sheet_size: 1024 }).placements.map(placement => placement.mismatch)
}

test "a twin that's marked with the wrong flip says how far off it is" {
  original = Piece {
    outline: ring([(0, 0), (4, 0), (0, 3)]),
    surface_area: 6.0,
    sizing: :locked_scale(100.0),
  }

  twin = Piece { ..original, outline: ring([(0, 0), (-4, 0), (0, 3)]) }
  expect mismatches([original, twin_of(0, twin, :left_right)]) == [0.0, 0.0]
  expect mismatches([original, twin_of(0, twin, :unflipped)]) == [0.0, 240.0]
}

test "a mismatch counts a missing hole and another size, but not an extra corner" {
  solid = locked(block(10, 10), 10.0)
  original = Piece { ..solid, holes: [rectangle(4, 4, 2, 2)], surface_area: 96.0 }
  with_extra_corner = ring([(0, 0), (5, 0), (10, 0), (10, 10), (0, 10)])
  found = mismatches([
    original,
    twin_of(0, Piece { ..original, outline: with_extra_corner }, :left_right),
    twin_of(0, solid, :left_right),
    twin_of(0, locked(original, 10.6), :left_right),
  ])

  expect every i, wanted in [0.0, 0.0, 40.0, 4.242641] { found[i].is_near(wanted, 1e-6) }
}

test "a twin isn't turned to match, and is measured in the layout at the least detail" {
  pieces = [block(1000, 1), twin_of(0, block(1, 1000), :left_right), block(10, 10)]
  layout = packed(pieces, Settings { sheet_size: 1000, min_detail: 1.0 })
  expect layout.placements.map(placement => placement.mismatch) == [0.0, 499.5, 0.0]
}

test "a layout reports the detail of an importance of 1, if any piece has an importance" {
  settings = Settings { sheet_size: 1024 }
  layout = packed(List.filled(4, Piece { ..block(1, 1), sizing: :importance(4.0) }), settings)
  expect layout.placements.all(placement => placement.scale == 512.0) and layout.detail == 65_536.0
  expect packed([locked(block(8, 8))], settings).detail is none
}
