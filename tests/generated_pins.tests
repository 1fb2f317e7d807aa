// Pins generated layouts, which must never be refused, and pins pieces anywhere, which often must.

import /sheet_packer { pack, pin_of }
import /src/geometry { Mirror, Point, Ring }
import /src/job { Piece, Pin, Settings, Twin, original_of }
import /src/layout { Layout, Placement }
import ./coverage { covered_pixels }
import ./generators { Design, Level, Padding, Side, with_and_without_margin }
import ./pieces { block, locked, pinned }
import ./pixels { are_apart }
import ./rules { expect_pixels_apart, expect_rules, placed_rings, rounding }

// A speck is far smaller than a pixel, and may be smaller than the rounding of its place.
table Shrinkage | factor: F64 {
  whole         | 1.0
  halved        | 0.5
  speck         | 1e-3
  near_rounding | 1e-10
  point         | 1e-29
}

// If it has a mirror, it's a twin of the last original, which it's nothing like.
data Part { design: Design, shrinkage: Shrinkage, mirror: Mirror?, is_chosen: Bool }

type Parts = List<Part> where it.size <= 8

fn pieces_of(parts: [Part]) -> List<Piece> {
  var pieces = List<Piece>(), last_original: Int? = none
  for index, part in parts {
    var piece = part.design.piece()
    scale = F64(part.design.level) / 3.0 * part.shrinkage.factor
    if piece.is_locked() { piece.sizing = :locked_scale(scale) }
    if part.mirror is some(mirror) and last_original is some(original) {
      piece.twin = Twin { original, mirror }
      piece.sizing = if pieces[original].is_locked() {
        :locked_scale(scale)
      } else {
        pieces[original].sizing
      }

      piece.rotations.extend(pieces[original].rotations)
    } else {
      last_original = index
    }

    pieces.push(piece)
  }

  pieces
}

// A pinned piece's detail is worked back from its scale, as a locked one's is, and so is rounded.
fn expect_unmoved(placement: Placement, before: Placement) {
  expect placement == Placement { ..before, detail: placement.detail }
  expect (placement.detail / before.detail).is_near(1.0, 1e-14)
}

// Packs just the pieces that have these indexes, in that order, each with the pin from a layout. If
// an original is left out, the first of its twins takes over.
fn expect_pins_stay(pieces: [Piece], settings: Settings, layout: Layout, kept: [Int]) {
  again = kept.map(index => {
    original = original_of(pieces, index)
    heir = kept.find(original)
      else kept.find_where(other => original_of(pieces, other) == original)
      else panic("it was kept itself")
    twin = Twin { original: heir, mirror: mirror_between(pieces[index], pieces[kept[heir]]) }
    Piece {
      ..pinned(pieces[index], pin_of(layout.placements[index])),
      twin: if kept[heir] == index { none } else { some(twin) },
    }
  })

  for at, placement in pack(again, settings).placements {
    before = layout.placements[kept[at]]
    has_new_original = original_of(pieces, kept[at]) != kept[original_of(again, at)]
    expect_unmoved(
      placement,
      if has_new_original { Placement { ..before, mismatch: placement.mismatch } } else { before },
    )
  }
}

// Returns the flip that makes one piece look like another of the same stack.
fn mirror_between(piece: Piece, other: Piece) -> Mirror {
  (a, b) = (piece.twin?.mirror else :unflipped, other.twin?.mirror else :unflipped)
  Mirror.all.first_where(mirror => {
    mirror.x_sign * a.x_sign == b.x_sign and mirror.y_sign * a.y_sign == b.y_sign
  }) else panic("there's a flip for any signs")
}

fn indexes(pieces: [Piece]) -> List<Int> { List.filled_by(pieces.size, index => index) }

test "any layout can be pinned, in any order, and without some of its pieces" (
  parts: Parts,
  sheet_size: Side,
  max_sheets: Level,
  padding: Padding,
) {
  set_time_limit(120s)
  pieces = pieces_of(parts)
  settings = with_and_without_margin(Settings { sheet_size, max_sheets, padding: each(0, padding) })
  layout = pack(pieces, settings) catch :no_room(_) { return }
  all = indexes(pieces)
  without_twins = all.filter(i => pieces[i].twin is none or parts[i].is_chosen)
  without_stacks = all.filter(i => parts[original_of(pieces, i)].is_chosen)
  without_originals = all.filter(i => pieces[i].twin is not none)
  any_of_them = all.filter(i => parts[i].is_chosen)
  for kept in [all, all.reversed(), without_twins, without_stacks, without_originals, any_of_them] {
    expect_pins_stay(pieces, settings, layout, kept)
  }
}

test "pinned pieces stay under their paint however they're marked, or else are parted twins" (
  first: Design,
  second: Design,
  mirror: Mirror,
) {
  set_time_limit(120s)
  original = locked(first.piece())
  twin = Piece {
    ..second.piece(),
    sizing: :locked_scale(1.0),
    rotations: original.rotations,
    twin: Twin { original: 0, mirror },
  }

  (pieces, settings) = ([original, twin], Settings { sheet_size: 32 })
  painted = pack(pieces, settings).placements

  // Either may now be the original, and the other's mark may be anything.
  (order, mark) = (each([0, 1], [1, 0]), each(Mirror.all))
  var again = order.map(i => Piece { ..pinned(pieces[i], pin_of(painted[i])), twin: none })
  again[1].twin = Twin { original: 0, mirror: mark }
  layout = pack(again, settings) catch e {
    expect e == :parted_twins(1) and mark != mirror
    return
  }

  for at, i in order {
    expect placed_rings(again[at], layout.placements[at]) == placed_rings(pieces[i], painted[i])
  }
}

test "the rest are packed around a layout that's pinned in part, which can be pinned again" (
  parts: Parts,
  sheet_size: Side,
  padding: Padding,
) {
  set_time_limit(120s)
  pieces = pieces_of(parts)

  // With a sheet for each piece, all that fitted once must fit again.
  settings = with_and_without_margin(Settings {
    sheet_size,
    max_sheets: pieces.size + 1,
    padding,
    max_detail: 0.5,
  })

  first = pack(pieces, settings) catch :no_room(_) { return }
  is_held = indexes(pieces).map(i => parts[original_of(pieces, i)].is_chosen)
  again = List.filled_by(pieces.size, i => {
    if not is_held[i] { return pieces[i] }
    if parts[i].is_chosen { return pinned(pieces[i], pin_of(first.placements[i])) }
    locked(pieces[i], first.placements[i].scale)
  })

  second = pack(again, settings)
  for i, placement in second.placements {
    if is_held[i] { expect_unmoved(placement, first.placements[i]) }
  }

  expect_pixels_apart(again, settings, second)
  expect_pins_stay(again, settings, second, indexes(again))
}

// Here every pixel that's free gets a speck, which is a mere point at that pixel's corner.
test "a piece and the specks that crowd it can be pinned, with its twin or either alone" (
  first: Part,
  second: Part,
  mirror: Mirror,
) {
  set_time_limit(120s)
  stack = pieces_of([
    Part { ..first, design: Design { ..first.design, is_locked: true } },
    Part { ..second, mirror },
  ])
  speck = locked(block(1, 1), 1e-30)
  padding = each(0, 1)
  pieces = stack + List.filled((19 + padding).ceil_div(padding + 1).pow(2), speck)
  settings = with_and_without_margin(Settings { sheet_size: 19, max_sheets: 3, padding })
  layout = pack(pieces, settings)
  expect_pins_stay(pieces, settings, layout, indexes(pieces))
  for dropped in [0, 1] {
    expect_pins_stay(pieces, settings, layout, indexes(pieces).filter(i => i != dropped).reversed())
  }

  // New specks may come nearer to the pinned pieces, but not into their pixels.
  again = [
    pinned(stack[0], pin_of(layout.placements[0])),
    pinned(stack[1], pin_of(layout.placements[1])),
  ] + List.filled(pieces.size - 2, locked(speck, 0.01))
  crowded = pack(again, settings)
  expect_pixels_apart(again, settings, crowded)
  expect_pins_stay(again, settings, crowded, indexes(again))
}

type Thirds = Int where 0 <= it <= 120
type Anywhere = List<(Design, Thirds, Thirds)> where it.size <= 4

test "pins that are put anywhere keep the rules, or are refused for a true reason" (
  anywhere: Anywhere,
  free: Design,
  padding: Padding,
) {
  set_time_limit(120s)
  pieces = anywhere.map(((design, x, y)) => {
    piece = design.piece()
    Piece {
      ..piece,
      sizing: :pinned(Pin {
        sheet: 0,
        rotation: piece.rotations[0],
        scale: F64(design.level) / 3.0,
        pivot: Point { x: 6.0, y: 6.0 },
        target: Point { x: 4.0 + F64(x) / 3.0, y: 4.0 + F64(y) / 3.0 },
      }),
    }
  })

  // Each is placed alone and farther in, just to find where its pin puts it.
  rings = pieces.map(piece => {
    :pinned(pin) = piece.sizing else panic("it's pinned")
    inside = pinned(piece, Pin { ..pin, target: Point { x: 20.0, y: 20.0 } })
    var placement = pack([inside], Settings { sheet_size: 40 }).placements[0]
    placement.transform.target = pin.target
    placed_rings(piece, placement)
  })

  margin = each(0, 3)
  (low, high) = (F64(margin) - rounding, F64(48 - margin) + rounding)
  off = rings.find_where(own => own.flatten().any(p => min(p.x, p.y) < low or max(p.x, p.y) > high))

  all = pieces + [free.piece()]
  settings = Settings { sheet_size: 48, max_sheets: 2, padding, margin }
  if off is some(index) {
    _ = pack(all, settings) catch e {
      expect e == :off_sheet(index)
      return
    }

    panic("a piece was let off the sheet, or into its margin")
  }

  layout = pack(all, settings) catch :clash(later, earlier) {
    expect earlier < later and not are_clear(rings[later], rings[earlier], padding, -rounding)
    for j in 0..=later {
      for i in 0..if j == later { earlier } else { j } {
        expect are_clear(rings[j], rings[i], padding, rounding)
      }
    }

    return
  }

  expect_rules(all, settings, layout)
}

// Whether the pixels that two pieces reach `depth` into have the padding between them.
fn are_clear(first: [Ring], second: [Ring], padding: Int, depth: F64) -> Bool {
  are_apart(covered_pixels(first, depth), covered_pixels(second, depth), padding)
}
