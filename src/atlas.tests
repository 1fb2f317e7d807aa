import ./mask { Span }
import /tests/pixels {
  Bits, Pixel, are_apart, lowest_room, mask_of, pixels_of, solid_mask, stretched,
}

fn empty_atlas(size: Int, max_sheets: Int, padding: Size, margin: Int = 0) -> Atlas {
  Atlas.new(Measures { usable: Span { left: margin, right: size - margin }, padding, max_sheets })
}

test "a long piece is laid flat" {
  var atlas = empty_atlas(10, 1, 0)
  expect atlas.add([solid_mask(2, 8), solid_mask(8, 2)])?.choice == 1
}

test "a new sheet is only begun for what doesn't fit on the others" {
  var atlas = empty_atlas(10, 2, 1)
  sheets = [7, 11, 7, 2, 7].map(side => atlas.add([solid_mask(side, side)])?.sheet)
  expect sheets == [0, none, 1, 0, none]
}

test "a tight fit that the quick search skips is still found" {
  // The frame leaves a slot that's 3 pixels up, and just 32 high.
  side = Span { left: 0, right: 32 }
  frame = Mask {
    width: 64,
    rows: solid_mask(64, 3).rows + List.filled(32, [side]) + solid_mask(64, 29).rows,
  }

  var atlas = empty_atlas(64, 2, 0)
  _ = atlas.add([frame])
  expect atlas.add([solid_mask(32, 32)])
    == Spot { choice: 0, sheet: 0, offset: Offset { x: 32, y: 3 } }
}

test "a mask goes where it's wanted only if it keeps the padding" {
  var atlas = empty_atlas(10, 1, 2)
  expect atlas.add_at(solid_mask(3, 3), 0, Offset { x: 0, y: 4 })
  expect not atlas.add_at(solid_mask(3, 3), 0, Offset { x: 4, y: 0 })
  expect atlas.add_at(solid_mask(3, 3), 0, Offset { x: 5, y: 0 })
}

test "a far sheet costs nothing, and is filled before the lowest empty one is begun" {
  last = Int.max_value() - 1
  var atlas = empty_atlas(10, last + 1, 0)
  expect atlas.add_at(solid_mask(10, 5), last, Offset { x: 0, y: 0 })
  expect atlas.add_at(solid_mask(10, 10), 1, Offset { x: 0, y: 0 })
  expect [5, 10, 10].map(side => atlas.add([solid_mask(side, side)])?.sheet) == [last, 0, 2]
  expect atlas.sheets_used == last + 1
}

test "of several pixels, the first that's free is reserved" {
  var atlas = empty_atlas(2, 1, 0)
  expect atlas.add_at(solid_mask(1, 2), 0, Offset { x: 1, y: 0 })
  atlas.reserve_one_of([Offset { x: 1, y: 0 }, Offset { x: 0, y: 0 }, Offset { x: 0, y: 1 }], 0)
  expect atlas.add([solid_mask(1, 1)])?.offset == Offset { x: 0, y: 1 }
}

type Stretch = Int where 1 <= it <= 4
type Padding = Int where 0 <= it <= 3

test "pieces stay apart, and one is refused only if the plain model has no room for it" (
  pieces: List<(Bits, Bits, Stretch)>,
  padding: Padding,
) {
  size = each(9, 14)
  var atlas = empty_atlas(size, 2, padding), taken = List.filled(2, List<Pixel>())
  for (first, second, stretch) in pieces {
    choices = [stretched(mask_of(first), stretch), mask_of(second)]
    spot = atlas.add(choices) else {
      expect taken.all(
        sheet => choices.all(mask => lowest_room(sheet, mask, size, padding) is none)
      )
      continue
    }

    pixels = pixels_of(choices[spot.choice], spot.offset.x, spot.offset.y)
    expect pixels.all(((x, y)) => 0 <= x < size and 0 <= y < size)
    expect are_apart(pixels, taken[spot.sheet], padding)
    taken[spot.sheet].append(pixels)
  }
}

test "a margin leaves the places of a smaller sheet, moved in" (
  pieces: List<(Bits, Bits, Stretch)>,
  padding: Padding,
) {
  margin = each(1, 5)
  var plain = empty_atlas(14, 2, padding), framed = empty_atlas(14 + 2 * margin, 2, padding, margin)
  for (first, second, stretch) in pieces {
    choices = [stretched(mask_of(first), stretch), mask_of(second)]
    moved = plain.add(choices).map(spot => {
      Spot { ..spot, offset: Offset { x: spot.offset.x + margin, y: spot.offset.y + margin } }
    })

    expect framed.add(choices) == moved
  }
}
