import /tests/pixels { Bits, Pixel, are_apart, lowest_room, mask_of, pixels_of, solid_mask }

test "a long piece is laid flat" {
  var atlas = Atlas.new(10, 1, 0)
  expect atlas.add([solid_mask(2, 8), solid_mask(8, 2)])?.choice == 1
}

test "a new sheet is only begun for what doesn't fit on the others" {
  var atlas = Atlas.new(10, 2, 1)
  sheets = [7, 11, 7, 2, 7].map(side => atlas.add([solid_mask(side, side)])?.sheet)
  expect sheets == [0, none, 1, 0, none]
}

type Padding = Int where 0 <= it <= 3

test "pieces stay apart, and one is refused only if the plain model has no room for it" (
  pieces: List<(Bits, Bits)>,
  padding: Padding,
) {
  var atlas = Atlas.new(9, 2, padding), taken = List.filled(2, List<Pixel>())
  for (first, second) in pieces {
    choices = [mask_of(first), mask_of(second)]
    spot = atlas.add(choices) else {
      expect taken.all(sheet => choices.all(mask => lowest_room(sheet, mask, 9, padding) is none))
      continue
    }

    pixels = pixels_of(choices[spot.choice], spot.offset.x, spot.offset.y)
    expect pixels.all(((x, y)) => 0 <= x < 9 and 0 <= y < 9)
    expect are_apart(pixels, taken[spot.sheet], padding)
    taken[spot.sheet].append(pixels)
  }
}
