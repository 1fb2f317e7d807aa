import /tests/pixels { Bits, Pixel, lowest_room, mask_of, pixels_of, solid_mask }

test "a mask may fill the sheet, since the edges need no padding" {
  expect Sheet.new(8).find_room(solid_mask(8, 8)) == Offset { x: 0, y: 0 }
  expect Sheet.new(8).find_room(solid_mask(9, 1)) is none
  expect Sheet.new(8).find_room(solid_mask(1, 9)) is none
}

test "a mask may lie right against the margin, but not in it" {
  sheet = Sheet.new(12, 2)
  expect sheet.find_room(solid_mask(8, 8)) == Offset { x: 2, y: 2 }
  expect sheet.find_room_quickly(solid_mask(8, 8), 0, 12) == Offset { x: 2, y: 2 }

  larger = each(solid_mask(9, 1), solid_mask(1, 9))
  expect sheet.find_room(larger) is none and sheet.find_room_quickly(larger, 0, 12) is none
}

test "the next mask is just the padding away" {
  var sheet = Sheet.new(10)
  sheet.occupy(solid_mask(4, 4), Offset { x: 0, y: 0 }, 2)
  expect sheet.find_room(solid_mask(4, 4)) == Offset { x: 6, y: 0 }
  expect sheet.find_room(solid_mask(5, 4)) == Offset { x: 0, y: 6 }
  expect sheet.find_room(solid_mask(5, 5)) is none
}

test "a quick search keeps to its rows, and lowers a mask onto what's below it" {
  var sheet = Sheet.new(100)
  sheet.occupy(solid_mask(100, 13), Offset { x: 0, y: 0 }, 0)
  expect sheet.find_room_quickly(solid_mask(9, 56), 0, 100) == Offset { x: 0, y: 13 }
  expect sheet.find_room_quickly(solid_mask(9, 56), 0, 12) is none
  expect sheet.find_room_quickly(solid_mask(9, 87), 0, 100) == Offset { x: 0, y: 13 }
}

type Padding = Int where 0 <= it <= 3

test "a sheet finds the same room as the plain model" (patterns: List<Bits>, padding: Padding) {
  var sheet = Sheet.new(12), taken = List<Pixel>()
  for bits in patterns {
    mask = mask_of(bits)
    found = sheet.find_room(mask)
    expect found.map(offset => (offset.x, offset.y)) == lowest_room(taken, mask, 12, padding)

    offset = found else continue
    sheet.occupy(mask, offset, padding)
    taken.append(pixels_of(mask, offset.x, offset.y))
  }
}
