import /tests/pixels { Bits, Pixel, lowest_room, mask_of, pixels_of, solid_mask, stretched }

fn empty_sheet(size: Int, margin: Int = 0) -> Sheet {
  Sheet.new(Span { left: margin, right: size - margin })
}

test "a mask may fill the sheet, since the edges need no padding" {
  expect empty_sheet(8).find_room(solid_mask(8, 8)) == Offset { x: 0, y: 0 }
  expect empty_sheet(8).find_room(solid_mask(9, 1)) is none
  expect empty_sheet(8).find_room(solid_mask(1, 9)) is none
}

test "a mask may lie right against the margin, but not in it" {
  sheet = empty_sheet(12, 2)
  expect sheet.find_room(solid_mask(8, 8)) == Offset { x: 2, y: 2 }
  expect sheet.find_room_between(solid_mask(8, 8), 0, 12, :quick) == Offset { x: 2, y: 2 }

  larger = each(solid_mask(9, 1), solid_mask(1, 9))
  expect sheet.find_room(larger) is none
  expect sheet.find_room_between(larger, 0, 12, :quick) is none
}

test "the next mask is just the padding away" {
  var sheet = empty_sheet(10)
  sheet.occupy(solid_mask(4, 4), Offset { x: 0, y: 0 }, 2)
  expect sheet.find_room(solid_mask(4, 4)) == Offset { x: 6, y: 0 }
  expect sheet.find_room(solid_mask(5, 4)) == Offset { x: 0, y: 6 }
  expect sheet.find_room(solid_mask(5, 5)) is none
}

test "a quick search keeps to its rows, and lowers a mask onto what's below it" {
  var sheet = empty_sheet(100)
  sheet.occupy(solid_mask(100, 13), Offset { x: 0, y: 0 }, 0)
  expect sheet.find_room_between(solid_mask(9, 56), 0, 100, :quick) == Offset { x: 0, y: 13 }
  expect sheet.find_room_between(solid_mask(9, 56), 0, 12, :quick) is none
  expect sheet.find_room_between(solid_mask(9, 87), 0, 100, :quick) == Offset { x: 0, y: 13 }
}

type Padding = Int where 0 <= it <= 3

test "a sheet finds the same room as the plain model" (patterns: List<Bits>, padding: Padding) {
  var sheet = empty_sheet(12), taken = List<Pixel>()
  for bits in patterns {
    mask = mask_of(bits)
    found = sheet.find_room(mask)
    expect found.map(offset => (offset.x, offset.y)) == lowest_room(taken, mask, 12, padding)

    offset = found else continue
    sheet.occupy(mask, offset, padding)
    taken.append(pixels_of(mask, offset.x, offset.y))
  }
}

type Stretch = Int where 1 <= it <= 13
type Lean = Int where 0 <= it <= 6

// Moves each row of a mask right, by up to `lean` pixels at its top.
fn leaning(mask: Mask, lean: Int) -> Mask {
  rows = List.filled_by(mask.rows.size, y => {
    shift = y * lean / mask.rows.size
    mask.rows[y].map(span => Span { left: span.left + shift, right: span.right + shift })
  })

  Mask { rows, width: rows.flatten().map(span => span.right).max() else panic("it has a pixel") }
}

// Tries every offset, against a grid of the pixels that are taken or in the padding.
fn lowest_on_grid(is_taken: [List<Bool>], mask: Mask, lowest: Int, highest: Int) -> Offset? {
  pixels = pixels_of(mask, 0, 0)
  for y in lowest..=min(highest, is_taken.size - mask.rows.size) {
    for x in 0..=is_taken.size - mask.width {
      if not pixels.any(((u, v)) => is_taken[y + v][x + u]) { return Offset { x, y } }
    }
  }

  none
}

test "ruling out bands of rows misses no room for a tall, slanted or hollow mask" (
  patterns: List<(Bits, Stretch, Lean, Stretch)>,
  padding: Padding,
) {
  set_time_limit(120s)
  size = 44
  var sheet = empty_sheet(size), is_taken = List.filled(size, List.filled(size, false))
  for (bits, stretch, lean, lowest) in patterns {
    mask = leaning(stretched(mask_of(bits), stretch), lean)
    expect sheet.find_room(mask) == lowest_on_grid(is_taken, mask, 0, size)

    found = sheet.find_room_between(mask, lowest, 2 * lowest, :close)
    expect found == lowest_on_grid(is_taken, mask, lowest, 2 * lowest)

    offset = found else continue
    sheet.occupy(mask, offset, padding)
    for (x, y) in pixels_of(mask, offset.x, offset.y) {
      for v in max(y - padding, 0)..min(y + padding + 1, size) {
        is_taken[v][max(x - padding, 0)..min(x + padding + 1, size)].fill(true)
      }
    }
  }
}
