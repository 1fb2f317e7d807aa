// A plain model of a sheet, which keeps a list of pixels and tries every offset.

import /src/mask { Mask, Span }

pub type Pixel = (Int, Int)

// Makes a mask that's 4 pixels wide from 12 bits, with a span for each bit that's set.
pub type Bits = Int where 1 <= it < 4096

pub fn mask_of(bits: Bits) -> Mask {
  var rows = List<List<Span>>(), width = 0
  for bit in 0..12 {
    if ((bits >> bit) & 1) == 0 { continue }
    rows.grow_to(bit / 4 + 1, [])
    rows[bit / 4].push(Span { left: bit % 4, right: bit % 4 + 1 })
    width = max(width, bit % 4 + 1)
  }

  Mask { width, rows }
}

pub fn solid_mask(width: Int, height: Int) -> Mask {
  Mask { width, rows: List.filled(height, [Span { left: 0, right: width }]) }
}

pub fn pixels_of(mask: Mask, x: Int, y: Int) -> List<Pixel> {
  var pixels = List<Pixel>()
  for at, row in mask.rows {
    for span in row {
      for column in span.left..span.right { pixels.push((x + column, y + at)) }
    }
  }

  pixels
}

pub fn are_apart(first: [Pixel], second: [Pixel], padding: Int) -> Bool {
  first.all(a => second.all(b => max((a.0 - b.0).abs(), (a.1 - b.1).abs()) > padding))
}

pub fn lowest_room(taken: [Pixel], mask: Mask, size: Int, padding: Int) -> Pixel? {
  for y in 0..=size - mask.rows.size {
    for x in 0..=size - mask.width {
      if are_apart(pixels_of(mask, x, y), taken, padding) { return (x, y) }
    }
  }

  none
}

// Repeats each row, so that the mask is tall enough for a search to skip rows.
pub fn stretched(mask: Mask, times: Size) -> Mask {
  Mask { ..mask, rows: mask.rows.flat_map(row => List.filled(times, row)) }
}
