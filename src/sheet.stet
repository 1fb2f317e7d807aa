// Finds room for a mask on one square sheet, and takes that room.

import ./mask { Mask, Span }
import ./row { Row }

// Where a mask's origin is on a sheet.
pub data Offset { x: Int, y: Int }

// A pixel is free unless it's in the margin, under a mask or in the padding around one.
pub type Sheet { rows: List<Row>, margin: Size }

pub spec fn Sheet.is_free(self, x: Int, y: Int) -> Bool {
  @margin <= y < @rows.size - @margin and @rows[y].is_free(x)
}

// Whether a mask at an offset has the sheet's pixel (x, y).
pub spec fn covers(mask: Mask, offset: Offset, x: Int, y: Int) -> Bool {
  0 <= y - offset.y < mask.rows.size
    and any span in mask.rows[y - offset.y] { span.left <= x - offset.x < span.right }
}

// Whether a mask at an offset has a pixel within `padding` of (x, y) along both axes.
pub spec fn is_near(mask: Mask, offset: Offset, padding: Int, x: Int, y: Int) -> Bool {
  any at in 0..mask.rows.size {
    y - padding <= offset.y + at <= y + padding and spans_reach(mask.rows[at], offset.x, padding, x)
  }
}

spec fn spans_reach(spans: [Span], shift: Int, padding: Int, x: Int) -> Bool {
  any span in spans { span.left - padding <= x - shift < span.right + padding }
}

pub spec fn Sheet.fits(self, mask: Mask, offset: Offset) -> Bool {
  @margin <= offset.y <= @rows.size - @margin - mask.rows.size
    and every at in 0..mask.rows.size { spans_fit(@rows[offset.y + at], mask.rows[at], offset.x) }
}

spec fn spans_fit(row: Row, spans: [Span], shift: Int) -> Bool {
  every span in spans {
    every x in shift + span.left..shift + span.right { row.is_free(x) }
  }
}

pub fn Sheet.new(size: Size, margin: Size = 0) -> Sheet {
  claim every x: Int, y: Int {
    result.is_free(x, y) == (margin <= x < size - margin and margin <= y < size - margin)
  }

  Sheet { rows: List.filled(size, Row.new(size, margin)), margin }
}

// Where the margin begins, on the right and at the top.
fn Sheet.far_edge(self) -> Int { @rows.size - @margin }

// Whether all of a mask's pixels are free, at an offset that keeps its rows out of the margin.
pub fn Sheet.has_room_at(self, mask: Mask, offset: Offset) -> Bool {
  require @margin <= offset.y <= @far_edge() - mask.rows.size
  claim if result { @fits(mask, offset) }

  @slide_rows(mask, offset.x, offset.y, 1) == offset.x
}

// Returns the lowest offset at which all of a mask's pixels are free, and of those the leftmost.
pub fn Sheet.find_room(self, mask: Mask) -> Offset? {
  claim if result is some(offset) { @fits(mask, offset) }

  for y in @margin..=@far_edge() - mask.rows.size {
    if @leftmost_room(mask, y) is some(x) { return Offset { x, y } }
  }

  none
}

// How many offsets a quick search tries in the height of the mask.
const tries_per_height = 8

// Is like `find_room` for a y from `lowest` to `highest`, but unless `is_close` it skips rows, and
// so may miss a tight fit.
pub fn Sheet.find_room_quickly(
  self,
  mask: Mask,
  lowest: Size,
  highest: Int,
  is_close: Bool = false,
) -> Offset? {
  claim if result is some(offset) { @fits(mask, offset) }

  step = if is_close { 1 } else { mask.rows.size / tries_per_height + 1 }
  (first, last) = (max(lowest, @margin), min(highest, @far_edge() - mask.rows.size))
  if first > last { return none }

  var y = first
  loop {
    if @leftmost_room(mask, y) is some(x) { return @settle(mask, Offset { x, y }, step) }
    if y == last { return none }
    y = min(y + step, last)
  }
}

// Lowers a mask into the `skipped` rows below an offset where it fits.
fn Sheet.settle(self, mask: Mask, offset: Offset, skipped: Int) -> Offset {
  claim if @fits(mask, offset) { @fits(mask, result) }

  var best = offset, drop = skipped
  while drop > 1 {
    drop = (drop + 1) / 2
    y = best.y - drop
    if y >= @margin and @leftmost_room(mask, y) is some(x) { best = Offset { x, y } }
  }

  best
}

// How many of a mask's rows are tried before the rest.
const sample_rows = 6

fn Sheet.leftmost_room(self, mask: Mask, y: Int) -> Int? {
  require @margin <= y <= @far_edge() - mask.rows.size
  claim if result is some(x) { @fits(mask, Offset { x, y }) }

  height = mask.rows.size
  step = height / sample_rows + 1
  var x: Int = @margin
  loop {
    // Neighboring rows are much alike, so a few that are far apart rule out most offsets.
    start = x
    x = try slide(@rows[y + height / 2], mask.rows[height / 2], x)
    x = try @slide_rows(mask, x, y, step)
    if x > start { continue }

    x = try @slide_rows(mask, x, y, 1)
    if x + mask.width > @far_edge() { return none }
    if x == start { return x }
  }
}

// Slides a mask by every `step`th row.
fn Sheet.slide_rows(self, mask: Mask, start: Int, y: Int, step: Int) -> Int? {
  claim if result is some(x) { x >= start }
  claim if result == start and step == 1 {
    every at in 0..mask.rows.size {
      0 <= y + at < @rows.size and spans_fit(@rows[y + at], mask.rows[at], start)
    }
  }

  var x = start, at = 0
  while at < mask.rows.size {
    x = try slide(@rows[y + at], mask.rows[at], x)
    at += step
  }

  x
}

// Moves one row of a mask right from `start`, past offsets where it can't be. The answer is `start`
// only if it fits there.
fn slide(row: Row, spans: [Span], start: Int) -> Int? {
  claim if result is some(x) { x >= start }
  claim if result == start { spans_fit(row, spans, start) }

  var x = start
  for span in spans {
    x = (try row.next_room(x + span.left, span.right - span.left)) - span.left
  }

  x
}

// Takes a mask's pixels, and all that are within `padding` of one along both axes.
pub fn Sheet.occupy(edit self, mask: Mask, offset: Offset, padding: Size) {
  claim every x: Int, y: Int {
    if @is_free(x, y) {
      (old self).is_free(x, y) and not is_near(mask, offset, padding, x, y)
    }
  }

  height = mask.rows.size
  for y in max(offset.y - padding, 0)..min(offset.y + height + padding, @rows.size) {
    nearby = mask.rows[max(y - offset.y - padding, 0)..min(y - offset.y + padding + 1, height)]
    block_padded(edit @rows[y], nearby, offset.x, padding)
  }
}

// Takes the spans of several rows of a mask from one row of the sheet. Most of them overlap the one
// before, so they're joined first.
fn block_padded(edit row: Row, nearby: [List<Span>], shift: Int, padding: Size) {
  claim every x: Int {
    if row.is_free(x) {
      (old row).is_free(x) and every spans in nearby { not spans_reach(spans, shift, padding, x) }
    }
  }

  var joined = Span { left: 0, right: 0 }
  for at, spans in nearby {
    invariant every x: Int {
      if row.is_free(x) { (old row).is_free(x) }
    }

    for i, span in spans {
      invariant every x: Int {
        if row.is_free(x) and not joined.left <= x < joined.right {
          not spans_reach(spans[..i], shift, padding, x)
            and every done in 0..at { not spans_reach(nearby[done], shift, padding, x) }
        }
      }

      padded = Span { left: shift + span.left - padding, right: shift + span.right + padding }
      if padded.left <= joined.right and joined.left <= padded.right {
        joined = Span {
          left: min(joined.left, padded.left),
          right: max(joined.right, padded.right),
        }
      } else {
        row.block(joined)
        joined = padded
      }
    }
  }

  row.block(joined)
}
