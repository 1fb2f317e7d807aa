// Finds room for a mask on one square sheet, and takes that room.

import ./mask { Mask, Span }
import ./measures { is_usable }
import ./row { Row }

// Where a mask's origin is on a sheet.
pub data Offset { x: Int, y: Int }

// A pixel is free unless it's in the margin, under a mask or in the padding around one. The rows
// stop where the top margin begins.
pub type Sheet { rows: List<Row>, usable: Span } where 0 <= usable.left, rows.size == usable.right

pub spec fn Sheet.is_free(self, x: Int, y: Int) -> Bool {
  @usable.left <= y < @usable.right and @rows[y].is_free(x)
}

// Whether a mask at an offset has the sheet's pixel (x, y).
pub spec fn covers(mask: Mask, offset: Offset, x: Int, y: Int) -> Bool {
  0 <= y - offset.y < mask.rows.size
    and any span in mask.rows[y - offset.y] { span.left <= x - offset.x < span.right }
}

// Whether a mask at an offset has a pixel within `padding` of (x, y) along both axes.
pub spec fn is_near(mask: Mask, offset: Offset, padding: Int, x: Int, y: Int) -> Bool {
  any at in 0..mask.rows.size {
    y - padding <= offset.y + at <= y + padding and spans_reach(mask.rows[at], offset.x, padding, x)
  }
}

spec fn spans_reach(spans: [Span], shift: Int, padding: Int, x: Int) -> Bool {
  any span in spans { span.left - padding <= x - shift < span.right + padding }
}

pub spec fn Sheet.fits(self, mask: Mask, offset: Offset) -> Bool {
  @usable.left <= offset.y <= @usable.right - mask.rows.size
    and every at in 0..mask.rows.size { spans_fit(@rows[offset.y + at], mask.rows[at], offset.x) }
}

spec fn spans_fit(row: Row, spans: [Span], shift: Int) -> Bool {
  every span in spans {
    every x in shift + span.left..shift + span.right { row.is_free(x) }
  }
}

pub fn Sheet.new(usable: Span) -> Sheet {
  claim every x: Int, y: Int { result.is_free(x, y) == is_usable(x, y, usable) }

  Sheet { rows: List.filled(usable.right, Row.new(usable)), usable }
}

// Whether all of a mask's pixels are free, at an offset that keeps its rows out of the margin.
pub fn Sheet.has_room_at(self, mask: Mask, offset: Offset) -> Bool {
  require @usable.left <= offset.y <= @usable.right - mask.rows.size
  claim if result { @fits(mask, offset) }

  @slide_rows(mask, offset, 1, 1, 0) == offset.x
}

// Returns the lowest offset at which all of a mask's pixels are free, and of those the leftmost.
pub fn Sheet.find_room(self, mask: Mask) -> Offset? {
  claim if result is some(offset) { @fits(mask, offset) }

  @find_room_between(mask, @usable.left, @usable.right - mask.rows.size)
}

// Trying each y in turn would be slow for a tall mask, so whole bands of them are ruled out at
// once.
fn Sheet.find_room_between(self, mask: Mask, first: Int, last: Int) -> Offset? {
  require @usable.left <= first, last <= @usable.right - mask.rows.size
  claim if result is some(offset) { @fits(mask, offset) }

  cores = mask.cores()
  var y = first
  while y <= last {
    if @search_band(mask, cores, Offset { x: @usable.left, y }, last) is some(offset) {
      return offset
    }

    y += 1 << cores.size
  }

  none
}

// Searches as many values of y as the last core has joined rows, starting at `from` and stopping
// after `last`. There's known to be no room to the left of `from`.
fn Sheet.search_band(self, mask: Mask, cores: [Mask], from: Offset, last: Int) -> Offset? {
  require @usable.left <= from.y, last <= @usable.right - mask.rows.size
  claim if result is some(offset) { @fits(mask, offset) }

  if from.y > last { return none }
  core = cores.last()
    else return Offset { x: try @leftmost_room(mask, mask.rows.size / 2, from), y: from.y }

  // Wherever in the band the mask lies, it covers the core's rows at these rows of the sheet.
  band = 1 << cores.size
  x = try @leftmost_room(core, core.rows.size / 2, Offset { ..from, y: from.y + band - 1 }, band)

  finer = cores[..cores.size - 1]
  @search_band(mask, finer, Offset { x, y: from.y }, last)
    else @search_band(mask, finer, Offset { x, y: from.y + band / 2 }, last)
}

// How many offsets a quick search tries in the height of the mask.
const tries_per_height = 8

// Is like `find_room` for a y from `lowest` to `highest`, but unless `is_close` it skips rows, and
// so may miss a tight fit.
pub fn Sheet.find_room_quickly(
  self,
  mask: Mask,
  lowest: Size,
  highest: Int,
  is_close: Bool = false,
) -> Offset? {
  claim if result is some(offset) { @fits(mask, offset) }

  (first, last) = (max(lowest, @usable.left), min(highest, @usable.right - mask.rows.size))
  if first > last { return none }
  if is_close { return @find_room_between(mask, first, last) }

  (step, lead) = (mask.rows.size / tries_per_height + 1, mask.fullest_row())
  var y = first
  loop {
    if @leftmost_room(mask, lead, Offset { x: @usable.left, y }) is some(x) {
      return @settle(mask, lead, Offset { x, y }, step)
    }

    if y == last { return none }
    y = min(y + step, last)
  }
}

// Lowers a mask into the `skipped` rows below an offset where it fits.
fn Sheet.settle(self, mask: Mask, lead: Int, offset: Offset, skipped: Int) -> Offset {
  claim if @fits(mask, offset) { @fits(mask, result) }

  var best = offset, drop = skipped
  while drop > 1 {
    drop = (drop + 1) / 2
    y = best.y - drop
    if y >= @usable.left and @leftmost_room(mask, lead, Offset { x: @usable.left, y }) is some(x) {
      best = Offset { x, y }
    }
  }

  best
}

// How many of a mask's rows are tried first, and how many times as many each later pass tries.
const sample_rows = 6
const sample_growth = 16

// Slides a mask right from an offset until it fits, with its rows `spacing` apart. Its row `lead`
// is tried before the others, which only affects the time that it takes.
fn Sheet.leftmost_room(self, mask: Mask, lead: Int, from: Offset, spacing: Int = 1) -> Int? {
  claim if result is some(x)
      and spacing == 1
      and @usable.left <= from.y <= @usable.right - mask.rows.size {
    @fits(mask, Offset { x, y: from.y })
  }

  // Neighboring rows are much alike, so a few that are far apart rule out most offsets.
  widest_step = mask.rows.size / sample_rows + 1
  var x = from.x, step = widest_step, near: Size = 0
  loop {
    start = try slide(@rows[from.y + lead * spacing], mask.rows[lead], x, edit near)
    if start + mask.width > @usable.right { return none }

    x = try @slide_rows(mask, Offset { x: start, y: from.y }, step, spacing, near)
    if x == start and step == 1 { return x }
    step = if x == start { max(step / sample_growth, 1) } else { widest_step }
  }
}

// Tries every `step`th row of a mask, and slides it by the first that doesn't fit.
fn Sheet.slide_rows(
  self,
  mask: Mask,
  from: Offset,
  step: Int,
  spacing: Int,
  first_near: Size,
) -> Int? {
  claim if result is some(x) { x >= from.x }
  claim if result == from.x and step == 1 and spacing == 1 {
    every at in 0..mask.rows.size {
      0 <= from.y + at < @rows.size and spans_fit(@rows[from.y + at], mask.rows[at], from.x)
    }
  }

  var at = 0, near = first_near
  while at < mask.rows.size {
    x = try slide(@rows[from.y + at * spacing], mask.rows[at], from.x, edit near)
    if x != from.x { return x }
    at += step
  }

  from.x
}

// Moves one row of a mask right from `start`, past offsets where it can't be. The answer is `start`
// only if it fits there.
inline fn slide(row: Row, spans: [Span], start: Int, edit near: Size) -> Int? {
  claim if result is some(x) { x >= start }
  claim if result == start { spans_fit(row, spans, start) }

  var x = start
  for span in spans {
    x = (try row.next_room(x + span.left, span.length(), edit near)) - span.left
  }

  x
}

// Takes a mask's pixels, and all that are within `padding` of one along both axes.
pub fn Sheet.occupy(edit self, mask: Mask, offset: Offset, padding: Size) {
  claim every x: Int, y: Int {
    if @is_free(x, y) {
      (old self).is_free(x, y) and not is_near(mask, offset, padding, x, y)
    }
  }

  height = mask.rows.size
  var near: Size = 0
  for y in max(offset.y - padding, 0)..min(offset.y + height + padding, @rows.size) {
    nearby = mask.rows[max(y - offset.y - padding, 0)..min(y - offset.y + padding + 1, height)]
    block_padded(edit @rows[y], nearby, offset.x, padding, edit near)
  }
}

// Takes the spans of several rows of a mask from one row of the sheet. Most of them overlap the one
// before, so they're joined first.
fn block_padded(edit row: Row, nearby: [List<Span>], shift: Int, padding: Size, edit near: Size) {
  claim every x: Int {
    if row.is_free(x) {
      (old row).is_free(x) and every spans in nearby { not spans_reach(spans, shift, padding, x) }
    }
  }

  var joined = Span { left: 0, right: 0 }
  for at, spans in nearby {
    invariant every x: Int {
      if row.is_free(x) { (old row).is_free(x) }
    }

    for i, span in spans {
      invariant every x: Int {
        if row.is_free(x) and not joined.left <= x < joined.right {
          not spans_reach(spans[..i], shift, padding, x)
            and every done in 0..at { not spans_reach(nearby[done], shift, padding, x) }
        }
      }

      padded = Span { left: shift + span.left - padding, right: shift + span.right + padding }
      if padded.left <= joined.right and joined.left <= padded.right {
        joined = Span {
          left: min(joined.left, padded.left),
          right: max(joined.right, padded.right),
        }
      } else {
        row.block(joined, edit near)
        joined = padded
      }
    }
  }

  row.block(joined, edit near)
}
