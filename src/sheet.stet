// Finds room for a mask on one square sheet, and takes that room.

import ./mask { Mask, Span }
import ./measures { is_usable }
import ./probe { Probe, fits_rows }
import ./row { Row }

// Where a mask's origin is on a sheet.
pub data Offset { x: Int, y: Int }

// A pixel is free unless it's in the margin, under a mask or in the padding around one. The rows
// stop where the top margin begins.
pub type Sheet { rows: List<Row>, usable: Span } where 0 <= usable.left, rows.size == usable.right

pub spec fn Sheet.is_free(self, x: Int, y: Int) -> Bool {
  @usable.left <= y < @usable.right and @rows[y].is_free(x)
}

// Whether a mask at an offset has the sheet's pixel (x, y).
pub spec fn covers(mask: Mask, offset: Offset, x: Int, y: Int) -> Bool {
  0 <= y - offset.y < mask.rows.size
    and any span in mask.rows[y - offset.y] { span.left <= x - offset.x < span.right }
}

// Whether a mask at an offset has a pixel within `padding` of (x, y) along both axes.
pub spec fn is_near(mask: Mask, offset: Offset, padding: Int, x: Int, y: Int) -> Bool {
  any at in 0..mask.rows.size {
    y - padding <= offset.y + at <= y + padding and spans_reach(mask.rows[at], offset.x, padding, x)
  }
}

spec fn spans_reach(spans: [Span], shift: Int, padding: Int, x: Int) -> Bool {
  any span in spans { span.left - padding <= x - shift < span.right + padding }
}

pub spec fn Sheet.fits(self, mask: Mask, offset: Offset) -> Bool {
  @usable.left <= offset.y <= @usable.right - mask.rows.size and fits_rows(@rows, mask, offset)
}

pub fn Sheet.new(usable: Span) -> Sheet {
  claim every x: Int, y: Int { result.is_free(x, y) == is_usable(x, y, usable) }

  Sheet { rows: List.filled(usable.right, Row.new(usable)), usable }
}

// Whether all of a mask's pixels are free, at an offset that keeps its rows out of the margin.
pub fn Sheet.has_room_at(self, mask: Mask, offset: Offset) -> Bool {
  require @usable.left <= offset.y <= @usable.right - mask.rows.size
  claim if result { @fits(mask, offset) }

  var gap_hint: Size = 0
  for at, spans in mask.rows {
    if @rows[offset.y + at].slide(spans, offset.x, edit gap_hint) != offset.x { return false }
  }

  true
}

// How closely to look for room.
pub type Search =
  // It skips rows, and so may miss a tight fit.
  | quick
  // It misses nothing, but takes several times as long.
  | close

// Returns the lowest offset at which all of a mask's pixels are free, and of those the leftmost.
pub fn Sheet.find_room(self, mask: Mask) -> Offset? {
  claim if result is some(offset) { @fits(mask, offset) }

  @search_closely(mask, @usable.left, @usable.right - mask.rows.size)
}

// Is like `find_room`, for a y from `lowest` to `highest`.
pub fn Sheet.find_room_between(
  self,
  mask: Mask,
  lowest: Size,
  highest: Int,
  search: Search,
) -> Offset? {
  claim if result is some(offset) { @fits(mask, offset) }

  (first, last) = (max(lowest, @usable.left), min(highest, @usable.right - mask.rows.size))
  if first > last { return none }
  match search {
    :quick => @search_quickly(mask, first, last)
    :close => @search_closely(mask, first, last)
  }
}

// Trying each y in turn would be slow for a tall mask, so whole bands of them are ruled out at
// once.
fn Sheet.search_closely(self, mask: Mask, first: Int, last: Int) -> Offset? {
  require @usable.left <= first, last <= @usable.right - mask.rows.size
  claim if result is some(offset) { @fits(mask, offset) }

  cores = mask.cores()
  var y = first
  while y <= last {
    if @search_band(mask, cores, Offset { x: @usable.left, y }, last) is some(offset) {
      return offset
    }

    y += 1 << cores.size
  }

  none
}

// Searches the band that starts at `from`, but not past `last`. The last core rules out the places
// on its left, and then each half is searched with the finer ones, down to a single y.
fn Sheet.search_band(self, mask: Mask, cores: [Mask], from: Offset, last: Int) -> Offset? {
  require @usable.left <= from.y, last <= @usable.right - mask.rows.size
  claim if result is some(offset) { @fits(mask, offset) }
  decreases cores.size

  if from.y > last { return none }
  core = cores.last() else {
    whole = Probe.of_mask(mask, lead_row: mask.rows.size / 2)
    return Offset { x: try @leftmost_room(whole, from), y: from.y }
  }

  band = 1 << cores.size
  x = try @leftmost_room(Probe.of_core(core, band), from)
  finer = cores[..cores.size - 1]
  @search_band(mask, finer, Offset { x, y: from.y }, last)
    else @search_band(mask, finer, Offset { x, y: from.y + band / 2 }, last)
}

// How many offsets a quick search tries in the height of the mask.
const tries_per_height = 8

fn Sheet.search_quickly(self, mask: Mask, first: Int, last: Int) -> Offset? {
  require @usable.left <= first <= last <= @usable.right - mask.rows.size
  claim if result is some(offset) { @fits(mask, offset) }

  probe = Probe.of_mask(mask, lead_row: mask.fullest_row())
  skip = mask.rows.size / tries_per_height + 1
  var y = first
  loop {
    if @leftmost_room(probe, Offset { x: @usable.left, y }) is some(x) {
      return @settle(probe, Offset { x, y }, skip)
    }

    if y == last { return none }
    y = min(y + skip, last)
  }
}

// Lowers a mask into the `skipped` rows below an offset where it fits.
fn Sheet.settle(self, probe: Probe, offset: Offset, skipped: Int) -> Offset {
  claim if probe.band == 1 and @fits(probe.mask, offset) { @fits(probe.mask, result) }

  var best = offset, drop = skipped
  while drop > 1 {
    drop = (drop + 1) / 2
    y = best.y - drop
    if y >= @usable.left and @leftmost_room(probe, Offset { x: @usable.left, y }) is some(x) {
      best = Offset { x, y }
    }
  }

  best
}

fn Sheet.leftmost_room(self, probe: Probe, from: Offset) -> Int? {
  claim if result is some(x)
      and probe.band == 1
      and @usable.left <= from.y <= @usable.right - probe.mask.rows.size {
    @fits(probe.mask, Offset { x, y: from.y })
  }

  probe.slide_to_room(@rows, from, @usable.right)
}

// Takes a mask's pixels, and all that are within `padding` of one along both axes.
pub fn Sheet.occupy(edit self, mask: Mask, offset: Offset, padding: Size) {
  claim every x: Int, y: Int {
    if @is_free(x, y) {
      (old self).is_free(x, y) and not is_near(mask, offset, padding, x, y)
    }
  }

  height = mask.rows.size
  var gap_hint: Size = 0
  for y in max(offset.y - padding, 0)..min(offset.y + height + padding, @rows.size) {
    nearby = mask.rows[max(y - offset.y - padding, 0)..min(y - offset.y + padding + 1, height)]
    block_padded(edit @rows[y], nearby, offset.x, padding, edit gap_hint)
  }
}

// Takes the spans of several rows of a mask from one row of the sheet. Most of them overlap the one
// before, so they're joined first.
fn block_padded(
  edit row: Row,
  nearby: [List<Span>],
  shift: Int,
  padding: Size,
  edit gap_hint: Size,
) {
  claim every x: Int {
    if row.is_free(x) {
      (old row).is_free(x) and every spans in nearby { not spans_reach(spans, shift, padding, x) }
    }
  }

  var joined = Span { left: 0, right: 0 }
  for at, spans in nearby {
    invariant every x: Int {
      if row.is_free(x) { (old row).is_free(x) }
    }

    for i, span in spans {
      invariant every x: Int {
        if row.is_free(x) and not joined.left <= x < joined.right {
          not spans_reach(spans[..i], shift, padding, x)
            and every done in 0..at { not spans_reach(nearby[done], shift, padding, x) }
        }
      }

      padded = Span { left: shift + span.left - padding, right: shift + span.right + padding }
      if padded.left <= joined.right and joined.left <= padded.right {
        joined = Span {
          left: min(joined.left, padded.left),
          right: max(joined.right, padded.right),
        }
      } else {
        row.block(joined, edit gap_hint)
        joined = padded
      }
    }
  }

  row.block(joined, edit gap_hint)
}
