// Slides a mask right along a sheet's rows, until it comes to room for it.

import ./mask { Mask }
import ./row { Row }
import ./sheet { Offset }

// What's slid, which is a whole mask or one of its cores.
pub type Probe {
  pub readonly mask: read Mask,
  // How many values of y it tries at once. That's 1 for a whole mask, and for a core it's how many
  // of the mask's rows went into each of its own.
  pub readonly band: Int,
  // The row that's tried before the others, which only affects the time that it takes.
  lead_row: Int,
}

// Where it finds room, the mask fits.
pub fn Probe.of_mask(mask: Mask, lead_row: Int) -> Probe { Probe { mask, band: 1, lead_row } }

// To the left of where it finds room, the core's mask fits at no y of the band.
pub fn Probe.of_core(core: Mask, band: Int) -> Probe {
  Probe { mask: core, band, lead_row: core.rows.size / 2 }
}

pub spec fn fits_rows(rows: [Row], mask: Mask, offset: Offset) -> Bool {
  every at in 0..mask.rows.size {
    0 <= offset.y + at < rows.size and rows[offset.y + at].fits(mask.rows[at], offset.x)
  }
}

// How many of a probe's rows are tried first, and how many times as many each later pass tries.
const sample_rows = 6
const sample_growth = 16

// Returns the first x, from that of `from` on, at which the probe fits and stays left of `right`.
pub fn Probe.slide_to_room(self, rows: [Row], from: Offset, right: Int) -> Int? {
  claim if result is some(x) and @band == 1 { fits_rows(rows, @mask, Offset { x, y: from.y }) }

  // Neighboring rows are much alike, so a few that are far apart rule out most offsets.
  widest_stride = @mask.rows.size / sample_rows + 1
  var x = from.x, stride = widest_stride, gap_hint: Size = 0
  loop {
    start = try @slide_row(@lead_row, rows, Offset { x, y: from.y }, edit gap_hint)
    if start + @mask.width > right { return none }

    x = try @slide_sample(stride, rows, Offset { x: start, y: from.y }, gap_hint)
    if x == start and stride == 1 { return x }
    stride = if x == start { max(stride / sample_growth, 1) } else { widest_stride }
  }
}

// Tries every `stride`th row of the probe, and slides it by the first that doesn't fit.
fn Probe.slide_sample(self, stride: Int, rows: [Row], from: Offset, first_hint: Size) -> Int? {
  claim if result is some(x) { x >= from.x }
  claim if result == from.x and stride == 1 and @band == 1 { fits_rows(rows, @mask, from) }

  var at = 0, gap_hint = first_hint
  while at < @mask.rows.size {
    x = try @slide_row(at, rows, from, edit gap_hint)
    if x != from.x { return x }
    at += stride
  }

  from.x
}

inline fn Probe.slide_row(self, at: Int, rows: [Row], from: Offset, edit gap_hint: Size) -> Int? {
  // Wherever in the band the mask lies, it covers a core's row at this row of the sheet.
  y = from.y + @band - 1 + at * @band
  rows[y].slide(@mask.rows[at], from.x, edit gap_hint)
}
