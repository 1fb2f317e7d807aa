// Tracks which pixels are still free in one row of a sheet.

import ./mask { Span }

// `gaps` are the runs of free pixels, from left to right.
pub type Row { gaps: List<Span> }
  claim every gap in @gaps { gap.left <= gap.right }
  claim every j in 0..@gaps.size {
    every i in 0..j { @gaps[i].right <= @gaps[j].left }
  }

pub spec fn Row.is_free(self, x: Int) -> Bool {
  any gap in @gaps { gap.left <= x < gap.right }
}

pub fn Row.new(width: Size, margin: Size = 0) -> Row {
  require 2 * margin <= width
  claim every x: Int { result.is_free(x) == (margin <= x < width - margin) }

  Row { gaps: [Span { left: margin, right: width - margin }] }
}

// Returns the first x, from `from` on, at which `width` pixels in a row are free.
pub fn Row.next_room(self, from: Int, width: Int) -> Int? {
  claim if result is some(start) {
    start >= from and every x in start..start + width { @is_free(x) }
  }

  for gap in @gaps[@gaps.partition_point(gap => gap.right < from + width)..] {
    x = max(from, gap.left)
    if x + width <= gap.right { return x }
  }

  none
}

// Marks some pixels as taken. They may be taken already, or lie off the sheet.
pub fn Row.block(edit self, span: Span) {
  claim every x: Int {
    if @is_free(x) { (old self).is_free(x) and not span.left <= x < span.right }
  }

  if span.left >= span.right { return }

  first = @gaps.partition_point(gap => gap.right <= span.left)
  end = @gaps.partition_point(gap => gap.left < span.right)
  if first >= end { return }

  before = Span { left: @gaps[first].left, right: span.left }
  after = Span { left: span.right, right: @gaps[end - 1].right }
  @gaps.remove_range(first, end)
  if after.left < after.right { @gaps.insert(first, after) }
  if before.left < before.right { @gaps.insert(first, before) }
}
