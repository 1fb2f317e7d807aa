// Tracks which pixels are still free in one row of a sheet.

import ./mask { Span }

// `gaps` are the runs of free pixels, from left to right.
pub type Row { gaps: List<Span> }
  claim every gap in @gaps { gap.left <= gap.right }
  claim every j in 0..@gaps.size {
    every i in 0..j { @gaps[i].right <= @gaps[j].left }
  }

pub spec fn Row.is_free(self, x: Int) -> Bool {
  any gap in @gaps { gap.left <= x < gap.right }
}

pub fn Row.new(free: Span) -> Row {
  require free.left <= free.right
  claim every x: Int { result.is_free(x) == (free.left <= x < free.right) }

  Row { gaps: [free] }
}

// How many gaps are tried in turn, before the whole row is searched.
const nearby_gaps = 8

// Returns the index of the first gap that has a pixel from x on, or else the number of gaps. It's
// quick if that's `near` or just after it. Neighboring rows are much alike, so a caller keeps that
// index from one to the next.
inline fn Row.first_from(self, x: Int, near: Size) -> Size {
  claim result <= @gaps.size and every i, gap in @gaps { (i < result) == (gap.right <= x) }

  if near < @gaps.size and (near == 0 or @gaps[near - 1].right <= x) {
    for at in near..min(near + nearby_gaps, @gaps.size) {
      if @gaps[at].right > x { return at }
    }
  }

  @gaps.partition_point(gap => gap.right <= x)
}

// Returns the first x, from `from` on, at which `width` pixels in a row are free.
pub inline fn Row.next_room(self, from: Int, width: Int, edit near: Size) -> Int? {
  claim if result is some(start) {
    start >= from and every x in start..start + width { @is_free(x) }
  }

  for at in @first_from(from + width - 1, near)..@gaps.size {
    x = max(from, @gaps[at].left)
    if x + width <= @gaps[at].right {
      near = at
      return x
    }
  }

  none
}

// Marks some pixels as taken. They may be taken already, or lie off the sheet.
pub fn Row.block(edit self, span: Span, edit near: Size) {
  claim every x: Int {
    if @is_free(x) { (old self).is_free(x) and not span.left <= x < span.right }
  }

  if span.left >= span.right { return }

  first = @first_from(span.left, near)
  near = first
  var end = first
  while end < @gaps.size and @gaps[end].left < span.right { end += 1 }
  if first == end { return }

  // Most often a gap is just narrowed, and then those after it needn't move.
  before = Span { left: @gaps[first].left, right: span.left }
  after = Span { left: span.right, right: @gaps[end - 1].right }
  if end > first + 1 { @gaps.remove_range(first + 1, end) }
  if before.left < before.right {
    @gaps[first] = before
    if after.left < after.right { @gaps.insert(first + 1, after) }
  } else if after.left < after.right {
    @gaps[first] = after
  } else {
    @gaps.remove_range(first, first + 1)
  }
}
