// Tracks which pixels are still free in one row of a sheet.

import ./mask { Span }

// `gaps` are the runs of free pixels, from left to right.
pub type Row { gaps: List<Span> }
  claim every gap in @gaps { gap.left <= gap.right }
  claim every j in 0..@gaps.size {
    every i in 0..j { @gaps[i].right <= @gaps[j].left }
  }

pub spec fn Row.is_free(self, x: Int) -> Bool {
  any gap in @gaps { gap.left <= x < gap.right }
}

// Whether all the pixels of some spans are free, once they're moved right by `shift`.
pub spec fn Row.fits(self, spans: [Span], shift: Int) -> Bool {
  every span in spans {
    every x in shift + span.left..shift + span.right { @is_free(x) }
  }
}

pub fn Row.new(free: Span) -> Row {
  require free.left <= free.right
  claim every x: Int { result.is_free(x) == (free.left <= x < free.right) }

  Row { gaps: [free] }
}

// How many gaps are tried in turn, before the whole row is searched.
const gaps_after_hint = 8

// Returns the index of the first gap that has a pixel from x on, or else the number of gaps. It's
// quick if that's `gap_hint` or just after it. Neighboring rows are much alike, so a caller keeps
// the hint from one to the next.
inline fn Row.first_from(self, x: Int, gap_hint: Size) -> Size {
  claim result <= @gaps.size and every i, gap in @gaps { (i < result) == (gap.right <= x) }

  if gap_hint < @gaps.size and (gap_hint == 0 or @gaps[gap_hint - 1].right <= x) {
    for at in gap_hint..min(gap_hint + gaps_after_hint, @gaps.size) {
      if @gaps[at].right > x { return at }
    }
  }

  @gaps.partition_point(gap => gap.right <= x)
}

// Returns the first x, from `from` on, at which `width` pixels in a row are free.
inline fn Row.next_room(self, from: Int, width: Int, edit gap_hint: Size) -> Int? {
  claim if result is some(start) {
    start >= from and every x in start..start + width { @is_free(x) }
  }

  for at in @first_from(from + width - 1, gap_hint)..@gaps.size {
    x = max(from, @gaps[at].left)
    if x + width <= @gaps[at].right {
      gap_hint = at
      return x
    }
  }

  none
}

// Moves one row of a mask right from `start`, past offsets where it can't be. The answer is `start`
// only if it fits there.
pub inline fn Row.slide(self, spans: [Span], start: Int, edit gap_hint: Size) -> Int? {
  claim if result is some(x) { x >= start }
  claim if result == start { @fits(spans, start) }

  var x = start
  for span in spans {
    x = (try @next_room(x + span.left, span.length(), edit gap_hint)) - span.left
  }

  x
}

// Marks some pixels as taken. They may be taken already, or lie off the sheet.
pub fn Row.block(edit self, span: Span, edit gap_hint: Size) {
  claim every x: Int {
    if @is_free(x) { (old self).is_free(x) and not span.left <= x < span.right }
  }

  if span.left >= span.right { return }

  first = @first_from(span.left, gap_hint)
  gap_hint = first
  var end = first
  while end < @gaps.size and @gaps[end].left < span.right { end += 1 }
  if first == end { return }

  // Most often a gap is just narrowed, and then those after it needn't move.
  before = Span { left: @gaps[first].left, right: span.left }
  after = Span { left: span.right, right: @gaps[end - 1].right }
  if end > first + 1 { @gaps.remove_range(first + 1, end) }
  if before.left < before.right {
    @gaps[first] = before
    if after.left < after.right { @gaps.insert(first + 1, after) }
  } else if after.left < after.right {
    @gaps[first] = after
  } else {
    @gaps.remove_range(first, first + 1)
  }
}
