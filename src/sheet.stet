// Finds room for a mask on one square sheet, and takes that room.

import ./mask { Mask, Span }
import ./row { Row }

// Where a mask's origin is on a sheet.
pub data Offset { x: Int, y: Int }

// A pixel is free if it's neither under a mask nor in the padding around one.
pub type Sheet { rows: List<Row> }

pub fn Sheet.new(size: Size) -> Sheet { Sheet { rows: List.filled(size, Row.new(size)) } }

// Returns the lowest offset at which all of a mask's pixels are free, and of those the leftmost.
pub fn Sheet.find_room(self, mask: Mask) -> Offset? {
  for y in 0..=@rows.size - mask.rows.size {
    if @leftmost_room(mask, y) is some(x) { return Offset { x, y } }
  }

  none
}

fn Sheet.leftmost_room(self, mask: Mask, y: Int) -> Int? {
  var x = 0
  loop {
    start = x
    for at, spans in mask.rows { x = try slide(@rows[y + at], spans, x) }
    if x + mask.width > @rows.size { return none }
    if x == start { return x }
  }
}

// Moves one row of a mask right from `start`, past offsets where it can't be. The answer is `start`
// only if it fits there.
fn slide(row: Row, spans: [Span], start: Int) -> Int? {
  var x = start
  for span in spans {
    x = (try row.next_room(x + span.left, span.right - span.left)) - span.left
  }

  x
}

// Takes a mask's pixels, and all that are within `padding` of one along both axes.
pub fn Sheet.occupy(edit self, mask: Mask, offset: Offset, padding: Int) {
  for at, spans in mask.rows {
    for y in max(offset.y + at - padding, 0)..min(offset.y + at + padding + 1, @rows.size) {
      for span in spans {
        @rows[y].block(Span {
          left: offset.x + span.left - padding,
          right: offset.x + span.right + padding,
        })
      }
    }
  }
}
