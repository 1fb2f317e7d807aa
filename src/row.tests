type Column = Int where -3 <= it <= 22
type Width = Int where 1 <= it <= 6
type Hint = Int where 0 <= it <= 12

test "a row finds the same room as a list of pixels does, wherever it looks first" (
  blocked: List<(Column, Width, Hint)>,
) {
  var row = Row.new(Span { left: 0, right: 20 }), free = [true; 20]
  for (left, width, hint) in blocked {
    var gap_hint: Size = hint
    row.block(Span { left, right: left + width }, edit gap_hint)
    for x in max(left, 0)..min(left + width, 20) { free[x] = false }

    for from in 0..=20 {
      for wanted in [1, 2, 5] {
        expected = List
          .filled_by(21 - wanted, x => x)
          .first_where(x => { x >= from and free[x..x + wanted].all(pixel => pixel) })

        gap_hint = hint
        expect row.next_room(from, wanted, edit gap_hint) == expected
      }
    }
  }
}

test "a row finds a gap that's far from where it looks first" {
  var row = Row.new(Span { left: 0, right: 60 }), gap_hint: Size = 0
  for i in 0..30 {
    row.block(Span { left: 2 * i, right: 2 * i + 1 }, edit gap_hint)
  }

  gap_hint = each(0..=31)
  from = each(0..60)
  expect row.next_room(from, 1, edit gap_hint) == from / 2 * 2 + 1
}
