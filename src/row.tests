type Column = Int where -3 <= it <= 22
type Width = Int where 1 <= it <= 6

test "a row finds the same room as a list of pixels does" (blocked: List<(Column, Width)>) {
  var row = Row.new(20), free = [true; 20]
  for (left, width) in blocked {
    row.block(Span { left, right: left + width })
    for x in max(left, 0)..min(left + width, 20) { free[x] = false }

    for from in 0..=20 {
      for wanted in [1, 2, 5] {
        expected = List
          .filled_by(21 - wanted, x => x)
          .first_where(x => { x >= from and free[x..x + wanted].all(pixel => pixel) })

        expect row.next_room(from, wanted) == expected
      }
    }
  }
}
