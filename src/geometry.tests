import /tests/shapes { rectangle, ring }

test "an area's sign says which way the ring runs" {
  expect signed_area(rectangle(1, 1, 3, 2)) == 6.0
  expect signed_area(rectangle(1, 1, 3, 2).reversed()) == -6.0
  expect signed_area(ring([(0, 0), (5, 5)])) == 0.0
}

test "a small ring far from the origin keeps its area" {
  expect signed_area(rectangle(1_000_000_000_000, 1_000_000_000_000, 1, 3)) == 3.0
}

test "bounds reach the outermost points" {
  var bounds = Bounds.empty()
  bounds.include(ring([(1, 2), (-3, 4), (5, 3)]))
  expect (bounds.width(), bounds.height()) == (8.0, 2.0)
  expect bounds.center() == Point { x: 1.0, y: 3.0 }
}

fn turned(degrees: F64, mirror: Mirror = :unflipped) -> Point {
  Transform.about(Point { x: 1.0, y: 1.0 }, 2.0, degrees, mirror).apply(Point { x: 4.0, y: 2.0 })
}

test "quarter turns are exact, however they're written" {
  expect turned(each(0.0, 360.0)) == Point { x: 6.0, y: 2.0 }
  expect turned(each(90.0, -270.0)) == Point { x: -2.0, y: 6.0 }
  expect turned(180.0) == Point { x: -6.0, y: -2.0 }
  expect turned(-90.0) == Point { x: 2.0, y: -6.0 }
}

test "a point is flipped before it's turned" {
  expect turned(90.0, :left_right) == Point { x: -2.0, y: -6.0 }
  expect turned(90.0, :top_bottom) == Point { x: 2.0, y: 6.0 }
  expect turned(90.0, :both) == Point { x: 2.0, y: -6.0 }
}

test "other angles turn the same way" {
  point = turned(89.999)
  expect point.x.is_near(-2.0, 0.001) and point.y.is_near(6.0, 0.001)
}
