test "it doesn't matter where a shape is drawn, or if a segment is repeated" {
  first = Segment { side: :top, x: 4, y: 7 }
  expect Shape.of([first, Segment { ..first, x: 5 }, first]) == Shape.horizontal(2)
}

test "a straight wall is the same shape when it's drawn from its other end" {
  expect Shape.of(Shape.horizontal(2).segments.reversed()) == Shape.horizontal(2)
}

test "a straight wall has joints everywhere but at its ends" {
  expect joints_of(Shape.horizontal(1).segments).is_empty()
  expect joints_of(Shape.vertical(3).segments) == [Post { x: 0, y: 1 }, Post { x: 0, y: 2 }]
  expect posts_of(Shape.vertical(3).segments).size == 4
}

test "an L has a joint at its corner" {
  corner = [Segment { side: :left, x: 0, y: 0 }, Segment { side: :top, x: 0, y: 1 }]
  expect joints_of(corner) == [Post { x: 0, y: 1 }]
}
