import random { Rng }

test "it doesn't matter where a shape is drawn, or if a segment is repeated" {
  first = Segment { side: :top, x: 4, y: 7 }
  expect Shape.of([first, Segment { ..first, x: 5 }, first]) == Shape.horizontal(2)
}

test "a straight wall is the same shape when it's drawn from its other end" {
  expect Shape.of(Shape.horizontal(2).segments.reversed()) == Shape.horizontal(2)
}

// A few segments that are close enough to touch, and may repeat.
fn scribble(edit rng: Rng) -> List<Segment> {
  List.filled_by(rng.between(1, 16), _ => {
    Segment { side: if rng.chance(0.5) { :top } else { :left }, x: rng.below(3), y: rng.below(3) }
  })
}

test "a shape depends on nothing but which segments it has" (seed: u64, right: u32, down: u32) {
  var rng = random.new(seed)
  drawn = scribble(edit rng)
  var redrawn = (drawn + drawn[rng.below(drawn.size)..]).map(s => Segment {
    side: s.side,
    x: s.x + Int(right),
    y: s.y + Int(down),
  })

  rng.shuffle(edit redrawn)
  expect Shape.of(redrawn) == Shape.of(drawn)
}

test "a straight shape is the one that its segments make" {
  straight = each(Shape.horizontal(each(1..5)), Shape.vertical(each(1..5)))
  expect Shape.of(straight.segments) == straight
}

test "a straight wall has joints everywhere but at its ends" {
  expect joints_of(Shape.horizontal(1).segments).is_empty()
  expect joints_of(Shape.vertical(3).segments) == [Post { x: 0, y: 1 }, Post { x: 0, y: 2 }]
  expect posts_of(Shape.vertical(3).segments).size == 4
}

test "an L has a joint at its corner" {
  corner = [Segment { side: :left, x: 0, y: 0 }, Segment { side: :top, x: 0, y: 1 }]
  expect joints_of(corner) == [Post { x: 0, y: 1 }]
}
