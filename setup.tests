import random { Rng }

test "it doesn't matter where a shape is drawn, or if a segment is repeated" {
  first = Segment { side: :top, x: 4, y: 7 }
  expect Shape.of([first, Segment { ..first, x: 5 }, first]) == Shape.horizontal(2)
}

test "a straight wall is the same shape when it's drawn from its other end" {
  expect Shape.of(Shape.horizontal(2).segments.reversed()) == Shape.horizontal(2)
}

// A few segments that are close enough to touch, and may repeat.
fn scribble(edit rng: Rng) -> List<Segment> {
  List.filled_by(rng.between(1, 16), _ => {
    Segment { side: if rng.chance(0.5) { :top } else { :left }, x: rng.below(3), y: rng.below(3) }
  })
}

test "a shape depends on nothing but which segments it has" (seed: u64, right: u32, down: u32) {
  var rng = random.new(seed)
  drawn = scribble(edit rng)
  var redrawn = (drawn + drawn[rng.below(drawn.size)..]).map(s => Segment {
    side: s.side,
    x: s.x + Int(right),
    y: s.y + Int(down),
  })

  rng.shuffle(edit redrawn)
  expect Shape.of(redrawn) == Shape.of(drawn)
}

test "a straight shape is the one that its segments make" {
  straight = each(Shape.horizontal(each(1..5)), Shape.vertical(each(1..5)))
  expect Shape.of(straight.segments) == straight
}

test "a straight wall has joints everywhere but at its ends" {
  expect joints_of(Shape.horizontal(1).segments).is_empty()
  expect joints_of(Shape.vertical(3).segments) == [Post { x: 0, y: 1 }, Post { x: 0, y: 2 }]
  expect posts_of(Shape.vertical(3).segments).size == 4
}

test "an L has a joint at its corner" {
  corner = [Segment { side: :left, x: 0, y: 0 }, Segment { side: :top, x: 0, y: 1 }]
  expect joints_of(corner) == [Post { x: 0, y: 1 }]
}

// Trims all the loose ends, over and over, until only loops are left.
fn plainly_has_loop(segments: [Segment]) -> Bool {
  var rest = copy segments
  for _ in segments {
    rest = rest.filter(s => s.ends().all(post => rest.count(t => t.ends().has(post)) >= 2))
  }

  not rest.is_empty()
}

// The claim lets has_loop say yes to anything, which would cost a search its shortcut.
test "a shape has a loop only if trimming leaves one" (seed: u64) {
  var rng = random.new(seed)
  segments = Shape.of(scribble(edit rng)).segments
  expect has_loop(segments) == plainly_has_loop(segments)
}

// Stet stops a test after a fixed number of steps, which rules out comparing all pairs of segments.
test "a large shape takes work in proportion to its size" {
  var rng = random.new(1), drawn = List<Segment>()
  (width, height) = each((200_000, 1), (450, 450))
  (tops, lefts) = each((1.0, 0.0), (0.5, 0.5), (1.0, 1.0))
  for y in 0..height {
    for x in 0..width {
      if rng.chance(tops) { drawn.push(Segment { side: :top, x, y }) }
      if rng.chance(lefts) { drawn.push(Segment { side: :left, x, y }) }
    }
  }

  rng.shuffle(edit drawn)
  segments = Shape.of(drawn).segments
  expect segments.size == drawn.size and joints_of(segments).size < posts_of(segments).size
  expect has_loop(segments) == (height > 1 and lefts > 0.0)
}
