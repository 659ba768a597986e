type Near = Int where -3 <= it <= 3
type Short = Int where 0 <= it <= 5
data Small { x: Near, y: Near, width: Short, height: Short }

fn Small.rect(self) -> Rect { Rect(@x, @y, @width, @height) }

test "overlap, hull and without agree with their pixels" (first: Small, second: Small) {
  (a, b) = (first.rect(), second.rect())
  for y in -4..9 {
    for x in -4..9 {
      expect a.overlap(b).has(x, y) == (a.has(x, y) and b.has(x, y))
      expect a.without(b).count(part => part.has(x, y)) == Int(a.has(x, y) and not b.has(x, y))
      if a.has(x, y) or b.has(x, y) { expect a.hull(b).has(x, y) }
    }
  }
}

expect Rect(1, 1, 2, 2).hull(Rect(5, 0, 1, 1)) == Rect(1, 0, 5, 3)
expect Rect(4, 4, 2, 2).hull(nowhere) == Rect(4, 4, 2, 2)
expect Rect(0, 0, 4, 4).encloses(Rect(1, 1, 2, 2).grown(1))
expect not Rect(0, 0, 4, 4).encloses(Rect(0, 0, 4, 4).shifted(Offset { dy: 1 }))
expect Rect(0, 0, 4, 4).overlap(Rect(Int.max_value(), 0, 9, 9)).is_empty()
expect Rect(0, 0, 4, 4).overlap(Rect(0, Int.min_value(), 9, 9)).is_empty()
