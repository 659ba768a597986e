// Rectangles and offsets, in pixels. The origin is at the top left, and y runs down.

// A distance to the right and down. Negative numbers go left and up.
pub data Offset { dx: Int = 0, dy: Int = 0 }

pub fn Offset.reversed(self) -> Offset { Offset { dx: -@dx, dy: -@dy } }

// How far it goes along both axes together.
pub fn Offset.length(self) -> Int { @dx.abs() + @dy.abs() }

// The pixels in `x..x + width` and `y..y + height`.
pub data Rect { x: Int, y: Int, width: Size, height: Size }

pub Rect is Shown {
  fn text(self) -> Text { "{@width}x{@height} at ({@x}, {@y})" }
}

pub const nowhere = Rect { x: 0, y: 0, width: 0, height: 0 }

pub fn Rect.new(x: Int, y: Int, width: Size, height: Size) -> Rect { Rect { x, y, width, height } }

// Returns the rectangle with these edges, which is empty if they meet or cross.
pub fn Rect.between(left: Int, top: Int, right: Int, bottom: Int) -> Rect {
  if left < right and top < bottom { Rect(left, top, right - left, bottom - top) } else { nowhere }
}

// Returns the smallest rectangle that encloses all of the parts.
pub fn Rect.around(parts: [Rect]) -> Rect {
  var whole = nowhere
  for part in parts { whole = whole.hull(part) }
  whole
}

// The first column and the first row that are past the rectangle.
pub fn Rect.right(self) -> Int { @x + @width }
pub fn Rect.bottom(self) -> Int { @y + @height }

pub fn Rect.is_empty(self) -> Bool { @width == 0 or @height == 0 }

pub fn Rect.has(self, x: Int, y: Int) -> Bool {
  @x <= x and x < @right() and @y <= y and y < @bottom()
}

// The same as `has`, for claims.
pub spec fn Rect.covers(self, x: Int, y: Int) -> Bool {
  @x <= x < @x + @width and @y <= y < @y + @height
}

pub spec fn is_in(areas: [Rect], x: Int, y: Int) -> Bool {
  any area in areas { area.covers(x, y) }
}

pub fn Rect.all_pixels(self, passes: fn(Int, Int) -> Bool) -> Bool {
  for y in @y..@bottom() {
    for x in @x..@right() {
      if not passes(x, y) { return false }
    }
  }

  true
}

pub fn Rect.encloses(self, other: Rect) -> Bool {
  other.is_empty()
    or (@x <= other.x
      and @y <= other.y
      and other.right() <= @right()
      and other.bottom() <= @bottom())
}

// The same as `encloses`, for claims.
pub spec fn Rect.includes(self, other: Rect) -> Bool { @includes_shifted(other, Offset {}) }

pub spec fn Rect.includes_shifted(self, other: Rect, offset: Offset) -> Bool {
  (x, y) = (other.x + offset.dx, other.y + offset.dy)
  other.width == 0
    or other.height == 0
    or (@x <= x and @y <= y and x + other.width <= @x + @width and y + other.height <= @y + @height)
}

pub fn Rect.shifted(self, offset: Offset) -> Rect {
  Rect(@x + offset.dx, @y + offset.dy, @width, @height)
}

pub fn Rect.grown(self, margin: Size) -> Rect {
  Rect(@x - margin, @y - margin, @width + 2 * margin, @height + 2 * margin)
}

// Returns the pixels that are in both rectangles.
pub fn Rect.overlap(self, other: Rect) -> Rect {
  // This comes first, since the far edge of a very distant `other` may not fit in an Int.
  if other.x >= @right() or other.y >= @bottom() { return nowhere }

  Rect.between(
    max(@x, other.x),
    max(@y, other.y),
    min(@right(), other.right()),
    min(@bottom(), other.bottom()),
  )
}

// Returns the smallest rectangle that encloses both.
pub fn Rect.hull(self, other: Rect) -> Rect {
  claim result.includes(self) and result.includes(other)

  if @is_empty() { return other }
  if other.is_empty() { return self }

  Rect.between(
    min(@x, other.x),
    min(@y, other.y),
    max(@right(), other.right()),
    max(@bottom(), other.bottom()),
  )
}

// Returns what's above, below, left of and right of a hole. Any of them may be empty.
pub fn Rect.without(self, hole: Rect) -> [Rect; 4] {
  cut = @overlap(hole)
  if cut.is_empty() { return [self, nowhere, nowhere, nowhere] }

  [
    Rect.between(@x, @y, @right(), cut.y),
    Rect.between(@x, cut.bottom(), @right(), @bottom()),
    Rect.between(@x, cut.y, cut.x, cut.bottom()),
    Rect.between(cut.right(), cut.y, @right(), cut.bottom()),
  ]
}

// Returns the outermost pixels on each side.
pub fn Rect.outline(self) -> [Rect; 4] {
  @without(Rect.between(@x + 1, @y + 1, @right() - 1, @bottom() - 1))
}
