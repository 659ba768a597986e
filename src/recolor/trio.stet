// Three pixels in a line, and how smoothly their colors run.
import ../grid { Color }

pub data Trio { first: Color, middle: Color, last: Color }

pub fn Trio.of(color_at: fn(Int) -> Color) -> Trio {
  Trio { first: color_at(0), middle: color_at(1), last: color_at(2) }
}

pub fn Trio.first_step(self) -> Int { @first.distance(@middle) }

// How much the second step differs from the first, in the channel where that's most. A gradient
// doesn't bend, however steep it is, and an edge does.
pub fn Trio.bend(self) -> Int {
  (a, b, c) = (@first.channels(), @middle.channels(), @last.channels())
  var most = 0
  for channel in 0..4 {
    most = max(most, (Int(a[channel]) - 2 * Int(b[channel]) + Int(c[channel])).abs())
  }

  most
}

// Whether the two steps are of one size, but for rounding. That's looser than having no bend, since
// they may go opposite ways, as they do in a dithered gradient.
pub fn Trio.has_even_steps(self) -> Bool { (@first_step() - @middle.distance(@last)).abs() <= 1 }
