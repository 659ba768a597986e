// The first picture of a comparison, or the second.
import ./geometry { Offset }

pub type Version = old | new

pub fn Version.other(self) -> Version {
  if self == :old { :new } else { :old }
}

// The way from a move's place in this picture to its place in the other.
pub fn Version.way_out(self, offset: Offset) -> Offset {
  if self == :old { offset } else { offset.reversed() }
}
