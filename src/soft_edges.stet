// What a pixel has to be to count as smoothing. Like rules.stet, this is only for claims, and calls
// none of the code that it judges. "Nearby" is the pixel and its eight neighbors.
import ./geometry { Rect }
import ./grid { Grid }
import ./rules { has_pixel, pixels_match }

pub spec fn are_smoothed(
  areas: [Rect],
  before: Grid,
  after: Grid,
  tolerance: Int,
  strength: Int,
) -> Bool {
  every area in areas {
    every y in area.y..area.y + area.height {
      every x in area.x..area.x + area.width {
        is_smoothed(before, after, x, y, tolerance, strength)
      }
    }
  }
}

// In each channel that exceeds the tolerance, an edge that both pictures have is blended anew. On
// a line, which has no colored fringes, no tint comes from nowhere.
pub spec fn is_smoothed(
  before: Grid,
  after: Grid,
  x: Int,
  y: Int,
  tolerance: Int,
  strength: Int,
) -> Bool {
  opaque

  are_channels_blended = every channel in 0..4 {
    change_at(before, after, x, y, channel).abs() <= tolerance
      or is_blended_anew(before, after, x, y, channel, strength)
  }

  are_tints_blended = every tint in 4..7 {
    change_at(before, after, x, y, tint).abs() <= tolerance + 8
      or has_source_nearby(before, after, x, y, tint)
  }

  is_line = has_line_through(before, x, y, tolerance) or has_line_through(after, x, y, tolerance)
  has_pixel(before, x, y)
    and has_pixel(after, x, y)
    and are_channels_blended
    and (are_tints_blended or not is_line)
}

// The pixel matches the 2 on its left and on its right, or the 24 above it and below it.
pub spec fn has_line_through(picture: Grid, x: Int, y: Int, tolerance: Int) -> Bool {
  is_one_color(picture, x, y, 2, 0, tolerance) or is_one_color(picture, x, y, 0, 24, tolerance)
}

pub spec fn is_one_color(
  picture: Grid,
  x: Int,
  y: Int,
  across: Int,
  down: Int,
  tolerance: Int,
) -> Bool {
  every far_y in y - down..y + down + 1 {
    every far_x in x - across..x + across + 1 {
      pixels_match(picture, x, y, picture, far_x, far_y, tolerance)
    }
  }
}

pub spec fn is_blended_anew(
  before: Grid,
  after: Grid,
  x: Int,
  y: Int,
  channel: Int,
  strength: Int,
) -> Bool {
  change = change_at(before, after, x, y, channel)

  // The change is at most `strength` percent of the contrast nearby in one picture, and at most
  // three times that in the other.
  is_slight = is_share_of_edge(change.abs(), strength, before, x, y, channel)
    or is_share_of_edge(change.abs(), strength, after, x, y, channel)
  is_edge_kept = is_share_of_edge(change.abs(), 3 * strength, before, x, y, channel)
    and is_share_of_edge(change.abs(), 3 * strength, after, x, y, channel)

  is_slight and is_edge_kept and has_source_nearby(before, after, x, y, channel)
}

// Each picture's level is a blend of the other's levels nearby, or else a neighbor has changed the
// opposite way by at least an eighth as much.
pub spec fn has_source_nearby(before: Grid, after: Grid, x: Int, y: Int, channel: Int) -> Bool {
  change = change_at(before, after, x, y, channel)
  is_blend = is_between_levels(level(after, x, y, channel), before, x, y, channel)
    and is_between_levels(level(before, x, y, channel), after, x, y, channel)
  is_made_up_for = any other in -255..256 {
    has_change_nearby(before, after, x, y, channel, other)
      and if change > 0 { -8 * other >= change } else { 8 * other >= -change }
  }

  is_blend or is_made_up_for
}

pub spec fn is_share_of_edge(
  change: Int,
  percent: Int,
  picture: Grid,
  x: Int,
  y: Int,
  channel: Int,
) -> Bool {
  any low in 0..256 {
    any high in 0..256 {
      has_level_nearby(picture, x, y, channel, low)
        and has_level_nearby(picture, x, y, channel, high)
        and change * 100 <= (high - low) * percent
    }
  }
}

spec fn is_between_levels(value: Int, picture: Grid, x: Int, y: Int, channel: Int) -> Bool {
  any low in 0..value + 1 { has_level_nearby(picture, x, y, channel, low) }
    and any high in value..256 { has_level_nearby(picture, x, y, channel, high) }
}

pub spec fn has_level_nearby(picture: Grid, x: Int, y: Int, channel: Int, value: Int) -> Bool {
  any near_y in y - 1..y + 2 {
    any near_x in x - 1..x + 2 {
      has_pixel(picture, near_x, near_y) and level(picture, near_x, near_y, channel) == value
    }
  }
}

pub spec fn has_change_nearby(
  before: Grid,
  after: Grid,
  x: Int,
  y: Int,
  channel: Int,
  change: Int,
) -> Bool {
  any near_y in y - 1..y + 2 {
    any near_x in x - 1..x + 2 {
      has_pixel(before, near_x, near_y)
        and has_pixel(after, near_x, near_y)
        and change_at(before, after, near_x, near_y, channel) == change
    }
  }
}

pub spec fn change_at(before: Grid, after: Grid, x: Int, y: Int, channel: Int) -> Int {
  level(after, x, y, channel) - level(before, x, y, channel)
}

// The channels are numbered red, green, blue and alpha. Then come three tints, each of which is
// half of the difference between two of the first three.
pub spec fn level(picture: Grid, x: Int, y: Int, channel: Int) -> Int {
  claim 0 <= result <= 255

  if not has_pixel(picture, x, y) { return 0 }
  color = picture.rows[y][x]
  (red, green, blue) = (Int(color.red), Int(color.green), Int(color.blue))
  match channel {
    0 => red
    1 => green
    2 => blue
    3 => color.alpha
    4 => (255 + red - green) / 2
    5 => (255 + green - blue) / 2
    else => (255 + blue - red) / 2
  }
}
