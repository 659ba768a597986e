// Recognizes a pixel that differs only because an edge was smoothed in another way.
//
// Each channel is judged alone, since text for LCD screens is smoothed a channel at a time. That
// only tints the sides of letters, so on a line, the tints are judged as well.
import ./band { Band }
import ./geometry { Rect }
import ./grid { Color, Grid }
import ./options { Percent }
import ./rules { has_pixel }
import ./soft_edges {
  change_at, has_change_nearby, has_level_nearby, is_blended_anew, is_one_color, has_line_through,
  has_source_nearby, is_share_of_edge, is_smoothed, level,
}

// A thin line that's spread over two pixels keeps half of its contrast. An edge that keeps less
// than a third has appeared or vanished.
const max_fading = 3

// Ink that leaves a pixel goes to its neighbors, so one of the eight gets at least an eighth.
const neighbor_count = 8

// How far a line has to run each way. Upright, it has to be longer than a letter's stem.
const line_reach_across = 2
const line_reach_down = 24

// Nearly gray colors have so little contrast in a tint that rounding would pass for a change.
const tint_slack = 8

// The lowest and highest of some values.
data LevelRange { low: Int, high: Int }

fn LevelRange.at(value: Int) -> LevelRange { LevelRange { low: value, high: value } }
fn LevelRange.extent(self) -> Int { @high - @low }
fn LevelRange.has(self, value: Int) -> Bool { @low <= value <= @high }

fn LevelRange.include(edit self, value: Int) {
  @low = min(@low, value)
  @high = max(@high, value)
}

pub fn is_softened(band: Band, x: Int, y: Int, strength: Percent) -> Bool {
  claim if result { strength > 0 }
  claim if result and band.shift == 0 {
    is_smoothed(band.before, band.after, x, y, band.tolerance, strength)
  }

  strength > 0
    and [0, 1, 2, 3].all(channel => is_channel_softened(band, x, y, channel, strength))
    and (not is_on_line(band, x, y) or [4, 5, 6].all(tint => is_tint_kept(band, x, y, tint)))
}

fn is_tint_kept(band: Band, x: Int, y: Int, tint: Int) -> Bool {
  claim if result and band.shift == 0 {
    change_at(band.before, band.after, x, y, tint).abs() <= Int(band.tolerance) + tint_slack
      or has_source_nearby(band.before, band.after, x, y, tint)
  }

  (was, now) = levels(band, x, y, tint)
  if (now - was).abs() <= Int(band.tolerance) + tint_slack { return true }

  (before, after) = ranges_nearby(band, x, y, tint)
  (before.has(now) and after.has(was)) or is_made_up_for(band, x, y, tint, now - was)
}

fn is_on_line(band: Band, x: Int, y: Int) -> Bool {
  claim if has_line_through(band.before, x, y - band.shift, band.tolerance) { result }
  claim if has_line_through(band.after, x, y, band.tolerance) { result }

  is_even(band.before, x, y - band.shift, line_reach_across, 0, band.tolerance)
    or is_even(band.before, x, y - band.shift, 0, line_reach_down, band.tolerance)
    or is_even(band.after, x, y, line_reach_across, 0, band.tolerance)
    or is_even(band.after, x, y, 0, line_reach_down, band.tolerance)
}

// Whether a pixel matches all those within some columns and rows of it.
fn is_even(picture: Grid, x: Int, y: Int, across: Size, down: Size, tolerance: u8) -> Bool {
  claim if is_one_color(picture, x, y, across, down, tolerance) { result }

  area = Rect(x - across, y - down, 2 * across + 1, 2 * down + 1)
  area.all_pixels((far_x, far_y) => {
    picture.bounds().has(far_x, far_y)
      and picture.rows[y][x].distance(picture.rows[far_y][far_x]) <= tolerance
  })
}

fn is_channel_softened(band: Band, x: Int, y: Int, channel: Int, strength: Percent) -> Bool {
  claim has_pixel(band.before, x, y - band.shift) and has_pixel(band.after, x, y)
  claim if result and band.shift == 0 {
    change_at(band.before, band.after, x, y, channel).abs() <= band.tolerance
      or is_blended_anew(band.before, band.after, x, y, channel, strength)
  }

  (was, now) = levels(band, x, y, channel)
  change = (now - was).abs()
  if change <= band.tolerance { return true }

  (before, after) = ranges_nearby(band, x, y, channel)

  // Both pictures need an edge here, and the pixel may only go part of the way across it.
  contrast = max(before.extent(), after.extent())
  if min(before.extent(), after.extent()) * max_fading < contrast { return false }
  if change * 100 > contrast * strength { return false }

  // A thin stroke that's recolored gets this far too. But it takes on a level that the other
  // picture doesn't have nearby, and no neighbor makes up for that.
  is_blend = before.has(now) and after.has(was)
  is_blend or is_made_up_for(band, x, y, channel, now - was)
}

// The levels of a pixel and its neighbors, in each picture.
inline fn ranges_nearby(band: Band, x: Int, y: Int, channel: Int) -> (LevelRange, LevelRange) {
  claim if band.shift == 0 {
    result.0.was_seen(band.before, x, y, channel) and result.1.was_seen(band.after, x, y, channel)
  }

  (was, now) = levels(band, x, y, channel)
  var before = LevelRange.at(was), after = LevelRange.at(now)
  around = band.area.overlap(Rect(x - 1, y - 1, 3, 3))
  for near_y in around.y..around.bottom() {
    invariant if band.shift == 0 {
      before.was_seen(band.before, x, y, channel) and after.was_seen(band.after, x, y, channel)
    }

    for near_x in around.x..around.right() {
      (near_was, near_now) = levels(band, near_x, near_y, channel)
      before.include(near_was)
      after.include(near_now)
    }
  }

  (before, after)
}

// Whether a neighbor got the ink that a pixel lost, or lost what it got. It didn't if it only
// changed along with all that's beyond it, which may be ignored, or within the tolerance.
fn is_made_up_for(band: Band, x: Int, y: Int, channel: Int, change: Int) -> Bool {
  claim if result and band.shift == 0 {
    any other in -255..256 {
      has_change_nearby(band.before, band.after, x, y, channel, other)
        and makes_up_for(other, change)
    }
  }

  around = band.area.overlap(Rect(x - 1, y - 1, 3, 3))
  for near_y in around.y..around.bottom() {
    for near_x in around.x..around.right() {
      (was, now) = levels(band, near_x, near_y, channel)
      if not makes_up_for(now - was, change) { continue }
      beyond = surface_change(band, 2 * near_x - x, 2 * near_y - y, channel)
      prove if band.shift == 0 {
        has_change_nearby(band.before, band.after, x, y, channel, now - was)
      }

      if makes_up_for(now - was - beyond, change) { return true }
    }
  }

  false
}

fn makes_up_for(other: Int, change: Int) -> Bool {
  (if change > 0 { -other } else { other }) * neighbor_count >= change.abs()
}

// Returns a pixel's change if no edge nearby is strong enough to be its cause, and otherwise 0.
fn surface_change(band: Band, x: Int, y: Int, channel: Int) -> Int {
  if not band.area.has(x, y) { return 0 }
  (was, now) = levels(band, x, y, channel)
  (before, after) = ranges_nearby(band, x, y, channel)
  if (now - was).abs() > max(before.extent(), after.extent()) { now - was } else { 0 }
}

fn levels(band: Band, x: Int, y: Int, channel: Int) -> (Int, Int) {
  claim has_pixel(band.before, x, y - band.shift) and has_pixel(band.after, x, y)
  claim result.0 == level(band.before, x, y - band.shift, channel)
  claim result.1 == level(band.after, x, y, channel)

  (level_of(band.old_color(x, y), channel), level_of(band.new_color(x, y), channel))
}

// The three tints are numbered after the four channels.
fn level_of(color: Color, channel: Int) -> Int {
  match channel {
    4 => tint_between(color.red, color.green)
    5 => tint_between(color.green, color.blue)
    6 => tint_between(color.blue, color.red)
    else => color.channels()[channel]
  }
}

fn tint_between(one: Int, other: Int) -> Int { (255 + one - other) / 2 }

// Both of its ends are found near a pixel.
spec fn LevelRange.was_seen(self, picture: Grid, x: Int, y: Int, channel: Int) -> Bool {
  0 <= @low <= @high <= 255
    and has_level_nearby(picture, x, y, channel, @low)
    and has_level_nearby(picture, x, y, channel, @high)
}
