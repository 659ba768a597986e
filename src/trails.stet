// Checks that the ink a move brings has left somewhere, and that the ink it takes has arrived.
//
// With a tolerance, it isn't enough that a block matches. New ink may match something paler that
// passes for the background, and that never left its place.
import ./band { Band }
import ./geometry { Offset, Rect }
import ./grid { Color }
import ./noise { noise_in }
import ./versions { Version }

// How far around a block to look for noise.
const noise_margin = 4

// Whether a block that matches at an offset shows at both ends of its move.
pub fn shows_at_both_ends(band: Band, from: Rect, offset: Offset, background: Color) -> Bool {
  if band.tolerance == 0 or matches_exactly(band, from, offset) { return true }

  old_end = MoveEnd { band, background, version: :old, area: from, away: offset }
  new_end = MoveEnd {
    ..old_end,
    version: :new,
    area: from.shifted(offset),
    away: offset.reversed(),
  }

  old_end.is_accounted_for() and new_end.is_accounted_for()
}

fn matches_exactly(band: Band, from: Rect, offset: Offset) -> Bool {
  from.all_pixels((x, y) => band.old_color(x, y) == band.new_color(x + offset.dx, y + offset.dy))
}

// A block's area in one of the pictures, and the way to its area in the other.
data MoveEnd { band: Band, background: Color, version: Version, area: Rect, away: Offset }

// A stray is a differing pixel of ink that the other end doesn't make up for. It takes a pixel of
// noise to excuse each. A few more may be left, if noise keeps as many from matching exactly.
fn MoveEnd.is_accounted_for(self) -> Bool {
  var shortfalls = List<Int>(), inexact = 0
  for y in @area.y..@area.bottom() {
    for x in @area.x..@area.right() {
      if not @band.has_changed(x, y) or @own_ink(x, y) <= @band.tolerance { continue }
      shortfall = @missing_ink(x, y) - @band.tolerance
      if shortfall > 0 {
        shortfalls.push(shortfall)
      } else if @own_ink(x, y) != @other_ink(x + @away.dx, y + @away.dy) {
        inexact += 1
      }
    }
  }

  if shortfalls.is_empty() { return true }
  noise = noise_in(@band, [@band.around(@area.hull(@area.shifted(@away)), noise_margin)])
  excused = min(shortfalls.count(shortfall => shortfall <= noise.spread), noise.pixel_count)
  noise.spread > 0 and shortfalls.size - excused <= inexact
}

// Follows a pixel of ink by steps of the offset, across whatever its shape has landed on. The other
// end is a pixel that differs, or a soft edge whose slight changes add up to as much ink.
fn MoveEnd.missing_ink(self, start_x: Int, start_y: Int) -> Int {
  var x = start_x, y = start_y, missing = @own_ink(x, y)
  while @area.has(x, y) and @own_ink(x, y) > @band.tolerance {
    (x, y) = (x + @away.dx, y + @away.dy)
    if @band.has_changed(x, y) { return 0 }
    missing -= @other_ink(x, y) - @own_ink(x, y)
  }

  missing
}

// How far a pixel is from the background, in this end's picture and in the other.
fn MoveEnd.own_ink(self, x: Int, y: Int) -> Int {
  @background.distance(@band.color(@version, x, y))
}

fn MoveEnd.other_ink(self, x: Int, y: Int) -> Int {
  @background.distance(@band.color(@version.other(), x, y))
}
