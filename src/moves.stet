// Finds blocks that were lifted off a plain background and put down nearby, from one group of
// differences. Unlike clean moves, these may touch other ink at one end, or other changes.
//
// A move has to explain both ends: the block matches, what it uncovered is background, and so was
// what it covered. So it can't hide something that appeared or vanished. Here "ink" is any pixel
// that isn't the background.
import ./band { Band }
import ./geometry { Offset, Rect, nowhere }
import ./grid { Color }
import ./groups { Group, runs_where }
import ./rules { goes_at_most }
import ./search { Matcher, nearest_offset }
import ./trails { shows_at_both_ends }

// A block of fewer pixels is quicker to grow than to look ahead of.
const pixels_worth_a_look = 4096

// A block that was at `from`, and is now `offset` further on.
pub data Move { from: Rect, offset: Offset }

pub fn Move.to(self) -> Rect { @from.shifted(@offset) }

// The smallest rectangle around both of its ends.
pub fn Move.extent(self) -> Rect { @from.hull(@to()) }

// What every search promises of a move: it goes somewhere within the radius, and matches there.
pub spec fn Move.is_sound(self, band: Band, radius: Int) -> Bool {
  @offset != Offset {} and goes_at_most(@offset, radius, radius) and band.shows_move(@from, @offset)
}

// A group's background, and the areas of its ink in each picture. Either may be empty, since the
// two ends of a long move are separate groups.
pub data Seed { background: Color, old_ink: Rect, new_ink: Rect }

// The least that has to have moved, for an offset to explain the ink.
pub fn Seed.source(self, offset: Offset) -> Rect {
  @old_ink.hull(@new_ink.shifted(offset.reversed()))
}

// The pixels of a group that aren't its background, in each picture.
pub data Ink { background: Color, old_runs: List<Rect>, new_runs: List<Rect> }

pub fn ink_of(band: Band, group: Group) -> Ink {
  background = background_around(band, group.area)
  old_runs = runs_where(group.runs, (x, y) => not band.are_alike(band.old_color(x, y), background))
  new_runs = runs_where(group.runs, (x, y) => not band.are_alike(band.new_color(x, y), background))
  Ink { background, old_runs, new_runs }
}

// Returns the shortest move that explains a group of differences.
pub fn find_move(band: Band, group: Group, radius: Size) -> Move? {
  claim if result is some(move) { move.is_sound(band, radius) }

  Ink { background, old_runs, new_runs } = ink_of(band, group)
  if old_runs.is_empty() and new_runs.is_empty() { return none }

  seed = Seed { background, old_ink: Rect.around(old_runs), new_ink: Rect.around(new_runs) }
  var matcher = Matcher(group.runs[0])
  offset = try nearest_offset(band, radius, tried => {
    whole_block(band, seed, tried, edit matcher) is not none
  })

  whole_block(band, seed, offset, edit matcher)
}

// Where a block overlaps its old self, it may not differ, so the seed can be a mere sliver of it.
// This grows the seed over any ink that the move would cover or uncover, until there's none left or
// the block stops matching.
fn whole_block(band: Band, seed: Seed, offset: Offset, edit matcher: Matcher) -> Move? {
  claim if result is some(move) { move.offset == offset and band.shows_move(move.from, offset) }

  var block = seed.source(offset)
  if not matcher.has_moved(band, block, offset) { return none }
  loop {
    matched = block
    block = with_ink_in_the_way(band, Move { from: matched, offset }, seed.background)
    if block == matched { break }
    if not matcher.has_rest_moved(band, block, matched, offset) { return none }
    if is_hopeless(band, Move { from: block, offset }, matched, seed.background) { return none }
  }

  move = Move { from: block, offset }
  if not stands_free(band, move, seed.background) { return none }
  if shows_at_both_ends(band, block, offset, seed.background) { move } else { none }
}

// From any pixel of a move, steps of its offset come to background that it covered, and steps back
// to some that it uncovered. On a gradient they seldom do, and the block would be grown across the
// picture before it failed. So two of its corners are tried each time that its size doubles.
pub fn is_hopeless(band: Band, move: Move, grown_from: Rect, background: Color) -> Bool {
  if doublings(move.from) == doublings(grown_from) { return false }

  Move { from, offset } = move
  not [(from.x, from.y), (from.right() - 1, from.bottom() - 1)].all(corner => {
    leads_to(band, corner, offset, (x, y) => band.are_alike(band.old_color(x, y), background))
      and leads_to(
        band,
        (corner.0 + offset.dx, corner.1 + offset.dy),
        offset.reversed(),
        (x, y) => { band.are_alike(band.new_color(x, y), background) },
      )
  })
}

fn doublings(area: Rect) -> Int {
  64 - u64(area.width * area.height / pixels_worth_a_look).leading_zeros()
}

// Whether steps from a pixel come to a wanted one before the band ends.
fn leads_to(band: Band, start: (Int, Int), step: Offset, is_wanted: fn(Int, Int) -> Bool) -> Bool {
  var x = start.0, y = start.1
  while band.area.has(x, y) {
    if is_wanted(x, y) { return true }
    (x, y) = (x + step.dx, y + step.dy)
  }

  false
}

// Returns a move's source, grown over the ink that it covers or uncovers.
pub fn with_ink_in_the_way(band: Band, move: Move, background: Color) -> Rect {
  with_ink(band, move, move.to().without(move.from), move.from.without(move.to()), background)
}

// The same, for the ink that it touches at either end. What touches `checked` is left out, or a
// long line would be scanned again for each pixel that it grows by.
pub fn with_ink_around(band: Band, move: Move, checked: Rect, background: Color) -> Rect {
  seen = if checked.is_empty() { nowhere } else { checked.grown(1) }
  old_sides = border(band, move.from).flat_map(side => side.without(seen).list())
  new_sides =
    border(band, move.to()).flat_map(side => side.without(seen.shifted(move.offset)).list())
  with_ink(band, move, old_sides, new_sides, background)
}

fn with_ink(
  band: Band,
  move: Move,
  old_areas: [Rect],
  new_areas: [Rect],
  background: Color,
) -> Rect {
  var block = move.from
  for area in old_areas { block = block.hull(old_ink(band, area, background)) }
  for area in new_areas {
    block = block.hull(new_ink(band, area, background).shifted(move.offset.reversed()))
  }

  block
}

// A piece that touches other ink at both ends of its move is part of a shape that has changed, as
// when a 6 turns into a 9.
fn stands_free(band: Band, move: Move, background: Color) -> Bool {
  border(band, move.from).all(side => old_ink(band, side, background).is_empty())
    or border(band, move.to()).all(side => new_ink(band, side, background).is_empty())
}

fn old_ink(band: Band, area: Rect, background: Color) -> Rect {
  Rect.around(runs_where([area], (x, y) => not band.are_alike(band.old_color(x, y), background)))
}

fn new_ink(band: Band, area: Rect, background: Color) -> Rect {
  Rect.around(runs_where([area], (x, y) => not band.are_alike(band.new_color(x, y), background)))
}

// The pixels just outside an area, as far as the band goes.
fn border(band: Band, area: Rect) -> [Rect; 4] { band.area.overlap(area.grown(1)).without(area) }

// The commonest color around an area. Where the band ends, the area's own edge stands in.
fn background_around(band: Band, area: Rect) -> Color {
  outer = band.area.overlap(area.grown(1))
  var tally = Map<Color, Int>()
  for side in outer.outline() {
    for y in side.y..side.bottom() {
      for x in side.x..side.right() {
        tally.increment(band.old_color(x, y))
        tally.increment(band.new_color(x, y))
      }
    }
  }

  tally.entry_list().max_by(entry => entry.value)?.key else panic("a group has at least one pixel")
}
