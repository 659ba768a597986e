// Grows groups of differences into the smallest blocks that moved cleanly by a given offset.
//
// A move is clean if the block matches, and all that it uncovered, covered or touches is one
// background. A block takes in only what a clean move can't leave out. So if its group is part of
// any clean move by that offset, it stays within that one, and is found.
import ./band { Band }
import ./extents { Terrain }
import ./geometry { Offset, Rect, nowhere }
import ./grid { Color }
import ./groups { Group, GroupIndex }
import ./moves { Move, Seed, is_hopeless, with_ink_around, with_ink_in_the_way }
import ./search { Matcher }
import ./starts { Start }
import ./trails { shows_at_both_ends }
import ./versions { Version }

// A clean move, and the groups that it explains. It explains all of each, and touches no other.
pub data Block { move: Move, groups: List<Int> }

pub data Motion { offset: Offset, background: Color }

pub type BlockFinder {
  pub readonly band: Band,
  groups: [Group],
  index: GroupIndex,
  matchers: List<Matcher>,
  old_terrain: Terrain,
  new_terrain: Terrain,
  starts: Map<(Int, Color), Start> = Map(),

  // For each group that a motion was tried on, whether it's in a block.
  outcomes: Map<(Int, Motion), Bool> = Map(),
}

pub fn BlockFinder.new(band: Band, groups: [Group]) -> BlockFinder {
  matchers = groups.map(group => Matcher(group.runs[0]))
  BlockFinder {
    band,
    groups,
    index: GroupIndex(band.area, groups),
    matchers,
    old_terrain: Terrain(band.before, band.area.shifted(band.offset().reversed()), band.tolerance),
    new_terrain: Terrain(band.after, band.area, band.tolerance),
  }
}

pub fn BlockFinder.start(edit self, group: Int, background: Color) -> Start {
  @starts.get_or_insert_by((group, background), () => Start(@band, @groups[group], background))
}

// A quick test that rules out most offsets: a group's ink has to match, and so do the pixels around
// it, whether they're more of the block or its background. A group with no ink can't have moved.
pub fn BlockFinder.fits(edit self, group: Int, start: Start, offset: Offset) -> Bool {
  movable = @band.area.overlap(@band.area.shifted(offset.reversed()))
  ink = start.seed.source(offset)
  start.strength != :blank
    and movable.encloses(ink)
    and @matchers[group].has_moved(@band, movable.overlap(ink.grown(1)), offset)
}

// The room of ink that can only stay where it is. Its one offset is (0, 0).
pub const no_room = Rect(0, 0, 1, 1)

// The offsets that would keep a group's ink within the band, along with the ink that it touches.
// They're given as the pixels of a rectangle.
pub fn BlockFinder.room_for(edit self, seed: Seed) -> Rect {
  Rect { width, height, .. } = @band.area
  var room = Rect.between(1 - width, 1 - height, width, height)

  // With no tolerance, there's no guess to rule out.
  if @band.tolerance == 0 { return room }

  old_ink = seed.old_ink.shifted(@band.offset().reversed())
  was = @old_terrain.extent(old_ink, seed.background).shifted(@band.offset())
  now = @new_terrain.extent(seed.new_ink, seed.background)
  for (ink, version) in [(was, Version.old), (now, Version.new)] {
    if ink.is_empty() { continue }
    (across, down) = (width - ink.width, height - ink.height)
    (left, up) = (ink.x - @band.area.x, ink.y - @band.area.y)
    (x, y) = if version == :old { (-left, -up) } else { (left - across, up - down) }
    room = room.overlap(Rect(x, y, across + 1, down + 1))
  }

  room
}

// Returns the block that a group grows into, unless it's in one with that motion already.
pub fn BlockFinder.new_block(edit self, group: Int, motion: Motion) -> Block? {
  claim if result is some(block) {
    block.move.offset == motion.offset and @band.shows_move(block.move.from, motion.offset)
  }

  if @outcomes.has((group, motion)) { return none }
  @outcomes[(group, motion)] = false
  block = try @grow(group, motion)
  for member in block.groups { @outcomes[(member, motion)] = true }
  block
}

fn BlockFinder.grow(edit self, first: Int, motion: Motion) -> Block? {
  claim if result is some(block) {
    block.move.offset == motion.offset and @band.shows_move(block.move.from, motion.offset)
  }

  Motion { offset, background } = motion
  var from = nowhere, wanted = @start(first, background).seed.source(offset), groups = Set<Int>()
  while wanted != from {
    if not @matchers[first].has_rest_moved(@band, wanted, from, offset) { return none }
    matched = replace(edit from, wanted)
    for part in from.without(matched) {
      for group in @index.within(part) + @index.within(part.shifted(offset)) {
        if not groups.add(group) { continue }

        // Without this, each piece of a long block would be grown as far as its one flaw.
        if group != first and @outcomes.get((group, motion)) == false { return none }
        wanted = wanted.hull(@start(group, background).seed.source(offset))
      }
    }

    move = Move { from, offset }
    if is_hopeless(@band, move, matched, background) { return none }
    wanted = wanted.hull(with_ink_in_the_way(@band, move, background))
    wanted = wanted.hull(with_ink_around(@band, move, matched, background))
  }

  if not shows_at_both_ends(@band, from, offset, background) { return none }
  Block { move: Move { from, offset }, groups: groups.keys() }
}

// The groups that have a pixel in an area. They may be listed more than once.
pub fn BlockFinder.groups_in(self, area: Rect) -> List<Int> { @index.within(area) }
