// Finds the blocks that moved cleanly, however many pieces they have.
//
// A piece can't be judged alone. It may match a twin at a shorter offset than its own, and leave
// that twin's true partner unexplained. So every offset that suits one piece is tried on those
// around it, and the offsets that explain the most are chosen.
import graph { UnionFind }
import ./band { Band }
import ./blocks { Block, BlockFinder, Motion, no_room }
import ./geometry { Offset, Rect, nowhere }
import ./grid { Color }
import ./groups { Group, pixel_count }
import ./moves { Move }
import ./rules { goes_at_most }
import ./starts { Start, Strength, backgrounds, is_amid_noise, likely_offsets }

// With a tolerance, a background is partly a guess. After a wrong one, the true background passes
// for ink, and is slow to grow at every offset. So a guess is dropped after this many failures.
const max_failures = 64

// The groups have to hold all of the band's differences, even the ignored ones.
pub fn find_clean_moves(band: Band, groups: [Group], radius: Size) -> List<Move> {
  claim every move in result { move.is_sound(band, radius) }

  is_explained = List.filled(groups.size, false)
  var search = Search { band, groups, radius, finder: BlockFinder(band, groups), is_explained }
  for at in 0..groups.size {
    if search.is_explained[at] { continue }
    search.try_backgrounds(at)
  }

  choose(take search.blocks, groups.map(group => pixel_count(group.runs)))
}

data Search {
  band: Band,
  groups: [Group],
  radius: Size,
  finder: BlockFinder,
  blocks: List<Block> = [],

  // The groups that need no search of their own, since another's best offset suits them.
  is_explained: List<Bool>,
}

spec fn are_sound(blocks: [Block], band: Band, radius: Int) -> Bool {
  every block in blocks { block.move.is_sound(band, radius) }
}

// On a gradient there are many guesses. Most leave the same ink, which fits at the same offsets.
fn Search.try_backgrounds(edit self, group: Int) {
  proved require are_sound(@blocks, @finder.band, @radius)
  claim are_sound(@blocks, @finder.band, @radius)

  var known = Map<(Rect, Rect, Strength), List<Offset>>()
  for background in backgrounds(@band, @groups[group]) {
    invariant every _, offsets in known {
      every offset in offsets {
        offset != Offset {} and goes_at_most(offset, @radius, @radius)
      }
    }

    start = Start(@band, @groups[group], background)
    ink = (start.seed.old_ink, start.seed.new_ink, start.strength)
    if not known.has(ink) { known[ink] = @candidates(group, start) }
    if known[ink].is_empty() { continue }

    // Most wrong guesses on a gradient leave no room, so their many offsets needn't be looked at.
    room = @finder.room_for(start.seed)
    if room == no_room { continue }
    offsets = known[ink].filter(offset => {
      room.has(offset.dx, offset.dy) and @finder.fits(group, start, offset)
    })

    @try_offsets(group, background, offsets.sorted_by(offset => offset.length()))
  }
}

fn Search.try_offsets(edit self, group: Int, background: Color, offsets: [Offset]) {
  proved require every offset in offsets {
    offset != Offset {} and goes_at_most(offset, @radius, @radius)
  }

  proved require are_sound(@blocks, @finder.band, @radius)
  claim are_sound(@blocks, @finder.band, @radius)

  var reached = Set<Int>(), best = List<Int>(), failures = 0
  for offset in offsets {
    motion = Motion { offset, background }
    block = @finder.new_block(group, motion) else {
      failures += 1
      if @band.tolerance > 0 and failures == max_failures { break }
      continue
    }

    // A wrong offset can't reach the group's true partner, so a fine pattern's others can be
    // spared.
    found: List<Block> = if block.groups.all(member => reached.has(member)) {
      [block]
    } else {
      @spread(block, motion)
    }

    members = found.flat_map(each => each.groups)
    reached.extend(members)
    if members.size > best.size { best = members }
    @blocks.append(found)
  }

  for member in best { @is_explained[member] = true }
}

// The likely offsets, from the first that fits. Faint ink gets none if it's amid noise, which it
// would match anywhere.
fn Search.candidates(edit self, group: Int, start: Start) -> List<Offset> {
  claim every offset in result {
    offset != Offset {} and goes_at_most(offset, @radius, @radius)
  }

  if start.strength != :clear and is_amid_noise(@band, @groups[group], @radius) { return [] }
  var offsets = likely_offsets(@band, @groups[group], start.seed.background, @radius)
  offsets.retain(offset => offset != Offset {})
  first = offsets.find_where(offset => @finder.fits(group, start, offset)) else return []
  offsets.split_off(first)
}

// Returns a block, and all that moved with it and are linked to it by steps within the radius.
fn Search.spread(edit self, take first: Block, motion: Motion) -> List<Block> {
  proved require first.move.offset == motion.offset and first.move.is_sound(@finder.band, @radius)
  claim are_sound(result, @finder.band, @radius)

  var found: List<Block> = [first], seen = Set<Int>(), last_area = nowhere, at = 0
  while at < found.size {
    area = @band.around(found[at].move.extent(), @radius)
    for group in area.without(last_area).flat_map(part => @finder.groups_in(part)) {
      if not seen.add(group) { continue }
      start = @finder.start(group, motion.background)
      if not @finder.fits(group, start, motion.offset) { continue }
      if @finder.new_block(group, motion) is some(block) { found.push(block) }
    }

    (last_area, at) = (area, at + 1)
  }

  found
}

// No group is given two offsets, or a move could hide a copy or a loss.
fn choose(take blocks: List<Block>, group_sizes: [Int]) -> List<Move> {
  claim every move in result {
    any block in old blocks { block.move == move }
  }

  rank(edit blocks, group_sizes)
  var moves = List<Move>(), given: List<Offset?> = List.filled(group_sizes.size, none)
  for block in blocks {
    offset = block.move.offset
    open = block.groups.filter(group => given[group] != offset)
    if open.is_empty() or open.any(group => given[group] is not none) { continue }
    for group in open { given[group] = offset }
    moves.push(block.move)
  }

  moves
}

// Blocks are rivals if shared groups link them. The offset that explains the most among rivals
// comes first. Ties go to the one that explains the most anywhere, then to a group's only chance,
// then to the shortest, and then to the largest block.
fn rank(edit blocks: List<Block>, group_sizes: [Int]) {
  claim is_permutation(blocks, old blocks)

  var links = UnionFind.new(), explained = Set<(Int, Offset)>()
  for block in blocks {
    for group in block.groups {
      _ = links.union(block.groups[0], group)
      explained.add((group, block.move.offset))
    }
  }

  contests = links.labels(group_sizes.size)
  var among_rivals = Map<(Int, Offset), Int>(), anywhere = Map<Offset, Int>()
  var chances = List.filled(group_sizes.size, 0)
  for (group, offset) in explained {
    among_rivals.get_or_insert((contests[group], offset), 0) += group_sizes[group]
    anywhere.get_or_insert(offset, 0) += group_sizes[group]
    chances[group] += 1
  }

  blocks.sort_by(block => {
    (contest, offset) = (contests[block.groups[0]], block.move.offset)
    has_stand_ins = block.groups.all(group => chances[group] > 1)
    (
      -among_rivals[(contest, offset)],
      -anywhere[offset],
      has_stand_ins,
      offset.length(),
      -block.groups.size,
    )
  })
}
