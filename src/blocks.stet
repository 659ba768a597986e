// Grows groups of differences into the smallest blocks that moved cleanly by a given offset.
//
// A move is clean if the block matches, and all that it uncovered, covered or touches is one
// background. A block takes in only what a clean move can't leave out. So if its first group is
// part of any clean move by that offset, it stays within that one, and is found.
import ./band { Band }
import ./geometry { Offset, Rect, nowhere }
import ./grid { Color }
import ./groups { Group, GroupIndex, runs_where }
import ./moves { Move, Seed, with_ink_around, with_ink_in_the_way }
import ./search { Matcher }
import ./starts { Start, has_arrived, has_left }

// A clean move, and the groups that it explains. It explains all of each, and touches no other.
pub data Block { move: Move, groups: List<Int> }

pub type BlockFinder {
  band: Band,
  groups: [Group],
  index: GroupIndex,
  pub readonly starts: List<Start>,

  // For each group, whether some sweep has found a block that has it.
  pub readonly is_explained: List<Bool>,

  // These are kept from one offset to the next.
  matchers: List<Matcher>,
  seeds: Map<(Int, Color), Seed> = Map(),
}

// The blocks that one move has explained so far, and which of them has each group.
data Sweep {
  offset: Offset,
  background: Color,
  blocks: List<Block> = [],
  owners: Map<Int, Int> = Map(),
}

pub fn BlockFinder.new(band: Band, groups: [Group]) -> BlockFinder {
  BlockFinder {
    band,
    groups,
    index: GroupIndex(band.area, groups),
    starts: groups.map(group => Start(band, group)),
    is_explained: List.filled(groups.size, false),
    matchers: groups.map(group => Matcher(group.runs[0])),
  }
}

// Whether a group is in a block that moved by an offset. Ask about the groups in order.
pub fn BlockFinder.has_moved(edit self, group: Int, offset: Offset, background: Color) -> Bool {
  @grow(group, Sweep { offset, background }, is_new_offset: true) is not none
}

// Returns all the blocks that moved by an offset. No two of them share a group.
pub fn BlockFinder.sweep(edit self, offset: Offset, background: Color) -> List<Block> {
  var sweep = Sweep { offset, background }
  for first in 0..@groups.size {
    if not @starts[first].allows(@band, offset, background) or sweep.owners.has(first) { continue }
    block = @grow(first, sweep, is_new_offset: false) else continue
    for group in block.groups {
      sweep.owners[group] = sweep.blocks.size
      @is_explained[group] = true
    }

    sweep.blocks.push(block)
  }

  // A block that has no groups left was swallowed by a later one.
  Set.of(sweep.owners.values()).map(at => sweep.blocks[at])
}

// It gives up at an earlier group that has already failed with this offset. Otherwise each piece of
// a long block with one flaw would be grown all the way to the flaw.
fn BlockFinder.grow(edit self, first: Int, sweep: Sweep, is_new_offset: Bool) -> Block? {
  (offset, background) = (sweep.offset, sweep.background)
  var from = nowhere, wanted = @seed(first, background).source(offset), groups = Set<Int>()
  while wanted != from {
    added = wanted.without(from)
    if not added.all(part => @matchers[first].has_moved(@band, part, offset)) { return none }
    matched = replace(edit from, wanted)
    for part in added {
      for group in @index.within(part) + @index.within(part.shifted(offset)) {
        if not groups.add(group) { continue }
        if sweep.owners.get(group) is some(owner) {
          wanted = wanted.hull(sweep.blocks[owner].move.from)
        } else if group < first and not (is_new_offset and @is_explained[group]) {
          return none
        } else {
          wanted = wanted.hull(@seed(group, background).source(offset))
        }
      }
    }

    move = Move { from, offset }
    wanted = wanted.hull(with_ink_in_the_way(@band, move, background))
    wanted = wanted.hull(with_ink_around(@band, move, matched, background))
  }

  Block { move: Move { from, offset }, groups: groups.keys() }
}

fn BlockFinder.seed(edit self, group: Int, background: Color) -> Seed {
  if @seeds.get((group, background)) is some(seed) { return seed }
  runs = @groups[group].runs
  old_ink = Rect.around(runs_where(runs, (x, y) => has_left(@band, x, y, background)))
  new_ink = Rect.around(runs_where(runs, (x, y) => has_arrived(@band, x, y, background)))
  seed = Seed { background, old_ink, new_ink }
  @seeds[(group, background)] = seed
  seed
}
