// Finds the blocks that moved cleanly, however many pieces they have.
//
// A piece can't be judged alone. It may match a twin at a shorter offset than its own, and leave
// that twin's true partner unexplained. So every offset that suits one piece is tried on all of
// them, and those that explain the most are chosen.
import graph { UnionFind }
import ./band { Band }
import ./blocks { Block, BlockFinder }
import ./geometry { Offset }
import ./grid { Color }
import ./groups { Group, pixel_count }
import ./moves { Move }

// The groups have to hold all of the band's differences, even the ignored ones.
pub fn find_clean_moves(band: Band, groups: [Group], radius: Size) -> List<Move> {
  choose(candidates(band, groups, radius), groups).map(block => block.move)
}

// Offsets are only sought for groups that no earlier one suits.
fn candidates(band: Band, groups: [Group], radius: Size) -> List<Block> {
  var finder = BlockFinder(band, groups), blocks = List<Block>(), swept = Set<(Offset, Color)>()
  for group in 0..groups.size {
    if finder.is_explained[group] { continue }
    start = finder.starts[group]
    for background in start.backgrounds {
      for offset in start.offsets(band, radius, background) {
        if swept.has((offset, background)) or not finder.has_moved(group, offset, background) {
          continue
        }

        swept.add((offset, background))
        found = finder.sweep(offset, background)
        if found.sum(block => block.groups.size) == groups.size { return found }
        blocks.append(found)
      }
    }
  }

  blocks
}

// Returns blocks that share no group, so that no move can hide a copy or a loss.
fn choose(take blocks: List<Block>, groups: [Group]) -> List<Block> {
  rank(edit blocks, groups.map(group => pixel_count(group.runs)))
  var chosen = List<Block>(), is_taken = List.filled(groups.size, false)
  for block in take blocks {
    if block.groups.any(group => is_taken[group]) { continue }
    for group in block.groups { is_taken[group] = true }
    chosen.push(block)
  }

  chosen
}

// Blocks are rivals if shared groups link them. The offset that explains the most among rivals
// comes first. Ties go to the one that explains the most anywhere, then to a group's only chance,
// and then to the shortest.
fn rank(edit blocks: List<Block>, group_sizes: [Int]) {
  var links = UnionFind.new(), chances = List.filled(group_sizes.size, 0)
  for block in blocks {
    for group in block.groups {
      _ = links.union(block.groups[0], group)
      chances[group] += 1
    }
  }

  contests = links.labels(group_sizes.size)
  var among_rivals = Map<(Int, Offset), Int>(), anywhere = Map<Offset, Int>()
  for block in blocks {
    pixels = block.groups.sum(group => group_sizes[group])
    among_rivals.get_or_insert((contests[block.groups[0]], block.move.offset), 0) += pixels
    anywhere.get_or_insert(block.move.offset, 0) += pixels
  }

  blocks.sort_by(block => {
    (contest, offset) = (contests[block.groups[0]], block.move.offset)
    has_stand_ins = block.groups.all(group => chances[group] > 1)
    (-among_rivals[(contest, offset)], -anywhere[offset], has_stand_ins, offset.length())
  })
}
