// Finds the blocks in pushed rows that only seem to have moved to or from a twin.
import ../geometry { Rect }
import ../groups { runs_where }
import ./chains { Chains }
import ./footprints { Footprint, footprints_in }
import ./ignored_twins { slipped_unseen }

// Each end of a block in pushed rows whose other end is something that wasn't pushed.
pub fn loose_ends(chains: Chains, at: Int) -> List<Footprint> {
  block = chains.findings[at]
  if block.push == 0 or not block.is_moved_block() { return [] }

  comparison = chains.comparison
  band = comparison.pushed_band(block.push)
  (was, _) = footprints_in(band, block.source().shifted(band.offset()))
  (_, now) = footprints_in(band, block.area)
  [(was, now), (now, was)]
    .filter(((end, other)) => {
      has_stayed(chains, other, at)
        or (end.is_counted(comparison.marks) and slipped_unseen(other, comparison, chains.links))
    })
    .map(((end, _)) => end)
}

// Whether one end of a block is a twin that didn't make way for it, or take its place.
fn has_stayed(chains: Chains, end: Footprint, block: Int) -> Bool {
  differing = runs_where(end.runs, (x, y) => chains.comparison.marks[y][x] != :same)
  Rect { x, y, .. } = (differing + end.runs).first() else return false

  // Two moves that met at a twin could pass ink on by further than anything may move.
  is_relay = differing.is_empty()
    and chains.links.finding_at(end.version.other(), x, y) is some(next)
    and chains.findings[next].is_moved_block()
    and chains.findings[next].offset != chains.findings[block].offset

  is_relay or chains.follow(end.version, x, y, block) is :stayed
}
