// A block that did move may have been taken for two: one that went to a still twin, and one that
// came from there. This makes them one again.
import ../classify { moved_finding }
import ../comparison { Comparison }
import ../geometry { Offset }
import ../moves { Move }
import ../regions { Finding }
import ../search { Matcher }
import ./chains { Chains }
import ./loose_ends { loose_ends }
import ./revisions { are_revised, is_revision, without_blocks }

pub fn with_blocks_rejoined(chains: Chains) -> List<Finding> {
  claim are_revised(result, chains.findings, chains.comparison)

  findings = chains.findings
  var departures = List<Int>(), arrivals = List<Int>()
  for at in 0..findings.size {
    [end] = loose_ends(chains, at) else continue
    if end.version == :old { departures.push(at) } else { arrivals.push(at) }
  }

  var blocks = List<Finding>(), used = Set<Int>()
  for departure in departures {
    for arrival in arrivals {
      if used.has(arrival) { continue }
      block = move_between(findings[departure], findings[arrival], chains.comparison) else continue
      blocks.push(block)
      used.extend([departure, arrival])
      break
    }
  }

  blocks + without_blocks(findings, used)
}

// The move from where one block was to where another is.
fn move_between(departure: Finding, arrival: Finding, comparison: Comparison) -> Finding? {
  claim if result is some(block) {
    block.push == departure.push and is_revision(block, comparison)
  }

  band = comparison.pushed_band(departure.push)
  (from, to) = (departure.source().shifted(band.offset()), arrival.area)
  offset = Offset { dx: to.x - from.x, dy: to.y - from.y }
  var matcher = Matcher(from)
  is_move = arrival.push == departure.push
    and from.shifted(offset) == to
    and to != departure.source()
    and max(offset.dx.abs(), offset.dy.abs()) <= comparison.options.search_radius
    and matcher.has_moved(band, from, offset)

  if is_move { moved_finding(band, Move { from, offset }, from, to) } else { none }
}
