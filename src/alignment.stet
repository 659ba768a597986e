// Pairs the rows of two pictures in order, as a text diff pairs lines, by dynamic programming.
// The rows that are left over are the inserted and removed strips.
import ./comparison { Comparison }
import ./grid { Grid }
import ./profiles { Profile, profile_rows }

// The rows `top..top + height` of the second picture were `shift` rows higher in the first.
pub data Stretch { top: Int, height: Size, shift: Int }

pub fn Stretch.bottom(self) -> Int { @top + @height }

// The rows that both pictures have, with their tops laid together.
pub fn Stretch.in_place(before: Grid, after: Grid) -> Stretch {
  Stretch { top: 0, height: min(before.height, after.height), shift: 0 }
}

// An empty stretch at the bottom of both.
pub fn Stretch.at_end(before: Grid, after: Grid) -> Stretch {
  Stretch { top: after.height, height: 0, shift: after.height - before.height }
}

// No row is further than `reach` from where it was. Only the last stretch, if it's empty, may be.
pub spec fn are_in_reach(stretches: [Stretch], reach: Int) -> Bool {
  every at, rows in stretches {
    -reach <= rows.shift <= reach or (at == stretches.size - 1 and rows.height == 0)
  }
}

// Rows that differ only because a block moved, which are no evidence for a strip.
pub data Excuses {
  // For a row of the first picture, the rows of the second that count as matching it.
  partners: Map<Int, List<Int>> = Map(),

  // The rows that the first strip mustn't start at.
  held: Set<Int> = Set(),
}

// Mere likeness is worth so much less than a point that it only breaks ties. Otherwise blank rows,
// which match at any shift, would pay for strips.
const point = 1 << 32
const strip_cost = 3 * point
const impossible = -(1 << 62)

// A pair is evidence if its rows are much more like each other than like the rows above them.
fn reward(before: Profile, after: Profile) -> Int {
  distance = before.distance(after)
  novelty = min(before.novelty, after.novelty)
  evidence = if distance * 8 < novelty { 4 } else if distance * 2 < novelty { 2 } else { 0 }
  likeness = u32(distance).leading_zeros()
  evidence * point + likeness
}

// An excused pair is worth just less than a true match, so a strip that's needed anyway stays put.
const excused_reward = u32(0).leading_zeros() - 1

// The scores for `i` rows of the first picture and `j` of the second. `paired` is the best whose
// last rows are a pair, and `open` is the best that a strip may follow, before the strip's cost.
data Scores { paired: Int = impossible, open: Int = impossible }

// Where those two scores came from.
type Origin = pair | removed_row | inserted_row
data Step { pair_follows_strip: Bool = false, open_from: Origin = :pair }

// Returns stretches from top to bottom, with a strip between each and the next. The first starts at
// the top of both pictures and the last ends at the bottom of both, so those two may be empty.
pub fn align_rows(
  comparison: Comparison,
  max_row_shift: Size,
  excuses: Excuses = Excuses {},
) -> List<Stretch> {
  claim are_in_reach(result, max_row_shift)

  Comparison { before, after, marks, tolerance, .. } = comparison
  width = min(before.width, after.width)
  var old_rows = profile_rows(before, width, marks, tolerance)
  var new_rows = profile_rows(after, width, marks, tolerance)
  for i, partners in excuses.partners {
    for j in partners { (old_rows[i].novelty, new_rows[j].novelty) = (0, 0) }
  }

  has_changed =
    List.filled_by(marks.size, y => marks[y][..width].has(:content) and not excuses.held.has(y))
  var stretches: List<Stretch> = [Stretch { top: 0, height: 0, shift: 0 }]
  for (i, j) in best_pairs(old_rows, new_rows, has_changed, excuses, max_row_shift) {
    extend(edit stretches, Stretch { top: j, height: 1, shift: j - i })
  }

  extend(edit stretches, Stretch.at_end(before, after))
  stretches
}

// Adds a stretch, as part of the last one if no strip comes between them.
fn extend(edit stretches: List<Stretch>, next: Stretch) {
  if edit stretches.last() is some(last)
      and last.shift == next.shift
      and last.bottom() == next.top {
    last.height += next.height
  } else {
    stretches.push(next)
  }
}

// Returns the pairs of rows with the highest score, of those that are at most `reach` apart.
fn best_pairs(
  before: [Profile],
  after: [Profile],
  has_changed: [Bool],
  excuses: Excuses,
  reach: Size,
) -> List<(Int, Int)> {
  claim every pair in result { (pair.1 - pair.0).abs() <= reach }

  var above = List.filled(after.size + 1, Scores {})
  var current = List.filled(after.size + 1, Scores {})
  var steps = List<List<Step>>(), end = (0, 0), end_score = impossible
  for i in 0..=min(before.size, after.size + reach) {
    first = max(0, i - reach)
    partners: List<Int> = excuses.partners.get(i - 1) else []
    var row = List.filled(min(after.size, i + reach) + 1 - first, Step {})
    for at, edit step in row {
      j = first + at
      var scores = Scores { paired: if i == 0 and j == 0 { 0 } else { impossible } }
      if i > 0 and j > 0 {
        (direct, after_strip) = (above[j - 1].paired, above[j - 1].open - strip_cost)
        step.pair_follows_strip = after_strip > direct
        var gain = reward(before[i - 1], after[j - 1])
        if partners.has(j - 1) { gain = max(gain, excused_reward) }
        scores.paired = max(direct, after_strip) + gain
      }

      // Rows stay in place until one has changed. So the first strip always has pixels to count as
      // content, and allowing moves can't let a shifted page pass.
      if i != j or i == has_changed.size or has_changed[i] { scores.open = scores.paired }
      if above[j].open > scores.open {
        (scores.open, step.open_from) = (above[j].open, :removed_row)
      }

      if j > first and current[j - 1].open > scores.open {
        (scores.open, step.open_from) = (current[j - 1].open, :inserted_row)
      }

      score = scores.paired - if i == before.size and j == after.size { 0 } else { strip_cost }
      if score > end_score { (end, end_score) = ((i, j), score) }
      current[j] = scores
    }

    steps.push(row)
    swap(edit above, edit current)
  }

  trace_back(steps, end, reach)
}

fn trace_back(steps: [List<Step>], end: (Int, Int), reach: Size) -> List<(Int, Int)> {
  proved require every i, row in steps { row.size <= i + reach + 1 - max(0, i - reach) }
  claim every pair in result { (pair.1 - pair.0).abs() <= reach }

  var pairs = List<(Int, Int)>(), i = end.0, j = end.1, in_strip = false
  while i > 0 or j > 0 {
    step = steps[i][j - max(0, i - reach)]
    match if in_strip { step.open_from } else { Origin.pair } {
      :removed_row => i -= 1
      :inserted_row => j -= 1
      :pair => {
        (i, j, in_strip) = (i - 1, j - 1, step.pair_follows_strip)
        pairs.push((i, j))
      }
    }
  }

  pairs.reversed()
}
