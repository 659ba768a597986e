// Judges screenshots of real sizes, and prints the times.
import random
import shotjudge { Color, Grid, Kind, Rect }
import ./judging { black, judge, white }

// Lines of random marks that stand in for words. The line at `y` is always the same.
fn text_at(x: Int, y: Int) -> Color {
  if y % 24 >= 12 or x % 60 >= 54 { return white }
  level = u8.wrap(random.new(y * 10_000 + x).next())
  Color(level, level, level)
}

fn with_banner(width: Int, height: Int) -> Grid {
  Grid.filled_by(width, height, (x, y) => {
    if y < 96 { text_at(x, y) } else if y < 396 { black } else { text_at(x, y - 300) }
  })
}

// A column of text, some rows lower than the sidebar beside it.
fn with_slip(width: Int, height: Int, slip: Int) -> Grid {
  Grid.filled_by(width, height, (x, y) => {
    line = if x < 240 { y } else { y - slip }
    if 240 <= x < 300 or not (48 <= line < height - 96) { white } else { text_at(x, line) }
  })
}

fn main() {
  page = Grid.filled_by(3840, 2160, text_at)
  judge("4K, equal", page, page, [])

  var edited = copy page
  edited.fill(Rect(600, 600, 200, 40), black)
  judge("4K, one edit", page, edited, [:content])
  judge("4K, banner", page, with_banner(3840, 2160), [:inserted, :moved, :removed])
  judge("1280x20000, banner", Grid.filled_by(1280, 20_000, text_at), with_banner(1280, 20_300), [
    :inserted,
    :moved,
  ])

  for slip in [1, 8] {
    judge("1024x700, slip of {slip}", with_slip(1024, 700, 0), with_slip(1024, 700, slip), [:moved])
  }

  var slipped = with_slip(3840, 2160, -8)
  slipped.fill(Rect(600, 2120, 200, 20), black)
  judge("4K, slip and one edit", with_slip(3840, 2160, 0), slipped, [:moved, :content])

  spaced = Grid.filled_by(1280, 4000, (x, y) => text_at(x, if x < 240 { y } else { y - y / 25 }))
  kinds: List<Kind> = [:inserted, :moved, :removed, :content]
  judge(
    "1280x4000, 160 strips beside a sidebar",
    Grid.filled_by(1280, 4000, text_at),
    spaced,
    kinds,
  )
}
