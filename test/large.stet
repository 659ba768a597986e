// Judges screenshots of real sizes, and prints the times.
import random
import shotjudge { Color, Grid, Kind, Pane, Rect }
import ./judging { black, count_moves, judge, white }

// Lines of random marks that stand in for words. The line at `y` is always the same.
fn text_at(x: Int, y: Int) -> Color {
  if y % 24 >= 12 or x % 60 >= 54 { return white }
  level = u8.wrap(random.new(y * 10_000 + x).next())
  Color(level, level, level)
}

fn with_banner(width: Int, height: Int) -> Grid {
  Grid.filled_by(width, height, (x, y) => {
    if y < 96 { text_at(x, y) } else if y < 396 { black } else { text_at(x, y - 300) }
  })
}

// A column of text, some rows lower than the sidebar beside it.
fn with_slip(width: Int, height: Int, slip: Int) -> Grid {
  Grid.filled_by(width, height, (x, y) => {
    line = if x < 240 { y } else { y - slip }
    if 240 <= x < 300 or not (48 <= line < height - 96) { white } else { text_at(x, line) }
  })
}

// Rows of like boxes between long lines, so that each box has twins at other offsets.
fn with_table(dx: Int, dy: Int) -> Grid {
  Grid.filled_by(3840, 2160, (x, y) => {
    (column, row) = (x - dx - 300, y - dy - 50)
    is_ink = Rect(0, 0, 3400, 2000).has(column, row)
      and (row % 40 == 0 or (row % 40 >= 15 and row % 40 < 25 and column % 30 < 10))

    if x < 240 { text_at(x, y) } else if is_ink { black } else { white }
  })
}

// Makes the white paper transparent, with some color hidden in it.
fn cut_out(page: Grid, hidden: Color) -> Grid {
  Grid.filled_by(page.width, page.height, (x, y) => {
    if page.rows[y][x] == white { Color { ..hidden, alpha: 0 } } else { page.rows[y][x] }
  })
}

fn judge_with_panes(page: Grid) {
  small = List.filled_by(100, at => {
    Pane { name: "tile", area: Rect(100 + at % 10 * 360, 96 + at / 10 * 192, 200, 120) }
  })

  judge("4K, 100 panes, equal", page, page, [], small)
  var edited = copy page
  for pane in small {
    edited.fill(Rect(pane.area.x + 50, pane.area.y + 48, 90, 30), black)
  }

  judge("4K, 100 panes, an edit in each", page, edited, [:content], small)
  edited.fill(Rect(600, 2100, 200, 40), black)
  judge("4K, 100 panes, an edit in each and in the rest", page, edited, [:content], small)

  kinds: List<Kind> = [:inserted, :moved, :removed]
  banner = with_banner(3840, 2160)
  judge("4K, 100 panes, banner", page, banner, kinds + [:content], small)

  column = Pane { name: "column", area: Rect(240, 0, 3600, 10_000) }
  longer =
    Grid.filled_by(3840, 2160, (x, y) => if x < 240 { page.rows[y][x] } else { banner.rows[y][x] })
  judge("4K, banner in a column's pane", page, longer, kinds, [column])
}

// A box in each of 128 by 72 cells, pushed some way to the right.
fn cells(push: fn(Int, Int) -> Int, is_rule: fn(Int, Int) -> Bool) -> Grid {
  Grid.filled_by(3840, 2160, (x, y) => {
    is_box = Rect(10 + push(x / 30, y / 30), 12, 6, 6).has(x % 30, y % 30)
    if is_box or is_rule(x, y) { black } else { white }
  })
}

fn count_cells(name: Str, expected: Int, push: fn(Int, Int) -> Int, is_rule: fn(Int, Int) -> Bool) {
  count_moves(
    "4K, 9,216 pieces {name}",
    cells((_, _) => 0, is_rule),
    cells(push, is_rule),
    expected,
  )
}

fn judge_cells() {
  count_cells("together", 1, (_, _) => 2, (_, _) => false)
  count_cells("between still lines", 128, (_, _) => 2, (x, _) => x % 30 == 0)
  count_cells(
    "between still dashes",
    9216,
    (_, _) => 2,
    (x, y) => x % 30 == 0 and y % 30 > 9 or x % 30 == 14 and y % 30 == 0,
  )
  count_cells(
    "at four offsets",
    9216,
    (column, row) => 1 + column % 2 + row % 2 * 2,
    (_, _) => false,
  )
}

// Steps whose neighbors went another way, above two pieces that keep each other from joining them.
fn stairs(is_after: Bool) -> Grid {
  var picture = Grid.filled(3840, 2160, white)
  steps = List.filled_by(130, at => Rect(400 + at * 26, 10 + at * 15, 4, 4))
  for at, box in steps + [Rect(10, 2100, 4, 4), Rect(60, 2100, 4, 4)] {
    picture.fill(Rect { ..box, x: box.x + Int(is_after) * (1 + at % 2) }, black)
  }

  picture
}

fn main() {
  page = Grid.filled_by(3840, 2160, text_at)
  judge("4K, equal", page, page, [])

  var edited = copy page
  edited.fill(Rect(600, 600, 200, 40), black)
  judge("4K, one edit", page, edited, [:content])
  judge("4K, transparent, one edit", cut_out(page, white), cut_out(edited, black), [:content])
  judge("4K, banner", page, with_banner(3840, 2160), [:inserted, :moved, :removed])
  judge_with_panes(page)
  judge("1280x20000, banner", Grid.filled_by(1280, 20_000, text_at), with_banner(1280, 20_300), [
    :inserted,
    :moved,
  ])

  for slip in [1, 8] {
    judge("1024x700, slip of {slip}", with_slip(1024, 700, 0), with_slip(1024, 700, slip), [:moved])
  }

  var slipped = with_slip(3840, 2160, -8)
  slipped.fill(Rect(600, 2120, 200, 20), black)
  judge("4K, slip and one edit", with_slip(3840, 2160, 0), slipped, [:moved, :content])

  orders = with_table(0, 0)
  count_moves("4K, table moved down", orders, with_table(0, 3), 1)
  judge_cells()
  count_moves("4K, stairs on a blank page", stairs(false), stairs(true), 131)
  var shifted = with_table(20, -13)
  shifted.fill(Rect(600, 2120, 200, 20), black)
  judge("4K, table moved aside and one edit", orders, shifted, [:moved, :content])

  spaced = Grid.filled_by(1280, 4000, (x, y) => text_at(x, if x < 240 { y } else { y - y / 25 }))
  kinds: List<Kind> = [:inserted, :moved, :removed, :content]
  judge(
    "1280x4000, 160 strips beside a sidebar",
    Grid.filled_by(1280, 4000, text_at),
    spaced,
    kinds,
  )
}
