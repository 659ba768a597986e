// The color that a transparent pixel hides is never drawn.
part of markup

pub proof fn hidden_colors_are_not_drawn(
  a: Grid,
  b: Grid,
  marks: Marks,
  framed: [Region],
  panes: [Rect],
) {
  require differ_only_where_hidden(a, b)
  require mark_up(a, marks, framed, panes) returns _ and mark_up(b, marks, framed, panes) returns _

  claim mark_up(a, marks, framed, panes) == mark_up(b, marks, framed, panes)

  prove every y in 0..marks.size {
    every x in 0..marks[0].size { lightness(a, x, y) == lightness(b, x, y) }
  }
}
