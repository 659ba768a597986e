test "bytes are read row by row, and written back the same" {
  bytes = List.filled_by(24, i => u8(i))
  grid = Grid.from_rgba(3, 2, bytes)
  expect grid.rows[1][0] == Color(12, 13, 14, 15)
  expect grid.to_rgba() == bytes
}

expect Grid.from_rgb(1, 2, [1, 2, 3, 4, 5, 6]).to_rgba() == [1, 2, 3, 255, 4, 5, 6, 255]
expect Grid.from_rgba(1, 1, [1, 2, 3]) fails :wrong_byte_count(1, 1, 4, 3)
expect Grid.from_rgba(1 << 62, 4, []) fails :wrong_byte_count(_, _, _, 0)
expect Grid.from_rgba(0, 0, []) fails :no_pixels(0, 0)
expect Grid.from_rgba(-1, -1, [1, 2, 3, 4]) fails :no_pixels(-1, -1)

test "any input is read or refused" (width: Int, height: Int, bytes: List<u8>) {
  grid = Grid.from_rgba(width, height, bytes) catch _ { return }
  expect grid.to_rgba() == bytes
}

test "filling stops at the edges" {
  (dark, light) = (Color(0, 0, 0), Color(9, 9, 9))
  var grid = Grid.filled(2, 2, dark)
  grid.fill(Rect(1, -5, 9, 6), light)
  expect grid.rows.flatten() == [dark, light, dark, dark]
}

expect Color(10, 20, 30).distance(Color(12, 15, 30)) == 5
expect Color(0, 0, 0, 0).distance(Color(0, 0, 0)) == 255
