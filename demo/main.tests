expect judge_pages().regions.map(region => "{region}") == [
  "smoothing: 1x32 at (48, 40), 32 pixels",
  "color: 64x24 at (80, 44), 1,536 pixels",
  "moved: 20x20 at (186, 47), offset (6, 3), 324 pixels",
  "content: 12x12 at (250, 50), 144 pixels",
  "inserted: 320x20 at (0, 90), 6,400 pixels",
  "moved: 320x90 at (0, 110), offset (0, 20), 13,120 pixels",
]

expect to_ppm(Grid.filled(2, 1, Color('a', 'b', 'c'))).utf8() == "P6 2 1 255\nabcabc"
