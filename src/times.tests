test "a character that isn't listed still has a likely width" {
  expect width("điều", 10.0, :bold) == width("đieu", 10.0, :bold)
  expect width("e\u{301}", 10.0, :italic) == width("é", 10.0, :italic)
  expect width("速度", 10.0, :upright) == 20.0 and width("אב", 10.0, :upright) == 10.0
}
