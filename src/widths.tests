test "a character that isn't listed still has a likely length" {
  expect length("điều", 10.0, :bold) == length("đieu", 10.0, :bold)
  expect length("e\u{301}", 10.0, :italic) == length("é", 10.0, :italic)
  expect length("速度", 10.0, :upright) == 20.0 and length("אב", 10.0, :upright) == 10.0
}

test "a mark that's longer than its room is squeezed, and a shorter one isn't stretched" {
  expect length("Ǽ", 10.0, :italic) > room("Ǽ", 10.0)
  expect length_in_room("Ǽ", 10.0, :italic) == room("Ǽ", 10.0)
  expect length("ι", 10.0, :italic) < room("ι", 10.0)
  expect length_in_room("ι", 10.0, :italic) == length("ι", 10.0, :italic)
}
