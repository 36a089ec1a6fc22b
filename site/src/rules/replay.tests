test "a press or a gap of under a sixth of a second counts as hurrying" {
  (down, up) = (each(9, 10), each(9, 10))
  part = List.filled(down, true) + List.filled(up, false) + [true]
  expect is_unhurried(part) == (down == 10 and up == 10)
}
