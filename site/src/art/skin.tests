// Holding from the start of the first night frees its pegs at ticks 301, 436 and 571.
fn skin_after(ticks: Int) -> Skin {
  var show = Show.night(:horse_fair)
  show.press()
  for _ in 0..ticks { _ = show.tick() }
  skin_in(show)
}

test "more of the skin swims with each peg, and it only wakes with the last" {
  skins = [300, 430, 570, 700].map(skin_after)
  expect skins.map(skin => skin.ribs.count(rib => rib.life > 0.5)) == [0, 16, 42, 60]
  expect skins.map(skin => skin.face.waking) == [0.0, 0.0, 0.0, 1.0]
}

test "the free skin turns to look at her, on whichever side she is" {
  (ticks, side) = each((700, 1.0), (1060, -1.0))
  skin = skin_after(ticks)
  expect skin.facing == side and skin.face.gaze.x * side > 0.9
}
