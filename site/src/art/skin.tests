import ../rules/fairground { Fairground }
import ../rules/night { lap }
import ../rules/understudy { Understudy }

// Holding from the start of the first night frees its pegs at ticks 326, 436 and 546.
fn skin_after(ticks: Int) -> Seal {
  var show = Show.night(:fair(:horse_fair))
  show.press()
  for _ in 0..ticks { _ = show.tick() }
  skin_in(show)
}

test "more of the skin swims with each peg, and it only wakes with the last" {
  skins = [325, 430, 545, 700].map(skin_after)
  expect skins.map(skin => skin.ribs.count(rib => rib.life > 0.5)) == [0, 16, 41, 60]
  expect skins.map(skin => skin.face.waking) == [0.0, 0.0, 0.0, 1.0]
}

test "the free skin turns to look at her, on whichever side she is" {
  (ticks, side) = each((700, 1.0), (1060, -1.0))
  skin = skin_after(ticks)
  expect skin.facing == side and skin.face.gaze.x * side > 0.9
}

// The rib that's nearest to each peg.
fn pegged_ribs(show: Show) -> List<Rib> {
  ribs = stretched_ribs(show)
  peg_points(show.play).filter_map(peg => ribs.min_by(rib => (rib.x - peg.x).abs()))
}

test "on every night, the skin swims just where its pegs are out, and wakes to face her at the last" {
  var show = Show.rehearsal(:fair(each(Fairground.all))), second_ago = copy show.play.grips
  while show.bill() is none {
    for _ in 0..60 { _ = show.tick() }
    for i, rib in pegged_ribs(show) {
      if second_ago[i] == :free { expect rib.life > 0.9 }
      if show.play.grips[i] != :free { expect rib.life < 0.1 }
    }

    if not show.play.is_skin_free() { expect skin_in(show).face.waking == 0.0 }
    second_ago = copy show.play.grips
  }

  skin = skin_in(show)
  neck = skin.ribs[rib_count - 1]
  expect skin.face.waking == 1.0 and skin.ribs.all(rib => rib.life == 1.0)
  expect skin.face.gaze.x * (F64(show.play.hand().x) - neck.x) > 0.0 and skin.face.gaze.y < 0.0
}

fn length(skin: Seal) -> F64 { (skin.ribs[rib_count - 1].x - skin.ribs[0].x).abs() }

test "the skin has a body behind its head when the night is won in the middle of the yard" {
  var show = Show.night(:fair(:horse_fair))
  show.press()
  for _ in 0..768 { _ = show.tick() }
  show.release()
  while show.bill() is none { _ = show.tick() }
  expect (show.bill(), show.play.hand().x) == (:result(:won), 598)
  expect length(skin_in(show)) > 200.0
}

test "wherever she wins, she turns to face the seal, and until then she faces the way she walks" {
  var show = Show.night(:fair(:horse_fair))
  for _ in 0..each(0..lap) { _ = show.tick() }
  show.press()
  while show.bill() is none {
    expect show.play.outcome() == :won or show.play.facing() == show.play.heading()
    _ = show.tick()
  }

  her = F64(show.play.hand().x)
  expect skin_in(show).ribs.all(rib => (rib.x > her) == (show.play.facing() == :right))
}

fn belly(skin: Seal) -> F64 {
  skin.ribs.map(rib => rib.bottom).max() else panic("it has ribs")
}

test "the seal isn't left hanging in dry air after a win" {
  // Her air lasts for 1080 ticks, the sea drains in 134, and the bill takes 72.
  expect belly(skin_after(1080 + 134 + 72)) > y_of(0)
}

type Ticks = Int where 0 <= it <= 650

test "wherever she ends a night, the free skin comes down beside her, whole, and looks at her" (
  fairground: Fairground,
  lingering: Ticks,
) {
  var show = Show.night(:fair(fairground)), player = Understudy()
  while not show.play.is_skin_free() {
    if player.presses(show.play) { show.press() } else { show.release() }
    _ = show.tick()
  }

  show.press()
  for _ in 0..lingering { _ = show.tick() }
  show.release()
  while show.bill() is none {
    before = skin_in(show)
    _ = show.tick()

    // Once it has drawn itself together, it's never out of the water, and it never jumps.
    if (show.since(:skin_freed) else 0.0) < 1.6 { continue }
    after = skin_in(show)
    expect belly(after) > y_of(show.play.sea.level)
    expect (belly(after) - belly(before)).abs() < 6.0
    expect (after.ribs[rib_count - 1].x - before.ribs[rib_count - 1].x).abs() < 12.0
  }

  skin = skin_in(show)
  expect length(skin) > 200.0

  // Her feet are at y = 728, and the bill comes down to 600. Its head and tail reach 50 past its
  // ribs, she's 35 to either side, and the frame is 35 in.
  apart = skin.ribs.map(rib => (rib.x - F64(show.play.hand().x)).abs())
  expect 720.0 < belly(skin) < 735.0
  expect skin.ribs.all(rib => 85.0 < rib.x < 1115.0 and rib.top > 615.0)
  expect apart.min() == apart.last() and 85.0 < apart[rib_count - 1] < 120.0

  // She's on foot, with her head about 75 above the ground.
  neck = skin.ribs[rib_count - 1]
  (across, down) = (F64(show.play.hand().x) - neck.x, y_of(75) - neck.top)
  expect skin.face.gaze.x * across + skin.face.gaze.y * down > 0.98 * across.hypot(down)
}
