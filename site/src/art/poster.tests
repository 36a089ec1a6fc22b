// These read the canvas on all six nights, and compare it with where the rules have everything.
import test_tabs { css, role, wait }
import ../helpers { Player, ink_at, open_fair, open_tour }
import ../rules/fairground { Fairground }
import ../rules/playable { Playable }
import ../rules/tour { Tour }
import ../rules/yard { Kind, Mark, Shadow, Spot }
import ./press { Ink, y_of }
import ./seal { Seal, rib_count }
import ./sisters { station }

with test_tabs

fn at_fair(fairground: Fairground) -> Player { Player(open_fair(fairground), :fair(fairground)) }

fn on_tour(night: Int) -> Player {
  tour = Tour { night, best: night - 1 }
  Player(open_tour(tour), :tour(tour))
}

// Plays one frame, with the button down if the sea is below `level`.
fn Player.float_at(edit self, level: Int) { @move(@play.sea.level < level) }

fn Player.color(self, x: Int, height: Int) -> [Int; 3] {
  color = ink_at(@tab, F64(x), F64(700 - height))
  [color.r, color.g, color.b]
}

// The paper is flecked, and floating things rock, so a neighboring pixel will do.
fn Player.has_ink(self, ink: Ink, x: Int, height: Int) -> Bool {
  hex = if max(height, 0) < @play.sea.level { ink.drowned } else { ink.dry }
  wanted = [1, 3, 5].map(at => hex[at..at + 2].parse_digits(16) else panic("an ink is in hex"))
  [(0, 0), (-3, 0), (3, 0), (0, -2), (0, 2)].any(((across, up)) => {
    found = @color(x + across, height + up)
    [0, 1, 2].all(i => (found[i] - wanted[i]).abs() <= 16)
  })
}

// Two places on each figure, across and up from the middle of its underside, and their inks.
fn landmarks(kind: Kind) -> List<(Ink, Int, Int)> {
  match kind {
    :bed => [(:gold, -50, 82), (:red, -4, 60)]
    :horse => [(:paper, 0, 12), (:paper, 30, 62)]
    :foal => [(:paper, 0, 8), (:red, 0, 20)]
    :cymbals => [(:gold, -12, 9), (:gold, -26, 5)]
    :drum => [(:red, 14, 14), (:paper, 0, 57)]
    :organ => [(:red, 0, 19), (:gold, 0, 86)]
    :lion => [(:gold, -8, 17), (:ochre, 30, 72)]
    :elephant => [(:silver, 0, 12), (:red, -22, 82)]
    :dumbbell => [(:slate, -38, 9), (:slate, 38, 9)]
    :cannon => [(:gold, -2, 3), (:red, 14, 56)]
  }
}

fn Player.has_figure(self, kind: Kind, spot: Spot) -> Bool {
  landmarks(kind).all(((ink, across, up)) => @has_ink(ink, spot.x + across, spot.height + up))
}

test "every thing is drawn riding the one waterline, and so is her hand" {
  set_time_limit(5m)
  var player = at_fair(each(Fairground.all)), seen = Set<Kind>()
  yard = copy player.play.night.yard
  for level in [132, 168, 204] {
    for _ in 0..12 { player.float_at(level) }
    (sea, hand) = (player.play.sea, player.play.hand())
    (above, below) = (player.color(45, sea.level + 9), player.color(45, sea.level - 9))
    expect above[0] > above[1] and below[0] < below[1]
    expect player.has_ink(:foam, hand.x, sea.level + 70)

    // She hides whatever she's passing.
    for thing in yard.things.filter(thing => (yard.spot(thing, sea).x - hand.x).abs() > 110) {
      x = yard.spot(thing, sea).x
      depths = [24, 44, 64].filter(depth => player.has_figure(thing.kind, Spot {
        x,
        height: sea.level - depth,
      }))

      expect (thing.kind, depths) == (thing.kind, [44])
      seen.add(thing.kind)
    }
  }

  expect seen.size == yard.things.size
}

fn Player.is_dark(self, x: Int, height: Int) -> Bool { @color(x, height).all(part => part < 110) }

fn Player.has_shadow(self, shadow: Shadow) -> Bool {
  Spot { x, height } = shadow.spot
  sides = [x - 20, x + 20]
  match shadow.mark {
    :plain => @has_ink(:foam, x, height) and sides.all(side => @is_dark(side, height))
    // A thing that has landed hides the far half.
    :outline => @has_ink(:alarm, x, height - 30) and @is_dark(x, height - 12)
    :solid => sides.all(side => @has_ink(:alarm, side, height))
  }
}

test "every thing's shadow is drawn where it will land, and is red just when that's hard" {
  set_time_limit(5m)
  var player = at_fair(each(Fairground.all)), seen = Set<(Kind, Bool)>()
  yard = copy player.play.night.yard
  player.press_for(12)

  // This goes on until each has been seen both ways.
  while seen.size < 2 * yard.things.size {
    expect player.play.can_hold()
    for thing in yard.things {
      shadow = yard.shadow(thing, player.play.sea)
      if seen.has((thing.kind, shadow.is_loud())) { continue }
      expect player.has_shadow(shadow)
      seen.add((thing.kind, shadow.is_loud()))
    }

    player.press_for(3)
  }
}

// The marks of the shadows, and the forecast. This checks that each red one is on the canvas.
fn Player.warnings(self) -> (List<Mark>, Text) {
  shadows = @play.night.yard.things.map(thing => @play.night.yard.shadow(thing, @play.sea))
  for shadow in shadows { expect shadow.mark == :plain or @has_shadow(shadow) }
  (shadows.map(shadow => shadow.mark), @tab.texts(css(".forecast"))[0])
}

test "a bed that has clattered has an outline, until the sea leaves the shallows again" {
  set_time_limit(120s)
  var player = at_fair(:market)
  for frames in [20, 6] {
    player.breathe(frames)
    expect player.warnings() == ([:outline, :plain, :plain, :plain], "The circus sleeps")
    expect player.tab.is_visible(role(:img, "Clatters: 1 of 3"))
      and player.tab.is_visible("Breath 2 of 3")
  }

  player.press_for(7)
  expect player.warnings() == ([:outline, :plain, :plain, :plain], "1 over hard ground")
  player.press_for(2)
  expect player.warnings() == ([:solid, :plain, :plain, :plain], "1 will clatter")
  player.drain()
  expect player.tab.is_visible(role(:img, "Clatters: 2 of 3"))
}

test "an outline on the crates is red under the sea" {
  set_time_limit(120s)
  var player = at_fair(:menagerie)
  player.breathe(16)
  player.press_for(8)
  expect player.warnings() == ([:plain, :plain, :outline, :plain], "1 over hard ground")
}

// A straw, a fleck or a bubble can fool one pixel, so three of them vote.
fn Player.is_pale(self, x: Int, height: Int) -> Bool {
  [x - 4, x, x + 4].count(across => @color(across, height)[1] > 148) >= 2
}

test "all along the yard, soft ground is drawn pale and hard ground dark" {
  set_time_limit(5m)
  var player = at_fair(each(Fairground.all))
  yard = copy player.play.night.yard
  player.press_for(12)
  shadows = yard.things.map(thing => yard.shadow(thing, player.play.sea))

  // Patches end at multiples of ten, and these places lie between those.
  places = List.filled_by(106, i => 75 + 10 * i).filter(x => {
    shadows.all(shadow => (shadow.spot.x - x).abs() > if shadow.is_loud() { 56 } else { 38 })
  })

  expect yard.patches.all(patch => places.any(x => patch.from <= x < patch.to))
  expect places.filter(x => player.is_pale(x, -4))
    == places.filter(x => yard.surface_at(x) == :straw)
  expect places.filter(x => player.is_pale(x, 42))
    == places.filter(x => yard.surface_at(x) == :canvas)
}

test "every peg is drawn where it has to be brushed, as the wind heaves the line" {
  set_time_limit(120s)
  var player = if each(true, false) { at_fair(each(Fairground.all)) } else { on_tour(each(1, 11)) }

  night = copy player.play.night
  for _ in 0..3 {
    for _ in 0..7 { player.move(false) }
    for peg in night.pegs {
      height = night.peg_height(peg, player.play.step)

      // An iron peg has a silver jaw on each side, and a wooden one has a gold head.
      marks = if peg.is_stubborn {
        [(Ink.silver, -7), (:silver, 7)]
      } else {
        [(Ink.gold, -2), (:gold, 2)]
      }

      expect marks.all(((ink, across)) => player.has_ink(ink, peg.x + across, height + 16))
    }
  }
}

test "a peg that the sea has covered is green" {
  set_time_limit(120s)
  var player = at_fair(:menagerie)
  player.press_for(34)
  peg = player.play.night.pegs[1]
  expect (player.play.sea.level, peg.height, player.play.grips[1]) == (400, 375, :tight)
  [red, green, _] = player.color(peg.x, peg.height + 5)
  expect green > red and green > 180
}

fn nearest(value: F64) -> Int { value.round().to_int() else panic("it's on the poster") }

// This looks at the middle of one of the skin's ribs.
fn Player.has_ink_on(self, ink: Ink, skin: Seal, index: Int) -> Bool {
  rib = skin.ribs[index]
  @has_ink(ink, nearest(rib.x), 700 - nearest((rib.top + rib.bottom) / 2.0))
}

fn Player.rehearse(edit self, fairground: Fairground, frames: Int) -> Show {
  var show = Show.rehearsal(:fair(fairground))
  @tab.click("Show me how")
  wait(100ms * frames)
  for _ in 0..6 * frames { _ = show.tick() }
  @play = show.play
  show
}

test "the cymbals and the lion float in front of the skin, and leave its face and pegs clear" {
  set_time_limit(120s)
  var player = at_fair(:menagerie)
  skin = skin_in(player.rehearse(:menagerie, 80))
  night = player.play.night
  for (i, ink, across, up) in [(1, Ink.gold, -12, 9), (2, :ochre, 30, 72)] {
    spot = night.yard.spot(night.yard.things[i], player.play.sea)
    (x, height) = (spot.x + across, spot.height + up)
    expect skin.ribs.any(
      rib => (rib.x - F64(x)).abs() < 6.0 and rib.top < y_of(height) < rib.bottom
    )
    expect player.has_ink(ink, x, height)
  }

  expect player.has_ink_on(:slate, skin, rib_count - 1)
  for peg in night.pegs[3..] { expect player.has_ink(:silver, peg.x + 7, peg.height + 16) }
}

test "the seal lies in front of whatever has landed, and the bill is clear of it and of her" {
  set_time_limit(5m)

  // She stops at the right end, in mid-yard and at the left end.
  (frames, stop) = each((91, 1042), (128, 598), (165, 154))
  var player = at_fair(:horse_fair), show = Show.night(:fair(:horse_fair))
  player.tab.key_down("space")
  wait(100ms * frames)
  player.tab.key_up("space")
  wait(3600ms)

  show.press()
  for _ in 0..6 * frames { _ = show.tick() }
  show.release()
  while show.bill() is none { _ = show.tick() }
  player.play = show.play

  skin = skin_in(show)
  expect player.tab.is_visible("It Knows Her") and player.play.hand().x == stop
  expect [10, 20, 30].all(i => player.has_ink(:silver, nearest(skin.ribs[i].x), -19))
  (paper, bill) = (player.tab.bounding_box(css("canvas")), player.tab.bounding_box(css(".bill")))
  expect (bill.y + bill.height - paper.y) / paper.height * 850.0 < 605.0

  // Her cheek is toward the seal, and her hair away from it.
  way = if skin.ribs[0].x > F64(stop) { 1 } else { -1 }
  expect player.has_ink(:paper, stop + 2 * way, 69) and player.has_ink(:black, stop - 20 * way, 69)
  expect not player.has_ink(:black, stop + 20 * way, 69)
}

test "the lighthouse stands on a rock that shows against the sea" {
  player = at_fair(:pier)
  wait(100ms)

  // The tower's foot is 186 above the ground, and runs from x = 988 to 1052.
  expect [985, 1025].all(x => player.has_ink(:slate, x, 178))
}

test "a pearl shows in front of what floats by or clatters under it, until she takes it" {
  set_time_limit(5m)
  var player = on_tour(11), was_passed = false
  night = copy player.play.night
  pearl = night.pearl else panic("night 11 has one")
  under = night.yard.things[5]

  // She's at the other end of the yard for all of this.
  while player.play.sea.level < 260 or not night.yard.shadow(under, player.play.sea).is_loud() {
    player.float_at(260)
    spot = night.yard.spot(under, player.play.sea)
    if (spot.x - pearl.x).abs() < 30 and 15 < pearl.height - spot.height < 55 { was_passed = true }
    expect player.has_ink(:foam, pearl.x, pearl.height)
  }

  for _ in 0..20 {
    player.move(false)
    expect player.has_ink(:foam, pearl.x, pearl.height)
  }

  expect was_passed and player.play.clatters > 0 and not player.play.has_pearl
}

test "a pearl that's taken is gone from its thread, and is back after leaving the night" {
  set_time_limit(5m)
  var player = on_tour(3)
  pearl = player.play.night.pearl else panic("night 3 has one")
  while not player.play.has_pearl or player.play.hand().x < 300 {
    player.float_at(pearl.height - 70)
  }

  expect not player.has_ink(:foam, pearl.x, pearl.height)
  player.tab.click(css(".sisters"))
  wait(100ms)
  expect player.has_ink(:foam, pearl.x, pearl.height)
}

// Counts the stations that have a seal's pale belly, in either inking. No bubble or dot is as wide.
fn Player.seals(self) -> Int {
  List.filled_by(12, i => station(i, F64(@play.step) / 60.0)).count(place => {
    [-8, 0, 8].count(across => @color(nearest(place.x) + across, 694 - nearest(place.y))[2] > 180)
      >= 2
  })
}

test "the sisters freed in this tour can be counted at the crest, and are never out of the water" {
  set_time_limit(5m)
  night = each(1, 4, 12)
  var player = on_tour(night)
  player.press_for(7)
  expect player.seals() == 0
  player.press_for(28)
  expect player.play.sea.level == 400 and player.seals() == night - 1

  (yard, hand) = (copy player.play.night.yard, player.play.hand())
  expect yard.things.all(thing => player.has_shadow(yard.shadow(thing, player.play.sea)))
  expect player.has_ink(:foam, hand.x, hand.height)
  player.tab.click(css(".sisters"))
  wait(100ms)
  expect player.seals() == 0
}
