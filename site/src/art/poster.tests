// These read the canvas on all six nights, and compare it with where the rules have everything.
import test_tabs { BrowserTab, css, role, wait }
import ../helpers { ink_at, open_game, open_tour }
import ../rules/fairground { Fairground }
import ../rules/fright { tick_with_fright }
import ../rules/play { Play }
import ../rules/tour { Tour }
import ../rules/yard { Kind, Mark, Shadow, Spot }
import ./press { Ink, y_of }
import ./seal { Seal, rib_count }
import ./sisters { station }

with test_tabs

// A night on the page, and the same night played beside it by the rules alone.
data Watch { tab: BrowserTab, play: Play }

fn Watch.new(fairground: Fairground) -> Watch {
  tab = open_game()
  wins = Fairground.all.map(won => "\"{won.name}\":1").join(",")
  tab.store(:local, "progress", `{"best":{` + wins + "}}")
  tab.click("Night {Int(fairground) + 1}, 1 of 3 stars")
  Watch { tab, play: Play(fairground.night()) }
}

fn Watch.on_tour(night: Int) -> Watch {
  tour = Tour { night, best: night - 1 }
  Watch { tab: open_tour(tour), play: Venue.tour(tour).start() }
}

// Plays one frame, of six ticks, with the button down if the sea is below `level`.
fn Watch.float_at(edit self, level: Int) {
  is_down = @play.sea.level < level
  if is_down { @tab.key_down("space") }
  wait(100ms)
  if is_down { @tab.key_up("space") }
  for _ in 0..6 { tick_with_fright(edit @play, is_down) }
}

fn Watch.color(self, x: Int, height: Int) -> [Int; 3] {
  color = ink_at(@tab, F64(x), F64(700 - height))
  [color.r, color.g, color.b]
}

// The paper is flecked, and floating things rock, so a neighboring pixel will do.
fn Watch.has_ink(self, ink: Ink, x: Int, height: Int) -> Bool {
  hex = if max(height, 0) < @play.sea.level { ink.drowned } else { ink.dry }
  wanted = [1, 3, 5].map(at => hex[at..at + 2].parse_digits(16) else panic("an ink is in hex"))
  [(0, 0), (-3, 0), (3, 0), (0, -2), (0, 2)].any(((across, up)) => {
    found = @color(x + across, height + up)
    [0, 1, 2].all(i => (found[i] - wanted[i]).abs() <= 16)
  })
}

// Two places on each figure, across and up from the middle of its underside, and their inks.
fn landmarks(kind: Kind) -> List<(Ink, Int, Int)> {
  match kind {
    :bed => [(:gold, -50, 82), (:red, -4, 60)]
    :horse => [(:paper, 0, 12), (:paper, 30, 62)]
    :foal => [(:paper, 0, 8), (:red, 0, 20)]
    :cymbals => [(:gold, -12, 9), (:gold, -26, 5)]
    :drum => [(:red, 14, 14), (:paper, 0, 57)]
    :organ => [(:red, 0, 19), (:gold, 0, 86)]
    :lion => [(:gold, -8, 17), (:ochre, 30, 72)]
    :elephant => [(:silver, 0, 12), (:red, -22, 82)]
    :dumbbell => [(:slate, -38, 9), (:slate, 38, 9)]
    :cannon => [(:gold, -2, 3), (:red, 14, 56)]
  }
}

fn Watch.has_figure(self, kind: Kind, spot: Spot) -> Bool {
  landmarks(kind).all(((ink, across, up)) => @has_ink(ink, spot.x + across, spot.height + up))
}

test "every thing is drawn riding the one waterline, and so is her hand" {
  set_time_limit(5m)
  var watch = Watch(each(Fairground.all)), seen = Set<Kind>()
  yard = copy watch.play.night.yard
  for level in [132, 168, 204] {
    for _ in 0..12 { watch.float_at(level) }
    (sea, hand) = (watch.play.sea, watch.play.hand())
    (above, below) = (watch.color(45, sea.level + 9), watch.color(45, sea.level - 9))
    expect above[0] > above[1] and below[0] < below[1]
    expect watch.has_ink(:foam, hand.x, sea.level + 70)

    // She hides whatever she's passing.
    for thing in yard.things.filter(thing => (yard.spot(thing, sea).x - hand.x).abs() > 110) {
      x = yard.spot(thing, sea).x
      depths = [24, 44, 64].filter(depth => watch.has_figure(thing.kind, Spot {
        x,
        height: sea.level - depth,
      }))

      expect (thing.kind, depths) == (thing.kind, [44])
      seen.add(thing.kind)
    }
  }

  expect seen.size == yard.things.size
}

fn Watch.is_dark(self, x: Int, height: Int) -> Bool { @color(x, height).all(part => part < 110) }

fn Watch.has_shadow(self, shadow: Shadow) -> Bool {
  Spot { x, height } = shadow.spot
  sides = [x - 20, x + 20]
  match shadow.mark {
    :plain => @has_ink(:foam, x, height) and sides.all(side => @is_dark(side, height))
    // A thing that has landed hides the far half.
    :outline => @has_ink(:alarm, x, height - 30) and @is_dark(x, height - 12)
    :solid => sides.all(side => @has_ink(:alarm, side, height))
  }
}

test "every thing's shadow is drawn where it will land, and is red just when that's hard" {
  set_time_limit(5m)
  var watch = Watch(each(Fairground.all)), seen = Set<(Kind, Bool)>()
  yard = copy watch.play.night.yard
  for _ in 0..12 { watch.float_at(401) }

  // This goes on until each has been seen both ways.
  while seen.size < 2 * yard.things.size {
    expect watch.play.can_hold()
    for thing in yard.things {
      shadow = yard.shadow(thing, watch.play.sea)
      if seen.has((thing.kind, shadow.is_loud())) { continue }
      expect watch.has_shadow(shadow)
      seen.add((thing.kind, shadow.is_loud()))
    }

    for _ in 0..3 { watch.float_at(401) }
  }
}

// The marks of the shadows, and the forecast. This checks that each red one is on the canvas.
fn Watch.warnings(self) -> (List<Mark>, Text) {
  shadows = @play.night.yard.things.map(thing => @play.night.yard.shadow(thing, @play.sea))
  for shadow in shadows { expect shadow.mark == :plain or @has_shadow(shadow) }
  (shadows.map(shadow => shadow.mark), @tab.texts(css(".forecast"))[0])
}

fn Watch.breathe(edit self, frames: Int) {
  for _ in 0..frames { @float_at(401) }
  while not @play.sea.is_dry() { @float_at(0) }
}

test "a bed that has clattered has an outline, until the sea leaves the shallows again" {
  set_time_limit(120s)
  var watch = Watch(:market)
  for frames in [20, 6] {
    watch.breathe(frames)
    expect watch.warnings() == ([:outline, :plain, :plain, :plain], "The circus sleeps")
    expect watch.tab.is_visible(role(:img, "Clatters: 1 of 3"))
      and watch.tab.is_visible("Breath 2 of 3")
  }

  for _ in 0..7 { watch.float_at(401) }
  expect watch.warnings() == ([:outline, :plain, :plain, :plain], "1 over hard ground")
  for _ in 0..2 { watch.float_at(401) }
  expect watch.warnings() == ([:solid, :plain, :plain, :plain], "1 will clatter")
  watch.breathe(0)
  expect watch.tab.is_visible(role(:img, "Clatters: 2 of 3"))
}

test "an outline on the crates is red under the sea" {
  set_time_limit(120s)
  var watch = Watch(:menagerie)
  watch.breathe(16)
  for _ in 0..8 { watch.float_at(401) }
  expect watch.warnings() == ([:plain, :plain, :outline, :plain], "1 over hard ground")
}

// A straw, a fleck or a bubble can fool one pixel, so three of them vote.
fn Watch.is_pale(self, x: Int, height: Int) -> Bool {
  [x - 4, x, x + 4].count(across => @color(across, height)[1] > 148) >= 2
}

test "all along the yard, soft ground is drawn pale and hard ground dark" {
  set_time_limit(5m)
  var watch = Watch(each(Fairground.all))
  yard = copy watch.play.night.yard
  for _ in 0..12 { watch.float_at(401) }
  shadows = yard.things.map(thing => yard.shadow(thing, watch.play.sea))

  // Patches end at multiples of ten, and these places lie between those.
  places = List.filled_by(106, i => 75 + 10 * i).filter(x => {
    shadows.all(shadow => (shadow.spot.x - x).abs() > if shadow.is_loud() { 56 } else { 38 })
  })

  expect yard.patches.all(patch => places.any(x => patch.from <= x < patch.to))
  expect places.filter(x => watch.is_pale(x, -4))
    == places.filter(x => yard.surface_at(x) == :straw)
  expect places.filter(x => watch.is_pale(x, 42))
    == places.filter(x => yard.surface_at(x) == :canvas)
}

test "every peg is drawn where it has to be brushed, as the wind heaves the line" {
  set_time_limit(120s)
  var watch = if each(true, false) {
    Watch(each(Fairground.all))
  } else {
    Watch.on_tour(each(1, 11))
  }

  night = copy watch.play.night
  for _ in 0..3 {
    for _ in 0..7 { watch.float_at(0) }
    for peg in night.pegs {
      height = night.peg_height(peg, watch.play.step)

      // An iron peg has a silver jaw on each side, and a wooden one has a gold head.
      marks = if peg.is_stubborn {
        [(Ink.silver, -7), (:silver, 7)]
      } else {
        [(Ink.gold, -2), (:gold, 2)]
      }

      expect marks.all(((ink, across)) => watch.has_ink(ink, peg.x + across, height + 16))
    }
  }
}

test "a peg that the sea has covered is green" {
  set_time_limit(120s)
  var watch = Watch(:menagerie)
  for _ in 0..34 { watch.float_at(401) }
  peg = watch.play.night.pegs[1]
  expect (watch.play.sea.level, peg.height, watch.play.grips[1]) == (400, 375, :tight)
  [red, green, _] = watch.color(peg.x, peg.height + 5)
  expect green > red and green > 180
}

fn nearest(value: F64) -> Int { value.round().to_int() else panic("it's on the poster") }

// This looks at the middle of one of the skin's ribs.
fn Watch.has_ink_on(self, ink: Ink, skin: Seal, index: Int) -> Bool {
  rib = skin.ribs[index]
  @has_ink(ink, nearest(rib.x), 700 - nearest((rib.top + rib.bottom) / 2.0))
}

fn Watch.rehearse(edit self, fairground: Fairground, frames: Int) -> Show {
  var show = Show.rehearsal(:fair(fairground))
  @tab.click("Show me how")
  wait(100ms * frames)
  for _ in 0..6 * frames { _ = show.tick() }
  @play = show.play
  show
}

test "the cymbals and the lion float in front of the skin, and leave its face and pegs clear" {
  set_time_limit(120s)
  var watch = Watch(:menagerie)
  skin = skin_in(watch.rehearse(:menagerie, 80))
  night = watch.play.night
  for (i, ink, across, up) in [(1, Ink.gold, -12, 9), (2, :ochre, 30, 72)] {
    spot = night.yard.spot(night.yard.things[i], watch.play.sea)
    (x, height) = (spot.x + across, spot.height + up)
    expect skin.ribs.any(
      rib => (rib.x - F64(x)).abs() < 6.0 and rib.top < y_of(height) < rib.bottom
    )
    expect watch.has_ink(ink, x, height)
  }

  expect watch.has_ink_on(:slate, skin, rib_count - 1)
  for peg in night.pegs[3..] { expect watch.has_ink(:silver, peg.x + 7, peg.height + 16) }
}

test "the seal lies in front of whatever has landed, and the bill is clear of it and of her" {
  set_time_limit(5m)

  // She stops at the right end, in mid-yard and at the left end.
  (frames, stop) = each((91, 1042), (128, 598), (165, 154))
  var watch = Watch(:horse_fair), show = Show.night(:fair(:horse_fair))
  watch.tab.key_down("space")
  wait(100ms * frames)
  watch.tab.key_up("space")
  wait(3600ms)

  show.press()
  for _ in 0..6 * frames { _ = show.tick() }
  show.release()
  while show.bill() is none { _ = show.tick() }
  watch.play = show.play

  skin = skin_in(show)
  expect watch.tab.is_visible("It Knows Her") and watch.play.hand().x == stop
  expect [10, 20, 30].all(i => watch.has_ink(:silver, nearest(skin.ribs[i].x), -19))
  (paper, bill) = (watch.tab.bounding_box(css("canvas")), watch.tab.bounding_box(css(".bill")))
  expect (bill.y + bill.height - paper.y) / paper.height * 850.0 < 605.0

  // Her cheek is toward the seal, and her hair away from it.
  way = if skin.ribs[0].x > F64(stop) { 1 } else { -1 }
  expect watch.has_ink(:paper, stop + 2 * way, 69) and watch.has_ink(:black, stop - 20 * way, 69)
  expect not watch.has_ink(:black, stop + 20 * way, 69)
}

test "the lighthouse stands on a rock that shows against the sea" {
  watch = Watch(:pier)
  wait(100ms)

  // The tower's foot is 186 above the ground, and runs from x = 988 to 1052.
  expect [985, 1025].all(x => watch.has_ink(:slate, x, 178))
}

test "a pearl shows in front of what floats by or clatters under it, until she takes it" {
  set_time_limit(5m)
  var watch = Watch.on_tour(11), was_passed = false
  night = copy watch.play.night
  pearl = night.pearl else panic("night 11 has one")
  under = night.yard.things[5]

  // She's at the other end of the yard for all of this.
  while watch.play.sea.level < 260 or not night.yard.shadow(under, watch.play.sea).is_loud() {
    watch.float_at(260)
    spot = night.yard.spot(under, watch.play.sea)
    if (spot.x - pearl.x).abs() < 30 and 15 < pearl.height - spot.height < 55 { was_passed = true }
    expect watch.has_ink(:foam, pearl.x, pearl.height)
  }

  for _ in 0..20 {
    watch.float_at(0)
    expect watch.has_ink(:foam, pearl.x, pearl.height)
  }

  expect was_passed and watch.play.clatters > 0 and not watch.play.has_pearl
}

test "a pearl that's taken is gone from its thread, and is back after leaving the night" {
  set_time_limit(5m)
  var watch = Watch.on_tour(3)
  pearl = watch.play.night.pearl else panic("night 3 has one")
  while not watch.play.has_pearl or watch.play.hand().x < 300 { watch.float_at(pearl.height - 70) }
  expect not watch.has_ink(:foam, pearl.x, pearl.height)
  watch.tab.click(css(".sisters"))
  wait(100ms)
  expect watch.has_ink(:foam, pearl.x, pearl.height)
}

// Counts the stations that have a seal's pale belly, in either inking. No bubble or dot is as wide.
fn Watch.seals(self) -> Int {
  List.filled_by(12, i => station(i, F64(@play.step) / 60.0)).count(place => {
    [-8, 0, 8].count(across => @color(nearest(place.x) + across, 694 - nearest(place.y))[2] > 180)
      >= 2
  })
}

test "the sisters freed in this tour can be counted at the crest, and are never out of the water" {
  set_time_limit(5m)
  night = each(1, 4, 12)
  var watch = Watch.on_tour(night)
  for _ in 0..7 { watch.float_at(401) }
  expect watch.seals() == 0
  for _ in 0..28 { watch.float_at(401) }
  expect watch.play.sea.level == 400 and watch.seals() == night - 1

  (yard, hand) = (copy watch.play.night.yard, watch.play.hand())
  expect yard.things.all(thing => watch.has_shadow(yard.shadow(thing, watch.play.sea)))
  expect watch.has_ink(:foam, hand.x, hand.height)
  watch.tab.click(css(".sisters"))
  wait(100ms)
  expect watch.seals() == 0
}
