// These read the air bar on the page. How long each breath lasts is in rules/fright.tests.
import math { tau }
import test_tabs { BrowserTab, css, wait }
import ./helpers {
  Player, breathe, clatters, come_back, ink_at, open_game, open_tour, pegs, text_of,
}
import ./rules/playable { Playable }
import ./rules/tour { Tour }

with test_tabs

// The styles of the air and of any hatching, and what a screen reader is told besides the number.
fn bar(tab: BrowserTab) -> (Text?, Text?, Text?) {
  is_hatched = tab.count(css(".fright")) > 0
  (
    tab.attribute(css(".air div"), "style"),
    if is_hatched { tab.attribute(css(".fright"), "style") } else { none },
    tab.attribute(css(".air"), "aria-valuetext"),
  )
}

fn unhatched(air: Int) -> (Text?, Text?, Text?) { ("width: {air}%;", none, none) }

fn hatched(air: Int, fright: Int, seconds: Int) -> (Text?, Text?, Text?) {
  ("width: {air}%;", "width: {fright}%;", "{air}%, with {seconds} seconds lost to fright")
}

test "a tour's first bill warns of fright, and each clatter hatches two more of its 13 seconds" {
  set_time_limit(5m)
  tab = open_tour(Tour {})
  expect text_of(tab, ".bill").contains("clatters from night to night, and they shorten her breath")
  expect bar(tab) == unhatched(100)
  var player = Player(tab, :tour(Tour {}))
  player.land(1)
  expect bar(tab) == hatched(85, 15, 2)
  player.land(1)
  expect bar(tab) == hatched(70, 30, 4)
}

test "the hatching stays at the right end while she uses air, and her ring shows the bar's share" {
  set_time_limit(5m)
  tour = Tour { night: 3, clatters: 2, best: 2 }
  tab = open_tour(tour)
  expect bar(tab) == hatched(77, 23, 4)
  var player = Player(tab, :tour(tour))
  player.press_for(20)

  // She has 11 seconds of the night's 17.
  expect bar(tab) == hatched(65, 23, 4)
  (whole, fright) = (tab.bounding_box(css(".air")), tab.bounding_box(css(".fright")))
  expect 0.0 < whole.x + whole.width - fright.x - fright.width < 4.0
  expect 0.21 < fright.width / whole.width < 0.24 and fright.height > whole.height / 2.0

  hand = player.play.hand()
  ring = [0.6, 0.62, 0.68, 0.75].map(share => {
    (x, y) = (F64(hand.x) + 62.0 * (share * tau).sin(), 62.0 * (share * tau).cos())
    ink_at(tab, x, 770.0 - F64(hand.height) - y).g > 170
  })

  expect ring == [true, true, false, false]
}

test "a pearl takes no hatching away until the next night" {
  set_time_limit(5m)
  tour = Tour { night: 3, clatters: 2, best: 2 }
  tab = open_tour(tour)
  var player = Player(tab, :tour(tour))
  player.finish()
  expect clatters(tab) == 1 and bar(tab) == hatched(77, 23, 4)
  tab.press("space")
  expect bar(tab) == hatched(89, 11, 2)
}

test "a reload, or another ticket, comes back to the same 15 seconds of 17" {
  set_time_limit(5m)
  tour = Tour { night: 4, best: 3 }
  tab = open_tour(tour)
  var player = Player(tab, :tour(tour))
  player.land(1)
  kept = ("Breath 2 of 3", hatched(89, 11, 2))
  for _ in 0..2 {
    come_back(tab)
    expect (text_of(tab, ".breath"), bar(tab)) == kept
  }

  tab.click("Night 1, 3 of 3 stars")
  expect bar(tab) == unhatched(100)
  tab.click(css(".sisters"))
  expect (text_of(tab, ".breath"), bar(tab)) == kept
}

test "nothing is hatched in a breath that she holds on to after a clatter" {
  set_time_limit(5m)
  tour = Tour { night: 9, best: 8 }
  tab = open_tour(tour)
  var player = Player(tab, :tour(tour))
  player.float_until(1)

  // She has held for a second and a half of her 18.
  while clatters(tab) == 0 { player.move(false) }
  expect not player.play.sea.is_dry() and bar(tab) == unhatched(92)
  player.float_until(0)
  expect bar(tab).1 is none
  player.land(0)
  expect bar(tab) == hatched(89, 11, 2)
}

test "a last breath is only hatched for the seconds that she has lost, until she comes back" {
  set_time_limit(5m)
  tour = Tour { number: 12, night: 6, best: 5 }
  tab = open_tour(tour)
  for time in [900ms, 2100ms] { breathe(tab, time) }
  expect (text_of(tab, ".breath"), clatters(tab), pegs(tab)) == ("Breath 3 of 3", 2, 0)
  expect bar(tab) == hatched(75, 25, 3)
  come_back(tab)
  expect (text_of(tab, ".breath"), clatters(tab)) == ("Breath 3 of 3", 2)
  expect bar(tab) == hatched(67, 33, 4)
}

test "a last breath that's let off a second stays so through a wait and a tap, but not a reload" {
  set_time_limit(5m)
  tab = open_tour(Tour { number: 6, night: 4, best: 3 })
  for time in [900ms, 3s] { breathe(tab, time) }
  kept = ("Breath 3 of 3", 1, some(Text("92%, with 1 second lost to fright")))
  expect (text_of(tab, ".breath"), clatters(tab), bar(tab).2) == kept
  wait(20s)
  breathe(tab, 500ms)
  expect (text_of(tab, ".breath"), clatters(tab), bar(tab).2) == kept
  come_back(tab)
  expect bar(tab).2 == "84%, with 2 seconds lost to fright"
}

test "a last breath with two clatters has 11 of its 12 seconds, and 9 after a reload" {
  set_time_limit(5m)
  tab = open_tour(Tour { number: 4, night: 8, best: 7 })
  for time in [900ms, 2700ms] { breathe(tab, time) }
  expect (text_of(tab, ".breath"), clatters(tab)) == ("Breath 3 of 3", 2)
  expect bar(tab).2 == "92%, with 1 second lost to fright"
  come_back(tab)
  expect bar(tab) == hatched(75, 25, 3)
}

test "the understudy has no hatching, and nor has the tour after he wakes" {
  set_time_limit(5m)
  tour = Tour { night: 12, clatters: 2, best: 11 }
  tab = open_tour(tour)
  tab.click("Show me how")
  expect bar(tab) == unhatched(100)
  tab.press("space")
  expect text_of(tab, "h2") == "Her Sister Mette" and bar(tab) == hatched(77, 23, 4)

  var player = Player(tab, :tour(tour))
  player.land(1)
  wait(1500ms)
  tab.press("space")
  expect text_of(tab, ".kicker") == "Tour 2 · Night 1 of 12" and bar(tab) == unhatched(100)
  expect text_of(tab, ".bill").contains("they shorten her breath")
}

test "two clatters at the Horse Fair leave the bar full" {
  set_time_limit(120s)
  tab = open_game()
  tab.press("space")
  breathe(tab, 5s)
  expect (text_of(tab, ".breath"), clatters(tab), bar(tab)) == ("Breath 2 of 3", 2, unhatched(100))
}
