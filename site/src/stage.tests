// These play Her Sisters on the page. The six nights are in app.tests.
import json
import test_tabs { BrowserTab, becomes_true, css, wait }
import ./art/reunion { place_in_ring }
import ./helpers {
  Player, clatters, come_back, hold, ink_at, open_game, open_tour, pegs, progress_with, six_wins,
  text_of,
}
import ./rules/playable { Playable }

with test_tabs

test "Her Sisters opens with the sixth star, and the title then leads there" {
  set_time_limit(120s)
  tab = open_game()
  tab.store(:local, "progress", progress_with([3, 2, 1, 1, 2]))
  come_back(tab)
  expect tab.is_disabled(css(".sisters")) and text_of(tab, "h2") == "The End of the Pier"

  tab.store(:local, "progress", six_wins)
  come_back(tab)
  expect not tab.is_disabled(css(".sisters"))
  expect text_of(tab, "[aria-current=true]") == "Her Sisters Best 0"
  expect text_of(tab, ".breath, .kicker, h2")
    == "Breath 1 of 3 / Tour 1 · Night 1 of 12 / Her Sister Aud"
  expect (tab.count(css("[aria-label^=Pegs] .pip")), pegs(tab), clatters(tab)) == (4, 0, 0)
  expect text_of(tab, ".kin") == "Sisters 0"
}

test "the title that follows the ending leads to the saved tour" {
  set_time_limit(120s)
  tab = open_tour(Tour { number: 7, night: 5, best: 9 })
  tab.click("The End")
  hold(tab, 5500ms)
  wait(6s)
  tab.press("space")
  expect text_of(tab, "h2") == "The Living Seal-Woman!"
  tab.press("space")
  expect text_of(tab, ".kicker, h2, .sisters")
    == "Tour 7 · Night 5 of 12 / Her Sister Frida / Her Sisters Best 9"
}

const third_night = Tour { night: 3, best: 2 }

fn standing(tab: BrowserTab) -> (Text, Int) { (text_of(tab, ".breath, .kicker"), clatters(tab)) }

test "he remembers a clatter, and waking him leads to the next tour by a press or a reload" {
  set_time_limit(5m)
  tab = open_tour(Tour {})
  var player = Player(tab, :tour(Tour {}))
  player.land(1)

  // Setting off at once would take more than the 11 seconds that she now has.
  player.pace_to(240)
  player.finish()
  expect text_of(tab, ".bill *")
    == "1 sister freed · Best 1 / Aud Is Free / He remembers 1 clatter. / Press to go on"
  tab.press("space")
  expect standing(tab) == ("Breath 1 of 3 / Tour 1 · Night 2 of 12", 1)
  expect text_of(tab, ".kin") == "Sisters 1"

  is_at_once = each(true, false)
  player = Player(tab, :tour(Tour { night: 2, clatters: 1 }))
  player.land(if is_at_once { 2 } else { 1 })
  if not is_at_once { player.land(1) }
  wait(1500ms)
  expect text_of(tab, ".kicker, h2") == "1 sister freed · Best 1 / The Showman Wakes!"
  if is_at_once { tab.press("space") } else { come_back(tab) }
  expect standing(tab) == ("Breath 1 of 3 / Tour 2 · Night 1 of 12", 0)
  expect text_of(tab, ".kin, .sisters") == "Sisters 0 / Her Sisters Best 1"
}

test "with two clatters, a silent win with the pearl leaves one, and a noisy one wakes him" {
  set_time_limit(5m)
  (loud, words, left) = each(
    (0, "3 sisters freed · Best 3 / Dagny Is Free / The pearl makes him forget one clatter.", 1),
    (1, "2 sisters freed · Best 2 / The Showman Wakes!", 3),
  )

  saved_game = Tour { ..third_night, clatters: 2 }
  var player = Player(open_tour(saved_game), :tour(saved_game))
  player.finish(loud: loud)
  expect text_of(player.tab, ".bill *").starts_with(words) and clatters(player.tab) == left
}

test "leaving a night puts its pegs back, and keeps its clatters and its finished breaths" {
  set_time_limit(20m)
  tab = open_tour(third_night)
  var player = Player(tab, :tour(third_night))
  player.brush_until(play => play.has_pearl and play.pegs_freed() > 0)
  player.land(1)
  expect pegs(tab) == 1

  kept = ("Breath 2 of 3 / Tour 1 · Night 3 of 12", 1)
  tab.key_down("space")
  wait(2s)
  tab.reload()
  tab.key_up("space")
  tab.press("space")
  expect standing(tab) == kept and pegs(tab) == 0

  hold(tab, 2s)
  tab.click("Night 1, 3 of 3 stars")
  expect clatters(tab) == 0
  tab.click(css(".sisters"))
  expect standing(tab) == kept

  hold(tab, 2s)
  tab.click("Show me how")
  expect becomes_true(40s, () => tab.is_visible("It Can Be Done"))
  expect (text_of(tab, ".breath"), pegs(tab), clatters(tab)) == ("Breath 1 of 3", 4, 0)
  expect text_of(tab, ".kin") == "Sisters 2"
  tab.press("space")
  expect standing(tab) == kept and pegs(tab) == 0

  // The win and its pearl are saved before the press that goes on.
  player = Player(tab, :tour(Tour { ..third_night, clatters: 1, breaths_spent: 1 }))
  player.finish()
  come_back(tab)
  expect standing(tab) == ("Breath 1 of 3 / Tour 1 · Night 4 of 12", 0)
  expect text_of(tab, ".kin, .sisters") == "Sisters 3 / Her Sisters Best 3"
  expect tab.stored(:local, "progress") == six_wins
}

test "once a tour's night is won, the understudy plays the coming one, and frees nobody" {
  set_time_limit(10m)
  tab = open_tour(third_night)
  var player = Player(tab, :tour(third_night))
  player.finish()
  expect (text_of(tab, "h2"), pegs(tab)) == ("Dagny Is Free", 4)
  tab.click("Show me how")
  expect (tab.count(css("[aria-label^=Pegs] .pip")), text_of(tab, ".kin")) == (5, "Sisters 3")
  expect becomes_true(40s, () => tab.is_visible("It Can Be Done"))
  expect (pegs(tab), text_of(tab, ".kin")) == (5, "Sisters 3")
  tab.press("space")
  expect text_of(tab, ".kicker, .sisters") == "Tour 1 · Night 4 of 12 / Her Sisters Best 3"
}

test "a bill that she comes back to on her last breath says that she has one left" {
  set_time_limit(120s)
  tab = open_tour(Tour { night: 2, best: 1 })
  expect text_of(tab, "h2 + p")
    == "He has moved on up the coast. She has three fresh breaths, but the third clatter of the tour will wake him."
  for _ in 0..2 {
    hold(tab, 900ms)
    wait(1s)
  }

  come_back(tab)
  expect text_of(tab, ".breath, h2 + p")
    == "Breath 3 of 3 / He has moved on up the coast. She has one breath left, but the third clatter of the tour will wake him."
}

test "on any night of a tour, a bill that counts her breaths agrees with the tally" {
  set_time_limit(5m)
  tab = open_tour(Tour {})
  var counted = List<Int>()
  for night in 1..=12 {
    for spent, left in ["three fresh breaths", "two breaths left", "one breath left"] {
      tab.store(:local, "tour", json.encode(Tour { night, breaths_spent: spent }))
      wait(200ms)
      expect standing(tab) == ("Breath {spent + 1} of 3 / Tour 1 · Night {night} of 12", 0)

      // The first night's only says that clatters shorten it.
      lesson = text_of(tab, "h2 + p")
      if not lesson.replace("her breath.", "").contains("breath") { continue }
      expect lesson.contains("She has {left},")
      counted.push(night)
    }
  }

  expect counted == [2, 2, 2, 6, 6, 6, 8, 8, 8]
}

test "the twelfth win has a closing picture of all twelve, and the next tour can end at dawn" {
  set_time_limit(10m)
  last_night = Tour { night: 12, best: 11 }
  tab = open_tour(last_night)
  var player = Player(tab, :tour(last_night))
  player.finish()

  // A press doesn't cut it short.
  tab.press("space")
  expect text_of(tab, ".kin, h2") == "Sisters 12"
  wait(5s)
  expect text_of(tab, ".kicker, h2") == "12 sisters freed · Best 12 / All Her Sisters"
  (paper, bill) = (tab.bounding_box(css("canvas")), tab.bounding_box(css(".bill")))
  for i in 0..12 {
    place = place_in_ring(i, 0.0)
    expect [-8.0, 0.0, 8.0].count(across => ink_at(tab, place.x + across, place.y + 4.0).b > 180)
      >= 2
    expect place.y + 35.0 < (bill.y - paper.y) / paper.height * 850.0
  }

  // This is her dress, and the night sky is where the paper's margin was.
  expect ink_at(tab, 590.0, 432.0).b > 180 and ink_at(tab, 15.0, 150.0).r < 40

  tab.press("space")
  expect standing(tab) == ("Breath 1 of 3 / Tour 2 · Night 1 of 12", 0)
  player = Player(tab, :tour(Tour { number: 2 }))
  for _ in 0..3 { player.land(0) }
  wait(1500ms)
  expect text_of(tab, ".kicker, h2, .sisters")
    == "0 sisters freed · Best 12 / Cock-Crow / Her Sisters Best 12"
  expect tab.stored(:local, "progress") == six_wins
}

test "a ticket or the understudy can't undo a clatter, even if the browser couldn't save it" {
  set_time_limit(120s)
  tab = open_tour(Tour {})
  tab.set_storage_full(true)
  var player = Player(tab, :tour(Tour {}))
  player.land(1)
  kept = ("Breath 2 of 3 / Tour 1 · Night 1 of 12", 1)
  tab.press_in("Show me how", "space")
  tab.press("space")
  expect standing(tab) == kept
  tab.press_in("The End", "space")
  tab.press_in(css(".sisters"), "space")
  expect standing(tab) == kept
}

test "two tabs that play at once share one tour, and the first to land is the one that counts" {
  set_time_limit(120s)
  other = open_tour(Tour {})
  tab = open_tour(Tour {})
  other.key_down("space")
  var player = Player(tab, :tour(Tour {}))
  player.land(1)
  other.key_up("space")
  wait(3s)
  expect standing(other) == ("Breath 2 of 3 / Tour 1 · Night 1 of 12", 1)
  expect standing(tab) == ("Breath 2 of 3", 1)
}

test "a tab that hasn't heard of another's clatters doesn't save over them" {
  set_time_limit(120s)
  tab = open_tour(Tour {})
  tab.store(:local, "tour", json.encode(Tour { clatters: 2 }), is_heard: false)
  var player = Player(tab, :tour(Tour {}))
  player.finish()
  for _ in 0..2 {
    expect standing(tab) == ("Breath 1 of 3 / Tour 1 · Night 1 of 12", 2)
    come_back(tab)
  }
}

test "a saved tour that makes no sense starts afresh, and leaves the stars alone" {
  set_time_limit(120s)
  tab = open_tour(third_night)
  tab.store(:local, "tour", each(`{"night":13}`, `{"clatters":3}`, `{"number":0}`))
  come_back(tab)
  expect standing(tab) == ("Breath 1 of 3 / Tour 1 · Night 1 of 12", 0)
  expect tab.stored(:local, "progress") == six_wins
}
