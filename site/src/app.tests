import test_tabs { BrowserTab, TestColor, becomes_true, css, wait }
import ./helpers {
  Player, breathe, clatters, hold, ink_at, open_game, open_tour, pegs, progress_with, text_of,
}
import ./rules/fairground { Fairground }
import ./rules/tour { Tour }
import ./rules/understudy { Understudy, beat }

with test_tabs

fn open_night() -> BrowserTab {
  tab = open_game()
  tab.press("space")
  tab
}

fn air(tab: BrowserTab) -> Text? { tab.attribute(css(".air"), "aria-valuenow") }

fn is_drowned(tab: BrowserTab, y: F64) -> Bool {
  color = ink_at(tab, 45.0, y)
  color.g > color.r
}

test "the poster turns green below the waterline while the button is held" {
  tab = open_night()
  tab.key_down("space")
  wait(2s)

  // Two seconds raise the sea by 240, from the ground at y = 700.
  expect [430.0, 490.0, 600.0].map(y => is_drowned(tab, y)) == [false, true, true]
  tab.key_up("space")
  wait(2s)
  expect not is_drowned(tab, 600.0)
}

const alarm = TestColor { r: 255, g: 59, b: 36, a: 255 }

// After 5 seconds the current has run for 250 ticks. By hand, that puts the horse's landing at
// x = 446 and the cymbals' at 779, both on cobbles, and the bed's at 1052, on straw.
test "a shadow is drawn where each thing will land, in red if that's hard" {
  tab = open_night()
  tab.key_down("space")
  wait(5s)
  tab.key_up("space")
  for _ in 0..2 {
    for x in [446.0, 779.0] {
      expect [ink_at(tab, x - 15.0, 700.0), ink_at(tab, x + 15.0, 700.0)] == [alarm, alarm]
    }

    expect ink_at(tab, 1022.0, 688.0).g < 90 and ink_at(tab, 1082.0, 688.0).g < 90
    expect ink_at(tab, 1007.0, 688.0).g > 150 and ink_at(tab, 1097.0, 688.0).g > 150
    wait(500ms)
  }
}

test "her hand and the horse are drawn where the rules have them" {
  tab = open_night()
  hold(tab, 5s)

  // She has walked 450 to the left and 150 back, and her hand is 70 above a sea that's 400 deep.
  expect ink_at(tab, 300.0, 230.0).b > 220

  // The horse's pale rump is 45 behind its middle, and 32 above its underside. Its neck began
  // the night at x = 298.
  expect ink_at(tab, 401.0, 668.0).r < 200
  wait(3600ms)
  expect ink_at(tab, 401.0, 668.0).b > 170 and ink_at(tab, 298.0, 626.0).b < 170
}

test "the forecast comes true, and the third clatter wakes him" {
  tab = open_night()
  hold(tab, 5s)
  expect (text_of(tab, ".forecast"), clatters(tab)) == ("2 will clatter", 0)
  wait(2300ms)
  expect (text_of(tab, ".forecast"), clatters(tab)) == ("The circus sleeps", 2)
  breathe(tab, 1s)
  expect text_of(tab, ".kicker, h2") == "2 breaths · 4 clatters / The Showman Wakes!"
  tab.press("space")
  expect (text_of(tab, "h2"), clatters(tab)) == ("The Horse Fair", 0)
}

// This is README.md's example.
test "the first night is won by doing what the poster says" {
  set_time_limit(120s)
  tab = open_night()
  expect text_of(tab, "h2") == "The Horse Fair"
  expect text_of(tab, ".prompter p") == "The circus sleeps / Hold to raise the sea."
  tab.key_down("space")
  wait(9s)
  expect (pegs(tab), air(tab), text_of(tab, "h2")) == (2, "50", "")
  expect becomes_true(5s, () => text_of(tab, ".advice") == "Now. Breathe out.")
  tab.key_up("space")
  wait(3600ms)
  expect (pegs(tab), clatters(tab)) == (3, 0)
  expect text_of(tab, ".kicker, h2") == "★★★ 1 breath · 0 clatters / It Knows Her"
  tab.press("space")
  expect text_of(tab, "h2") == "Market Square"

  // The win outlasts a reload.
  tab.reload()
  expect text_of(tab, ".ticket:enabled span") == "★★★ / ☆☆☆"
  tab.press("space")
  expect text_of(tab, "h2") == "Market Square"
}

test "a quiet moment that's too short says to hold on, but only until she lets go in it" {
  set_time_limit(120s)
  tab = open_night()
  wait(500ms)
  tab.key_down("space")
  wait(8600ms)
  expect (pegs(tab), text_of(tab, ".prompter p")) == (3, "All will land softly / Hold on…")
  tab.key_up("space")
  expect text_of(tab, ".prompter p") == "All will land softly / Let the sea drain."
  wait(3600ms)
  expect text_of(tab, ".kicker") == "★★★ 1 breath · 0 clatters"
}

test "three breaths that reach no peg bring the dawn, and the night can be tried again" {
  set_time_limit(120s)
  tab = open_night()
  for breath in 1..=3 {
    expect text_of(tab, ".breath") == "Breath {breath} of 3"
    breathe(tab, 1s)
  }

  expect text_of(tab, ".kicker, h2") == "3 breaths · 0 clatters / Cock-Crow"
  tab.press("space")
  expect text_of(tab, ".breath, h2") == "Breath 1 of 3 / The Horse Fair"
}

test "a key that's held on from the title doesn't start the night" {
  tab = open_game()
  tab.key_down("space")
  tab.key_repeat("space")
  wait(1s)
  expect (text_of(tab, "h2"), air(tab)) == ("The Horse Fair", "100")
}

test "neither the right button nor Enter is the game's button" {
  tab = open_night()
  tab.right_click(css("canvas"))
  tab.key_down("enter")
  wait(1s)
  expect (text_of(tab, "h2"), air(tab)) == ("The Horse Fair", "100")
  tab.key_up("enter")
  expect (text_of(tab, "h2"), air(tab)) == ("The Horse Fair", "100")
}

test "the mouse holds her breath too, and she lets go only when everything is up" {
  tab = open_night()
  tab.point_at(css("canvas"), 100.0, 100.0)
  tab.pointer_down()
  hold(tab, 900ms)
  wait(900ms)
  tab.pointer_up()
  wait(500ms)
  expect air(tab) == "90"
}

test "a touch that the browser cancels lets go" {
  tab = open_night()
  tab.finger_down(css("canvas"), 100.0, 100.0)
  wait(900ms)
  expect air(tab) == "95"
  tab.cancel_touch()
  wait(1s)
  expect text_of(tab, ".breath") == "Breath 2 of 3"
}

// Leaves the page, and comes back to it.
fn look_away(tab: BrowserTab) {
  tab.hide()
  tab.show()
}

test "leaving the page in the middle of a breath drops nothing" {
  tab = open_night()
  tab.key_down("space")
  wait(2700ms)
  look_away(tab)
  tab.key_up("space")
  wait(3s)
  expect (text_of(tab, "h2"), air(tab), clatters(tab)) == ("Interval", "85", 0)

  // The first 300ms might only be a tap, and use no air.
  hold(tab, 1200ms)
  expect (text_of(tab, "h2"), air(tab)) == ("", "80")
}

test "leaving the page between breaths pauses nothing, and nor does leaving the understudy" {
  set_time_limit(120s)
  tab = open_night()
  breathe(tab, 1s)
  look_away(tab)
  expect (text_of(tab, "h2"), text_of(tab, ".breath")) == ("", "Breath 2 of 3")
  hold(tab, 900ms)
  expect air(tab) == "95"

  tab.click("Show me how")
  wait(6s)
  look_away(tab)
  expect text_of(tab, "h2") == ""
  expect becomes_true(10s, () => tab.is_visible("It Can Be Done"))
}

test "leaving the page lets go of the last flood, though the key is still down" {
  set_time_limit(120s)
  tab = open_tour(Tour {})
  tab.click("The End")
  tab.key_down("space")
  wait(3s)
  look_away(tab)
  wait(1s)
  expect text_of(tab, "h2") == ""
  wait(700ms)
  expect text_of(tab, "h2") == "High Water"
}

test "a pause in a quiet moment that's too short says to let the sea drain, and a tap then wins" {
  set_time_limit(120s)
  tab = open_game(frame_rate: 20)
  tab.press("space")
  wait(550ms)
  tab.key_down("space")
  wait(8600ms)
  expect text_of(tab, ".advice") == "Hold on…"
  look_away(tab)
  tab.key_up("space")
  expect text_of(tab, ".prompter p, h2") == "All will land softly / Let the sea drain. / Interval"
  breathe(tab, 200ms)
  expect text_of(tab, ".kicker") == "★★★ 1 breath · 0 clatters"
}

// She's paused in the shallows, in the middle of the yard, and at the crest.
test "the pause's bill says how to go on, and covers neither the yard nor the tallies" {
  set_time_limit(5m)
  tab = open_night()
  wait(5700ms)
  tab.key_down("space")
  wait(each(500ms, 1750ms, 3500ms))
  look_away(tab)
  for (width, height) in [(1280, 800), (568, 320), (320, 568)] {
    tab.resize(width, height)
    wait(500ms)
    expect tab.is_visible("Interval") and tab.is_visible("Hold to rise, or tap to let it drain")
    (paper, bill) = (tab.bounding_box(css("canvas")), tab.bounding_box(css(".bill")))

    // The yard runs from 112 to 742 of the poster's 850.
    (top, bottom) =
      ((bill.y - paper.y) / paper.height, (bill.y + bill.height - paper.y) / paper.height)
    expect not bill.overlaps(paper) or bottom * 850.0 <= 112.0 or top * 850.0 >= 742.0
    expect not bill.overlaps(tab.bounding_box(css(".foot")))
  }
}

test "a second of holding uses a second of air, however fast the screen is" {
  set_time_limit(120s)
  tab = open_game(frame_rate: each(30, 60, 144))
  tab.press("space")
  hold(tab, 1s)
  expect air(tab) == "95"
}

test "a stalled frame loses time, and doesn't drop things unseen" {
  tab = open_night()
  hold(tab, 5s)
  tab.set_frame_rate(1)
  wait(4s)
  expect (text_of(tab, ".forecast"), clatters(tab)) == ("2 will clatter", 0)
}

test "a win keeps the stars that another tab saved during it" {
  set_time_limit(120s)
  tab = open_night()
  hold(tab, 10s)
  tab.store(:local, "progress", `{"best":{"horse_fair":1,"market":3}}`, is_heard: false)
  wait(3600ms)
  tab.reload()
  expect text_of(tab, ".ticket:enabled span") == "★★☆ / ★★★ / ☆☆☆"
}

test "a win still leads to the next night when the browser can't save it" {
  set_time_limit(120s)
  tab = open_night()
  tab.set_storage_full(true)
  breathe(tab, 10s)
  tab.press("space")
  expect text_of(tab, "h2") == "Market Square"
}

test "a worse win doesn't take stars away, and Space works again after a ticket is clicked" {
  set_time_limit(120s)
  tab = open_game()
  tab.store(:local, "progress", `{"best":{"horse_fair":3}}`)
  tab.click("Night 1, 3 of 3 stars")
  breathe(tab, 10s)
  expect text_of(tab, ".kicker") == "★★☆ 1 breath · 2 clatters"
  expect text_of(tab, ".ticket:enabled span") == "★★★ / ☆☆☆"
}

test "saved progress that makes no sense starts the tour afresh" {
  tab = open_game()
  tab.store(:local, "progress", `{"best":{"horse_fair":7}}`)
  tab.reload()
  expect text_of(tab, ".ticket:enabled span") == "☆☆☆"
}

test "the understudy shows how it's done, and earns the player nothing" {
  set_time_limit(120s)
  tab = open_game()
  tab.click("Show me how")
  expect becomes_true(16s, () => tab.is_visible("It Can Be Done"))
  expect (pegs(tab), clatters(tab), text_of(tab, ".ticket:enabled span")) == (3, 0, "☆☆☆")
  tab.press("space")
  expect (text_of(tab, "h2"), pegs(tab)) == ("The Horse Fair", 0)
}

test "cutting the understudy short starts the night afresh" {
  tab = open_game()
  tab.press_in("Show me how", "space")
  expect becomes_true(7s, () => pegs(tab) == 1)
  tab.press("space")
  expect (text_of(tab, "h2"), pegs(tab), air(tab)) == ("The Horse Fair", 0, "100")
}

// The pegs of the first night are at x = 380, 600 and 820.
test "a peg is drawn until it's brushed, and only that end of the skin comes alive" {
  tab = open_night()
  heads = [(380.0, 210.0), (600.0, 224.0), (820.0, 210.0)]
  expect heads.map(((x, y)) => ink_at(tab, x, y).g > 150) == [true, true, true]
  expect [430.0, 720.0].map(x => is_silver(tab, x)) == [false, false]
  breathe(tab, 5900ms)
  expect heads.map(((x, y)) => ink_at(tab, x, y).g > 150) == [false, true, true]
  expect [430.0, 720.0].map(x => is_silver(tab, x)) == [true, false]
}

// Only living skin has this much blue in it.
fn is_silver(tab: BrowserTab, x: F64) -> Bool {
  [255.0, 265.0, 275.0, 285.0].any(y => ink_at(tab, x, y).b > 188)
}

// Makes the understudy's presses on the space bar. She only changes her mind between these moves.
fn win(tab: BrowserTab, fairground: Fairground) {
  var player = Player(tab, :fair(fairground), ticks_a_move: beat), understudy = Understudy()
  while player.play.outcome() is none { player.move(understudy.presses(player.play)) }
}

fn open_pier() -> BrowserTab {
  tab = open_game(frame_rate: 12)
  tab.store(:local, "progress", progress_with([1, 1, 1, 1, 1]))
  tab.click("Night 6, 0 of 3 stars")
  tab
}

test "winning on the pier leads to the last flood, and the poster peels off the open sea" {
  set_time_limit(120s)
  tab = open_pier()
  win(tab, :pier)
  wait(1500ms)
  expect text_of(tab, ".kicker") == "★★★ 1 breath · 0 clatters"
  tab.press("space")
  expect text_of(tab, "h2") == "High Water"
  hold(tab, 5500ms)
  expect is_drowned(tab, 100.0)
  wait(6s)
  expect text_of(tab, "h2") == "She Breathes Out"

  // The night sky is where the paper's margin was.
  expect ink_at(tab, 45.0, 100.0).g < 40
}

test "the understudy's win on the pier leaves The End locked" {
  set_time_limit(120s)
  tab = open_pier()
  expect tab.is_disabled("The End")
  tab.click("Show me how")
  expect becomes_true(30s, () => tab.is_visible("It Can Be Done"))
  tab.press("space")
  expect tab.is_disabled("The End") and text_of(tab, "h2") == "The End of the Pier"
}

test "The End is locked while any one night has no star" {
  tab = open_game()
  for missing in Fairground.all {
    for stars in [0, 1] {
      best = Fairground.all.map(it => if it == missing { stars } else { 3 })
      tab.store(:local, "progress", progress_with(best))
      expect tab.is_disabled("The End") == (stars == 0)
    }
  }
}

test "The End outlasts a reload, plays as often as it's chosen, and changes no stars" {
  set_time_limit(5m)
  tab = open_pier()
  win(tab, :pier)
  wait(200ms)
  saved = tab.stored(:local, "progress")
  tab.reload()
  for _ in 0..2 {
    tab.click("The End")
    expect text_of(tab, "h2, [aria-current=true]") == "High Water / The End"
    hold(tab, 5500ms)
    wait(6s)
    expect text_of(tab, "h2") == "She Breathes Out"
  }

  expect tab.stored(:local, "progress") == saved
  expect text_of(tab, ".ticket span") == "★☆☆ / ★☆☆ / ★☆☆ / ★☆☆ / ★☆☆ / ★★★"
}

test "turning the sound off is remembered, and isn't a press of the game's button" {
  tab = open_game()
  tab.click("Sound is on")
  expect text_of(tab, "h2") == "The Living Seal-Woman!"
  tab.press("space")
  expect text_of(tab, "h2") == "The Horse Fair"
  tab.reload()
  expect tab.is_visible("Sound is off")
}

// Presses a button with the mouse, and thinks better of it.
fn slide_off(tab: BrowserTab, button: Str) {
  tab.point_at(button, 10.0, 10.0)
  tab.pointer_down()
  tab.point_at(css("canvas"), 100.0, 100.0)
  tab.pointer_up()
}

test "sliding off a ticket doesn't leave Space to throw the night away" {
  tab = open_night()
  breathe(tab, 1s)
  slide_off(tab, "Night 1, 0 of 3 stars")
  hold(tab, 900ms)
  expect (text_of(tab, ".breath"), air(tab)) == ("Breath 2 of 3", "95")
}

type Gesture = click | double_click | right_click | slide_off

test "whatever the mouse does to a button, it doesn't take Space from the game" {
  set_time_limit(120s)
  tab = open_night()
  buttons = ["Night 1, 0 of 3 stars", "Show me how", css("button", showing: "Sound")]
  expect tab.count(css("button:enabled")) == buttons.size
  for button in buttons {
    for gesture in Gesture.all {
      match gesture {
        :click => tab.click(button)
        :double_click => tab.double_click(button)
        :right_click => tab.right_click(button)
        :slide_off => slide_off(tab, button)
      }

      expect (gesture, tab.is_focused(button)) == (gesture, false)
    }
  }
}

test "the poster, its bill and the tickets fit a phone either way up, and a tablet" {
  (width, height) = each((320, 568), (390, 780), (780, 360), (667, 280), (768, 1024))
  tab = open_night()
  tab.resize(width, height)
  wait(500ms)
  expect not tab.overflows_horizontally(css("html"))
  for part in tab.bounding_boxes(css("canvas, .bill, button")) {
    expect part.y >= 0.0 and part.y + part.height <= F64(height)
  }

  expect not tab.bounding_box(css(".bill")).overlaps(tab.bounding_box(css("nav")))
}

fn fits(tab: BrowserTab, width: Int, height: Int) -> Bool {
  tab.resize(width, height)
  poster = tab.bounding_boxes(css("canvas, .foot, .bill"))
  buttons = tab.bounding_boxes(css("button"))
  is_in_view = (poster + buttons).all(part => {
    part.x >= 0.0
      and part.x + part.width <= F64(width)
      and part.y >= 0.0
      and part.y + part.height <= F64(height)
  })

  is_in_view and buttons.all(button => not poster.any(part => part.overlaps(button)))
}

// The sizes are closest together where the layout changes.
test "in a window of any shape, nothing is cut off and no button lies on the poster" {
  set_time_limit(120s)
  tab = open_night()
  sizes = [320, 375, 480, 568, 576, 667, 900, 1400].flat_map(width => {
    [240, 280, 320, 380, 479, 480, 510, 550, 640, 780, 1100].map(height => (width, height))
  })

  expect sizes.filter(((width, height)) => not fits(tab, width, height)) == []
}

test "the words along the foot stay on the paper" {
  tab = open_game()
  paper = tab.bounding_box(css("canvas"))
  for _ in 0..3 {
    foot = tab.bounding_box(css(".foot"))
    expect foot.y + foot.height < paper.y + paper.height
    hold(tab, 500ms)
  }
}
