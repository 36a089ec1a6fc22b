import json
import test_tabs { BrowserTab, TestColor, css, open_blank_tab, wait }
import ./rules/fright { tick_with_fright }
import ./rules/play { Play }
import ./rules/tour { Tour }
import ./rules/understudy { wants_to_rise }
import ./rules/venue { Venue }

// A small window, and few frames, keep the tests quick.
pub fn open_game(frame_rate: Int = 10) -> BrowserTab {
  tab = open_blank_tab()
  tab.resize(700, 560)
  tab.set_frame_rate(frame_rate)
  tab.visit("/")
  wait(200ms)
  tab
}

pub const six_wins =
  `{"best":{"horse_fair":3,"market":2,"menagerie":1,"steam_fair":1,"moor":2,"pier":1}}`

// Comes to the opening bill of a saved tour, by way of the title.
pub fn open_tour(tour: Tour) -> BrowserTab {
  tab = open_game()
  tab.store(:local, "progress", six_wins)
  tab.store(:local, "tour", json.encode(tour))
  tab.press("space")
  tab
}

// The color at a place that's given in the poster's own units.
pub fn ink_at(tab: BrowserTab, x: F64, y: F64) -> TestColor {
  scale = tab.bounding_box(css("canvas")).width / 1200.0
  tab.color_at(css("canvas"), x * scale, y * scale)
}

pub fn come_back(tab: BrowserTab) {
  tab.reload()
  wait(200ms)
  tab.press("space")
}

pub fn hold(tab: BrowserTab, time: Duration) {
  tab.key_down("space")
  wait(time)
  tab.key_up("space")
}

// Holds, and then waits for the sea to drain and for any bill to go up.
pub fn breathe(tab: BrowserTab, time: Duration) {
  hold(tab, time)
  wait(3600ms)
}

pub fn text_of(tab: BrowserTab, selector: Str) -> Text { tab.texts(css(selector)).join(" / ") }
pub fn pegs(tab: BrowserTab) -> Int { tab.count(css("[aria-label^=Pegs] .filled")) }
pub fn clatters(tab: BrowserTab) -> Int { tab.count(css("[aria-label^=Clatters] .filled")) }

// Someone at a tour's opening bill, who plays the same night by the rules to know when to press.
pub data Player { tab: BrowserTab, play: Play, is_down: Bool = false }

pub fn Player.new(tab: BrowserTab, tour: Tour) -> Player {
  Player { tab, play: Venue.tour(tour).start() }
}

// Plays one frame, of six ticks.
pub fn Player.frame(edit self, is_down: Bool) {
  if is_down and not @is_down { @tab.key_down("space") }
  if @is_down and not is_down { @tab.key_up("space") }
  @is_down = is_down
  for _ in 0..6 { tick_with_fright(edit @play, is_down) }
  wait(100ms)
}

pub fn Player.pace_to(edit self, step: Int) {
  while @play.step < step { @frame(false) }
}

pub fn Player.brush_until(edit self, is_done: fn(Play) -> Bool) {
  while not is_done(@play) { @frame(wants_to_rise(@play)) }
}

// Floats below the pegs until letting go will make just this many clatters.
pub fn Player.float_until(edit self, loud: Int) {
  while @play.sea.level <= 100 or @play.loud_shadows() != loud {
    expect @play.can_hold()
    @frame(@play.sea.level < 240)
  }

  expect text_of(@tab, ".forecast")
    == if loud == 0 { "All will land softly" } else { "{loud} will clatter" }
}

pub fn Player.land(edit self, loud: Int) {
  @float_until(loud)
  while not @play.sea.is_dry() { @frame(false) }
}

// Frees every peg, takes any pearl, lands, and waits for as long as a bill takes to go up.
pub fn Player.finish(edit self, loud: Int = 0) {
  @brush_until(play => play.is_skin_free() and play.has_pearl == (play.night.pearl is not none))
  @land(loud)
  wait(1500ms)
}
