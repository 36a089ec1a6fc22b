import json
import test_tabs { BrowserTab, TestColor, css, open_blank_tab, wait }
import ./rules/fairground { Fairground }
import ./rules/play { Play }
import ./rules/playable { Playable }
import ./rules/tour { Tour }
import ./rules/venue { Venue }

// A small window, and few frames, keep the tests quick.
pub fn open_game(frame_rate: Int = 10) -> BrowserTab {
  tab = open_blank_tab()
  tab.resize(700, 560)
  tab.set_frame_rate(frame_rate)
  tab.visit("/")
  wait(200ms)
  tab
}

// The saved progress with these stars, from the first night on. Any later night is left out.
pub fn progress_with(stars: [Int]) -> Text {
  best = List.filled_by(stars.size, i => "\"{Fairground.all[i].name}\":{stars[i]}")
  `{"best":{` + best.join(",") + "}}"
}

const six_stars = [3, 2, 1, 1, 2, 1]
pub const six_wins: Text = progress_with(six_stars)

// Comes to the opening bill of one of the six nights, by way of its ticket.
pub fn open_fair(fairground: Fairground) -> BrowserTab {
  tab = open_game()
  tab.store(:local, "progress", six_wins)
  tab.click("Night {Int(fairground) + 1}, {six_stars[Int(fairground)]} of 3 stars")
  tab
}

// Comes to the opening bill of a saved tour, by way of the title.
pub fn open_tour(tour: Tour) -> BrowserTab {
  tab = open_game()
  tab.store(:local, "progress", six_wins)
  tab.store(:local, "tour", json.encode(tour))
  tab.press("space")
  tab
}

// The color at a place that's given in the poster's own units.
pub fn ink_at(tab: BrowserTab, x: F64, y: F64) -> TestColor {
  scale = tab.bounding_box(css("canvas")).width / 1200.0
  tab.color_at(css("canvas"), x * scale, y * scale)
}

pub fn come_back(tab: BrowserTab) {
  tab.reload()
  wait(200ms)
  tab.press("space")
}

pub fn hold(tab: BrowserTab, time: Duration) {
  tab.key_down("space")
  wait(time)
  tab.key_up("space")
}

// Holds, and then waits for the sea to drain and for any bill to go up.
pub fn breathe(tab: BrowserTab, time: Duration) {
  hold(tab, time)
  wait(3600ms)
}

pub fn text_of(tab: BrowserTab, selector: Str) -> Text { tab.texts(css(selector)).join(" / ") }
pub fn pegs(tab: BrowserTab) -> Int { tab.count(css("[aria-label^=Pegs] .filled")) }
pub fn clatters(tab: BrowserTab) -> Int { tab.count(css("[aria-label^=Clatters] .filled")) }

// Someone at an opening bill, who plays the same night by the rules to know when to press. A move
// has to last a whole number of the tab's frames, and is one frame at `open_game`'s usual rate.
pub data Player { tab: BrowserTab, play: Play, ticks_a_move: Int, is_down: Bool = false }

pub fn Player.new(tab: BrowserTab, venue: Venue, ticks_a_move: Int = 6) -> Player {
  Player { tab, play: venue.start(), ticks_a_move }
}

pub Player is Playable {
  fn now(self) -> read Play { @play }

  fn move(edit self, is_down: Bool) {
    if is_down and not @is_down { @tab.key_down("space") }
    if @is_down and not is_down { @tab.key_up("space") }
    @is_down = is_down
    for _ in 0..@ticks_a_move { @play.move(is_down) }
    wait(1s * @ticks_a_move / 60)
  }

  fn expect_forecast(self, loud: Int) {
    expect text_of(@tab, ".forecast")
      == if loud == 0 { "All will land softly" } else { "{loud} will clatter" }
  }
}

pub fn Player.pace_to(edit self, step: Int) {
  while @play.step < step { @move(false) }
}

// Frees every peg, takes any pearl, lands, and waits for as long as a bill takes to go up.
pub fn Player.finish(edit self, loud: Int = 0) {
  @brush_until(play => play.is_skin_free() and play.has_pearl == (play.night.pearl is not none))
  @land(loud)
  wait(1500ms)
}
