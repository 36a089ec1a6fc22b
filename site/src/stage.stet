// The page's state, and the loop that moves it on and prints it.
import browser
import storage
import ./art/poster { Poster }
import ./art/press { poster_height, poster_width }
import ./band
import ./rules/progress { Progress, stars_for }
import ./rules/sea { ticks_a_second }
import ./rules/show { Show }
import ./rules/tour { Tour }
import ./synth

const tick_ms = 1000.0 / F64(ticks_a_second)

// After a stall the game loses time, and doesn't rush through moments that nobody saw.
const longest_frame_ms = 110.0

// The space bar, the mouse and every finger are all the same button.
pub type Holder = space_bar | pointer(Int)

live saved = storage.slot("progress", Progress())
pub live progress = @saved.value

live saved_tour = storage.slot("tour", Tour {})
pub live tour = @saved_tour.value

live muting = storage.slot("muted", false)
pub live is_muted = @muting.value

pub var show = Show.title(@progress.coming_night(@tour))
var holders = Set<Holder>()

pub fn put_on(take next: Show) { @show = next }

pub fn toggle_sound() { @muting.set(not @is_muted) }

pub fn press(holder: Holder) {
  synth.switch_on()
  @holders.add(holder)
  @show.catch_up(@progress, @tour)
  @show.press()
}

pub fn release(holder: Holder) {
  // A touch screen only allows sound once the finger lifts.
  synth.switch_on()
  @holders.swap_remove(holder)
  if @holders.is_empty() { @show.release() }
}

// A key that's let go in another window is never reported.
task notice_absence {
  loop {
    await Window.wait_for(["blur", "visibilitychange"])
    @holders = Set<Holder>()
    @show.interrupt()

    // A hidden tab gets no more frames in which to turn the surf down.
    synth.set_levels(0.0, 0.0)
  }
}

pub fn run(canvas: HTMLCanvasElement) {
  var poster = Poster(canvas, @show, pixels_across())
  var last_frame = await Window.next_frame()

  // Starting half a tick ahead keeps a 60 Hz screen at one tick a frame, though its timing wobbles.
  var owed_ms = tick_ms / 2.0
  loop {
    @show.catch_up(@progress, @tour)
    if not poster.is_fit_for(pixels_across()) { poster = Poster(canvas, @show, pixels_across()) }

    poster.follow(@show)
    poster.print(@show)
    synth.set_levels(if @is_muted { 0.0 } else { 0.8 }, band.surf_volume(@show))
    now = await Window.next_frame()
    owed_ms += min(now - last_frame, longest_frame_ms)
    last_frame = now
    while owed_ms >= tick_ms {
      owed_ms -= tick_ms
      tick()
    }
  }
}

fn tick() {
  before = @show
  for cue in @show.tick() {
    band.play_cue(cue, @show.play)
    if cue == :ended(:won) and @show.act == :playing { record_win() }
  }

  record_tour(before)
  band.play_music_box(before, @show)
}

fn record_win() {
  :fair(fairground) = @show.venue else return
  stars = stars_for(@show.play)
  @saved.change(it => it.record(fairground, stars))
}

fn record_tour(before: Show) {
  (:tour(from), :tour(to)) = (before.bookmark(), @show.bookmark()) else return
  if to == from { return }
  is_recorded = @saved_tour.change(it => it.record(from, to))
  if not is_recorded { @show = Show.night(:tour(@tour)) }
}

// Enough pixels for the largest poster that fits the window. It goes up in steps, so that resizing
// the window seldom makes new plates.
fn pixels_across() -> Int {
  (width, height) = Window.size()
  across = min(F64(width), F64(height) * poster_width / poster_height) * window.device_pixel_ratio
  (across / 240.0).ceil().to_int_clamped(2, 9) * 240
}
