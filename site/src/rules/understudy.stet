// The understudy plays a night with the same one button. The build has her play them all, and her
// wins are the proof that each can be won.
import ./night { lap, pacing }
import ./play { Play, brush_radius }
import ./sea { crest, rise_speed, ticks_a_second }
import ./tour { Fairground }

// She changes her mind six times a second at most, so a person could make the same presses.
const beat = 10

// This leaves a little time to spare at the top.
const climb = crest / rise_speed + 2 * beat

// No night is rehearsed for longer than this.
const patience = 120 * ticks_a_second

pub type Understudy { is_pressed: Bool = false }

pub fn Understudy.new() -> Understudy { Understudy {} }

// Whether she has the button down for the coming tick.
pub fn Understudy.presses(edit self, play: Play) -> Bool {
  if play.step % beat == 0 { @is_pressed = wants_to_rise(play) }
  @is_pressed
}

fn wants_to_rise(play: Play) -> Bool {
  // She saves her air until a climb would bring her up under a peg.
  if play.sea.is_dry() {
    return play.can_hold() and peg_height_in(play, climb) is not none
  }

  for wait in 0..lap by 5 {
    if peg_height_in(play, wait) is some(height) { return play.hand().height < height + 5 }
  }

  play.loud_shadows() > 0
}

// If she'll be passing a peg that needs a brush after `wait` ticks, this is how high it will hang.
fn peg_height_in(play: Play, wait: Size) -> Int? {
  step = (play.step + wait) % lap
  (x, heading) = pacing(step)
  for i, peg in play.night.pegs {
    needs_brush = play.grips[i] != :free and play.grips[i] != :loosened(heading)
    if needs_brush and (x - peg.x).abs() < brush_radius { return play.night.peg_height(peg, step) }
  }

  none
}

fn rehearsed(fairground: Fairground) -> Play {
  var play = Play(fairground.night()), understudy = Understudy()
  for _ in 0..patience {
    if play.outcome() is not none { break }
    play.tick(understudy.presses(play))
  }

  play
}

fn is_flawless(play: Play) -> Bool {
  play.outcome() == :won and play.breaths_spent == 1 and play.clatters == 0
}

const wins_every_night: Bool = Fairground.all.all(fairground => is_flawless(rehearsed(fairground)))

// Every night can be won in a single breath, and without a clatter.
claim wins_every_night
