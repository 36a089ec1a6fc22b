// The understudy plays a night with the same one button, for "Show me how". This is how she decides
// when to press. search.stet has her look for wins, and six_nights.stet has her prove the six.
import ./night { lap, pacing }
import ./play { Play, brush_radius }
import ./sea { crest, rise_speed }

// She changes her mind six times a second at most, so a person could make the same presses.
pub const beat = 10

// This leaves a little time to spare at the top.
const climb = crest / rise_speed + 2 * beat

pub type Understudy { is_pressed: Bool = false }

pub fn Understudy.new() -> Understudy { Understudy {} }

// Whether she has the button down for the coming tick.
pub fn Understudy.presses(edit self, play: Play) -> Bool {
  if play.step % beat == 0 { @is_pressed = wants_to_rise(play) }
  @is_pressed
}

// `aim` is how far above each peg she tries to have her hand.
pub fn wants_to_rise(play: Play, aim: Int = 5, wants_pearl: Bool = true) -> Bool {
  // She saves her air until a climb would bring her up under something to brush.
  if play.sea.is_dry() {
    return play.can_hold() and brush_height_in(play, climb, wants_pearl) is not none
  }

  for wait in 0..lap by 5 {
    if brush_height_in(play, wait, wants_pearl) is some(height) {
      return play.hand().height < height + aim
    }
  }

  play.loud_shadows() > 0
}

// If she'll be passing a peg or a pearl that needs a brush after `wait` ticks, this is how high it
// will hang.
fn brush_height_in(play: Play, wait: Size, wants_pearl: Bool) -> Int? {
  step = (play.step + wait) % lap
  (x, heading) = pacing(step)
  for i, peg in play.night.pegs {
    needs_brush = play.grips[i] != :free and play.grips[i] != :loosened(heading)
    if needs_brush and (x - peg.x).abs() < brush_radius { return play.night.peg_height(peg, step) }
  }

  if play.has_pearl or not wants_pearl { return none }
  pearl = try play.night.pearl
  if (x - pearl.x).abs() < brush_radius { pearl.height } else { none }
}
