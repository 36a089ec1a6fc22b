// The understudy plays a night with the same one button. The build has her play the six fairs, and
// her wins are the proof that each can be won. She plays each night of a tour as it's made up,
// and a frightened last breath as it's drawn.
import ./fairground { Fairground }
import ./night { Night, lap, pacing }
import ./play { Play, brush_radius }
import ./sea { crest, rise_speed, ticks_a_second }
import ./show { Show }
import ./venue { Venue }

// She changes her mind six times a second at most, so a person could make the same presses.
const beat = 10

// This leaves a little time to spare at the top.
const climb = crest / rise_speed + 2 * beat

// No night is rehearsed for longer than this.
const patience = 120 * ticks_a_second

const spare_air = 2 * ticks_a_second

// To save air, she brings her hand up to this far below a peg, which is still near enough.
const thrifty_aim = -15

pub type Understudy { is_pressed: Bool = false }

pub fn Understudy.new() -> Understudy { Understudy {} }

// Whether she has the button down for the coming tick.
pub fn Understudy.presses(edit self, play: Play) -> Bool {
  if play.step % beat == 0 { @is_pressed = wants_to_rise(play) }
  @is_pressed
}

// `aim` is how far above each peg she tries to have her hand.
pub fn wants_to_rise(play: Play, aim: Int = 5, wants_pearl: Bool = true) -> Bool {
  // She saves her air until a climb would bring her up under something to brush.
  if play.sea.is_dry() {
    return play.can_hold() and brush_height_in(play, climb, wants_pearl) is not none
  }

  for wait in 0..lap by 5 {
    if brush_height_in(play, wait, wants_pearl) is some(height) {
      return play.hand().height < height + aim
    }
  }

  play.loud_shadows() > 0
}

// If she'll be passing a peg or a pearl that needs a brush after `wait` ticks, this is how high it
// will hang.
fn brush_height_in(play: Play, wait: Size, wants_pearl: Bool) -> Int? {
  step = (play.step + wait) % lap
  (x, heading) = pacing(step)
  for i, peg in play.night.pegs {
    needs_brush = play.grips[i] != :free and play.grips[i] != :loosened(heading)
    if needs_brush and (x - peg.x).abs() < brush_radius { return play.night.peg_height(peg, step) }
  }

  if play.has_pearl or not wants_pearl { return none }
  pearl = try play.night.pearl
  if (x - pearl.x).abs() < brush_radius { pearl.height } else { none }
}

// Whether she has the button down, for each tick of a night.
fn part_for(night: Night) -> List<Bool> {
  var play = Play(night), understudy = Understudy(), part = List<Bool>()
  while play.outcome() is none and part.size < patience {
    is_down = understudy.presses(play)
    part.push(is_down)
    play.tick(is_down)
  }

  part
}

// How a night ends for a player who copies her, by the same calls that the page makes.
fn copied(venue: Venue) -> Play {
  var show = Show.night(venue), was_down = false
  for is_down in thrifty_part(show.play.night, show.play.fright) {
    if is_down and not was_down { show.press() }
    if was_down and not is_down { show.release() }
    was_down = is_down
    _ = show.tick()
  }

  show.play
}

// How a night ends for a player who asks to be shown.
fn rehearsed(venue: Venue) -> Play {
  var show = Show.rehearsal(venue)
  for _ in 0..patience {
    if show.play.outcome() is not none { break }
    _ = show.tick()
  }

  show.play
}

fn is_flawless(play: Play) -> Bool {
  play.outcome() == :won and play.breaths_spent == 1 and play.clatters == 0
}

// Whether each change of the button, which starts up, comes a sixth of a second or more after the
// last.
fn is_unhurried(part: [Bool]) -> Bool {
  var was_down = false, changed_at = -ticks_a_second
  for tick, is_down in part {
    if is_down == was_down { continue }
    if 6 * (tick - changed_at) < ticks_a_second { return false }
    was_down = is_down
    changed_at = tick
  }

  true
}

// How a night stands for a player who has the button down on just the ticks that `part` says.
fn played(night: Night, part: [Bool]) -> Play {
  var play = Play(night)
  for is_down in part { play.tick(is_down) }
  play
}

// Whether `part` wins in one breath, silently, with any pearl and without hurrying.
pub fn wins(night: Night, part: [Bool]) -> Bool {
  end = played(night, part)
  is_flawless(end) and end.has_pearl == (night.pearl is not none) and is_unhurried(part)
}

pub fn air_used(part: [Bool]) -> Size { part.count(is_down => is_down) }

// She also has to leave enough air for someone less practiced.
pub fn can_win(night: Night) -> Bool {
  part = part_for(night)
  wins(night, part) and air_used(part) + spare_air <= night.breath
}

// Her presses if she sets off from `start` at once, and only just reaches each peg. This is none
// unless they end the night in one breath, with less than `air`.
fn thrifty_try(start: Play, air: Int, wants_pearl: Bool = true) -> List<Bool>? {
  var play = start, part = List<Bool>(), is_down = true
  while play.outcome() is none {
    is_spent = play.breaths_spent > start.breaths_spent or start.air - play.air >= air
    if is_spent or part.size >= patience { return none }

    part.push(is_down)
    play.advance(is_down)
    if play.step % beat == 0 {
      is_down = wants_to_rise(play, aim: thrifty_aim, wants_pearl: wants_pearl)
    }
  }

  part
}

// The winning presses that use the least air, of those that she finds by setting off from one step
// after another. She stops looking once she has `wanted` to spare.
pub fn thrifty_part(night: Night, wanted: Size) -> List<Bool> {
  claim if can_win(night) {
    wins(night, result) and air_used(result) + spare_air <= night.breath
  }

  var best = part_for(night), start = Play(night)
  for wait in 0..lap by 2 * beat {
    if air_used(best) + wanted <= night.breath { break }
    while start.step < wait { start.tick(false) }
    presses = thrifty_try(start, air_used(best)) else continue
    part = List.filled(wait, false) + presses
    if air_used(part) < air_used(best) and wins(night, part) { best = part }
  }

  best
}

// Whether `part` wins from `start` with no more clatters, and without hurrying. It draws no breath,
// so it only has the air that she has at `start`.
fn wins_silently(start: Play, part: [Bool]) -> Bool {
  var play = start
  for is_down in part { play.advance(is_down) }
  play.outcome() == :won and play.clatters == start.clatters and is_unhurried(part)
}

// Whether she finds such presses for the breath that she has just drawn, by setting off from one
// step after another. The clutter lies still while she waits, and she leaves any pearl.
pub fn can_win_silently(play: Play) -> Bool {
  var start = play
  for _ in 0..lap {
    start.advance(false)
    if start.step % (2 * beat) != 0 { continue }
    part = thrifty_try(start, start.air + 1, wants_pearl: false) else continue
    if wins_silently(start, part) { return true }
  }

  false
}

const wins_every_night: Bool = Fairground.all.all(fairground => {
  is_flawless(copied(:fair(fairground))) and is_flawless(rehearsed(:fair(fairground)))
})

const has_air_to_spare: Bool = Fairground.all.all(fairground => {
  part_for(fairground.night()).count(is_down => is_down) < fairground.night().breath
})

const never_hurries: Bool =
  Fairground.all.all(fairground => is_unhurried(part_for(fairground.night())))

// Every night can be won in a single breath, and without a clatter.
claim wins_every_night

// Those presses add up to less than one breath's air, and change at most six times a second.
claim has_air_to_spare
claim never_hurries
