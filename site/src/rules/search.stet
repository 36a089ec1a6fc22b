// The understudy's searches for a win. They decide which made-up nights are put on, and how much
// fright may take, so a change here changes those. replay.stet confirms whatever she finds.
import ./night { Night, lap }
import ./play { Play }
import ./replay { air_used, wins, wins_silently }
import ./sea { ticks_a_second }
import ./understudy { Understudy, beat, wants_to_rise }

// No night is rehearsed for longer than this.
pub const patience = 120 * ticks_a_second

const spare_air = 2 * ticks_a_second

// To save air, she brings her hand up to this far below a peg, which is still near enough.
const thrifty_aim = -15

// Whether she has the button down, for each tick of a night.
pub fn part_for(night: Night) -> List<Bool> {
  var play = Play(night), understudy = Understudy(), part = List<Bool>()
  while play.outcome() is none and part.size < patience {
    is_down = understudy.presses(play)
    part.push(is_down)
    play.tick(is_down)
  }

  part
}

// She also has to leave enough air for someone less practiced.
pub fn can_win(night: Night) -> Bool {
  part = part_for(night)
  wins(night, part) and air_used(part) + spare_air <= night.breath
}

// Her presses if she sets off from `start` at once, and only just reaches each peg. This is none
// unless they end the night in one breath, with less than `air`.
fn thrifty_try(start: Play, air: Int, wants_pearl: Bool = true) -> List<Bool>? {
  var play = start, part = List<Bool>(), is_down = true
  while play.outcome() is none {
    is_spent = play.breaths_spent > start.breaths_spent or start.air - play.air >= air
    if is_spent or part.size >= patience { return none }

    part.push(is_down)
    play.advance(is_down)
    if play.step % beat == 0 {
      is_down = wants_to_rise(play, aim: thrifty_aim, wants_pearl: wants_pearl)
    }
  }

  part
}

// The winning presses that use the least air, of those that she finds by setting off from one step
// after another. She stops looking once she has `wanted` to spare.
pub fn thrifty_part(night: Night, wanted: Size) -> List<Bool> {
  claim if can_win(night) {
    wins(night, result) and air_used(result) + spare_air <= night.breath
  }

  var best = part_for(night), start = Play(night)
  for wait in 0..lap by 2 * beat {
    if air_used(best) + wanted <= night.breath { break }
    while start.step < wait { start.tick(false) }
    presses = thrifty_try(start, air_used(best)) else continue
    part = List.filled(wait, false) + presses
    if air_used(part) < air_used(best) and wins(night, part) { best = part }
  }

  best
}

// Whether she finds such presses for the breath that she has just drawn, by setting off from one
// step after another. The clutter lies still while she waits, and she leaves any pearl.
pub fn can_win_silently(play: Play) -> Bool {
  var start = play
  for _ in 0..lap {
    start.advance(false)
    if start.step % (2 * beat) != 0 { continue }
    part = thrifty_try(start, start.air + 1, wants_pearl: false) else continue
    if wins_silently(start, part) { return true }
  }

  false
}
