// The understudy's searches for a win. They decide which made-up nights are put on, and how much
// fright may take, so a change here changes those. replay.stet confirms whatever she finds.
import ./night { Night, lap }
import ./play { Play }
import ./replay { air_used, wins_from_here, wins_from_start_with_pearl }
import ./sea { ticks_a_second }
import ./understudy { Understudy, beat, wants_to_rise }

// No night is rehearsed for longer than this.
pub const patience = 120 * ticks_a_second

// A made-up night has to leave this much air for someone less practiced.
const spare_air = 2 * ticks_a_second

// To save air, she brings her hand up to this far below a peg, which is still near enough.
const thrifty_aim = -15

// She tries setting off from steps that are this far apart. Each is on a beat, or her first change
// of mind could come too soon after it. Every other beat halves the search, and she walks less than
// a brush's width in two.
const between_starts = 2 * beat

// Whether she has the button down, for each tick of a night.
pub fn part_for(night: Night) -> List<Bool> {
  var play = Play(night), understudy = Understudy(), part = List<Bool>()
  while play.outcome() is none and part.size < patience {
    is_down = understudy.presses(play)
    part.push(is_down)
    play.tick(is_down)
  }

  part
}

// Whether her usual presses win from the night's start, with any pearl, and leave `spare_air`.
pub fn finds_win_with_air_to_spare(night: Night) -> Bool {
  part = part_for(night)
  wins_from_start_with_pearl(night, part) and air_used(part) + spare_air <= night.breath
}

// Her presses if she sets off from `start` at once, and only just reaches each peg. This is none
// unless they end the night in one breath, with `most_air` or less.
fn thrifty_try(start: Play, most_air: Int, wants_pearl: Bool = true) -> List<Bool>? {
  var play = start, part = List<Bool>(), is_down = true
  while play.outcome() is none {
    is_spent = play.breaths_spent > start.breaths_spent or start.air - play.air > most_air
    if is_spent or part.size >= patience { return none }

    part.push(is_down)
    play.advance(is_down)
    if play.step % beat == 0 {
      is_down = wants_to_rise(play, aim: thrifty_aim, wants_pearl: wants_pearl)
    }
  }

  part
}

// The winning presses that use the least air, of those that she finds by setting off from one step
// after another. She stops looking once she has `wanted` to spare.
pub fn thrifty_part(night: Night, wanted: Size) -> List<Bool> {
  claim if finds_win_with_air_to_spare(night) {
    wins_from_start_with_pearl(night, result) and air_used(result) + spare_air <= night.breath
  }

  var best = part_for(night), start = Play(night)
  for wait in 0..lap by between_starts {
    if air_used(best) + wanted <= night.breath { break }
    while start.step < wait { start.tick(false) }

    // A try is only worth finishing if it could beat the best.
    presses = thrifty_try(start, air_used(best) - 1) else continue
    part = List.filled(wait, false) + presses
    if air_used(part) < air_used(best) and wins_from_start_with_pearl(night, part) { best = part }
  }

  best
}

// Whether she finds a win from the yard as it lies, with the breath that she has just drawn. She
// may use all of it, and leaves any pearl. The clutter lies still while she waits to set off.
pub fn finds_win_from_here(play: Play) -> Bool {
  var start = play
  for _ in 0..lap {
    start.advance(false)
    if start.step % between_starts != 0 { continue }
    part = thrifty_try(start, start.air, wants_pearl: false) else continue
    if wins_from_here(start, part) { return true }
  }

  false
}
