// Confirms a win by playing its presses again. A part says whether the button is down on each tick.
// Nothing here knows how the understudy chose it, so a slip of hers can't pass for a win.
import ./night { Night }
import ./play { Play }
import ./sea { ticks_a_second }

// Whether the night was won in one breath, with no clatter.
pub fn is_flawless(play: Play) -> Bool {
  play.outcome() == :won and play.breaths_spent == 1 and play.clatters == 0
}

// Whether each change of the button, which starts up, comes a sixth of a second or more after the
// last.
pub fn is_unhurried(part: [Bool]) -> Bool {
  var was_down = false, changed_at = -ticks_a_second
  for tick, is_down in part {
    if is_down == was_down { continue }
    if 6 * (tick - changed_at) < ticks_a_second { return false }
    was_down = is_down
    changed_at = tick
  }

  true
}

// How a night stands for a player who has the button down on just the ticks that `part` says.
pub fn played(night: Night, part: [Bool]) -> Play {
  var play = Play(night)
  for is_down in part { play.tick(is_down) }
  play
}

// Whether `part` wins from the night's start in one breath, silently, with any pearl and without
// hurrying.
pub fn wins_from_start_with_pearl(night: Night, part: [Bool]) -> Bool {
  end = played(night, part)
  is_flawless(end) and end.has_pearl == (night.pearl is not none) and is_unhurried(part)
}

pub fn air_used(part: [Bool]) -> Size { part.count(is_down => is_down) }

// Whether `part` wins from `start` with no more clatters and without hurrying, pearl or no pearl.
// It draws no breath, so it only has the air that she has at `start`.
pub fn wins_from_here(start: Play, part: [Bool]) -> Bool {
  var play = start
  for is_down in part { play.advance(is_down) }
  play.outcome() == :won and play.clatters == start.clatters and is_unhurried(part)
}
