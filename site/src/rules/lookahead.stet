// Looks ahead for a quiet moment, in which every shadow is plain, so that the advice can say when
// to let go.
import ./play { Play }
import ./what_if { TickCount, held_for }

// A person needs this many ticks, which is 0.3 seconds, to let go when they're told to.
const time_to_obey = 18

// Whether every shadow will be plain once the button has been down for this many more ticks. The
// current stops when her air is gone, so a quiet moment that lasts until then never ends.
fn is_quiet_after(play: Play, ticks: TickCount) -> Bool {
  claim if play.outcome() is none and play.sea.level > 0 {
    result == (held_for(play, ticks).red_shadows() == 0)
  }

  play.night.yard.is_quiet_at(play.sea.tide_after(min(ticks, play.air)))
}

// Whether holding on would bring a quiet moment, however short, before her air is gone.
pub fn can_wait_for_quiet(play: Play) -> Bool {
  for wait in 1..=play.air {
    if is_quiet_after(play, wait) { return true }
  }

  false
}

// After holding for `wait` ticks, a hand that's up to 0.3 seconds late leaves every shadow plain.
pub fn leaves_time(play: Play, wait: Size = 0) -> Bool {
  claim result == every late in 0..=18 { is_quiet_after(play, wait + late) }

  for late in 0..=time_to_obey {
    if not is_quiet_after(play, wait + late) { return false }
  }

  true
}

// Her air won't last until a later moment that leaves that much time.
pub fn is_last_chance(play: Play) -> Bool {
  claim result == every wait in 1..=play.air { not leaves_time(play, wait: wait) }

  for wait in 1..=play.air {
    if leaves_time(play, wait: wait) { return false }
  }

  true
}
