// How far the player has got with her sisters, which the browser keeps.
import json { Json }
import ./made_night { NightNumber, TourNumber, make_night, nights_a_tour }
import ./play { Play, SpentBreaths, SleptThrough }

pub type Sisters = Int where 0 <= it <= nights_a_tour

// This is always a night that's still to be won. The moment that a tour ends, it's the next one.
pub data Tour {
  number: TourNumber = 1,
  night: NightNumber = 1,
  clatters: SleptThrough = 0,
  breaths_spent: SpentBreaths = 0,
  // The most sisters freed in one tour, counting this one.
  best: Sisters = 0,
}

pub Tour is Json

// How many were freed before tonight.
pub fn Tour.sisters(self) -> Sisters { @night - 1 }

// How many have been freed once tonight has got as far as `play`.
pub fn Tour.sisters_after(self, play: Play) -> Sisters {
  @sisters() + if play.outcome() == :won { 1 } else { 0 }
}

// Where the player stands once tonight has got as far as `play`.
pub fn Tour.after(self, play: Play) -> Tour {
  spec is_won = play.outcome() == :won
  spec is_over = play.outcome() is some(:woken | :dawn) or (is_won and @night == 12)

  // While the night goes on, its clatters and its finished breaths are all that's kept.
  claim if play.outcome() is none {
    (result.number, result.night, result.best) == (@number, @night, @best)
      and result.clatters == play.clatters
      and result.breaths_spent == play.breaths_spent
  }

  // A win leads to the next night with fresh breaths, and he forgets a clatter only for a pearl.
  claim if is_won and not is_over {
    result.number == @number
      and result.night == @night + 1
      and result.breaths_spent == 0
      and result.clatters == if play.has_pearl { max(play.clatters - 1, 0) } else { play.clatters }
  }

  // The next tour begins with nothing but the best.
  claim if is_over {
    result.number == @number + 1
      and result.night == 1
      and result.clatters == 0
      and result.breaths_spent == 0
  }

  claim if play.outcome() is not none {
    result.best == max(@best, if is_won { @night } else { @night - 1 })
  }

  outcome = play.outcome()
    else return Tour { ..self, clatters: play.clatters, breaths_spent: play.breaths_spent }

  best = max(@best, @sisters_after(play))
  if outcome != :won or @night == nights_a_tour { return Tour { number: @number + 1, best } }
  Tour { number: @number, night: @night + 1, clatters: play.clatters_remembered(), best }
}

// Playing only ever moves a tour forward in this order.
pub fn Tour.is_ahead_of(self, other: Tour) -> Bool {
  (@number, @night, @clatters, @breaths_spent)
    > (other.number, other.night, other.clatters, other.breaths_spent)
}

// Saves a step from `before` to `after`, or returns false if another tab has gone on from there.
pub fn Tour.record(edit self, before: Tour, after: Tour) -> Bool {
  claim result == not (old self).is_ahead_of(before)
  claim self == if result { Tour { ..after, best: @best } } else { old self }

  // However stale the tab is, the save never goes back, and nor does the best.
  claim if not before.is_ahead_of(after) { not (old self).is_ahead_of(self) }
  claim @best >= old @best

  if @is_ahead_of(before) { return false }
  self = Tour { ..after, best: max(@best, after.best) }
  true
}
