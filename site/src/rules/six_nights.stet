// The proof that each of the six nights can be won, which is that the build has the understudy play
// them. The game doesn't use any of this.
import ./fairground { Fairground }
import ./play { Play }
import ./replay { air_used, is_flawless, is_unhurried }
import ./search { part_for, patience, thrifty_part }
import ./show { Show }
import ./venue { Venue }

// How a night ends for a player who copies her, by the same calls that the page makes.
fn copied(venue: Venue) -> Play {
  var show = Show.night(venue), was_down = false
  for is_down in thrifty_part(show.play.night, show.play.fright) {
    if is_down and not was_down { show.press() }
    if was_down and not is_down { show.release() }
    was_down = is_down
    _ = show.tick()
  }

  show.play
}

// How a night ends for a player who asks to be shown.
fn rehearsed(venue: Venue) -> Play {
  var show = Show.rehearsal(venue)
  for _ in 0..patience {
    if show.play.outcome() is not none { break }
    _ = show.tick()
  }

  show.play
}

const wins_every_night: Bool = Fairground.all.all(fairground => {
  is_flawless(copied(:fair(fairground))) and is_flawless(rehearsed(:fair(fairground)))
})

const fits_in_one_breath: Bool = Fairground.all.all(fairground => {
  air_used(part_for(fairground.night())) < fairground.night().breath
})

const never_hurries: Bool =
  Fairground.all.all(fairground => is_unhurried(part_for(fairground.night())))

// Every night can be won in a single breath, and without a clatter.
claim wins_every_night

// Those presses add up to less than one breath's air, and change at most six times a second.
claim fits_in_one_breath
claim never_hurries
