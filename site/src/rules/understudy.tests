import ./cue { Cue, cues_between }
import ./fairground { Fairground }
import ./made_night { make_night }
import ./night { Night }
import ./play { Outcome }
import ./playable { Playable }
import ./replay { is_flawless }
import ./search { patience }
import ./tour { Tour }
import ./venue { Venue }
import ./yard { Spot }

test "the understudy dips for a pearl, which is cued once" {
  pearl = Spot { x: each(160, 1000), height: each(205, 300) }
  var play = Play(Night { ..Fairground.horse_fair.night(), pearl })
  var understudy = Understudy(), cues = List<Cue>()
  while play.outcome() is none {
    before = copy play
    play.tick(understudy.presses(play))
    cues += cues_between(before, play)
  }

  expect is_flawless(play) and play.has_pearl and cues.count(cue => cue == :pearl_taken) == 1
}

// This player comes down at a quiet moment once she's short of air.
fn played_late(night: Night, start: Int) -> Outcome? {
  var play = Play(night)
  for _ in 0..start { play.tick(false) }

  var on_the_way = List.filled(12, false)
  for _ in 0..patience {
    if play.outcome() is not none { break }
    is_done = play.is_skin_free() or play.is_short_of_air()
    on_the_way.push(if is_done { play.loud_shadows() > 0 } else { wants_to_rise(play) })
    play.tick(on_the_way.remove(0))
  }

  play.outcome()
}

const starts = [0, 130, 290, 410, 560, 700, 830]

test "a careful player whose hand is a fifth of a second late wins, whenever she begins" {
  expect played_late(each(Fairground.all).night(), each(starts)) == :won
}

test "that player also wins every night of the first 50 tours" {
  night = make_night(each(1..=50), each(1..=12))
  for start in starts { expect played_late(night, start) == :won }
}

// Her presses in tenths of a second, with the button up and down in turn, if she only changes her
// mind every 0.4 seconds. They have to win in silence, with any pearl.
fn tenths_to_win(tour: Tour) -> List<Int> {
  var play = Venue.tour(tour).start(), tenths: List<Int> = [0], was_down = false
  while play.outcome() is none {
    is_down = wants_to_rise(play)
    if is_down != was_down { tenths.push(0) }
    was_down = is_down
    tenths[tenths.size - 1] += 4
    for _ in 0..24 { play.move(is_down) }
  }

  expect (play.outcome(), play.clatters) == (:won, tour.clatters)
  expect play.has_pearl == (play.night.pearl is not none)

  // The last is only the sea draining.
  tenths[..tenths.size - 1]
}

test "these are the presses that test/readable_tours.mjs wins with" {
  expect tenths_to_win(Tour { number: 10_000, night: 11, clatters: 2 })
    == [0, 28, 12, 24, 8, 12, 4, 4, 4, 4, 4, 8, 4, 4, 4, 8, 4, 8, 4, 4, 4, 8, 4, 16]
  expect tenths_to_win(Tour { number: 10_000, night: 12, clatters: 1 })
    == [12, 28, 4, 8, 4, 8, 4, 4, 4, 4, 4, 8, 4, 4, 4, 8, 4, 4, 4, 8, 4, 8]
}
