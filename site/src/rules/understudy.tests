import ./cue { Cue, cues_between }
import ./fairground { Fairground }
import ./made_night { make_night }
import ./night { Night }
import ./play { Outcome }
import ./replay { is_flawless }
import ./search { patience }
import ./yard { Spot }

test "the understudy dips for a pearl, which is cued once" {
  pearl = Spot { x: each(160, 1000), height: each(205, 300) }
  var play = Play(Night { ..Fairground.horse_fair.night(), pearl })
  var understudy = Understudy(), cues = List<Cue>()
  while play.outcome() is none {
    before = copy play
    play.tick(understudy.presses(play))
    cues += cues_between(before, play)
  }

  expect is_flawless(play) and play.has_pearl and cues.count(cue => cue == :pearl_taken) == 1
}

// This player comes down at a quiet moment once she's short of air.
fn played_late(night: Night, start: Int) -> Outcome? {
  var play = Play(night)
  for _ in 0..start { play.tick(false) }

  var on_the_way = List.filled(12, false)
  for _ in 0..patience {
    if play.outcome() is not none { break }
    is_done = play.is_skin_free() or play.is_short_of_air()
    on_the_way.push(if is_done { play.loud_shadows() > 0 } else { wants_to_rise(play) })
    play.tick(on_the_way.remove(0))
  }

  play.outcome()
}

const starts = [0, 130, 290, 410, 560, 700, 830]

test "a careful player whose hand is a fifth of a second late wins, whenever she begins" {
  expect played_late(each(Fairground.all).night(), each(starts)) == :won
}

test "that player also wins every night of the first 50 tours" {
  night = make_night(each(1..=50), each(1..=12))
  for start in starts { expect played_late(night, start) == :won }
}
