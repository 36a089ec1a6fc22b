import ./cue { Cue, cues_between }
import ./made_night { make_night }
import ./play { Outcome }
import ./tour { Tour }
import ./yard { Spot }

test "the understudy wins each night in one breath, without a sound" {
  venue = Venue.fair(each(Fairground.all))
  play = each(copied(venue), rehearsed(venue))
  expect play.outcome() == :won
  expect (play.breaths_spent, play.clatters) == (1, 0)
}

test "she wins every night of 50 tours with its pearl, and so does a player on their last chance" {
  tour = Tour { number: each(1..=50), night: each(1..=12), clatters: 2, breaths_spent: 2 }
  (hers, theirs) = (rehearsed(:tour(tour)), copied(:tour(tour)))
  has_pearl = [3, 5, 7, 9, 11].has(tour.night)
  expect (hers.outcome(), hers.breaths_spent, hers.clatters, hers.has_pearl)
    == (:won, 1, 0, has_pearl)
  expect (theirs.outcome(), theirs.clatters, theirs.has_pearl) == (:won, 2, has_pearl)
}

test "she only looks for thriftier presses while she's short of the air that's wanted" {
  // Her usual presses leave 220 ticks of this night's 720.
  night = make_night(1, 2)
  expect thrifty_part(night, 220) == part_for(night)
  part = thrifty_part(night, 240)
  expect air_used(part) <= 480 and played(night, part).outcome() == :won
}

test "if no presses leave the air that's wanted, she keeps the thriftiest that win" {
  night = make_night(40, 5)
  part = thrifty_part(night, 240)
  expect 480 < air_used(part) < air_used(part_for(night))
  expect played(night, part).outcome() == :won
}

test "the understudy dips for a pearl, which is cued once" {
  pearl = Spot { x: each(160, 1000), height: each(205, 300) }
  var play = Play(Night { ..Fairground.horse_fair.night(), pearl })
  var understudy = Understudy(), cues = List<Cue>()
  while play.outcome() is none {
    before = copy play
    play.tick(understudy.presses(play))
    cues += cues_between(before, play)
  }

  expect is_flawless(play) and play.has_pearl and cues.count(cue => cue == :pearl_taken) == 1
}

test "a press or a gap of under a sixth of a second counts as hurrying" {
  (down, up) = (each(9, 10), each(9, 10))
  part = List.filled(down, true) + List.filled(up, false) + [true]
  expect is_unhurried(part) == (down == 10 and up == 10)
}

// This player comes down at a quiet moment once she's short of air.
fn played_late(night: Night, start: Int) -> Outcome? {
  var play = Play(night)
  for _ in 0..start { play.tick(false) }

  var on_the_way = List.filled(12, false)
  for _ in 0..patience {
    if play.outcome() is not none { break }
    is_done = play.is_skin_free() or play.is_short_of_air()
    on_the_way.push(if is_done { play.loud_shadows() > 0 } else { wants_to_rise(play) })
    play.tick(on_the_way.remove(0))
  }

  play.outcome()
}

const starts = [0, 130, 290, 410, 560, 700, 830]

test "a careful player whose hand is a fifth of a second late wins, whenever she begins" {
  expect played_late(each(Fairground.all).night(), each(starts)) == :won
}

test "that player also wins every night of the first 50 tours" {
  night = make_night(each(1..=50), each(1..=12))
  for start in starts { expect played_late(night, start) == :won }
}
