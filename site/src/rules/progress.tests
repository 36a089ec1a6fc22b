import ./playable { Playable }

fn first_night_after(breaths: [Int]) -> Play {
  var play = Play(Fairground.horse_fair.night())
  for ticks in breaths { play.breathe(ticks) }
  play
}

test "a clatter costs a star, and so does a second breath" {
  expect stars_for(first_night_after([780])) == 3
  expect stars_for(first_night_after([600])) == 2
  expect stars_for(first_night_after([60, 780])) == 2
  expect stars_for(first_night_after([60, 580])) == 1
  expect stars_for(first_night_after([60])) == 0
}

test "each win opens the next night, and after the last they all stay open" {
  var progress = Progress()
  for won, fairground in Fairground.all {
    expect Fairground.all.count(other => progress.is_open(other)) == won + 1
    expect not progress.is_ending_open()
    progress.record(fairground, 1)
  }

  expect Fairground.all.all(fairground => progress.is_open(fairground))
  expect progress.is_ending_open()
}
