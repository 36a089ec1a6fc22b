import ./tour { Tour }

test "the understudy wins each night in one breath, without a sound" {
  venue = Venue.fair(each(Fairground.all))
  play = each(copied(venue), rehearsed(venue))
  expect play.outcome() == :won
  expect (play.breaths_spent, play.clatters) == (1, 0)
}

test "she wins every night of 50 tours with its pearl, and so does a player on their last chance" {
  tour = Tour { number: each(1..=50), night: each(1..=12), clatters: 2, breaths_spent: 2 }
  (hers, theirs) = (rehearsed(:tour(tour)), copied(:tour(tour)))
  has_pearl = [3, 5, 7, 9, 11].has(tour.night)
  expect (hers.outcome(), hers.breaths_spent, hers.clatters, hers.has_pearl)
    == (:won, 1, 0, has_pearl)
  expect (theirs.outcome(), theirs.clatters, theirs.has_pearl) == (:won, 2, has_pearl)
}
