import ./made_night { make_night }
import ./replay { played }

test "she only looks for thriftier presses while she's short of the air that's wanted" {
  // Her usual presses leave 220 ticks of this night's 720.
  night = make_night(1, 2)
  expect thrifty_part(night, 220) == part_for(night)
  part = thrifty_part(night, 240)
  expect air_used(part) <= 480 and played(night, part).outcome() == :won
}

test "if no presses leave the air that's wanted, she keeps the thriftiest that win" {
  night = make_night(40, 5)
  part = thrifty_part(night, 240)
  expect 480 < air_used(part) < air_used(part_for(night))
  expect played(night, part).outcome() == :won
}
