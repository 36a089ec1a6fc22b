import ./helpers { spells }
import ./night { lap }
import ./play { Play }
import ./sea { tide_cycle }
import ./yard { Patch }

// Pegs, iron pegs, things and wind, as the owner gave them.
table asked_for(night: Int) -> (Int, Int, Int, Bool) {
  1..=3 => (4, 0, 4, false)
  4..=6 => (5, 1, 4, false)
  7..=9 => (6, 1, 5, true)
  else  => (7, 2, 6, true)
}

fn check_line(night: Night, number: Int) {
  iron = night.pegs.count(peg => peg.is_stubborn)
  expect (night.pegs.size, iron, night.yard.things.size, night.wind > 0) == asked_for(number)
  expect 12 * 60 <= night.breath <= 18 * 60
  for i in 1..night.pegs.size { expect night.pegs[i - 1].x + 56 < night.pegs[i].x }

  // Her hand is 470 high at the crest and 170 in the shallows, and reaches 28 further.
  expect night.pegs.count(peg => peg.height < 442) >= 2
  expect (night.pearl is not none) == [3, 5, 7, 9, 11].has(number)

  // A bill runs from x = 252 to 948.
  if night.pearl is some(pearl) { expect pearl.x + 28 <= 228 or pearl.x - 28 >= 972 }
  for peg in night.pegs {
    // A bill reaches up to 335, and a peg's ring hangs 28 below it.
    expect peg.height - night.wind - 28 >= 335
    if night.pearl is some(pearl) { expect 198 < pearl.height <= peg.height - night.wind - 100 }
  }
}

fn check_yard(yard: Yard, number: Int) {
  expect yard.things.count(thing => thing.kind == :bed) == 1
  expect yard.things.all(thing => yard.surface_under(thing, 0).is_soft)
  expect spells(yard, true).min() is some(shortest) and shortest >= 42
  expect spells(yard, false).max() is some(longest) and longest < 216
  if number >= 10 { expect spells(yard, true).all(length => length < 60) }
  for tide in 0..tide_cycle {
    places = yard.things.map(thing => thing.x_at(tide)).sorted()
    for i in 1..places.size { expect places[i] - places[i - 1] >= 90 }
  }
}

fn check_night(tour: TourNumber, number: NightNumber) {
  night = make_night(tour, number)
  check_line(night, number)
  check_yard(night.yard, number)
}

test "every night of tours 1 to 50, and of tour 10,000, keeps the limits" {
  tour = each(List.filled_by(50, i => i + 1) + [10_000])
  for number in 1..=12 { check_night(tour, number) }
}

test "so does any night of any tour" (tour: TourNumber, number: NightNumber) {
  check_night(tour, number)
}

test "no two of the first 600 nights have the same pegs or the same ground" {
  set_time_limit(120s)
  var lines = Set<List<Peg>>(), grounds = Set<List<Patch>>()
  for tour in 1..=50 {
    for number in 1..=12 {
      night = make_night(tour, number)
      lines.add(night.pegs)
      grounds.add(night.yard.patches)
    }
  }

  expect (lines.size, grounds.size) == (600, 600)
}

// A save only has the numbers of the tour and the night, so a change here swaps someone's night.
test "the same tour and night always give the same fairground" {
  (first, later) = (make_night(1, 1), make_night(10_000, 11))
  expect first.pegs.map(peg => (peg.x, peg.height))
    == [(290, 460), (492, 382), (712, 382), (908, 372)]
  expect first.yard.patches.map(patch => patch.from) == [73, 256, 370, 670, 817, 942]
  expect later.yard.things.map(thing => thing.phase) == [153, 72, 674, 545, 337, 330]
  expect (later.breath, later.wind, later.pearl) == (1020, 27, Spot { x: 152, height: 222 })
}

test "the pegs, things, ground and breaths of the first 600 nights add up as they always have" {
  set_time_limit(120s)
  nights = List.filled_by(600, i => make_night(i / 12 + 1, i % 12 + 1))
  pegs = nights.flat_map(night => night.pegs)
  things = nights.flat_map(night => night.yard.things)
  patches = nights.flat_map(night => night.yard.patches)
  expect (pegs.size, pegs.sum(peg => Int(peg.height))) == (3_300, 1_396_578)
  expect (things.size, things.sum(thing => Int(thing.phase))) == (2_850, 1_061_038)
  expect (patches.size, patches.sum(patch => patch.to - patch.from)) == (3_621, 402_755)
  expect nights.sum(night => Int(night.breath)) == 9_414 * 60
  expect nights[..12].map(night => Int(night.breath))
    == [13, 12, 17, 17, 13, 17, 16, 17, 18, 17, 17, 17].map(seconds => seconds * 60)
}

test "paddling in the shallows never takes a pearl" {
  var play = Play(make_night(each(1..=10), each(3, 5, 7, 9, 11)))
  for _ in 0..lap { play.tick(play.sea.level <= 98) }
  expect not play.has_pearl and play.breaths_begun() == 0
}

test "no backdrop comes twice running, on whichever night a tour ends" {
  (tour, number) = (each(1..=7), each(1..=12))
  expect backdrop(tour, number) != backdrop(tour + 1, 1)
  if number < 12 { expect backdrop(tour, number) != backdrop(tour, number + 1) }
}
