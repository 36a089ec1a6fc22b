// Makes up the nights of a tour. A night is only put on once the understudy has won it.
import random { Rng }
import ./fairground { Fairground }
import ./made_yard { Crowd, is_well_laid, make_yard }
import ./night { Night, Peg }
import ./sea { ticks_a_second }
import ./search { finds_win_with_air_to_spare }
import ./yard { Spot, Yard, yard_width }

pub const nights_a_tour = 12

pub type TourNumber = Int where it >= 1
pub type NightNumber = Int where 1 <= it <= nights_a_tour

// Each leg of a tour is three nights.
table Leg | pegs: Size | iron: Size | things: Crowd | is_windy: Bool | longest_quiet: Int {
  first   | 4          | 0          | 4             | false          | 110
  second  | 5          | 1          | 4             | false          | 90
  third   | 6          | 1          | 5             | true           | 75
  last    | 7          | 2          | 6             | true           | 59
}

// No wind takes a peg below this, where the opening bill would hide it.
const lowest_peg = 370
const highest_peg = 480

// She has to dip for a peg that's no higher than this.
const sagging_peg = 425

// A pearl hangs no lower than this, which is out of reach from the shallows.
const lowest_pearl = 210
const pearl_drop = 100

fn has_pearl(night: NightNumber) -> Bool { night > 1 and night % 2 == 1 }

pub fn make_night(tour: TourNumber, night: NightNumber) -> Night {
  claim result.pegs.size == 4 + (night - 1) / 3
  claim result.yard.things.size == if night <= 6 { 4 } else if night <= 9 { 5 } else { 6 }
  claim result.pegs.count(peg => peg.is_stubborn)
    == if night <= 3 { 0 } else if night <= 9 { 1 } else { 2 }
  claim (result.wind > 0) == (night >= 7)
  claim 12 * 60 <= result.breath <= 18 * 60
  claim every peg in result.pegs { peg.height - result.wind >= lowest_peg }
  claim is_well_laid(result.yard)

  // Her hand is 470 high at the crest and 170 in the shallows, and reaches 28 further.
  claim result.pegs.count(peg => peg.height < 442) >= 2
  claim (result.pearl is not none) == (night is 3 | 5 | 7 | 9 | 11)
  claim if result.pearl is some(pearl) {
    pearl.height > 198
      and every peg in result.pegs { pearl.height <= peg.height - result.wind - 100 }
  }

  claim finds_win_with_air_to_spare(result)

  leg = Leg.all[(night - 1) / 3]
  var rng = random.stream(tour, night)
  loop {
    sketch = sketch_night(edit rng, leg, has_pearl(night))
    if finds_win_with_air_to_spare(sketch) { return sketch }
  }
}

fn sketch_night(edit rng: Rng, leg: Leg, with_pearl: Bool) -> Night {
  wind = if leg.is_windy { rng.between(20, 36) } else { 0 }
  pegs = hang_pegs(edit rng, leg, lowest_peg + wind)
  pearl = if with_pearl { some(hang_pearl(edit rng, pegs, wind)) } else { none }
  breath = rng.between(12, 18) * ticks_a_second
  Night { yard: make_yard(edit rng, leg.things, leg.longest_quiet), pegs, breath, wind, pearl }
}

fn hang_pegs(edit rng: Rng, leg: Leg, lowest: Int) -> List<Peg> {
  claim result.size == leg.pegs and every peg in result { peg.height >= lowest }
  claim result.count(peg => peg.is_stubborn) == leg.iron
  claim result.count(peg => peg.height < 442) >= 2

  is_iron = deal(edit rng, leg.iron, leg.pegs)
  sags = deal(edit rng, 2, leg.pegs)
  var pegs = List<Peg>()
  for i in 0..leg.pegs {
    invariant pegs.count(peg => peg.height < 442) >= sags[..i].count(is_chosen => is_chosen)

    pegs.push(Peg {
      x: 300 + 600 * i / (leg.pegs - 1) + rng.between(-12, 12),
      height: rng.between(lowest, if sags[i] { sagging_peg } else { highest_peg }),
      is_stubborn: is_iron[i],
    })
  }

  pegs
}

// Chooses `chosen` places out of `count`.
fn deal(edit rng: Rng, chosen: Size, count: Size) -> List<Bool> {
  claim result.size == count and result.count(is_chosen => is_chosen) == chosen

  var places = List.filled(chosen, true) + List.filled(count - chosen, false)
  rng.shuffle(edit places)
  places
}

// It hangs at one end of her walk, since a bill would hide it anywhere else.
fn hang_pearl(edit rng: Rng, pegs: [Peg], wind: Int) -> Spot {
  lowest = pegs.map(peg => peg.height).min() else panic("a line has pegs")
  from_edge = rng.between(150, 200)
  Spot {
    x: if rng.below(2) == 0 { from_edge } else { yard_width - from_edge },
    height: rng.between(lowest_pearl, lowest - wind - pearl_drop),
  }
}

// A tour can end on any night, so it leaves out the backdrop that the next one opens with.
pub fn backdrop(tour: TourNumber, night: NightNumber) -> Fairground {
  count = Fairground.all.size
  Fairground.all[(tour - (night - 1) % (count - 1)).floor_mod(count)]
}
