// What the tests of the rules share. The page's tests use `Playable` too.
import ./fright { tick_with_fright }
import ./night { Night, Peg }
import ./play { Play }
import ./sea { tide_cycle }
import ./understudy { wants_to_rise }
import ./yard { Patch, Thing, Yard }

// At the crest her hand is 470 high. If she holds from the start, she's there from tick 200, and
// comes back past x = 400 at tick 350.
pub const high_peg = Peg { x: 400, height: 470 }

// A night with three drums, the first `padded` of which are always over straw.
pub fn night_with(padded: Int, pegs: List<Peg> = [high_peg]) -> Night {
  drums = [200, 600, 1000].map(x => Thing { kind: :drum, home: x, swing: 90, beats: 1, phase: 0 })
  straw = Patch { from: 0, to: 400 * padded, surface: :straw }
  Night { yard: Yard { patches: [straw], things: drums }, pegs, breath: 1200 }
}

// A night that a test can play, a move at a time. A Play's move is one tick of the rules, and the
// page's Player makes the same moves on the space bar.
pub trait Playable {
  now(self) -> read Play
  move(edit self, is_down: Bool)
  expect_forecast(self, loud: Int)
}

pub Play is Playable {
  fn now(self) -> read Play { self }
  fn move(edit self, is_down: Bool) { tick_with_fright(edit self, is_down) }
  fn expect_forecast(self, loud: Int) { expect @loud_shadows() == loud }
}

pub fn Playable.press_for(edit self, moves: Int) {
  for _ in 0..moves { @move(true) }
}

pub fn Playable.drain(edit self) {
  while not @now().sea.is_dry() { @move(false) }
}

pub fn Playable.breathe(edit self, moves: Int) {
  @press_for(moves)
  @drain()
}

pub fn Playable.brush_until(edit self, is_done: fn(Play) -> Bool) {
  while not is_done(@now()) {
    expect @now().can_hold()
    @move(wants_to_rise(@now()))
  }
}

// Floats below the pegs until letting go will make just this many clatters.
pub fn Playable.float_until(edit self, loud: Int) {
  while @now().sea.level <= 100 or @now().loud_shadows() != loud {
    expect @now().can_hold()
    @move(@now().sea.level < 240)
  }

  @expect_forecast(loud)
}

pub fn Playable.land(edit self, loud: Int) {
  @float_until(loud)
  @drain()
}

// The lengths of the spells in which every shadow is on something soft, or else of those between.
// The two that the ends of the search cut short are left out.
pub fn spells(yard: Yard, is_quiet: Bool) -> List<Int> {
  quiet = List.filled_by(2 * tide_cycle, tide => {
    yard.things.all(thing => yard.surface_under(thing, tide % tide_cycle).is_soft)
  })

  var lengths = List<Int>(), began = 0
  for tide in 1..quiet.size {
    if quiet[tide] == quiet[began] { continue }
    if began > 0 and quiet[began] == is_quiet { lengths.push(tide - began) }
    began = tide
  }

  lengths
}
