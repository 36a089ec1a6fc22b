import ./night { Night, Peg }
import ./sea { tide_cycle }
import ./yard { Patch, Thing, Yard }

// At the crest her hand is 470 high. If she holds from the start, she's there from tick 200, and
// comes back past x = 400 at tick 350.
pub const high_peg = Peg { x: 400, height: 470 }

// A night with three drums, the first `padded` of which are always over straw.
pub fn night_with(padded: Int, pegs: List<Peg> = [high_peg]) -> Night {
  drums = [200, 600, 1000].map(x => Thing { kind: :drum, home: x, swing: 90, beats: 1, phase: 0 })
  straw = Patch { from: 0, to: 400 * padded, surface: :straw }
  Night { yard: Yard { patches: [straw], things: drums }, pegs, breath: 1200 }
}

// The lengths of the spells in which every shadow is on something soft, or else of those between.
// The two that the ends of the search cut short are left out.
pub fn spells(yard: Yard, is_quiet: Bool) -> List<Int> {
  quiet = List.filled_by(2 * tide_cycle, tide => {
    yard.things.all(thing => yard.surface_under(thing, tide % tide_cycle).is_soft)
  })

  var lengths = List<Int>(), began = 0
  for tide in 1..quiet.size {
    if quiet[tide] == quiet[began] { continue }
    if began > 0 and quiet[began] == is_quiet { lengths.push(tide - began) }
    began = tide
  }

  lengths
}
