import ./sea { tide_cycle }
import ./yard { Yard }

// The lengths of the spells in which every shadow is on something soft, or else of those between.
// The two that the ends of the search cut short are left out.
pub fn spells(yard: Yard, is_quiet: Bool) -> List<Int> {
  quiet = List.filled_by(2 * tide_cycle, tide => {
    yard.things.all(thing => yard.surface_under(thing, tide % tide_cycle).is_soft)
  })

  var lengths = List<Int>(), began = 0
  for tide in 1..quiet.size {
    if quiet[tide] == quiet[began] { continue }
    if began > 0 and quiet[began] == is_quiet { lengths.push(tide - began) }
    began = tide
  }

  lengths
}
