// The moments in a night that deserve a flourish or a sound.
import ./play { Outcome, Play }
import ./yard { Kind, Shadow }

pub type Cue =
  | loosened(peg: Int)
  | freed(peg: Int)
  | skin_freed
  | landed(kind: Kind, shadow: Shadow)
  | gasped
  | ended(Outcome)

// What happened in the one tick between `before` and `after`.
pub fn cues_between(before: Play, after: Play) -> List<Cue> {
  var cues = List<Cue>()
  for peg, grip in after.grips {
    if grip == before.grips[peg] { continue }
    cues.push(if grip == :free { :freed(peg) } else { :loosened(peg) })
  }

  yard = after.night.yard
  for thing in yard.things {
    if yard.lands(thing, before.sea, after.sea) {
      cues.push(:landed(thing.kind, yard.shadow(thing, before.sea)))
    }
  }

  if after.is_skin_free() and not before.is_skin_free() { cues.push(:skin_freed) }
  if after.air == 0 and before.air > 0 { cues.push(:gasped) }
  if before.outcome() is none and after.outcome() is some(outcome) { cues.push(:ended(outcome)) }
  cues
}
