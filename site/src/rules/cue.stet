// The moments in a night that deserve a flourish or a sound.
import ./play { Grip, Outcome, Play }
import ./sea { Sea }
import ./yard { Kind, Shadow, Yard }

pub type Cue =
  | loosened(peg: Int)
  | freed(peg: Int)
  | skin_freed
  | pearl_taken
  | landed(kind: Kind, shadow: Shadow)
  | gasped
  | ended(Outcome)

pub spec fn is_clatter(cue: Cue) -> Bool { cue is :landed(_, shadow) and shadow.is_loud() }

// What happened in the one tick between `before` and `after`.
pub fn cues_between(before: Play, after: Play) -> List<Cue> {
  proved require before.grips.size == after.grips.size

  claim every peg, grip in after.grips {
    result.has(:freed(peg)) == (grip == :free and before.grips[peg] != :free)
  }

  claim result.count(is_clatter) == after.night.yard.loud_landings(before.sea, after.sea)
  claim result.has(:skin_freed) == (after.is_skin_free() and not before.is_skin_free())
  claim every outcome: Outcome {
    result.has(:ended(outcome)) == (before.outcome() is none and after.outcome() == outcome)
  }

  var cues =
    peg_cues(before.grips, after.grips) + landing_cues(after.night.yard, before.sea, after.sea)
  if after.is_skin_free() and not before.is_skin_free() { cues.push(:skin_freed) }
  if after.has_pearl and not before.has_pearl { cues.push(:pearl_taken) }
  if after.air == 0 and before.air > 0 { cues.push(:gasped) }
  if before.outcome() is none and after.outcome() is some(outcome) { cues.push(:ended(outcome)) }
  cues
}

fn peg_cues(before: [Grip], after: [Grip]) -> List<Cue> {
  claim every cue in result { cue is :freed(_) | :loosened(_) }
  claim every peg, grip in after {
    result.has(:freed(peg)) == (grip == :free and before[peg] != :free)
  }

  var cues = List<Cue>()
  for peg, grip in after {
    if grip == before[peg] { continue }
    cues.push(if grip == :free { :freed(peg) } else { :loosened(peg) })
  }

  cues
}

fn landing_cues(yard: Yard, before: Sea, after: Sea) -> List<Cue> {
  claim every cue in result { cue is :landed(_, _) }
  claim result.count(is_clatter) == yard.loud_landings(before, after)

  yard.things
    .filter(thing => yard.lands(thing, before, after))
    .map(thing => Cue.landed(thing.kind, yard.shadow(thing, before)))
}
