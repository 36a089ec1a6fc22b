// Makes up the ground and the clutter for a night of a tour. It chooses the quiet moments first,
// and then cuts each thing's straw or canvas to where the thing will be in those.
import random { Rng }
import ./sea { tide_cycle }
import ./yard { Kind, Patch, Surface, Thing, Yard, yard_width }

const shadow_gap = 90

// These are 0.7 and 3.6 seconds.
const shortest_quiet = 42
const too_long_a_wait = 216

const narrowest_patch = 100
const crate_width = 60

pub type Crowd = Int where 4 <= it <= 6

// The tides, or the places across the yard, from `from` up to just before `to`.
data Span { from: Int, to: Int }

fn Span.length(self) -> Int { @to - @from }

// The night begins with everything on soft ground, and no two shadows ever merge.
pub spec fn is_well_laid(yard: Yard) -> Bool {
  things = yard.things
  every thing in things { yard.surface_under(thing, 0).is_soft } and every right in 0..things.size {
    every left in 0..right {
      every tide in 0..tide_cycle { things[right].x_at(tide) - things[left].x_at(tide) >= 90 }
    }
  }
}

// `longest_quiet` is in ticks.
pub fn make_yard(edit rng: Rng, count: Crowd, longest_quiet: Int) -> Yard {
  claim result.things.size == count and is_well_laid(result)

  loop {
    yard = sketch_yard(edit rng, count, longest_quiet) else continue
    if keeps_time(yard, longest_quiet) { return yard }
  }
}

// A sketch can have quiet moments that nobody planned, and planned ones that run on.
fn keeps_time(yard: Yard, longest_quiet: Int) -> Bool {
  claim if result {
    every thing in yard.things { yard.surface_under(thing, 0).is_soft }
  }

  quiet = List.filled_by(tide_cycle, tide => yard.is_quiet_at(tide))
  var turns = List<Int>()
  for tide in 1..=tide_cycle {
    if quiet[tide % tide_cycle] != quiet[tide - 1] { turns.push(tide) }
  }

  first = turns.first() else return false
  for i, tide in turns {
    length = (turns.get(i + 1) else (first + tide_cycle)) - tide
    is_in_time = if quiet[tide % tide_cycle] {
      shortest_quiet <= length <= longest_quiet
    } else {
      length < too_long_a_wait
    }

    if not is_in_time { return false }
  }

  quiet[0]
}

spec fn are_apart(things: [Thing]) -> Bool {
  every right in 0..things.size {
    every left in 0..right {
      things[left].home + things[left].swing + shadow_gap
        <= things[right].home - things[right].swing
    }
  }
}

spec fn stays_in(thing: Thing, from: Int, to: Int) -> Bool {
  from + shadow_gap / 2 + thing.swing <= thing.home <= to - shadow_gap / 2 - thing.swing
}

// Each thing has a pitch of its own, and stays far enough inside it that shadows can't meet.
fn sketch_yard(edit rng: Rng, count: Crowd, longest_quiet: Int) -> Yard? {
  claim if result is some(yard) { yard.things.size == count and are_apart(yard.things) }

  moments = plan_quiet(edit rng, longest_quiet)
  var kinds = rng.sample(Kind.all.filter(kind => kind != :bed), count - 1)
  kinds.insert(rng.below(count), :bed)

  width = (yard_width - 80) / count
  var patches = List<Patch>(), things = List<Thing>()
  for i, kind in kinds {
    // The things so far are apart, and all keep to the left of this pitch.
    invariant things.size == i and are_apart(things)
    invariant every earlier in things { stays_in(earlier, 40, 40 + i * width) }

    pitch = Span { from: 40 + i * width, to: 40 + (i + 1) * width }
    (thing, ground) = try furnish(edit rng, kind, pitch, moments)
    things.push(thing)
    patches += ground
  }

  Yard { patches, things }
}

// The night begins a third of the way into the first of these.
fn plan_quiet(edit rng: Rng, longest_quiet: Int) -> List<Span> {
  count = rng.between(3, 4)
  length = rng.between(longest_quiet * 3 / 4, longest_quiet * 9 / 10)
  List.filled_by(count, i => {
    from = i * tide_cycle / count - length / 3
    Span { from, to: from + length }
  })
}

// A thing and its ground. It's on something soft in the quiet moments, and well off it at others.
// Long moments can leave no way to do that, so this gives up.
fn furnish(edit rng: Rng, kind: Kind, pitch: Span, moments: [Span]) -> (Thing, List<Patch>)? {
  claim if result is some((thing, _)) { stays_in(thing, pitch.from, pitch.to) }

  for _ in 0..20 {
    thing = sketch_thing(edit rng, kind, pitch)
    soft = widened(edit rng, places_in(moments, thing), pitch)
    if max(soft.from - thing.home, thing.home - soft.to) + thing.swing >= 15 {
      return (thing, lay_ground(edit rng, soft, pitch))
    }
  }

  none
}

fn sketch_thing(edit rng: Rng, kind: Kind, pitch: Span) -> Thing {
  room = (pitch.length() - shadow_gap) / 2
  swing = rng.between(room * 3 / 4, room)
  Thing {
    kind,
    home: pitch.from + shadow_gap / 2 + rng.between(swing, 2 * room - swing),
    swing,
    beats: rng.between(1, 3),
    phase: rng.below(tide_cycle),
  }
}

fn places_in(moments: [Span], thing: Thing) -> Span {
  var from = yard_width, to = 0
  for moment in moments {
    for tide in moment.from..moment.to {
      x = thing.x_at(tide)
      from = min(from, x)
      to = max(to, x + 1)
    }
  }

  Span { from, to }
}

// A patch runs on at one end, so that it looks big enough to land on.
fn widened(edit rng: Rng, span: Span, pitch: Span) -> Span {
  width = max(span.length(), rng.between(narrowest_patch, pitch.length() * 2 / 3))
  wanted = if rng.below(2) == 0 { span.from } else { span.to - width }
  from = wanted.clamp(pitch.from + 10, pitch.to - 10 - width)
  Span { from, to: from + width }
}

fn lay_ground(edit rng: Rng, soft: Span, pitch: Span) -> List<Patch> {
  Span { from, to } = soft
  patch = Patch { from, to, surface: if rng.below(5) < 3 { :straw } else { :canvas } }
  match rng.below(4) {
    0 if from - crate_width >= pitch.from => [crates(from - crate_width), patch]
    1 if to + crate_width <= pitch.to => [patch, crates(to)]
    else => [patch]
  }
}

fn crates(from: Int) -> Patch { Patch { from, to: from + crate_width, surface: :crates } }
