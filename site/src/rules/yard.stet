// The ground of a fairground, the clutter that floats over it, and where that clutter comes down.
import ./sea { Level, Sea, Tide, shallows, tide_cycle }
import ./wave { Swing, wave }

pub const yard_width = 1200

// Every piece of clutter floats with this much of itself under water.
pub const draft = 44

pub type Across = Int where 0 <= it <= yard_width

pub table Surface | height: Level | is_soft: Bool {
  bare            | 0             | false
  crates          | 44            | false
  straw           | 12            | true
  canvas          | 34            | true
}

// Nothing can drift into the side of a crate, since it's afloat above them all before it moves.
claim every surface: Surface { surface.height + draft < shallows }

pub data Patch { from: Across, to: Across, surface: Surface }

pub type Kind = bed | horse | foal | cymbals | drum | organ | lion | elephant | dumbbell | cannon

pub type Beats = Int where 1 <= it <= 4

// The current swings a thing to each side of `home`, `beats` times in each cycle of the tide.
pub data Thing { kind: Kind, home: Across, swing: Swing, beats: Beats, phase: Tide }

pub data Spot { x: Int, height: Int }

// A shadow on hard ground is red. A solid one is a clatter if she breathes out now, and an outline
// will turn solid when the sea leaves the shallows.
pub type Mark = plain | outline | solid

// Where a thing will land if she breathes out now, and what it warns of.
pub data Shadow { spot: Spot, mark: Mark }

pub fn Shadow.is_loud(self) -> Bool { @mark == :solid }

pub data Yard { patches: List<Patch>, things: List<Thing> }

pub fn Thing.x_at(self, tide: Int) -> Int {
  @home + wave(tide * @beats + @phase, tide_cycle, @swing)
}

pub fn Yard.surface_at(self, x: Int) -> Surface {
  // Where patches overlap, this may be any of them. None do in a real fairground.
  claim if any patch in @patches { patch.from <= x < patch.to } {
    any patch in @patches { patch.from <= x < patch.to and result == patch.surface }
  } else {
    result == :bare
  }

  @patches.first_where(patch => patch.from <= x < patch.to)?.surface else :bare
}

// A thing lands on whatever is under its middle.
pub fn Yard.surface_under(self, thing: Thing, tide: Tide) -> Surface {
  @surface_at(thing.x_at(tide))
}

// Whether everything is over straw or canvas at this tide, which makes it a quiet moment.
pub fn Yard.is_quiet_at(self, tide: Tide) -> Bool {
  @things.all(thing => @surface_under(thing, tide).is_soft)
}

// Whether the current has moved a thing that has yet to land. One that's only lifted in the
// shallows goes back where it was without a sound, so a slip of the finger costs nothing.
pub fn Yard.is_adrift(self, thing: Thing, sea: Sea) -> Bool {
  sea.low_water > @surface_under(thing, sea.tide).height + draft
}

pub fn Yard.shadow(self, thing: Thing, sea: Sea) -> Shadow {
  claim result.spot.x == thing.x_at(sea.tide)
  claim result.spot.height == @surface_at(result.spot.x).height
  claim (result.mark == :plain) == (@surface_at(result.spot.x) is :straw | :canvas)
  claim result.is_loud()
    == (@is_adrift(thing, sea) and @surface_at(result.spot.x) is not :straw | :canvas)

  surface = @surface_under(thing, sea.tide)
  Shadow {
    spot: Spot { x: thing.x_at(sea.tide), height: surface.height },
    mark: if surface.is_soft { :plain } else if @is_adrift(thing, sea) { :solid } else { :outline },
  }
}

// Where the underside of a thing is now.
pub fn Yard.spot(self, thing: Thing, sea: Sea) -> Spot {
  // It either rides the one water level or lies exactly on its shadow.
  spec landing = @shadow(thing, sea).spot
  claim if sea.level - draft > landing.height {
    result.height == sea.level - draft
  } else {
    result == landing
  }

  claim result.height >= @surface_at(result.x).height

  x = thing.x_at(sea.tide - sea.lag())
  Spot { x, height: sea.lift(draft, floor: @surface_at(x).height) }
}

// Whether there's water between a thing and the ground. This goes only by where the thing is, so
// that claims can hold `is_adrift` to what the player sees.
pub spec fn Yard.is_off_the_ground(self, thing: Thing, sea: Sea) -> Bool {
  spot = @spot(thing, sea)
  spot.height > @surface_at(spot.x).height
}

pub fn Yard.loud_shadows(self, sea: Sea) -> Size {
  claim if sea.is_dry() or not sea.is_stirred() { result == 0 }

  @things.count(thing => @shadow(thing, sea).is_loud())
}

// This counts the outlines as well as the solid ones.
pub fn Yard.red_shadows(self, sea: Sea) -> Size {
  claim result >= @loud_shadows(sea)

  @things.count(thing => @shadow(thing, sea).mark != :plain)
}

pub fn Yard.lands(self, thing: Thing, before: Sea, after: Sea) -> Bool {
  @is_adrift(thing, before) and not @is_adrift(thing, after)
}

pub spec fn Yard.loud_landings(self, before: Sea, after: Sea) -> Int {
  @things.count(thing => @lands(thing, before, after) and @shadow(thing, before).is_loud())
}

// Drains the sea for a tick, and returns how many things came down on something hard.
pub fn Yard.settle(self, edit sea: Sea) -> Size {
  claim result == @loud_shadows(old sea) - @loud_shadows(sea)
  claim result == @loud_landings(old sea, sea)

  before = copy sea
  sea.drain()
  @things.count(thing => {
    @lands(thing, before, sea) and not @surface_at(@spot(thing, sea).x).is_soft
  })
}
