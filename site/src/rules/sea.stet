// The phantom sea. It has one level for the whole yard, and one tide that carries all that floats.
// Lengths are in the poster's units, heights go up from the ground, and time is in ticks.

pub const ticks_a_second = 60

// The sea rises no higher than this.
pub const crest = 400

// No current runs until the sea is deeper than this, by when it has lifted everything clear.
pub const shallows = 100

// The current repeats itself after running for this many ticks.
pub const tide_cycle = 720

pub const rise_speed = 2
pub const drain_speed = 3

pub type Level = Int where 0 <= it <= crest
pub type Tide = Int where 0 <= it < tide_cycle

pub type Sea {
  pub readonly level: Level = 0,
  // How long the current has run. This alone decides where things will land.
  pub readonly tide: Tide = 0,
  // The lowest level since the current last ran. What grounds above it has already landed.
  pub readonly low_water: Level = 0,
}
  claim @low_water <= @level
  claim if @level > shallows { @low_water == @level }

pub fn Sea.new() -> Sea { Sea {} }

pub fn Sea.is_dry(self) -> Bool { @level == 0 }

// Whether the current has run since the yard was last dry.
pub fn Sea.is_stirred(self) -> Bool { @low_water > 0 }

pub fn Sea.rise(edit self) {
  claim @level > old @level or @level == crest
  claim (@tide != old @tide) == (@level > shallows)
  claim if @level > shallows { @tide == (old @tide + 1) % tide_cycle }

  @level = min(@level + rise_speed, crest)
  if @level > shallows {
    @tide = (@tide + 1) % tide_cycle
    @low_water = @level
  }
}

// Where the current will have got to once the sea has risen for this many more ticks.
pub fn Sea.tide_after(self, ticks: Size) -> Tide {
  in_the_shallows = max(shallows - @level, 0) / rise_speed
  (@tide + max(ticks - in_the_shallows, 0)) % tide_cycle
}

pub fn Sea.drain(edit self) {
  claim @level < old @level or @level == 0
  claim @tide == old @tide

  @level = max(@level - drain_speed, 0)
  @low_water = min(@low_water, @level)
}

// How many ticks the floating things trail behind the tide. The lag shrinks to nothing as the sea
// drains, so they glide on toward shadows that have stopped.
pub fn Sea.lag(self) -> Int {
  depth = max(@level - shallows, 0)
  depth * depth / 1800
}

// The height of anything that floats with `draft` of itself under water, over ground at `floor`.
pub fn Sea.lift(self, draft: Level, floor: Level = 0) -> Level { max(@level - draft, floor) }
