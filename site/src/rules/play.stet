// One try at one night, a tick at a time. This is all of the rules for the six nights and the
// understudy. On a tour, fright.stet also decides how short each breath is drawn.
import ./night { Heading, Night, Peg, Step, lap, pacing }
import ./sea { Sea, ticks_a_second }
import ./yard { Spot, yard_width }

pub const clatters_to_wake = 3
pub const breaths_a_night = 3

// She floats with the water up to her chest, and her raised hand is `reach` above her feet.
pub const selkie_draft = 76
pub const reach = 146

// How near her hand has to come to a peg, across and up.
pub const brush_radius = 28

// A night goes on with this many clatters, and this many breaths spent.
pub type SleptThrough = Int where 0 <= it < clatters_to_wake
pub type SpentBreaths = Int where 0 <= it < breaths_a_night

pub type Grip = tight | loosened(Heading) | free
pub type Outcome = won | woken | dawn

pub type Play {
  pub readonly night: Night,
  pub readonly sea: Sea = Sea(),
  pub readonly step: Step = 0,
  // How many more ticks she can hold this breath for.
  pub readonly air: Size,
  // How many ticks fright took from this breath as she drew it, and the most that it may tonight.
  pub readonly fright: Size,
  pub readonly most_fright: Size,
  // A breath is spent once the sea that it stirred has drained away.
  pub readonly breaths_spent: Int = 0,
  // She has spent a breath, and has yet to draw the next.
  pub readonly is_winded: Bool = false,
  pub readonly clatters: Int = 0,
  pub readonly grips: List<Grip>,
  pub readonly has_pearl: Bool = false,
}
  claim if @has_pearl { @night.pearl is not none }
  claim @air + @fright <= @night.breath
  claim @fright <= @most_fright <= @night.breath
  claim @fright <= 2 * 60 * @clatters
  claim @grips.size == @night.pegs.size
  claim @clatters >= 0
  claim 0 <= @breaths_spent <= breaths_a_night
  claim if @breaths_spent == breaths_a_night { @sea.is_dry() }

// On a tour, a night can begin with clatters made and breaths spent. She has a full breath until
// `start_with_fright` shortens it.
pub fn Play.new(
  night: Night,
  clatters: SleptThrough = 0,
  breaths_spent: SpentBreaths = 0,
  most_fright: Size = 0,
) -> Play {
  proved require most_fright <= night.breath

  claim result.sea.level == 0 and result.most_fright == most_fright
  claim result.air == night.breath and result.fright == 0 and not result.is_winded
  claim result.clatters == clatters
    and result.breaths_spent == breaths_spent
    and not result.has_pearl
  claim every grip in result.grips { grip == :tight }

  grips = List.filled(night.pegs.size, Grip.tight)
  Play { night, air: night.breath, fright: 0, most_fright, breaths_spent, clatters, grips }
}

pub fn Play.pegs_freed(self) -> Size { @grips.count(grip => grip == :free) }
pub fn Play.is_skin_free(self) -> Bool { @grips.all(grip => grip == :free) }
pub fn Play.loud_shadows(self) -> Size { @night.yard.loud_shadows(@sea) }
pub fn Play.red_shadows(self) -> Size { @night.yard.red_shadows(@sea) }
pub fn Play.heading(self) -> Heading { pacing(@step).1 }

// After a win she turns to the seal, which lies between her and the middle of the yard.
pub fn Play.facing(self) -> Heading {
  if @outcome() != :won { return @heading() }
  if @hand().x < yard_width / 2 { :right } else { :left }
}

pub fn Play.hand(self) -> Spot {
  claim if @sea.level >= selkie_draft { result.height - @sea.level == reach - selkie_draft }

  Spot { x: pacing(@step).0, height: @sea.lift(selkie_draft) + reach }
}

// This is none while the night goes on.
pub fn Play.outcome(self) -> Outcome? {
  claim (result == :woken) == (@clatters >= 3)
  claim (result == :won)
    == (@clatters < 3 and @sea.level == 0 and every grip in @grips { grip == :free })
  claim (result == :dawn)
    == (@clatters < 3 and @breaths_spent == 3 and any grip in @grips { grip != :free })

  if @clatters >= clatters_to_wake { return :woken }
  if not @sea.is_dry() { return none }
  if @is_skin_free() { return :won }
  if @breaths_spent == breaths_a_night { return :dawn }
  none
}

// Winning with the pearl makes him forget one.
pub fn Play.clatters_remembered(self) -> Int {
  if @outcome() == :won and @has_pearl and @clatters > 0 { @clatters - 1 } else { @clatters }
}

// How many breaths will have been spent once the yard is dry.
pub fn Play.breaths_begun(self) -> Int {
  @breaths_spent + if @sea.is_stirred() { 1 } else { 0 }
}

// The breath that she's on, or the one that the night ended on.
pub fn Play.breath_number(self) -> Int {
  if @outcome() is none or @sea.is_stirred() { @breaths_spent + 1 } else { @breaths_spent }
}

pub fn Play.is_on_last_breath(self) -> Bool {
  claim result == (@breaths_spent == 2 and @outcome() is none)

  @breaths_spent == breaths_a_night - 1 and @outcome() is none
}

// The warning comes early enough for a quiet moment to come round in every fairground.
pub fn Play.is_short_of_air(self) -> Bool { @air < 4 * ticks_a_second }

pub fn Play.can_hold(self) -> Bool { @air > 0 and @outcome() is none }

pub fn Play.tick(edit self, is_pressed: Bool) {
  spec is_holding = is_pressed and old @air > 0 and old @outcome() is none
  spec yard = old @night.yard
  claim identical(@night, old @night) and @most_fright == old @most_fright
  claim @fright == old @fright

  // A held breath raises the sea, uses air and makes no noise. Otherwise the sea drains.
  claim if is_holding {
    @sea.level == min(old @sea.level + 2, 400)
      and @air == old @air - 1
      and @clatters == old @clatters
  } else {
    @sea.level == max(old @sea.level - 3, 0)
  }

  // Once she lets go, no shadow moves, and each clatter takes the place of a shadow that warned of
  // it.
  claim if not is_holding {
    every thing in yard.things {
      yard.shadow(thing, @sea).spot == yard.shadow(thing, old @sea).spot
    }
  }

  claim if not is_holding {
    @clatters + @loud_shadows() == old (@clatters + @loud_shadows())
  }

  // A thing is adrift from when the sea leaves the shallows until it touches the ground.
  claim every thing in yard.things {
    yard.is_adrift(thing, @sea)
      == (yard.is_off_the_ground(thing, @sea)
        and (@sea.level > 100 or yard.is_adrift(thing, old @sea)))
  }

  // A clatter comes on the very tick that a thing touches down on a solid red shadow.
  claim @clatters - old @clatters == yard.things.count(thing => {
    yard.shadow(thing, old @sea).is_loud()
      and yard.is_off_the_ground(thing, old @sea)
      and not yard.is_off_the_ground(thing, @sea)
  })

  // Those are the landings that cue.stet reports as loud.
  claim @clatters - old @clatters == yard.loud_landings(old @sea, @sea)

  // Only what's adrift moves sideways, so nothing can get to hard ground unheard.
  claim every thing in yard.things {
    yard.is_adrift(thing, @sea) or yard.spot(thing, @sea).x == yard.spot(thing, old @sea).x
  }

  // Whatever the player does, there's no noise without a warning, and no peg goes back on the line.
  claim if old @loud_shadows() == 0 { @clatters == old @clatters }
  claim every i in 0..@grips.size {
    if (old @grips)[i] == :free { @grips[i] == :free }
  }

  // A peg only shifts if her hand is at it, and then it's always brushed.
  claim every i, peg in @night.pegs { @grips[i] == (old @grips)[i] or @touches(peg) }
  claim if @outcome() is none {
    every i, peg in @night.pegs {
      if @touches(peg) { @grips[i] == brushed((old @grips)[i], peg, @heading()) }
    }
  }

  // This is weaker, but doesn't share `touches` or the wind's wave with the code. Whatever those
  // do, she has to rise to within the wind's reach of a peg, so waiting on foot can't free one.
  claim every i, peg in @night.pegs {
    @grips[i] == (old @grips)[i] or peg.height - @night.wind <= @hand().height + 28
  }

  // One brush takes the pearl, and she keeps it.
  claim @has_pearl == old @has_pearl or (@has_pearl and @touches_pearl())
  claim if @outcome() is none and @touches_pearl() { @has_pearl }

  // She only gets air back with the yard dry, and then she draws a breath once the button is up.
  claim @air <= old @air or @sea.is_dry()
  claim if @sea.level == 0 and not is_pressed { @air == @night.breath - @fright }

  // She's winded from when a breath is spent until she draws the next.
  claim @is_winded
    == ((old @is_winded or @breaths_spent > old @breaths_spent) and (@sea.level > 0 or is_pressed))

  // Until she draws one, whatever clatters, nothing but holding takes air from the breath she has.
  claim if @sea.level > 0 or is_pressed {
    @air == old @air - (if is_holding { 1 } else { 0 })
  }

  // A breath counts from when the sea leaves the shallows, and is spent when the yard is dry again.
  claim @sea.is_stirred() == (@sea.level > 100 or (old @sea.is_stirred() and @sea.level > 0))
  claim @breaths_spent - old @breaths_spent
    == if old @sea.is_stirred() and @sea.level == 0 { 1 } else { 0 }

  // She paces on whatever the button does, until the night ends. Nothing then changes how it ended.
  claim if @outcome() is none { @step == (old @step + 1) % lap }
  claim if old @outcome() is not none { @outcome() == old @outcome() and @step == old @step }

  @advance(is_pressed)
  if @can_draw_breath(is_pressed) { @draw_breath(@fright) }
}

// All of a tick but drawing breath, which is what the understudy needs to try out a single one.
pub fn Play.advance(edit self, is_pressed: Bool) {
  if is_pressed and @can_hold() { @hold() } else { @breathe_out() }

  if @outcome() is none {
    @step = (@step + 1) % lap
    @brush_pegs()
    if @touches_pearl() { @has_pearl = true }
  }
}

// The button has to come up first, or leaning on it would spend one breath after another.
pub fn Play.can_draw_breath(self, is_pressed: Bool) -> Bool { @sea.is_dry() and not is_pressed }

// Gives her all of a breath that's `fright` short.
pub fn Play.draw_breath(edit self, fright: Size) {
  proved require @sea.is_dry() and fright <= min(2 * 60 * @clatters, @most_fright)

  claim identical(self, Play { ..old self, air: @night.breath - fright, fright, is_winded: false })

  @air = @night.breath - fright
  @fright = fright
  @is_winded = false
}

fn Play.hold(edit self) {
  proved require @can_hold()

  @air -= 1
  @sea.rise()
}

fn Play.breathe_out(edit self) {
  was_stirred = @sea.is_stirred()
  @clatters += @night.yard.settle(edit @sea)
  if was_stirred and @sea.is_dry() {
    @breaths_spent += 1
    @is_winded = true
  }
}

fn Play.touches(self, peg: Peg) -> Bool {
  claim never panics
  claim result
    == (-28 <= pacing(@step).0 - peg.x <= 28
      and -28 <= @hand().height - @night.peg_height(peg, @step) <= 28)

  @touches_spot(Spot { x: peg.x, height: @night.peg_height(peg, @step) })
}

fn Play.touches_pearl(self) -> Bool {
  claim result
    == (@night.pearl is some(spot)
      and -28 <= pacing(@step).0 - spot.x <= 28
      and -28 <= @hand().height - spot.height <= 28)

  pearl = @night.pearl else return false
  @touches_spot(pearl)
}

fn Play.touches_spot(self, spot: Spot) -> Bool {
  hand = @hand()
  (hand.x - spot.x).abs() <= brush_radius and (hand.height - spot.height).abs() <= brush_radius
}

fn Play.brush_pegs(edit self) {
  @grips = List.filled_by(@grips.size, i => {
    peg = @night.pegs[i]
    if @touches(peg) { brushed(@grips[i], peg, @heading()) } else { @grips[i] }
  })
}

fn brushed(grip: Grip, peg: Peg, heading: Heading) -> Grip {
  claim if not peg.is_stubborn and grip == :tight { result == :free }
  claim if peg.is_stubborn and grip == :tight { result == :loosened(heading) }
  claim if grip is :loosened(first) {
    result == if heading == first { grip } else { Grip.free }
  }

  match grip {
    :tight if peg.is_stubborn => :loosened(heading)
    :loosened(way) if way == heading => grip
    else => :free
  }
}
