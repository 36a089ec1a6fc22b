// How a night would stand later on, found by playing it a tick at a time. These are only for
// claims, which can't call a function that edits, and for tests. The game mustn't use them, since
// they're what its own looking ahead is checked against.
import ./fright { tick_with_fright }
import ./play { Play }

pub type TickCount = Int where it >= 0

// How things stand a tick later.
pub fn ticked(play: Play, is_pressed: Bool) -> Play {
  var later = play
  tick_with_fright(edit later, is_pressed)
  later
}

// How things stand once the button has been down for this many more ticks.
pub fn held_for(play: Play, ticks: TickCount) -> Play {
  claim identical(result.night, play.night)
  claim if play.outcome() is none and play.sea.level > 0 {
    result.sea.tide == play.sea.tide_after(min(ticks, play.air))
      and result.air == max(play.air - ticks, 0)
      and (ticks > play.air
        or (result.sea.level == min(play.sea.level + 2 * ticks, 400)
          and result.clatters == play.clatters))
  }

  var later = play
  for tick in 0..ticks {
    invariant if play.outcome() is none and play.sea.level > 0 {
      later.sea.tide == play.sea.tide_after(min(tick, play.air))
        and later.air == max(play.air - tick, 0)
        and (tick > play.air
          or (later.sea.level == min(play.sea.level + 2 * tick, 400)
            and later.clatters == play.clatters))
    }

    tick_with_fright(edit later, true)
  }

  later
}

// How things stand once she has let go and the whole sea has drained.
pub fn drained(play: Play) -> Play {
  claim terminates
  claim result.sea.is_dry()
  claim result.clatters == play.clatters + play.loud_shadows()
  claim result.breaths_spent == play.breaths_begun()
  claim if play.is_skin_free() { result.is_skin_free() }
  claim every thing in play.night.yard.things {
    play.night.yard.spot(thing, result.sea) == play.night.yard.shadow(thing, play.sea).spot
  }

  var later = play
  while not later.sea.is_dry() {
    invariant later.clatters + later.loud_shadows() == play.clatters + play.loud_shadows()
    invariant later.sea.tide == play.sea.tide
    invariant later.breaths_begun() == play.breaths_begun()

    tick_with_fright(edit later, false)
  }

  later
}
