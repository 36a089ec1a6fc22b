import ./fairground { Fairground }
import ./helpers { high_peg, night_with }
import ./playable { Playable }
import ./what_if { drained }
import ./yard { Patch, Thing, Yard }

test "walking under a peg doesn't free it, and a lap later the night is as it began" {
  var play = Play(night_with(3))
  for _ in 0..lap { play.tick(false) }
  expect play == Play(night_with(3))
}

test "a peg comes free as her hand reaches it, and the night is won when the yard is dry" {
  var play = Play(night_with(3))
  play.press_for(335)
  expect play.pegs_freed() == 0
  play.press_for(1)
  expect play.pegs_freed() == 1 and play.outcome() is none
  expect drained(play).outcome() == :won
}

test "she floats clean over a peg that hangs low" {
  var play = Play(night_with(3, pegs: [Peg { x: 400, height: 441 }, Peg { x: 500, height: 442 }]))
  play.press_for(600)
  expect play.grips == [:tight, :free]
}

// She passes x = 400 from tick 336 to 364, when the wind has pulled the line down by 36 or more.
test "the wind carries one peg out of her reach, and another into it" {
  var play =
    Play(Night { ..night_with(3, pegs: [high_peg, Peg { x: 400, height: 520 }]), wind: 40 })
  play.press_for(400)
  expect play.grips == [:tight, :free]
}

test "a stubborn peg needs a brush from each side" {
  var play = Play(night_with(3, pegs: [Peg { ..high_peg, is_stubborn: true }]))
  play.press_for(900)
  expect play.grips == [:loosened(:right)]
  play.press_for(100)
  expect play.grips == [:free]
}

test "one brush takes a pearl, in any wind, and the night can be won without it" {
  (height, is_taken) = each((442, true), (441, false))
  var play = Play(Night { ..night_with(3), wind: each(0, 20), pearl: Spot { x: 300, height } })
  play.press_for(285)
  expect not play.has_pearl
  play.press_for(1)
  expect play.has_pearl == is_taken
  play.breathe(100)
  expect (play.outcome(), play.has_pearl) == (:won, is_taken)
}

test "a pearl doesn't stop three clatters from waking him" {
  var play = Play(Night { ..night_with(0), pearl: Spot { x: 300, height: 470 } })
  play.breathe(400)
  expect play.has_pearl and play.is_skin_free() and play.outcome() == :woken
}

test "he sleeps through two clatters, and three wake him even if the skin is free" {
  (padded, outcome) = each((1, Outcome.won), (0, Outcome.woken))
  var play = Play(night_with(padded))
  play.breathe(400)
  expect play.clatters == 3 - padded and play.outcome() == outcome
}

// The sea is 400 deep after 300 ticks. It takes 119 more to fall below the horse's draft of 44.
test "the clatter comes just as the horse touches the cobbles" {
  var play = Play(Fairground.horse_fair.night())
  yard = Fairground.horse_fair.night().yard
  play.press_for(300)
  for _ in 0..118 { play.tick(false) }
  expect (yard.spot(yard.things[0], play.sea), play.clatters) == (Spot { x: 446, height: 2 }, 0)
  play.tick(false)
  expect (yard.spot(yard.things[0], play.sea), play.clatters) == (Spot { x: 446, height: 0 }, 2)
}

test "clatters add up from one breath to the next" {
  var play = Play(night_with(2))
  for count in 1..=3 {
    expect play.outcome() is none
    play.breathe(60)
    expect play.clatters == count
  }

  expect play.outcome() == :woken
}

test "when her air runs out the sea drains, and she can't breathe in until the button is up" {
  var play = Play(night_with(3, pegs: [Peg { x: 400, height: 600 }]))
  play.press_for(1200)
  expect play.sea.level == 400 and play.air == 0
  play.press_for(500)
  expect play.sea.is_dry() and play.air == 0 and play.breaths_spent == 1
  play.tick(false)
  expect play.air == 1200
}

test "letting go while she's afloat saves air, but gives none back" {
  var play = Play(night_with(3))
  play.press_for(100)
  for _ in 0..20 { play.tick(false) }
  play.press_for(10)
  expect (play.air, play.sea.level, play.breaths_spent) == (1090, 160, 0)
}

test "taps spend no breath, and dawn comes after the third real one" {
  var play = Play(night_with(3))
  for _ in 0..5 { play.breathe(50) }
  expect play.breaths_spent == 0
  for _ in 0..3 { play.breathe(51) }
  expect play.outcome() == :dawn
}

test "letting go too soon can be put right by holding again before anything lands" {
  drum = Thing { kind: :drum, home: 200, swing: 90, beats: 1, phase: 0 }
  yard = Yard { patches: [Patch { from: 0, to: 210, surface: :straw }], things: [drum] }
  var play = Play(Night { ..night_with(3), yard })
  play.press_for(230)
  for _ in 0..100 { play.tick(false) }
  expect play.loud_shadows() == 1
  play.press_for(200)
  expect drained(play).clatters == 0
}

type Ticks = Int where 0 <= it <= 400

test "once a night is over, nothing changes how it ended" (presses: List<(Ticks, Ticks)>) {
  var play = Play(night_with(each(0, 2, 3)))
  for (down, up) in presses[..min(presses.size, 6)] {
    for tick in 0..down + up {
      outcome = play.outcome()
      play.tick(tick < down)
      expect outcome is none or play.outcome() == outcome
    }
  }
}
