import ./rules/fright { start_with_fright }
import ./rules/night { Night, Peg, lap }
import ./rules/progress { stars_for }
import ./rules/understudy { Understudy }
import ./rules/what_if { drained, held_for }
import ./rules/yard { Spot }

fn is_told_to_let_go(play: Play) -> Bool {
  advice(play) is "Now. Breathe out." | "Her breath is going. Let go now."
}

fn after_a_wasted_breath(before: Play) -> Play {
  var play = copy before
  while not play.sea.is_stirred() { play.tick(true) }
  drained(play)
}

test "the advice warns her before her air runs out, and then asks for the button to come up" {
  // Holding all the way floats her over the market's low pegs, so the skin stays on the line.
  var play = Play(Fairground.market.night()), heard = List<Text>()
  for _ in 0..1000 {
    if not heard.has(advice(play)) { heard.push(advice(play)) }
    play.tick(true)
  }

  expect heard == [
    "Hold to raise the sea.", "Brush the pegs loose.", "Her breath is going…",
    "Her breath is going. Let go now.", "She’s out of breath!", "Let go, so she can breathe in.",
  ]
}

test "the forecast is what letting go would cost, and she's only told to when that's nothing" {
  var play = Play(each(Fairground.all).night())
  while play.air > 20 {
    for _ in 0..20 { play.tick(true) }
    cost = drained(play).clatters
    expect forecast(play) == if cost == 0 { "All will land softly" } else { "{cost} will clatter" }
    expect cost == 0 or not is_told_to_let_go(play)
  }
}

test "on her last breath, she isn't told to let go just short of the last peg" {
  var play = Play(Fairground.horse_fair.night())
  for _ in 0..2 { play = after_a_wasted_breath(play) }

  // She sets off late, and dawdles below the pegs.
  for _ in 0..600 { play.tick(false) }
  while play.air > 700 { play.tick(play.sea.level < 300) }
  while play.air > 0 and not is_told_to_let_go(play) { play.tick(true) }

  expect drained(play).outcome() == :won
}

test "she isn't told to hold on for a quiet moment that she hasn't the air to reach" {
  var play = Play(Fairground.market.night()), player = Understudy()
  while not play.is_skin_free() { play.tick(player.presses(play)) }

  // She loiters until one thing would clatter, and her air will run out where three would.
  while play.sea.tide < 470 or play.air > 70 {
    play.tick(play.sea.level < 90 or play.sea.tide < 470)
  }

  while play.loud_shadows() == 0 { play.tick(true) }
  expect drained(play).outcome() == :won
  while advice(play) == "Hold on…" { play.tick(true) }
  expect drained(play).outcome() == :won
}

type Air = Int where 60 <= it <= 1080
type Spent = Int where 0 <= it <= 2

test "however little air is left, letting go when told never loses, and holding on is rewarded" (
  fairground: Fairground,
  breath: Air,
  breaths_spent: Spent,
  is_in_reach: Bool,
) {
  // Her hand comes by the lower of these a second into a breath that begins with her lap.
  peg = Peg { x: 480, height: if is_in_reach { 210 } else { 600 } }
  var play = Play(Night { ..fairground.night(), pegs: [peg], breath, wind: 0 })
  for _ in 0..breaths_spent { play = after_a_wasted_breath(play) }
  while play.step != 0 { play.tick(false) }

  var is_owed_a_quiet_moment = false
  while play.can_hold() {
    heard = Text(advice(play))
    play.tick(true)
    if advice(play) == "Hold on…" { is_owed_a_quiet_moment = true }
    if play.red_shadows() == 0 { is_owed_a_quiet_moment = false }
    if is_told_to_let_go(play) and advice(play) != heard {
      expect drained(play).outcome() is none | some(:won)
    }
  }

  expect play.is_skin_free() == is_in_reach
  expect not is_owed_a_quiet_moment
}

test "she isn't told to breathe out in the shallows, just before two things would clatter again" {
  var play = Play(Fairground.horse_fair.night())
  while not play.is_skin_free() or play.loud_shadows() < 2 { play.tick(true) }
  expect play.air >= 120
  while play.clatters < 2 { play.tick(false) }

  // She presses again before the yard is dry.
  while play.sea.level <= 100 {
    expect play.outcome() is none
    expect not is_told_to_let_go(play) and forecast(play) != "All will land softly"
    play.tick(true)
  }

  expect drained(play).outcome() == :woken
}

test "the lull after a clatter isn't a quiet moment, to let go in or to hold on for" {
  // Two seconds drop the market's bed on bare ground, and it would take another to drift off it.
  peg = Peg { x: 480, height: each(210, 600) }
  var play = Play(Night { ..Fairground.market.night(), pegs: [peg], breath: 160 })
  for _ in 0..120 { play.tick(true) }
  while play.clatters == 0 { play.tick(false) }
  expect play.is_skin_free() == (peg.height == 210)
  expect (forecast(play), advice(play)) == ("1 over hard ground", "Her breath is going…")
}

test "the forecast counts only the solid shadows while there are any, and then the outlines" {
  // The lion comes down on the crates, and the cymbals go on down to bare ground.
  var play = Play(Fairground.menagerie.night()), heard = List<Text>()
  for tick in 0..300 {
    play.tick(tick < 130)
    if tick >= 130 and heard.last() != forecast(play) { heard.push(forecast(play)) }
  }

  expect heard == ["2 will clatter", "1 will clatter", "2 over hard ground", "The circus sleeps"]
}

test "a bill only says that he forgets a clatter when the pearl has made him" {
  (clatters, height, words) = each(
    (2, 470, "The pearl makes him forget one clatter. He remembers 1 clatter."),
    (1, 470, "The pearl makes him forget one clatter. He remembers nothing."),
    (0, 470, "The pearl won’t keep, and wasn’t needed. He remembers nothing."),
    (2, 600, "He remembers 2 clatters."),
  )

  night = Night { ..Fairground.horse_fair.night(), pearl: Spot { x: 300, height } }
  var play = Play(night, clatters: clatters)
  for _ in 0..780 { play.tick(true) }
  expect memory(drained(play)) == words
}

test "a screen reader is told of a single second, if that's all that fright has taken" {
  play = start_with_fright(Fairground.steam_fair.night(), clatters: 1, most_fright: 60)
  expect frightened_air(play) == "92%, with 1 second lost to fright"
}

fn first_night_from(step: Int) -> Play {
  var play = Play(Fairground.horse_fair.night())
  for _ in 0..step { play.tick(false) }
  play
}

test "wherever she sets off, leaning on the button wins the first night, but not in silence" {
  var play = first_night_from(each(0..lap))
  while play.air > 0 or not play.sea.is_dry() { play.tick(true) }
  expect (play.outcome(), play.breaths_spent, play.clatters, stars_for(play)) == (:won, 1, 2, 2)
}

test "wherever she sets off, letting go up to 0.3 seconds after she's told earns three stars" {
  var play = first_night_from(each(0..lap))
  while play.air > 0 and advice(play) != "Now. Breathe out." {
    expect not is_told_to_let_go(play) or stars_for(drained(play)) == 3
    play.tick(true)
  }

  for late in [0, 12, 18] { expect stars_for(drained(held_for(play, late))) == 3 }
}

test "setting off at once, or after 3 or 7 seconds, leaves a whole second to do as she's told" {
  var play = first_night_from(each(0, 180, 420))
  while play.air > 0 and advice(play) != "Now. Breathe out." { play.tick(true) }
  for _ in 0..=60 {
    expect stars_for(drained(play)) == 3
    play.tick(true)
  }
}

// How the first night stands this many ticks into a breath that begins 0.55 seconds after it opens.
fn late_last_peg(ticks: Size) -> Play { held_for(first_night_from(33), ticks) }

test "she's told to hold on when the last peg comes out a tenth of a second before a clatter" {
  expect not late_last_peg(512).is_skin_free() and late_last_peg(513).is_skin_free()
  expect late_last_peg(513).red_shadows() == 0 and late_last_peg(520).red_shadows() > 0
  expect (forecast(late_last_peg(513)), advice(late_last_peg(513)))
    == ("All will land softly", "Hold on…")
}

test "she's then told 12 seconds in, and until a shadow turns red, since no later moment will come" {
  var play = late_last_peg(513), heard = List<(Text, Int)>()
  for tick in 513..1000 {
    if heard.last()?.0 != advice(play) { heard.push((advice(play), tick)) }
    play.tick(true)
  }

  expect heard == [("Hold on…", 513), ("Now. Breathe out.", 722), ("Her breath is going…", 957)]
  expect [721, 722, 956, 957].map(ticks => late_last_peg(ticks).red_shadows() == 0)
    == [false, true, true, false]
}

test "if she lets go in that tenth of a second, nothing tells her to hold on" {
  var play = late_last_peg(516)
  while not play.sea.is_dry() {
    expect advice(play, has_let_go: true) is "Let the sea drain." | "Now. Breathe out."
    play.tick(false)
  }

  expect stars_for(play) == 3
}

test "she's told to let go until 0.3 seconds are left, or to the end if it's her last chance" {
  (height, told, untold) = each(
    (210, "Now. Breathe out.", "Hold on…"),
    (600, "Her breath is going. Let go now.", "Her breath is going…"),
  )

  // The night is played through once, to see which ticks of her breath are quiet.
  breath = 240 + 7 * each(0..100)
  pegs: List<Peg> = [Peg { x: 480, height }]
  var play = Play(Night { ..each(Fairground.all).night(), pegs, breath, wind: 0 })
  var moments = List<Play>()
  for _ in 0..breath + 19 {
    moments.push(play)
    play.tick(true)
  }

  quiet = moments.map(now => now.red_shadows() == 0)
  lasts = List.filled_by(breath + 1, tick => not quiet[tick..tick + 19].has(false))
  for tick, now in moments[..breath] {
    if not quiet[tick] or not (now.is_skin_free() or (height == 600 and now.air < 240)) { continue }
    expect advice(now) == if lasts[tick] or not lasts[tick..].has(true) { told } else { untold }
  }
}
