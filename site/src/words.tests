import ./rules/understudy { Understudy }

test "the advice warns her before her air runs out, and then asks for the button to come up" {
  // Holding all the way floats her over the market's low pegs, so the skin stays on the line.
  var play = Play(Fairground.market.night()), heard = List<Text>()
  for _ in 0..1000 {
    if not heard.has(advice(play)) { heard.push(advice(play)) }
    play.tick(true)
  }

  expect heard == [
    "Hold to raise the sea.", "Brush the pegs loose.", "Her breath is going…",
    "Her breath is going. Let go now.", "She’s out of breath!", "Let go, so she can breathe in.",
  ]
}

test "the forecast is what letting go would cost, and she's only told to when that's nothing" {
  var play = Play(each(Fairground.all).night())
  while play.air > 20 {
    for _ in 0..20 { play.tick(true) }
    cost = play.drained().clatters
    expect forecast(play) == if cost == 0 { "All will land softly" } else { "{cost} will clatter" }
    expect cost == 0 or advice(play) is not "Now. Breathe out." | "Her breath is going. Let go now."
  }
}

test "on her last breath, she isn't told to let go just short of the last peg" {
  var play = Play(Fairground.horse_fair.night())
  for _ in 0..2 {
    for _ in 0..51 { play.tick(true) }
    play = play.drained()
  }

  // She sets off late, and dawdles below the pegs.
  for _ in 0..600 { play.tick(false) }
  while play.air > 700 { play.tick(play.sea.level < 300) }
  while play.air > 0
      and advice(play) is not "Now. Breathe out." | "Her breath is going. Let go now." {
    play.tick(true)
  }

  expect play.drained().outcome() == :won
}

test "she isn't told to hold on for a quiet moment that she hasn't the air to reach" {
  var play = Play(Fairground.market.night()), player = Understudy()
  while not play.is_skin_free() { play.tick(player.presses(play)) }

  // She loiters until one thing would clatter, and her air will run out where three would.
  while play.sea.tide < 470 or play.air > 70 {
    play.tick(play.sea.level < 90 or play.sea.tide < 470)
  }

  while play.loud_shadows() == 0 { play.tick(true) }
  expect play.drained().outcome() == :won
  while advice(play) == "Hold on…" { play.tick(true) }
  expect play.drained().outcome() == :won
}
