test "the advice warns her before her air runs out, and then asks for the button to come up" {
  // Holding all the way floats her over the market's low pegs, so the skin stays on the line.
  var play = Play(Fairground.market.night()), heard = List<Text>()
  for _ in 0..1000 {
    if not heard.has(advice(play)) { heard.push(advice(play)) }
    play.tick(true)
  }

  expect heard == [
    "Hold to raise the sea.", "Brush the pegs loose.", "Her breath is going…",
    "Her breath is going. Let go now.", "She’s out of breath!", "Let go, so she can breathe in.",
  ]
}

test "the forecast is what letting go would cost, and she's only told to when that's nothing" {
  var play = Play(each(Fairground.all).night())
  while play.air > 20 {
    for _ in 0..20 { play.tick(true) }
    cost = play.drained().clatters
    expect forecast(play) == if cost == 0 { "All will land softly" } else { "{cost} will clatter" }
    expect cost == 0 or advice(play) is not "Now. Breathe out." | "Her breath is going. Let go now."
  }
}
