// The story, and the prompts along the foot of the poster.
import ./air_bar { air_percent }
import ./rules/fairground { Fairground }
import ./rules/lookahead { can_wait_for_quiet, is_last_chance, leaves_time }
import ./rules/made_night { NightNumber }
import ./rules/play { Play, SpentBreaths, breaths_a_night }
import ./rules/progress { Stars, most_stars }
import ./rules/sea { ticks_a_second }
import ./rules/what_if { drained, held_for }

pub data Story { name: Text, distance: Text, lesson: Text, afterward: Text }

pub fn story(fairground: Fairground) -> Story {
  match fairground {
    :horse_fair => Story {
      name: "The Horse Fair",
      distance: "Sixty miles from the sea",
      lesson: "Float up and brush every peg loose. Let go when each shadow lies on straw. Three clatters wake him, and she has three breaths before dawn.",
      afterward: "But a seal can’t walk sixty miles. It points its nose to the west. She pegs it up again, and turns the signpost round.",
    }
    :market => Story {
      name: "Market Square",
      distance: "Forty miles from the sea",
      lesson: "The line sags here. Let go for a moment to dip, and hold again to rise. Canvas is as quiet as straw.",
      afterward: "The town wakes to find limpets on the church clock. The circus is asked to move on, and she knows a road.",
    }
    :menagerie => Story {
      name: "The Menagerie",
      distance: "Twenty-five miles from the sea",
      lesson: "He has bought iron pegs. Brush each one going, and again coming back. Mind the crates.",
      afterward: "The elephant has dreamed of whales. In the morning she will pull the wagons only one way.",
    }
    :steam_fair => Story {
      name: "The Steam Fair",
      distance: "Twelve miles from the sea",
      lesson: "He has strung the line like a switchback, and the coal smoke shortens her breath. Wait for the right step to set off.",
      afterward: "The organ plays nothing but shanties now. Nobody inland will pay to hear them, so he packs for the coast.",
    }
    :moor => Story {
      name: "Gallows Moor",
      distance: "Three miles from the sea",
      lesson: "A salt wind heaves the line up and down. Make for where each peg is going to be.",
      afterward: "They can both hear it, just over the hill. One more night, she says, and the skin holds still for the pegs.",
    }
    :pier => Story {
      name: "The End of the Pier",
      distance: "Nine feet above the sea",
      lesson: "Wind, iron, bare boards and everything he owns. The quiet moments are short, but they always come round.",
      afterward: "This time she doesn’t peg it back.",
    }
  }
}

const sisters = [
  "Aud", "Brit", "Dagny", "Embla", "Frida", "Gudrun", "Hedda", "Inga", "Jorunn", "Kari", "Liv",
  "Mette",
]

pub fn sister(night: NightNumber) -> Str { sisters[night - 1] }

table breaths_left(spent: SpentBreaths) -> Str {
  0 => "three fresh breaths"
  1 => "two breaths left"
  2 => "one breath left"
}

pub fn tour_lesson(night: NightNumber, spent: SpentBreaths) -> Text {
  match night {
    1 => "He has washed up in Norway with the skins of her twelve sisters. He remembers clatters from night to night, and they shorten her breath."
    2 | 6 | 8 => "He has moved on up the coast. She has {breaths_left(spent)}, but the third clatter of the tour will wake him."
    3 | 5 | 7 | 9 | 11 => "A pearl hangs low, at the end of her walk. Brush it and win the night, and he’ll forget one clatter."
    4 => "He has found an iron peg. Brush it going, and again coming back."
    10 =>
      "He has unpacked everything he owns. The quiet moments are short, but they always come round."
    12 => "The youngest is the last on the line. Eleven are waiting in the water."
  }
}

// What a win on a tour leaves him with.
pub fn memory(play: Play) -> Text {
  left = play.clatters_remembered()
  pearl = if left < play.clatters {
    "The pearl makes him forget one clatter. "
  } else if play.has_pearl {
    "The pearl won’t keep, and wasn’t needed. "
  } else {
    ""
  }

  "{pearl}He remembers {if left == 0 { "nothing" } else { left.with_noun("clatter", "clatters") }}."
}

// What a screen reader says of the air bar while part of it is hatched.
pub fn frightened_air(play: Play) -> Text? {
  if play.fright == 0 { return none }
  lost = (play.fright / ticks_a_second).with_noun("second", "seconds")
  "{air_percent(play)}%, with {lost} lost to fright"
}

pub fn star_row(stars: Stars) -> Text { "★".repeat(stars) + "☆".repeat(most_stars - stars) }

// This goes by the ground alone. Whatever is over hard ground will clatter once the sea has left
// the shallows, however quiet it would be on this tick.
spec fn over_hard_ground(play: Play) -> Int {
  yard = play.night.yard
  yard.things.count(thing => {
    yard.surface_at(yard.shadow(thing, play.sea).spot.x) is not :straw | :canvas
  })
}

// What would happen if she let go now.
pub fn forecast(play: Play) -> Text {
  claim (result == "All will land softly")
    == (play.outcome() is none and play.sea.level > 0 and over_hard_ground(play) == 0)

  red = play.red_shadows()
  match (play.outcome(), play.loud_shadows()) {
    (some(:won), _) => "The skin is free"
    (some(:woken), _) => "He is awake"
    (some(:dawn), _) => "The night is over"
    (none, 0) if play.sea.is_dry() => "The circus sleeps"
    (none, 0) => if red == 0 { "All will land softly" } else { "{red} over hard ground" }
    (none, loud) => "{loud} will clatter"
  }
}

pub fn advice(play: Play, has_let_go: Bool = false) -> Str {
  // Letting go when she's told to never loses the night.
  claim if result is "Now. Breathe out." | "Her breath is going. Let go now." {
    drained(play).outcome() is none | some(:won)
  }

  // Nor is she told to while anything is over hard ground, where a late hand would set it adrift.
  claim if result is "Now. Breathe out." | "Her breath is going. Let go now." {
    over_hard_ground(play) == 0
  }

  // When she's told to let go she has 0.3 seconds to do it, unless it's her last chance.
  claim if result is "Now. Breathe out." | "Her breath is going. Let go now." {
    is_last_chance(play) or every late in 0..=18 { over_hard_ground(held_for(play, late)) == 0 }
  }

  // While she still has the choice, she's told of every moment at which it would win with
  // everything on soft ground, if it leaves her that time or is her last chance.
  claim if play.can_hold() and play.is_skin_free() and over_hard_ground(play) == 0 {
    (result == "Now. Breathe out.") == (leaves_time(play) or is_last_chance(play))
  }

  // Once she has let go with every shadow plain, she isn't told to think again.
  claim if has_let_go and over_hard_ground(play) == 0 { result != "Hold on…" }

  if play.outcome() is not none { return "" }
  if play.sea.is_dry() {
    return if play.air == 0 { "Let go, so she can breathe in." } else { "Hold to raise the sea." }
  }

  if play.air == 0 { return "She’s out of breath!" }
  is_quiet = play.red_shadows() == 0
  is_time = is_quiet and (leaves_time(play) or is_last_chance(play))
  if play.is_skin_free() {
    if is_time { return "Now. Breathe out." }
    if is_quiet and has_let_go { return "Let the sea drain." }
    return if can_wait_for_quiet(play) { "Hold on…" } else { "Her breath is going…" }
  }

  if play.is_short_of_air() {
    can_rest = is_time and play.breaths_begun() < breaths_a_night
    return if can_rest { "Her breath is going. Let go now." } else { "Her breath is going…" }
  }

  "Brush the pegs loose."
}
