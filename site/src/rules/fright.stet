// Fright, which shortens the player's breaths on a tour. Each clatter takes two seconds from a
// breath as she draws it, with two exceptions that leave her a way to win: each night has a limit,
// and her last breath only loses what it can spare.
import ./night { Night }
import ./play { Play, SleptThrough, SpentBreaths, clatters_to_wake }
import ./replay { air_used }
import ./sea { ticks_a_second }
import ./search { finds_win_from_here, finds_win_with_air_to_spare, thrifty_part }

const fright_a_clatter = 2 * ticks_a_second

// The night's limit is the whole seconds that the understudy can do without, from its start.
pub fn most_fright(night: Night) -> Size {
  proved require finds_win_with_air_to_spare(night)

  spec needed = air_used(thrifty_part(night, 4 * 60))
  claim result is 120 | 180 | 240
  claim result == 240 or needed + result + 60 > night.breath

  wanted = (clatters_to_wake - 1) * fright_a_clatter
  spare = night.breath - air_used(thrifty_part(night, wanted))
  min(wanted, spare - spare % ticks_a_second)
}

// A pearl's two seconds only come back on the next night, so this counts every clatter.
fn usual_fright(play: Play) -> Size {
  most = play.most_fright
  if play.clatters > most / fright_a_clatter { most } else { play.clatters * fright_a_clatter }
}

// She has all of a breath that's two seconds short for each clatter, within the night's limit. Her
// last breath can be longer than that.
pub spec fn has_usual_breath(play: Play) -> Bool {
  play.fright == min(2 * 60 * play.clatters, play.most_fright)
    and play.air == play.night.breath - play.fright
    and not play.is_winded
}

// A night opens with the usual fright even on her last breath, since the yard is then as it began.
pub fn start_with_fright(
  night: Night,
  clatters: SleptThrough = 0,
  breaths_spent: SpentBreaths = 0,
  most_fright: Size = 0,
) -> Play {
  proved require most_fright <= night.breath

  claim result.sea.level == 0 and result.most_fright == most_fright and has_usual_breath(result)
  claim result.clatters == clatters
    and result.breaths_spent == breaths_spent
    and not result.has_pearl
  claim every grip in result.grips { grip == :tight }

  play = Play(night, clatters: clatters, breaths_spent: breaths_spent, most_fright: most_fright)
  with_breath(play, usual_fright(play))
}

// This is the tick that the game runs, on any night.
pub fn tick_with_fright(edit play: Play, is_pressed: Bool) {
  spec was = old play

  // It's `Play.tick`, but for the length of a breath that she draws, so the claims there hold of
  // it.
  spec plain = ticked_without_fright(was, is_pressed)
  claim if play.sea.level == 0 and not is_pressed {
    identical(play, with_breath(plain, play.fright))
  } else {
    identical(play, plain)
  }

  // So where there's no fright, `Play.tick` and the replays that use it are the game itself.
  claim if was.most_fright == 0 { identical(play, plain) }

  // Every breath but her last is the usual one.
  claim if play.sea.level == 0 and not is_pressed {
    play.air == play.night.breath - play.fright
      and (has_usual_breath(play) or play.is_on_last_breath())
  }

  // Fright takes from her last breath just the whole seconds that she finds a way to win without.
  // She keeps that breath, or the one that the night opened with, however long she waits to use it.
  claim if play.sea.level == 0 and not is_pressed and play.is_on_last_breath() {
    if was.is_winded or play.breaths_spent > was.breaths_spent {
      play.fright % 60 == 0
        and (play.fright == 0 or finds_win_from_here(play))
        and every seconds in 1..=min(2 * play.clatters, play.most_fright / 60) {
          if finds_win_from_here(with_breath(play, 60 * seconds)) { play.fright >= 60 * seconds }
        }
    } else {
      play.fright == was.fright
    }
  }

  play.advance(is_pressed)
  if play.can_draw_breath(is_pressed) { play.draw_breath(next_fright(play)) }
}

// How short she draws her breath. She does so on every tick that she waits in a dry yard.
fn next_fright(play: Play) -> Size {
  proved require play.sea.is_dry()

  if not play.is_on_last_breath() {
    usual_fright(play)
  } else if play.is_winded {
    fright_she_can_spare(play)
  } else {
    // Her last breath was settled when she first drew it, or when the night opened.
    play.fright
  }
}

// The night's limit only leaves enough to win from the start, and her breaths have moved the
// clutter since. With no breath after this one, the understudy tries the yard as it lies.
fn fright_she_can_spare(play: Play) -> Size {
  proved require play.sea.is_dry()

  spec usual = min(2 * 60 * play.clatters, play.most_fright)
  claim result <= usual and result % 60 == 0
  claim result == 0 or finds_win_from_here(with_breath(play, result))
  claim every seconds in 1..=usual / 60 {
    if finds_win_from_here(with_breath(play, 60 * seconds)) { result >= 60 * seconds }
  }

  for seconds in reverse 1..=usual_fright(play) / ticks_a_second {
    fright = seconds * ticks_a_second
    if finds_win_from_here(with_breath(play, fright)) { return fright }
  }

  0
}

// How things would stand if she drew a breath that's `fright` short.
fn with_breath(play: Play, fright: Size) -> Play {
  proved require play.sea.is_dry() and fright <= min(2 * 60 * play.clatters, play.most_fright)

  var drawn = play
  drawn.draw_breath(fright)
  drawn
}

// Claims can't call `Play.tick`, since it edits.
spec fn ticked_without_fright(play: Play, is_pressed: Bool) -> Play {
  var later = play
  later.tick(is_pressed)
  later
}
