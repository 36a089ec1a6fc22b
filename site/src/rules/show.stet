// The whole game, as a value: which night is on, and what the one button does just now.
import ./cue { Cue, cues_between }
import ./play { Play }
import ./sea { ticks_a_second }
import ./tour { Fairground }

pub type Show {
  pub readonly fairground: Fairground,
  pub readonly play: Play,
  pub readonly is_pressed: Bool = false,
  age: Int = 0,
  // Each cue of the night so far, with the age at which it came.
  history: List<(Cue, Int)> = [],
}

pub fn Show.night(fairground: Fairground) -> Show {
  Show { fairground, play: Play(fairground.night()) }
}

fn seconds(ticks: Int) -> F64 { F64(ticks) / F64(ticks_a_second) }

pub fn Show.time(self) -> F64 { seconds(@age) }

// Each cue of the night so far, with how many seconds ago it came.
pub fn Show.past(self) -> List<(Cue, F64)> {
  @history.map(((cue, at)) => (cue, seconds(@age - at)))
}

pub fn Show.since(self, cue: Cue) -> F64? {
  @past().last_where(past => past.0 == cue).map(past => past.1)
}

pub fn Show.is_holding(self) -> Bool { @is_pressed and @play.can_hold() }

pub fn Show.press(edit self) { @is_pressed = true }

pub fn Show.release(edit self) { @is_pressed = false }

pub fn Show.tick(edit self) -> List<Cue> {
  @age += 1
  before = copy @play
  @play.tick(@is_pressed)
  cues = cues_between(before, @play)
  for cue in cues { @history.push((cue, @age)) }
  cues
}
