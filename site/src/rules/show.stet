// The whole game, as a value: which night is on, and what the one button does just now.
import ./play { Play }
import ./sea { ticks_a_second }
import ./tour { Fairground }

pub type Show {
  pub readonly fairground: Fairground,
  pub readonly play: Play,
  pub readonly is_pressed: Bool = false,
  age: Int = 0,
}

pub fn Show.night(fairground: Fairground) -> Show {
  Show { fairground, play: Play(fairground.night()) }
}

fn seconds(ticks: Int) -> F64 { F64(ticks) / F64(ticks_a_second) }

pub fn Show.time(self) -> F64 { seconds(@age) }

pub fn Show.is_holding(self) -> Bool { @is_pressed and @play.can_hold() }

pub fn Show.press(edit self) { @is_pressed = true }

pub fn Show.release(edit self) { @is_pressed = false }

pub fn Show.tick(edit self) {
  @age += 1
  @play.tick(@is_pressed)
}
