// The ways of playing that the tests share, with or without a page.
import ./fright { tick_with_fright }
import ./play { Play }
import ./understudy { wants_to_rise }

// A night that a test can play, a move at a time. A Play's move is one tick of the rules, and the
// page's Player makes the same moves on the space bar.
pub trait Playable {
  now(self) -> read Play
  move(edit self, is_down: Bool)
  expect_forecast(self, loud: Int)
}

pub Play is Playable {
  fn now(self) -> read Play { self }
  fn move(edit self, is_down: Bool) { tick_with_fright(edit self, is_down) }
  fn expect_forecast(self, loud: Int) { expect @loud_shadows() == loud }
}

pub fn Playable.press_for(edit self, moves: Int) {
  for _ in 0..moves { @move(true) }
}

pub fn Playable.drain(edit self) {
  while not @now().sea.is_dry() { @move(false) }
}

pub fn Playable.breathe(edit self, moves: Int) {
  @press_for(moves)
  @drain()
}

pub fn Playable.brush_until(edit self, is_done: fn(Play) -> Bool) {
  while not is_done(@now()) {
    expect @now().can_hold()
    @move(wants_to_rise(@now()))
  }
}

// Floats below the pegs until letting go will make just this many clatters.
pub fn Playable.float_until(edit self, loud: Int) {
  while @now().sea.level <= 100 or @now().loud_shadows() != loud {
    expect @now().can_hold()
    @move(@now().sea.level < 240)
  }

  @expect_forecast(loud)
}

pub fn Playable.land(edit self, loud: Int) {
  @float_until(loud)
  @drain()
}
