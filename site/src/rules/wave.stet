// A wave in whole numbers, so that a night plays out the same in every browser and in a proof.

pub type Swing = Int where 0 <= it <= 600
pub type Period = Int where 1 <= it <= 3600

// Much like `swing * sin(tau * time / period)`, but made of two parabolas.
pub fn wave(time: Int, period: Period, swing: Swing) -> Int {
  claim -swing <= result <= swing

  turn = time.floor_mod(period) * 2000 / period
  part = turn % 1000
  height = swing * (part * (1000 - part)) / 250_000
  if turn < 1000 { height } else { -height }
}

expect [0, 25, 50, 100, 150, 200, -50].map(time => wave(time, 200, 80))
  == [0, 60, 80, 0, -80, 0, -80]
