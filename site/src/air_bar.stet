// The two numbers of the air bar, which keeps the scale of the night's full breath.
import ./rules/play { Play }

// Her air as a share of that breath. It's rounded up, so it's only 0 with no air left.
pub fn air_percent(play: Play) -> Int {
  claim 0 <= result * play.night.breath - 100 * play.air < play.night.breath

  (100 * play.air).ceil_div(play.night.breath)
}

// The share that fright took. It's rounded down, so a fresh breath fills just the rest.
pub fn fright_percent(play: Play) -> Int {
  claim 0 <= 100 * play.fright - result * play.night.breath < play.night.breath

  100 * play.fright / play.night.breath
}
