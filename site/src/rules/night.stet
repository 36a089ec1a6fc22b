// What a night is made of, and the two things in it that the button can't change: her pacing and
// the wind.
import ./wave { Swing, wave }
import ./yard { Across, Spot, Yard }

const left_turn = 150
const right_turn = 1050
const pace = 2

// She walks there and back in this many ticks.
pub const lap = 2 * (right_turn - left_turn) / pace

// The wind blows three times in a lap, so a night that's left alone comes round to where it began.
const gust = lap / 3

pub type Step = Int where 0 <= it < lap
pub type Height = Int where 0 <= it <= 600
pub type Heading = left | right

// A stubborn peg has to be brushed from both sides.
pub data Peg { x: Across, height: Height, is_stubborn: Bool = false }

// `breath` is how many ticks she can hold each breath for, and `wind` is how far the line heaves.
// A pearl hangs still in any wind.
pub data Night { yard: Yard, pegs: List<Peg>, breath: Size, wind: Swing = 0, pearl: Spot? = none }

// She sets off from the middle of the yard, to the left.
pub fn pacing(step: Step) -> (Int, Heading) {
  claim left_turn <= result.0 <= right_turn

  since_right_turn = (step + lap / 4) % lap
  if since_right_turn < lap / 2 {
    (right_turn - since_right_turn * pace, :left)
  } else {
    (left_turn + (since_right_turn - lap / 2) * pace, :right)
  }
}

// She never jumps past a peg, and she goes the way that she faces.
pub proof fn paces_evenly(step: Step, next: Step) {
  require next == (step + 1) % lap

  claim pacing(next).0 - pacing(step).0 == if pacing(step).1 == :right { 2 } else { -2 }
}

pub fn Night.peg_height(self, peg: Peg, step: Step) -> Int {
  claim (result - peg.height).abs() <= @wind

  peg.height + wave(step - peg.x / 3, gust, @wind)
}

expect [pacing(0), pacing(225), pacing(450), pacing(675), pacing(899)]
  == [(600, :left), (150, :right), (600, :right), (1050, :left), (602, :left)]
