// What the game sounds like.
import ./rules/cue { Cue, is_clatter }
import ./rules/play { Outcome, Play }
import ./rules/sea { crest, tide_cycle }
import ./rules/show { Show }
import ./rules/yard { Kind }
import ./synth { hiss, note }

// Twelve bars of a waltz in A minor, which last for one cycle of the tide.
const tune = [
  9, 12, 16, 21, 19, 16, 17, 16, 14, 16, 12, 9, 14, 17, 21, 23, 21, 17,
  16, 12, 16, 21, 16, 12, 11, 14, 17, 16, 11, 8, 9, 12, 16, 11, 8, 4,
]

const bass = [-3, -3, -10, -3, -10, -10, -3, -3, -10, -8, -3, -8]

const peg_pitches = [21, 24, 26, 28, 31, 33, 36]

pub fn surf_volume(show: Show) -> F64 {
  if show.act is :title | :paused { return 0.0 }
  depth = F64(show.play.sea.level) / F64(crest) + min(show.flood() / 4.0, 1.0)
  depth.sqrt() * (0.3 + 0.08 * (show.time() * 1.3).sin())
}

// The current turns a music box, which goes out of tune whenever a shadow is on something hard.
pub fn play_music_box(before: Show, after: Show) {
  beat = beat_of(after)
  if beat != (beat_of(before) + 1) % tune.size { return }
  note(F64(tune[beat]), 0.08, 1.3)
  if after.play.loud_shadows() > 0 {
    note(F64(tune[beat]) - 0.7, 0.05, 0.5, voice: :triangle)
  } else if beat % 3 == 0 {
    note(F64(bass[beat / 3]), 0.1, 1.8, voice: :triangle)
  }
}

fn beat_of(show: Show) -> Int {
  (show.play.sea.tide + show.flood_ticks) % tide_cycle * tune.size / tide_cycle
}

pub fn play_cue(cue: Cue, play: Play) {
  claim clatter.calls.size == if is_clatter(cue) { 1 } else { 0 }

  match cue {
    :loosened(_) => note(14.0, 0.05, 0.2, bend: 3.0, voice: :square)
    :freed(_) => note(
      F64(peg_pitches[(play.pegs_freed() - 1) % peg_pitches.size]),
      0.16,
      0.9,
      voice: :triangle,
    )
    :skin_freed => {
      note(4.0, 0.18, 1.2, delay: 0.8, bend: 8.0)
      note(12.0, 0.16, 2.2, delay: 1.4, bend: -3.0)
    }
    :pearl_taken => {
      note(33.0, 0.12, 0.6)
      note(40.0, 0.1, 1.2, delay: 0.12)
    }
    :landed(kind, shadow) => if shadow.is_loud() { clatter(kind) } else { hiss(700.0, 0.14, 0.35) }
    :gasped => hiss(1500.0, 0.3, 0.8)
    :ended(outcome) => fanfare(outcome)
  }
}

fn clatter(kind: Kind) {
  hiss(1800.0, 0.3, 0.3)
  match kind {
    :cymbals | :dumbbell => hiss(6500.0, 0.4, 1.6)
    :horse | :foal | :elephant => note(19.0, 0.08, 0.7, bend: -12.0, voice: :sawtooth)
    :bed | :organ | :lion => note(-14.0, 0.12, 0.7, bend: 7.0, voice: :sawtooth)
    :drum | :cannon => note(-12.0, 0.4, 0.7, bend: -16.0)
  }
}

fn fanfare(outcome: Outcome) {
  pitches = match outcome {
    :won => [9.0, 13.0, 16.0, 21.0]
    :woken => [-2.0, -3.0, -4.0, -5.0]
    :dawn => [12.0, 19.0, 19.0, 16.0]
  }

  for i, pitch in pitches {
    note(pitch, 0.15, 1.1, delay: 0.3 + 0.2 * F64(i), voice: :triangle)
  }
}
