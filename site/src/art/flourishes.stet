// The marks that say what has just happened, and the ring that shows her air.
import math { tau }
import ../rules/play { Play }
import ../rules/show { Show }
import ../rules/yard { Kind }
import ./press { Press, circle, ease, picture_box, scatter, star_path, y_of }

table noise(kind: Kind) -> Str {
  :bed            => "BOING!"
  :horse or :foal => "NEIGH!"
  :cymbals        => "CRASH!"
  :drum           => "BOOM!"
  :organ          => "PARP!"
  :lion           => "ROAR!"
  :elephant       => "THUD!"
  :dumbbell       => "CLANG!"
  :cannon         => "BANG!"
}

// Her air is repeated here, where the player is looking. The dark disc picks her out of the
// clutter.
pub fn print_air_ring(press: Press, play: Play) {
  hand = play.hand()
  strength = ease(F64(play.sea.level), 60.0, 130.0)

  // An arc that ended where it began wouldn't be drawn.
  angle = 0.999 * tau * F64(play.air) / F64(play.night.breath)
  is_large = if angle > tau / 2.0 { 1 } else { 0 }
  arc = "M0 -62A62 62 0 {is_large} 1 {62.0 * angle.sin()} {-62.0 * angle.cos()}"
  press.at(F64(hand.x), y_of(hand.height) + 70.0, () => {
    press.faded(0.5 * strength, () => press.fill(:black, circle(0.0, 0.0, 66.0)))
    press.faded(strength, () => {
      press.line(if play.is_short_of_air() { :alarm } else { :foam }, 4.0, arc)
    })
  })
}

pub fn print_flourishes(press: Press, show: Show) {
  for (cue, age) in show.past() {
    match cue {
      :landed(kind, shadow) => press.at(F64(shadow.spot.x), y_of(shadow.spot.height), () => {
        if shadow.is_loud() { clatter(press, kind, age) } else { chaff(press, age) }
      })
      :ended(:dawn) =>
        press.faded(0.45 * ease(age, 0.0, 1.5), () => press.fill(:gold, picture_box()))
      else => {}
    }
  }
}

fn clatter(press: Press, kind: Kind, age: F64) {
  shudder = 0.15 * (age * 40.0).sin() * (-4.0 * age).exp()
  press.faded(1.0 - ease(age, 0.9, 1.2), () => {
    press.at(0.0, -140.0, turn: shudder - 0.1, size: ease(age, -0.05, 0.1), () => {
      press.at(0.0, 0.0, up: 0.62, () => press.shape(:gold, star_path(13, 96.0, 68.0)))
      press.letter(:red, 30.0, noise(kind), widest: 124.0)
    })
  })
}

fn chaff(press: Press, age: F64) {
  press.faded(1.0 - age / 0.9, () => {
    for i in 0..12 {
      x = (F64(i) - 5.5) * (8.0 + 9.0 * age)
      y = (70.0 * age - 70.0 - 60.0 * scatter(i, 1)) * age
      press.at(x, y, turn: F64(i) + 4.0 * age, () => press.line(:paper, 2.0, "M-5 0H5"))
    }
  })
}
