// The selkie as a woman. She faces right, with her feet at the origin.
import ../rules/play { Play, reach, selkie_draft }
import ./press { Point, Press, circle, ease, mix, oval, star_path, y_of }

// `afloat` goes from 0, for walking, to 1, for treading water with one hand up.
pub data Pose { time: F64, stride: F64 = 0.0, afloat: F64 = 0.0, is_holding: Bool = false }

fn how_afloat(play: Play) -> F64 { ease(F64(play.sea.level - selkie_draft), -30.0, 30.0) }

// On foot she keeps to the front of the yard, clear of the straw.
pub fn her_feet(play: Play) -> Point {
  hand = play.hand()
  Point { x: F64(hand.x), y: y_of(hand.height - reach) + 28.0 * (1.0 - how_afloat(play)) }
}

pub fn print_selkie(press: Press, play: Play, is_holding: Bool, time: F64) {
  feet = her_feet(play)
  pose = Pose {
    time,
    stride: if play.outcome() is none { (feet.x / 15.0).sin() } else { 0.0 },
    afloat: how_afloat(play),
    is_holding,
  }

  way = if play.facing() == :right { 1.0 } else { -1.0 }
  press.at(feet.x, feet.y, across: way, () => {
    woman(press, pose)
    if play.has_pearl { press.shape(:foam, circle(-1.0, -78.0, 7.5)) }
  })
}

pub fn woman(press: Press, pose: Pose) {
  kick = mix(pose.stride, 0.6 * (pose.time * 4.0).sin(), pose.afloat)
  leg(press, kick, pose.afloat)
  leg(press, -kick, pose.afloat)
  hair(press, pose)
  press.limb(:paper, 5.0, "M-9 -84Q-18 -72 {mix(-10.0 + 10.0 * kick, -32.0, pose.afloat)} -56")
  dress(press, pose)
  press.at(-5.0, -103.0, turn: -0.15 - 0.25 * pose.afloat, () => head(press, pose.is_holding))
  front_arm(press, pose)
}

fn leg(press: Press, kick: F64, afloat: F64) {
  foot = -4.0 + 16.0 * kick - 16.0 * afloat
  toe = "l{mix(8.0, -2.0, afloat)} {8.0 * afloat}"
  press.limb(:paper, 5.5, "M-4 -46Q{2.0 + 8.0 * kick} -24 {foot} -4{toe}")
}

fn hair(press: Press, pose: Pose) {
  stream = 26.0 * pose.afloat
  sway = (2.0 + 4.0 * pose.afloat) * (pose.time * 3.0).sin()
  locks = "M-4 -119Q-26 -120 -25 -98Q-25 -84 {-34.0 - stream} {-76.0 + sway}l10 3"
    + "L{-36.0 - stream} {-60.0 - sway}l12 -2L{-25.0 - stream} {-46.0 + sway}Q-4 -60 -2 -92Z"
  press.line(:gold, 3.0, locks)
  press.fill(:black, locks)
}

fn dress(press: Press, pose: Pose) {
  trail = 12.0 * pose.afloat + 2.5 * (pose.time * 4.0).sin()
  hem = "{19.0 - trail} -27Q{-4.0 - trail} -18 {-27.0 - trail} -29"
  press.shape(:silver, "M-11 -89H0Q9 -78 3 -66Q12 -52 {hem}Q-20 -52 -11 -66Z")
  press.dots(:slate, 3.5, 7.0, "M{16.0 - trail} -33q-19 8 -38 -1")
  press.limb(:red, 3.0, "M-11 -66H3")
}

fn head(press: Press, is_holding: Bool) {
  press.shape(:paper, "M-12 0Q-12 -14 1 -14Q13 -13 13 -2L16 2L13 4Q13 14 2 14Q-12 12 -12 0Z")
  press.fill(:black, "M12 -9Q0 -10 -3 0Q-4 8 -8 14Q-20 4 -14 -10Q0 -22 12 -9Z")
  if is_holding {
    press.shape(:paper, "M2 3A7 7 0 1 0 13 4")
    press.fill(:red, circle(6.0, 8.0, 3.8))
    press.line(:black, 1.7, "M4 -3q3 3 6 0")
  } else {
    press.fill(:black, oval(7.0, -2.0, 2.3, 3.0))
    press.line(:red, 2.0, "M9 8h3")
  }
}

// Her fingertips end up `reach` above her feet, which is where the rules have her hand.
fn front_arm(press: Press, pose: Pose) {
  lift = pose.afloat
  x = mix(-10.0 * pose.stride, 3.0, lift) + 120.0 * lift * (1.0 - lift)
  y = mix(-52.0, 6.0 - F64(reach), lift)
  press.limb(:paper, 5.0, "M-2 -83Q{mix(-4.0, 38.0, lift)} {mix(-68.0, -98.0, lift)} {x} {y}")
  press.at(0.0, -F64(reach), turn: pose.time, size: ease(lift, 0.8, 1.0), () => {
    press.fill(:foam, star_path(4, 15.0, 3.5))
  })
}
