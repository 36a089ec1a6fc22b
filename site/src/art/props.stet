// The showman's bed and the rest of his gear. Each has the middle of its underside at the origin.
import ./press { Press, box, circle, oval, star_path }

// He opens one eye at the second clatter, and sits up at the third.
pub fn bed(press: Press, clatters: Int, time: F64) {
  press.limb(:gold, 4.0, "M-68 0V-84M68 0V-58M-68 -18H68")
  press.shape(:gold, circle(-68.0, -88.0, 6.0) + circle(68.0, -62.0, 6.0))
  press.shape(:paper, box(-64.0, -34.0, 128.0, 14.0))
  press.shape(:paper, oval(-46.0, -42.0, 19.0, 11.0))
  if clatters >= 3 {
    press.limb(:paper, 9.0, "M-24 -66L2 -74L{8.0 + 5.0 * (time * 16.0).sin()} -100")
    press.shape(:paper, "M-52 -34Q-56 -80 -34 -80Q-10 -78 -8 -34Z")
    press.at(-33.0, -96.0, size: 1.2, () => showman(press, clatters))
  } else {
    press.at(-40.0, -60.0, turn: -0.35 + 0.15 * F64(clatters), () => showman(press, clatters))
  }

  press.limb(:paper, 8.0, "M54 -38l3 -17")
  quilt = "M-30 -22L-28 -46Q4 {-92.0 + 7.0 * (time * 1.7).sin()} 32 -50Q42 -42 52 -44L54 -22Z"
  press.shape(:red, quilt)
  for (x, y) in [(-14.0, -34.0), (4.0, -52.0), (18.0, -33.0), (41.0, -32.0)] {
    press.at(x, y, () => press.fill(:gold, star_path(5, 7.5, 3.2)))
  }
}

fn showman(press: Press, clatters: Int) {
  press.shape(:paper, circle(0.0, 0.0, 18.0))
  press.shape(
    :gold,
    "M-18 -7Q-18 -20 -16 -24Q-24 -26 -30 -14Q-30 -40 -6 -34Q14 -28 17 -9Q0 -16 -18 -7Z",
  )
  press.shape(:paper, circle(-30.0, -11.0, 4.5))
  press.line(:black, 1.8, "M-12 -3q4 4 8 0M4 -3q4 4 8 0")
  if clatters >= 2 { open_eye(press, 8.0) }
  if clatters >= 3 { open_eye(press, -8.0) }
  if clatters >= 1 { press.line(:black, 2.6, "M-13 -10l9 4M13 -10l-9 4") }
  press.fill(:black, circle(0.0, 12.0, if clatters >= 3 { 5.5 } else { 2.6 }))
  press.fill(
    :black,
    "M0 4Q10 1 16 7Q24 9 24 -1Q30 14 14 13Q4 12 0 8Q-4 12 -14 13Q-30 14 -24 -1Q-24 9 -16 7Q-10 1 0 4Z",
  )
  press.fill(:red, circle(0.0, 2.5, 4.2))
}

fn open_eye(press: Press, x: F64) {
  press.shape(:foam, circle(x, -2.0, 4.6))
  press.fill(:black, circle(x + 0.5, -2.0, 1.8))
}

pub fn cymbals(press: Press) {
  press.at(14.0, -33.0, turn: 0.35, () => {
    press.shape(:gold, oval(0.0, 0.0, 29.0, 32.0))
    press.line(:ochre, 1.5, oval(0.0, 0.0, 22.0, 25.0) + oval(0.0, 0.0, 15.0, 17.0))
    press.fill(:paper, "M0 0L-22 -18L-13 -27ZM0 0L22 18L13 27Z")
    press.shape(:ochre, circle(0.0, 0.0, 8.0))
    press.limb(:red, 3.0, "M0 0q12 8 4 16q-10 -4 -4 -16")
  })

  press.limb(:red, 3.0, "M-14 -20q-12 -14 0 -14t0 14")
  press.shape(:gold, "M-50 -4Q-36 -12 -24 -14Q-14 -27 -4 -14Q8 -12 22 -4Q-14 5 -50 -4Z")
  press.line(:paper, 2.0, "M-38 -6L-24 -10")
}

pub fn drum(press: Press) {
  press.limb(:paper, 3.0, "M-6 -56L-34 -78M6 -56L32 -80")
  press.shape(:red, circle(-35.0, -79.0, 5.0) + circle(33.0, -81.0, 5.0))
  press.shape(:red, "M-38 -54V-8Q0 8 38 -8V-54Z")
  press.line(:paper, 2.2, "M-37 -46L-27 -8L-14 -42L0 -4L14 -42L27 -8L37 -46")
  press.limb(:gold, 5.0, "M-38 -8Q0 5 38 -8M-38 -51Q0 -36 38 -51")
  press.shape(:paper, oval(0.0, -56.0, 38.0, 9.0))
}

pub fn organ(press: Press) {
  for i in -3..=3 {
    tall = 44.0 - 7.0 * F64(i.abs())
    press.shape(:gold, box(F64(i) * 11.0 - 5.0, -56.0 - tall, 10.0, tall))
    press.fill(:black, box(F64(i) * 11.0 - 2.0, -68.0, 4.0, 5.0))
  }

  press.limb(:gold, 3.0, "M44 -42h11v13h9")
  press.shape(:red, box(-45.0, -58.0, 90.0, 44.0))
  press.shape(:paper, oval(0.0, -39.0, 26.0, 13.0))
  press.at(0.0, -39.0, () => press.fill(:red, star_path(5, 10.0, 4.0)))
  for x in [-29.0, 29.0] { press.at(x, -14.0, size: 0.6, () => wheel(press)) }
}

pub fn dumbbell(press: Press) {
  press.limb(:gold, 7.0, "M-30 -27H30")
  for x in [-38.0, 38.0] {
    press.shape(:slate, circle(x, -27.0, 27.0))
    press.line(:silver, 3.0, "M{x - 19.0} -36q4 -10 14 -12")
    press.at(x, -25.0, () => press.letter(:paper, 17.0, "500"))
  }
}

pub fn cannon(press: Press) {
  press.at(0.0, -38.0, turn: -0.45, () => {
    press.shape(:red, "M-36 -21L54 -16V16L-36 21A21 21 0 0 1 -36 -21Z")
    press.shape(:gold, box(50.0, -20.0, 10.0, 40.0) + box(-34.0, -22.0, 7.0, 44.0))
    press.at(31.0, 0.0, () => press.fill(:paper, star_path(5, 11.0, 4.5)))
  })

  press.at(-2.0, -24.0, () => wheel(press))
}

fn wheel(press: Press) {
  press.limb(:paper, 2.0, "M-20 0H20M0 -20V20M-14 -14L14 14M-14 14L14 -14")
  press.limb(:gold, 5.0, circle(0.0, 0.0, 21.0))
}
