// The sleeping animals. Each is drawn with the middle of its underside at the origin.
import ./press { Press, circle, oval, star_path }

pub fn horse(press: Press) {
  press.shape(:ochre, "M-54 -42Q-80 -42 -76 -16Q-76 -4 -86 0Q-58 3 -58 -26Z")
  press.shape(:ochre, "M44 -84Q10 -92 -2 -48L8 -54L10 -44L24 -52Z")
  press.shape(
    :paper,
    "M-40 0Q-66 -2 -63 -28Q-59 -53 -32 -50Q-10 -44 6 -50Q20 -80 42 -80L43 -94"
      + "L53 -79Q64 -72 68 -56L78 -33Q79 -22 67 -23Q61 -24 58 -34Q45 -40 42 -52Q36 -40 38 -24Q38 0 14 0Z",
  )
  press.shape(:red, "M-32 -51Q-10 -45 5 -51L8 -22Q-12 -14 -32 -22Z")
  press.dots(:gold, 4.0, 7.0, "M-28 -25Q-12 -19 6 -26")
  press.at(-13.0, -35.0, () => press.fill(:gold, star_path(5, 8.0, 3.4)))
  press.limb(:paper, 8.0, "M26 -14L50 -7L28 -3M-42 -16L-50 -4L-18 -3")
  press.line(:black, 10.0, "M24 -3h3M-16 -3h3")
  press.line(:red, 3.0, "M59 -35L72 -43M63 -39L49 -74")
  press.line(:black, 2.0, "M55 -61q3 6 9 3M72 -30h1")
  press.shape(:gold, "M52 -80Q46 -108 68 -108Q60 -102 66 -96Q58 -92 52 -80Z")
}

pub fn lion(press: Press) {
  press.limb(:gold, 4.0, "M-56 -14Q-78 -10 -72 -36")
  press.shape(:ochre, oval(-71.0, -41.0, 6.0, 9.0))
  press.shape(:gold, "M-44 0Q-66 -2 -61 -26Q-54 -48 -24 -44Q0 -42 20 -50L40 0Z")
  press.shape(:gold, "M-42 -32Q-20 -32 -24 -11Q-6 -12 -7 0H-44")
  press.at(30.0, -42.0, turn: 0.18, () => {
    press.shape(:ochre, star_path(15, 42.0, 32.0))
    press.shape(:gold, circle(-17.0, -19.0, 7.0) + circle(17.0, -19.0, 7.0))
    press.shape(:gold, "M0 -23Q25 -22 22 2Q18 26 0 27Q-18 26 -22 2Q-25 -22 0 -23Z")
    press.fill(:paper, oval(0.0, 15.0, 12.0, 9.0))
    press.shape(:black, "M-5 6h10l-5 6Z")
    press.line(:black, 2.0, "M-16 -4q5 5 11 0M5 -4q6 5 11 0M-8 17q7 3 8 -5q1 8 8 5")
  })

  press.shape(:gold, oval(14.0, -7.0, 15.0, 7.0) + oval(49.0, -7.0, 15.0, 7.0))
}

pub fn elephant(press: Press) {
  press.limb(:silver, 3.0, "M-68 -46Q-80 -34 -76 -14")
  press.shape(:silver, "M-50 0Q-74 -4 -71 -42Q-66 -90 -14 -90Q30 -90 38 -50L40 0Z")
  press.shape(:red, "M-46 -82Q-22 -96 4 -89L2 -42Q-24 -30 -48 -42Z")
  press.dots(:gold, 4.5, 8.0, "M-42 -78L-43 -46Q-24 -37 -4 -45")
  press.shape(:silver, "M-52 -24Q-30 -30 -28 -16Q-8 -18 -9 0H-50M8 -22Q50 -24 50 0H8")
  press.shape(
    :silver,
    "M16 -80Q34 -100 56 -84Q70 -72 69 -44Q68 -16 76 -13Q82 -12 82 -22H90Q92 0 74 0"
      + "Q55 -2 52 -32Q20 -26 16 -80Z",
  )
  press.shape(:slate, "M32 -78Q4 -98 -4 -68Q-6 -36 16 -32Q34 -40 32 -78Z")
  press.shape(:paper, "M48 -42Q58 -28 76 -34Q58 -18 44 -36Z")
  press.shape(:gold, "M32 -90L38 -108L52 -104L52 -86Z")
  press.line(:black, 2.0, "M45 -63q6 6 12 0")
}
