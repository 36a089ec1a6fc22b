// The parts of the poster that every night shares: its paper, its title and its moonlit sunburst.
import math { tau }
import ./press { Press, box, circle, picture_box, poster_height, poster_width, scatter, star_path }

const title = "THE SEA SHE HOLDS IN"
const moon_y = 172.0

pub fn print_sheet(press: Press) {
  press.fill(:paper, box(0.0, 0.0, poster_width, poster_height))
  press.at(604.0, 66.0, () => press.letter(:gold, 68.0, title, widest: 930.0))
  press.at(600.0, 62.0, () => press.letter(:red, 68.0, title, widest: 930.0))
  for x in [92.0, 1108.0] {
    press.at(x, 65.0, () => press.shape(:gold, star_path(5, 22.0, 9.0)))
  }
}

pub fn print_frame(press: Press) {
  press.limb(:gold, 7.0, picture_box())
  press.dots(:crimson, 3.6, 14.0, picture_box())
}

pub fn print_sky(press: Press) {
  press.fill(:wine, picture_box())
  for i in 0..26 {
    press.at(600.0, moon_y, turn: tau * F64(i) / 26.0, () => {
      press.fill(:crimson, "M0 0L-60 1000H60Z")
    })
  }

  halftone(press)
  print_stars(press)
  press.at(600.0, moon_y, () => print_moon(press))
}

pub fn print_stars(press: Press) {
  for i in 0..34 {
    x = (F64(i) + scatter(i, 1)) * poster_width / 34.0
    size = 3.0 + 5.0 * scatter(i, 3)
    press.at(x, 126.0 + 290.0 * scatter(i, 2).powi(2), () => {
      press.fill(:gold, star_path(4, size, size * 0.33))
    })
  }
}

// The night darkens toward the top in printer's dots.
fn halftone(press: Press) {
  for row in 0..26 {
    press.dots(
      :maroon,
      11.0 - 0.4 * F64(row),
      11.0,
      "M{5.5 * F64(row % 2)} {112 + row * 7}H{poster_width}",
    )
  }
}

pub fn print_moon(press: Press) {
  press.dots(:gold, 3.0, 9.82, circle(0.0, 0.0, 50.0))
  press.shape(:paper, circle(0.0, 0.0, 42.0))
  press.fill(:gold, "M0 -40A40 40 0 0 0 0 40A52 52 0 0 1 0 -40Z")
  press.fill(:ochre, circle(24.0, 11.0, 6.0) + circle(-24.0, 11.0, 6.0))
  press.line(:black, 2.2, "M-25 -6q8 8 16 0M9 -6q8 8 16 0M0 -2l4 13h-6M-7 22q7 4 14 0")
}
