// What the weather has done to the poster. Its stains are under the ink, and the rest is over it.
import browser
import ./press {
  Point, Press, box, circle, mix, oval, path_through, poster_height, poster_width, scatter,
}

// The paper that's still flat on the fence. Three of its corners have peeled, and it has two rips.
const outline: List<(F64, F64)> = [
  (6.0, 40.0), (52.0, 6.0), (1112.0, 6.0), (1194.0, 104.0), (1194.0, 452.0), (1160.0, 476.0),
  (1194.0, 484.0), (1194.0, 844.0), (84.0, 844.0), (6.0, 748.0), (6.0, 420.0), (42.0, 372.0),
  (6.0, 366.0), (6.0, 40.0),
]

pub fn print_wear(press: Press) {
  flecks(press)
  creases(press)
  press.at(820.0, 104.0, () => scuff(press))
  press.at(1178.0, 560.0, turn: 1.57, size: 0.6, across: -1.3, () => scuff(press))
  press.at(300.0, 104.0, size: 0.6, across: -1.4, () => scuff(press))
  curl(press, "M1112 6L1194 104Q1150 84 1102 96Q1120 52 1112 6Z")
  curl(press, "M6 748L84 844Q74 800 88 764Q44 768 6 748Z")
  curl(press, "M6 40L52 6Q42 30 46 54Q28 40 6 40Z")
  curl(press, "M6 420L42 372Q40 400 54 424Q28 414 6 420Z")
}

// Cuts away everything outside the paper's ragged edge.
pub fn trim(press: Press) {
  press.pen.save()
  press.pen.global_composite_operation = :destination_out

  // The sheet's border runs against the edge, so that only what lies between them is filled.
  press.fill(:black, "M0 0V{poster_height + 1.0}H{poster_width}V0Z{ragged_edge}")
  press.pen.restore()
}

const ragged_edge = path_through(List.filled_by((outline.size - 1) * 30, i => {
  (from, to) = (outline[i / 30], outline[i / 30 + 1])
  part = F64(i % 30) / 30.0
  fray = if (to.0 - from.0).hypot(to.1 - from.1) > 200.0 { 5.0 * scatter(i, 1) - 2.5 } else { 0.0 }
  Point { x: mix(from.0, to.0, part) + fray, y: mix(from.1, to.1, part) + fray }
}))

pub fn print_stains(press: Press) {
  press.faded(0.035, () => {
    for i in 1..8 {
      press.line(:ochre, F64(i * i) * 1.6 + 10.0, box(0.0, 0.0, poster_width, poster_height))
    }

    for i in 0..50 {
      (x, y) = (poster_width * scatter(i, 7), poster_height * scatter(i, 8))
      press.at(x, y, size: 0.5 + 2.0 * scatter(i, 9), () => press.fill(:ochre, blot(i)))
    }
  })
}

fn flecks(press: Press) {
  for i in 0..5000 {
    speck = circle(
      poster_width * scatter(i, 11),
      poster_height * scatter(i, 12),
      0.4 + 1.3 * scatter(i, 13).powi(5),
    )
    press.faded(0.34 * scatter(i, 14), () => {
      press.fill(if i % 4 == 0 { :black } else { :paper }, speck)
    })
  }
}

// The poster was folded in six, and the ink has flaked along the folds.
fn creases(press: Press) {
  folds = "M400 0L402 850M801 0L799 850M0 426L1200 423"
  press.faded(0.13, () => {
    press.line(:paper, 1.4, folds)
    press.at(1.6, 1.6, () => press.line(:black, 1.4, folds))
  })

  press.faded(0.35, () => {
    for i in 0..40 {
      (place, long, wide) = (scatter(i, 15), 2.0 + 7.0 * scatter(i, 16), 1.5 * scatter(i, 17))
      press.fill(:paper, oval(poster_width * place, 426.0 - 3.0 * place, long, wide))
      press.fill(:paper, oval(401.0 + 399.0 * F64(i % 2), poster_height * place, wide, long))
    }
  })
}

fn blot(salt: Int) -> Text {
  path_through(List.filled_by(21, i => {
    radius = 26.0 + 9.0 * scatter(i, salt)
    Point { x: 1.2 * radius * (F64(i) * 0.3).cos(), y: 0.85 * radius * (F64(i) * 0.3).sin() }
  })) + "Z"
}

// A strip of the printed face that has torn inward from the margin, and rolled up.
fn scuff(press: Press) {
  press.fill(:paper, "M-50 0l13 9l3 8l15 5l6 11l14 4l9 12l12 5L48 40l-7 -9l1 -10l-8 -8l-1 -13Z")
  press.faded(0.2, () => {
    press.fill(:ochre, "M-34 4l9 10l12 4l7 11l13 4l16 17L40 38l-6 -7l-1 -9l-7 -7l-3 -10Z")
  })

  curl(press, "M18 55L49 37Q60 44 56 53L28 68Q17 66 18 55Z")
}

// The back of a flap that has come away.
pub fn curl(press: Press, path: Str) {
  press.pen.save()
  press.pen.shadow_color = "#000a"
  press.pen.shadow_blur = 12
  press.pen.shadow_offset_y = 3
  press.fill(:paper, path)
  press.pen.restore()
  press.inside(path, () => {
    for width in [3.0, 9.0, 18.0] { press.faded(0.1, () => press.line(:ochre, width, path)) }
  })
}
