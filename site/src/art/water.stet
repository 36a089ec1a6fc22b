// The phantom sea's surface, and the light and ghostly fish under it.
import ../rules/sea { Level, crest }
import ../rules/yard { draft }
import ./press {
  Point, Press, circle, ease, path_through, picture_bottom, poster_height, poster_width, scatter,
  y_of, mix,
}

// The ground is drawn with some depth, so the first of the water comes in from its front edge.
pub fn surface_y(level: Level) -> F64 {
  mix(picture_bottom + 8.0, y_of(level), ease(F64(level), 0.0, 36.0))
}

fn is_true_from(lowest: Level) -> Bool {
  for level in lowest..=crest {
    if surface_y(level) != y_of(level) { return false }
  }

  true
}

const is_true_afloat: Bool = is_true_from(draft)

// Once anything can float, the surface is put at the level that it floats on.
claim is_true_afloat

pub fn waterline(y: F64, time: F64) -> Text {
  path_through(List.filled_by(81, i => {
    x = F64(i) * poster_width / 80.0
    Point { x, y: y + 3.0 * (x / 38.0 + time * 2.0).sin() + 2.0 * (x / 91.0 - time * 1.3).sin() }
  }))
}

pub fn below(line: Str) -> Text { "{line}V{poster_height}H0Z" }
pub fn above(line: Str) -> Text { "{line}V0H0Z" }

pub fn print_surface(press: Press, line: Str) {
  press.faded(0.2, () => press.at(0.0, 9.0, () => press.line(:foam, 18.0, line)))
  press.faded(0.5, () => press.at(9.0, 13.0, () => press.dots(:foam, 3.0, 13.0, line)))
  press.line(:foam, 2.5, line)
}

pub fn print_depths(press: Press, top: F64, time: F64) {
  press.faded(0.05, () => {
    for i in 0..6 {
      x = 130.0 + F64(i) * 200.0 + 30.0 * (time * 0.4 + F64(i) * 2.0).sin()
      press.fill(:foam, "M{x} {top - 10.0}h44l-70 920h-170Z")
    }
  })

  press.faded(0.3, () => {
    for i in 0..21 { herring(press, i, time) }
    for i in 0..24 { bubble(press, i, time) }
  })
}

// They swim in three shoals, the middle one against the others.
fn herring(press: Press, index: Int, time: F64) {
  shoal = index % 3
  way = if shoal == 1 { -1.0 } else { 1.0 }
  along = F64(shoal) * 470.0 + scatter(index, 1) * 170.0 + way * time * (34.0 + 9.0 * F64(shoal))
  y = 390.0 + F64(shoal) * 82.0 + scatter(index, 2) * 54.0 + 5.0 * (time * 1.5 + F64(index)).sin()
  wiggle = 0.12 * (time * 5.0 + F64(index)).sin()
  press.at(along.floor_mod(1300.0) - 50.0, y, turn: wiggle, across: way, () => {
    press.fill(:foam, "M13 0Q2 -7 -9 -1L-15 -5V5L-9 1Q2 7 13 0Z")
  })
}

fn bubble(press: Press, index: Int, time: F64) {
  climb = scatter(index, 3) * 500.0 + time * (22.0 + 30.0 * scatter(index, 4))
  x = scatter(index, 5) * poster_width + 6.0 * (time * 2.0 + F64(index)).sin()
  press.line(
    :foam,
    1.4,
    circle(x, picture_bottom - climb.floor_mod(500.0), 2.0 + 3.0 * scatter(index, 6)),
  )
}
