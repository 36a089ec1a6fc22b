// The washing line, with its poles, its spangled tights and its pegs.
import ../rules/play { Grip, Play }
import ../rules/show { Show }
import ./ground { horizon }
import ./press { Ink, Point, Press, circle, ease, mix, path_through, scatter, star_path, y_of }

const left_pole = Point { x: 58.0, y: 168.0 }
const right_pole = Point { x: 1142.0, y: 168.0 }
const moons_chin = Point { x: 600.0, y: 215.0 }

const tights: List<(F64, Ink)> = [
  (104.0, :gold), (166.0, :paper), (1036.0, :gold), (1098.0, :paper),
]

pub fn peg_points(play: Play) -> List<Point> {
  // These are the places that her hand has to reach on this step.
  claim result.size == play.night.pegs.size
  claim every i, peg in play.night.pegs {
    result[i].x == F64(peg.x) and result[i].y == y_of(play.night.peg_height(peg, play.step))
  }

  play.night.pegs.map(peg => Point {
    x: F64(peg.x),
    y: y_of(play.night.peg_height(peg, play.step)),
  })
}

pub fn line_points(play: Play) -> List<Point> { [left_pole] + peg_points(play) + [right_pole] }

// The y at `x` of the straight lines that join some points, which go on level past both ends.
pub fn y_along(points: [Point], x: F64) -> F64 {
  next = points.find_where(point => point.x > x) else return points[points.size - 1].y
  if next == 0 { return points[0].y }
  (left, right) = (points[next - 1], points[next])
  mix(left.y, right.y, (x - left.x) / (right.x - left.x))
}

pub fn print_poles(press: Press) {
  for top in [left_pole, right_pole] {
    press.limb(:paper, 8.0, "M{top.x} {top.y}V{horizon}")
    for i in 0..21 {
      press.fill(:red, "M{top.x - 4.0} {top.y + 14.0 + F64(i * 24)}l8 -8v11l-8 8Z")
    }

    press.shape(:gold, circle(top.x, top.y - 6.0, 9.0))
  }
}

pub fn print_line(press: Press, play: Play, time: F64) {
  print_hitches(press, play)
  line = line_points(play)
  press.limb(:gold, 1.6, path_through(line))
  gale = F64(play.night.wind) / 100.0
  for (x, ink) in tights {
    y = y_along(line, x)
    flutter = (0.05 + gale / 2.0) * (time * (1.3 + 6.0 * gale) + x).sin() + gale
    press.at(x, y, () => {
      press.sheared(y_along(line, x + 1.0) - y, flutter, () => {
        spangled_tights(press, ink, time + x)
      })
    })
  }
}

// Where the line humps up in still air, he has hitched it to the moon.
fn print_hitches(press: Press, play: Play) {
  (pegs, points) = (play.night.pegs, peg_points(play))
  for i in 1..pegs.size - 1 {
    if 2 * pegs[i].height > pegs[i - 1].height + pegs[i + 1].height {
      press.limb(:gold, 1.0, path_through([points[i], moons_chin]))
    }
  }
}

fn spangled_tights(press: Press, ink: Ink, time: F64) {
  press.shape(
    ink,
    "M-15 0H15Q22 22 18 50L16 84L26 94Q14 99 8 90L0 30L-8 90Q-14 99 -26 94L-16 84L-18 50Q-22 22 -15 0Z",
  )
  press.shape(:red, "M-15 0H15L19 18L0 31L-19 18Z")
  for i in 0..8 {
    size = 3.4 + 1.4 * (time * 3.0 + 9.0 * scatter(i, 1)).sin()
    press.at(if i % 2 == 0 { -11.5 } else { 11.5 }, 34.0 + 6.5 * F64(i), () => {
      press.fill(:red, star_path(4, size, size * 0.4))
    })
  }
}

pub fn print_pegs(press: Press, show: Show) {
  claim every point in peg_points(show.play) { Press.at(x: point.x, y: point.y) called }

  // No peg is shown flying off while it still has to be brushed, or gripping once it's free.
  claim if show.act != :title { flying_peg.calls.size == show.play.pegs_freed() }
  claim before gripping_peg(_, is_iron, grip, _) {
    i = gripping_peg.calls.size + flying_peg.calls.size
    is_iron == show.play.night.pegs[i].is_stubborn
      and grip == show.play.grips[i]
      and (grip != :free or show.act == :title)
  }

  claim if show.act != :title {
    gripping_peg.calls.size == show.play.grips.count(grip => grip != :free)
  }

  for i, point in peg_points(show.play) {
    invariant gripping_peg.calls.size + flying_peg.calls.size == i
    invariant show.act == :title
      or flying_peg.calls.size == show.play.grips[..i].count(grip => grip == :free)

    is_iron = show.play.night.pegs[i].is_stubborn
    press.at(point.x, point.y, () => {
      match show.since(:freed(i)) {
        some(age) => flying_peg(press, is_iron, age)
        none => gripping_peg(press, is_iron, show.play.grips[i], show.time())
      }

      if (show.since(:freed(i)) else show.since(:loosened(i))) is some(age) { sparks(press, age) }
    })
  }
}

// This marks how near her hand has to come.
pub fn brush_ring(press: Press, time: F64) {
  press.at(0.0, 0.0, turn: time * 0.5, () => press.dots(:foam, 2.6, 8.8, circle(0.0, 0.0, 28.0)))
}

fn gripping_peg(press: Press, is_iron: Bool, grip: Grip, time: F64) {
  brush_ring(press, time)
  :loosened(heading) = grip else return peg(press, is_iron)

  // The arrow shows which way she has to be going to finish the job.
  way = if heading == :right { 1.0 } else { -1.0 }
  press.at(0.0, 0.0, turn: way * 0.55 + 0.1 * (time * 9.0).sin(), () => peg(press, is_iron))
  press.at(0.0, 42.0, across: -way, () => press.shape(:foam, "M-13 -4H2V-10L14 0L2 10V4H-13Z"))
}

fn flying_peg(press: Press, is_iron: Bool, age: F64) {
  press.faded(1.0 - ease(age, 0.6, 1.2), () => {
    press.at(24.0 * age, -80.0 * age.sqrt(), turn: 7.0 * age, () => peg(press, is_iron))
  })
}

fn peg(press: Press, is_iron: Bool) {
  if is_iron {
    press.shape(:silver, "M-12 -21H-5L0 -8L5 -21H12L7 0L10 20H2L0 8L-2 20H-10L-7 0Z")
    press.shape(:red, circle(0.0, -1.0, 5.0))
  } else {
    press.shape(:gold, "M-5 -12H5L8 20H2L0 0L-2 20H-8Z")
    press.shape(:gold, circle(0.0, -16.0, 6.5))
  }
}

pub fn sparks(press: Press, age: F64) {
  press.faded(1.0 - age / 0.7, () => {
    for i in 0..9 {
      press.at(0.0, 0.0, turn: 0.7 * F64(i), () => {
        press.at(0.0, 18.0 + 56.0 * age.sqrt(), () => press.fill(:foam, star_path(4, 8.0, 2.5)))
      })
    }
  })
}
