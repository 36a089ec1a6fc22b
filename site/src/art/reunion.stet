// The closing picture of a tour: her and all twelve, in the open sea under the northern lights.
import math { tau }
import ../rules/made_night { nights_a_tour }
import ./open_sea { print_deep, print_night_sky }
import ./press { Point, Press, poster_width }
import ./seal { print_sister }
import ./selkie { Pose, woman }
import ./water

const surface = 170.0
const middle = Point { x: 600.0, y: 400.0 }

pub fn print_reunion(press: Press, time: F64) {
  sea = press.inked(:drowned)
  line = water.waterline(surface, time)
  print_night_sky(press)
  northern_lights(sea, time)
  for (x, across) in [(0.0, 1.0), (poster_width, -0.7)] {
    sea.at(x, surface + 6.0, across: across, () => headland(sea))
  }

  press.inside(water.below(line), () => print_deep(sea, surface, time))
  water.print_surface(sea, line)
  for i in 0..nights_a_tour {
    place = place_in_ring(i, time)
    facing = if place.x < middle.x { 1.0 } else { -1.0 }
    sea.at(place.x, place.y, size: 0.5, () => print_sister(sea, facing, time + F64(i)))
  }

  sea.at(middle.x, middle.y + 100.0 + 6.0 * time.sin(), size: 1.4, () => {
    woman(sea, Pose { time, afloat: 1.0 })
  })
}

pub fn place_in_ring(index: Int, time: F64) -> Point {
  angle = tau * (F64(index) + 0.5) / F64(nights_a_tour)
  Point {
    x: middle.x + 420.0 * angle.sin(),
    y: middle.y - 165.0 * angle.cos() + 4.0 * (1.2 * time + 2.0 * angle).sin(),
  }
}

fn northern_lights(press: Press, time: F64) {
  for i in 0..100 {
    x = 6.0 + 12.0 * F64(i)
    hem = 100.0 + 22.0 * (x / 130.0 + 0.4 * time).sin() + 10.0 * (x / 47.0 - 0.6 * time).sin()
    press.faded(0.22 + 0.1 * (x / 80.0 - time).sin(), () => {
      for length in [16, 44, 84] { press.line(:gold, 10.0, "M{x} {hem}v{-length}") }
    })
  }
}

fn headland(press: Press) {
  press.shape(:maroon, "M0 0V-84L56 -122L112 -66L158 -92L232 -30L300 0Z")
  press.fill(
    :silver,
    "M26 -101L56 -121L84 -93L66 -100L56 -88L44 -102ZM138 -80L158 -91L182 -71L160 -77Z",
  )
}
