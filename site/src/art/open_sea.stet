// What was under the poster all along.
import ../rules/show { peeling_time }
import ./animals
import ./clutter { snores }
import ./finale { meeting }
import ./press {
  Ink, Point, Press, box, ease, mix, oval, path_through, poster_height, poster_width, scatter,
}
import ./props
import ./seal { print_swimmer }
import ./sky { print_moon, print_stars }
import ./water
import ./wear { curl }

const surface = 250.0
const depths: List<Ink> = [:red, :crimson, :wine, :maroon]

// The soaked poster comes away from the right. `age` is how many seconds ago it began to.
pub fn print_peeling(press: Press, age: F64, print_beneath: fn()) {
  peeled = ease(age, 0.0, peeling_time)
  press.inside(beyond_fold(peeled), print_beneath)
  if peeled < 1.0 { curl(press.inked(:drowned), flap(peeled)) }
}

fn fold(peeled: F64) -> Text { "M{mix(poster_width, -420.0, peeled)} 0l400 {poster_height}" }
fn beyond_fold(peeled: F64) -> Text { "{fold(peeled)}H1700V0Z" }

fn flap(peeled: F64) -> Text {
  width = 420.0 * peeled
  "{fold(peeled)}q{-200.0 - 0.3 * width} -380 {-400.0 - width} {0.5 * width - poster_height}Z"
}

pub fn print_open_sea(press: Press, age: F64, time: F64) {
  sea = press.inked(:drowned)
  line = water.waterline(surface, time)
  print_night_sky(press)
  press.at(600.0, 112.0, size: 1.3, () => print_moon(press))
  print_castaways(press, time)
  press.inside(water.below(line), () => {
    print_deep(sea, surface, time)
    print_castaways(sea, time)
    print_kin(sea, age, time)
  })

  water.print_surface(sea, line)
  press.at(meeting.x, meeting.y, () => print_swimmer(sea, 1.0, time))
}

pub fn print_night_sky(press: Press) {
  press.inked(:drowned).fill(:black, box(0.0, 0.0, poster_width, poster_height))
  press.at(0.0, -100.0, () => print_stars(press))
}

pub fn print_deep(sea: Press, top: F64, time: F64) {
  for i, ink in depths {
    sea.fill(ink, water.below(water.waterline(top - 10.0 + 130.0 * F64(i), 0.4 * time + F64(i))))
  }

  water.print_depths(sea, top, time)
  for i in 0..22 { kelp(sea, i, time) }
}

// The circus sleeps on, as it drifts out to sea.
fn print_castaways(press: Press, time: F64) {
  bobbing(press, 170.0, time, () => animals.elephant(press))
  bobbing(press, 380.0, time, () => animals.horse(press))
  bobbing(press, 1060.0, time, () => props.drum(press))
  bobbing(press, 860.0, time, () => {
    props.bed(press, 0, time)
    snores(press, time)
  })
}

fn bobbing(press: Press, x: F64, time: F64, print: fn()) {
  press.at(x + 20.0 * (time * 0.3 + x).sin(), surface + 22.0, turn: 0.07 * (time + x).sin(), print)
}

fn kelp(press: Press, index: Int, time: F64) {
  root = (F64(index) + scatter(index, 1)) * poster_width / 22.0
  stem = List.filled_by(6 + (index - 11).abs() + index % 3 * 2, i => {
    Point {
      x: root + 1.6 * F64(i) * (time + root - 0.4 * F64(i)).sin(),
      y: poster_height - 22.0 * F64(i),
    }
  })

  ink = if index % 2 == 0 { Ink.black } else { Ink.red }
  press.line(ink, 4.0, path_through(stem))
  for i, joint in stem {
    turn = if i % 2 == 0 { 0.7 } else { -0.7 }
    press.at(joint.x, joint.y, turn: turn, () => press.fill(ink, oval(0.0, -19.0, 6.0, 20.0)))
  }
}

// Her own people swim in from both sides to meet her.
fn print_kin(press: Press, age: F64, time: F64) {
  away = 600.0 * (1.0 - ease(age, 2.0, 7.0))
  for (x, y, size) in [
    (880.0, 380.0, 0.72), (990.0, 500.0, 0.55), (270.0, 370.0, 0.6), (380.0, 500.0, 0.42),
  ] {
    facing = if x < meeting.x { 1.0 } else { -1.0 }
    press.at(x - facing * away, y + 10.0 * (time + x).sin(), size: size, () => {
      print_swimmer(press, facing, time + x)
    })
  }
}
