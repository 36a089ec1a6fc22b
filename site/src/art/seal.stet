// A seal, drawn over a row of ribs so that it can be anything from a stretched pelt to a plump
// animal.
import ./press { Ink, Point, Press, circle, ease, mix, oval, path_through, scatter }

pub const rib_count = 60

// A slice through the body. `life` goes from 0, for dry hide, to 1, for swimming.
pub data Rib { x: F64, top: F64, bottom: F64, life: F64 }

// `gaze` is where the face points, from -1 to 1 each way, and `waking` goes from 0 to 1.
pub data Face { gaze: Point, waking: F64 }

// `resting` goes from 0, for swimming, to 1, for lying on the ground.
pub data Seal { ribs: List<Rib>, facing: F64, face: Face, resting: F64 = 0.0 }

fn Rib.y_at(self, depth: F64) -> F64 { mix(@top, @bottom, depth) }

// How far along the body a rib is, from 0 at the tail to 1 at the neck.
pub fn along(index: Int) -> F64 { F64(index) / F64(rib_count - 1) }

// A whole seal swimming on the spot. `facing` goes from -1, for left, to 1, for right.
pub fn swimming_ribs(middle: Point, facing: F64, time: F64) -> List<Rib> {
  List.filled_by(rib_count, i => {
    part = along(i)
    girth = 8.0 + 38.0 * ease(part, -0.1, 0.6) - 17.0 * ease(part, 0.65, 1.0)
    stroke = 12.0 * (1.15 - part) * (time * 3.2 + part * 4.0).sin()
    y = middle.y + stroke - 10.0 * (part * 4.0).sin() - 30.0 * ease(part, 0.7, 1.1)
    Rib {
      x: middle.x + facing * (part - 0.6) * 220.0,
      top: y - girth,
      bottom: y + girth,
      life: 1.0,
    }
  })
}

// The same seal with its belly flat on the ground at `ground`, and its head and tail up.
pub fn lying_ribs(swimming: [Rib], ground: F64) -> List<Rib> {
  List.filled_by(rib_count, i => {
    (rib, part) = (swimming[i], along(i))
    bottom = ground - 14.0 * ease(part, 0.25, -0.1) - 30.0 * ease(part, 0.7, 1.1)
    Rib { ..rib, top: bottom - (rib.bottom - rib.top), bottom }
  })
}

pub fn swimmer(middle: Point, facing: F64, time: F64) -> Seal {
  face = Face { gaze: Point { x: 0.6 * facing, y: 0.1 }, waking: 1.0 }
  Seal { ribs: swimming_ribs(middle, facing, time), facing, face }
}

pub fn print_swimmer(press: Press, facing: F64, time: F64) {
  seal = swimmer(Point { x: 0.0, y: 0.0 }, facing, time)
  print_body(press, seal, time)
  print_face(press, seal, time)
}

// A dozen seals with ribs would take longer than all the rest of a frame, so this one has none.
// It's printed small, and only its flippers bend.
pub fn print_sister(press: Press, facing: F64, time: F64) {
  stroke = (time * 3.2).sin()
  back = "M-132 -10Q-70 -44 -10 -50Q50 -54 88 -44"
  paddle = "M-8 0Q-17 26 -14 46L0 42L13 46Q16 22 8 0"
  press.at(0.0, 0.0, turn: 0.05 * stroke, across: facing, () => {
    for spread in [1.25, 1.9] {
      press.at(-128.0, 0.0, turn: spread - 0.3 * stroke, () => press.shape(:silver, paddle))
    }

    press.shape(:silver, "{back}V12Q50 42 -10 40Q-70 34 -132 10Z")
    press.fill(:slate, "{back}V-32Q-30 -48 -132 -10Z")
    press.dots(:slate, 7.0, 23.0, "M-90 -8Q-30 -30 40 -20M-56 0Q-10 -10 36 -4")
    press.at(32.0, 16.0, turn: 0.8 + 0.4 * stroke, () => press.shape(:silver, paddle))
    press.at(88.0, -18.0, () => {
      press.shape(:silver, oval(0.0, 0.0, 38.0, 33.0))
      press.fill(:black, oval(-4.0, -6.0, 7.0, 9.0) + oval(21.0, -6.0, 7.0, 9.0) + "M6 6h10l-5 7Z")
      press.fill(:foam, circle(-6.0, -9.0, 3.0) + circle(19.0, -9.0, 3.0))
      press.line(:black, 1.8, "M1 17Q10 22 11 12Q12 22 21 17M-2 12H-22M24 12H44")
    })
  })
}

// The face is printed apart from the body, so that things can float between them.
pub fn print_body(press: Press, seal: Seal, time: F64) {
  Seal { ribs, facing, resting, .. } = seal
  (tail, shoulder) = (ribs[0], ribs[rib_count * 3 / 4])
  press.at(tail.x, tail.y_at(0.5), across: facing, () => {
    beat = tail.life * mix(1.25 + 0.3 * (time * 3.2).cos(), 1.55, resting)
    for spread in [-0.05, 0.6] {
      press.at(4.0, 0.0, turn: spread + beat, () => flipper(press, tail.life))
    }
  })

  body(press, ribs)
  press.at(shoulder.x, shoulder.y_at(0.75), across: facing, () => {
    beat = shoulder.life * mix(0.8 + 0.4 * (time * 3.2).sin(), 1.2, resting)
    press.at(0.0, 0.0, turn: beat, () => flipper(press, shoulder.life))
  })
}

pub fn print_face(press: Press, seal: Seal, time: F64) {
  neck = seal.ribs[rib_count - 1]
  press.at(neck.x, neck.y_at(0.5), () => head(press, seal.face, time))
}

// Dull grey that turns to silver as life comes into it.
fn hide(press: Press, life: F64, path: Str) {
  press.shape(:slate, path)
  press.faded(life, () => press.shape(:silver, path))
}

fn flipper(press: Press, life: F64) {
  hide(press, life, "M-8 0Q-17 26 -14 46L-6 41L0 48L5 40L13 43Q16 22 8 0")
  press.line(:black, 1.2, "M-6 41L-5 24M5 40L4 24")
}

fn edge(ribs: [Rib], depth: F64) -> List<Point> {
  ribs.map(rib => Point { x: rib.x, y: rib.y_at(depth) })
}

fn band(ribs: [Rib], from: F64, to: F64) -> Text {
  path_through(edge(ribs, from) + edge(ribs, to).reversed()) + "Z"
}

fn body(press: Press, ribs: [Rib]) {
  press.fill(:slate, band(ribs, 0.0, 1.0))

  // The silver wells up from the belly.
  sheen = ribs.map(rib => Point { x: rib.x, y: rib.y_at(1.0 - 0.84 * ease(rib.life, 0.0, 0.8)) })
  press.fill(:silver, path_through(sheen + edge(ribs, 1.0).reversed()))
  for i in 2..rib_count - 2 {
    rib = ribs[i]
    size = (0.02 + 0.03 * scatter(i, 2)) * (rib.bottom - rib.top)
    ink = if i % 3 == 0 { Ink.paper } else if rib.life > 0.5 { Ink.slate } else { Ink.black }
    y = rib.y_at(0.2 + 0.55 * scatter(i, 1))
    press.fill(ink, oval(rib.x, y, size * mix(2.4, 1.2, rib.life), size))
  }

  press.line(:black, 2.4, band(ribs, 0.0, 1.0))
}

fn head(press: Press, face: Face, time: F64) {
  tilt = mix(0.7, 0.35 * face.gaze.x * face.gaze.y, face.waking)
  fullness = mix(0.8, 1.0, face.waking)
  blink = ease(time.floor_mod(4.3), 0.0, 0.25)
  press.at(0.0, 0.0, turn: tilt, size: 1.08 * fullness, up: fullness, () => {
    hide(press, face.waking, oval(0.0, 0.0, 35.0, 31.0))
    press.at(13.0 * face.gaze.x, 8.0 * face.gaze.y, () => {
      apart = 14.0 - 3.0 * face.gaze.x.abs()
      for x in [-apart, apart] { press.at(x, -6.0, () => eye(press, face.waking * blink)) }
      press.at(5.0 * face.gaze.x, 9.0, () => muzzle(press))
    })
  })
}

fn eye(press: Press, openness: F64) {
  press.fill(:black, oval(0.0, 0.0, 7.0, 1.2 + 7.0 * openness))
  press.fill(:foam, circle(-2.2, -3.0, 2.5 * openness) + circle(2.5, 3.0, 1.1 * openness))
}

fn muzzle(press: Press) {
  press.fill(:paper, oval(0.0, 3.0, 15.0, 10.0))
  press.shape(:black, "M-4 -3h8l-4 5Z")
  press.line(:black, 1.6, "M-9 7Q-1 11 0 2Q1 11 9 7")
  press.line(:black, 0.9, "M-10 1L-30 -2M-11 4L-30 8M10 1L30 -2M11 4L30 8")
}
