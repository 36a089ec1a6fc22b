// The skin on the line. It swims wherever its pegs are out, and when the last goes it draws itself
// together and turns to look at her. It then comes down with the sea, and rests beside her.
import ../rules/sea { crest }
import ../rules/show { Show }
import ./press { Point, ease, mix, scatter, y_of }
import ./seal { Face, Rib, Seal, along, lying_ribs, rib_count, swimming_ribs }
import ./selkie { her_feet }
import ./washing { peg_points, y_along }

pub fn skin_in(show: Show) -> Seal {
  free_for = show.since(:skin_freed) else 0.0
  gathered = ease(free_for, 0.1, 1.2)
  turned = ease(free_for, 0.8, 1.6)
  resting = ease(over_for(show), 0.0, 0.8)

  feet = her_feet(show.play)
  her = Point { x: feet.x, y: feet.y - 102.0 }
  facing = mix(1.0, facing_her(show), turned)

  // It lands between her and the middle of the yard, where there's always room for it.
  level = show.play.sea.level
  sunk = ease(F64(level), F64(crest), 0.0)
  x = mix(mix(600.0, her.x, 0.25), her.x - 182.0 * facing_her(show), sunk)
  middle = Point { x, y: y_of(level) - 20.0 }

  stretched = stretched_ribs(show)
  swimming = swimming_ribs(middle, facing, show.time())
  lying = lying_ribs(swimming, middle.y + 46.0)
  ribs = List.filled_by(rib_count, i => {
    between(stretched[i], between(swimming[i], lying[i], resting), gathered)
  })

  neck = ribs[rib_count - 1]
  angle = (her.y - neck.top).atan2(her.x - neck.x)
  gaze = Point { x: mix(1.0, angle.cos(), turned), y: mix(0.0, angle.sin(), turned) }
  Seal { ribs, facing, face: Face { gaze, waking: turned }, resting }
}

// How many seconds the night has been over for, or 0 while it goes on.
fn over_for(show: Show) -> F64 {
  outcome = show.play.outcome() else return 0.0
  show.since(:ended(outcome)) else panic("the end of a night is always cued")
}

// It turns over as she crosses the middle of the yard. She stops where the night ends, so it then
// finishes the turn by itself.
fn facing_her(show: Show) -> F64 {
  following = 2.0 * ease(F64(show.play.hand().x), 500.0, 700.0) - 1.0
  mix(following, if following < 0.0 { -1.0 } else { 1.0 }, ease(over_for(show), 0.0, 0.6))
}

fn between(from: Rib, to: Rib, part: F64) -> Rib {
  Rib {
    x: mix(from.x, to.x, part),
    top: mix(from.top, to.top, part),
    bottom: mix(from.bottom, to.bottom, part),
    life: mix(from.life, to.life, part),
  }
}

fn stretched_ribs(show: Show) -> List<Rib> {
  pegs = peg_points(show.play)

  // A graph of how alive the skin is along its length.
  lives = List.filled_by(pegs.size, i => {
    Point { x: pegs[i].x, y: ease(show.since(:freed(i)) else 0.0, 0.0, 0.8) }
  })

  List.filled_by(rib_count, i => {
    part = along(i)
    x = mix(pegs[0].x - 24.0, pegs[pegs.size - 1].x + 50.0, part)
    life = y_along(lives, x)
    slack = ease(pegs.map(peg => (peg.x - x).abs()).min() else 0.0, -30.0, 80.0)
    ripple = life * 13.0 * (show.time() * 4.5 + x / 42.0).sin()
    width = 16.0 + 44.0 * ease(part, -0.05, 0.45) - 26.0 * ease(part, 0.75, 1.0)
    line = y_along(pegs, x) + ripple
    rags = 7.0 * scatter(i, 5) * (1.0 - life)
    Rib { x, top: line + mix(22.0 * slack, 20.0, life), bottom: line + 20.0 + width + rags, life }
  })
}
