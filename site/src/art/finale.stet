// The last flood, which overflows the frame. She rises through it, and the skin closes round her.
// `flood` is how many seconds it has been coming in.
import math { tau }
import ../rules/show { Show }
import ../rules/yard { draft }
import ./clutter { print_kind }
import ./press { Point, Press, ease, poster_height, star_path, y_of }
import ./seal { Seal, print_body, print_face, swimmer }
import ./selkie { Pose, woman }
import ./washing { print_line }

// She and the skin become one here, and she stays here while the poster peels.
pub const meeting = Point { x: 600.0, y: 410.0 }
const meeting_time = 4.2

pub fn flood_y(flood: F64) -> F64 { poster_height + 20.0 - 185.0 * flood }

pub fn print_last_cast(press: Press, show: Show) {
  claim before print_body(_, _, _) { print_kind never called }
  claim before print_kind(_, _, _, _) { print_face never called and woman never called }

  (play, flood) = (show.play, show.flood())
  press.at(600.0, 796.0, () => {
    press.letter(:red, 42.0, "POSITIVELY HER LAST APPEARANCE", widest: 940.0)
  })

  skin = circling_skin(flood, show.time())
  print_line(press, play, show.time())
  print_body(press, skin, show.time())
  for thing in play.night.yard.things {
    spot = play.night.yard.spot(thing, play.sea)
    y = min(y_of(spot.height), flood_y(flood) + F64(draft))
    press.at(F64(spot.x), y, () => print_kind(press, thing.kind, 0, show.time()))
  }

  print_face(press, skin, show.time())
  if flood < meeting_time { print_her(press, flood, show.time()) }
  print_flash(press, flood)
}

fn print_flash(press: Press, flood: F64) {
  flash =
    ease(flood, meeting_time - 0.35, meeting_time) - ease(flood, meeting_time, meeting_time + 0.7)
  press.at(meeting.x, meeting.y, turn: flood, size: flash, () => {
    press.fill(:foam, star_path(14, 240.0, 110.0))
  })
}

fn print_her(press: Press, flood: F64, time: F64) {
  feet = (flood_y(flood) + 76.0).clamp(meeting.y + 70.0, 728.0)
  pose = Pose { time, afloat: ease(flood, 1.0, 1.5), is_holding: flood > 0.0 }
  press.at(meeting.x, feet, () => woman(press, pose))
}

fn circling_skin(flood: F64, time: F64) -> Seal {
  closing = min(flood / meeting_time, 1.0).pow(1.4)
  angle = tau * closing
  radius = 1.0 - closing.powi(4)
  x = meeting.x + 300.0 * radius * angle.sin()
  y = meeting.y - 100.0 * radius * angle.cos()
  swimmer(Point { x, y }, (3.0 * angle.cos()).clamp(-1.0, 1.0), time)
}
