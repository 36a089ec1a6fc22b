// The pearl, which hangs from the line on a long thread until she takes it.
import ../rules/play { Play }
import ../rules/show { Show }
import ./press { Press, circle, has_moved_to, star_path, y_of }
import ./washing { brush_ring, line_points, sparks, y_along }

pub fn print_thread(press: Press, play: Play) {
  spot = play.night.pearl else return
  top = y_along(line_points(play), F64(spot.x))
  press.limb(:silver, 0.8, "M{spot.x} {top}V{y_of(spot.height) - 14.0}")
}

pub fn print_pearl(press: Press, show: Show) {
  claim (pearl called) == (show.play.night.pearl is not none and not show.play.has_pearl)
  claim if show.play.night.pearl is some(place) { has_moved_to(place.x, place.height) }

  spot = show.play.night.pearl else return
  press.at(F64(spot.x), y_of(spot.height), () => {
    if not show.play.has_pearl { pearl(press, show.time()) }
    if show.since(:pearl_taken) is some(age) { sparks(press, age) }
  })
}

// The dark disc picks it out when something pale floats behind it.
fn pearl(press: Press, time: F64) {
  press.faded(0.6, () => press.fill(:black, circle(0.0, 0.0, 22.0)))
  brush_ring(press, time)
  press.shape(:silver, circle(0.0, 0.0, 14.0))
  press.fill(:foam, circle(-2.0, -2.0, 10.5))
  press.at(-7.0, -8.0, size: 1.0 + 0.3 * (time * 3.0).sin(), () => {
    press.fill(:foam, star_path(4, 12.0, 2.5))
  })
}
