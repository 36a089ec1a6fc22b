// Puts the whole poster together, once for each frame.
import browser
import ../rules/show { Show }
import ../rules/venue { Venue }
import ./clutter { print_clutter, print_kind, print_shadows }
import ./finale { flood_y, print_last_cast }
import ./flourishes { print_air_ring, print_flourishes }
import ./ground { print_ground }
import ./open_sea { print_open_sea, print_peeling }
import ./pearl { print_pearl, print_thread }
import ./press { Inking, Press, picture_box, poster_height, poster_width, press_for }
import ./reunion { print_reunion }
import ./seal { print_body, print_face }
import ./selkie { print_selkie }
import ./sisters { print_sisters }
import ./sky { print_frame, print_sheet, print_sky }
import ./skin { skin_in }
import ./skyline { print_skyline }
import ./washing { print_line, print_pegs, print_poles }
import ./water
import ./wear { print_stains, print_wear, trim }

// Whatever stays still through a night is printed once, on plates that each frame copies.
pub type Poster {
  venue: Venue,
  pixels_across: Int,
  press: Press,
  dry_plate: Press,
  drowned_plate: Press,
  wear_plate: Press,
}

pub fn Poster.new(canvas: HTMLCanvasElement, show: Show, pixels_across: Int) -> Poster {
  Poster {
    venue: show.venue,
    pixels_across,
    press: press_for(canvas, pixels_across),
    dry_plate: plate(pixels_across, :dry, press => print_scenery(press, show)),
    drowned_plate: plate(pixels_across, :drowned, press => print_scenery(press, show)),
    wear_plate: plate(pixels_across, :dry, press => {
      print_frame(press)
      print_wear(press)
    }),
  }
}

fn plate(pixels_across: Int, inking: Inking, print: fn(Press)) -> Press {
  press = press_for(document.create_element("canvas"), pixels_across).inked(inking)
  print(press)
  press
}

// The wear is the slowest plate to print, and is the same on every night.
pub fn Poster.follow(edit self, show: Show) {
  if @venue == show.venue { return }
  @venue = show.venue
  @dry_plate = plate(@pixels_across, :dry, press => print_scenery(press, show))
  @drowned_plate = plate(@pixels_across, :drowned, press => print_scenery(press, show))
}

pub fn Poster.is_fit_for(self, pixels_across: Int) -> Bool {
  @pixels_across == pixels_across
    and not [@press, @dry_plate, @drowned_plate, @wear_plate].any(press => press.is_wiped())
}

fn print_scenery(press: Press, show: Show) {
  backdrop = show.venue.backdrop()
  print_sheet(press)
  print_stains(press)
  press.inside(picture_box(), () => {
    print_sky(press)
    print_skyline(press, backdrop)
    print_poles(press)
    print_ground(press, show.play.night.yard, is_boarded: backdrop == :pier)
  })
}

fn Poster.stamp(self, source: Press) {
  @press.pen.draw_image(source.pen.canvas, 0, 0, poster_width, poster_height)
}

pub fn Poster.print(self, show: Show) {
  // Every figure of a night is in the cast, which is printed once for each side of the waterline.
  claim never uses Press.color except [
    print_cast,
    Poster.print_flooded,
    Poster.print_finale,
    Poster.print_closing,
    trim,
  ]
  claim before Poster.print_closing(_, _, _) { show.sisters() == 12 }

  @stamp(@dry_plate)
  if show.act == :finale {
    @print_finale(show)
  } else {
    @press.inside(picture_box(), () => @print_yard(show))
    @stamp(@wear_plate)
    if show.since_reunion() is some(age) { @print_closing(age, show.time()) }
  }

  trim(@press)
}

fn Poster.print_yard(self, show: Show) {
  surface = water.surface_y(show.play.sea.level)
  @print_flooded(surface, show.time(), press => print_cast(press, show))
}

fn Poster.print_finale(self, show: Show) {
  @print_flooded(max(flood_y(show.flood()), -40.0), show.time(), press => {
    print_frame(press)
    if press.inking == :dry { @stamp(@wear_plate) }
    print_last_cast(press, show)
  })

  if show.since_overflow() is some(age) {
    print_peeling(@press, age, () => print_open_sea(@press, age, show.time()))
  }
}

fn Poster.print_closing(self, age: F64, time: F64) {
  print_peeling(@press, age, () => print_reunion(@press, time))
}

// Brings the sea up to `surface`, and prints some figures in the inks of each side of it.
fn Poster.print_flooded(self, surface: F64, time: F64, print_figures: fn(Press)) {
  line = water.waterline(surface, time)
  @press.inside(water.above(line), () => print_figures(@press))
  @press.inside(water.below(line), () => {
    @stamp(@drowned_plate)
    water.print_depths(@press, surface, time)
    print_figures(@press.inked(:drowned))
  })

  water.print_surface(@press, line)
}

fn print_cast(press: Press, show: Show) {
  // No thing covers the skin's face, her or a peg.
  claim before print_kind(_, _, _, _) {
    print_face never called and print_selkie never called and print_pegs never called
  }

  // The skin's body is behind the things and their shadows, until it's lying in the dry yard.
  claim before print_shadows(_, _) { (print_body called) == (show.play.sea.level > 0) }
  claim before print_kind(_, _, _, _) { (print_body called) == (show.play.sea.level > 0) }

  // Her sisters are only in the sea, and behind every other figure.
  claim before print_sisters(_, count, _) {
    press.inking == :drowned
      and show.play.sea.level > 0
      and show.sisters() == count
      and Press.color never called
  }

  // No figure comes after the pearl.
  claim print_pearl.calls.size == 1
  claim after print_pearl(_, _) returned _ { Press.color never called }

  skin = skin_in(show)
  is_dry = show.play.sea.is_dry()
  if press.inking == :drowned and not is_dry and show.sisters() is some(count) {
    print_sisters(press, count, show.time())
  }

  print_thread(press, show.play)
  print_line(press, show.play, show.time())
  if not is_dry { print_body(press, skin, show.time()) }
  print_shadows(press, show.play)
  print_clutter(press, show.play, show.time())
  if is_dry { print_body(press, skin, show.time()) }
  print_face(press, skin, show.time())
  print_air_ring(press, show.play)
  print_selkie(press, show.play, show.is_holding(), show.time())
  print_pegs(press, show)
  print_flourishes(press, show)
  print_pearl(press, show)
}
