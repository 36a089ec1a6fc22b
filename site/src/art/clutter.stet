// Everything that floats, where the rules say that it is, and the shadows that say where it will
// land.
import ../rules/play { Play, clatters_to_wake }
import ../rules/yard { Kind, Shadow, Thing }
import ./animals
import ./press { Point, Press, ease, has_moved_to, oval, path_through, star_path, y_of }
import ./props

pub fn print_clutter(press: Press, play: Play, time: F64) {
  claim print_thing.calls.size == play.night.yard.things.size
  claim before print_thing(_, thing, its_play, _) {
    thing == play.night.yard.things[print_thing.calls.size] and identical(its_play, play)
  }

  for thing in play.night.yard.things { print_thing(press, thing, play, time) }
}

fn print_thing(press: Press, thing: Thing, play: Play, time: F64) {
  spec place = play.night.yard.spot(thing, play.sea)
  claim has_moved_to(place.x, place.height)
  claim print_kind(kind: thing.kind) called

  yard = play.night.yard
  spot = yard.spot(thing, play.sea)
  afloat = ease(F64(spot.height - yard.shadow(thing, play.sea).spot.height), 0.0, 60.0)
  rock = 0.09 * afloat * (time * 1.4 + F64(thing.home)).sin()
  press.at(F64(spot.x), y_of(spot.height), turn: rock, () => {
    print_kind(press, thing.kind, play.clatters, time)
    if thing.kind == :bed and play.clatters < clatters_to_wake { snores(press, time) }
  })
}

pub fn print_kind(press: Press, kind: Kind, clatters: Int, time: F64) {
  breathing = 1.0 + 0.018 * (time * 1.5).sin()
  match kind {
    :bed => props.bed(press, clatters, time)
    :horse => press.at(0.0, 0.0, up: breathing, () => animals.horse(press))
    :foal => press.at(0.0, 0.0, size: 0.66, up: breathing, () => animals.horse(press))
    :lion => press.at(0.0, 0.0, up: breathing, () => animals.lion(press))
    :elephant => press.at(0.0, 0.0, up: breathing, () => animals.elephant(press))
    :cymbals => props.cymbals(press)
    :drum => props.drum(press)
    :organ => props.organ(press)
    :dumbbell => props.dumbbell(press)
    :cannon => props.cannon(press)
  }
}

pub fn snores(press: Press, time: F64) {
  for i in 0..3 {
    age = (time * 0.3 + F64(i) / 3.0).floor_mod(1.0)
    press.faded(4.0 * age * (1.0 - age), () => {
      press.at(30.0 * age - 22.0, -84.0 - 54.0 * age, size: 0.5 + age, () => {
        press.letter(:paper, 20.0, "z")
      })
    })
  }
}

pub fn print_shadows(press: Press, play: Play) {
  claim print_shadow.calls.size == play.night.yard.things.size
  claim before print_shadow(_, shadow) {
    shadow == play.night.yard.shadow(play.night.yard.things[print_shadow.calls.size], play.sea)
  }

  yard = play.night.yard
  for thing in yard.things {
    shadow = yard.shadow(thing, play.sea)
    if yard.is_adrift(thing, play.sea) {
      press.dots(if shadow.is_loud() { :alarm } else { :paper }, 3.5, 11.0, way_down(play, thing))
    }

    print_shadow(press, shadow)
  }
}

// The line that a thing will sink along. It starts from the ground, so that its dots stay put.
fn way_down(play: Play, thing: Thing) -> Text {
  var sea = copy play.sea, points = List<Point>()
  while not sea.is_dry() {
    spot = play.night.yard.spot(thing, sea)
    points.push(Point { x: F64(spot.x), y: y_of(spot.height) })
    for _ in 0..8 { sea.drain() }
  }

  path_through(points.reversed())
}

// A warning is spiked as well as red, for eyes that can't tell red from green. The mark in the
// middle is the point that counts.
fn print_shadow(press: Press, shadow: Shadow) {
  claim has_moved_to(shadow.spot.x, shadow.spot.height)
  claim (Press.fill(ink: :alarm) called) == (shadow.mark == :solid)
  claim (Press.line(ink: :alarm) called) == (shadow.mark == :outline)

  diamond = "M0 -6L7 0L0 6L-7 0Z"
  press.at(F64(shadow.spot.x), y_of(shadow.spot.height), () => match shadow.mark {
    :plain => {
      press.faded(0.8, () => press.fill(:black, oval(0.0, 0.0, 38.0, 10.0)))
      press.fill(:foam, diamond)
    }
    // It's larger, to show round a thing that lies on it, and it's dark inside, or else red
    // cobbles would make it look solid.
    :outline => {
      press.at(0.0, 0.0, up: 0.5, () => {
        spikes = star_path(12, 64.0, 44.0)
        press.faded(0.8, () => press.fill(:black, spikes))
        press.line(:foam, 11.0, spikes)
        press.line(:alarm, 7.5, spikes)
      })

      press.fill(:foam, diamond)
    }
    :solid => {
      press.at(0.0, 0.0, up: 0.42, () => {
        press.line(:foam, 6.0, star_path(12, 50.0, 31.0))
        press.fill(:alarm, star_path(12, 50.0, 31.0))
      })

      press.at(0.0, -12.0, () => press.letter(:foam, 36.0, "!"))
    }
  })
}
