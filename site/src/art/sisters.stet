// The sisters that she has freed on this tour, who come in with the phantom sea.
import ./press { Point, Press }
import ./seal { print_sister }

// They keep to two rows, above the ground and below whatever floats at the crest, so that each can
// be counted there. The first are in the middle.
pub fn station(index: Int, time: F64) -> Point {
  rank = (index + 1) / 2
  side = if index % 2 == 0 { 1.0 } else { -1.0 }
  Point {
    x: 600.0 + side * 78.0 * F64(rank) + 12.0 * (0.7 * time + F64(index)).sin(),
    y: (if rank % 2 == 0 { 500.0 } else { 580.0 }) + 7.0 * (1.1 * time + 2.0 * F64(index)).sin(),
  }
}

pub fn print_sisters(press: Press, count: Size, time: F64) {
  for i in 0..count {
    place = station(i, time)
    facing = if i % 2 == 0 { -1.0 } else { 1.0 }
    press.at(place.x, place.y, size: 0.38, () => print_sister(press, facing, time + F64(i)))
  }
}
