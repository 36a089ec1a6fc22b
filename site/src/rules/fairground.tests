import ./helpers { spells }
import ./sea { Sea, tide_cycle }
import ./yard { Kind }

test "a quiet moment lasts at least 0.7 seconds, and the next is never 3.6 seconds away" {
  yard = each(Fairground.all).night().yard
  expect spells(yard, true).min() is some(shortest) and shortest >= 42
  expect spells(yard, false).max() is some(longest) and longest < 216
}

test "no quiet moment on the pier lasts a second" {
  expect spells(pier.yard, true).max() is some(longest) and longest < 60
}

test "a night begins with everything on something soft, and with one showman" {
  yard = each(Fairground.all).night().yard
  expect yard.things.all(thing => yard.surface_at(yard.spot(thing, Sea()).x).is_soft)
  expect yard.things.count(thing => thing.kind == :bed) == 1
}

test "patches and pegs run from left to right, and nothing drifts off the poster" {
  night = each(Fairground.all).night()
  patches = night.yard.patches
  for i in 1..patches.size { expect patches[i - 1].to <= patches[i].from }
  for i in 1..night.pegs.size { expect night.pegs[i - 1].x < night.pegs[i].x }
  for thing in night.yard.things { expect 85 + thing.swing <= thing.home <= 1115 - thing.swing }
}

test "on the first night, no one mistake can wake him" {
  yard = horse_fair.yard
  for tide in 0..tide_cycle {
    expect yard.things.count(thing => not yard.surface_under(thing, tide).is_soft) < 3
  }
}

test "the elephant doesn't land in the organ, or the horse in its foal" {
  (night, held, kinds) =
    each((pier, 174, [Kind.elephant, :organ]), (horse_fair, 720, [Kind.horse, :foal]))
  var sea = Sea()
  for _ in 0..held { sea.rise() }
  pair = night.yard.things.filter(thing => kinds.has(thing.kind))
  landings = pair.map(thing => night.yard.shadow(thing, sea).spot.x)
  expect (landings[0] - landings[1]).abs() >= 90
}
