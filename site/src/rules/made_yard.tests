import ./helpers { spells }

test "a made-up yard begins quiet, with one bed, and its quiet moments keep time" (
  seed: Int,
  count: Crowd,
) {
  longest_quiet = each(59, 110)
  var rng = random.new(seed)
  yard = make_yard(edit rng, count, longest_quiet)
  expect yard.things.size == count and yard.things.count(thing => thing.kind == :bed) == 1
  expect yard.things.all(thing => yard.surface_under(thing, 0).is_soft)
  expect spells(yard, true).all(length => 42 <= length <= longest_quiet)
  expect spells(yard, false).max() is some(longest) and longest < 216
}

test "in a made-up yard, no patches overlap, and each thing can clatter and stays on the poster" (
  seed: Int,
  count: Crowd,
) {
  var rng = random.new(seed)
  yard = make_yard(edit rng, count, 59)
  for i in 1..yard.patches.size { expect yard.patches[i - 1].to <= yard.patches[i].from }
  for thing in yard.things {
    expect 85 + thing.swing <= thing.home <= 1115 - thing.swing
    expect List.filled_by(tide_cycle, tide => yard.surface_under(thing, tide).is_soft).has(false)
  }
}
