const cymbals = Thing { kind: :cymbals, home: 300, swing: 100, beats: 1, phase: 0 }
const horse = Thing { kind: :horse, home: 700, swing: 100, beats: 1, phase: 360 }

// After 180 ticks of current, the cymbals are bound for x = 400 and the horse for x = 600.
const paddock = Yard {
  patches: [
    Patch { from: 250, to: 350, surface: :straw },
    Patch { from: 380, to: 420, surface: :crates },
    Patch { from: 580, to: 720, surface: :canvas },
  ],
  things: [cymbals, horse],
}

fn risen(ticks: Int) -> Sea {
  var sea = Sea()
  for _ in 0..ticks { sea.rise() }
  sea
}

test "a patch includes its left edge and not its right" {
  expect [249, 250, 349, 350].map(x => paddock.surface_at(x)) == [:bare, :straw, :straw, :bare]
}

test "things that lay at different heights float at the same one" {
  expect paddock.things.map(thing => paddock.spot(thing, Sea()).height) == [12, 34]
  expect paddock.things.map(thing => paddock.spot(thing, risen(100)).height) == [156, 156]
}

test "each thing lands on its shadow, and only the one on the crates clatters" {
  var sea = risen(230)
  on_crates = Spot { x: 400, height: 44 }
  on_canvas = Spot { x: 600, height: 34 }
  expect paddock.shadow(cymbals, sea) == Shadow { spot: on_crates, mark: :solid }
  expect paddock.shadow(horse, sea) == Shadow { spot: on_canvas, mark: :plain }
  expect paddock.spot(cymbals, sea).x < 400

  var clatters = 0
  while not sea.is_dry() { clatters += paddock.settle(edit sea) }
  expect clatters == 1
  expect paddock.things.map(thing => paddock.spot(thing, sea)) == [on_crates, on_canvas]
  expect paddock.things.map(thing => paddock.shadow(thing, sea).mark) == [:outline, :plain]
}

test "a thing that's only lifted in the shallows goes back on bare ground quietly" {
  bare = Yard { patches: [], things: [cymbals] }
  var sea = risen(50)
  expect bare.spot(cymbals, sea) == Spot { x: 300, height: 56 }
  while not sea.is_dry() { expect bare.settle(edit sea) == 0 }
  expect bare.loud_shadows(risen(51)) == 1
}
