import ./night { Night, Peg }
import ./playable { Playable }
import ./yard { Patch, Spot, Thing, Yard }

// Plays one breath in a yard with `loud` drums on bare ground. Holding takes the pearl after 286
// ticks, and the only peg after 336.
fn Tour.breathe(self, ticks: Int, loud: Size = 0, has_pearl: Bool = false) -> Tour {
  drums = List.filled(loud, Thing { kind: :drum, home: 200, swing: 90, beats: 1, phase: 0 })
  night = Night {
    yard: Yard { patches: [], things: drums },
    pegs: [Peg { x: 400, height: 470 }],
    breath: 720,
    pearl: Spot { x: 300, height: if has_pearl { 470 } else { 600 } },
  }

  var play = Play(night, clatters: @clatters, breaths_spent: @breaths_spent)
  play.breathe(ticks)
  @after(play)
}

test "a win frees a sister and gives three fresh breaths, but he remembers the clatters" {
  tour = Tour {}.breathe(60, loud: 1)
  expect tour == Tour { clatters: 1, breaths_spent: 1 }
  expect tour.breathe(400) == Tour { night: 2, clatters: 1, best: 1 }
}

test "the third clatter of a tour ends it, and leaves only the best" {
  expect Tour { night: 2, clatters: 1, best: 1 }.breathe(60, loud: 2) == Tour { number: 2, best: 1 }
}

test "winning with the pearl makes him forget one clatter, if he has any" {
  (brought, made, has_pearl, left) =
    each((2, 0, true, 1), (2, 0, false, 2), (0, 0, true, 0), (0, 1, true, 0), (0, 2, true, 1))
  tour = Tour { night: 3, clatters: brought, best: 2 }
  expect tour.breathe(400, loud: made, has_pearl: has_pearl)
    == Tour { night: 4, clatters: left, best: 3 }
}

test "the pearl does nothing before the win" {
  tour = Tour { night: 3, clatters: 2, best: 2 }
  expect tour.breathe(290, has_pearl: true) == Tour { ..tour, breaths_spent: 1 }
  expect tour.breathe(400, loud: 1, has_pearl: true) == Tour { number: 2, best: 2 }
}

test "the twelfth win ends a tour, and so does dawn, which doesn't lower the best" {
  var tour = Tour { night: 12, clatters: 2, breaths_spent: 2, best: 11 }.breathe(400)
  for breaths_spent in 0..3 {
    expect tour == Tour { number: 2, breaths_spent, best: 12 }
    tour = tour.breathe(60)
  }

  expect tour == Tour { number: 3, best: 12 }
}

test "a tab that's behind can't save over a clatter, and one that's ahead makes up a failed save" {
  (behind, ahead) = (Tour {}, Tour { night: 3, best: 2 })
  var saved = Tour { clatters: 1 }
  expect not saved.record(behind, behind.breathe(400))
  expect saved == Tour { clatters: 1 }
  expect saved.record(ahead, ahead.breathe(400))
  expect saved == Tour { night: 4, best: 3 }
}
