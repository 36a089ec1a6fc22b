// The six fairgrounds between the horse fair and the sea. six_nights.stet proves that each can be
// won, so a change here that makes one unfair fails `stet prove`.
import ./night { Height, Night, Peg }
import ./sea { ticks_a_second, tide_cycle }
import ./yard { Across, Patch, Thing, Yard }

pub type Fairground = horse_fair | market | menagerie | steam_fair | moor | pier

pub fn Fairground.next(self) -> Fairground? { Fairground.all.get(Int(self) + 1) }

pub fn Fairground.night(self) -> Night {
  claim 12 * ticks_a_second <= result.breath <= 18 * ticks_a_second

  match self {
    :horse_fair => horse_fair
    :market => market
    :menagerie => menagerie
    :steam_fair => steam_fair
    :moor => moor
    :pier => pier
  }
}

fn keeps_apart(things: [Thing], gap: Int) -> Bool {
  for tide in 0..tide_cycle {
    places = things.map(thing => thing.x_at(tide)).sorted()
    for i in 1..places.size {
      if places[i] - places[i - 1] < gap { return false }
    }
  }

  true
}

const shadows_never_merge: Bool =
  Fairground.all.all(fairground => keeps_apart(fairground.night().yard.things, 90))

// The tide alone places a shadow, so this covers every moment of every night.
claim shadows_never_merge

fn straw(from: Across, to: Across) -> Patch { Patch { from, to, surface: :straw } }
fn canvas(from: Across, to: Across) -> Patch { Patch { from, to, surface: :canvas } }
fn crates(from: Across, to: Across) -> Patch { Patch { from, to, surface: :crates } }
fn peg(x: Across, height: Height) -> Peg { Peg { x, height } }
fn iron_peg(x: Across, height: Height) -> Peg { Peg { x, height, is_stubborn: true } }

// At the crest she passes every peg before she's short of air, so all that there is to learn is
// when to let go. If she never does, her air runs out with the horse and the cymbals over the
// cobbles.
const horse_fair = Night {
  breath: 18 * ticks_a_second,
  pegs: [peg(380, 474), peg(600, 460), peg(820, 474)],
  yard: Yard {
    patches: [straw(110, 420), straw(520, 760), straw(880, 1130)],
    things: [
      Thing { kind: :horse, home: 350, swing: 100, beats: 1, phase: 615 },
      Thing { kind: :foal, home: 150, swing: 60, beats: 1, phase: 690 },
      Thing { kind: :cymbals, home: 660, swing: 130, beats: 1, phase: 600 },
      Thing { kind: :bed, home: 960, swing: 100, beats: 1, phase: 700 },
    ],
  },
}

// The line sags below the crest, so she has to let out a little air to dip.
const market = Night {
  breath: 14 * ticks_a_second,
  pegs: [peg(310, 455), peg(500, 390), peg(700, 390), peg(890, 455)],
  yard: Yard {
    patches: [straw(60, 230), canvas(350, 540), straw(660, 830), canvas(950, 1140)],
    things: [
      Thing { kind: :bed, home: 170, swing: 80, beats: 3, phase: 680 },
      Thing { kind: :cymbals, home: 460, swing: 100, beats: 1, phase: 340 },
      Thing { kind: :horse, home: 720, swing: 80, beats: 1, phase: 260 },
      Thing { kind: :drum, home: 1020, swing: 90, beats: 1, phase: 0 },
    ],
  },
}

const menagerie = Night {
  breath: 14 * ticks_a_second,
  pegs: [peg(300, 375), peg(450, 375), peg(600, 395), iron_peg(750, 425), iron_peg(900, 470)],
  yard: Yard {
    patches: [
      straw(70, 270), crates(270, 350), canvas(420, 580), crates(640, 710), straw(710, 860),
      straw(970, 1140),
    ],
    things: [
      Thing { kind: :elephant, home: 200, swing: 90, beats: 1, phase: 340 },
      Thing { kind: :cymbals, home: 460, swing: 80, beats: 3, phase: 220 },
      Thing { kind: :lion, home: 740, swing: 80, beats: 3, phase: 320 },
      Thing { kind: :bed, home: 1030, swing: 80, beats: 2, phase: 0 },
    ],
  },
}

const steam_fair = Night {
  breath: 12 * ticks_a_second,
  pegs: [peg(300, 450), peg(420, 375), peg(540, 440), peg(660, 440), peg(780, 375), peg(900, 450)],
  yard: Yard {
    patches: [
      canvas(50, 190), straw(290, 440), crates(440, 510), straw(560, 720), canvas(800, 930),
      straw(1010, 1150),
    ],
    things: [
      Thing { kind: :organ, home: 160, swing: 60, beats: 3, phase: 600 },
      Thing { kind: :horse, home: 390, swing: 60, beats: 1, phase: 560 },
      Thing { kind: :bed, home: 610, swing: 60, beats: 3, phase: 360 },
      Thing { kind: :cymbals, home: 820, swing: 70, beats: 3, phase: 240 },
      Thing { kind: :drum, home: 1040, swing: 60, beats: 3, phase: 40 },
    ],
  },
}

const moor = Night {
  breath: 12 * ticks_a_second,
  wind: 40,
  pegs: [peg(300, 430), peg(420, 405), peg(540, 390), peg(660, 390), peg(780, 405), peg(900, 430)],
  yard: Yard {
    patches: [
      crates(50, 110), straw(110, 260), canvas(340, 470), straw(540, 670), canvas(760, 890),
      crates(930, 1000), straw(1000, 1150),
    ],
    things: [
      Thing { kind: :horse, home: 155, swing: 60, beats: 1, phase: 180 },
      Thing { kind: :dumbbell, home: 385, swing: 60, beats: 3, phase: 280 },
      Thing { kind: :cannon, home: 620, swing: 70, beats: 3, phase: 700 },
      Thing { kind: :cymbals, home: 800, swing: 80, beats: 3, phase: 0 },
      Thing { kind: :bed, home: 1040, swing: 70, beats: 3, phase: 80 },
    ],
  },
}

const pier = Night {
  breath: 14 * ticks_a_second,
  wind: 26,
  pegs: [
    peg(300, 440), peg(400, 395), peg(500, 400), iron_peg(600, 450), peg(700, 400), peg(800, 395),
    iron_peg(900, 440),
  ],
  yard: Yard {
    patches: [
      straw(50, 180), canvas(260, 370), crates(370, 430), straw(470, 590), canvas(660, 770),
      straw(850, 970), canvas(1050, 1150),
    ],
    things: [
      Thing { kind: :bed, home: 150, swing: 60, beats: 3, phase: 320 },
      Thing { kind: :cymbals, home: 310, swing: 60, beats: 3, phase: 340 },
      Thing { kind: :elephant, home: 540, swing: 60, beats: 1, phase: 20 },
      Thing { kind: :organ, home: 740, swing: 40, beats: 2, phase: 620 },
      Thing { kind: :horse, home: 940, swing: 40, beats: 3, phase: 680 },
      Thing { kind: :drum, home: 1070, swing: 40, beats: 3, phase: 680 },
    ],
  },
}
