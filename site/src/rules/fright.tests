// These try how long her breaths are: the usual ones first, then the night's limit, and then her
// last.
import ./helpers { night_with }
import ./made_night { make_night }
import ./night { Peg, lap }
import ./play { Outcome }
import ./playable { Playable }
import ./show { Show }
import ./tour { Tour }
import ./understudy { wants_to_rise }
import ./venue { Venue }
import ./yard { Spot }

// How many ticks she can hold for before her air is gone.
fn Play.length(self) -> Int {
  var play = self, ticks = 0
  while play.can_hold() {
    play.move(true)
    ticks += 1
  }

  ticks
}

test "each clatter takes two seconds from the breaths that she draws after it, if she can fear" {
  (most_fright, breaths) = each((240, [1200, 1080, 960]), (180, [1200, 1080, 1020]), (0, [1200; 3]))

  // She brings a clatter, so that the shortest of these isn't her last breath.
  brought = each(0, 1)
  var play = start_with_fright(night_with(2), clatters: brought, most_fright: most_fright)
  for breath in breaths[brought..brought + 2] {
    expect (play.air, play.fright) == (breath, 1200 - breath)
    play.breathe(60)
  }

  expect play.outcome() == if brought == 1 { some(Outcome.woken) } else { none }
}

test "a breath that ran out isn't drawn again, or shortened, until the button is up" {
  var play = start_with_fright(night_with(2, pegs: [Peg { x: 400, height: 600 }]), most_fright: 240)
  play.press_for(1500)
  expect play.sea.is_dry() and (play.clatters, play.air, play.fright) == (1, 0, 0)
  play.move(false)
  expect (play.air, play.fright) == (1080, 120)
}

test "more clatters than wake him leave her no less air than two" {
  var play =
    start_with_fright(Night { ..night_with(0), breath: 480 }, clatters: 2, most_fright: 240)
  play.breathe(60)
  expect (play.outcome(), play.clatters, play.air) == (:woken, 5, 240)
}

test "on the first night of a tour, a clatter a breath takes her from 13 seconds to 11 and 9" {
  var play = Venue.tour(Tour {}).start()
  for (breath, seconds) in [(1, 13), (2, 11), (3, 9)] {
    expect (play.breath_number(), play.length()) == (breath, seconds * 60)
    play.land(1)
  }
}

test "a pearl gives two seconds back, but only from the next night on" {
  tour = Tour { night: 3, clatters: 2, best: 2 }
  var play = Venue.tour(tour).start()
  expect (play.night.breath, play.length()) == (17 * 60, 13 * 60)
  play.brush_until(now => now.has_pearl)
  play.land(0)
  expect (play.breath_number(), play.length()) == (2, 13 * 60)

  play.brush_until(now => now.is_skin_free())
  play.land(0)
  expect (play.outcome(), play.air) == (:won, 13 * 60)
  next = Venue.tour(tour.after(play)).start()
  expect (next.night.breath, next.length()) == (17 * 60, 15 * 60)
}

test "without the pearl, the next night's breath is just as short" {
  tour = Tour { night: 3, clatters: 2, best: 2 }
  var play = Venue.tour(tour).start()
  play = start_with_fright(
    Night { ..play.night, pearl: none },
    clatters: 2,
    most_fright: play.most_fright,
  )
  play.brush_until(now => now.is_skin_free())
  play.land(0)
  expect tour.after(play).night == 4 and Venue.tour(tour.after(play)).start().length() == 13 * 60
}

test "a clatter takes nothing from a breath that she holds on to, and two seconds from the next" {
  var play = Venue.tour(Tour { night: 9, best: 8 }).start()
  play.float_until(1)
  held = 18 * 60 - play.air
  while play.clatters == 0 { play.move(false) }
  expect not play.sea.is_dry() and held + play.length() == 18 * 60
  play.land(0)
  expect (play.clatters, play.breath_number(), play.length()) == (1, 2, 16 * 60)
}

test "the six nights have no fright, and nor has the understudy" {
  var play = Venue.fair(:horse_fair).start()
  play.land(2)
  expect (play.clatters, play.fright, play.length()) == (2, 0, 18 * 60)
  play = Show.rehearsal(:tour(Tour { night: 12, clatters: 2, best: 11 })).play
  expect (play.fright, play.length()) == (0, 17 * 60)
  expect Venue.tour(Tour { number: 2, best: 11 }).start().length() == 17 * 60
}

// Each has a full breath of 12 seconds, and the understudy's usual presses need more than 8.
test "two clatters take four seconds if the understudy can still win, and less if she can't" {
  (number, night, seconds) = each((1, 2, [12, 10, 8]), (4, 8, [12, 10, 9]), (40, 5, [12, 10, 10]))
  for clatters in 0..3 {
    expect Venue.tour(Tour { number, night, clatters }).start().length() == seconds[clatters] * 60
  }
}

test "few nights of the first 50 tours spare her any fright" {
  set_time_limit(120s)
  limits = List.filled_by(600, i => most_fright(make_night(i / 12 + 1, i % 12 + 1)))
  expect [4, 3, 2].map(seconds => limits.count(limit => limit == seconds * 60)) == [569, 27, 4]
}

// Her hand is in reach of the high peg after 186 ticks, so four seconds will do and three won't.
test "on her last breath, fright takes just the whole seconds that she can win without" {
  (clatters, breath, left) =
    each((2, 9, 5), (2, 8, 4), (2, 7, 4), (2, 5, 4), (1, 7, 5), (1, 5, 4), (1, 4, 4), (0, 7, 7))
  pearl = each(none, some(Spot { x: 300, height: 600 }))
  night = Night { ..night_with(3), breath: breath * 60, pearl }
  var play = start_with_fright(night, clatters: clatters, breaths_spent: 1, most_fright: 240)
  expect play.air == (breath - 2 * clatters) * 60
  play.breathe(51)

  // Neither waiting nor a tap in the shallows changes it.
  for _ in 0..2 {
    expect (play.breath_number(), play.air, play.fright) == (3, left * 60, (breath - left) * 60)
    play.breathe(50)
  }
}

test "if no presses can win in silence, her last breath is whole, once the button is up" {
  // One drum always clatters. She could dip for the lower peg, but floats over it.
  var play = start_with_fright(
    night_with(2, pegs: [Peg { x: 400, height: each(400, 600) }]),
    most_fright: 240,
  )
  play.breathe(60)
  play.press_for(1500)
  expect (play.breath_number(), play.clatters, play.air, play.fright) == (3, 2, 0, 120)
  play.move(false)
  expect (play.air, play.fright) == (1200, 0)

  // The breath that she draws once the night is over is like any other.
  play.breathe(60)
  expect (play.outcome(), play.air, play.fright) == (:woken, 960, 240)
}

const twelfth_tour = Tour { number: 12, night: 6, best: 5 }

test "two clatters on tour 12's night 6 leave her the nine seconds that her last breath needs" {
  var play = Venue.tour(twelfth_tour).start()
  play.breathe(54)
  play.breathe(126)
  expect (play.night.breath, play.breath_number(), play.clatters) == (12 * 60, 3, 2)
  expect play.pegs_freed() == 0 and play.length() == 9 * 60 and play.has_a_silent_win()

  // Coming back puts the yard as it began, where eight will do.
  play = Venue.tour(twelfth_tour.after(play)).start()
  expect (play.breath_number(), play.clatters, play.length()) == (3, 2, 8 * 60)
}

test "on tour 4's night 8, her last breath is let off two seconds, but not once she comes back" {
  tour = Tour { number: 4, night: 8, best: 7 }
  var play = Venue.tour(tour).start()
  play.breathe(54)
  play.breathe(162)
  expect (play.night.breath, play.breath_number(), play.clatters) == (12 * 60, 3, 2)
  expect play.length() == 11 * 60
  expect Venue.tour(tour.after(play)).start().length() == 9 * 60
}

// Whether a careful player wins with no more clatters, by setting off from some step of her lap.
// They change the button six times a second at most, and leave any pearl and `spare` ticks of air.
fn Play.has_a_silent_win(self, spare: Int = 0) -> Bool {
  var start = self
  for _ in 0..lap {
    start.move(false)
    if start.step % 20 != 0 { continue }
    var play = copy start, is_down = true
    while play.outcome() is none and play.breaths_spent == @breaths_spent {
      play.move(is_down and play.air > spare)
      if play.step % 10 == 0 { is_down = wants_to_rise(play, aim: -15, wants_pearl: false) }
    }

    if play.outcome() == :won and play.clatters == @clatters { return true }
  }

  false
}

fn Play.expect_a_fair_last_breath(self) {
  if @outcome() is not none { return }
  expect @breath_number() == 3 and @length() == @night.breath - @fright
  expect @fright % 60 == 0 and @fright <= min(120 * @clatters, @most_fright)
  expect @fright == 0 or @has_a_silent_win()

  // Nor is she let off a second that she could have done without.
  expect @fright == min(120 * @clatters, @most_fright) or not @has_a_silent_win(spare: 60)
}

test "wherever two breaths have left the current, fright leaves her a way to win on her last" {
  var start = Venue.tour(Tour { number: each(1..=12), night: each(1..=12) }).start()
  start.breathe(54)
  for ticks in 54..400 by 24 {
    var play = copy start
    play.breathe(ticks)
    play.expect_a_fair_last_breath()
  }
}

type Ticks = Int where 0 <= it <= 900

test "it does so with any pegs out, on any tour, and when she has come back to the night" (
  tour: Tour,
  brushing: [Ticks; 2],
  loud: [Bool; 2],
) {
  var play = Venue.tour(tour).start()
  for breath in tour.breaths_spent..2 {
    while play.can_hold() and play.sea.level <= 100 { play.move(true) }
    for _ in 0..brushing[breath] { play.move(wants_to_rise(play) or play.sea.level < 150) }
    while play.can_hold() and play.loud_shadows() != (if loud[breath] { 1 } else { 0 }) {
      play.move(true)
    }

    play.drain()
    play.move(false)
  }

  play.expect_a_fair_last_breath()
}
