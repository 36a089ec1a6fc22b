import ./fairground { Fairground }
import ./night { Night }
import ./search { thrifty_part }
import ./tour { Tour }
import ./understudy { wants_to_rise }
import ./what_if { drained }
import ./yard { Shadow, Spot }

fn Show.wait(edit self, ticks: Int) -> List<Cue> {
  var cues = List<Cue>()
  for _ in 0..ticks { cues.append(@tick()) }
  cues
}

fn on_straw(x: Int) -> Shadow { Shadow { spot: Spot { x, height: 12 }, mark: :plain } }
fn on_cobbles(x: Int) -> Shadow { Shadow { spot: Spot { x, height: 0 }, mark: :solid } }

test "each peg is cued as it's freed, and the skin with the last" {
  var show = Show.night(:fair(:horse_fair))
  show.press()
  expect show.wait(545) == [:freed(0), :freed(1)]
  expect show.wait(61) == [:freed(2), :skin_freed]
  expect show.since(:skin_freed) == 1.0
  expect show.wait(474) == [:gasped]
}

test "each landing is cued once, the highest first" {
  var show = Show.night(:fair(:horse_fair))
  show.press()
  expect show.wait(300) == []
  show.release()
  expect show.wait(300) == [
    :landed(:foal, on_straw(207)),
    :landed(:bed, on_straw(1052)),
    :landed(:horse, on_cobbles(446)),
    :landed(:cymbals, on_cobbles(779)),
  ]
}

test "a press just after the night ends doesn't skip its bill" {
  var show = Show.night(:fair(:horse_fair))
  while show.play.outcome() is none {
    if show.play.sea.is_dry() { show.press() }
    if show.play.sea.is_stirred() { show.release() }
    _ = show.tick()
  }

  show.press()
  expect show.bill() is none
  _ = show.wait(72)
  expect show.bill() == :result(:dawn)
}

// Plays a night through the button, as the understudy would with as little air, and presses on
// past its bill.
fn Show.win(edit self) {
  for is_down in thrifty_part(@play.night, @play.fright) {
    if is_down { @press() } else { @release() }
    _ = @tick()
  }

  _ = @wait(if @sisters() == 12 { 360 } else { 72 })
  expect @bill() == :result(:won)
  @press()
}

test "the one button goes through all six nights and the ending, and back to the title" {
  var show = Show.title(:fair(:horse_fair))
  show.press()
  for fairground in Fairground.all {
    expect (show.venue, show.bill()) == (:fair(fairground), :opening)
    show.win()
  }

  // Letting go of the last breath too soon only starts it again.
  for (held, bill) in [(299, Bill.last_breath), (300, Bill.farewell)] {
    show.press()
    _ = show.wait(held)
    show.release()
    _ = show.wait(360)
    expect show.bill() == bill
  }

  show.press()
  expect (show.venue, show.bill()) == (:fair(:horse_fair), :title)
}

test "the one button goes through the twelve nights of a tour, and on to the next tour" {
  var show = Show.title(:tour(Tour { clatters: 2 }))
  show.press()
  for night in 1..=12 {
    // The pearls of nights 3 and 5 each take one away.
    clatters = if night <= 3 { 2 } else if night <= 5 { 1 } else { 0 }
    expect (show.venue, show.bill()) == (:tour(Tour { night, clatters, best: night - 1 }), :opening)
    expect show.play.clatters == clatters
    show.win()
  }

  expect (show.venue, show.bill()) == (:tour(Tour { number: 2, best: 12 }), :opening)
}

test "on the first tour's third night, he only forgets a clatter if she wins with the pearl" {
  (brought, made, has_pearl, left) =
    each((2, 0, true, 1), (2, 0, false, 2), (0, 0, true, 0), (0, 1, true, 0), (0, 2, true, 1))
  var show = Show.night(:tour(Tour { night: 3, clatters: brought, best: 2 }))

  // A player who doesn't want the pearl plays as if it weren't there.
  var plan =
    Play(Night { ..show.play.night, pearl: if has_pearl { show.play.night.pearl } else { none } })
  var is_landing = false
  while show.bill() is not some(:result(_)) {
    is_done = plan.is_skin_free() and plan.has_pearl == has_pearl
    if is_done and plan.loud_shadows() == made { is_landing = true }
    is_down = if is_done { not is_landing } else { wants_to_rise(plan) }
    if is_down { show.press() } else { show.release() }
    plan.tick(is_down)
    _ = show.tick()
  }

  expect (show.play.has_pearl, show.play.clatters) == (has_pearl, brought + made)
  show.press()
  expect (show.sisters(), show.play.clatters, show.bill()) == (3, left, :opening)
}

test "the understudy starts a tour's night from a clean slate, and changes nothing by winning it" {
  venue = Venue.tour(Tour { night: each(3, 12), clatters: 1, breaths_spent: 1, best: 11 })
  var show = Show.rehearsal(venue)
  while show.bill() is none {
    _ = show.tick()
    expect show.play.clatters == 0 and show.bookmark() == venue
  }

  expect (show.bill(), show.play.outcome(), show.play.breaths_spent) == (:rehearsed, :won, 1)
  show.press()
  expect show == Show.night(venue) and (show.play.clatters, show.play.breath_number()) == (1, 2)
}

type Ticks = Int where 0 <= it <= 400
type Move = press | release | interrupt | wait(Ticks) | breathe(Ticks)
type Moves = List<Move> where it.size <= 12

// The claims say nothing of a call that panics, or of a bill that never goes up.
test "whatever the player has done, letting go brings a bill or a fresh breath" (
  fairground: Fairground,
  tour: Tour,
  moves: Moves,
) {
  var show = Show.night(each(Venue.fair(fairground), Venue.tour(tour)))
  for move in moves {
    match move {
      :press => show.press()
      :release => show.release()
      :interrupt => show.interrupt()
      :wait(ticks) => _ = show.wait(ticks)
      :breathe(ticks) => {
        show.press()
        _ = show.wait(ticks)
        show.release()
        _ = show.wait(134)
      }
    }
  }

  // The sea drains in 134 ticks, and a bill takes 72.
  show.release()
  _ = show.wait(134 + 72)
  if show.play.outcome() is some(outcome) {
    expect show.bill() == :result(outcome)
  } else if show.bill() is none {
    lost = min(120 * show.play.clatters, show.venue.start().most_fright)
    expect show.play.sea.is_dry() and show.play.air == show.play.night.breath - show.play.fright
    expect show.play.fright == lost or (show.play.breath_number() == 3 and show.play.fright < lost)
  }
}

// She lets go a tenth of a second before the first night's quiet moment ends.
test "a quiet landing stays quiet when the player is called away and taps to go on" {
  var show = Show.night(:fair(:horse_fair))
  show.press()
  _ = show.wait(950)
  show.release()
  _ = show.wait(30)
  expect show.play.loud_shadows() == 0

  show.interrupt()
  show.press()
  _ = show.wait(10)
  show.release()
  _ = show.wait(134)
  expect (show.play.outcome(), show.play.clatters) == (:won, 0)
}

// A tap lasts for up to a quarter of a second.
type Tap = Int where 0 <= it <= 15

test "wherever a breath is interrupted, a tap lands everything on the shadows that were showing" (
  fairground: Fairground,
  held: Ticks,
  sunk: Tap,
  away: Ticks,
  tap: Tap,
) {
  var show = Show.night(:fair(fairground))
  show.press()
  _ = show.wait(30 + 2 * held)
  if sunk > 0 { show.release() }
  _ = show.wait(sunk)
  foreseen = drained(show.play)

  show.interrupt()
  _ = show.wait(away)
  show.press()
  _ = show.wait(tap)
  show.release()
  _ = show.wait(134)
  expect (show.play.sea, show.play.clatters) == (foreseen.sea, foreseen.clatters)
}
