// The whole game, as a value: which night is on, and what the one button does just now.
import ./cue { Cue, cues_between, is_clatter }
import ./fright { has_usual_breath, tick_with_fright }
import ./made_night { nights_a_tour }
import ./play { Outcome, Play, brush_radius, reach }
import ./progress { Progress }
import ./sea { ticks_a_second }
import ./tour { Sisters, Tour }
import ./understudy { Understudy }
import ./venue { Venue }
import ./what_if { ticked }

// The button does nothing for this many seconds after a night ends, so that someone who's still
// tapping sees how it ended.
const curtain = 1.2

// A paused night stays still for this many ticks of a press, so that a tap can end the pause
// without running the current and moving the shadows.
const longest_tap = 18

// After this many ticks, the last flood is over the top of the poster and will never drain.
const overflow = 5 * ticks_a_second
const farewell = overflow + 6 * ticks_a_second

// After a tour's twelfth win, she has this many seconds with the seal before the poster peels.
const greeting = 2.0
pub const peeling_time = 4.0

pub type Act = title | waiting | playing | paused | rehearsal | finale

// The notice that's pasted over the poster.
pub type Bill = title | opening | paused | result(Outcome) | rehearsed | last_breath | farewell

pub type Show {
  pub readonly act: Act,
  pub readonly venue: Venue,
  pub readonly play: Play,
  is_pressed: Bool = false,
  understudy: Understudy = Understudy(),
  age: Int = 0,
  // How many ticks the latest press during a pause has lasted.
  tap_ticks: Int = 0,
  pub readonly flood_ticks: Int = 0,
  // Each cue of the night so far, with the age at which it came.
  history: List<(Cue, Int)> = [],
}
  // The bills and the backdrop go by the venue, and everything else by the play.
  claim identical(@play.night, @venue.night())
  // The pegs, the skin and the bill are drawn from the history, so it has to agree with the play.
  // The title's tableau has none.
  claim @act == :title or cues_in(@history).has(:skin_freed) == @play.is_skin_free()
  claim @act == :title
    or every peg, grip in @play.grips { cues_in(@history).has(:freed(peg)) == (grip == :free) }
  claim @act == :title or every end: Outcome {
    cues_in(@history).has(:ended(end)) == (@play.outcome() == end)
  }
  claim @act != :finale or @venue == :fair(:pier)
  // The player's night on a tour has all the clatters and spent breaths that it opened with.
  claim if @venue is :tour(tour) and @act is :waiting | :playing | :paused {
    @play.clatters >= tour.clatters and @play.breaths_spent >= tour.breaths_spent
  }
  // Only the player is frightened, and only on a tour.
  claim if @venue is :tour(_) and @act is :waiting | :playing | :paused {
    @play.most_fright == @venue.start().most_fright
  } else {
    @play.most_fright == 0
  }
  // She can wait for the right step for as long as she likes, and it costs her nothing.
  claim if @act == :waiting {
    not @is_pressed
      and @play.sea.level == 0
      and has_usual_breath(@play)
      and (@play.clatters, @play.breaths_spent) == match @venue {
        :fair(_) => (0, 0)
        :tour(tour) => (Int(tour.clatters), Int(tour.breaths_spent))
      }
  }
  // Nor does it gain her anything, since she can't reach a peg on foot.
  claim not @play.night.pegs.is_empty()
  claim every peg in @play.night.pegs { peg.height - @play.night.wind > reach + brush_radius }
  claim if @act == :waiting {
    every grip in @play.grips { grip == :tight }
  }

spec fn cues_in(history: [(Cue, Int)]) -> [Cue] { history.map(entry => entry.0) }

pub fn Show.night(venue: Venue) -> Show {
  claim result.act == :waiting and result.venue == venue
  claim identical(result.play, venue.start())
  claim result.bookmark() == venue

  Show { act: :waiting, venue, play: venue.start() }
}

// The understudy plays the night from a clean slate, while the player watches.
pub fn Show.rehearsal(venue: Venue) -> Show {
  claim result.act == :rehearsal and result.venue == venue
  claim identical(result.play, Play(venue.night()))
  claim result.bookmark() == venue

  Show { act: :rehearsal, venue, play: Play(venue.night()) }
}

// The start of the last flood.
pub fn Show.ending() -> Show {
  claim result.act == :finale and result.bill() == :last_breath

  Show { ..Show.night(:fair(:pier)), act: :finale }
}

// The title is a tableau of the coming night, stopped with the sea most of the way in.
pub fn Show.title(venue: Venue) -> Show {
  claim result.act == :title and result.bookmark() == venue

  var play = Play(venue.night())
  for tick in 0..380 { play.tick(tick >= 230) }
  Show { act: :title, venue, play }
}

// Where the player would come back to, if they left now. Only their own play moves it.
pub fn Show.bookmark(self) -> Venue {
  if @act is :playing | :paused and @venue is :tour(tour) {
    :tour(tour.after(@play))
  } else {
    @venue
  }
}

// How many the player has freed in the tour that's on the poster.
pub fn Show.sisters(self) -> Sisters? {
  :tour(tour) = @venue else return none
  if @act == :playing { tour.sisters_after(@play) } else { tour.sisters() }
}

// Follows what's saved, which another tab can change. The title shows the coming night, and a tour
// that has gone on elsewhere is taken up from there.
pub fn Show.catch_up(edit self, progress: Progress, saved: Tour) {
  claim if old @act == :title {
    @act == :title and @venue == progress.coming_night(saved)
  } else if old @bookmark() is :tour(was) and saved.is_ahead_of(was) {
    identical(self, Show.night(:tour(saved)))
  } else {
    identical(self, old self)
  }

  if @act == :title {
    coming = progress.coming_night(saved)
    if @venue != coming { self = Show.title(coming) }
  } else if @bookmark() is :tour(tour) and saved.is_ahead_of(tour) {
    self = Show.night(:tour(saved))
  }
}

fn seconds(ticks: Int) -> F64 { F64(ticks) / F64(ticks_a_second) }

pub fn Show.time(self) -> F64 { seconds(@age) }

// How many seconds the last flood has been coming in.
pub fn Show.flood(self) -> F64 { seconds(@flood_ticks) }

pub fn Show.since_overflow(self) -> F64? {
  if @flood_ticks >= overflow { seconds(@flood_ticks - overflow) } else { none }
}

// How many seconds ago the poster began to peel off the closing picture of a tour.
pub fn Show.since_reunion(self) -> F64? {
  if @sisters() != nights_a_tour { return none }
  won_for = try @since(:ended(:won))
  if won_for >= greeting { won_for - greeting } else { none }
}

// Each cue of the night so far, with how many seconds ago it came.
pub fn Show.past(self) -> List<(Cue, F64)> {
  @history.map(((cue, at)) => (cue, seconds(@age - at)))
}

pub fn Show.since(self, cue: Cue) -> F64? {
  claim (result is not none) == cues_in(@history).has(cue)

  @past().last_where(past => past.0 == cue).map(past => past.1)
}

pub fn Show.is_holding(self) -> Bool { @act == :title or (@is_pressed and @play.can_hold()) }

pub fn Show.bill(self) -> Bill? {
  claim if result is some(:result(outcome)) { @act == :playing and @play.outcome() == outcome }

  match @act {
    :title => :title
    :waiting => :opening
    :paused => :paused
    :playing => :result(try @outcome_after_curtain())
    :rehearsal => @outcome_after_curtain().map(_ => Bill.rehearsed)
    :finale if @flood_ticks == 0 => :last_breath
    :finale if @flood_ticks >= farewell => :farewell
    :finale => none
  }
}

fn Show.outcome_after_curtain(self) -> Outcome? {
  outcome = try @play.outcome()
  delay = if @sisters() == nights_a_tour { greeting + peeling_time } else { curtain }
  if try @since(:ended(outcome)) >= delay { outcome } else { none }
}

// A press that turns to a new night isn't also its first breath.
pub fn Show.press(edit self) {
  spec was = old self

  // While the player's night goes on, a press holds her breath and loses nothing.
  claim if was.act is :waiting | :playing and was.play.outcome() is none {
    identical(self, Show { ..was, act: :playing, is_pressed: true })
  }

  // A pause lasts until it's clear whether this is a tap or a hold.
  claim if was.act == :paused {
    identical(self, Show { ..was, is_pressed: true, tap_ticks: 0 })
  }

  // The title leads to its night, and no press cuts short a night's last moments or the last flood.
  claim if was.act == :title { identical(self, Show.night(was.venue)) }
  claim if was.act is :playing | :finale and was.bill() is none | some(:last_breath) {
    identical(self, Show { ..was, is_pressed: true })
  }

  // A win leads to the next night, or from the pier to the ending. A loss leads to another try.
  claim if was.venue is :fair(won) and was.bill() == :result(:won) {
    if won == :pier {
      identical(self, Show.ending())
    } else {
      @venue is :fair(next) and Int(next) == Int(won) + 1 and identical(self, Show.night(@venue))
    }
  }

  claim if was.venue is :fair(_) and was.bill() is some(:result(:woken | :dawn)) {
    identical(self, Show.night(was.venue))
  }

  // No press changes where a tour stands, so there's no second try.
  claim if was.venue is :tour(_) { @bookmark() == was.bookmark() }
  claim if was.venue is :tour(tour) and was.bill() is some(:result(_)) {
    identical(self, Show.night(:tour(tour.after(was.play))))
  }

  // The player can't take over the understudy's night, or get past a fair without a win.
  claim if was.act == :rehearsal { identical(self, Show.night(was.venue)) }
  claim if was.venue is :fair(_)
      and was.act != :finale
      and (@venue != was.venue or @act == :finale) {
    was.act == :playing and was.play.outcome() == :won
  }

  match @bill() {
    none if @act == :rehearsal => self = Show.night(@venue)
    some(:title | :rehearsed | :result(:woken | :dawn)) => self = Show.night(@bookmark())
    some(:result(:won)) => self = @sequel()
    some(:farewell) => self = Show.title(:fair(:horse_fair))
    some(:opening) => {
      @act = :playing
      @is_pressed = true
    }
    some(:paused) => {
      @tap_ticks = 0
      @is_pressed = true
    }
    some(:last_breath) | none => @is_pressed = true
  }
}

fn Show.sequel(self) -> Show {
  :fair(won) = @venue else return Show.night(@bookmark())
  next = won.next() else return Show.ending()
  Show.night(:fair(next))
}

pub fn Show.release(edit self) {
  claim @bookmark() == old @bookmark()
  claim identical(self, Show { ..old self, act: @act, is_pressed: false })
  claim @act == if old (@act == :paused and @is_pressed) { Act.playing } else { old @act }

  if @act == :paused and @is_pressed { @act = :playing }
  @is_pressed = false
}

// When the player is called away, the sea waits for them and drops nothing.
pub fn Show.interrupt(edit self) {
  spec is_in_a_breath = old (@act == :playing and @play.sea.level > 0 and @play.clatters < 3)
  claim @act == if is_in_a_breath { Act.paused } else { old @act }
  claim @bookmark() == old @bookmark()
  claim identical(self, Show { ..old self, act: @act, is_pressed: false })

  @is_pressed = false
  if @act == :playing and @play.outcome() is none and not @play.sea.is_dry() { @act = :paused }
}

pub fn Show.tick(edit self) -> List<Cue> {
  spec is_held_past_a_tap = old (@act == :paused and @is_pressed and @tap_ticks + 1 >= longest_tap)
  claim @act == if is_held_past_a_tap { Act.playing } else { old @act }
  claim @venue == old @venue
  claim @is_pressed == old @is_pressed or @act == :rehearsal

  // A night moves on by just one `tick_with_fright`, so all that's claimed there holds of the game.
  claim if old @act is :waiting | :playing | :rehearsal {
    identical(@play, ticked(old @play, @is_pressed)) and result == cues_between(old @play, @play)
  } else {
    identical(@play, old @play) and result.is_empty()
  }

  // The player is shown, and hears, just the clatters that count against her.
  claim result.count(is_clatter) == @play.clatters - old @play.clatters

  // Within a tour, a sister is only freed by the player's own win, on the tick that it comes, and a
  // clatter is only forgotten by winning with a pearl.
  spec was_playing = old (@act == :playing and @play.outcome() is none)
  claim if old @bookmark() is :tour(was)
      and @bookmark() is :tour(now)
      and now.number == was.number {
    has_just_won = was_playing and @play.outcome() == :won
    now.sisters() == was.sisters() + (if has_just_won { 1 } else { 0 })
      and now.clatters >= was.clatters - (if has_just_won and @play.has_pearl { 1 } else { 0 })
  }

  // A tour never goes back, and only the player's own night moves it on.
  claim if old @bookmark() is :tour(was) {
    @bookmark() is :tour(now) and not was.is_ahead_of(now) and now.best >= was.best
  }

  claim old @act == :playing or @bookmark() == old @bookmark()

  @age += 1
  match @act {
    :title => []
    :paused => {
      if @is_pressed {
        @tap_ticks += 1
        if @tap_ticks >= longest_tap { @act = :playing }
      }

      []
    }
    :waiting | :playing => @tick_night(@is_pressed)
    :rehearsal => @tick_night(@understudy.presses(@play))
    :finale => {
      is_rising = @is_pressed or @flood_ticks >= overflow
      @flood_ticks = if is_rising { @flood_ticks + 1 } else { max(@flood_ticks - 2, 0) }
      []
    }
  }
}

fn Show.tick_night(edit self, is_pressed: Bool) -> List<Cue> {
  proved require @act == :rehearsal or is_pressed == @is_pressed

  before = copy @play
  @is_pressed = is_pressed
  tick_with_fright(edit @play, is_pressed)
  cues = cues_between(before, @play)
  for cue in cues { @history.push((cue, @age)) }
  prove cues_in(@history) == cues_in(old @history) + cues
  cues
}
