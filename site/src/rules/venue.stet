// Where a night is played: at one of the six fairs, or on a tour as it stood when the night opened.
import ./fairground { Fairground }
import ./made_night { backdrop, make_night }
import ./night { Night }
import ./play { Play, brush_radius, clatters_to_wake, fright_a_clatter, reach }
import ./replay { air_used, wins_from_start_with_pearl }
import ./sea { ticks_a_second }
import ./search { finds_win_with_air_to_spare, thrifty_part }
import ./tour { Tour }

pub type Venue = fair(Fairground) | tour(Tour)

// Making up a night takes some milliseconds, so this isn't for every frame.
pub fn Venue.night(self) -> Night {
  claim 12 * 60 <= result.breath <= 18 * 60
  claim not result.pegs.is_empty()

  // She can't reach a peg on foot.
  claim every peg in result.pegs { peg.height - result.wind > reach + brush_radius }

  match self {
    :fair(fairground) => fairground.night()
    :tour(tour) => make_night(tour.number, tour.night)
  }
}

pub fn Venue.start(self) -> Play {
  claim if self is :fair(fairground) { identical(result, Play(fairground.night())) }
  claim result.sea.level == 0 and not result.has_pearl
  claim every grip in result.grips { grip == :tight }
  claim result.is_breath_fresh()
  claim if self is :tour(tour) {
    result.most_fright == most_fright(@night())
      and (tour.clatters > 1 or result.air == result.night.breath - 2 * 60 * tour.clatters)
  }

  // However frightened she is, any breath that she draws is long enough to win the night in.
  claim if self is :tour(_) {
    part = thrifty_part(result.night, 4 * 60)
    wins_from_start_with_pearl(result.night, part)
      and air_used(part) <= result.night.breath - result.most_fright
  }

  night = @night()
  :tour(tour) = self else return Play(night)
  Play(
    night,
    clatters: tour.clatters,
    breaths_spent: tour.breaths_spent,
    most_fright: most_fright(night),
  )
}

// Every night can be won within the breath she has, so fright only takes the whole seconds that the
// understudy can do without.
fn most_fright(night: Night) -> Size {
  proved require finds_win_with_air_to_spare(night)

  spec needed = air_used(thrifty_part(night, 4 * 60))
  claim result is 120 | 180 | 240
  claim result == 240 or needed + result + 60 > night.breath

  wanted = (clatters_to_wake - 1) * fright_a_clatter
  spare = night.breath - air_used(thrifty_part(night, wanted))
  min(wanted, spare - spare % ticks_a_second)
}

pub fn Venue.backdrop(self) -> Fairground {
  match self {
    :fair(fairground) => fairground
    :tour(tour) => backdrop(tour.number, tour.night)
  }
}
