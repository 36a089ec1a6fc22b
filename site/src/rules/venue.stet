// Where a night is played: at one of the six fairs, or on a tour as it stood when the night opened.
import ./fairground { Fairground }
import ./fright { has_usual_breath, most_fright, start_with_fright }
import ./made_night { backdrop, make_night }
import ./night { Night }
import ./play { Play, brush_radius, reach }
import ./replay { air_used, wins_from_start_with_pearl }
import ./search { thrifty_part }
import ./tour { Tour }

pub type Venue = fair(Fairground) | tour(Tour)

// Making up a night takes some milliseconds, so this isn't for every frame.
pub fn Venue.night(self) -> Night {
  claim 12 * 60 <= result.breath <= 18 * 60
  claim not result.pegs.is_empty()

  // She can't reach a peg on foot.
  claim every peg in result.pegs { peg.height - result.wind > reach + brush_radius }

  match self {
    :fair(fairground) => fairground.night()
    :tour(tour) => make_night(tour.number, tour.night)
  }
}

pub fn Venue.start(self) -> Play {
  claim if self is :fair(fairground) { identical(result, Play(fairground.night())) }
  claim result.sea.level == 0 and not result.has_pearl
  claim every grip in result.grips { grip == :tight }
  claim has_usual_breath(result)
  claim if self is :tour(tour) {
    result.most_fright == most_fright(@night())
      and (tour.clatters > 1 or result.air == result.night.breath - 2 * 60 * tour.clatters)
  }

  // However frightened she is, a breath is long enough to win the night in from its start. It may
  // not be once she has moved the clutter.
  claim if self is :tour(_) {
    part = thrifty_part(result.night, 4 * 60)
    wins_from_start_with_pearl(result.night, part)
      and air_used(part) <= result.night.breath - result.most_fright
  }

  night = @night()
  :tour(tour) = self else return Play(night)
  start_with_fright(
    night,
    clatters: tour.clatters,
    breaths_spent: tour.breaths_spent,
    most_fright: most_fright(night),
  )
}

pub fn Venue.backdrop(self) -> Fairground {
  match self {
    :fair(fairground) => fairground
    :tour(tour) => backdrop(tour.number, tour.night)
  }
}
