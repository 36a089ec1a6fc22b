// Where a night is played: at one of the six fairs, or on a tour as it stood when the night opened.
import ./fairground { Fairground }
import ./made_night { backdrop, make_night }
import ./night { Night }
import ./play { Play, brush_radius, reach }
import ./tour { Tour }

pub type Venue = fair(Fairground) | tour(Tour)

// Making up a night takes some milliseconds, so this isn't for every frame.
pub fn Venue.night(self) -> Night {
  claim 12 * 60 <= result.breath <= 18 * 60
  claim not result.pegs.is_empty()

  // She can't reach a peg on foot.
  claim every peg in result.pegs { peg.height - result.wind > reach + brush_radius }

  match self {
    :fair(fairground) => fairground.night()
    :tour(tour) => make_night(tour.number, tour.night)
  }
}

pub fn Venue.start(self) -> Play {
  claim if self is :fair(fairground) { identical(result, Play(fairground.night())) }
  claim result.sea.level == 0 and not result.has_pearl
  claim every grip in result.grips { grip == :tight }

  :tour(tour) = self else return Play(@night())
  Play(@night(), clatters: tour.clatters, breaths_spent: tour.breaths_spent)
}

pub fn Venue.backdrop(self) -> Fairground {
  match self {
    :fair(fairground) => fairground
    :tour(tour) => backdrop(tour.number, tour.night)
  }
}
