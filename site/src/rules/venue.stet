// Where a night is played: at one of the six fairs, or on a tour as it stood when the night opened.
import ./fairground { Fairground }
import ./made_night { backdrop, make_night }
import ./night { Night }
import ./play { Play }
import ./tour { Tour }

pub type Venue = fair(Fairground) | tour(Tour)

// Making up a night takes some milliseconds, so this isn't for every frame.
pub fn Venue.night(self) -> Night {
  match self {
    :fair(fairground) => fairground.night()
    :tour(tour) => make_night(tour.number, tour.night)
  }
}

pub fn Venue.start(self) -> Play {
  :tour(tour) = self else return Play(@night())
  Play(@night(), clatters: tour.clatters, breaths_spent: tour.breaths_spent)
}

pub fn Venue.backdrop(self) -> Fairground {
  match self {
    :fair(fairground) => fairground
    :tour(tour) => backdrop(tour.number, tour.night)
  }
}
