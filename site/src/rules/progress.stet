// The best that the player has done at each fairground, which the browser keeps.
import json { Json }
import ./fairground { Fairground }
import ./play { Play }
import ./tour { Tour }
import ./venue { Venue }

pub const most_stars = 3

pub type Stars = Int where 0 <= it <= most_stars

// There's a star for winning, one for silence, and one for needing only one breath.
pub fn stars_for(play: Play) -> Stars {
  claim (result > 0) == (play.outcome() == :won)
  claim (result == 3) == (result > 0 and play.clatters == 0 and play.breaths_spent == 1)
  claim (result == 1) == (result > 0 and play.clatters != 0 and play.breaths_spent != 1)

  if play.outcome() != :won { return 0 }
  1 + (if play.clatters == 0 { 1 } else { 0 }) + (if play.breaths_spent == 1 { 1 } else { 0 })
}

pub type Progress { best: Map<Text, Stars> = Map() }
pub Progress is Json

pub fn Progress.new() -> Progress { Progress {} }

pub fn Progress.stars(self, fairground: Fairground) -> Stars { @best.get(fairground.name) else 0 }

pub fn Progress.record(edit self, fairground: Fairground, stars: Stars) {
  claim @stars(fairground) == max(stars, old @stars(fairground))
  claim every other: Fairground { @stars(other) >= (old self).stars(other) }
  claim every other: Fairground {
    other == fairground or @stars(other) == (old self).stars(other)
  }

  @best[fairground.name] = max(stars, @stars(fairground))
}

// The first night that hasn't been won.
pub fn Progress.frontier(self) -> Fairground? {
  Fairground.all.first_where(fairground => @stars(fairground) == 0)
}

pub fn Progress.is_open(self, fairground: Fairground) -> Bool {
  claim result == every earlier: Fairground {
    if Int(earlier) < Int(fairground) { @stars(earlier) > 0 }
  }

  frontier = @frontier() else return true
  Int(fairground) <= Int(frontier)
}

pub fn Progress.is_ending_open(self) -> Bool {
  claim result == every fairground: Fairground { @stars(fairground) > 0 }

  @frontier() is none
}

// Where the title leads.
pub fn Progress.coming_night(self, tour: Tour) -> Venue {
  claim (result == :tour(tour)) == @is_ending_open()

  fairground = @frontier() else return :tour(tour)
  :fair(fairground)
}
