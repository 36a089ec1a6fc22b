// The notices that are pasted across the poster between breaths.
import ./rules/fairground { Fairground }
import ./rules/made_night { nights_a_tour }
import ./rules/play { Outcome, Play }
import ./rules/progress { stars_for }
import ./rules/show { Bill, Show }
import ./rules/tour { Tour }
import ./rules/venue { Venue }
import ./words { memory, sister, star_row, story, tour_lesson }

// Where a bill goes, while the words lie on the poster. style.css has a class for each place.
type Place = under_pegs | over_title | under_clutter | under_sisters

fn place_for(show: Show) -> Place {
  match show.bill() {
    // A paused breath is still a breath, so its bill leaves the yard clear.
    some(:paused) => :over_title
    // The first and last pictures are of what's afloat.
    some(:title | :farewell) => :under_clutter
    _ if show.since_reunion() is not none => :under_sisters
    // Any other covers neither the pegs nor her.
    else => :under_pegs
  }
}

pub view Notices(show: Show) {
  <div class="notices {place_for(show).name}" role="status">
    if show.bill() is some(bill) { <PastedBill bill={bill} show={show}/> }
  </div>
}

view PastedBill(bill: Bill, show: Show) {
  match bill {
    :title => <Notice
      kicker="Six nights only"
      heading="The Living Seal-Woman!"
      prompt="Press Space, click or touch to begin"
    >
      "He has pegged her skin out of reach. He doesn’t know what comes in when she holds her breath."
    </Notice>
    :opening => <Opening venue={show.venue}/>
    :paused => <Notice
      kicker="Paused"
      heading="Interval"
      prompt="Hold to rise, or tap to let it drain"
    >
      "The sea is waiting where you left it."
    </Notice>
    :rehearsed => <Notice
      kicker="That was the understudy"
      heading="It Can Be Done"
      prompt="Press to take your turn"
    >
      if show.venue is :fair(_) {
        "There’s a star for freeing the skin, one for silence, and one for doing it in a single breath."
      } else {
        "She had a clean slate, and has pegged the skin back. Only you can free a sister."
      }
    </Notice>
    :last_breath => <Notice
      kicker="No miles from the sea"
      heading="High Water"
      prompt="Hold, and keep holding"
    >
      "Six nights she has let it in a little, and put it all back. There is a great deal more of it."
    </Notice>
    :farewell => <Notice kicker="The end" heading="She Breathes Out" prompt="Press to begin again">
      "And the sea stays. He will wake somewhere off Norway, with nothing to show."
    </Notice>
    :result(outcome) => match show.venue {
      :fair(fairground) => <Result outcome={outcome} fairground={fairground} play={show.play}/>
      :tour(tour) => <TourResult outcome={outcome} tour={tour} play={show.play}/>
    }
  }
}

view Opening(venue: Venue) {
  prompt = "Press and hold to flood the yard"

  match venue {
    :fair(fairground) => {
      tale = story(fairground)
      <Notice
        kicker="Night {Int(fairground) + 1} · {tale.distance}"
        heading={tale.name}
        prompt={prompt}
      >
        {tale.lesson}
      </Notice>
    }
    :tour(tour) => <Notice
      kicker="Tour {tour.number.with_commas()} · Night {tour.night} of {nights_a_tour}"
      heading="Her Sister {sister(tour.night)}"
      prompt={prompt}
    >
      {tour_lesson(tour.night, tour.breaths_spent)}
    </Notice>
  }
}

view Result(outcome: Outcome, fairground: Fairground, play: Play) {
  breaths = play.breath_number().with_noun("breath", "breaths")
  score = "{breaths} · {play.clatters.with_noun("clatter", "clatters")}"

  match outcome {
    :won => <Notice
      kicker="{star_row(stars_for(play))} {score}"
      heading="It Knows Her"
      prompt="Press to go on"
    >
      {story(fairground).afterward}
    </Notice>
    :woken => <Notice kicker={score} heading="The Showman Wakes!" prompt="Press to try again">
      "A solid red shadow means a clatter. If you let go too soon, hold again before anything lands."
    </Notice>
    :dawn => <Notice kicker={score} heading="Cock-Crow" prompt="Press to try again">
      "Her three breaths are spent. Rise as she walks toward the pegs, and none of her air is wasted."
    </Notice>
  }
}

view TourResult(outcome: Outcome, tour: Tour, play: Play) {
  freed = tour.sisters_after(play).with_noun("sister", "sisters")
  score = "{freed} freed · Best {tour.after(play).best}"
  again = "Press to begin the next tour"

  match outcome {
    :won if tour.night == nights_a_tour => <Notice
      kicker={score}
      heading="All Her Sisters"
      prompt={again}
    >
      "They go out together on the ebb. He’ll wake to a bare line, and a great many pegs."
    </Notice>
    :won => <Notice kicker={score} heading="{sister(tour.night)} Is Free" prompt="Press to go on">
      {memory(play)}
    </Notice>
    :woken => <Notice kicker={score} heading="The Showman Wakes!" prompt={again}>
      "That was his third clatter, and the tour is over. He’ll pitch somewhere new tomorrow."
    </Notice>
    :dawn => <Notice kicker={score} heading="Cock-Crow" prompt={again}>
      "Her three breaths are spent, and the tour is over. He’ll pitch somewhere new tomorrow."
    </Notice>
  }
}

view Notice(kicker: Str, heading: Str, prompt: Str, children: view()) {
  <section class="bill">
    <p class="kicker">{kicker}</p>
    <h2>{heading}</h2>
    <p>children()</p>
    <p class="prompt">{prompt}</p>
  </section>
}
