// The row under the poster, with a ticket for each night, one for the ending and one for her
// sisters. The game can be played without it.
import icons { Icon }
import ./rules/fairground { Fairground }
import ./rules/progress { most_stars }
import ./rules/show { Show }
import ./stage
import ./synth
import ./words { star_row, story }

fn return_to_game() {
  synth.switch_on()
  Window.focus("wall")
}

pub view Tickets() {
  // Space presses whichever of these has the focus, and then goes back to being her breath.
  // Only the keyboard may give them the focus, since a press of the mouse needn't end in a click.
  <nav
    aria-label="Nights"
    on.keydown={event.stop_propagation()}
    on.mousedown.prevent={}
    on.click={return_to_game()}
  >
    <div>
      for fairground in Fairground.all { <Ticket fairground={fairground}/> }
      <button
        class="plain ticket ending"
        aria-current={stage.show.act == :finale}
        disabled={not stage.progress.is_ending_open()}
        on.click={stage.put_on(Show.ending())}
      >
        "The End"
      </button>
      <button
        class="plain ticket sisters"
        aria-current={stage.show.venue is :tour(_)}
        disabled={not stage.progress.is_ending_open()}
        on.click={stage.put_on(Show.night(:tour(stage.tour)))}
      >
        "Her Sisters "
        <small>"Best {stage.tour.best}"</small>
      </button>
    </div>
    <div>
      <button class="plain tool" on.click={stage.put_on(Show.rehearsal(stage.show.bookmark()))}>
        <Icon name={icons.eye}/>"Show me how"
      </button>
      <button class="plain tool" on.click={stage.toggle_sound()}>
        <Icon name={if stage.is_muted { icons.volume_x } else { icons.volume_2 }}/>
        if stage.is_muted { "Sound is off" } else { "Sound is on" }
      </button>
    </div>
  </nav>
}

view Ticket(fairground: Fairground) {
  number = Int(fairground) + 1
  stars = stage.progress.stars(fairground)

  <button
    class="plain ticket"
    title={story(fairground).name}
    aria-label="Night {number}, {stars} of {most_stars} stars"
    aria-current={stage.show.venue == :fair(fairground) and stage.show.act != :finale}
    disabled={not stage.progress.is_open(fairground)}
    on.click={stage.put_on(Show.night(:fair(fairground)))}
  >
    <b>{number}</b>
    <span>{star_row(stars)}</span>
  </button>
}
