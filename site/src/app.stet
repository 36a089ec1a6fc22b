// The Sea She Holds In. This file has the page's layout, and hears the one button.
import browser
import ./bills { Notices }
import ./stage
import ./tallies { Billing, Tallies }
import ./tickets { Tickets }

view Page() {
  live is_reunion = stage.show.since_reunion() is not none

  <main
    on.keydown={
      if event.key != " " { return }
      event.prevent_default()
      if not event.repeat { stage.press(:space_bar) }
    }
    on.keyup={if event.key == " " { stage.release(:space_bar) }}
  >
    // The empty on.pointermove makes the wall follow a pointer that slides off it while it's down.
    <div
      id="wall"
      tabindex="0"
      on.pointerdown={if event.button == 0 { stage.press(:pointer(event.id)) }}
      on.pointermove={}
      on.pointerup={stage.release(:pointer(event.id))}
      on.pointercancel={stage.release(:pointer(event.id))}
      on.contextmenu.prevent={}
    >
      <div class="poster">
        <h1 class="sr-only">"The Sea She Holds In"</h1>
        <canvas
          role="img"
          aria-label="A circus poster, in which a selkie paces under her pegged-up skin"
          on.mount={await stage.run(element)}
        ></canvas>
        <div class="foot" class.gone={stage.show.act == :finale or @is_reunion}>
          if stage.show.act == :title {
            <Billing/>
          } else {
            <Tallies
              play={stage.show.play}
              sisters={stage.show.sisters()}
              is_holding={stage.show.is_holding()}
              is_rehearsal={stage.show.act == :rehearsal}
            />
          }
        </div>
        <Notices show={stage.show}/>
      </div>
    </div>
    <Tickets/>
  </main>
}
