// The foot of the poster, which has her breath, the forecast, and the counts of pegs and clatters.
// On a tour it counts her sisters too.
import ./air_bar { air_percent, fright_percent }
import ./rules/play { Play, breaths_a_night, clatters_to_wake }
import ./rules/tour { Sisters }
import ./words

pub view Tallies(play: Play, sisters: Sisters?, is_holding: Bool, is_rehearsal: Bool) {
  percent = air_percent(play)
  is_warning = play.red_shadows() > 0 and not play.sea.is_dry()

  <div class="tallies">
    <div class="breath">
      <p>"Breath {play.breath_number()} of {breaths_a_night}"</p>
      <div
        class="air"
        class.short={play.is_short_of_air()}
        role="progressbar"
        aria-label="Air"
        aria-valuenow={percent}
        aria-valuetext={words.frightened_air(play)}
      >
        <div style.width="{percent}%"></div>
        if play.fright > 0 {
          <span class="fright" style.width="{fright_percent(play)}%"></span>
        }
      </div>
    </div>
    <div class="prompter">
      <p class="forecast" class.loud={is_warning or play.outcome() == :woken}>
        {words.forecast(play)}
      </p>
      <p class="advice">
        if is_rehearsal {
          "The understudy is on. Press to take your turn."
        } else {
          {words.advice(play, has_let_go: not is_holding)}
        }
      </p>
    </div>
    <div class="counts">
      if sisters is some(freed) {
        <p class="count kin">"Sisters {freed}"</p>
      }
      <Count label="Pegs" count={play.pegs_freed()} total={play.grips.size}/>
      <Count
        label="Clatters"
        count={min(play.clatters_remembered(), clatters_to_wake)}
        total={clatters_to_wake}
      />
    </div>
  </div>
}

// This takes the tallies' place on the title.
pub view Billing() {
  <div class="prompter">
    <p class="forecast">"Phantom tides! Floating horses!"</p>
    <p class="advice">
      "Hold to flood the yard. Let go to drain it. Kindly do not wake the showman."
    </p>
  </div>
}

view Count(label: Str, count: Int, total: Int) {
  <p class="count" role="img" aria-label="{label}: {count} of {total}">
    {label}
    for i in 0..total { <span class="pip" class.filled={i < count}></span> }
  </p>
}
