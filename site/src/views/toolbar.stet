// The weather, Undo, the pause button, and starting over.
import icons { Icon }
import widgets/dialog
import ../clock
import ../play
import ../rules/parade { Weather }
import ../undoing

action start_over() {
  skip if running

  detail = "Everyone puts down her petal, and is rinsed plain."
  if not await dialog.confirm("Start over?", detail: detail, accept: "Rinse everyone") { return }
  play.start_over()
}

pub view Toolbar() {
  <div class="row">
    <div class="segmented" role="group" aria-label="Weather">
      for weather in Weather.all {
        <button aria-pressed={play.march.weather == weather} on.click={play.set_weather(weather)}>
          {weather.label}
        </button>
      }
    </div>
    <div class="buttons">
      <button
        class="ghost icon"
        aria-label="Undo"
        data-tip="Undo"
        disabled={not play.has_changes}
        on.click={undoing.undo()}
      >
        <Icon name={icons.undo_2}/>
      </button>
      label = if clock.is_paused { "March on" } else { "Pause" }
      <button
        class="ghost icon"
        aria-label={label}
        data-tip={label}
        on.click={clock.toggle_pause()}
      >
        <Icon name={if clock.is_paused { icons.play } else { icons.pause }}/>
      </button>
      <button
        class="ghost icon"
        aria-label="Start over"
        data-tip="Start over"
        on.click={start_over()}
      >
        <Icon name={icons.rotate_ccw}/>
      </button>
    </div>
  </div>
}
