// The controls along the bottom of the window.
import icons { Icon }
import widgets/tooltips
import ./census { Census }
import ./help
import ./scent { Scent }
import ./stage

pub view Toolbar(census: Census) {
  <div class="toolbar" data-part="toolbar" role="group" aria-label="Controls">
    for rival in [Scent.honeysuckle, Scent.jasmine] key rival {
      <button
        class="ghost rival scent-{rival.name}"
        aria-pressed={census.has(rival)}
        data-tip={if census.has(rival) { "Take this rival down" } else { "Hang a rival scent" }}
        on.click={stage.toggle_rival(rival)}
      >
        <Icon name={icons.flower}/>
        <span>{rival.label}</span>
      </button>
    }
    <label class="breeze" data-tip="Turn the breeze">
      <Icon name={icons.wind}/>
      <input
        type="range"
        aria-label="Breeze"
        min="-72"
        max="72"
        step="2"
        value={census.lean}
        // The slider keeps its arrow keys, which would otherwise move the grate.
        on.keydown={if event.key.starts_with("Arrow") { event.stop_propagation() }}
        on.input={stage.order(:lean(value))}
      />
    </label>
    <Tool
      label="Follow a moth"
      icon={icons.crosshair}
      aria-pressed={stage.latest_portrait is not none}
      on.click={stage.order(:toggle_spotlight)}
    />
    <Tool label="Start a new exposure" icon={icons.aperture} on.click={stage.order(:new_exposure)}/>
    <Tool
      label={if stage.is_paused { "Play" } else { "Pause" }}
      icon={if stage.is_paused { icons.play } else { icons.pause }}
      on.click={stage.toggle_pause()}
    />
    <Tool label="Help" icon={icons.circle_question_mark} on.click={help.open()}/>
  </div>
  <tooltips.Tooltips/>
}

view Tool(label: Str, icon: icons.Drawing, ...button) {
  <button class="ghost icon" aria-label={label} data-tip={label} ...><Icon name={icon}/></button>
}
