// The bar under the canyon, for lingering over the throws or skipping ahead.
import icons { Icon }
import ./icon_button { IconButton }
import ./playback { Tempo }
import ./slider { Slider }
import ./weaving { throws_in_gorge }

pub view Transport() {
  <div class="transport" role="group" aria-label="Weaving">
    <div class="buttons">
      <IconButton class="restart" label="Back to the start" on.click={playback.skip_to(0)}>
        <Icon name={icons.rotate_ccw}/>
      </IconButton>
      <IconButton
        class="play"
        label={if playback.is_playing { "Pause" } else { "Weave" }}
        on.click={playback.play_or_pause()}
      >
        <Icon name={if playback.is_playing { icons.pause } else { icons.play }}/>
      </IconButton>
      <IconButton
        label="One throw"
        disabled={playback.is_finished}
        on.click={playback.play_one_throw()}
      >
        <Icon name={icons.step_forward}/>
      </IconButton>
      <IconButton
        label="Skip to the end"
        disabled={playback.is_finished}
        on.click={playback.skip_to(throws_in_gorge)}
      >
        <Icon name={icons.fast_forward}/>
      </IconButton>
    </div>
    <div class="pace">
      <Slider
        label="Throws woven"
        least={0}
        most={throws_in_gorge}
        amount={playback.done}
        on.move={playback.skip_to(value)}
      />
      <span class="count">"{playback.done} of {throws_in_gorge}"</span>
      <select aria-label="Tempo" value={playback.tempo} on.change={playback.set_tempo(value)}>
        for tempo in Tempo.all { <option value={tempo.name}>{tempo.title}</option> }
      </select>
    </div>
  </div>
}
