// The buttons that run the dance.
import icons { Icon }
import ./player

pub view Transport() {
  <div class="transport">
    <button class="primary play" on.click={player.toggle()}>
      if player.is_moving {
        <Icon name={icons.pause}/>"Pause"
      } else {
        <Icon name={icons.play}/>
        if player.is_over { "Dance again" } else { "Dance" }
      }
    </button>
    <button disabled={player.is_over} on.click={player.step()}>
      <Icon name={icons.step_forward}/>"Step"
    </button>
    <button disabled={player.is_at_start} on.click={player.start_over()}>
      <Icon name={icons.skip_back}/>"Start over"
    </button>
    <label class="tempo">
      "Tempo"
      <input
        type="range"
        min={player.slowest_tempo}
        max={player.fastest_tempo}
        step="20"
        value={player.tempo}
        on.input={player.set_tempo(value)}
      />
    </label>
    <button
      class="ghost icon"
      aria-label="Mute"
      aria-pressed={player.is_muted}
      on.click={player.toggle_mute()}
    >
      <Icon name={if player.is_muted { icons.volume_x } else { icons.volume_2 }}/>
    </button>
  </div>
}
