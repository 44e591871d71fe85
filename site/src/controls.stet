// The row of buttons under the yard.
import icons { Icon }
import ./hand
import ./picture/props
import ./player
import ./rules/clutter { Kind }
import ./speaker

pub view Controls() {
  <div class="controls">
    <PlayButton/>
    <p class="hint">"Click the yard to drop things in its way. Click one to take it back."</p>
    <Tray/>
    <button
      class="sweep"
      data-tip="Clear away everything loose"
      data-tip-keys="S"
      on.click={player.sweep()}
    >
      <Icon name={icons.brush_cleaning}/>"Sweep"
    </button>
    <Volume/>
  </div>
}

view PlayButton() {
  live is_playing = player.status == :playing

  <button class="play" data-tip="Play or pause" data-tip-keys="P" on.click={hand.play_or_pause()}>
    <Icon name={if @is_playing { icons.pause } else { icons.play }}/>
    if @is_playing { "Pause" } else { "Play" }
  </button>
}

view Tray() {
  <div class="tray" role="group" aria-label="What to drop">
    for i, kind in hand.choices key i {
      <button
        aria-pressed={hand.held == kind}
        data-tip="To toss one ahead of the crab, press"
        data-tip-keys="{i + 1}"
        on.click={hand.hold(kind)}
      >
        <Drawing kind={kind}/>{kind.label}
      </button>
    }
  </div>
}

pub view Drawing(kind: Kind) {
  <svg class="drawing" viewBox="-30 -30 60 60" aria-hidden="true">
    for i, layer in props.layers(kind) key i { <path d={layer.path} fill={layer.fill}/> }
  </svg>
}

view Volume() {
  <div class="volume">
    if speaker.has_failed {
      <Icon name={icons.volume_x}/><small role="alert">"The sound couldn't start."</small>
    } else {
      <Icon name={if speaker.volume == 0 { icons.volume_x } else { icons.volume_2 }}/>
      <input
        type="range"
        aria-label="Volume"
        min="0"
        max="100"
        value={speaker.volume}
        on.input={speaker.set_volume(value)}
      />
    }
  </div>
}
