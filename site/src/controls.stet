// The row of buttons under the yard.
import icons { Icon }
import widgets/menus { Menu, MenuItem }
import ./hand
import ./picture/artwork
import ./player
import ./rules/clutter { Kind }
import ./sharing
import ./speaker

pub view Controls() {
  <div class="controls">
    <PlayButton/>
    <Hint/>
    <Tray/>
    <PegSwitch/>
    <button
      class="sweep"
      data-tip="Clear away everything loose"
      data-tip-keys="S"
      on.click={player.sweep()}
    >
      <Icon name={icons.brush_cleaning}/>"Sweep"
    </button>
    <More/>
    <Volume/>
  </div>
}

view PlayButton() {
  live is_playing = player.status == :playing

  <button class="play" data-tip="Play or pause" data-tip-keys="P" on.click={hand.play_or_pause()}>
    <Icon name={if @is_playing { icons.pause } else { icons.play }}/>
    if @is_playing { "Pause" } else { "Play" }
  </button>
}

// Both hints take up room, so that the switch never resizes the yard.
view Hint() {
  <p class="hint">
    <span class.unsaid={hand.is_pegging}>
      "Click to drop a thing, take it back or free it. Turn on Peg to make things stay put."
    </span>
    <span class.unsaid={not hand.is_pegging}>
      "With Peg on, what you drop stays put. Click a thing to peg it, and again to take it back."
    </span>
  </p>
}

view PegSwitch() {
  <label class="peg-switch">
    <input
      type="checkbox"
      role="switch"
      checked={hand.is_pegging}
      data-tip="Make what you drop or click stay put"
      data-tip-keys="G"
      on.change={hand.switch_pegging()}
    />
    "Peg"
  </label>
}

view More() {
  <Menu id="more" class="more" aria-label="More">
    view label() { <Icon name={icons.ellipsis}/> }
    <MenuItem on.click={sharing.share()}><Icon name={icons.link}/>"Share"</MenuItem>
    <MenuItem on.click={player.pull_pegs()}><Icon name={icons.pin_off}/>"Pull pegs"</MenuItem>
    <MenuItem aria-keyshortcuts="E" on.click={hand.shift(:earlier)}>
      <Icon name={icons.arrow_left}/>"Earlier" <kbd aria-hidden="true">"E"</kbd>
    </MenuItem>
    <MenuItem aria-keyshortcuts="L" on.click={hand.shift(:later)}>
      <Icon name={icons.arrow_right}/>"Later" <kbd aria-hidden="true">"L"</kbd>
    </MenuItem>
  </Menu>
}

view Tray() {
  <div class="tray" role="group" aria-label="What to drop">
    for i, kind in hand.choices key i {
      <button
        aria-pressed={hand.held == kind}
        data-tip="To toss one ahead of the crab, press"
        data-tip-keys="{i + 1}"
        on.click={hand.hold(kind)}
      >
        <Drawing kind={kind}/>{kind.label}
      </button>
    }
  </div>
}

pub view Drawing(kind: Kind) {
  <svg class="drawing" viewBox="-30 -30 60 60" aria-hidden="true">
    for i, shape in artwork.of_kind(kind).shapes key i { <path d={shape.path} fill={shape.fill}/> }
  </svg>
}

view Volume() {
  <div class="volume">
    if speaker.has_failed {
      <Icon name={icons.volume_x}/><small role="alert">"The sound couldn't start."</small>
    } else {
      <Icon name={if speaker.volume == 0 { icons.volume_x } else { icons.volume_2 }}/>
      <input
        type="range"
        aria-label="Volume"
        min="0"
        max="100"
        value={speaker.volume}
        on.input={speaker.set_volume(value)}
      />
    }
  </div>
}
