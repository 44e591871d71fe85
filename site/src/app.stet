import icons { Icon }
import ./player
import ./speaker
import ./stage { Stage }

fn play_or_pause() {
  speaker.wake()
  player.play_or_pause()
}

view Page() {
  <main class="light">
    <div class="stage">
      <Stage/>
      <header>
        <h1><small>"The Great "</small>"Saucepan Getaway"</h1>
      </header>
      if player.status == :waiting {
        <button class="primary start" autofocus on.click={play_or_pause()}>
          <Icon name={icons.play}/>"Start the getaway"
        </button>
      }
    </div>
    <footer class="dock">
      <div class="controls"><PlayButton/><Volume/></div>
    </footer>
  </main>
}

view PlayButton() {
  <button class="play" on.click={play_or_pause()}>
    if player.status == :playing {
      <Icon name={icons.pause}/><span>"Pause"</span>
    } else {
      <Icon name={icons.play}/><span>"Play"</span>
    }
  </button>
}

view Volume() {
  <div class="volume">
    if speaker.has_failed {
      <Icon name={icons.volume_x}/><small role="alert">"The sound couldn't start."</small>
    } else {
      <Icon name={if speaker.volume == 0 { icons.volume_x } else { icons.volume_2 }}/>
      <input
        type="range"
        aria-label="Volume"
        min="0"
        max="100"
        value={speaker.volume}
        on.input={speaker.set_volume(value)}
      />
    }
  </div>
}
