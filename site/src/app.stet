import icons { Icon }
import ./player
import ./stage { Stage }

view Page() {
  <main class="light">
    <div class="stage">
      <Stage/>
      <header>
        <h1><small>"The Great "</small>"Saucepan Getaway"</h1>
      </header>
      if player.status == :waiting {
        <button class="primary start" autofocus on.click={player.play_or_pause()}>
          <Icon name={icons.play}/>"Start the getaway"
        </button>
      }
    </div>
    <footer class="dock">
      <div class="controls"><PlayButton/></div>
    </footer>
  </main>
}

view PlayButton() {
  <button class="play" on.click={player.play_or_pause()}>
    if player.status == :playing {
      <Icon name={icons.pause}/><span>"Pause"</span>
    } else {
      <Icon name={icons.play}/><span>"Play"</span>
    }
  </button>
}
