import icons { Icon }
import widgets/shortcuts { Command, Listener }
import widgets/toasts { ToastList }
import widgets/tooltips { Tooltips }
import ./arrival
import ./controls { Controls }
import ./gauges { Gauges }
import ./hand
import ./player
import ./rules/clutter { MovableKind, Shift }
import ./rules/narrator
import ./sharing { UncopiedLink }
import ./stage { Stage }
import ./strip { Strip }

type Shortcut = play_or_pause | switch_pegging | sweep | shift(Shift) | toss(MovableKind)

const commands: List<Command<Shortcut>> = [
  Command { id: :play_or_pause, label: "Play or pause", keys: "p" },
  Command { id: :switch_pegging, label: "Turn Peg on or off", keys: "g" },
  Command { id: :sweep, label: "Sweep", keys: "s" },
  Command { id: :shift(:earlier), label: "Earlier", keys: "e" },
  Command { id: :shift(:later), label: "Later", keys: "l" },
  Command { id: :toss(:duck), label: "Toss a duck", keys: "1" },
  Command { id: :toss(:bottle), label: "Toss a bottle", keys: "2" },
  Command { id: :toss(:coconut), label: "Toss a coconut", keys: "3" },
  Command { id: :toss(:spoon), label: "Toss a spoon", keys: "4" },
  Command { id: :toss(:shell), label: "Toss a shell", keys: "5" },
]

var listener = Listener()

fn press_key(event: KeyEvent) {
  if event.repeat { return }
  shortcut = @listener.press(event, commands) else return
  match shortcut {
    :play_or_pause => hand.play_or_pause()
    :switch_pegging => hand.switch_pegging()
    :sweep => player.sweep()
    :shift(way) => hand.shift(way)
    :toss(kind) => hand.toss(kind)
  }
}

view Page() {
  <main class="light" on.keydown={press_key(event)}>
    <div class="stage">
      <Stage/>
      <header>
        <h1><small>"The Great "</small>"Saucepan Getaway"</h1>
        <p class="caption">
          if player.status == :waiting {
            "A coconut crab has stolen a pan of water, and believes that it's escaping."
          } else {
            {narrator.caption(player.phase, player.water)}
          }
        </p>
      </header>
      if player.status == :waiting {
        <button class="primary start" autofocus on.click={hand.play_or_pause()}>
          <Icon name={icons.volume_2}/>"Start the getaway"
        </button>
      }
    </div>
    <Gauges/>
    <footer class="dock">
      <Controls/>
      <Strip/>
    </footer>
    <UncopiedLink/>
    <ToastList/>
    <Tooltips/>
  </main>
}
