// Which yard the page opens with: a link's, or what was last left pegged, or the usual one.
import browser
import ./notice
import ./player
import ./rules/layout { Layout }
import ./rules/link

// This holds a layout, as a link writes it.
const storage_key = "pegged"

live pegged = player.show.pegged_layout()

// What was pegged when this tab's yard was opened, or last saved. Other tabs are never followed.
var last_pegged = player.show.pegged_layout()

// A link that's pasted into the tab doesn't load the page again. Unlike "hashchange", this event
// also comes if it's the link that was already there.
task follow_address {
  loop {
    open(Window.address().cut('#').1 else "")
    await Window.wait_for(["popstate"])
  }
}

action open(fragment: Str) {
  restart if running

  reading = link.read(fragment)
  await player.come_to_rest()
  if reading is :yard(shared) {
    player.open(shared.luck, shared.layout)
  } else {
    player.open(Random.below(1_000_000_000), remembered() else layout.opening)
  }

  @last_pegged = @pegged
  if reading == :damaged { notice.say("That link is damaged, so it wasn't opened.") }
}

fn remembered() -> Layout? {
  placings = try link.read_layout(try Storage.get(:local, storage_key))
  if placings.any(placing => placing.is_pegged) { placings } else { none }
}

task remember {
  restart on @pegged

  if @pegged == @last_pegged { return }
  @last_pegged = @pegged

  // If the browser won't save, the pegs last as long as the tab.
  _ = Storage.set(:local, storage_key, link.write_layout(@pegged))
  (page, fragment) = Window.address().cut('#')
  if fragment is not none { window.history.replace_state(none, "", url: page) }
}
