// Which yard the page opens with.
import ./notice
import ./player
import ./rules/layout
import ./rules/link

// A link that's pasted into the tab doesn't load the page again. Unlike "hashchange", this event
// also comes if it's the link that was already there.
task follow_address {
  loop {
    open(Window.address().cut('#').1 else "")
    await Window.wait_for(["popstate"])
  }
}

action open(fragment: Str) {
  restart if running

  reading = link.read(fragment)
  await player.come_to_rest()
  if reading is :yard(shared) {
    player.open(shared.luck, shared.layout)
  } else {
    player.open(Random.below(1_000_000_000), layout.opening)
  }

  if reading == :damaged { notice.say("That link is damaged, so it wasn't opened.") }
}
