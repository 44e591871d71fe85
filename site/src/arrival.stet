// Which yard the page opens with: a link's, or what was last left pegged, or the usual one.
import browser
import ./notice
import ./player
import ./rules/layout { Layout }
import ./rules/link { Reading }

// This holds a layout, as a link writes it.
const storage_key = "pegged"

live pegged = player.show.pegged_layout()

// What was pegged when this tab's yard was opened, or last saved. Other tabs are never followed.
var last_pegged = player.show.pegged_layout()

// An entry in the tab's history. A slip is one whose fragment can't be opened.
data Entry { number: Int, is_slip: Bool }

// A link that's pasted into the tab doesn't load the page again. Unlike "hashchange", this event
// also comes if it's the link that was already there.
task follow_address {
  var last: Entry? = none
  loop {
    address = window.location.href
    fragment = address.cut('#').1
    reading = link.read(fragment else "")
    entry = Entry {
      number: number_entry(after: last?.number else 0),
      is_slip: fragment is not none and reading is not :yard(_),
    }

    if not (last is some(from) and keeps_yard(from, entry)) { open(reading) }
    if reading == :damaged { notice.say("That link is damaged, so it wasn't opened.") }
    last = entry
    await Window.wait_for(["popstate"])
  }
}

// Neither a slip nor going Back from one costs the yard that's in the tab.
fn keeps_yard(from: Entry, to: Entry) -> Bool {
  to.is_slip or (from.is_slip and to.number < from.number)
}

// Back and a paste are the same event, so each entry is given a number when it's first seen.
fn number_entry(after: Int) -> Int {
  if window.history.state?.as_number()?.to_int() is some(number) { return number }
  window.history.replace_state(after + 1, "")
  after + 1
}

action open(reading: Reading) {
  restart if running

  await player.come_to_rest()
  if reading is :yard(shared) {
    player.open(shared.luck, shared.layout)
  } else {
    player.open(Random.below(1_000_000_000), remembered() else layout.opening)
  }

  @last_pegged = @pegged
}

fn remembered() -> Layout? {
  placings = try link.read_layout(try Storage.get(:local, storage_key))
  if placings.any(placing => placing.is_pegged) { placings } else { none }
}

task remember {
  restart on @pegged

  if @pegged == @last_pegged { return }
  @last_pegged = @pegged

  // If the browser won't save, the pegs last as long as the tab.
  _ = Storage.set(:local, storage_key, link.write_layout(@pegged))
  (page, fragment) = Window.address().cut('#')
  if fragment is not none {
    window.history.replace_state(window.history.state, "", url: page)
  }
}
