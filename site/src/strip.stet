// The lap as a row of buttons, one for each spot, which works like a step sequencer.
import ./controls { Drawing }
import ./hand
import ./picture/artwork
import ./picture/blooms { pigments }
import ./player
import ./rules/lap { spots_per_bar }
import ./rules/phrase { Slot }
import ./rules/plot

live slots = phrase.slots(player.things, player.stains, player.tick)
live playing = plot.spot_reached(player.phase, player.tick - player.tick % lap.ticks_per_spot)

pub view Strip() {
  <div class="strip" role="group" aria-label="The lap, as music">
    for first in 0..lap.spots_per_lap by spots_per_bar {
      <div class="bar">
        for slot in @slots[first..first + spots_per_bar] { <SlotButton slot={slot}/> }
      </div>
    }
  </div>
}

// A mouse makes a pile by clicking the yard beside a thing. This is the keyboard's way.
fn pile_by_key(event: KeyEvent, slot: Slot) {
  if not event.shift or event.key != "Enter" { return }
  event.prevent_default()
  if not event.repeat { hand.act(:drop(slot.spot)) }
}

view SlotButton(slot: Slot) {
  live is_taken = slot.top_thing() is not none

  <button
    class="plain slot"
    class.playing={@playing == slot.spot}
    aria-label={slot.description()}
    data-tip={slot.description() + if @is_taken { ". To pile on more, press" } else { "" }}
    data-tip-keys={if @is_taken { some("Shift+Enter") } else { none }}
    on.keydown={pile_by_key(event, slot)}
    on.click={hand.act(
      if slot.top_thing() is some(thing) { :touch(thing) } else { :drop(slot.spot) }
    )}
  >
    if slot.wet_with is some(note) {
      <span class="patch" style.background-color={pigments[note]}></span>
    }
    for thing in slot.things key thing.id { <Drawing kind={thing.kind}/> }
    if slot.things.any(thing => thing.is_pegged) { <Peg/> }
  </button>
}

view Peg() {
  <svg class="peg" viewBox="4 -51 36 80" aria-hidden="true">
    for i, shape in artwork.peg.shapes key i { <path d={shape.path} fill={shape.fill}/> }
  </svg>
}
