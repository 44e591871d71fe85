// The lap, unrolled and read as four bars of music.
import ./clutter { Thing }
import ./lap { Spot, Tick }
import ./pan { Note }
import ./stains { Stain }

// `wet_with` is the note of the spot's wet patch, if it has one.
pub data Slot { key spot: Spot, things: List<Thing>, wet_with: Note? }

pub fn slots(things: [Thing], spilled: [Stain], tick: Tick) -> List<Slot> {
  var all = List<Slot>()
  for spot in 0..lap.spots_per_lap {
    wet_with = stains.wet_patch(spilled, spot, tick)?.note
    all.push(Slot { spot, things: things.filter(thing => thing.spot == spot), wet_with })
  }

  all
}

// The thing that a click acts on, which is never a root.
pub fn Slot.top_thing(self) -> Thing? { @things.last_where(thing => not thing.is_root()) }

pub fn Slot.description(self) -> Text {
  half = if @spot % lap.spots_per_beat == 0 { "" } else { "½" }
  var contents: List<Text> = @things.map(thing => if thing.is_pegged {
    "pegged {thing.kind.name}"
  } else {
    "{thing.kind.name}"
  })

  if @wet_with is not none { contents.push("wet") }
  listed = if contents.is_empty() { "clear" } else { contents.join(", ") }
  "Bar {lap.bar_of(@spot) + 1}, beat {lap.beat_of(@spot) + 1}{half}: {listed}"
}
