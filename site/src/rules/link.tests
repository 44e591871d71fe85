import ./playing { bottles, pegged, played, roots_and }
import ./show { Show }

pub const bottles_link = "yard-7-r00r11r16r24B04B12B20B28z"

// This was shared by the first version that had links. Don't change it.
pub const pile_link =
  "yard-4294967295-r00r11r16r24D11b11C11s11H11d11B11c11S11h11D11b11C11s11H11d11z"

pub fn pile() -> Layout {
  kinds: List<Kind> = [:duck, :bottle, :coconut, :spoon, :shell]
  roots_and(List.filled_by(16, i => Placing {
    kind: kinds[i % 5],
    spot: 11,
    is_pegged: i % 2 == 0,
  }))
}

expect Link { layout: bottles(), luck: 7 }.fragment() == bottles_link

test "an old link still opens its pile, and plays the getaway that it always did, on any speaker" {
  :yard(link) = read(pile_link) else panic("it didn't open")
  expect link == Link { layout: pile(), luck: 4294967295 }
  cues = played(Show(link.luck, placings: link.layout), 719)
  late = played(Show(link.luck, placings: link.layout), 719, delay: 0.3)
  expect cues.size == 720 and late.map(cue => cue.events) == cues.map(cue => cue.events)
  loose = cues[719].getaway.clutter.things.filter(thing => thing.is_loose())
  expect loose.map(thing => thing.spot) == [2, 14, 31, 7, 10, 19, 21, 23]
}

test "any yard comes back from its link, which is short, and is damaged if it's cut anywhere" (
  things: List<(clutter.MovableKind, Spot, Bool)>,
  under: u8,
  luck: u32,
) {
  placings = things[..min(things.size, 16)].map(((kind, spot, is_pegged)) => Placing {
    kind,
    spot,
    is_pegged,
  })

  split = min(Int(under), placings.size)
  link = Link { layout: placings[..split] + roots_and(placings[split..]), luck }
  fragment = link.fragment()
  expect read(fragment) == :yard(link) and "#{fragment}".size <= 120
  for size in 1..fragment.size { expect read(fragment[..size]) == :damaged }
}

test "a link to an impossible yard is damaged" {
  fragment = each(
    "yard-7-r00r11r16r24{"d05".repeat(17)}z",
    "yard-7-r00r11r16r24d32z",
    "yard-7-r00r11r16r24x04z",
    "yard-7-r00r11r16r24d+4z",
    "yard-7-r00r11r16r24é4z",
    "yard-7-r00r11r16r24r05z",
    "yard-7-R00r11r16r24z",
    "yard-7-r00r11r16z",
    "yard-7-z",
    "yard--r00r11r16r24z",
    "yard-4294967296-r00r11r16r24z",
    "yard-7-r00r11r16r24zz",
  )

  expect read(fragment) == :damaged
}

expect read("") == :no_link and read("top") == :no_link

test "a link with one letter changed is damaged, or else is the link of the yard that it opens" (
  at: u8,
  letter: u8,
) {
  var bytes = "{bottles_link}".into_bytes()
  bytes[7 + Int(at) % (bytes.size - 7)] = letter
  fragment = bytes.utf8_lossy()
  if read(fragment) is :yard(link) { expect link.fragment() == fragment }
}
