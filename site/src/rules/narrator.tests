import ./playing { bottles, played }
import ./show { Show }

test "the bottles' caption changes as the pan empties, flips and is filled" {
  cues = played(Show(7, placings: bottles()), 464)
  captions = cues.map(cue => "{caption(cue.getaway.phase, cue.getaway.water)}")
  changes = cues[1..].filter(cue => captions[cue.tick] != captions[cue.tick - 1])
  wanted = [
    (56, "The pan pulls a little"),
    (128, "Puddles!"),
    (200, "All the stumps"),
    (278, "Light as a feather!"),
    (360, "Oh."),
    (368, "Night has fallen"),
    (432, "Someone is knocking."),
    (456, "Hup!"),
    (464, "Free water"),
  ]

  expect changes.map(cue => cue.tick) == wanted.map(((tick, _)) => tick)
  expect changes[..4].map(cue => cue.getaway.water) == [980, 730, 485, 235]
  for (tick, start) in wanted { expect captions[tick].starts_with(start) }
}
