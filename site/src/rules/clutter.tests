test "a kicked shell flies to a free spot, and can't be hit until it's down" (luck: u16) {
  var clutter = Clutter()
  expect clutter.run_into(3, 6, luck).map(thing => thing.kind) == [:shell]

  shell = clutter.things[1]
  expect shell.spot is 1 | 31 | 30 | 29 | 22
  expect shell.lands_at(12)
  expect clutter.run_into(shell.spot, 12, luck).is_empty()
  expect clutter.run_into(shell.spot, 13, luck) == [shell]
}

test "a root stays where it is, whether it's hit or pulled" {
  var clutter = Clutter()
  expect clutter.run_into(0, 0, 0).size == 1
  clutter.pick_up(0)
  expect clutter.things == Clutter().things
}

test "a pile is scattered" (luck: u16) {
  var clutter = Clutter()
  for _ in 0..3 { _ = clutter.drop(:duck, 10, 0) }
  expect clutter.run_into(10, 20, luck).size == 3
  expect Set.of(clutter.things.map(thing => thing.spot)).size == clutter.things.size
}

test "a full yard takes nothing more until something is picked up" {
  var clutter = Clutter()
  for _ in 0..11 { expect clutter.drop(:spoon, 5, 0) is not none }
  expect clutter.drop(:spoon, 5, 0) is none
  clutter.pick_up(1)
  expect clutter.drop(:spoon, 5, 0) is not none
}
