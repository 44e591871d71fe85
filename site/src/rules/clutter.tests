test "a kicked shell flies to a free spot, and can't be hit until it's down" (luck: u16) {
  var clutter = Clutter()
  expect clutter.run_into(3, 6, luck).map(thing => thing.kind) == [:shell]

  shell = clutter.things[1]
  expect shell.spot is 1 | 31 | 30 | 29 | 22
  expect shell.lands_at(12)
  expect clutter.run_into(shell.spot, 12, luck).is_empty()
  expect clutter.run_into(shell.spot, 13, luck) == [shell]
}

test "a root stays where it is, whether it's hit or pulled" {
  var clutter = Clutter()
  expect clutter.run_into(0, 0, 0).size == 1
  clutter.pick_up(0)
  expect clutter.things == Clutter().things
}

test "a pile is scattered" (luck: u16) {
  var clutter = Clutter()
  for _ in 0..3 { _ = clutter.drop(:duck, 10, 0) }
  expect clutter.run_into(10, 20, luck).size == 3
  expect Set.of(clutter.things.map(thing => thing.spot)).size == clutter.things.size
}

test "a full yard takes nothing more until something is picked up" {
  var clutter = Clutter()
  for _ in 0..11 { expect clutter.drop(:spoon, 5, 0) is not none }
  expect clutter.drop(:spoon, 5, 0) is none
  clutter.pick_up(1)
  expect clutter.drop(:spoon, 5, 0) is not none
}

test "in a pile, everything is knocked, and only the loose things fly" (luck: u16) {
  var clutter = Clutter()
  for is_pegged in [true, false, true] { _ = clutter.drop(:duck, 11, 0, is_pegged: is_pegged) }
  before = copy clutter.things
  expect clutter.run_into(11, 22, luck).map(thing => thing.id) == [3, 9, 10, 11]
  expect clutter.things.filter(thing => not before.has(thing)).map(thing => thing.id) == [10]
}

test "a sweep leaves what's pegged, even as it falls, until the pegs are pulled" {
  var clutter = Clutter()
  clutter.set_peg(4, true)
  _ = clutter.drop(:duck, 5, 0, is_pegged: true)
  clutter.sweep()
  expect clutter.things.map(thing => thing.spot) == [0, 11, 14, 16, 24, 5]
  clutter.pull_pegs()
  clutter.sweep()
  expect clutter.things.map(thing => thing.spot) == [0, 11, 16, 24]
}

test "a root takes no peg, and a thing that's freed is as it was" {
  var clutter = Clutter()
  clutter.set_peg(0, true)
  clutter.set_peg(1, true)
  expect clutter.things.filter(thing => thing.is_pegged).map(thing => thing.id) == [1]
  clutter.set_peg(1, false)
  expect clutter.things == Clutter().things
}

fn ids_on(clutter: Clutter, spot: Spot) -> List<Int> {
  clutter.things.filter(thing => thing.spot == spot).map(thing => thing.id)
}

test "a shift puts a pegged pile on top of the next in its order, and leaves what's loose" {
  var clutter = Clutter()
  for is_pegged in [true, false, true] { _ = clutter.drop(:duck, 13, 0, is_pegged: is_pegged) }
  _ = clutter.drop(:shell, 14, 0)
  clutter.set_peg(4, true)
  clutter.shift(:later)
  expect ids_on(clutter, 13) == [10] and ids_on(clutter, 14) == [12, 9, 11]
  expect ids_on(clutter, 15) == [4]
  clutter.shift(:later)
  expect ids_on(clutter, 14) == [12] and ids_on(clutter, 16) == [5, 4]
}

test "a shift wraps round the lap, and a falling thing lands when it would have" {
  var clutter = Clutter()
  _ = clutter.drop(:duck, 31, 0, is_pegged: true)
  before = copy clutter.things
  clutter.shift(:later)
  expect ids_on(clutter, 0) == [0, 9] and clutter.things[9].lands_at(2)
  clutter.shift(:earlier)
  expect clutter.things == before
}
