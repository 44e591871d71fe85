import test_tabs
import ../page { color_of, is_root_at, looks_like, pixel_of }
import ../rules/clutter { Thing }
import ../rules/event { Event }
import ../rules/plot { Phase }
import ./perch { perch_of }
import ./space { up }
import ./watching { Viewer }

with test_tabs

// Whether the canvas has the thing that makes an event's sound, and not just a mark for it.
fn is_cause_drawn(viewer: Viewer, event: Event) -> Bool {
  pose = viewer.pose()
  match event {
    :stomp | :snap => is_solid(viewer, pose.fist().toward(pose.body().at(52.0, 72.0, 0.0), 0.55))
    :step(leg) => is_solid(viewer, pose.foot(leg))
    :thump => is_solid(viewer, pose.tail() + up * 20.0)
    :scrape => is_solid(viewer, pose.grip())
    :knock(_) | :rebound | :toss | :crash | :raindrop => is_solid(viewer, pose.pan().origin)
    :landing(thing) => is_solid(viewer, perch_of(thing, pose.playhead()).place + up * 15.0)
    :splash(stain) | :squelch(stain) => ["#action", "#stains"].any(
      canvas => color_of(viewer.tab, blooms.place_of(stain), canvas: canvas).a > 50
    )
    :drizzle => rain.streaks_seen(viewer) >= 8
  }
}

// A root is part of the ground. Anything else is already flying from its kick.
fn is_obstacle_drawn(viewer: Viewer, struck: Thing) -> Bool {
  if struck.kind == :root {
    return is_root_at(viewer.tab, pixel_of(viewer.tab, space.on_path(F64(struck.spot)) + up * 13.0))
  }

  kicked = viewer.show.things().first_where(thing => thing.id == struck.id) else return false
  is_solid(viewer, perch_of(kicked, viewer.show.playhead()).place + up * sprites.height_of_middle)
}

fn is_solid(viewer: Viewer, place: Place) -> Bool { color_of(viewer.tab, place).a == 255 }

// A big drop falls at 1500 units a second, and has to reach the pan's rim as it's heard. One that's
// aimed at a flying pan may not have come into view yet.
fn big_drop_in_flight(show: Show) -> Place? {
  cue = try show.cues.first_where(
    it => it.events.has(:raindrop) and 0.06 < it.time - show.now < 0.12
  )
  if cue.getaway.phase.is_airborne() { return none }
  Pose { cue, progress: 0.0 }.pan().origin + up * (27.0 + 1500.0 * (cue.time - show.now))
}

// Reading the canvas is slow, so this looks only at what `seen` doesn't have yet for this phase.
fn check_frame(viewer: Viewer, edit seen: Set<(Phase, Text)>) {
  cue = viewer.show.current()
  phase = cue.getaway.phase
  for event in cue.events {
    // Stains build up, so this is asked again each time.
    if event is :knock(thing) { expect is_obstacle_drawn(viewer, thing) }
    if not seen.add((phase, "{event}".cut('(').0)) { continue }
    expect marks.is_on_canvas(viewer, event, cue)
    expect is_cause_drawn(viewer, event)
  }

  if not phase.is_raining and seen.add((phase, "dry sky")) { expect rain.streaks_seen(viewer) <= 1 }
  if big_drop_in_flight(viewer.show) is some(drop) and seen.add((phase, "big drop")) {
    expect looks_like(color_of(viewer.tab, drop), brush.water_blue)
  }
}

test "all through the story, each kind of sound is drawn in the frame that it's heard in" {
  set_time_limit(300s)
  var viewer = Viewer(), seen = Set<(Phase, Text)>()
  while viewer.show.current().tick < 64 {
    viewer.next_frame()
    check_frame(viewer, edit seen)
  }

  // After the first lap, nothing new happens until the pan is light.
  viewer.skip_until(getaway => getaway.water <= 30)
  while viewer.show.current().getaway.water < 1200 {
    viewer.next_frame()
    check_frame(viewer, edit seen)
  }

  // That's all 14 kinds of event, the dry sky and the big drop.
  var kinds = Set<Text>()
  for (_, kind) in seen { kinds.add(kind) }
  expect kinds.size == 16
}

test "a knock's water is seen to leap out of the pan" {
  var viewer = Viewer(), drops_seen = List<Bool>()

  // The first knock comes between the first two frames. This row is well above the pan's rim.
  row = List.filled_by(16, i => space.on_path(-1.0 + F64(i - 8) / 12.0) + up * 125.0)
  for _ in 0..4 {
    viewer.next_frame()
    drops_seen.push(row.any(place => looks_like(color_of(viewer.tab, place), brush.water_blue)))
  }

  expect drops_seen == [false, true, false, false]
}
