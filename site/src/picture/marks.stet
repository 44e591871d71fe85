// Every event gets a comic-strip mark where it happens. Its rays are drawn over everything else, so
// a sound's cause can be seen even when the crab is standing in front of it.
import browser
import math { pi }
import ../rules/clutter { Kind }
import ../rules/event { Event }
import ../rules/pan { Note }
import ../rules/show { Cue, Show }
import ./blooms
import ./brush { Brush, ink }
import ./perch { perch_of }
import ./pose { Pose, pan_depth }
import ./space { Place, on_picture, up }

const seconds_to_fade = 0.34
pub const seconds_to_read = 0.75
const clang_red = "#c8402f"
const rain_blue = "#1f76ad"

// `age` is in seconds.
pub data Mark {
  place: Place,
  radius: F64,
  color: Text = ink,
  word: Text? = none,
  is_on_pan: Bool = false,
  age: F64 = 0.0,
}

pub fn marks_for(event: Event, pose: Pose) -> List<Mark> {
  claim not result.is_empty()

  rim = pose.pan().origin + up * (pan_depth / 2.0)
  on_pan = Mark { place: rim, radius: 95.0, color: clang_red, is_on_pan: true }
  match event {
    :stomp => [Mark { place: pose.fist(), radius: 52.0 }]
    :snap => [Mark { place: pose.fist() + up * 14.0, radius: 36.0, color: "#e8741c" }]
    :step(leg) => [Mark { place: pose.foot(leg), radius: 22.0 }]
    :thump => [Mark { place: pose.tail(), radius: 68.0, color: "#a06a45" }]
    :scrape => [Mark { place: pose.grip(), radius: 32.0, color: "#eda400" }]
    :knock(thing) => {
      getaway = pose.cue.getaway
      word = if getaway.phase.is_covered { "dunk" } else { clang_word(pan.note_at(getaway.water)) }
      place = perch_of(thing, pose.playhead()).place
      [Mark { ..on_pan, word }, Mark { place, radius: 34.0, word: thing_word(thing.kind) }]
    }
    :rebound => [Mark { ..on_pan, radius: 82.0 }]
    :splash(stain) => [
      Mark { place: blooms.place_of(stain), radius: 30.0, color: blooms.pigments[stain.note] },
    ]
    :squelch(stain) => [
      Mark {
        place: blooms.place_of(stain),
        radius: 56.0,
        color: blooms.pigments[stain.note],
        word: "squelch",
      },
    ]
    :landing(thing) => [
      Mark {
        place: perch_of(thing, pose.playhead()).place,
        radius: 40.0,
        word: thing_word(thing.kind),
      },
    ]
    :toss => [Mark { ..on_pan, word: "whoosh" }]
    :crash => [Mark { ..on_pan, radius: 190.0, word: "CLANG!" }]
    :drizzle => [
      Mark { place: space.on_ground(2.4 * pose.playhead(), 180.0), radius: 18.0, color: rain_blue },
    ]
    :raindrop => [Mark { ..on_pan, radius: 36.0, color: rain_blue }]
  }
}

table clang_word(note: Note) -> Text {
  0..=3  => "bong"
  4..=7  => "bang"
  8..=11 => "bing"
  else   => "bink!"
}

table thing_word(kind: Kind) -> Text? {
  :root    => none
  :shell   => "clink"
  :spoon   => "ting"
  :coconut => "tok"
  :bottle  => "toot"
  :duck    => "quack"
}

spec fn marks_owed(cue: Cue, age: F64) -> [Mark] {
  if age < 0.0 or age >= 0.75 { return [] }
  cue.events.flat_map(event => marks_for(event, Pose { cue, progress: 0.0 })
    .map(mark => Mark { ..mark, age }))
}

// The marks of the cues that have just been heard.
pub fn showing(show: Show) -> List<Mark> {
  // No event goes unmarked, from its instant until its word has been read, and none is marked
  // early.
  claim identical(result, show.cues.flat_map(cue => marks_owed(cue, show.now - cue.time)))

  var marks = List<Mark>()
  for cue in show.cues {
    age = show.now - cue.time
    if age < 0.0 or age >= seconds_to_read { continue }
    for event in cue.events {
      for mark in marks_for(event, Pose { cue, progress: 0.0 }) { marks.push(Mark { ..mark, age }) }
    }
  }

  marks
}

fn Mark.reach(self) -> F64 { @radius * (0.75 + 0.55 * (@age / seconds_to_fade).sqrt()) }

fn Mark.weight(self) -> F64 { (3.0 + @radius / 25.0) * (1.0 - @age / seconds_to_fade) }

pub fn Mark.draw_ripple(self, brush: Brush) {
  if @age >= seconds_to_fade { return }
  brush.trace_ring(@place, @reach())
  brush.stroke(@color, @weight() / 2.0)
}

pub fn Mark.draw_rays(self, brush: Brush) {
  if @age >= seconds_to_fade { return }
  brush.at(@place, () => {
    brush.pen.begin_path()
    for ray in 1..=5 {
      start = on_picture(-pi * F64(ray) / 6.0, 0.8 * @reach())
      brush.pen.move_to(start.x, start.y)
      brush.pen.line_to(1.25 * start.x, 1.25 * start.y)
    }

    brush.stroke(@color, @weight())
  })
}
