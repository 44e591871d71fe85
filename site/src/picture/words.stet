// The comic words. Each is given a room as its event is heard, and keeps it until it goes, so that
// it has no need to dodge the pan or a later word.
import browser
import colors { Color }
import math { tau }
import palette
import ../rules/lap
import ../rules/show { Cue, Show }
import ./brush { Brush, letter_size }
import ./marks { Mark, seconds_to_read }
import ./pose { Pose, pan_depth, pan_radius }
import ./space { Camera, Place, Point, on_picture, up }

// A word floats up this far as it's read.
const drift = 40.0

// A word that's further than this from where it belongs no longer seems to be its cause's.
const nearby = 170.0

// This is far enough to get from anywhere to the open ground across the yard.
const anywhere = 900.0

// Type that's under 9 pixels can't be read on a phone. The rest is for rounding.
const least_pixels = 9.05

// A yard that's smaller than any phone's has no room for such type, so there the words shrink too.
const least_scale = 0.2

fn least_size(camera: Camera) -> F64 {
  least_pixels / (brush.type_size * max(camera.scale, least_scale))
}

// Where the smallest words are enlarged from their size of 0.8, all may go further to find room.
fn nearby_in(camera: Camera) -> F64 { nearby * max(least_size(camera) / 0.8, 1.0) }

// A rectangle on the picture.
data Room { left: F64, top: F64, right: F64, bottom: F64 }

fn Room.between(top_left: Point, bottom_right: Point) -> Room {
  Room { left: top_left.x, top: top_left.y, right: bottom_right.x, bottom: bottom_right.y }
}

fn Room.of_pixels(camera: Camera, top_left: Point, size: Point) -> Room {
  corner = (top_left - camera.center) / camera.scale
  Room.between(corner, corner + size / camera.scale)
}

fn Room.is_clear_of(self, other: Room) -> Bool {
  @right < other.left or other.right < @left or @bottom < other.top or other.bottom < @top
}

fn Room.is_inside(self, other: Room) -> Bool {
  other.left < @left and @right < other.right and other.top < @top and @bottom < other.bottom
}

// style.css puts the gauges and any notice in the yard's corners from a window of 1280 pixels, if
// it's low enough. A camera knows only the yard, which a scroll bar can make narrower than that, so
// the corners are kept clear from this width, whether the panels are there or not.
const least_width_with_corners = 1200.0

// These are in pixels, and hold each panel with its margin, at a font of 16.
const gauges_size = Point { x: 250.0, y: 120.0 }
const notice_size = Point { x: 420.0, y: 100.0 }

// What style.css puts in the yard's corners. The title and its caption grow with the window,
// between limits, as their type does. A low yard has no room to spare for them, so words go over
// them as the crab does.
fn panels(camera: Camera) -> List<Room> {
  Camera { width, height, .. } = camera
  title = Point { x: 0.26, y: 0.12 } * width.clamp(1000.0, 1900.0)
  var rooms = List<Room>()
  if height > 3.0 * title.y { rooms.push(Room.of_pixels(camera, Point {}, title)) }
  if width >= least_width_with_corners {
    rooms.push(Room.of_pixels(camera, Point { y: height - gauges_size.y }, gauges_size))
    rooms.push(Room.of_pixels(camera, Point { x: width - notice_size.x }, notice_size))
  }

  rooms
}

// Wherever the water of a pan that's dragged over `ground` can be seen, as it hops and tips.
fn water_over(ground: Place, camera: Camera) -> Room {
  reach = Point { x: pan_radius + 8.0, y: pan_radius * camera.squash }
  Room.between(
    camera.project(ground + up * (pan_depth + 58.0)) - reach,
    camera.project(ground + up * (pan_depth - 15.0)) + reach,
  )
}

// The ground that the pan may be dragged over while a cue's words are showing. The half tick more
// is for the swing, and for a tempo that's rising.
fn track_after(cue: Cue) -> List<Place> {
  ticks = seconds_to_read * F64(cue.getaway.tempo * lap.ticks_per_beat) / 60.0 + 0.5
  List.filled_by(17, i => Pose { cue, progress: ticks * F64(i) / 16.0 }.track())
}

type Word {
  text: Text,
  mark: Mark,
  time: F64,
  track: Frozen<List<Place>>,
  color: Color,
  nudge: Point = Point {},
}

// The pan's words float above it. Those from the ground stand outside the path, to leave it clear.
fn Word.home(self) -> Place {
  Mark { place, radius, is_on_pan, .. } = @mark
  if is_on_pan { place + up * 110.0 } else { place * (1.0 + radius / 135.0) }
}

fn Word.turn(self) -> F64 { 0.2 * @mark.place.x.sin() }

fn Word.size(self, camera: Camera) -> F64 { max(0.45 + @mark.radius / 95.0, least_size(camera)) }

// All that the word and its halo pass over.
fn Word.room(self, camera: Camera) -> Room {
  half = letter_size(@text) * (@size(camera) / 2.0)
  (along, across) = (@turn().cos(), @turn().sin().abs())
  reach = Point { x: half.x * along + half.y * across, y: half.y * along + half.x * across }
  Room.between(
    camera.project(@home() + up * drift) + @nudge - reach,
    camera.project(@home()) + @nudge + reach,
  )
}

fn Word.fits(self, camera: Camera) -> Bool {
  room = @room(camera)
  room.is_inside(Room.of_pixels(camera, Point {}, Point { x: camera.width, y: camera.height }))
    and panels(camera).all(panel => room.is_clear_of(panel))
    and @track.all(ground => room.is_clear_of(water_over(ground, camera)))
}

fn Word.is_clear_of(self, other: Word, camera: Camera) -> Bool {
  @room(camera).is_clear_of(other.room(camera))
}

// `colors.parse` would add 10 KB to the page, for forms that the picture doesn't use.
fn color_of(hex: Str, brightness: F64 = 1.0) -> Color {
  levels = [1, 3, 5].map(at => {
    level = hex[at..at + 2].parse_digits(16) else panic("not a color")
    u8((F64(level) * brightness).to_int_clamped())
  })

  colors.rgb(levels[0], levels[1], levels[2])
}

// The color, darkened as far as it has to be for its halo.
fn legible(hex: Str) -> Color {
  claim palette.contrast(result, color_of(brush.paper)) >= 3.0

  var brightness = 1.0
  loop {
    shade = color_of(hex, brightness: brightness)
    if palette.contrast(shade, color_of(brush.paper)) >= 3.0 { return shade }
    brightness *= 0.97
  }
}

// The pan's words come first, to have the pick of the room. A pile is one knock, with one word.
fn words_of(cue: Cue) -> List<Word> {
  track = Frozen.of(track_after(cue))
  var words = List<Word>()
  for mark in cue.events.flat_map(event => marks.marks_for(event, Pose { cue, progress: 0.0 })) {
    text = mark.word else continue
    if words.any(word => word.mark == mark) { continue }
    words.push(Word { text, mark, time: cue.time, track, color: legible(mark.color) })
  }

  words.sorted_by(word => not word.mark.is_on_pan)
}

// The words that are showing, from the oldest. `time` is the moment that they're for.
pub type Words { showing: List<Word> = [], camera: Camera, time: F64 = 0.0 }
  claim every word in @showing { word.fits(@camera) }
  claim every later in 0..@showing.size {
    every earlier in 0..later { @showing[later].is_clear_of(@showing[earlier], @camera) }
  }

pub fn Words.new(camera: Camera) -> Words { Words { camera } }

// Brings the words up to the show's present.
pub fn Words.follow(edit self, show: Show) {
  for cue in show.cues_after(@time) {
    if cue.time > show.now { break }
    @showing.retain(word => cue.time - word.time < seconds_to_read)
    for word in words_of(cue) { @add(word) }
  }

  // A word that's yet to come is left from another show.
  @showing.retain(word => 0.0 <= show.now - word.time < seconds_to_read)
  @time = show.now
}

// In a picture of another shape, a word stays beside its cause or else goes. Only the pan's newest
// looks for another room.
pub fn Words.refit(edit self, camera: Camera) {
  newest = @showing.find_last_where(word => word.mark.is_on_pan)
  before = replace(edit self, Words { camera, time: @time })
  for i, word in before.showing {
    if @has_room_for(word) { @showing.push(word) } else if newest == i { @add(word) }
  }
}

fn Words.has_room_for(self, word: Word) -> Bool {
  word.fits(@camera) and @showing.all(other => word.is_clear_of(other, @camera))
}

// Moves a word into the nearest free room, trying wider and wider rings from the top.
fn Words.place(self, word: Word, within: F64) -> Word? {
  claim if result is some(placed) {
    @has_room_for(placed) and identical(placed, Word { ..word, nudge: placed.nudge })
  }

  for step in 0..=12 * (within / 28.0).to_int_clamped() {
    nudge = on_picture(tau * F64(step + 8) / 12.0, 28.0 * F64(step.ceil_div(12)))
    placed = Word { ..word, nudge }
    if @has_room_for(placed) { return placed }
  }

  none
}

// If there's no room nearby, the pan's word takes that of older ones, and any other is left out.
fn Words.add(edit self, word: Word) {
  // The pan's word always shows, and only the pan's can send another away.
  claim if word.mark.is_on_pan {
    @showing.last() is some(last) and identical(last.mark, word.mark)
  }

  claim word.mark.is_on_pan or identical(@showing[..old @showing.size], old @showing)

  if @place(word, nearby_in(@camera)) is some(placed) {
    @showing.push(placed)
  } else if word.mark.is_on_pan {
    peers = Words { ..self, showing: @showing.filter(other => other.time == word.time) }
    placed = peers.place(word, anywhere) else panic("the pan's word has no room in the whole yard")
    @showing.retain(other => placed.is_clear_of(other, @camera))
    @showing.push(placed)
  }
}

pub fn Words.draw(self, brush: Brush) {
  for word in @showing {
    faded = (@time - word.time) / seconds_to_read
    brush.pen.save()
    brush.pen.translate(word.nudge.x, word.nudge.y)
    brush.pen.global_alpha = min(3.0 * (1.0 - faded), 1.0)
    brush.at(
      word.home() + up * (drift * faded.sqrt()),
      turn: word.turn(),
      size: word.size(@camera),
      () => { brush.letter(word.text, "{word.color}") },
    )

    brush.pen.restore()
  }
}
