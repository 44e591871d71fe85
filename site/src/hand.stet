// What the person is holding, where they're aiming it, and what they do with it.
import ./notice
import ./picture/aim { Aim }
import ./picture/space { Point }
import ./player
import ./rules/clutter { MovableKind, Shift, Thing }
import ./rules/lap { Spot }
import ./speaker

pub const choices: List<MovableKind> = [:duck, :bottle, :coconut, :spoon, :shell]

pub var held: MovableKind = :duck

pub var is_pegging = false

// Where the mouse is, in pixels, while it's over the yard.
pub var pointer: Point? = none

pub fn point_at(pixel: Point?) { @pointer = pixel }

pub fn hold(kind: MovableKind) { @held = kind }

pub fn switch_pegging() { @is_pegging = not @is_pegging }

pub fn play_or_pause() {
  speaker.wake()
  player.play_or_pause()
}

pub fn act(target: Aim) {
  match target {
    :drop(spot) => drop_on(spot)
    :touch(thing) => touch(thing)
  }
}

// A click makes a thing agree with the Peg switch, and takes back one that already does.
fn touch(thing: Thing) {
  if thing.is_pegged == @is_pegging {
    player.pick_up(thing.id)
  } else {
    player.set_peg(thing.id, @is_pegging)
  }
}

pub fn shift(way: Shift) {
  if not player.shift(way) { notice.say_once("Nothing is pegged.") }
}

// Drops a thing just ahead of the crab.
pub fn toss(kind: MovableKind) {
  hold(kind)
  drop_on(aim.spot_ahead(player.show))
}

fn drop_on(spot: Spot) {
  if player.status == :waiting { play_or_pause() }
  if player.drop(@held, spot, @is_pegging) { return }
  remedy = if player.show.has_loose_things() {
    "Pick something up, or sweep"
  } else {
    "Take one back, or pull pegs"
  }

  notice.say_once("The yard is full. {remedy}.")
}
